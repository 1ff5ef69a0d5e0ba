#!/usr/bin/env python3
"""Unregisters a device that 64 routers each name in a full table."""
from harness import Simulator, call, count, expect_count, reply, running_mapper, wait_until

ROUTERS = 64
HUB_IP = "10.1.0.1"

replies = Simulator.replies
for n in range(ROUTERS):
    lines = [(str(port), "hub", f"{n}/{port}") for port in range(4096)]
    replies[f"10.0.0.{n}"] = reply(f"router{n}", lines)


def register(ips):
    for ip in ips:
        call("/addresses", {"ip": ip})
    wait_until("all have answered", lambda: count("/addresses", 'status != "answering"') == 0)


with running_mapper("24h"):
    register(list(replies))
    replies[HUB_IP] = reply("hub", [])
    register([HUB_IP])

    call(f"/addresses/{HUB_IP}", method="DELETE")
    expect_count("/nodes", 'status = "unpolled"', 1)
