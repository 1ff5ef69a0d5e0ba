#!/usr/bin/env python3
"""Whatever can be mapped can be unregistered, even a device that 64 full tables name."""
import os
from concurrent.futures import ThreadPoolExecutor
from harness import Simulator, call, count, expect_count, reply, running_mapper, wait_until

ROUTERS = 64
REMOVED = int(os.environ.get("REMOVED", 8))  # Removing all of them takes over a minute.
HUB_IP = "10.1.0.1"

replies = Simulator.replies
for n in range(ROUTERS):
    lines = [(str(port), "hub", f"{n}/{port}") for port in range(4096)]
    replies[f"10.0.0.{n}"] = reply(f"router{n}", lines)


def register(ips):
    for ip in ips:
        call("/addresses", {"ip": ip})
    wait_until("all have answered", lambda: count("/addresses", 'status != "answering"') == 0)


def unregister(ip):
    call(f"/addresses/{ip}", method="DELETE")


with running_mapper("24h"):
    routers = list(replies)
    register(routers)
    replies[HUB_IP] = reply("hub", [])
    register([HUB_IP])

    unregister(HUB_IP)
    expect_count("/nodes", 'status = "unpolled"', 1)
    expect_count("/links", 'device = "router7"', 4096)

    with ThreadPoolExecutor(REMOVED) as callers:
        list(callers.map(unregister, routers[:REMOVED]))

    left = ROUTERS - REMOVED
    expect_count("/addresses", "", left)
    expect_count("/nodes", "", left + 1 if left else 0)
    expect_count("/links", "", left * 4096)
