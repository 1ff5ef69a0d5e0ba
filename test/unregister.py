#!/usr/bin/env python3
"""Whatever can be mapped can be unregistered, even a device that 64 full tables name."""
import os
from concurrent.futures import ThreadPoolExecutor
from harness import Simulator, call, expect_count, register_and_wait, reply, running_mapper

ROUTERS = 64
REMOVED = int(os.environ.get("REMOVED", 8))  # Removing all of them takes over a minute.
HUB_IP = "10.1.0.1"

replies = Simulator.replies
for n in range(ROUTERS):
    lines = [(str(port), "hub", f"{n}/{port}") for port in range(4096)]
    replies[f"10.0.0.{n}"] = reply(f"router{n}", lines)


def unregister(ip):
    call(f"/addresses/{ip}", method="DELETE")


with running_mapper("24h"):
    routers = list(replies)
    register_and_wait(routers)
    replies[HUB_IP] = reply("hub", [])
    register_and_wait([HUB_IP])

    unregister(HUB_IP)
    expect_count("/nodes", 'status = "unpolled"', 1)
    expect_count("/links", 'device = "router7"', 4096)

    with ThreadPoolExecutor(REMOVED) as callers:
        list(callers.map(unregister, routers[:REMOVED]))

    left = ROUTERS - REMOVED
    expect_count("/addresses", "", left)
    expect_count("/nodes", "", left + 1 if left else 0)
    expect_count("/links", "", left * 4096)
