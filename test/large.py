#!/usr/bin/env python3
"""Maps the largest table that a device may send, beside a network of SWITCHES 48-port switches."""
import os
from harness import (Simulator, count, every, expect_count, longest_id, psql, register_and_wait, reply,
                     running_mapper, wait_until)

SWITCHES = int(os.environ.get("SWITCHES", 300))
ROUTER_ADDRESSES = int(os.environ.get("ROUTER_ADDRESSES", 4))

replies = Simulator.replies

# Two routers with 4,096 cables between them.
left, right = longest_id("left"), longest_id("right")
ports = [longest_id(str(n)) for n in range(4096)]
left_reply = reply(left, [(port, right, port) for port in ports])
for n in range(ROUTER_ADDRESSES):
    replies[f"10.1.0.{n}"] = left_reply
replies["10.2.0.1"] = reply(right, [(port, left, port) for port in ports])

# A ring, in which each switch is cabled to the 24 on either side, and writes their ports long.
for n in range(SWITCHES):
    steps = [step for step in range(-24, 25) if step != 0]
    lines = [(f"Te{24 + step}", f"switch{(n + step) % SWITCHES}", f"TenGigabitEthernet{24 - step}")
             for step in steps]
    replies[f"10.0.{n // 256}.{n % 256}"] = reply(f"switch{n}", lines)

link_count = 4096 + SWITCHES * 24

with running_mapper(os.environ.get("POLL_INTERVAL", "5s")):
    register_and_wait(replies)
    expect_count("/nodes", "", SWITCHES + 2)
    expect_count("/links", "", link_count)
    expect_count("/links", 'state = "one_sided" or stale', 0)
    expect_count("/links", f'device = "{right}"', 4096)
    expect_count("/links", 'device = "switch7" and port = "TenGigabitEthernet3"', 1)
    expect_count("/links", " and ".join(f'port > "Te0/{n}"' for n in range(249)) + ' and device = "switch7"', 47)
    expect_count("/links", 'address.ip = "10.0.0.7"', 48)

    mapped = list(every("/changes"))[-1]
    expect_count("/changes", 'kind = "added"', SWITCHES + 2 + link_count)

    # Postgres then plans the searches of the past map below from statistics that are out of date.
    psql("analyze change", "alter table change set (autovacuum_enabled = false)")

    replies.clear()
    wait_until("all are silent", lambda: count("/nodes", 'status != "silent"') == 0)
    expect_count("/links", 'state = "confirmed" and stale', link_count)
    expect_count("/changes", f'number > {mapped["number"]}', SWITCHES + 2 + link_count)
    expect_count("/changes", f'cause = "failure" and device = "{right}"', 1 + 4096)
    expect_count("/links", 'state = "confirmed" and not stale', link_count, as_of=mapped["at"])
    expect_count("/links", 'address.ip = "10.2.0.1"', 4096, as_of=mapped["at"])
    expect_count("/nodes", 'status = "answering"', SWITCHES + 2, as_of=mapped["at"])
