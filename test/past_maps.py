#!/usr/bin/env python3
"""Times searches of a past map of 400 switches and 12,000 phones."""
from harness import Simulator, every, psql, register_and_wait, reply, running_mapper
from past_maps_helper import check_searches, search_within

IPS = [f"10.0.{n // 256}.{n % 256}" for n in range(400)]


def search_by_addresses(as_of):
    for size, seconds in [(2, 1), (10, 3), (25, 3)]:
        text = " or ".join(f'address.ip = "{ip}"' for ip in IPS[:size])
        assert len(search_within(seconds, "/links", text, as_of)) == 30 * size
        assert len(search_within(seconds, "/nodes", text, as_of)) == size
    assert len(search_within(1, "/links", 'node.status = "silent" or address.ip = "10.0.0.1"', as_of)) == 30


with running_mapper("24h"):
    for n, ip in enumerate(IPS):
        Simulator.replies[ip] = reply(f"switch{n}", [(f"Gi0/{p}", f"phone{p}-{n}", "eth0") for p in range(30)])

    register_and_wait(IPS)
    changes = list(every("/changes"))
    assert len(changes) == 24_400
    check_searches(changes[-1]["at"])
    search_by_addresses(changes[-1]["at"])

    psql("analyze node, link, change")  # as Postgres does by itself within a quiet minute
    check_searches(changes[-1]["at"])
    search_by_addresses(changes[-1]["at"])
