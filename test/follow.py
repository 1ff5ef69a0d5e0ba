#!/usr/bin/env python3
"""Follows /changes while two copies poll 50 restless devices, and one of the copies is killed."""
import random, time
from datetime import datetime
from harness import OTHER_PORT, Simulator, every, register, reply, running_mapper, search, start_copy, wait_until

IPS = [f"10.0.0.{n}" for n in range(50)]
is_quiet = False


class Restless(Simulator):
    def do_GET(self):
        ip = self.ip()
        if is_quiet:
            self.replies[ip] = reply(ip, [("1", "hub", ip)])
        elif random.random() < 0.3:
            self.replies[ip] = b""
        else:
            # With so few ports, two ends often agree. Some addresses also swap chassis ids.
            lines = [("1", random.choice(IPS + ["phone"]), random.choice("12")) for _ in range(8)]
            self.replies[ip] = reply(random.choice([ip, ip, ip, IPS[0]]), lines)
        super().do_GET()


received, held, maps = [], {}, {}


def key(change):
    item = change["after"] or change["before"]
    if change["subject"] == "node":
        return (False, item["device"])
    return (True, item["a_device"], item["a_port"], item["b_device"], item["b_port"])


def apply(change):
    if received:
        last = received[-1]
        assert last["number"] < change["number"], (last, change)
        places = [(datetime.fromisoformat(it["at"]), key(it)) for it in (last, change)]
        assert places[0] < places[1], (last, change)
        if last["at"] != change["at"] and random.random() < 0.02:
            maps[last["at"]] = held_map()

    before, after = change["before"], change["after"]
    assert before == held.pop(key(change), None) and before != after, change
    if change["cause"] == "failure":
        mark = {"status": "silent"} if change["subject"] == "node" else {"stale": True}
        assert after == {**before, **mark}, change
    if after:
        held[key(change)] = after
    received.append(change)


def catch_up():
    seen = received[-1]["number"] if received else 0
    for change in search("/changes", f"number > {seen}")["items"]:
        apply(change)


def follow_for(seconds):
    end = time.monotonic() + seconds
    while time.monotonic() < end:
        catch_up()


def held_map():
    return [held[it] for it in sorted(held)]


def listed_map(**more):
    return [*every("/nodes", **more), *every("/links", **more)]


def has_settled():
    follow_for(0.2)
    return len(held) == 2 * len(IPS) + 1 and all(
        it.get("b_device") == "hub" and not it["stale"] for it in held.values() if "state" in it)


with running_mapper("1s", Restless):
    other = start_copy(OTHER_PORT, "1s")
    try:
        register(IPS)
        follow_for(8)
    finally:
        other.kill()
        other.wait()

    follow_for(4)
    is_quiet = True
    wait_until("the devices are quiet", has_settled)
    follow_for(2)

    assert held_map() == listed_map()
    assert received == list(every("/changes"))
    assert {it["cause"] for it in received} == {"answer", "failure"}
    for at, expected in maps.items():
        assert listed_map(as_of=at) == expected, at
    print(f"followed {len(received)} changes, and compared {len(maps)} past maps")
