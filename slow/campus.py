#!/usr/bin/env python3
"""Polls 400 switches with 12,000 phones until there are a million changes, and times the service.

It takes several minutes. From the project's top, with a DATA that hasn't been used:

    stet build
    PROGRAM=tmp/main PORT=8080 DATA=tmp/campus kit/bin/with-database slow/campus.py
"""
import os, statistics, sys, time
sys.path.insert(0, os.path.join(os.path.dirname(__file__), "..", "test"))
from harness import Simulator, count, register_and_wait, reply, running_mapper, search
from past_maps_helper import check_searches

SWITCHES, PHONES = 400, 30
IPS = [f"10.0.{n // 256}.{n % 256}" for n in range(SWITCHES)]

# How the switches change at each poll. They take these in turn.
HABITS = os.environ.get("HABITS", "outages moves new_phones").split()

polls = {ip: 0 for ip in IPS}
last_round = 0


def table(n, turn):
    habit = HABITS[n % len(HABITS)]
    if habit == "outages" and turn % 2:
        return b""
    shift = turn if habit == "moves" else 0
    batch = turn if habit == "new_phones" else 0
    lines = [(f"GigabitEthernet0/{(p + shift) % 48}", f"phone{p}-{n}-{batch}", "eth0") for p in range(PHONES)]
    return reply(f"switch{n}", lines)


class Campus(Simulator):
    def do_GET(self):
        ip = self.ip()
        self.replies[ip] = table(IPS.index(ip), min(polls[ip], last_round))
        polls[ip] = min(polls[ip] + 1, last_round + 1)
        super().do_GET()


def newest(after):
    """The last change, which is later than the one with this number."""
    step = 1 << 21
    while step:
        if search("/changes", f"number >= {after + step}", limit=1)["items"]:
            after += step
        step //= 2
    return search("/changes", f"number = {after}")["items"][0]


def run_rounds(rounds):
    """Returns the seconds that each took, and the last change."""
    global last_round
    start = time.monotonic()
    last_round += rounds
    while min(polls.values()) <= last_round:
        time.sleep(0.05)
    took = (time.monotonic() - start) / rounds
    time.sleep(3)
    last = newest(0)
    print(f"{took:6.1f} s a round, up to change {last['number']}", flush=True)
    return took, last


def seconds_for(path, text, **more):
    """Postgres plans a statement differently after its fifth run, so this takes the worse half."""
    times = []
    for _ in range(14):
        start = time.monotonic()
        found = search(path, text, **more)["items"]
        times.append(time.monotonic() - start)
    took = max(statistics.median(times[:5]), statistics.median(times[-5:]))
    print(f"{took:6.2f} s for {len(found)} of {path} {text} {more.get('as_of', '')}", flush=True)
    return took


MAP_SEARCHES = [
    ("/links", ""),
    ("/links", "stale"),
    ("/links", 'device = "switch7" and port = "Gi0/3"'),
    ("/links", 'node.status = "silent"'),
    ("/links", 'address.ip = "10.0.0.7"'),
    ("/links", 'node.address.any(ip contains ^port)'),
    ("/nodes", ""),
    ("/nodes", 'status = "silent"'),
    ("/nodes", 'address.ip = "10.0.0.7"'),
]

with running_mapper("1s", Campus):
    register_and_wait(IPS)

    first_round, last = run_rounds(4)
    first_searches = sum(seconds_for(*it) for it in MAP_SEARCHES)
    marks = [(last, count("/nodes"), count("/links"))]
    while last["number"] < 1_000_000:
        took, last = run_rounds(4)
        marks.append((last, count("/nodes"), count("/links")))

    slow = []
    if took > 2 * first_round:
        slow.append("polls")
    if sum(seconds_for(*it) for it in MAP_SEARCHES) > 2 * first_searches:
        slow.append("present-day searches")

    for text in [
        'device = "switch7"',
        'device = "phone3-7-0"',
        'device = "switch7" and port = "Gi0/3"',
        'peer = "phone3-7-0"',
        'ip = "10.0.0.7"',
        'ip >= "10.0.0.7" and ip <= "10.0.0.10"',
        'ip > "10.0.2.0"',
        f"at = {last['at'][:10]}",
        f"at > {last['at'][:10]}",
        f"number > {last['number'] - 500}",
        f"number > {last['number']}",
        f"at >= {last['at']}",
        f"at > {marks[-2][0]['at']}",
        f'at > {marks[-2][0]["at"]} and old_state = "confirmed" and state != "confirmed"',
    ]:
        if seconds_for("/changes", text) > 1:
            slow.append(text)

    for change, nodes, links in [marks[0], marks[len(marks) // 2], marks[-1]]:
        as_of = change["at"]
        assert (count("/nodes", as_of=as_of), count("/links", as_of=as_of)) == (nodes, links)
        slow += [(*it, as_of) for it in MAP_SEARCHES if seconds_for(*it, as_of=as_of) > 1]
        check_searches(as_of)

    assert not slow, slow
