#!/usr/bin/env python3
"""A simulator may close a connection between requests, and that fails no poll."""
import collections, os, select, time
from harness import Simulator, call, count, expect_count, reply, running_mapper, wait_until

IPS = [f"10.0.0.{n}" for n in range(1, 101)]
ROUNDS = int(os.environ.get("ROUNDS", 8))

answers = collections.Counter()
trouble = None


class Closing(Simulator):
    def handle(self):
        if trouble == "holds":
            time.sleep(10)
        if trouble:
            return

        # It doesn't say that it will close, and does so as soon as more bytes come.
        self.handle_one_request()
        select.select([self.connection], [], [], 60)

    def do_GET(self):
        super().do_GET()
        answers[self.ip()] += 1


with running_mapper("1s", Closing):
    for n, ip in enumerate(IPS):
        Simulator.replies[ip] = reply(f"switch{n}", [("1", f"phone{n}", "eth0")])
        call("/addresses", {"ip": ip})

    wait_until(f"each has answered {ROUNDS} times", lambda: min(answers[ip] for ip in IPS) >= ROUNDS)
    expect_count("/changes", 'cause = "failure"', 0)
    expect_count("/addresses", 'status = "answering"', len(IPS))

    # No reply on a new connection is still a failure.
    for ip in IPS[1:]:
        call(f"/addresses/{ip}", method="DELETE")
    trouble = "closes"
    wait_until("it's unreachable", lambda: count("/addresses", 'failure = "unreachable"') == 1)
    expect_count("/nodes", 'device = "switch0" and status = "silent"', 1)
    expect_count("/links", "stale", 1)

    trouble, start = "holds", time.monotonic()
    wait_until("it has timed out", lambda: count("/addresses", 'failure = "timed_out"') == 1)
    assert 4.5 < time.monotonic() - start < 10, "a poll has 5 seconds in all"
