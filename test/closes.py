#!/usr/bin/env python3
"""However a simulator ends a connection between requests, that fails no poll. Each connection draws
how many requests it answers, and when and how it then ends, with no warning."""
import collections, os, random, select, socket, struct, time
from harness import Simulator, call, count, expect_count, register, reply, running_mapper, wait_until

IPS = [f"10.0.0.{n}" for n in range(1, 101)]
ROUNDS = int(os.environ.get("ROUNDS", 8))

# This one needs most of a poll's time.
SLOW_IP = "10.0.1.1"

WHEN = os.environ.get("WHEN", "at_once when_asked_again when_idle").split()
HOW = os.environ.get("HOW", "close reset half_close send_408").split()

draw = random.Random(1)
answers = collections.Counter()
trouble = None


class Closing(Simulator):
    disable_nagle_algorithm = True  # or a reset could discard the end of a reply that hadn't left

    def handle(self):
        when = draw.choice(WHEN)
        for left in reversed(range(draw.choice([1, 1, 2, 5]))):
            self.handle_one_request()
            if trouble or not self.raw_requestline:
                return
            wait = {"at_once": 60 if left else 0, "when_asked_again": 60, "when_idle": draw.uniform(0, 1.5)}
            if not select.select([self.connection], [], [], wait[when])[0]:
                break

        self.end(draw.choice(HOW))

    def end(self, how):
        if how == "reset":
            self.connection.setsockopt(socket.SOL_SOCKET, socket.SO_LINGER, struct.pack("ii", 1, 0))
            self.rfile.close()
            self.connection.close()
        elif how == "half_close":
            self.connection.shutdown(socket.SHUT_WR)
            time.sleep(6)
        elif how == "send_408":
            self.wfile.write(b"HTTP/1.1 408 Request Timeout\r\ncontent-length: 0\r\n\r\n")

    def do_GET(self):
        if trouble:
            return time.sleep(10 if trouble == "holds" else 0)
        if self.ip() == SLOW_IP:
            time.sleep(3)
        super().do_GET()
        answers[self.ip()] += 1


with running_mapper("1s", Closing):
    for n, ip in enumerate(IPS + [SLOW_IP]):
        Simulator.replies[ip] = reply(f"switch{n}", [("1", f"phone{n}", "eth0")])

    register(IPS + [SLOW_IP])
    wait_until(f"each has answered {ROUNDS} times", lambda: min(answers[ip] for ip in IPS) >= ROUNDS)
    expect_count("/changes", 'cause = "failure"', 0)
    expect_count("/addresses", 'status = "answering"', len(IPS) + 1)

    # No reply on a new connection is still a failure.
    for ip in IPS[1:] + [SLOW_IP]:
        call(f"/addresses/{ip}", method="DELETE")
    trouble = "closes"
    wait_until("it's unreachable", lambda: count("/addresses", 'failure = "unreachable"') == 1)
    expect_count("/nodes", 'device = "switch0" and status = "silent"', 1)
    expect_count("/links", "stale", 1)

    trouble, start = "holds", time.monotonic()
    wait_until("it has timed out", lambda: count("/addresses", 'failure = "timed_out"') == 1)
    assert 4.5 < time.monotonic() - start < 10, "a poll has 5 seconds in all"
