#!/usr/bin/env python3
"""A device that stalls has timed out, after any number of its reply's bytes."""
import time
from harness import Simulator, count, expect_count, register, reply, running_mapper, wait_until

body = reply("x", [])
whole = b"HTTP/1.1 200 OK\r\ncontent-length: %d\r\n\r\n%s" % (len(body), body)


class Stalling(Simulator):
    def do_GET(self):
        sent = int(self.ip().split(".")[3])
        self.wfile.write(whole[:sent])
        time.sleep(15)
        self.close_connection = True


with running_mapper("24h", Stalling):
    register(f"10.0.0.{sent}" for sent in range(len(whole) + 1))
    wait_until("all were polled", lambda: count("/addresses", 'status = "pending"') == 0)
    expect_count("/addresses", 'failure = "timed_out"', len(whole))
    expect_count("/addresses", 'status = "answering"', 1)
