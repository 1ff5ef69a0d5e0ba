#!/usr/bin/env python3
"""Races two built copies of the mapper on one database, while every cable is moved at once."""
import itertools, time
from harness import OTHER_PORT, PORT, Simulator, call, is_serving, reply, start_copy, start_simulator, wait_until

PORTS = [PORT, OTHER_PORT]
PATIENCE = 120  # seconds

# Each switch is cabled to every other, so any two polls that are saved together share a link. There
# are more addresses than one copy polls at once.
SWITCHES = [f"switch{n:02}" for n in range(40)]
DEVICE_AT = {f"10.0.{way}.{n}": switch for n, switch in enumerate(SWITCHES) for way in range(2)}

wiring = 0


def port_to(switch):
    return f"{wiring}/{switch}"


class Mesh(Simulator):
    def do_GET(self):
        device = DEVICE_AT[self.ip()]
        lines = [(port_to(other), other, port_to(device)) for other in SWITCHES if other != device]
        self.replies[self.ip()] = reply(device, lines)
        super().do_GET()


def shows_the_wiring(port):
    links = [
        {"a_device": a, "a_port": port_to(b), "b_device": b, "b_port": port_to(a),
         "state": "confirmed", "reported_by": "both", "stale": False}
        for a, b in itertools.combinations(SWITCHES, 2)
    ]
    nodes = [
        {"device": switch, "status": "answering",
         "addresses": [ip for ip, device in DEVICE_AT.items() if device == switch]}
        for switch in SWITCHES
    ]
    return call("/links", port=port) == {"items": links} and call("/nodes", port=port) == {"items": nodes}


start_simulator(Mesh)
copies = []
for port in PORTS:  # They race to migrate the database too.
    with open(f"{port}.log", "w") as log:
        copies.append(start_copy(port, "1s", log))

try:
    wait_until("both serve", lambda: all(map(is_serving, PORTS)), PATIENCE)
    for ip, port in zip(DEVICE_AT, itertools.cycle(PORTS)):
        call("/addresses", {"ip": ip}, port=port)

    for wiring in range(4):
        wait_until(f"both show wiring {wiring}", lambda: all(map(shows_the_wiring, PORTS)), PATIENCE)

    # One dies as the next change is being polled, and the other finishes it.
    wiring += 1
    time.sleep(1)
    copies[0].kill()
    wait_until("the other shows the last wiring", lambda: shows_the_wiring(PORTS[1]), PATIENCE)
finally:
    for copy in copies:
        copy.terminate()
        copy.wait()

# A save that the database refuses is tried again, so the map could end up right in spite of a race.
for port in PORTS:
    with open(f"{port}.log") as log:
        refusals = [line for line in log if "The database rejected a statement" in line]
    assert not refusals, refusals[:3]
