#!/usr/bin/env python3
"""Races two built copies of the mapper on one database, while every cable is moved at once."""
import http.server, itertools, json, os, subprocess, threading, time, urllib.request

TOKEN = "a-token-for-this-script"
SIMULATOR_PORT = int(os.environ["PORT"])
PORTS = [SIMULATOR_PORT + 1, SIMULATOR_PORT + 2]

# Each switch is cabled to every other, so any two polls that are saved together share a link. There
# are more addresses than one copy polls at once.
SWITCHES = [f"switch{n:02}" for n in range(40)]
DEVICE_AT = {f"10.0.{way}.{n}": switch for n, switch in enumerate(SWITCHES) for way in range(2)}

wiring = 0


def port_to(switch):
    return f"{wiring}/{switch}"


class Simulator(http.server.BaseHTTPRequestHandler):
    protocol_version = "HTTP/1.1"

    def do_GET(self):
        device = DEVICE_AT[self.path.split("/")[2]]
        neighbors = [
            {"local_port": port_to(other), "remote_chassis_id": other, "remote_port": port_to(device)}
            for other in SWITCHES if other != device
        ]
        body = json.dumps({"chassis_id": device, "neighbors": neighbors}).encode()
        self.send_response(200)
        self.send_header("content-length", str(len(body)))
        self.end_headers()
        self.wfile.write(body)

    def log_message(self, *_):
        pass


def call(port, path, body=None):
    headers = {"authorization": f"Bearer {TOKEN}", "content-type": "application/json"}
    data = body and json.dumps(body).encode()
    with urllib.request.urlopen(urllib.request.Request(f"http://127.0.0.1:{port}{path}", data, headers)) as got:
        return json.load(got)


def is_serving(port):
    try:
        return call(port, "/nodes") == {"items": []}
    except OSError:
        return False


def shows_the_wiring(port):
    links = [
        {"a_device": a, "a_port": port_to(b), "b_device": b, "b_port": port_to(a),
         "state": "confirmed", "reported_by": "both", "stale": False}
        for a, b in itertools.combinations(SWITCHES, 2)
    ]
    nodes = [
        {"device": switch, "status": "answering",
         "addresses": [ip for ip, device in DEVICE_AT.items() if device == switch]}
        for switch in SWITCHES
    ]
    return call(port, "/links") == {"items": links} and call(port, "/nodes") == {"items": nodes}


def wait_until(what, condition):
    deadline = time.monotonic() + 120
    while not condition():
        assert time.monotonic() < deadline, f"gave up waiting until {what}"
        time.sleep(0.2)


def start_copy(port):
    with open(f"{port}.log", "w") as log:
        return subprocess.Popen([os.environ["PROGRAM"]], stderr=log, env={
            **os.environ,
            "PORT": str(port),
            "ENGINEER_TOKENS": f"ann:{TOKEN}",
            "SIMULATOR_URL": f"http://127.0.0.1:{SIMULATOR_PORT}",
            "POLL_INTERVAL": "1s",
        })


http.server.ThreadingHTTPServer.request_queue_size = 256
simulator = http.server.ThreadingHTTPServer(("127.0.0.1", SIMULATOR_PORT), Simulator)
threading.Thread(target=simulator.serve_forever, daemon=True).start()
copies = [start_copy(port) for port in PORTS]  # They race to migrate the database too.

try:
    wait_until("both serve", lambda: all(map(is_serving, PORTS)))
    for ip, port in zip(DEVICE_AT, itertools.cycle(PORTS)):
        call(port, "/addresses", {"ip": ip})

    for wiring in range(4):
        wait_until(f"both show wiring {wiring}", lambda: all(map(shows_the_wiring, PORTS)))

    # One dies as the next change is being polled, and the other finishes it.
    wiring += 1
    time.sleep(1)
    copies[0].kill()
    wait_until("the other shows the last wiring", lambda: shows_the_wiring(PORTS[1]))
finally:
    for copy in copies:
        copy.terminate()
        copy.wait()

# A save that the database refuses is tried again, so the map could end up right in spite of a race.
for port in PORTS:
    with open(f"{port}.log") as log:
        refusals = [line for line in log if "The database rejected a statement" in line]
    assert not refusals, refusals[:3]
