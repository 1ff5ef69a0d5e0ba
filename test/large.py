#!/usr/bin/env python3
"""Maps the largest table that a device may send, beside a network of SWITCHES 48-port switches."""
import hashlib, http.server, json, os, subprocess, threading, time, urllib.parse, urllib.request

SWITCHES = int(os.environ.get("SWITCHES", 300))
ROUTER_ADDRESSES = int(os.environ.get("ROUTER_ADDRESSES", 4))
TOKEN = "a-token-for-this-script"


def longest_id(name):
    """255 bytes that the database can't compress."""
    return hashlib.shake_128(name.encode()).hexdigest(128)[:255]


def reply(device, lines):
    keys = ("local_port", "remote_chassis_id", "remote_port")
    neighbors = [dict(zip(keys, line)) for line in lines]
    return json.dumps({"chassis_id": device, "neighbors": neighbors}).encode()


replies = {}

# Two routers with 4,096 cables between them.
left, right = longest_id("left"), longest_id("right")
ports = [longest_id(str(n)) for n in range(4096)]
left_reply = reply(left, [(port, right, port) for port in ports])
for n in range(ROUTER_ADDRESSES):
    replies[f"10.1.0.{n}"] = left_reply
replies["10.2.0.1"] = reply(right, [(port, left, port) for port in ports])

# A ring, in which each switch is cabled to the 24 on either side.
for n in range(SWITCHES):
    steps = [step for step in range(-24, 25) if step != 0]
    lines = [(f"p{step}", f"switch{(n + step) % SWITCHES}", f"p{-step}") for step in steps]
    replies[f"10.0.{n // 256}.{n % 256}"] = reply(f"switch{n}", lines)

link_count = 4096 + SWITCHES * 24
is_dark = False


class Simulator(http.server.BaseHTTPRequestHandler):
    protocol_version = "HTTP/1.1"

    def do_GET(self):
        body = b"" if is_dark else replies[self.path.split("/")[2]]
        self.send_response(200 if body else 504)
        self.send_header("content-length", str(len(body)))
        self.end_headers()
        self.wfile.write(body)

    def log_message(self, *_):
        pass


def call(path, body=None):
    headers = {"authorization": f"Bearer {TOKEN}", "content-type": "application/json"}
    data = body and json.dumps(body).encode()
    with urllib.request.urlopen(urllib.request.Request(os.environ["URL"] + path, data, headers)) as got:
        return json.load(got)


def search(path, text="", **more):
    return call(f"{path}?{urllib.parse.urlencode({'filter': text, **more})}")


def count(path, text=""):
    page = search(path, text)
    total = len(page["items"])
    while "next" in page:
        page = search(path, text, after=page["next"])
        total += len(page["items"])
    return total


def wait_until(what, condition):
    start, slowest = time.monotonic(), 0
    while True:
        asked = time.monotonic()
        if condition():
            break
        slowest = max(slowest, time.monotonic() - asked)
        assert asked - start < 300, f"gave up waiting until {what}"
        time.sleep(0.5)
    took = time.monotonic() - start
    print(f"{took:6.1f} s until {what}, and the slowest look took {slowest:.2f} s", flush=True)


def expect_count(path, text, expected):
    start = time.monotonic()
    found = count(path, text)
    assert found == expected, f"{path} {text}: {found}, and not {expected}"
    print(f"{time.monotonic() - start:6.2f} s for {found} of {path} {text[:60]}", flush=True)


def is_serving():
    try:
        return call("/nodes") == {"items": []}
    except OSError:
        return False


http.server.ThreadingHTTPServer.request_queue_size = 256
simulator = http.server.ThreadingHTTPServer(("127.0.0.1", int(os.environ["PORT"]) + 1), Simulator)
threading.Thread(target=simulator.serve_forever, daemon=True).start()
mapper = subprocess.Popen([os.environ["PROGRAM"]], env={
    **os.environ,
    "ENGINEER_TOKENS": f"ann:{TOKEN}",
    "SIMULATOR_URL": f"http://127.0.0.1:{simulator.server_port}",
    "POLL_INTERVAL": os.environ.get("POLL_INTERVAL", "5s"),
})

try:
    wait_until("it serves", is_serving)
    for ip in replies:
        call("/addresses", {"ip": ip})

    wait_until("all have answered", lambda: count("/addresses", 'status != "answering"') == 0)
    expect_count("/nodes", "", SWITCHES + 2)
    expect_count("/links", "", link_count)
    expect_count("/links", 'state = "one_sided" or stale', 0)
    expect_count("/links", f'device = "{right}"', 4096)
    expect_count("/links", 'device = "switch7" and port = "p3"', 1)
    expect_count("/links", 'address.ip = "10.0.0.7"', 48)

    is_dark = True
    wait_until("all are silent", lambda: count("/nodes", 'status != "silent"') == 0)
    expect_count("/links", 'state = "confirmed" and stale', link_count)
finally:
    mapper.terminate()
    mapper.wait()
