"""What the scripts that run the built mapper share."""
import contextlib, hashlib, http.server, json, os, subprocess, threading, time, urllib.parse, urllib.request

TOKEN = "a-token-for-this-script"
PORT = int(os.environ["PORT"])
SIMULATOR_PORT = PORT + 1
OTHER_PORT = PORT + 2  # for a second copy


def longest_id(name):
    """255 bytes that the database can't compress."""
    return hashlib.shake_128(name.encode()).hexdigest(128)[:255]


def reply(device, lines):
    keys = ("local_port", "remote_chassis_id", "remote_port")
    neighbors = [dict(zip(keys, line)) for line in lines]
    return json.dumps({"chassis_id": device, "neighbors": neighbors}).encode()


class Simulator(http.server.BaseHTTPRequestHandler):
    protocol_version = "HTTP/1.1"
    replies = {}  # by address

    def ip(self):
        return self.path.split("/")[2]

    def do_GET(self):
        body = self.replies.get(self.ip(), b"")
        self.send_response(200 if body else 504)
        self.send_header("content-length", str(len(body)))
        self.end_headers()
        self.wfile.write(body)

    def log_message(self, *_):
        pass


def call(path, body=None, method=None, port=PORT):
    headers = {"authorization": f"Bearer {TOKEN}", "content-type": "application/json"}
    data = body and json.dumps(body).encode()
    request = urllib.request.Request(f"http://127.0.0.1:{port}{path}", data, headers, method=method)
    with urllib.request.urlopen(request) as got:
        return None if got.status == 204 else json.load(got)


def search(path, text="", **more):
    return call(f"{path}?{urllib.parse.urlencode({'filter': text, **more})}")


def every(path, text="", **more):
    page = search(path, text, **more)
    yield from page["items"]
    while "next" in page:
        page = search(path, text, after=page["next"], **more)
        yield from page["items"]


def count(path, text="", **more):
    return sum(1 for _ in every(path, text, **more))


def wait_until(what, condition, seconds=300):
    start, slowest = time.monotonic(), 0
    while True:
        asked = time.monotonic()
        if condition():
            break
        slowest = max(slowest, time.monotonic() - asked)
        assert asked - start < seconds, f"gave up waiting until {what}"
        time.sleep(0.5)
    took = time.monotonic() - start
    print(f"{took:6.1f} s until {what}, and the slowest look took {slowest:.2f} s", flush=True)


def expect_count(path, text, expected, **more):
    start = time.monotonic()
    found = count(path, text, **more)
    assert found == expected, f"{path} {text}: {found}, and not {expected}"
    print(f"{time.monotonic() - start:6.2f} s for {found} of {path} {text[:60]}", flush=True)


def register(ips):
    for ip in ips:
        call("/addresses", {"ip": ip})


def register_and_wait(ips):
    register(ips)
    wait_until("all have answered", lambda: count("/addresses", 'status != "answering"') == 0)


def psql(*statements):
    options = [word for statement in statements for word in ("-c", statement)]
    subprocess.run(["psql", os.environ["DATABASE_URL"], "-q", *options], check=True)


def is_serving(port=PORT):
    try:
        return call("/nodes", port=port) == {"items": []}
    except OSError:
        return False


def start_simulator(devices):
    http.server.ThreadingHTTPServer.request_queue_size = 256
    simulator = http.server.ThreadingHTTPServer(("127.0.0.1", SIMULATOR_PORT), devices)
    threading.Thread(target=simulator.serve_forever, daemon=True).start()


def start_copy(port, poll_interval, log=None):
    return subprocess.Popen([os.environ["PROGRAM"]], stderr=log, env={
        **os.environ,
        "PORT": str(port),
        "ENGINEER_TOKENS": f"ann:{TOKEN}",
        "SIMULATOR_URL": f"http://127.0.0.1:{SIMULATOR_PORT}",
        "POLL_INTERVAL": poll_interval,
    })


@contextlib.contextmanager
def running_mapper(poll_interval, devices=Simulator):
    start_simulator(devices)
    mapper = start_copy(PORT, poll_interval)

    try:
        wait_until("it serves", is_serving)
        yield
    finally:
        mapper.terminate()
        mapper.wait()
