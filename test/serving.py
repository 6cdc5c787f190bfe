"""Starts and calls the built server, for the scripts beside this file."""
import http.client
import json
import os
import socket
import subprocess
import time

ABILITIES = ["read_files", "write_files", "network", "microphone", "camera", "clipboard", "screen",
             "run_programs"]
MOST_FEATURES = [f"{i:0100}" for i in range(1_000)]


class Server:
    """Runs inside a `with` block. Calls are made as the member whose `token` is set."""

    def __init__(self, **settings):
        self.settings = settings
        self.token = None
        self.slowest = {}

    def __enter__(self):
        self.start()
        return self

    def __exit__(self, *_):
        self.kill()

    def start(self):
        with open("server.log", "a") as log:
            self.process = subprocess.Popen(
                [os.environ["PROGRAM"]], env={**os.environ, **self.settings}, stdout=subprocess.PIPE, stderr=log)
        assert self.process.stdout.readline(), "the server didn't start"

    def kill(self):
        self.process.kill()
        self.process.wait()

    def send(self, method, path, body=None, key=None):
        """Returns the reply's status and body."""
        headers = {"Content-Type": "application/json"}
        if self.token:
            headers["Authorization"] = "Bearer " + self.token
        if key:
            headers["Idempotency-Key"] = key
        text = None if body is None else json.dumps(body, separators=(",", ":"))
        connection = http.client.HTTPConnection("127.0.0.1", int(os.environ["PORT"]), timeout=60)
        began = time.monotonic()
        connection.request(method, path, text, headers)
        reply = connection.getresponse()
        data = reply.read()
        connection.close()
        route = method + " /" + path.split("/")[1]
        self.slowest[route] = max(self.slowest.get(route, 0), time.monotonic() - began)
        return reply.status, data

    def call(self, status, method, path, body=None, key=None):
        """Checks the reply's status, and returns its JSON."""
        got, data = self.send(method, path, body, key)
        assert got == status, (method, path, got, data[:300])
        return json.loads(data) if data else None

    def stall(self, method, path, body=None):
        """Returns a reply of which only the headers have been read. Closing it hangs up."""
        connection = http.client.HTTPConnection("127.0.0.1", int(os.environ["PORT"]), timeout=60)
        connection.sock = socket.socket()
        connection.sock.settimeout(60)
        connection.sock.setsockopt(socket.SOL_SOCKET, socket.SO_RCVBUF, 4_096)
        # With loopback's own huge segments, the kernel would take a whole megabyte off the server's hands.
        connection.sock.setsockopt(socket.IPPROTO_TCP, socket.TCP_MAXSEG, 536)
        connection.sock.connect((connection.host, connection.port))
        headers = {"Content-Type": "application/json", "Authorization": "Bearer " + self.token}
        connection.request(method, path, None if body is None else json.dumps(body), headers)
        reply = connection.getresponse()
        if connection.sock:
            connection.sock.close()  # The socket stays open for as long as the reply does.
        return reply

    def join(self, name):
        return self.call(200, "POST", "/join", {"name": name, "password": "a long password"})["token"]

    def engine_list(self, session, limit=200):
        """Yields each mod of each page."""
        cursor = ""
        while cursor is not None:
            page = self.call(200, "GET", f"/sessions/{session}/features?limit={limit}&from={cursor}")
            yield from page["mods"]
            cursor = page["next"]

    def publish_growing_mod(self, name):
        """Version 1 has one feature, and 2 and 3 have the most. Every feature needs every ability."""
        functions = {"a": ["engine/" + ability for ability in ABILITIES]}
        for version, features in [("1", ["first"]), ("2", MOST_FEATURES), ("3", MOST_FEATURES)]:
            self.call(201, "POST", "/mods", {
                "name": name, "version": version, "functions": functions,
                "features": {feature: ["a"] for feature in features}})

    def install_with_most_switches(self, name, session):
        """Leaves each feature of a growing mod off and held for every ability, as it is in the undo."""
        self.call(200, "PUT", f"/installs/{name}", {"version": "1"})
        for ability in ABILITIES:
            self.call(200, "PUT", f"/sessions/{session}/grants/{name}/{ability}", {"version": "1"})
        self.call(200, "PUT", f"/installs/{name}", {"version": "2"})
        self.call(200, "POST", f"/installs/{name}/off", {"features": MOST_FEATURES})
        shown = self.call(200, "PUT", f"/installs/{name}", {"version": "3"})
        assert shown["off"] == MOST_FEATURES and list(shown["held"].values()) == [ABILITIES] * 1_000


class Player(Server):
    """An account with a session. It isn't started, so it calls the server that's running."""

    def __init__(self, name, mods):
        super().__init__()
        self.token = self.join(name)
        for mod in mods:
            self.call(200, "PUT", f"/installs/{mod}", {"version": "1"})
        self.session = self.call(201, "POST", "/sessions")["id"]
        self.list_path = f"/sessions/{self.session}/features"


def let_go(stalled):
    for reply in stalled:
        reply.close()
    time.sleep(1)  # The server has to hear that they've gone.
