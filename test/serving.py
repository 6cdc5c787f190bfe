"""Starts and calls the built server, for the scripts beside this file and in slow/."""
import http.client
import json
import os
import socket
import subprocess
import time

V1 = {"version": "1"}
slowest = {}  # seconds, by route


class Server:
    """Runs inside a `with` block, with these environment variables."""

    def __init__(self, **settings):
        self.settings = settings

    def __enter__(self):
        self.start()
        return self

    def __exit__(self, *_):
        self.kill()

    def start(self):
        with open("server.log", "a") as log:
            self.process = subprocess.Popen(
                [os.environ["PROGRAM"]], env={**os.environ, **self.settings}, stdout=subprocess.PIPE, stderr=log)
        assert self.process.stdout.readline(), "the server didn't start"

    def kill(self):
        self.process.kill()
        self.process.wait()

    def restart(self, **changed_settings):
        self.kill()
        self.settings.update(changed_settings)
        self.start()


class Client:
    """A member of whichever server is running, who joins it or logs in. `session` is the latest that they started."""

    def __init__(self, name, way_in="/join"):
        self.headers = {"Content-Type": "application/json"}
        self.session = None
        token = self.call(200, "POST", way_in, {"name": name, "password": "a long password"})["token"]
        self.headers["Authorization"] = "Bearer " + token

    def send(self, method, path, body=None, key=None):
        """Returns the reply's status and body."""
        headers = {**self.headers, "Idempotency-Key": key} if key else self.headers
        text = None if body is None else json.dumps(body, separators=(",", ":"))
        connection = connect()
        began = time.monotonic()
        connection.request(method, path, text, headers)
        reply = connection.getresponse()
        data = reply.read()
        connection.close()
        route = method + " /" + path.split("/")[1]
        slowest[route] = max(slowest.get(route, 0), time.monotonic() - began)
        return reply.status, data

    def call(self, status, method, path, body=None, key=None):
        """Checks the reply's status, and returns its JSON."""
        got, data = self.send(method, path, body, key)
        assert got == status, (method, path, got, data[:300])
        return json.loads(data) if data else None

    def stall(self, method, path, body=None):
        """Returns a reply of which only the headers have been read. Closing it hangs up."""
        connection = connect()
        connection.sock = socket.socket()
        connection.sock.settimeout(60)
        connection.sock.setsockopt(socket.SOL_SOCKET, socket.SO_RCVBUF, 4_096)
        # With loopback's own huge segments, the kernel would take a whole megabyte off the server's hands.
        connection.sock.setsockopt(socket.IPPROTO_TCP, socket.TCP_MAXSEG, 536)
        connection.sock.connect((connection.host, connection.port))
        connection.request(method, path, None if body is None else json.dumps(body), self.headers)
        reply = connection.getresponse()
        if connection.sock:
            connection.sock.close()  # The socket stays open for as long as the reply does.
        return reply

    def publish_library(self, name, functions, version="1", status=201):
        return self.call(status, "POST", "/libraries", {"name": name, "version": version, "functions": functions})

    def publish_mod(self, name, functions, features, libraries=(), version="1", status=201):
        """`libraries` gives each one's version, or just names those whose version is 1."""
        pins = libraries if isinstance(libraries, dict) else dict.fromkeys(libraries, "1")
        return self.call(status, "POST", "/mods", {
            "name": name, "version": version, "libraries": pins, "functions": functions, "features": features})

    def install(self, mod, version="1", key=None, status=200):
        return self.call(status, "PUT", f"/installs/{mod}", {"version": version}, key)

    def undo(self, mod, version, status=200):
        return self.call(status, "POST", f"/installs/{mod}/undo", {"version": version})

    def grant(self, mod, ability, session=None, version="1", key=None, status=200):
        """The grant is for good if there's no session."""
        path = f"/sessions/{session}/grants/{mod}/{ability}" if session else f"/installs/{mod}/grants/{ability}"
        return self.call(status, "PUT", path, {"version": version}, key)

    def withdraw(self, mod, ability, key=None):
        return self.call(200, "DELETE", f"/installs/{mod}/grants/{ability}", key=key)

    def start_session(self, key=None):
        self.session = self.call(201, "POST", "/sessions", key=key)["id"]
        return self.session

    def list_path(self, session=None):
        return f"/sessions/{session or self.session}/features"

    def engine_list(self, session=None, limit=200):
        """Yields each mod of each page."""
        cursor = ""
        while cursor is not None:
            page = self.call(200, "GET", f"{self.list_path(session)}?limit={limit}&from={cursor}")
            yield from page["mods"]
            cursor = page["next"]


def connect():
    return http.client.HTTPConnection("127.0.0.1", int(os.environ["PORT"]), timeout=60)


def player_with(name, mods):
    """A new member, who has installed version 1 of each mod and started a session."""
    player = Client(name)
    for mod in mods:
        player.install(mod)
    player.start_session()
    return player


def print_slowest():
    for route, seconds in slowest.items():
        print(f"{route}: {seconds:.2f} s at most")
