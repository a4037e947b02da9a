"""What the scripts that run the built server share: a relay, the server's start, and the database."""
import collections
import contextlib
import json
import os
import socket
import subprocess
import threading
import time
import urllib.request

TOKEN = "the operators' token for scripts"

Mail = collections.namedtuple("Mail", "subject end")  # `end` is the time of day that it gives


def in_background(action, *args):
    def run():
        with contextlib.suppress(OSError):  # One side has hung up.
            action(*args)
    threading.Thread(target=run, daemon=True).start()


def serve(handle):
    """Returns the port that it listens on."""
    listener = socket.create_server(("127.0.0.1", 0))

    def accept():
        while True:
            in_background(handle, listener.accept()[0])
    in_background(accept)
    return listener.getsockname()[1]


def wait_until(condition, seconds):
    deadline = time.monotonic() + seconds
    while not condition():
        assert time.monotonic() < deadline, "it took too long"
        time.sleep(0.1)


class Relay:
    """`answer` gives its reply to a mail's last line, and `completed` counts those lines. `accepted`
    has the mails that each address got."""

    def __init__(self):
        self.answer = lambda: b"250 ok"
        self.completed, self.accepted = 0, collections.defaultdict(list)
        self.port = serve(self.converse)

    def converse(self, client):
        with client, client.makefile("rb") as lines:
            client.sendall(b"220 relay\r\n")
            for line in lines:
                reply = b"250 ok"
                if line.startswith(b"RCPT"):
                    recipient = line.decode().split("<")[1].split(">")[0]
                if line.startswith(b"DATA"):
                    client.sendall(b"354 go on\r\n")
                    mail = read_mail(lines)
                    if mail is None:
                        return
                    self.completed += 1
                    reply = self.answer()
                    if reply.startswith(b"250"):
                        self.accepted[recipient].append(mail)
                client.sendall(reply + b"\r\n")


def read_mail(lines):
    """Returns None if its last line never comes."""
    for line in lines:
        if line.startswith(b"Subject:"):
            subject = line.decode()
        if line.startswith(b"Until:"):
            end = line.decode().split()[5]
        if line == b".\r\n":
            return Mail(subject, end)


def start(port, relay, **more_settings):
    """Returns a copy of the server that's ready. The caller has to stop it."""
    settings = {
        "PORT": str(port), "OPERATOR_TOKEN": TOKEN, "MAIL_FROM": "noc@ix.example",
        "SMTP": f"127.0.0.1:{relay.port}", "SMTP_TLS": "false", **more_settings,
    }
    server = subprocess.Popen([os.environ["PROGRAM"]], env=os.environ | settings, stdout=subprocess.PIPE)
    if not server.stdout.readline().startswith(b"ready"):
        stop([server])
        raise AssertionError("the server didn't start")
    return server


def stop(servers):
    for server in servers:
        server.kill()
        server.wait()


def call(port, path, body=None, method=None):
    headers = {"authorization": f"Bearer {TOKEN}", "content-type": "application/json"}
    data = None if body is None else json.dumps(body).encode()
    request = urllib.request.Request(f"http://127.0.0.1:{port}{path}", data, headers, method=method)
    with urllib.request.urlopen(request, timeout=60) as reply:
        return json.load(reply)


def sql(text):
    command = ["psql", os.environ["DATABASE_URL"], "-qAt", "-v", "ON_ERROR_STOP=1", "-c", text]
    return subprocess.run(command, check=True, stdout=subprocess.PIPE, text=True).stdout.strip()
