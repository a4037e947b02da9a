#!/usr/bin/env python3
"""Takes the database away from built copies of the server while their notices go out. The cases run
side by side, each in a schema of its own, and take a few minutes. Name some to run only those:

    stet build && PROGRAM=tmp/main kit/bin/with-database slow/outages.py [CASE…]
"""
import collections
import concurrent.futures
import contextlib
import json
import os
import socket
import subprocess
import sys
import threading
import time
import urllib.parse
import urllib.request
import uuid

DATABASE = urllib.parse.urlsplit(os.environ["DATABASE_URL"])
TOKEN = "the operators' token for this script"


def in_background(action, *args):
    def run():
        with contextlib.suppress(OSError):  # One side has hung up.
            action(*args)
    threading.Thread(target=run, daemon=True).start()


def serve(handle):
    """Returns the port that it listens on."""
    listener = socket.create_server(("127.0.0.1", 0))

    def accept():
        while True:
            in_background(handle, listener.accept()[0])
    in_background(accept)
    return listener.getsockname()[1]


def wait_until(condition, seconds):
    deadline = time.monotonic() + seconds
    while not condition():
        assert time.monotonic() < deadline, "it took too long"
        time.sleep(0.2)


class Proxy:
    """Stands between the servers and the database."""

    def __init__(self):
        self.is_cut, self.flows, self.sockets = False, threading.Event(), []
        self.flows.set()
        self.port = serve(self.connect)

    def connect(self, client):
        if self.is_cut:
            return client.close()
        database = socket.create_connection((DATABASE.hostname, DATABASE.port))
        for source, sink in [(client, database), (database, client)]:
            source.setsockopt(socket.IPPROTO_TCP, socket.TCP_NODELAY, 1)
            self.sockets.append(source)
            in_background(self.forward, source, sink)

    def forward(self, source, sink):
        try:
            while data := source.recv(65536):
                self.flows.wait()
                sink.sendall(data)
        finally:
            self.flows.wait()
            sink.shutdown(socket.SHUT_RDWR)

    def cut(self):
        self.is_cut = True
        while self.sockets:
            with contextlib.suppress(OSError):
                self.sockets.pop().shutdown(socket.SHUT_RDWR)

    def stall(self):
        self.flows.clear()

    def restore(self):
        self.is_cut = False
        self.flows.set()


class Relay:
    """`answer` gives its reply to a mail's last line."""

    def __init__(self):
        self.answer = lambda: b"250 ok"
        self.completed, self.accepted = 0, []
        self.port = serve(self.converse)

    def converse(self, client):
        with client, client.makefile("rb") as lines:
            client.sendall(b"220 relay\r\n")
            for line in lines:
                reply = b"250 ok"
                if line.startswith(b"RCPT"):
                    recipient = line
                if line.startswith(b"DATA"):
                    client.sendall(b"354 go on\r\n")
                    if b".\r\n" not in lines:
                        return  # A mail without its last line is discarded.
                    self.completed += 1
                    reply = self.answer()
                    if reply.startswith(b"250"):
                        self.accepted.append(recipient)
                client.sendall(reply + b"\r\n")


class Exchange:
    def __init__(self):
        self.schema, self.servers = f"outage_{uuid.uuid4().hex}", []
        self.database, self.relay = Proxy(), Relay()
        self.sql(f"create schema {self.schema}")

    def sql(self, text):
        command = ["psql", DATABASE.geturl(), "-qAt", "-c", f"set search_path = {self.schema}; {text}"]
        return subprocess.run(command, check=True, capture_output=True, text=True).stdout.strip()

    def start(self):
        with socket.create_server(("127.0.0.1", 0)) as free:
            self.port = free.getsockname()[1]
        url = DATABASE.geturl().replace(f":{DATABASE.port}/", f":{self.database.port}/")
        settings = {
            "PORT": str(self.port), "OPERATOR_TOKEN": TOKEN, "MAIL_FROM": "noc@ix.example",
            "SMTP": f"127.0.0.1:{self.relay.port}", "SMTP_TLS": "false",
            "DATABASE_URL": f"{url}&schema={self.schema}", "SQL_POOL": "10",
        }
        server = subprocess.Popen([os.environ["PROGRAM"]], env=os.environ | settings, stdout=subprocess.PIPE)
        self.servers.append(server)
        assert server.stdout.readline().startswith(b"ready")

    def send(self, members):
        self.start()
        self.sql(f"""
            insert into switch (name, city, city_key) values ('ams-1', 'Amsterdam', 'amsterdam');
            insert into line_card (switch_id, slot) values (1, 0);
            insert into member select m, 'm' || m, m, m || '@example.net' from generate_series(1, {members}) m;
            insert into port select id, id, 1, id, 100000 from member;
            insert into maintenance values (1, 'Upgrade', '', now(), now() + '1 day', array[1], array[1], 'all', 'true')""")
        url, headers = f"http://127.0.0.1:{self.port}/maintenances/1/send", {"authorization": f"Bearer {TOKEN}"}
        with urllib.request.urlopen(urllib.request.Request(url, b"", headers), timeout=60) as reply:
            assert json.load(reply) == {"queued": members}

    def expect_one_mail_each(self, members):
        wait_until(lambda: len(self.relay.accepted) >= members, 120)
        wait_until(lambda: self.sql("select distinct status from notice") == "sent", 30)
        wait_until(lambda: self.sql("select count(*) from st_jobs") == "0", 90)
        assert list(collections.Counter(self.relay.accepted).values()) == [1] * members

    def defer_in_outage(self, delay):
        """Sends one mail, and cuts the database off at its last line. The 451 follows after `delay`."""
        def answer():
            self.relay.answer = lambda: b"250 ok"
            self.database.cut()
            time.sleep(delay)
            return b"451 4.3.0 try later"
        self.relay.answer = answer
        self.send(1)
        wait_until(lambda: self.relay.completed, 30)

    def close(self):
        for server in self.servers:
            server.kill()
            server.wait()
        self.database.restore()
        self.sql(f"drop schema {self.schema} cascade")


def late_deferral(exchange):
    exchange.start()  # a second copy, which may take over the job
    exchange.defer_in_outage(20)
    time.sleep(25)
    exchange.database.restore()
    exchange.expect_one_mail_each(1)


def sigterm(exchange):
    exchange.defer_in_outage(0)
    time.sleep(3)
    exchange.servers[0].terminate()
    time.sleep(5)
    exchange.database.restore()
    assert exchange.servers[0].wait(10) == 0
    exchange.start()
    exchange.expect_one_mail_each(1)


def stalls(exchange):
    exchange.relay.answer = lambda: time.sleep(0.02) or b"250 ok"
    exchange.send(600)
    for mails in [100, 250, 400]:
        wait_until(lambda: exchange.relay.completed >= mails, 90)
        exchange.database.stall()
        time.sleep(30)
        exchange.database.restore()
    exchange.expect_one_mail_each(600)


def run(case):
    began = time.monotonic()
    with contextlib.closing(Exchange()) as exchange:
        case(exchange)
    print(f"{case.__name__}: passed in {time.monotonic() - began:.0f} s", flush=True)


if __name__ == "__main__":
    cases = [case for case in [late_deferral, sigterm, stalls] if case.__name__ in sys.argv or len(sys.argv) == 1]
    with concurrent.futures.ThreadPoolExecutor(len(cases)) as pool:
        list(pool.map(run, cases))
