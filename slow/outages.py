#!/usr/bin/env python3
"""Takes the database away from built copies of the server while their notices go out. The cases run
side by side, each in a schema of its own, and take a few minutes. Name some to run only those:

    stet build && PROGRAM=tmp/main kit/bin/with-database slow/outages.py [CASE…]
"""
import concurrent.futures
import contextlib
import os
import pathlib
import socket
import sys
import threading
import time
import urllib.parse
import uuid

sys.path.append(str(pathlib.Path(__file__).resolve().parents[1] / "test"))
from harness import Relay, call, in_background, serve, sql, start, stop, wait_until

DATABASE = urllib.parse.urlsplit(os.environ["DATABASE_URL"])


class Proxy:
    """Stands between the servers and the database."""

    def __init__(self):
        self.is_cut, self.flows, self.sockets = False, threading.Event(), []
        self.flows.set()
        self.port = serve(self.connect)

    def connect(self, client):
        if self.is_cut:
            return client.close()
        database = socket.create_connection((DATABASE.hostname, DATABASE.port))
        for source, sink in [(client, database), (database, client)]:
            source.setsockopt(socket.IPPROTO_TCP, socket.TCP_NODELAY, 1)
            self.sockets.append(source)
            in_background(self.forward, source, sink)

    def forward(self, source, sink):
        try:
            while data := source.recv(65536):
                self.flows.wait()
                sink.sendall(data)
        finally:
            self.flows.wait()
            sink.shutdown(socket.SHUT_RDWR)

    def cut(self):
        self.is_cut = True
        while self.sockets:
            with contextlib.suppress(OSError):
                self.sockets.pop().shutdown(socket.SHUT_RDWR)

    def stall(self):
        self.flows.clear()

    def restore(self):
        self.is_cut = False
        self.flows.set()


class Exchange:
    def __init__(self):
        self.schema, self.servers = f"outage_{uuid.uuid4().hex}", []
        self.database, self.relay = Proxy(), Relay()
        self.sql(f"create schema {self.schema}")

    def sql(self, text):
        return sql(f"set search_path = {self.schema}; {text}")

    def start(self):
        with socket.create_server(("127.0.0.1", 0)) as free:
            self.port = free.getsockname()[1]
        url = DATABASE.geturl().replace(f":{DATABASE.port}/", f":{self.database.port}/")
        self.servers.append(start(self.port, self.relay, DATABASE_URL=f"{url}&schema={self.schema}", SQL_POOL="10"))

    def send(self, members):
        self.start()
        self.sql(f"""
            insert into switch (name, city, city_key) values ('ams-1', 'Amsterdam', 'amsterdam');
            insert into line_card (switch_id, slot) values (1, 0);
            insert into member select m, 'm' || m, m, m || '@example.net' from generate_series(1, {members}) m;
            insert into port select id, id, 1, id, 100000 from member;
            insert into maintenance values (1, 'Upgrade', '', now(), now() + '1 day', array[1], array[1], 'all', 'true')""")
        assert call(self.port, "/maintenances/1/send", {}) == {"queued": members}

    def expect_one_mail_each(self, members):
        wait_until(lambda: len(self.relay.accepted) >= members, 120)
        wait_until(lambda: self.sql("select distinct status from notice") == "sent", 30)
        wait_until(lambda: self.sql("select count(*) from st_jobs") == "0", 90)
        assert [len(got) for got in self.relay.accepted.values()] == [1] * members

    def defer_in_outage(self, delay):
        """Sends one mail, and cuts the database off at its last line. The 451 follows after `delay`."""
        def answer():
            self.relay.answer = lambda: b"250 ok"
            self.database.cut()
            time.sleep(delay)
            return b"451 4.3.0 try later"
        self.relay.answer = answer
        self.send(1)
        wait_until(lambda: self.relay.completed, 30)

    def close(self):
        stop(self.servers)
        self.database.restore()
        self.sql(f"set client_min_messages = warning; drop schema {self.schema} cascade")


def late_deferral(exchange):
    exchange.start()  # a second copy, which may take over the job
    exchange.defer_in_outage(20)
    time.sleep(25)
    exchange.database.restore()
    exchange.expect_one_mail_each(1)


def sigterm(exchange):
    exchange.defer_in_outage(0)
    time.sleep(3)
    exchange.servers[0].terminate()
    time.sleep(5)
    exchange.database.restore()
    assert exchange.servers[0].wait(10) == 0
    exchange.start()
    exchange.expect_one_mail_each(1)


def stalls(exchange):
    exchange.relay.answer = lambda: time.sleep(0.02) or b"250 ok"
    exchange.send(600)
    for mails in [100, 250, 400]:
        wait_until(lambda: exchange.relay.completed >= mails, 90)
        exchange.database.stall()
        time.sleep(30)
        exchange.database.restore()
    exchange.expect_one_mail_each(600)


def run(case):
    began = time.monotonic()
    with contextlib.closing(Exchange()) as exchange:
        case(exchange)
    print(f"{case.__name__}: passed in {time.monotonic() - began:.0f} s", flush=True)


if __name__ == "__main__":
    cases = [case for case in [late_deferral, sigterm, stalls] if case.__name__ in sys.argv or len(sys.argv) == 1]
    with concurrent.futures.ThreadPoolExecutor(len(cases)) as pool:
        list(pool.map(run, cases))
