#!/usr/bin/env python3
"""Runs two copies of the built server on an exchange larger than any real one, with a real SMTP
relay, and kills one copy while the notices go out. Set MEMBERS to try another size."""
import collections
import json
import os
import socketserver
import subprocess
import threading
import time
import urllib.request

MEMBERS = int(os.environ.get("MEMBERS", 3000))
PORT = int(os.environ["PORT"])
TOKEN = "the operators' token for this script"
mails = collections.defaultdict(list)  # the subjects that each address got


class Relay(socketserver.StreamRequestHandler):
    def handle(self):
        try:
            self.converse()
        except ConnectionError:
            pass  # The sender was killed.

    def converse(self):
        self.wfile.write(b"220 relay\r\n")
        for line in self.rfile:
            if line.startswith(b"RCPT"):
                recipient = line.decode().split("<")[1].split(">")[0]
            if line.startswith(b"DATA"):
                self.wfile.write(b"354 go on\r\n")
                for line in self.rfile:
                    if line.startswith(b"Subject:"):
                        subject = line.decode()
                    if line == b".\r\n":
                        break
                else:
                    return  # A mail without its last line is discarded.
                mails[recipient].append(subject)
            self.wfile.write(b"250 ok\r\n")


class RelayServer(socketserver.ThreadingTCPServer):
    allow_reuse_address = daemon_threads = True
    request_queue_size = 128


def call(port, path, body=None):
    headers = {"authorization": f"Bearer {TOKEN}", "content-type": "application/json"}
    data = None if body is None else json.dumps(body).encode()
    request = urllib.request.Request(f"http://127.0.0.1:{port}{path}", data, headers)
    with urllib.request.urlopen(request, timeout=60) as reply:
        return json.load(reply)


def timed(label, action):
    began = time.monotonic()
    result = action()
    print(f"{label}: {time.monotonic() - began:.2f} s", flush=True)
    return result


def wait_until(condition, seconds):
    deadline = time.monotonic() + seconds
    while not condition():
        assert time.monotonic() < deadline, "it took too long"
        time.sleep(0.1)


def start(port):
    settings = {
        "PORT": str(port), "OPERATOR_TOKEN": TOKEN, "MAIL_FROM": "noc@ix.example",
        "SMTP": f"127.0.0.1:{PORT + 2}", "SMTP_TLS": "false",
    }
    server = subprocess.Popen([os.environ["PROGRAM"]], env=os.environ | settings, stdout=subprocess.PIPE)
    servers.append(server)
    assert server.stdout.readline().startswith(b"ready")


def sql(text):
    command = ["psql", os.environ["DATABASE_URL"], "-qAt", "-v", "ON_ERROR_STOP=1", "-c", text]
    return subprocess.run(command, check=True, stdout=subprocess.PIPE, text=True).stdout.strip()


def fill_database():
    """Member m has a bundle of four links, and two sessions over it. By m % 4, its links are:
    0: all on switch 1, 1: on switches 1 and 2, 2: all on switch 2, 3: on switch 1, but only 10G."""
    sql(f"""
        insert into switch (name, city, city_key) values ('a', 'Oslo', 'oslo'), ('b', 'Oslo', 'oslo');
        insert into line_card (switch_id, slot) values (1, 0), (2, 0);
        insert into route_server (name, line_card_id) values ('rs1', 2), ('rs2', 2);
        insert into member select m, 'm' || m, m, m || '@example.net' from generate_series(1, {MEMBERS}) m;
        insert into bundle select id, id, 'lag' from member;
        insert into port
          select id * 4 + link, id, case id % 4 when 1 then 1 + link % 2 when 2 then 2 else 1 end,
            id * 4 + link, case id % 4 when 3 then 10000 else 100000 end, id
          from member, generate_series(0, 3) link;
        insert into session (member_id, route_server_id, address, port_id)
          select id, server, ('10.0.0.0'::inet + id)::text, id * 4 from member, generate_series(1, 2) server;
        analyze member, bundle, port, session""")


def check():
    start(PORT)
    start(PORT + 1)
    fill_database()
    large = {"name": "large", "expression": 'ports.any(speed_mbps >= 100000 and city = "Oslo")'}
    call(PORT, "/maintenances", {
        "title": "Upgrade", "starts_at": "2999-01-01T02:00:00Z", "ends_at": "2999-01-01T04:00:00Z",
        "switch_ids": [1], "filter_id": call(PORT, "/filters", large)["id"],
    })

    expected = {"service": range(4, MEMBERS + 1, 4), "redundancy": range(1, MEMBERS + 1, 4)}
    audience = timed("listing the audience", lambda: call(PORT, "/maintenances/1/audience"))
    for loss, ids in expected.items():
        assert [entry["member"]["id"] for entry in audience[f"loses_{loss}"]] == list(ids), loss

    total = sum(map(len, expected.values()))
    assert timed("queueing", lambda: call(PORT, "/maintenances/1/send", {})) == {"queued": total}
    assert call(PORT + 1, "/maintenances/1/send", {}) == {"queued": 0}

    timed("the first half of the mails", lambda: wait_until(lambda: len(mails) >= total // 2, 300))
    servers[0].kill()
    timed("the rest", lambda: wait_until(lambda: sql("select count(*) from st_jobs") == "0", 300))

    statuses = dict(line.split("|") for line in sql("select email, status from notice").split("\n"))
    print(dict(collections.Counter(statuses.values())))
    assert len(statuses) == total and set(mails) <= set(statuses)
    for loss, ids in expected.items():
        for address in (f"{id}@example.net" for id in ids):
            assert (statuses[address], len(mails[address])) in [("sent", 1), ("unconfirmed", 1), ("unconfirmed", 0)]
            assert all(f"loss of {loss}" in subject for subject in mails[address])

    # A copy tries eight mails at a time, so the kill can't leave more than that in doubt.
    assert list(statuses.values()).count("unconfirmed") <= 8


servers = []
relay = RelayServer(("127.0.0.1", PORT + 2), Relay)
threading.Thread(target=relay.serve_forever, daemon=True).start()
try:
    check()
finally:
    for server in servers:
        server.kill()
        server.wait()
