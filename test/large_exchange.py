#!/usr/bin/env python3
"""Runs two copies of the built server on an exchange larger than any real one, with a real SMTP
relay, and kills one copy while the notices go out. Then it plans many overlapping maintenances,
cancels one and extends another while their notices go out, and renames the switches. Set MEMBERS and
OVERLAPS to try other sizes."""
import collections
import datetime
import json
import os
import time
import urllib.error

from harness import Relay, call, sql, start, stop, wait_until

MEMBERS = int(os.environ.get("MEMBERS", 3000))
OVERLAPS = int(os.environ.get("OVERLAPS", 200))
PORT = int(os.environ["PORT"])
servers, relay = [], Relay()
mails = relay.accepted


def timed(label, action):
    began = time.monotonic()
    result = action()
    print(f"{label}: {time.monotonic() - began:.2f} s", flush=True)
    return result


def fill_database():
    """Member m has a bundle of four links, and two sessions over it. By m % 4, its links are:
    0: all on switch 1, 1: on switches 1 and 2, 2: all on switch 2, 3: on switch 1, but only 10G."""
    sql(f"""
        insert into switch (name, city, city_key) values ('a', 'Oslo', 'oslo'), ('b', 'Oslo', 'oslo');
        insert into line_card (switch_id, slot) values (1, 0), (2, 0);
        insert into route_server (name, line_card_id) values ('rs1', 2), ('rs2', 2);
        insert into member select m, 'm' || m, m, m || '@example.net' from generate_series(1, {MEMBERS}) m;
        insert into bundle select id, id, 'lag' from member;
        insert into port
          select id * 4 + link, id, case id % 4 when 1 then 1 + link % 2 when 2 then 2 else 1 end,
            id * 4 + link, case id % 4 when 3 then 10000 else 100000 end, id
          from member, generate_series(0, 3) link;
        insert into session (member_id, route_server_id, address, port_id)
          select id, server, ('10.0.0.0'::inet + id)::text, id * 4 from member, generate_series(1, 2) server;
        analyze member, bundle, port, session""")


def check():
    for port in [PORT, PORT + 1]:
        servers.append(start(port, relay))
    fill_database()
    large = {"name": "large", "expression": 'ports.any(speed_mbps >= 100000 and city = "Oslo")'}
    call(PORT, "/maintenances", {
        "title": "Upgrade", "starts_at": "2999-01-01T02:00:00Z", "ends_at": "2999-01-01T04:00:00Z",
        "switch_ids": [1], "filter_id": call(PORT, "/filters", large)["id"],
    })

    expected = {"service": range(4, MEMBERS + 1, 4), "redundancy": range(1, MEMBERS + 1, 4)}
    audience = timed("listing the audience", lambda: call(PORT, "/maintenances/1/audience"))
    for loss, ids in expected.items():
        assert [entry["member"]["id"] for entry in audience[f"loses_{loss}"]] == list(ids), loss

    total = sum(map(len, expected.values()))
    assert timed("queueing", lambda: call(PORT, "/maintenances/1/send", {})) == {"queued": total}
    assert call(PORT + 1, "/maintenances/1/send", {}) == {"queued": 0}

    timed("the first half of the mails", lambda: wait_until(lambda: len(mails) >= total // 2, 300))
    servers[0].kill()
    timed("the rest", lambda: wait_until(lambda: sql("select count(*) from st_jobs") == "0", 300))

    statuses = dict(line.split("|") for line in sql("select email, status from notice").split("\n"))
    print(dict(collections.Counter(statuses.values())))
    assert len(statuses) == total and set(mails) <= set(statuses)
    for loss, ids in expected.items():
        for address in (f"{id}@example.net" for id in ids):
            assert (statuses[address], len(mails[address])) in [("sent", 1), ("unconfirmed", 1), ("unconfirmed", 0)]
            assert all(f"loss of {loss}" in mail.subject for mail in mails[address])

    # A copy tries eight mails at a time, so the kill can't leave more than that in doubt.
    assert list(statuses.values()).count("unconfirmed") <= 8


def plan(title, first_second, seconds, switch_id, filter_id=2):
    night = datetime.datetime(2999, 1, 1, 2, tzinfo=datetime.timezone.utc)
    starts_at, ends_at = (night + datetime.timedelta(seconds=first_second + n) for n in (0, seconds))
    return call(PORT + 1, "/maintenances", {
        "title": title, "starts_at": starts_at.isoformat(), "ends_at": ends_at.isoformat(),
        "switch_ids": [switch_id], "filter_id": filter_id,
    })["id"]


def outdated():
    page = call(PORT + 1, "/notices/outdated")
    items = page["items"]
    while page.get("next"):
        page = call(PORT + 1, f"/notices/outdated?after={page['next']}")
        items += page["items"]
    return items


def check_overlaps():
    """They all take switch 2, which has the route servers, so each affects every member."""
    assert timed("finding none outdated", outdated) == []
    call(PORT + 1, "/filters", {"name": "all", "expression": "true"})
    others = [plan("Other", n, 1 + n % 100, 2) for n in range(OVERLAPS)]

    audience = timed("the joint audience", lambda: call(PORT + 1, "/maintenances/1/audience"))
    assert audience["loses_redundancy"] == []
    assert [entry["member"]["id"] for entry in audience["loses_service"]] == [
        id for id in range(1, MEMBERS + 1) if id % 4 < 2]
    assert all(entry["overlaps"] == others for entry in audience["loses_service"])

    items = timed("listing the outdated", outdated)
    assert [item["member_id"] for item in items] == list(range(1, MEMBERS + 1, 4))
    assert {item["impact_now"] for item in items} == {"loses_service"}


def check_cancelling():
    servers.append(start(PORT, relay))
    mails.clear()
    id = plan("Called off", 0, 7200, 2)
    assert timed("queueing", lambda: call(PORT, f"/maintenances/{id}/send", {})) == {"queued": MEMBERS}
    timed("a tenth of the mails", lambda: wait_until(lambda: len(mails) >= MEMBERS // 10, 300))
    assert timed("cancelling", lambda: call(PORT, f"/maintenances/{id}/cancel", {}))["cancelled"]

    having = f"select email from notice where maintenance_id = {id} and status"
    handed_over = set(sql(f"{having} in ('sent', 'unconfirmed')").split())
    assert sql(f"{having} = 'waiting'") == ""
    timed("the jobs that are left", lambda: wait_until(lambda: sql("select count(*) from st_jobs") == "0", 300))
    print(f"{len(mails)} of {MEMBERS} were mailed")
    assert set(mails) == handed_over and all(len(got) == 1 for got in mails.values())

    # The cancellation doesn't have to wait for the mails to run out.
    assert len(sql(f"{having} = 'withdrawn'").split()) == MEMBERS - len(mails) > 0


def check_extending():
    mails.clear()
    id = plan("Overrun", 0, 7200, 2)
    assert timed("queueing", lambda: call(PORT, f"/maintenances/{id}/send", {})) == {"queued": MEMBERS}

    waiting_after = {}  # for each new end, those who were still waiting once it was answered
    for step in range(1, 6):
        wait_until(lambda: len(mails) >= MEMBERS * step // 10, 300)
        end = f"04:0{step}:00"
        timed("extending", lambda: call(PORT, f"/maintenances/{id}/extend", {"ends_at": f"2999-01-01T{end}Z"}))
        waiting_after[end] = sql(f"select email from notice where maintenance_id = {id} and status = 'waiting'").split()

    timed("the rest", lambda: wait_until(lambda: sql("select count(*) from st_jobs") == "0", 300))
    ends = {address: got[-1].end for address, got in mails.items()}
    print(dict(collections.Counter(ends.values())))
    assert len(mails) == MEMBERS and all(len(got) == 1 for got in mails.values())
    for end, addresses in waiting_after.items():
        assert all(ends[address] >= end for address in addresses), end

    # An extension doesn't have to wait for the mails to run out.
    assert waiting_after["04:01:00"]


def check_renaming():
    """Each of these has a filter of its own, which picks the members on switch 2."""
    filters = [{"name": f"on b {n}", "expression": f'ports.any(switch in ("b", "c{n}"))'} for n in range(OVERLAPS)]
    ids = [plan("By name", 0, 60, 2, call(PORT, "/filters", filter)["id"]) for filter in filters]
    timed("renaming", lambda: call(PORT, "/switches/1", {"name": "new a", "city": "Oslo"}, "PUT"))
    began = time.monotonic()
    try:
        call(PORT, "/switches/2", {"name": "new b", "city": "Oslo"}, "PUT")
        assert False, "it was renamed"
    except urllib.error.HTTPError as refusal:
        print(f"refusing a rename: {time.monotonic() - began:.2f} s")
        assert refusal.code == 409 and json.load(refusal)["error"].startswith(f"maintenance {ids[0]} ")


try:
    check()
    check_overlaps()
    check_cancelling()
    check_extending()
    check_renaming()
finally:
    stop(servers)
