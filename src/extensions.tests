// Extending a maintenance: the request, what becomes of its notices, and what closes it to that.
import json
import keys
import sql
import tasks
import time
import server/scenarios { Checkpoint, becomes_true, checkpoint, consistently, set_peer, wait }
import ./exchanges { record_acme_again, with_exchange, with_maintenance }
import ./mails {
  acme_mails_about, becomes_idle, notices_of, recipients, send, send_while_relay_is_down, statuses,
  try_send,
}
import ./scene { PlanBody, in_2035, is_held_by, operator, taking, test_keys, with_server }
import ./scripted_relay {
  answer, completes_mail, restart_with_working_relay, rewritten_mail, with_mail_under_way,
}

with scenarios
with Keys, keys.KeyChecks = test_keys()

// ## The request

fn end_of(id: Int) -> Text { operator().get("/maintenances/{id}").text_at("ends_at") }

test "an extension changes one field of one maintenance, and can be repeated or taken further" {
  with_exchange(acme: [1, 2], bolt: [1], () => {
    for _ in 0..2 { _ = scene.plan(taking(1)) }
    planned = operator().get("/maintenances/1").body
    for end in ["04:00", "05:00", "05:00", "05:30"] {
      extended = planned.replace("2035-03-02T04:00:00.000Z", "2035-03-02T{end}:00.000Z")
      reply = scene.extend(1, in_2035(end))
      expect reply.status() == 200 and reply.body == extended
      expect operator().get("/maintenances/1").body == extended
    }

    expect end_of(1) == "2035-03-02T05:30:00.000Z" and end_of(2) == "2035-03-02T04:00:00.000Z"
  })
}

test "an extension needs just an end that's no earlier, and a maintenance that isn't cancelled" {
  with_exchange(acme: [1, 2], bolt: [1], () => {
    _ = scene.plan(taking(1))
    expect scene.extend(1, in_2035("03:00")).status() == 400
    expect scene.extend(99, in_2035("05:00")).status() == 404
    for body in [
      "",
      `{}`,
      `{"ends_at":null}`,
      `{"ends_at":"tomorrow"}`,
      `{"starts_at":"2035-03-02T02:00:00Z","ends_at":"2035-03-02T05:00:00Z"}`,
    ] {
      for id in [1, 99] {
        expect operator().post("/maintenances/{id}/extend", body).status() == 400
      }
    }

    expect scene.cancel(1).status() == 200
    for end in ["05:00", "04:00", "03:00"] { expect scene.extend(1, in_2035(end)).status() == 409 }
    expect end_of(1) == "2035-03-02T04:00:00.000Z"
  })
}

test "a new end is read as a plan's is, and the same one can be given again" {
  with_exchange(acme: [1, 2], bolt: [1], () => {
    _ = scene.plan(taking(1))
    for ends_at in [
      "2035-03-02T04:00:00.0000001Z",
      "2035-03-02T04:00:00.123456789Z",
      "2035-03-02T03:00:00-02:00",
      "2035-03-02T06:00:00",
      "2035-03-03",
      "9999-12-31T23:59:59Z",
    ] {
      body = PlanBody { ..taking(1), ends_at }
      planned = operator().post("/maintenances", json.encode(body))
      for _ in 0..2 {
        reply = scene.extend(1, ends_at)
        if planned.status() == 201 {
          expect reply.status() == 200 and reply.text_at("ends_at") == planned.text_at("ends_at")
          expect end_of(1) == planned.text_at("ends_at")
        } else {
          expect reply.status() == 400
        }
      }
    }
  })
}

test "of extensions and a cancellation at the same time, the latest end that's accepted stands" {
  with_exchange(acme: [1, 2], bolt: [1], () => {
    _ = scene.plan(taking(1))
    is_cancelled = each(false, true)
    answers = simulate(only: [], () => tasks.map_index(3, at => {
      if at == 2 and is_cancelled { return scene.cancel(1).status() }
      scene.extend(1, in_2035("0{7 - at}:00")).status()
    }))

    expect answers.all(status => status is 200 | 400 or (status == 409 and is_cancelled))
    expect answers[if is_cancelled { 2 } else { 0 }] == 200
    hour = if answers[0] == 200 { 7 } else if answers[1] == 200 { 6 } else { 4 }
    expect end_of(1) == "2035-03-02T0{hour}:00:00.000Z"
    expect operator().get("/maintenances/1").json_at("cancelled") == "{is_cancelled}"
  })
}

test "a maintenance can be extended until 24 hours after its end" {
  with_exchange(acme: [1, 2], bolt: [1], () => {
    _ = scene.plan(taking(1))
    _ = scene.plan(taking(2, "04:00", "06:00"))
    _ = scene.plan(taking(2, "02:00", "04:01"))
    day_after = time.parse("2035-03-03T04:00:00Z") else panic("it's a time")
    scenarios.move_clock(day_after - Clock.now())

    for ends_at in ["2035-03-03T12:00:00Z", "2035-03-02T04:00:00Z", "2035-03-02T03:00:00Z"] {
      expect scene.extend(1, ends_at).status() == 409
    }

    expect scene.extend(2, "2035-03-03T04:00:00Z").status() == 400
    for id in 2..4 {
      expect scene.extend(id, "2035-03-03T12:00:00Z").status() == 200
    }

    expect end_of(1) == "2035-03-02T04:00:00.000Z"

    // The 24 hours now count from the new end.
    scenarios.move_clock(31h)
    expect scene.extend(2, "2035-03-05T12:00:00Z").status() == 200
  })
}

test "an extension goes by the database's clock, and not by a copy's" {
  with_exchange(acme: [1], () => {
    _ = scene.plan(PlanBody { switch_ids: [1] })
    scenarios.move_clock(24h)

    client = scene.start_copy(ahead_by: each(-48h, 48h))
    expect client.post("/maintenances/1/extend", `{"ends_at":"2027-03-02T08:00:00Z"}`).status()
      == 400
    expect client.post("/maintenances/1/extend", `{"ends_at":"2027-03-02T10:00:00Z"}`).status()
      == 200
  })
}

// ## Its notices

// The time of day that each mail gives as the end.
fn ends_mailed(since: Checkpoint) -> Text {
  lines = since.outgoing_calls("MAIL").flat_map(mail => mail.body.lines().map(line => Text(line)))
  lines.filter_map(line => line.strip_prefix("Until: Fri, 02 Mar 2035 ")).join(", ")
}

test "an extension mails nobody, and a send then gives the latest end" {
  with_exchange(acme: [1, 2], bolt: [1], () => {
    _ = scene.plan(taking(1))
    since = checkpoint()
    for end in ["05:00", "05:00", "05:30"] { expect scene.extend(1, in_2035(end)).status() == 200 }
    expect consistently(2s, () => ends_mailed(since) == "") and statuses(1) == ""

    expect send(1) == 2 and becomes_idle(10m)
    expect ends_mailed(since) == "05:30:00 GMT, 05:30:00 GMT"
  })
}

test "notices that wait through an extension are mailed with the new end" {
  with_exchange(acme: [1, 2], bolt: [1], () => {
    _ = scene.plan(taking(1))
    since = checkpoint()
    expect send_while_relay_is_down(1) == 2
    expect scene.extend(1, in_2035("05:00")).status() == 200 and statuses(1) == "waiting waiting"

    set_peer("smtp", :ok)
    expect becomes_idle(10m) and ends_mailed(since) == "05:00:00 GMT, 05:00:00 GMT"
  })
}

test "an extension leaves notices as they are" {
  (relay, status) =
    each((scenarios.PeerResponse.ok, "sent"), (:drop, "unconfirmed"), (:status(550), "refused"))
  with_maintenance(_ => {
    set_peer("smtp", relay)
    _ = send(1)
    expect becomes_idle(10m) and statuses(1) == "{status} {status}"

    (before, since) = (notices_of(1).body, checkpoint())
    set_peer("smtp", :ok)
    expect scene.extend(1, in_2035("05:00")).status() == 200
    expect consistently(2s, () => recipients(since) == "")
    expect notices_of(1).body == before
  })
}

test "a mail is broken off and written again if its maintenance is extended at the last moment" {
  with_mail_under_way(since => {
    expect scene.extend(1, in_2035("05:00")).status() == 200
    _ = rewritten_mail(since, "Acme")
    expect ends_mailed(since) == "05:00:00 GMT"
  })
}

test "a mail that was handed over before an extension has the new end if it's tried again" {
  with_mail_under_way(since => {
    expect completes_mail()
    expect scene.extend(1, in_2035("05:00")).status() == 200 and statuses(1) == "unconfirmed"
    _ = answer("451 try later")
    expect becomes_true(5s, () => statuses(1) == "waiting")
    restart_with_working_relay()
    expect becomes_idle(10m) and ends_mailed(since) == "05:00:00 GMT"
  })
}

test "once a maintenance that has ended is extended, it can be sent and cancelled" {
  with_exchange(acme: [1, 2], bolt: [1], () => {
    ends_at = "{Clock.now() + 5s}"
    _ = scene.plan(PlanBody { starts_at: "{Clock.now() - 1m}", ends_at, switch_ids: [1] })
    since = checkpoint()
    wait(5s)
    expect try_send(1).status() == 409
    expect scene.extend(1, ends_at).status() == 400

    expect scene.extend(1, in_2035("05:00")).status() == 200
    expect try_send(1).body == `{"queued":2}`
    expect becomes_idle(10m) and ends_mailed(since) == "05:00:00 GMT, 05:00:00 GMT"
    expect is_held_by(operator().delete("/members/1"), 1)
    expect scene.cancel(1).status() == 200
  })
}

test "a notice that was withdrawn at the end goes out at the first send after an extension" {
  with_maintenance(since => {
    expect send_while_relay_is_down(1) == 2
    scenarios.move_clock(24h)
    set_peer("smtp", :ok)
    expect becomes_idle(10m) and statuses(1) == "withdrawn withdrawn"

    expect scene.extend(1, in_2035("05:00")).status() == 200
    expect consistently(2s, () => recipients(since) == "") and statuses(1) == "withdrawn withdrawn"
    expect send(1) == 2 and becomes_idle(10m)
    expect ends_mailed(since) == "05:00:00 GMT, 05:00:00 GMT"
  })
}

// ## After a deletion

// Maintenance 1 names switch 2 and line card 2, which have nothing plugged in. Nor have switch 3
// and line card 3, which it doesn't name. It has ended when `steps` begins.
fn with_ended_maintenance(steps: fn()) {
  with_exchange(acme: [1], () => {
    for n in 2..4 {
      _ = (scene.add_switch("ams-{n}", "Amsterdam"), scene.add_line_card(1, n))
    }

    _ = scene.plan(PlanBody { switch_ids: [1, 2], line_card_ids: [2] })
    scenarios.move_clock(24h)
    steps()
  })
}

test "a maintenance can't be extended once gear that it names has been deleted" {
  (kind, id) = (each("switches", "line-cards"), each(2, 3))
  with_ended_maintenance(() => {
    expect operator().delete("/{kind}/{id}").status() == 204
    expect scene.extend(1, end_of(1)).status() == 400

    reply = scene.extend(1, in_2035("05:00"))
    if id == 2 {
      expect reply.status() == 409 and reply.text_at("error").contains("plan a new maintenance")
      expect end_of(1) == "2027-03-02T04:00:00.000Z"
    } else {
      expect reply.status() == 200
    }

    expect operator().delete("/maintenances/1").status() == 204
  })
}

test "of an extension and a deletion of its gear at the same time, exactly one is saved" {
  path = each("/switches/2", "/line-cards/2")
  with_ended_maintenance(() => {
    replies = simulate(only: [], () => tasks.map_index(2, at => {
      if at == 0 { scene.extend(1, in_2035("05:00")) } else { operator().delete(path) }
    }))

    expect if replies[0].status() == 200 {
      scene.is_held_by(replies[1], 1)
    } else {
      replies[0].status() == 409 and replies[1].status() == 204
    }
  })
}

test "a member who's recorded again after the end gets no second notice by an extension" {
  (relay, may_have_it) = each<(scenarios.PeerResponse, Bool)>(
    (:ok, true),
    (:drop, true),
    (:status(550), false),
    (:down, false),
  )
  with_exchange(acme: [1], () => {
    for id in 1..3 {
      _ = scene.plan(PlanBody { title: "work {id}", switch_ids: [1] })
    }

    since = checkpoint()
    set_peer("smtp", relay)
    _ = send(1)
    wait(2s)
    scenarios.move_clock(24h)
    expect operator().delete("/members/1").status() == 204
    record_acme_again("noc@acme.example")

    set_peer("smtp", :ok)
    expect scene.extend(1, in_2035("05:00")).status() == if may_have_it { 409 } else { 200 }
    expect scene.extend(2, in_2035("05:00")).status() == 200
    _ = try_send(1)
    expect becomes_idle(10m) and acme_mails_about(since, "work 1") == 1
  })
}

test "of an extension and a deletion of its mailed member at the same time, exactly one is saved" {
  with_exchange(acme: [1], () => {
    _ = scene.plan(PlanBody { switch_ids: [1] })
    expect send(1) == 1 and becomes_idle(10m)
    scenarios.move_clock(24h)
    replies = simulate(only: [], () => tasks.map_index(2, at => {
      if at == 0 { scene.extend(1, in_2035("05:00")) } else { operator().delete("/members/1") }
    }))

    expect if replies[0].status() == 200 {
      is_held_by(replies[1], 1)
    } else {
      replies[0].status() == 409 and replies[1].status() == 204
    }
  })
}

// Maintenances 1 to 3 have ended, and 4 hasn't. All but the first name gear that's gone.
const from_before_extensions: Sql = """
  insert into switch values (1, 'ams-1', 'Amsterdam', 'amsterdam');
  insert into line_card values (1, 1, 0);
  insert into member (name, asn, email) select 'm', n, 'm@example.net' from generate_series(1, 2) n;
  insert into maintenance values
    (1, 'Upgrade', '', now() - interval '1 hour', now(), array[1], array[1], 'all', 'true'),
    (2, 'Upgrade', '', now() - interval '1 hour', now(), array[1, 7], array[1], 'all', 'true'),
    (3, 'Upgrade', '', now() - interval '1 hour', now(), array[1], array[1, 8], 'all', 'true'),
    (4, 'Upgrade', '', now(), now() + '1 day', array[7], array[8], 'all', 'true')
  """

const member_deleted: Sql = "delete from member where id = 2"

test "a maintenance that ended before the upgrade can be extended, unless it may have lost something" {
  is_member_deleted = each(false, true)
  with_server(
    inserts: if is_member_deleted {
      [from_before_extensions, member_deleted]
    } else {
      [from_before_extensions]
    },
    before: :extensions,
    () => {
      answers = List.filled_by(4, at => scene.extend(at + 1, in_2035("05:00")).status())
      expect answers == [if is_member_deleted { 409 } else { 200 }, 409, 409, 200]
    },
  )
}
