import json
import keys
import tasks
import time
import server/db { Schema }
import server/scenarios
import server/test_db
import ./database
import ./exchanges { with_acme, with_sample_exchange, with_two_switches }
import ./mails { send }
import ./main
import ./scene { PlanBody, filter_body, operator, test_keys }

with scenarios
with Keys, keys.KeyChecks = test_keys()

test "a maintenance keeps the filter as it was when it was chosen" {
  with_sample_exchange(() => {
    filter_id = scene.add_filter("acme", "asn = 64501")
    id = scene.plan(PlanBody { switch_ids: [2, 1, 2], line_card_ids: [3], filter_id })
    expect operator().put("/filters/{filter_id}", filter_body("all", "true")).status() == 200
    expect operator().delete("/filters/{filter_id}").status() == 204

    shown = operator().get("/maintenances/{id}")
    expect shown.text_at("filter_expression") == "asn = 64501"
    expect shown.json_at("switch_ids") == "[1,2]" and shown.json_at("line_card_ids") == "[3]"

    expect operator().delete("/maintenances/{id}").status() == 204
    expect operator().get("/maintenances/{id}").status() == 404
  })
}

test "a plan needs real gear, a saved filter and a window that isn't over" {
  with_sample_exchange(() => {
    good = PlanBody { switch_ids: [1], filter_id: scene.add_filter("all", "true") }
    for bad in [
      PlanBody { ..good, switch_ids: [] },
      PlanBody { ..good, switch_ids: [1, 9] },
      PlanBody { ..good, line_card_ids: [9] },
      PlanBody { ..good, filter_id: 9 },
      PlanBody { ..good, ends_at: good.starts_at },
      PlanBody { ..good, starts_at: "2027-03-01T07:00:00Z", ends_at: "2027-03-01T08:00:00Z" },
      PlanBody { ..good, title: "a\r\nBcc: x@example.org" },
      PlanBody { ..good, details: "\u{1b}[2J" },
    ] {
      expect operator().post("/maintenances", json.encode(bad)).status() == 400
    }

    expect operator().get("/maintenances").int_at("items.size") == 0

    // Emergency work may have begun already.
    _ = scene.plan(PlanBody { ..good, starts_at: "2027-03-01T07:00:00Z" })
    _ = scene.plan(PlanBody {
      ..good,
      starts_at: "0000-01-01T00:00:00Z",
      ends_at: "9999-12-31T23:59:59Z",
    })

    expect operator()
      .get("/maintenances")
      .text_at("items.1.ends_at")
      .starts_with("9999-12-31T23:59:59")
  })
}

test "a plan that's retried with its idempotency key is saved once" {
  with_sample_exchange(() => {
    body = json.encode(PlanBody { switch_ids: [1], filter_id: scene.add_filter("all", "true") })
    client = operator().with_header("idempotency-key", "k")
    expect client.post("/maintenances", body).body == client.post("/maintenances", body).body
    expect operator().get("/maintenances").int_at("items.size") == 1
  })
}

// ## What the database itself refuses

// A change to each column but `ends_at` and `cancelled`.
fn other_changes() -> List<sql.Assign<Maintenance, sql.Everyone>> {
  [
    "id = 9",
    "title = 'new'",
    "details = 'new'",
    "starts_at = now()",
    "switch_ids = array[9]",
    "line_card_ids = array[9]",
    "filter_name = 'new'",
    "filter_expression = 'asn > 0'",
  ]
}

test "the database lets nothing change along with a cancellation, or after it" {
  with_acme(() => {
    _ = scene.plan(PlanBody { switch_ids: [1] })
    var changes = other_changes()
    changes.push("ends_at = now() + '9 days'")
    for change in changes {
      expect scene.refusal_of("update {Maintenance.rows()} set cancelled = true, {change}")
        .contains("maintenance_is_final")
    }

    expect scene.cancel(1).status() == 200
    expect scene.refusal_of("update {Maintenance.rows()} set cancelled = false")
      .contains("maintenance_is_final")
  })
}

test "the database only lets an end move later, with nothing else, and not after a cancellation" {
  with_acme(() => {
    _ = scene.plan(PlanBody { switch_ids: [1] })
    for change in other_changes() {
      expect scene.refusal_of("update {Maintenance.rows()} set ends_at = ends_at + {1h}, {change}")
        .contains("maintenance_is_final")
    }

    expect scene.refusal_of("update {Maintenance.rows()} set ends_at = ends_at - {1ms}")
      .contains("maintenance_is_final")
    expect scene.cancel(1).status() == 200
    expect scene.refusal_of("update {Maintenance.rows()} set ends_at = ends_at + {1h}")
      .contains("maintenance_is_final")
  })
}

// ## Extending

fn end_of(id: Int) -> Text { operator().get("/maintenances/{id}").text_at("ends_at") }

test "an extension changes one field of one maintenance, and can be repeated or taken further" {
  with_two_switches(() => {
    for _ in 0..2 { scene.plan_first() }
    planned = operator().get("/maintenances/1").body
    for end in ["04:00", "05:00", "05:00", "05:30"] {
      extended = planned.replace("2035-03-02T04:00:00.000Z", "2035-03-02T{end}:00.000Z")
      reply = scene.extend(1, end)
      expect reply.status() == 200 and reply.body == extended
      expect operator().get("/maintenances/1").body == extended
    }

    expect end_of(1) == "2035-03-02T05:30:00.000Z" and end_of(2) == "2035-03-02T04:00:00.000Z"
  })
}

test "an extension needs just an end that's no earlier, and a maintenance that isn't cancelled" {
  with_two_switches(() => {
    scene.plan_first()
    expect scene.extend(1, "03:00").status() == 400
    expect scene.extend(99, "05:00").status() == 404
    for body in [
      "",
      `{}`,
      `{"ends_at":null}`,
      `{"ends_at":"tomorrow"}`,
      `{"starts_at":"2035-03-02T02:00:00Z","ends_at":"2035-03-02T05:00:00Z"}`,
    ] {
      for id in [1, 99] {
        expect operator().post("/maintenances/{id}/extend", body).status() == 400
      }
    }

    expect scene.cancel(1).status() == 200
    for end in ["05:00", "04:00", "03:00"] { expect scene.extend(1, end).status() == 409 }
    expect end_of(1) == "2035-03-02T04:00:00.000Z"
  })
}

test "a new end is read as a plan's is, and the same one can be given again" {
  with_two_switches(() => {
    scene.plan_first()
    for ends_at in [
      "2035-03-02T04:00:00.0000001Z",
      "2035-03-02T04:00:00.123456789Z",
      "2035-03-02T03:00:00-02:00",
      "2035-03-02T06:00:00",
      "2035-03-03",
      "9999-12-31T23:59:59Z",
    ] {
      body = PlanBody { ..scene.in_2035, ends_at, switch_ids: [1] }
      planned = operator().post("/maintenances", json.encode(body))
      for _ in 0..2 {
        reply = scene.extend_to(1, ends_at)
        if planned.status() == 201 {
          expect reply.status() == 200 and reply.text_at("ends_at") == planned.text_at("ends_at")
          expect end_of(1) == planned.text_at("ends_at")
        } else {
          expect reply.status() == 400
        }
      }
    }
  })
}

test "of extensions and a cancellation at the same time, the latest end that's accepted stands" {
  with_two_switches(() => {
    scene.plan_first()
    is_cancelled = each(false, true)
    answers = simulate(only: [], () => tasks.map_index(3, at => {
      if at == 2 and is_cancelled { return scene.cancel(1).status() }
      scene.extend(1, "0{7 - at}:00").status()
    }))

    expect answers.all(status => status is 200 | 400 or (status == 409 and is_cancelled))
    expect answers[if is_cancelled { 2 } else { 0 }] == 200
    hour = if answers[0] == 200 { 7 } else if answers[1] == 200 { 6 } else { 4 }
    expect end_of(1) == "2035-03-02T0{hour}:00:00.000Z"
    expect operator().get("/maintenances/1").json_at("cancelled") == "{is_cancelled}"
  })
}

test "a maintenance can be extended until 24 hours after its end" {
  with_two_switches(() => {
    scene.plan_first()
    _ = scene.plan(scene.taking(2, "04:00", "06:00"))
    _ = scene.plan(scene.taking(2, "02:00", "04:01"))
    day_after = time.parse("2035-03-03T04:00:00Z") else panic("it's a time")
    scenarios.move_clock(day_after - Clock.now())

    for ends_at in ["2035-03-03T12:00:00Z", "2035-03-02T04:00:00Z", "2035-03-02T03:00:00Z"] {
      expect scene.extend_to(1, ends_at).status() == 409
    }

    expect scene.extend_to(2, "2035-03-03T04:00:00Z").status() == 400
    for id in 2..4 {
      expect scene.extend_to(id, "2035-03-03T12:00:00Z").status() == 200
    }

    expect end_of(1) == "2035-03-02T04:00:00.000Z"

    // The 24 hours now count from the new end.
    scenarios.move_clock(31h)
    expect scene.extend_to(2, "2035-03-05T12:00:00Z").status() == 200
  })
}

test "an extension goes by the database's clock, and not by a copy's" {
  with_acme(() => {
    _ = scene.plan(PlanBody { switch_ids: [1] })
    scenarios.move_clock(24h)

    // The database's clock is the first machine's.
    skewed = scenarios.host("skewed")
    skewed.move_clock(each(-48h, 48h))
    relay = scenarios.mail_relay_address("smtp")
    url = test_db.url.replace("127.0.0.1", scenarios.main_host().address())
    skewed.start_service(
      "HOST=0.0.0.0 PORT=8090 DATABASE_URL={url} SMTP={relay} MAIL_FROM=noc@ix.example"
    )

    client = operator().with_host("skewed")
    expect client.post("/maintenances/1/extend", `{"ends_at":"2027-03-02T08:00:00Z"}`).status()
      == 400
    expect client.post("/maintenances/1/extend", `{"ends_at":"2027-03-02T10:00:00Z"}`).status()
      == 200
  })
}

// ## Extending after a deletion

// Maintenance 1 names switch 2 and line card 2, which have nothing plugged in. Nor have switch 3
// and line card 3, which it doesn't name. It has ended when `steps` begins.
fn with_ended_maintenance(steps: fn()) {
  with_acme(() => {
    for n in 2..4 {
      _ = (scene.add_switch("ams-{n}", "Amsterdam"), scene.add_line_card(1, n))
    }

    _ = scene.plan(PlanBody { switch_ids: [1, 2], line_card_ids: [2] })
    scenarios.move_clock(24h)
    steps()
  })
}

test "a maintenance can't be extended once gear that it names has been deleted" {
  (kind, id) = (each("switches", "line-cards"), each(2, 3))
  with_ended_maintenance(() => {
    expect operator().delete("/{kind}/{id}").status() == 204
    expect scene.extend_to(1, end_of(1)).status() == 400

    reply = scene.extend(1, "05:00")
    if id == 2 {
      expect reply.status() == 409 and reply.text_at("error").contains("plan a new maintenance")
      expect end_of(1) == "2027-03-02T04:00:00.000Z"
    } else {
      expect reply.status() == 200
    }

    expect operator().delete("/maintenances/1").status() == 204
  })
}

test "of an extension and a deletion of its gear at the same time, exactly one is saved" {
  path = each("/switches/2", "/line-cards/2")
  with_ended_maintenance(() => {
    replies = simulate(only: [], () => tasks.map_index(2, at => {
      if at == 0 { scene.extend(1, "05:00") } else { operator().delete(path) }
    }))

    expect if replies[0].status() == 200 {
      scene.is_held_by(replies[1], 1)
    } else {
      replies[0].status() == 409 and replies[1].status() == 204
    }
  })
}

// Maintenances 1 to 3 have ended, and 4 hasn't. All but the first name gear that's gone.
const from_before_extensions: Sql = """
  insert into switch values (1, 'ams-1', 'Amsterdam', 'amsterdam');
  insert into line_card values (1, 1, 0);
  insert into member (name, asn, email) select 'm', n, 'm@example.net' from generate_series(1, 2) n;
  insert into maintenance values
    (1, 'Upgrade', '', now() - interval '1 hour', now(), array[1], array[1], 'all', 'true'),
    (2, 'Upgrade', '', now() - interval '1 hour', now(), array[1, 7], array[1], 'all', 'true'),
    (3, 'Upgrade', '', now() - interval '1 hour', now(), array[1], array[1, 8], 'all', 'true'),
    (4, 'Upgrade', '', now(), now() + '1 day', array[7], array[8], 'all', 'true')
  """

const member_deleted: Sql = "delete from member where id = 2"

test "a maintenance that ended before the upgrade can be extended, unless it may have lost something" {
  is_member_deleted = each(false, true)
  test_db.run(
    main.main,
    database.Migrations.steps[..30],
    settings: ["SMTP={scenarios.mail_relay_address("smtp")}", "MAIL_FROM=noc@ix.example"],
    inserts: if is_member_deleted {
      [from_before_extensions, member_deleted]
    } else {
      [from_before_extensions]
    },
    () => {
      answers = List.filled_by(4, at => scene.extend(at + 1, "05:00").status())
      expect answers == [if is_member_deleted { 409 } else { 200 }, 409, 409, 200]
    },
  )
}

// ## The first and last years

test "an end after the year 9999 is refused, and its last second is mailed as it is" {
  with_acme(() => {
    scene.plan_first()
    too_late = PlanBody { ends_at: "9999-12-31T23:59:59-12:00", switch_ids: [1] }
    expect scene.extend_to(1, too_late.ends_at).status() == 400
    expect operator().post("/maintenances", json.encode(too_late)).status() == 400

    expect scene.extend_to(1, "9999-12-31T23:59:59Z").status() == 200
    expect mail_about(1).lines().has("Until: Fri, 31 Dec 9999 23:59:59 GMT")
  })
}

// Sends the maintenance, and returns the text of its one mail.
fn mail_about(id: Int) -> Text {
  since = scenarios.checkpoint()
  expect send(id) == 1
  expect scenarios.becomes_true(10s, () => since.outgoing_calls("MAIL").size == 1)
  since.outgoing_calls("MAIL")[0].body
}

type TimeInput = start | end | new_end

test "a time is refused just if it's outside the years 0 to 9999, and is otherwise mailed as shown" {
  input = each(TimeInput.all)
  (edge, outward) = if input is :start {
    ("0000-01-01T00:00:00", "+")
  } else {
    ("9999-12-31T23:59:59", "-")
  }

  zone = each("Z", ".999999Z", "+00:01", "-00:01", "+23:59", "-23:59")
  given = "{edge}{zone}"
  with_acme(() => {
    scene.plan_first()
    usual = PlanBody { switch_ids: [1] }
    reply = match input {
      :start =>
        operator().post("/maintenances", json.encode(PlanBody { ..usual, starts_at: given }))
      :end => operator().post("/maintenances", json.encode(PlanBody { ..usual, ends_at: given }))
      :new_end => scene.extend_to(1, given)
    }

    if reply.status() != 400 {
      text = mail_about(reply.int_at("id"))
      for (label, field) in [("From:  ", "starts_at"), ("Until: ", "ends_at")] {
        mailed = text.lines()
          .filter_map(line => time.parse_http(try line.strip_prefix(label), Clock.now()))
        expect mailed.map(moment => Text("{moment}".first_bytes(19)))
          == [reply.text_at(field).first_bytes(19)]
      }
    }

    expect (reply.status() == 400) == zone.starts_with(outward)
  })
}
