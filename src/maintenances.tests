import json
import keys
import time
import server/scenarios
import ./exchanges { with_exchange, with_sample_exchange }
import ./mails { send }
import ./scene { PlanBody, filter_body, operator, taking, test_keys }

with scenarios
with Keys, keys.KeyChecks = test_keys()

test "a maintenance keeps the filter as it was when it was chosen" {
  with_sample_exchange(() => {
    filter_id = scene.add_filter("Acme", "asn = 64500")
    id = scene.plan(PlanBody { switch_ids: [2, 1, 2], line_card_ids: [3], filter_id })
    expect operator().put("/filters/{filter_id}", filter_body("all", "true")).status() == 200
    expect operator().delete("/filters/{filter_id}").status() == 204

    shown = operator().get("/maintenances/{id}")
    expect shown.text_at("filter_expression") == "asn = 64500"
    expect shown.json_at("switch_ids") == "[1,2]" and shown.json_at("line_card_ids") == "[3]"

    expect operator().delete("/maintenances/{id}").status() == 204
    expect operator().get("/maintenances/{id}").status() == 404
  })
}

test "a plan needs real gear, a saved filter and a window that isn't over" {
  with_sample_exchange(() => {
    good = PlanBody { switch_ids: [1] }
    for bad in [
      PlanBody { ..good, switch_ids: [] },
      PlanBody { ..good, switch_ids: [1, 9] },
      PlanBody { ..good, line_card_ids: [9] },
      PlanBody { ..good, filter_id: 9 },
      PlanBody { ..good, ends_at: good.starts_at },
      PlanBody { ..good, starts_at: "2027-03-01T07:00:00Z", ends_at: "2027-03-01T08:00:00Z" },
      PlanBody { ..good, title: "a\r\nBcc: x@example.org" },
      PlanBody { ..good, details: "\u{1b}[2J" },
    ] {
      expect operator().post("/maintenances", json.encode(bad)).status() == 400
    }

    expect operator().get("/maintenances").int_at("items.size") == 0

    // Emergency work may have begun already.
    _ = scene.plan(PlanBody { ..good, starts_at: "2027-03-01T07:00:00Z" })
    _ = scene.plan(PlanBody {
      ..good,
      starts_at: "0000-01-01T00:00:00Z",
      ends_at: "9999-12-31T23:59:59Z",
    })

    expect operator()
      .get("/maintenances")
      .text_at("items.1.ends_at")
      .starts_with("9999-12-31T23:59:59")
  })
}

test "a request's body may be 64 KiB, and no more" {
  with_exchange(acme: [1], () => {
    _ = scene.plan(taking(1))
    room = 65_536 - json.encode(taking(1)).size
    for (padding, status) in [(room, 201), (room + 1, 413)] {
      body = json.encode(PlanBody { ..taking(1), details: "x".repeat(padding) })
      expect operator().post("/maintenances", body).status() == status
      expect operator().get("/maintenances").int_at("items.size") == 2
    }
  })
}

test "a plan that's retried with its idempotency key is saved once" {
  with_sample_exchange(() => {
    body = json.encode(PlanBody { switch_ids: [1] })
    client = operator().with_header("idempotency-key", "k")
    expect client.post("/maintenances", body).body == client.post("/maintenances", body).body
    expect operator().get("/maintenances").int_at("items.size") == 1
  })
}

// ## What the database itself refuses

// A change to each column but `ends_at` and `cancelled`.
fn other_changes() -> List<sql.Assign<Maintenance, sql.Everyone>> {
  [
    "id = 9",
    "title = 'new'",
    "details = 'new'",
    "starts_at = now()",
    "switch_ids = array[9]",
    "line_card_ids = array[9]",
    "filter_name = 'new'",
    "filter_expression = 'asn > 0'",
  ]
}

test "the database lets nothing change along with a cancellation, or after it" {
  with_exchange(acme: [1], () => {
    _ = scene.plan(PlanBody { switch_ids: [1] })
    var changes = other_changes()
    changes.push("ends_at = now() + '9 days'")
    for change in changes {
      expect scene.refusal_of("update {Maintenance.rows()} set cancelled = true, {change}")
        .contains("maintenance_is_final")
    }

    expect scene.cancel(1).status() == 200
    expect scene.refusal_of("update {Maintenance.rows()} set cancelled = false")
      .contains("maintenance_is_final")
  })
}

test "the database only lets an end move later, with nothing else, and not after a cancellation" {
  with_exchange(acme: [1], () => {
    _ = scene.plan(PlanBody { switch_ids: [1] })
    for change in other_changes() {
      expect scene.refusal_of("update {Maintenance.rows()} set ends_at = ends_at + {1h}, {change}")
        .contains("maintenance_is_final")
    }

    expect scene.refusal_of("update {Maintenance.rows()} set ends_at = ends_at - {1ms}")
      .contains("maintenance_is_final")
    expect scene.cancel(1).status() == 200
    expect scene.refusal_of("update {Maintenance.rows()} set ends_at = ends_at + {1h}")
      .contains("maintenance_is_final")
  })
}

// ## The first and last years

test "an end after the year 9999 is refused, and its last second is mailed as it is" {
  with_exchange(acme: [1], () => {
    _ = scene.plan(taking(1))
    too_late = PlanBody { ends_at: "9999-12-31T23:59:59-12:00", switch_ids: [1] }
    expect scene.extend(1, too_late.ends_at).status() == 400
    expect operator().post("/maintenances", json.encode(too_late)).status() == 400

    expect scene.extend(1, "9999-12-31T23:59:59Z").status() == 200
    expect mail_about(1).lines().has("Until: Fri, 31 Dec 9999 23:59:59 GMT")
  })
}

// Sends the maintenance, and returns the text of its one mail.
fn mail_about(id: Int) -> Text {
  since = scenarios.checkpoint()
  expect send(id) == 1
  expect scenarios.becomes_true(10s, () => since.outgoing_calls("MAIL").size == 1)
  since.outgoing_calls("MAIL")[0].body
}

type TimeInput = start | end | new_end

test "a time is refused just if it's outside the years 0 to 9999, and is otherwise mailed as shown" {
  input = each(TimeInput.all)
  (edge, outward) = if input is :start {
    ("0000-01-01T00:00:00", "+")
  } else {
    ("9999-12-31T23:59:59", "-")
  }

  zone = each("Z", ".999999Z", "+00:01", "-00:01", "+23:59", "-23:59")
  given = "{edge}{zone}"
  with_exchange(acme: [1], () => {
    _ = scene.plan(taking(1))
    usual = PlanBody { switch_ids: [1] }
    reply = match input {
      :start =>
        operator().post("/maintenances", json.encode(PlanBody { ..usual, starts_at: given }))
      :end => operator().post("/maintenances", json.encode(PlanBody { ..usual, ends_at: given }))
      :new_end => scene.extend(1, given)
    }

    if reply.status() != 400 {
      text = mail_about(reply.int_at("id"))
      for (label, field) in [("From:  ", "starts_at"), ("Until: ", "ends_at")] {
        mailed = text.lines()
          .filter_map(line => time.parse_http(try line.strip_prefix(label), Clock.now()))
        expect mailed.map(moment => Text("{moment}".first_bytes(19)))
          == [reply.text_at(field).first_bytes(19)]
      }
    }

    expect (reply.status() == 400) == zone.starts_with(outward)
  })
}
