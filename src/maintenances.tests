import json
import keys
import server/db { Schema }
import server/scenarios
import server/test_db
import ./database
import ./main
import ./scene { PlanBody, filter_body, with_acme, operator, test_keys, with_sample_exchange }

with scenarios
with Keys, keys.KeyChecks = test_keys()

test "a maintenance keeps the filter as it was when it was chosen" {
  with_sample_exchange(() => {
    filter_id = scene.add_filter("acme", "asn = 64501")
    id = scene.plan(PlanBody { switch_ids: [2, 1, 2], line_card_ids: [3], filter_id })
    expect operator().put("/filters/{filter_id}", filter_body("all", "true")).status() == 200
    expect operator().delete("/filters/{filter_id}").status() == 204

    shown = operator().get("/maintenances/{id}")
    expect shown.text_at("filter_expression") == "asn = 64501"
    expect shown.json_at("switch_ids") == "[1,2]" and shown.json_at("line_card_ids") == "[3]"

    expect operator().delete("/maintenances/{id}").status() == 204
    expect operator().get("/maintenances/{id}").status() == 404
  })
}

test "a plan needs real gear, a saved filter and a window that isn't over" {
  with_sample_exchange(() => {
    good = PlanBody { switch_ids: [1], filter_id: scene.add_filter("all", "true") }
    for bad in [
      PlanBody { ..good, switch_ids: [] },
      PlanBody { ..good, switch_ids: [1, 9] },
      PlanBody { ..good, line_card_ids: [9] },
      PlanBody { ..good, filter_id: 9 },
      PlanBody { ..good, ends_at: good.starts_at },
      PlanBody { ..good, starts_at: "2027-03-01T07:00:00Z", ends_at: "2027-03-01T08:00:00Z" },
      PlanBody { ..good, title: "a\r\nBcc: x@example.org" },
      PlanBody { ..good, details: "\u{1b}[2J" },
    ] {
      expect operator().post("/maintenances", json.encode(bad)).status() == 400
    }

    expect operator().get("/maintenances").int_at("items.size") == 0

    // Emergency work may have begun already.
    _ = scene.plan(PlanBody { ..good, starts_at: "2027-03-01T07:00:00Z" })
    _ = scene.plan(PlanBody {
      ..good,
      starts_at: "0000-01-01T00:00:00Z",
      ends_at: "9999-12-31T23:59:59Z",
    })

    expect operator()
      .get("/maintenances")
      .text_at("items.1.ends_at")
      .starts_with("9999-12-31T23:59:59")
  })
}

test "a plan that's retried with its idempotency key is saved once" {
  with_sample_exchange(() => {
    body = json.encode(PlanBody { switch_ids: [1], filter_id: scene.add_filter("all", "true") })
    client = operator().with_header("idempotency-key", "k")
    expect client.post("/maintenances", body).body == client.post("/maintenances", body).body
    expect operator().get("/maintenances").int_at("items.size") == 1
  })
}

// ## Cancelling

test "a cancellation changes one field of one maintenance, and can be repeated even after the end" {
  with_acme(() => {
    for _ in 0..2 { _ = scene.plan(PlanBody { switch_ids: [1] }) }
    planned = operator().get("/maintenances/1").body
    expect planned.ends_with(`"cancelled":false}`)

    cancelled = planned.replace(`"cancelled":false`, `"cancelled":true`)
    for _ in 0..3 {
      reply = scene.cancel(1)
      expect reply.status() == 200 and reply.body == cancelled
      expect operator().get("/maintenances/1").body == cancelled
      scenarios.move_clock(12h)
    }

    expect scene.cancel(2).status() == 409 and scene.cancel(9).status() == 404
    expect operator().get("/maintenances").json_at("items.1.cancelled") == "false"
  })
}

test "a cancelled maintenance can't be sent, but can be deleted if it has no notices" {
  with_acme(() => {
    for _ in 0..2 { _ = scene.plan(PlanBody { switch_ids: [1] }) }
    expect operator().post("/maintenances/2/send", "").int_at("queued") == 1
    for id in 1..3 {
      expect scene.cancel(id).status() == 200
      expect operator().post("/maintenances/{id}/send", "").status() == 409
    }

    expect operator().delete("/maintenances/1").status() == 204
    expect operator().delete("/maintenances/2").status() == 409
  })
}

test "the database lets nothing change along with a cancellation, or after it" {
  with_acme(() => {
    _ = scene.plan(PlanBody { switch_ids: [1] })
    changes: List<sql.Assign<Maintenance, sql.Everyone>> = [
      "id = 9",
      "title = 'new'",
      "details = 'new'",
      "starts_at = now()",
      "ends_at = now() + '9 days'",
      "switch_ids = array[9]",
      "line_card_ids = array[9]",
      "filter_name = 'new'",
      "filter_expression = 'asn > 0'",
    ]

    for change in changes {
      expect scene.refusal_of("update {Maintenance.rows()} set cancelled = true, {change}")
        .contains("maintenance_is_final")
    }

    expect scene.cancel(1).status() == 200
    expect scene.refusal_of("update {Maintenance.rows()} set cancelled = false")
      .contains("maintenance_is_final")
  })
}

const planned_earlier: Sql = """
  insert into maintenance values
    (1, 'Upgrade', '', now(), now() + '1 day', array[7], array[8], 'all', 'true')
  """

test "a maintenance from before there were cancellations isn't cancelled, and can be" {
  test_db.run(
    main.main,
    database.Migrations.steps[..20],
    settings: ["SMTP={scenarios.mail_relay_address("smtp")}", "MAIL_FROM=noc@ix.example"],
    inserts: [planned_earlier],
    () => {
      expect operator().get("/maintenances/1").json_at("cancelled") == "false"
      expect scene.cancel(1).json_at("cancelled") == "true"
    },
  )
}
