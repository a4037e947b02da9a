import json
import keys
import server/scenarios
import ./scene { PlanBody, filter_body, operator, test_keys, with_sample_exchange }

with scenarios
with Keys, keys.KeyChecks = test_keys()

test "a maintenance keeps the filter as it was when it was chosen" {
  with_sample_exchange(() => {
    filter_id = scene.add_filter("acme", "asn = 64501")
    id = scene.plan(PlanBody { switch_ids: [2, 1, 2], line_card_ids: [3], filter_id })
    expect operator().put("/filters/{filter_id}", filter_body("all", "true")).status() == 200
    expect operator().delete("/filters/{filter_id}").status() == 204

    shown = operator().get("/maintenances/{id}")
    expect shown.text_at("filter_expression") == "asn = 64501"
    expect shown.json_at("switch_ids") == "[1,2]" and shown.json_at("line_card_ids") == "[3]"

    expect operator().delete("/maintenances/{id}").status() == 204
    expect operator().get("/maintenances/{id}").status() == 404
  })
}

test "a plan needs real gear, a saved filter and a window that isn't over" {
  with_sample_exchange(() => {
    good = PlanBody { switch_ids: [1], filter_id: scene.add_filter("all", "true") }
    for bad in [
      PlanBody { ..good, switch_ids: [] },
      PlanBody { ..good, switch_ids: [1, 9] },
      PlanBody { ..good, line_card_ids: [9] },
      PlanBody { ..good, filter_id: 9 },
      PlanBody { ..good, ends_at: good.starts_at },
      PlanBody { ..good, starts_at: "2027-03-01T07:00:00Z", ends_at: "2027-03-01T08:00:00Z" },
      PlanBody { ..good, title: "a\r\nBcc: x@example.org" },
      PlanBody { ..good, details: "\u{1b}[2J" },
    ] {
      expect operator().post("/maintenances", json.encode(bad)).status() == 400
    }

    expect operator().get("/maintenances").int_at("items.size") == 0

    // Emergency work may have begun already.
    _ = scene.plan(PlanBody { ..good, starts_at: "2027-03-01T07:00:00Z" })
    _ = scene.plan(PlanBody {
      ..good,
      starts_at: "0000-01-01T00:00:00Z",
      ends_at: "9999-12-31T23:59:59Z",
    })

    expect operator()
      .get("/maintenances")
      .text_at("items.1.ends_at")
      .starts_with("9999-12-31T23:59:59")
  })
}

test "a plan that's retried with its idempotency key is saved once" {
  with_sample_exchange(() => {
    body = json.encode(PlanBody { switch_ids: [1], filter_id: scene.add_filter("all", "true") })
    client = operator().with_header("idempotency-key", "k")
    expect client.post("/maintenances", body).body == client.post("/maintenances", body).body
    expect operator().get("/maintenances").int_at("items.size") == 1
  })
}
