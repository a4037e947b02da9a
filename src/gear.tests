import keys
import server/scenarios { anonymous, becomes_true, checkpoint, consistently }
import ./scene {
  PlanBody, PortBody, in_2035, is_held_by, operator, test_keys, with_acme, with_server,
}

with scenarios
with Keys, keys.KeyChecks = test_keys()

test "an operator adds a switch, and a stranger can't" {
  with_server(() => {
    body = `{"name":"ams-1","city":"Amsterdam"}`
    expect anonymous().post("/switches", body).status() == 401
    expect operator().post("/switches", body).body == `{"id":1,"name":"ams-1","city":"Amsterdam"}`
    expect operator().post("/switches", body).status() == 409
  })
}

test "a name is one short line" {
  with_server(() => {
    for name in ["", " ", `a\nb`, `a\u0000`, "x".repeat(201)] {
      expect operator().post("/switches", "\{\"name\":\"{name}\",\"city\":\"Oslo\"}").status()
        == 400
    }
  })
}

test "gear is listed and corrected" {
  with_server(() => {
    switch_id = scene.add_switch("ams-1", "Amsterdm")
    (card, _) = (scene.add_line_card(switch_id, 0), scene.add_line_card(switch_id, 1))
    _ = scene.add_route_server("rs1", card)

    expect operator().put("/switches/1", `{"name":"ams-1","city":"Amsterdam"}`).status() == 200
    expect operator().put("/switches/2", `{"name":"ams-2","city":"Amsterdam"}`).status() == 404
    expect operator().put("/route-servers/1", `{"name":"rs1","line_card_id":2}`).status() == 200

    expect operator().get("/switches").text_at("items.0.city") == "Amsterdam"
    expect operator().get("/route-servers").int_at("items.0.line_card_id") == 2
    next = operator().get("/line-cards?limit=1").text_at("next")
    expect operator().get("/line-cards?after={next}").int_at("items.0.slot") == 1
  })
}

test "gear has to be plugged into a free place that exists" {
  with_server(() => {
    _ = scene.add_line_card(scene.add_switch("ams-1", "Amsterdam"), 0)
    expect operator().post("/line-cards", `{"switch_id":1,"slot":0}`).status() == 409
    expect operator().post("/line-cards", `{"switch_id":1,"slot":-1}`).text_at("field") == "slot"
    expect operator().post("/line-cards", `{"switch_id":9,"slot":0}`).text_at("field")
      == "switch_id"
    server = operator().post("/route-servers", `{"name":"rs1","line_card_id":9}`)
    expect server.status() == 400 and server.text_at("field") == "line_card_id"
  })
}

test "gear is only deleted once nothing is plugged into it" {
  with_server(() => {
    _ = scene.add_route_server(
      "rs1",
      scene.add_line_card(scene.add_switch("ams-1", "Amsterdam"), 0),
    )
    expect operator().delete("/switches/1").status() == 409
    expect operator().delete("/line-cards/1").status() == 409
    for path in ["/route-servers/1", "/line-cards/1", "/switches/1"] {
      expect operator().delete(path).status() == 204
      expect operator().delete(path).status() == 404
    }
  })
}

// ## Gear that a maintenance names

test "a line card that maintenances name can't be deleted, so a port put back on it is warned" {
  with_acme(() => {
    for _ in 0..2 { _ = scene.plan(PlanBody { ..in_2035, line_card_ids: [1] }) }
    expect operator().delete("/ports/1").status() == 204
    expect is_held_by(operator().delete("/line-cards/1"), 1)

    _ = scene.add_port(1, PortBody { line_card_id: 1, number: 1 })
    since = checkpoint()
    expect operator().post("/maintenances/1/send", "").int_at("queued") == 1
    expect becomes_true(10s, () => since.outgoing_calls("MAIL").size == 1)
    expect consistently(2s, () => since.outgoing_calls("MAIL").size == 1)
    to_acme = since.outgoing_calls("MAIL acme@example.net")[0]
    expect to_acme.header("subject").contains("loss of service")
  })
}

test "a switch that a maintenance names can only be deleted once the maintenance is" {
  with_acme(() => {
    _ = scene.plan(PlanBody { ..in_2035, switch_ids: [scene.add_switch("ams-2", "Amsterdam")] })
    expect is_held_by(operator().delete("/switches/2"), 1)
    expect operator().delete("/maintenances/1").status() == 204
    expect operator().delete("/switches/2").status() == 204
  })
}

test "a line card can be swapped if only its switch is named, and its members are still warned" {
  with_acme(() => {
    _ = scene.plan(PlanBody { ..in_2035, switch_ids: [1] })
    expect operator().delete("/ports/1").status() == 204
    expect operator().delete("/line-cards/1").status() == 204

    _ = scene.add_port(1, PortBody { line_card_id: scene.add_line_card(1, 0), number: 1 })
    listing = operator().get("/maintenances/1/audience")
    expect scene.each_of(listing, "loses_service", "member.name") == "acme"
  })
}
