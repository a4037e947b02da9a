import keys
import server/scenarios
import ./exchanges { with_exchange }
import ./scene { PortBody, operator, test_keys, with_server }

with scenarios
with Keys, keys.KeyChecks = test_keys()

// There are two switches, whose line cards are 1 and 2. Member 1 has bundle 1, and member 2 has
// none.
fn with_two_members(steps: fn()) {
  with_server(() => {
    for name in ["ams-1", "ams-2"] {
      _ = scene.add_line_card(scene.add_switch(name, "Amsterdam"), 0)
    }

    _ = scene.add_bundle(scene.add_member("Acme", 64500), "lag-1")
    _ = scene.add_member("Bolt", 64501)
    steps()
  })
}

test "a bundle spans switches, and is only deleted once it has no links" {
  with_two_members(() => {
    for card in [1, 2] {
      _ = scene.add_port(1, PortBody { line_card_id: card, number: 1, bundle_id: 1 })
    }

    expect operator().get("/members/1/ports").int_at("items.1.bundle_id") == 1
    expect operator().get("/members/2/ports").int_at("items.size") == 0
    expect operator().get("/members/2/bundles").int_at("items.size") == 0
    expect operator().delete("/bundles/1").status() == 409

    expect operator().delete("/ports/1").status() == 204
    moved = operator().put("/ports/2", `{"line_card_id":1,"number":5,"speed_mbps":400000}`)
    expect moved.body == `{"id":2,"member_id":1,"line_card_id":1,"number":5,"speed_mbps":400000}`
    expect operator().delete("/bundles/1").status() == 204
  })
}

test "a bundle's name is unique within its member" {
  with_exchange(acme: [1], bolt: [1], () => {
    for (member_id, status) in [(1, 201), (1, 409), (2, 201)] {
      expect operator().post("/members/{member_id}/bundles", `{"name":"lag"}`).status() == status
    }
  })
}

test "a port has a place of its own, and can't join another member's bundle" {
  with_two_members(() => {
    taken = PortBody { line_card_id: 1, number: 1 }
    _ = scene.add_port(2, taken)
    expect operator().post("/members/1/ports", json.encode(taken)).status() == 409
    expect operator().post("/members/9/ports", json.encode(taken)).status() == 404

    for (field, body) in [
      ("bundle_id", PortBody { line_card_id: 2, number: 1, bundle_id: 1 }),
      ("line_card_id", PortBody { line_card_id: 9, number: 1 }),
      ("speed_mbps", PortBody { line_card_id: 2, number: 1, speed_mbps: 0 }),
    ] {
      expect operator().post("/members/2/ports", json.encode(body)).text_at("field") == field
      expect operator().put("/ports/1", json.encode(body)).text_at("field") == field
    }
  })
}

test "a line card is in use until its ports' member leaves" {
  with_two_members(() => {
    _ = scene.add_port(1, PortBody { line_card_id: 1, number: 1, bundle_id: 1 })
    expect operator().delete("/line-cards/1").status() == 409
    expect operator().delete("/members/1").status() == 204
    expect operator().delete("/line-cards/1").status() == 204
  })
}
