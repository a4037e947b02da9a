// The exchanges that scenes start from.
import server/scenarios { Checkpoint, checkpoint }
import ./scene {
  PlanBody, PortBody, SessionBody, add_bundle, add_filter, add_line_card, add_member, add_port,
  add_route_server, add_session, add_switch, create, member_body, plan, with_server,
}

// Switch 1 is ams-1, and its one line card has the only port of member 1, Acme. Filter 1 picks
// everyone.
pub fn with_acme(scene: fn()) {
  with_server(() => {
    _ = add_port(add_member("Acme", 64500), PortBody {
      line_card_id: add_line_card(add_switch("ams-1", "Amsterdam"), 0),
      number: 1,
    })

    _ = add_filter("all", "true")
    scene()
  })
}

// Switches 1 and 2 are ams-1 and ams-2, and each has a line card with its own id. Filter 1 picks
// everyone, and nobody has a session.
//
// 1. Acme has the bundle `lag`, of port 1 on both.
// 2. Core has only port 3 on ams-1.
pub fn with_two_switches(scene: fn()) {
  with_server(() => {
    for n in 1..3 { _ = add_line_card(add_switch("ams-{n}", "Amsterdam"), 0) }
    bundle_id = add_bundle(add_member("Acme", 64500), "lag")
    for card in 1..3 {
      _ = add_port(1, PortBody { line_card_id: card, number: 1, bundle_id })
    }

    _ = add_port(add_member("Core", 64501), PortBody { line_card_id: 1, number: 3 })
    _ = add_filter("all", "true")
    scene()
  })
}

// Switches 1 to 3 are ams-1 to ams-3, and each has a line card with its own id. Filter 1 picks
// everyone, and nobody has a session.
//
// 1. Acme has the bundle `lag`, of port 1 on ams-1 and on ams-2.
// 2. Bolt has the bundle `lag`, of port 2 on all three.
// 3. Core has only port 3 on ams-2.
pub fn with_three_switches(scene: fn()) {
  with_server(() => {
    for n in 1..4 { _ = add_line_card(add_switch("ams-{n}", "Amsterdam"), 0) }
    for at, name in ["Acme", "Bolt", "Core"] { _ = add_member(name, 64500 + at) }
    for id in 1..3 {
      bundle_id = add_bundle(id, "lag")
      for card in 1..id + 2 {
        _ = add_port(id, PortBody { line_card_id: card, number: id, bundle_id })
      }
    }

    _ = add_port(3, PortBody { line_card_id: 2, number: 3 })
    _ = add_filter("all", "true")
    scene()
  })
}

// Switches 1 and 2 are in Amsterdam, and 3 is in Zürich. Each has a line card with the switch's own
// id, and switch 1 also has line card 4. Route server 1 is on line card 4.
//
// 1. Acme has a bundle of 100G ports on line cards 1 and 2, and a session over it.
// 2. Bolt has 100G ports (ids 3 and 4) on line cards 1 and 4, and a session over the first.
// 3. Cirrus has a 10G port (id 5) on line card 1, and a 100G port in Zürich.
// 4. Dune has a 400G port on line card 2.
// 5. Echo has no port, and a session through a reseller.
pub fn with_sample_exchange(scene: fn()) {
  with_server(() => {
    for (name, city) in [("ams-1", "Amsterdam"), ("ams-2", "amsterdam"), ("zrh-1", "Zürich")] {
      _ = add_line_card(add_switch(name, city), 0)
    }

    route_server_id = add_route_server("rs1", add_line_card(1, 1))
    for at, name in ["Acme", "Bolt", "Cirrus", "Dune", "Echo"] { _ = add_member(name, 64500 + at) }

    bundle_id = add_bundle(1, "lag-1")
    _ = add_port(1, PortBody { line_card_id: 1, number: 1, bundle_id })
    _ = add_port(1, PortBody { line_card_id: 2, number: 1, bundle_id })
    _ = add_port(2, PortBody { line_card_id: 1, number: 2 })
    _ = add_port(2, PortBody { line_card_id: 4, number: 2 })
    _ = add_port(3, PortBody { line_card_id: 1, number: 3, speed_mbps: 10_000 })
    _ = add_port(3, PortBody { line_card_id: 3, number: 3 })
    _ = add_port(4, PortBody { line_card_id: 2, number: 4, speed_mbps: 400_000 })

    _ = add_session(1, SessionBody { route_server_id, address: "192.0.2.1", port_id: 1 })
    _ = add_session(2, SessionBody { route_server_id, address: "192.0.2.2", port_id: 3 })
    _ = add_session(5, SessionBody { route_server_id, address: "192.0.2.5", port_id: none })
    scene()
  })
}

pub const large_in_amsterdam: Str = `ports.any(speed_mbps >= 100000 and city = "Amsterdam")`

// Maintenance 1 takes down switch 1, for the members with large ports in Amsterdam. That leaves
// Acme degraded and Bolt without service. The filter leaves out Cirrus and Echo, who are affected
// too, and Dune passes it but isn't affected.
pub fn with_maintenance(steps: fn(Checkpoint)) {
  with_sample_exchange(() => {
    _ = plan(PlanBody { switch_ids: [1], filter_id: add_filter("large", large_in_amsterdam) })

    steps(checkpoint())
  })
}

pub fn record_acme_again(email: Str) {
  member_id = create("/members", member_body("Acme", 64500, email))
  _ = add_port(member_id, PortBody { line_card_id: 1, number: 1 })
}
