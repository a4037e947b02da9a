// The exchanges that scenes start from. They all go by these names and ids:
// - Members 1 to 5 are Acme, Bolt, Cirrus, Dune and Echo. Acme is AS64500, Bolt is AS64501, and so
//   on. Their addresses are like noc@acme.example.
// - A port's number is its member's id, and a bundle is called "lag".
// - Line card n is in slot 0 of switch n.
// - Filter 1 picks everyone.
import server/scenarios { Checkpoint, checkpoint }
import ./scene {
  PlanBody, PortBody, SessionBody, add_bundle, add_filter, add_line_card, add_member, add_port,
  add_route_server, add_session, add_switch, create, member_body, plan, with_server,
}

pub const member_names: List<Text> = ["Acme", "Bolt", "Cirrus", "Dune", "Echo"]

// Each list has the switches on which that member has a port, and they form a bundle if there are
// several. Switch n is ams-n, in Amsterdam. There's no other gear, and nobody has a session.
pub fn with_exchange(acme: [Int], bolt: [Int] = [], cirrus: [Int] = [], steps: fn()) {
  with_server(() => {
    for n in 1..=((acme + bolt + cirrus).max() else 0) {
      _ = add_line_card(add_switch("ams-{n}", "Amsterdam"), 0)
    }

    for at, switch_ids in [acme, bolt, cirrus] {
      if switch_ids.is_empty() { break }
      id = add_member(member_names[at], 64500 + at)
      bundle_id: Int? = if switch_ids.size > 1 { add_bundle(id, "lag") } else { none }
      for line_card_id in switch_ids {
        _ = add_port(id, PortBody { line_card_id, number: id, bundle_id })
      }
    }

    _ = add_filter("chosen", "true")
    steps()
  })
}

// This one has cities, speeds and sessions too. Switches 1 and 2 are in Amsterdam, and 3 is in
// Zürich. Switch 1 also has line card 4, which has route server 1.
//
// 1. Acme has a bundle of 100G ports on line cards 1 and 2, and a session over it.
// 2. Bolt has 100G ports (ids 3 and 4) on line cards 1 and 4, and a session over the first.
// 3. Cirrus has a 10G port (id 5) on line card 1, and a 100G port in Zürich.
// 4. Dune has a 400G port on line card 2.
// 5. Echo has no port, and a session through a reseller.
pub fn with_sample_exchange(steps: fn()) {
  with_server(() => {
    for (name, city) in [("ams-1", "Amsterdam"), ("ams-2", "amsterdam"), ("zrh-1", "Zürich")] {
      _ = add_line_card(add_switch(name, city), 0)
    }

    route_server_id = add_route_server("rs1", add_line_card(1, 1))
    for at, name in member_names { _ = add_member(name, 64500 + at) }

    bundle_id = add_bundle(1, "lag")
    _ = add_port(1, PortBody { line_card_id: 1, number: 1, bundle_id })
    _ = add_port(1, PortBody { line_card_id: 2, number: 1, bundle_id })
    _ = add_port(2, PortBody { line_card_id: 1, number: 2 })
    _ = add_port(2, PortBody { line_card_id: 4, number: 2 })
    _ = add_port(3, PortBody { line_card_id: 1, number: 3, speed_mbps: 10_000 })
    _ = add_port(3, PortBody { line_card_id: 3, number: 3 })
    _ = add_port(4, PortBody { line_card_id: 2, number: 4, speed_mbps: 400_000 })

    _ = add_session(1, SessionBody { route_server_id, address: "192.0.2.1", port_id: 1 })
    _ = add_session(2, SessionBody { route_server_id, address: "192.0.2.2", port_id: 3 })
    _ = add_session(5, SessionBody { route_server_id, address: "192.0.2.5", port_id: none })
    _ = add_filter("chosen", "true")
    steps()
  })
}

pub const large_in_amsterdam: Str = `ports.any(speed_mbps >= 100000 and city = "Amsterdam")`

// Maintenance 1 takes down switch 1, for the members that filter 2 picks, who have large ports in
// Amsterdam. That leaves Acme degraded and Bolt without service. The filter leaves out Cirrus and
// Echo, who are affected too, and Dune passes it but isn't affected.
pub fn with_maintenance(steps: fn(Checkpoint)) {
  with_sample_exchange(() => {
    _ = plan(PlanBody { switch_ids: [1], filter_id: add_filter("large", large_in_amsterdam) })

    steps(checkpoint())
  })
}

pub fn record_acme_again(email: Str) {
  member_id = create("/members", member_body("Acme", 64500, email))
  _ = add_port(member_id, PortBody { line_card_id: 1, number: 1 })
}
