import keys
import server/scenarios { Reply }
import ./scene {
  PlanBody, PortBody, SessionBody, each_of, operator, test_keys, with_sample_exchange, with_server,
}

with scenarios
with Keys, keys.KeyChecks = test_keys()

fn audience_for(body: PlanBody) -> Reply {
  operator().get("/maintenances/{scene.plan(body)}/audience")
}

// Those who lose service, and those who lose redundancy.
fn names(listing: Reply) -> (Text, Text) {
  (
    each_of(listing, "loses_service", "member.name"),
    each_of(listing, "loses_redundancy", "member.name"),
  )
}

test "the audience is split by what each member loses" {
  with_sample_exchange(() => {
    _ = scene.add_filter("all", "true")
    expect names(audience_for(PlanBody { switch_ids: [1] })) == ("bolt echo", "acme cirrus")
    expect names(audience_for(PlanBody { switch_ids: [2] })) == ("dune", "acme")
    expect names(audience_for(PlanBody { line_card_ids: [1] })) == ("", "acme bolt cirrus")
    expect names(audience_for(PlanBody { line_card_ids: [4] })) == ("echo", "acme bolt")
    both = PlanBody { switch_ids: [2], line_card_ids: [1] }
    expect names(audience_for(both)) == ("acme dune", "bolt cirrus")
    expect operator().get("/maintenances/9/audience").status() == 404
  })
}

test "an entry names the parts that are affected" {
  with_sample_exchange(() => {
    _ = scene.add_filter("acme", `name = "acme"`)
    partly = audience_for(PlanBody { line_card_ids: [1] }).json_at("loses_redundancy.0")
    expect partly.ends_with(
      `"ports":["ams-1 0/1"],"bundles":[],"partly_affected_bundles":["lag-1"],"sessions":[]}`
    )

    wholly = audience_for(PlanBody { line_card_ids: [1, 2] }).json_at("loses_service.0")
    expect wholly.ends_with(
      `"bundles":["lag-1"],"partly_affected_bundles":[],"sessions":["192.0.2.1 to rs1"]}`
    )
  })
}

test "the filter picks members, who are then judged on all of their ports" {
  with_sample_exchange(() => {
    filter_id = scene.add_filter("large", scene.large_in_amsterdam)
    expect names(audience_for(PlanBody { switch_ids: [1], filter_id })) == ("bolt", "acme")

    // The only port of cirrus's that matches is down, but its other one isn't.
    in_zurich = scene.add_filter("Zürich", `ports.city = "Zürich"`)
    expect names(audience_for(PlanBody { switch_ids: [3], filter_id: in_zurich })) == ("", "cirrus")
    expect names(audience_for(PlanBody { switch_ids: [1], filter_id: in_zurich })) == ("", "cirrus")
  })
}

// ## A plain model, written from the spec

// Line cards 1 and 2 are in switch 1, which is in Oslo, and 3 and 4 are in switch 2, in Rome. Route
// server n is on line card n.
type Card = Int where 1 <= it <= 4
type Slot = Int where 0 <= it <= 2

data DrawnPort { card: Card, is_large: Bool, is_bundled: Bool }

// `over` is an index of the member's ports. If there's no port there, the session has none.
data DrawnSession { server: Card, over: Slot }
data DrawnMember { ports: [DrawnPort?; 3], sessions: [DrawnSession?; 2] }
data DrawnGear { switches: [Bool; 2], cards: [Bool; 4] }

fn DrawnGear.has(self, card: Card) -> Bool { @cards[card - 1] or @switches[(card - 1) / 2] }

fn modeled_impact(member: DrawnMember, gear: DrawnGear) -> Impact? {
  own = member.ports.filter_map(port => port)
  if not own.any(port => port.is_large and port.card <= 2) { return none }

  is_bundle_down = own.all(port => not port.is_bundled or gear.has(port.card))
  var are_down = own.map(port => gear.has(port.card))
  for session in member.sessions.filter_map(session => session) {
    is_path_down = match member.ports[session.over] {
      some(port) => if port.is_bundled { is_bundle_down } else { gear.has(port.card) }
      none => false
    }

    are_down.push(is_path_down or gear.has(session.server))
  }

  if not are_down.has(true) { return none }
  if are_down.has(false) { :loses_redundancy } else { :loses_service }
}

fn record(member: DrawnMember, at: Int) {
  id = scene.add_member("m{at}", at + 1)
  bundle_id = scene.add_bundle(id, "lag")
  var port_ids: [Int?; 3] = [none; 3]
  for index, drawn in member.ports {
    port = drawn else continue
    port_ids[index] = scene.add_port(id, PortBody {
      line_card_id: port.card,
      number: at * 3 + index,
      speed_mbps: if port.is_large { 100_000 } else { 99_999 },
      bundle_id: if port.is_bundled { bundle_id } else { none },
    })
  }

  for index, drawn in member.sessions {
    session = drawn else continue
    _ = scene.add_session(id, SessionBody {
      route_server_id: session.server,
      address: "10.0.{at}.{index}",
      port_id: port_ids[session.over],
    })
  }
}

test "the audience agrees with a plain model" (drawn: [DrawnMember; 5], plans: [DrawnGear; 4]) {
  set_time_limit(120s)
  with_server(() => {
    for city in ["Oslo", "Rome"] {
      switch_id = scene.add_switch(city, city)
      for slot in 0..2 {
        _ = scene.add_route_server("{city} {slot}", scene.add_line_card(switch_id, slot))
      }
    }

    for at, member in drawn { record(member, at) }
    _ = scene.add_filter("large", `ports.any(speed_mbps >= 100000 and city = "Oslo")`)

    for gear in plans.filter(gear => gear.switches.has(true) or gear.cards.has(true)) {
      listing = audience_for(PlanBody {
        switch_ids: [1, 2].filter(id => gear.switches[id - 1]),
        line_card_ids: [1, 2, 3, 4].filter(id => gear.cards[id - 1]),
      })

      for kind in Impact.all {
        expected = [0, 1, 2, 3, 4].filter(at => modeled_impact(drawn[at], gear) == some(kind))
        expect each_of(listing, kind.name, "member.name") == expected.map(at => "m{at}").join(" ")
      }
    }
  })
}
