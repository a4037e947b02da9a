// Helpers for tests that run the real server beside an empty database, on a simulated network and
// clock. The clock starts on 2027-03-01, just after 09:00 UTC.
import json
import keys { FakeKeys }
import sql
import server/db { Schema }
import server/scenarios { Reply, TestClient, as_user }
import server/test_db
import ./database
import ./main

const token: Str = "the operators' token for tests"

// The test database accepts any client, so its password is empty.
pub fn test_keys() -> FakeKeys {
  FakeKeys.with_keys([("DATABASE_URL", "".bytes), ("OPERATOR_TOKEN", token.bytes)])
}

pub fn with_server(scene: fn()) {
  relay = scenarios.mail_relay_address("smtp")
  test_db.run(
    main.main,
    database.Migrations.steps,
    settings: ["SMTP={relay}", "MAIL_FROM=noc@ix.example"],
    scene,
  )
}

pub fn operator() -> TestClient {
  as_user("operator").with_header("authorization", "Bearer {token}")
}

// Posts a new row, and returns its id.
pub fn create(path: Str, body: Str) -> Int {
  reply = operator().post(path, body)
  expect reply.status() == 201
  reply.int_at("id")
}

pub fn add_switch(name: Str, city: Str) -> Int {
  create("/switches", json.object().put("name", name).put("city", city).finish())
}

pub fn add_line_card(switch_id: Int, slot: Int) -> Int {
  create("/line-cards", json.object().put("switch_id", switch_id).put("slot", slot).finish())
}

pub fn add_route_server(name: Str, card_id: Int) -> Int {
  create("/route-servers", json.object().put("name", name).put("line_card_id", card_id).finish())
}

// The member's address is NAME@example.net.
pub fn add_member(name: Str, asn: Int) -> Int {
  create("/members", member_body(name, asn, "{name}@example.net"))
}

pub fn member_body(name: Str, asn: Int, email: Str) -> Text {
  json.object().put("name", name).put("asn", asn).put("email", email).finish()
}

pub fn add_bundle(member_id: Int, name: Str) -> Int {
  create("/members/{member_id}/bundles", json.object().put("name", name).finish())
}

pub data PortBody is json.Json {
  line_card_id: Int,
  number: Int,
  speed_mbps: Int = 100_000,
  bundle_id: Int? = none,
}

pub fn add_port(member_id: Int, port: PortBody) -> Int {
  create("/members/{member_id}/ports", json.encode(port))
}

pub data SessionBody { route_server_id: Int, address: Text, port_id: Int? }
pub SessionBody is json.Json { writes_null = true }

pub fn add_session(member_id: Int, session: SessionBody) -> Int {
  create("/members/{member_id}/sessions", json.encode(session))
}

pub fn filter_body(name: Str, expression: Str) -> Text {
  json.object().put("name", name).put("expression", expression).finish()
}

pub fn add_filter(name: Str, expression: Str) -> Int {
  create("/filters", filter_body(name, expression))
}

// The text `field` of each item in the reply's list `path`, with spaces between them.
pub fn each_of(reply: Reply, path: Str, field: Str) -> Text {
  List.filled_by(reply.int_at("{path}.size"), at => reply.text_at("{path}.{at}.{field}")).join(" ")
}

// Switches 1 and 2 are in Amsterdam, and 3 is in Zürich. Each has a line card with the switch's own
// id, and switch 1 also has line card 4. Route server 1 is on line card 4.
//
// 1. acme has a bundle of 100G ports on line cards 1 and 2, and a session over it.
// 2. bolt has 100G ports on line cards 1 and 4, and a session over the first.
// 3. cirrus has a 10G port on line card 1, and a 100G port in Zürich.
// 4. dune has a 400G port on line card 2.
// 5. echo has no port, and a session through a reseller.
pub fn with_sample_exchange(scene: fn()) {
  with_server(() => {
    for (name, city) in [("ams-1", "Amsterdam"), ("ams-2", "amsterdam"), ("zrh-1", "Zürich")] {
      _ = add_line_card(add_switch(name, city), 0)
    }

    route_server_id = add_route_server("rs1", add_line_card(1, 1))
    for at, name in ["acme", "bolt", "cirrus", "dune", "echo"] { _ = add_member(name, 64501 + at) }

    bundle_id = add_bundle(1, "lag-1")
    _ = add_port(1, PortBody { line_card_id: 1, number: 1, bundle_id })
    _ = add_port(1, PortBody { line_card_id: 2, number: 1, bundle_id })
    _ = add_port(2, PortBody { line_card_id: 1, number: 2 })
    _ = add_port(2, PortBody { line_card_id: 4, number: 2 })
    _ = add_port(3, PortBody { line_card_id: 1, number: 3, speed_mbps: 10_000 })
    _ = add_port(3, PortBody { line_card_id: 3, number: 3 })
    _ = add_port(4, PortBody { line_card_id: 2, number: 4, speed_mbps: 400_000 })

    _ = add_session(1, SessionBody { route_server_id, address: "192.0.2.1", port_id: 1 })
    _ = add_session(2, SessionBody { route_server_id, address: "192.0.2.2", port_id: 3 })
    _ = add_session(5, SessionBody { route_server_id, address: "192.0.2.5", port_id: none })
    scene()
  })
}

pub const large_in_amsterdam: Str = `ports.any(speed_mbps >= 100000 and city = "Amsterdam")`

pub data PlanBody is json.Json {
  title: Text = "Firmware upgrade",
  details: Text = "",
  starts_at: Text = "2027-03-02T02:00:00Z",
  ends_at: Text = "2027-03-02T04:00:00Z",
  switch_ids: List<Int> = [],
  line_card_ids: List<Int> = [],
  filter_id: Int = 1,
}

pub fn plan(body: PlanBody) -> Int { create("/maintenances", json.encode(body)) }

// Switch 1 is ams-1, and its one line card has the only port of member 1, acme. Filter 1 picks
// everyone.
pub fn with_acme(scene: fn()) {
  with_server(() => {
    _ = add_port(add_member("acme", 64501), PortBody {
      line_card_id: add_line_card(add_switch("ams-1", "Amsterdam"), 0),
      number: 1,
    })

    _ = add_filter("all", "true")
    scene()
  })
}

pub const in_2035 = PlanBody { starts_at: "2035-03-02T02:00:00Z", ends_at: "2035-03-02T04:00:00Z" }

// Switches 1 to 3 are ams-1 to ams-3, and each has a line card with its own id. Filter 1 picks
// everyone, and nobody has a session.
//
// 1. Acme has the bundle `lag`, of port 1 on ams-1 and on ams-2.
// 2. Bolt has the bundle `lag`, of port 2 on all three.
// 3. Core has only port 3 on ams-2.
pub fn with_three_switches(scene: fn()) {
  with_server(() => {
    for n in 1..4 { _ = add_line_card(add_switch("ams-{n}", "Amsterdam"), 0) }
    for at, name in ["Acme", "Bolt", "Core"] { _ = add_member(name, 64501 + at) }
    for id in 1..3 {
      bundle_id = add_bundle(id, "lag")
      for card in 1..id + 2 {
        _ = add_port(id, PortBody { line_card_id: card, number: id, bundle_id })
      }
    }

    _ = add_port(3, PortBody { line_card_id: 2, number: 3 })
    _ = add_filter("all", "true")
    scene()
  })
}

// Switches 1 and 2 are ams-1 and ams-2, and each has a line card with its own id. Filter 1 picks
// everyone, and nobody has a session.
//
// 1. Acme has the bundle `lag`, of port 1 on both.
// 2. Core has only port 3 on ams-1.
pub fn with_two_switches(scene: fn()) {
  with_server(() => {
    for n in 1..3 { _ = add_line_card(add_switch("ams-{n}", "Amsterdam"), 0) }
    bundle_id = add_bundle(add_member("Acme", 64501), "lag")
    for card in 1..3 {
      _ = add_port(1, PortBody { line_card_id: card, number: 1, bundle_id })
    }

    _ = add_port(add_member("Core", 64502), PortBody { line_card_id: 1, number: 3 })
    _ = add_filter("all", "true")
    scene()
  })
}

// A maintenance of one switch, between two times on 2 March 2035.
pub fn taking(switch_id: Int, start: Str, end: Str) -> PlanBody {
  PlanBody {
    starts_at: "2035-03-02T{start}:00Z",
    ends_at: "2035-03-02T{end}:00Z",
    switch_ids: [switch_id],
  }
}

pub fn audience_of(id: Int) -> Reply { operator().get("/maintenances/{id}/audience") }

// The names of the members in its audience, whatever they lose.
pub fn warned_by(id: Int) -> Set<Text> {
  listing = audience_of(id)
  names = ["loses_service", "loses_redundancy"].map(list => each_of(listing, list, "member.name"))
  Set.of(names.join(" ").words().map(name => Text(name)))
}

pub fn cancel(id: Int) -> Reply { operator().post("/maintenances/{id}/cancel", "") }

pub fn extend_to(id: Int, ends_at: Str) -> Reply {
  operator().post("/maintenances/{id}/extend", json.object().put("ends_at", ends_at).finish())
}

// Extends it to a time on 2 March 2035.
pub fn extend(id: Int, end: Str) -> Reply { extend_to(id, "2035-03-02T{end}:00Z") }

pub fn plan_first() { _ = plan(taking(1, "02:00", "04:00")) }

// It shares an hour with the first.
pub fn plan_second() { _ = plan(taking(2, "03:00", "05:00")) }

// Whether a DELETE was refused because this maintenance is in the way.
pub fn is_held_by(reply: Reply, maintenance_id: Int) -> Bool {
  reply.status() == 409 and reply.text_at("error").starts_with("maintenance {maintenance_id} ")
}

// Sends a write straight to the scene's database, and returns why it was refused.
pub fn refusal_of(write: sql.Statement) -> Text {
  with db.Pool = db.new_pool(), db.Db = test_db.of_scene() {
    db.transaction(tx => tx.must_change(write)) catch e { return e.operator_message() }
  }

  "it was saved"
}
