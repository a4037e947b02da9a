// Helpers for tests that run the real server beside an empty database, on a simulated network and
// clock. The clock starts on 2027-03-01, just after 09:00 UTC.
import json
import keys { FakeKeys }
import server/db { Schema }
import server/scenarios { TestClient, as_user }
import server/test_db
import ./database
import ./main

const token: Str = "the operators' token for tests"

// The test database accepts any client, so its password is empty.
pub fn test_keys() -> FakeKeys {
  FakeKeys.with_keys([("DATABASE_URL", "".bytes), ("OPERATOR_TOKEN", token.bytes)])
}

pub fn with_server(scene: fn()) { test_db.run(main.main, database.Migrations.steps, scene) }

pub fn operator() -> TestClient {
  as_user("operator").with_header("authorization", "Bearer {token}")
}

// Posts a new row, and returns its id.
pub fn create(path: Str, body: Str) -> Int {
  reply = operator().post(path, body)
  expect reply.status() == 201
  reply.int_at("id")
}

pub fn add_switch(name: Str, city: Str) -> Int {
  create("/switches", json.object().put("name", name).put("city", city).finish())
}

pub fn add_line_card(switch_id: Int, slot: Int) -> Int {
  create("/line-cards", json.object().put("switch_id", switch_id).put("slot", slot).finish())
}

pub fn add_route_server(name: Str, card_id: Int) -> Int {
  create("/route-servers", json.object().put("name", name).put("line_card_id", card_id).finish())
}

// The member's address is NAME@example.net.
pub fn add_member(name: Str, asn: Int) -> Int {
  create("/members", member_body(name, asn, "{name}@example.net"))
}

pub fn member_body(name: Str, asn: Int, email: Str) -> Text {
  json.object().put("name", name).put("asn", asn).put("email", email).finish()
}

pub fn add_bundle(member_id: Int, name: Str) -> Int {
  create("/members/{member_id}/bundles", json.object().put("name", name).finish())
}

pub data PortBody is json.Json {
  line_card_id: Int,
  number: Int,
  speed_mbps: Int = 100_000,
  bundle_id: Int? = none,
}

pub fn add_port(member_id: Int, port: PortBody) -> Int {
  create("/members/{member_id}/ports", json.encode(port))
}

pub data SessionBody { route_server_id: Int, address: Text, port_id: Int? }
pub SessionBody is json.Json { writes_null = true }

pub fn add_session(member_id: Int, session: SessionBody) -> Int {
  create("/members/{member_id}/sessions", json.encode(session))
}
