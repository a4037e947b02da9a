// Helpers for tests that run the real server beside an empty database, on a simulated network and
// clock. The clock starts on 2027-03-01, just after 09:00 UTC.
import json
import keys { FakeKeys }
import sql
import server/db
import server/scenarios { Reply, TestClient, as_user }
import server/test_db
import ./database
import ./main

const token: Str = "the operators' token for tests"

// The test database accepts any client, so its password is empty.
pub fn test_keys() -> FakeKeys {
  FakeKeys.with_keys([("DATABASE_URL", "".bytes), ("OPERATOR_TOKEN", token.bytes)])
}

// The server's settings for the scene's own relay, which is the peer "smtp".
pub fn relay_settings() -> List<Text> {
  ["SMTP={scenarios.mail_relay_address("smtp")}", "MAIL_FROM=noc@ix.example"]
}

const upgrades: List<List<db.Step>> = database.Upgrade.all.map(upgrade => upgrade.steps())

// The database starts with the rows that `inserts` add. With `before`, it has yet to get that
// upgrade and the later ones, which the server makes as it starts. `settings` take the place of
// `relay_settings`, and `beside` is a fake service.
pub fn with_server(
  inserts: [Sql] = [],
  before: database.Upgrade? = none,
  settings: [Text]? = none,
  beside: concurrent fn() = scenarios.no_service,
  autostart: Bool = true,
  scene: fn(),
) {
  landed = if before is some(upgrade) { Int(upgrade) } else { upgrades.size }
  given = if settings is some(own) { copy own } else { relay_settings() }
  test_db.run(
    main.main,
    upgrades[..landed].flat_map(steps => copy steps),
    autostart,
    given.map(one => one[..]),
    inserts: inserts,
    beside: beside,
    scene,
  )
}

// Starts a second copy, whose clock is this far ahead of the database's, and returns its operator.
pub fn start_copy(ahead_by: Duration) -> TestClient {
  // The database's clock is the first machine's.
  machine = scenarios.host("second")
  machine.move_clock(ahead_by)
  url = test_db.url.replace("127.0.0.1", scenarios.main_host().address())
  machine.start_service("HOST=0.0.0.0 PORT=8090 DATABASE_URL={url} {relay_settings().join(" ")}")
  operator().with_host("second")
}

pub fn operator() -> TestClient {
  as_user("operator").with_header("authorization", "Bearer {token}")
}

// Posts a new row, and returns its id.
pub fn create(path: Str, body: Str) -> Int {
  reply = operator().post(path, body)
  expect reply.status() == 201
  reply.int_at("id")
}

pub fn add_switch(name: Str, city: Str) -> Int {
  create("/switches", json.object().put("name", name).put("city", city).finish())
}

pub fn put_switch(id: Int, name: Str, city: Str = "Amsterdam") -> Reply {
  operator().put("/switches/{id}", json.object().put("name", name).put("city", city).finish())
}

pub fn add_line_card(switch_id: Int, slot: Int) -> Int {
  create("/line-cards", json.object().put("switch_id", switch_id).put("slot", slot).finish())
}

pub fn add_route_server(name: Str, card_id: Int) -> Int {
  create("/route-servers", json.object().put("name", name).put("line_card_id", card_id).finish())
}

pub fn put_route_server(id: Int, name: Str, line_card_id: Int) -> Reply {
  body = json.object().put("name", name).put("line_card_id", line_card_id).finish()
  operator().put("/route-servers/{id}", body)
}

pub fn address_of(name: Str) -> Text { "noc@{name.lower_ascii()}.example" }

pub fn add_member(name: Str, asn: Int) -> Int {
  create("/members", member_body(name, asn, address_of(name)))
}

pub fn member_body(name: Str, asn: Int, email: Str) -> Text {
  json.object().put("name", name).put("asn", asn).put("email", email).finish()
}

pub fn change_email(member_id: Int, name: Str, email: Str) {
  body = member_body(name, 64499 + member_id, email)
  expect operator().put("/members/{member_id}", body).status() == 200
}

pub fn add_bundle(member_id: Int, name: Str) -> Int {
  create("/members/{member_id}/bundles", json.object().put("name", name).finish())
}

pub data PortBody is json.Json {
  line_card_id: Int,
  number: Int,
  speed_mbps: Int = 100_000,
  bundle_id: Int? = none,
}

pub fn add_port(member_id: Int, port: PortBody) -> Int {
  create("/members/{member_id}/ports", json.encode(port))
}

pub fn change_port(id: Int, port: PortBody) {
  expect operator().put("/ports/{id}", json.encode(port)).status() == 200
}

pub data SessionBody { route_server_id: Int, address: Text, port_id: Int? }
pub SessionBody is json.Json { writes_null = true }

pub fn add_session(member_id: Int, session: SessionBody) -> Int {
  create("/members/{member_id}/sessions", json.encode(session))
}

pub fn filter_body(name: Str, expression: Str) -> Text {
  json.object().put("name", name).put("expression", expression).finish()
}

pub fn add_filter(name: Str, expression: Str) -> Int {
  create("/filters", filter_body(name, expression))
}

// The names of the members that this picks, once it's saved as filter 1.
pub fn picked_by(expression: Str) -> Text {
  expect operator().put("/filters/1", filter_body("chosen", expression)).status() == 200
  each_of(operator().get("/filters/1/members"), "items", "name")
}

// The text `field` of each item in the reply's list `path`, with spaces between them.
pub fn each_of(reply: Reply, path: Str, field: Str) -> Text {
  List.filled_by(reply.int_at("{path}.size"), at => reply.text_at("{path}.{at}.{field}")).join(" ")
}

pub data PlanBody is json.Json {
  title: Text = "Firmware upgrade",
  details: Text = "",
  starts_at: Text = "2027-03-02T02:00:00Z",
  ends_at: Text = "2027-03-02T04:00:00Z",
  switch_ids: List<Int> = [],
  line_card_ids: List<Int> = [],
  filter_id: Int = 1,
}

// A time of day, such as "05:00", on 2 March 2035. No scene gets that far by accident.
pub fn in_2035(time: Str) -> Text { "2035-03-02T{time}:00Z" }

// A maintenance of one switch, between two times on that day.
pub fn taking(switch_id: Int, start: Str = "02:00", end: Str = "04:00") -> PlanBody {
  PlanBody { starts_at: in_2035(start), ends_at: in_2035(end), switch_ids: [switch_id] }
}

pub fn plan(body: PlanBody) -> Int { create("/maintenances", json.encode(body)) }

pub fn audience_of(id: Int) -> Reply { operator().get("/maintenances/{id}/audience") }

// The names of the members in its audience, whatever they lose.
pub fn warned_by(id: Int) -> Set<Text> {
  listing = audience_of(id)
  names = ["loses_service", "loses_redundancy"].map(list => each_of(listing, list, "member.name"))
  Set.of(names.join(" ").words().map(name => Text(name)))
}

pub fn cancel(id: Int) -> Reply { operator().post("/maintenances/{id}/cancel", "") }

pub fn extend(id: Int, ends_at: Str) -> Reply {
  operator().post("/maintenances/{id}/extend", json.object().put("ends_at", ends_at).finish())
}

// Whether a DELETE was refused because this maintenance is in the way.
pub fn is_held_by(reply: Reply, maintenance_id: Int) -> Bool {
  reply.status() == 409 and reply.text_at("error").starts_with("maintenance {maintenance_id} ")
}

// Sends a write straight to the scene's database, and returns why it was refused.
pub fn refusal_of(write: sql.Statement) -> Text {
  with db.Pool = db.new_pool(), db.Db = test_db.of_scene() {
    db.transaction(tx => tx.must_change(write)) catch e { return e.operator_message() }
  }

  "it was saved"
}
