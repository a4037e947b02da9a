// Small generated exchanges, and a plain model of them that's written from the spec. It shares no
// code with the server.
import ./scene { PortBody, SessionBody }

// Line cards 1 and 2 are in switch 1, which is in Oslo, and 3 and 4 are in switch 2, in Rome. Each
// has a route server.
pub type Card = Int where 1 <= it <= 4
pub type Slot = Int where 0 <= it <= 2

// Every member has both bundles, which may have no links.
pub type Lag = red | blue

pub data DrawnPort { card: Card, is_large: Bool, bundle: Lag? }

// `over` is an index of the member's ports. If there's no port there, the session has none.
pub data DrawnSession { server: Card, over: Slot }
pub data DrawnMember { ports: [DrawnPort?; 3], sessions: [DrawnSession?; 2] }

// These are as they were recorded, with the ids that the server gave them.
pub data Member {
  id: Int,
  name: Text,
  asn: Int,
  ports: List<Port>,
  bundles: List<Bundle>,
  sessions: List<Session>,
}

pub data Port { id: Int, card: Card, number: Int, speed_mbps: Int, bundle_id: Int? }
pub data Bundle { id: Int, name: Text }
pub data Session { id: Int, server: Card, address: Text, over: Port? }

fn city_of(card: Card) -> Str {
  if card <= 2 { "Oslo" } else { "Rome" }
}

fn switch_of(card: Card) -> Str {
  if card <= 2 { "osl-1" } else { "rom-1" }
}

fn slot_of(card: Card) -> Int { (card - 1) % 2 }

// Adds it all to the server that's running.
pub fn record(drawn: [DrawnMember]) -> List<Member> {
  for first in [Card(1), 3] {
    switch_id = scene.add_switch(switch_of(first), city_of(first))
    for slot in 0..2 { _ = scene.add_line_card(switch_id, slot) }
  }

  // In this order, a route server's id is never its line card's.
  for card in reverse 1..5 { _ = scene.add_route_server("rs{card}", card) }

  var members = List<Member>()
  for at, member in drawn { members.push(record_member(member, at)) }
  members
}

fn record_member(drawn: DrawnMember, at: Int) -> Member {
  (name, asn) = ("m{at}", 64500 + at)
  id = scene.add_member(name, asn)
  bundles = Lag.all.map(lag => Bundle { id: scene.add_bundle(id, lag.name), name: lag.name })

  var ports: [Port?; 3] = [none; 3]
  for index, found in drawn.ports {
    port = found else continue
    number = 100 + at * 3 + index
    speed_mbps = if port.is_large { 100_000 } else { 99_999 }
    bundle_id = port.bundle.map(lag => bundles[Int(lag)].id)
    body = PortBody { line_card_id: port.card, number, speed_mbps, bundle_id }
    ports[index] = Port {
      id: scene.add_port(id, body),
      card: port.card,
      number,
      speed_mbps,
      bundle_id,
    }
  }

  var sessions = List<Session>()
  for index, found in drawn.sessions {
    session = found else continue
    (address, over) = ("10.0.{at}.{index}", ports[session.over])
    body = SessionBody { route_server_id: 5 - session.server, address, port_id: over?.id }
    sessions.push(Session {
      id: scene.add_session(id, body),
      server: session.server,
      address,
      over,
    })
  }

  Member { id, name, asn, ports: ports.filter_map(port => port), bundles, sessions }
}

fn Member.links_of(self, bundle_id: Int) -> List<Port> {
  @ports.filter(port => port.bundle_id == some(bundle_id))
}

// ## Filters

// Filters that the member passes, which between them use every field and relation. Any other member
// passes one of these just when it's among its own facts too.
pub fn Member.facts(self) -> List<Text> {
  var facts: List<Text> = [
    "id = {@id}",
    "name = '{@name}'",
    "asn = {@asn}",
    "email = 'noc@{@name}.example'",
  ]
  for port in @ports { facts += port.facts().map(fact => "ports.any({fact})") }

  for bundle in @bundles {
    facts += ["bundles.any(id = {bundle.id})", "bundles.any(name = '{bundle.name}')"]
    for link in @links_of(bundle.id) {
      facts += link.facts().map(fact => "bundles.any(name = '{bundle.name}' and ports.any({fact}))")
    }
  }

  for session in @sessions {
    facts += [
      "sessions.any(id = {session.id})",
      "sessions.any(route_server = 'rs{session.server}')",
    ]
  }

  facts
}

fn Port.facts(self) -> List<Text> {
  [
    "true",
    "id = {@id}",
    "number = {@number}",
    "slot = {slot_of(@card)}",
    "switch = '{switch_of(@card)}'",
    "city = '{city_of(@card)}'",
    "speed_mbps = {@speed_mbps}",
    "speed_mbps = {@speed_mbps} and city = '{city_of(@card)}'",
    if @bundle_id is some(id) { "bundle_id = {id}" } else { "bundle_id = null" },
  ]
}

// Each of the facts that any of them has, once.
pub fn all_facts(members: [Member]) -> List<Text> {
  Set.of(members.flat_map(member => member.facts())).keys()
}

// ## Maintenances

// Which of the switches and the line cards are named.
pub data Gear { switches: [Bool; 2], cards: [Bool; 4] }

pub fn Gear.names_any(self) -> Bool { @switches.has(true) or @cards.has(true) }
fn Gear.has(self, card: Card) -> Bool { @cards[card - 1] or @switches[(card - 1) / 2] }

// A maintenance is under way for whole hours, from the start of `first_hour`.
pub data Maintenance { id: Int, gear: Gear, first_hour: Int, hours: Int }

fn Maintenance.is_under_way(self, hour: Int) -> Bool { @first_hour <= hour < @first_hour + @hours }

// How a mail about another maintenance names it. The hours are those of 2 March 2027.
pub fn Maintenance.line(self) -> Text {
  times =
    [@first_hour, @first_hour + @hours].map(hour => "Tue, 02 Mar 2027 {hour.zero_pad(2)}:00:00 GMT")
  "Maintenance {@id}, from {times[0]} until {times[1]}"
}

fn gear_down(planned: [Maintenance], hour: Int) -> Gear {
  var down = Gear { switches: [false; 2], cards: [false; 4] }
  for one in planned.filter(one => one.is_under_way(hour)) {
    for card in 1..5 {
      if one.gear.has(card) { down.cards[card - 1] = true }
    }
  }

  down
}

// A member's name, and the names of its parts that are affected.
pub data Loss {
  name: Text,
  is_total: Bool,
  ports: List<Text>,
  bundles: List<Text>,
  partly_affected_bundles: List<Text>,
  sessions: List<Text>,
  overlaps: List<Int> = [],
}

// `planned` is every maintenance that counts, including `own`.
pub fn Member.loss_during(self, own: Maintenance, planned: [Maintenance]) -> Loss? {
  if @loss(own.gear) is none { return none }

  hours = List.filled_by(own.hours, at => own.first_hour + at)
  losses = hours.filter_map(hour => @loss(gear_down(planned, hour)))
  all = try @loss(Gear { switches: [true; 2], cards: [true; 4] })
  bundles = all.bundles.filter(name => losses.any(loss => loss.bundles.has(name)))
  Loss {
    name: @name,
    is_total: losses.any(loss => loss.is_total),
    ports: all.ports.filter(name => losses.any(loss => loss.ports.has(name))),
    bundles,
    partly_affected_bundles: all.bundles.filter(
      name => losses.any(loss => loss.partly_affected_bundles.has(name)) and not bundles.has(name)
    ),
    sessions: all.sessions.filter(name => losses.any(loss => loss.sessions.has(name))),
    overlaps: planned
      .filter(other => other.id != own.id and hours.any(hour => other.is_under_way(hour)))
      .filter(other => @loss(other.gear) is not none)
      .map(other => other.id),
  }
}

fn Member.loss(self, gear: Gear) -> Loss? {
  var bundles = List<Text>(), partly_affected_bundles = List<Text>()
  for bundle in @bundles {
    are_down = @links_of(bundle.id).map(link => gear.has(link.card))
    if not are_down.has(true) { continue }
    if are_down.has(false) {
      partly_affected_bundles.push(bundle.name)
    } else {
      bundles.push(bundle.name)
    }
  }

  ports = @ports.filter(port => gear.has(port.card))
  sessions = @sessions.filter(session => {
    port = session.over else return gear.has(session.server)
    path = if port.bundle_id is some(id) { @links_of(id) } else { [port] }
    gear.has(session.server) or path.all(link => gear.has(link.card))
  })

  if ports.is_empty() and sessions.is_empty() { return none }
  Loss {
    name: @name,
    is_total: ports == @ports and sessions == @sessions,
    ports: ports.map(port => "{switch_of(port.card)} {slot_of(port.card)}/{port.number}"),
    bundles,
    partly_affected_bundles,
    sessions: sessions.map(session => "{session.address} to rs{session.server}"),
  }
}
