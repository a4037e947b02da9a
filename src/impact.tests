// Switch n has the line cards 10n and 10n + 1.
fn on_card(line_card_id: Int) -> Place { Place { switch_id: line_card_id / 10, line_card_id } }

fn port(id: Int, card: Int, bundle_id: Int? = none) -> Port {
  Port { id, name: "", place: on_card(card), bundle_id }
}

fn session(id: Int, server_card: Int, port_id: Int?) -> Session {
  Session { id, name: "", route_server: on_card(server_card), port_id }
}

fn down(switches: [Int], cards: [Int] = []) -> Gear {
  Gear { switch_ids: Set.of(switches), line_card_ids: Set.of(cards) }
}

fn impact_of(gear: Gear, network: Network) -> Impact? { assess(gear, network)?.impact }

// One bundle across switches 1 and 2, with a session to a route server on switch 9.
fn spanning() -> Network {
  Network {
    ports: [port(1, 10, some(7)), port(2, 20, some(7))],
    bundles: [Bundle { id: 7, name: "" }],
    sessions: [session(1, 90, some(1))],
  }
}

test "a bundle with one link left is only partly affected, and keeps its session" {
  damage = assess(down([each(1, 2)]), spanning()) else panic("it's affected")
  expect damage.impact == :loses_redundancy and damage.ports.size == 1
  expect damage.bundles.is_empty() and damage.partly_affected_bundles.size == 1
  expect damage.sessions.is_empty()
}

test "a bundle is affected when switches and line cards together cover its links" {
  damage = assess(down([1], [20]), spanning()) else panic("it's affected")
  expect damage.impact == :loses_service and damage.ports.size == 2
  expect damage.bundles.size == 1 and damage.partly_affected_bundles.is_empty()
  expect damage.sessions.size == 1
}

test "other gear does nothing, even in the same switch" {
  expect impact_of(down([3], [11, 21, 91]), spanning()) is none
  expect impact_of(down([]), spanning()) is none
}

test "losing every session, but no port, is a loss of redundancy" {
  expect impact_of(down([9]), spanning()) == :loses_redundancy
}

test "a session over someone else's port keeps its member in service" {
  network = Network { ports: [port(1, 10)], sessions: [session(1, 90, none)] }
  expect impact_of(down([1]), network) == :loses_redundancy
  expect impact_of(down([1, 9]), network) == :loses_service
}

test "a member needs neither ports nor sessions" {
  expect impact_of(down([1]), Network {}) is none
  expect impact_of(down([1]), Network { ports: [port(1, 10)] }) == :loses_service
  expect impact_of(down([9]), Network { sessions: [session(1, 90, none)] }) == :loses_service
}

test "a bundle with no links isn't affected" {
  network = Network { ports: [port(1, 10)], bundles: [Bundle { id: 7, name: "" }] }
  damage = assess(down([1]), network) else panic("it's affected")
  expect damage.bundles.is_empty() and damage.partly_affected_bundles.is_empty()
}
