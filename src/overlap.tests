import ./impact { Bundle, Port, Session }

// Switch n has the line card 10n.
fn on_switch(switch_id: Int) -> Place { Place { switch_id, line_card_id: 10 * switch_id } }

// One bundle with a link on each of the switches, and a session over it to a route server on
// switch 9.
fn spanning(switch_ids: [Int]) -> Network {
  Network {
    ports: switch_ids.map(id => Port { id, name: "", place: on_switch(id), bundle_id: 7 }),
    bundles: [Bundle { id: 7, name: "" }],
    sessions: [Session { id: 1, name: "", route_server: on_switch(9), port_id: switch_ids[0] }],
  }
}

// Maintenance n takes down switch n, between these hours.
fn work(id: Int, from_hour: Int, to_hour: Int) -> Work {
  Work {
    id,
    window: Window {
      starts_at: Moment.epoch() + 1h * from_hour,
      ends_at: Moment.epoch() + 1h * to_hour,
    },
    gear: Gear { switch_ids: Set.of([id]), line_card_ids: Set() },
  }
}

fn judged(own: Work, others: [Work], network: Network) -> (Damage, List<Int>) {
  judgment = judge(own, others, network) else panic("it's affected")
  (judgment.damage, judgment.overlaps.map(other => other.id))
}

test "two maintenances that each take a link take the bundle, if they share any moment" {
  (from_hour, to_hour) = each((3, 5), (1, 3), (2, 4), (0, 9))
  (damage, overlaps) = judged(work(1, 2, 4), [work(2, from_hour, to_hour)], spanning([1, 2]))
  expect damage.impact == :loses_service and overlaps == [2]
  expect damage.ports.size == 2 and damage.bundles.size == 1 and damage.sessions.size == 1
  expect damage.partly_affected_bundles.is_empty()
}

test "a maintenance that ends as another begins shares no moment with it" {
  (own, other) = (work(1, 2, 4), each(work(2, 4, 5), work(2, 1, 2)))
  (damage, overlaps) = judged(own, [other], spanning([1, 2]))
  expect some(damage) == impact.assess(own.gear, spanning([1, 2])) and overlaps.is_empty()
}

test "links that go down in turn are all listed, but their bundle and its session stay up" {
  (damage, overlaps) = judged(work(1, 2, 6), [work(2, 4, 5), work(3, 2, 4)], spanning([1, 2, 3]))
  expect damage.impact == :loses_redundancy and overlaps == [2, 3]
  expect damage.ports.size == 3 and damage.partly_affected_bundles.size == 1
  expect damage.bundles.is_empty() and damage.sessions.is_empty()
}

test "a maintenance of a member's route server overlaps too" {
  (damage, overlaps) = judged(work(1, 2, 4), [work(8, 2, 4), work(9, 3, 4)], spanning([1, 2]))
  expect damage.impact == :loses_redundancy and damage.sessions.size == 1 and overlaps == [9]
}

test "a member whom only the others affect isn't judged" {
  expect judge(work(3, 2, 4), [work(1, 2, 4), work(2, 2, 4)], spanning([1, 2])) is none
}
