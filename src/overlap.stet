// What a maintenance does to one member, given the others that are under way with it. Nothing here
// reads the database.
import sql { Row }
import ./impact { Damage, Gear, Network, Place }

pub data Window is Row { starts_at: Moment, ends_at: Moment }

// When a maintenance takes which gear down.
pub data Work { id: Int, window: Window, gear: Gear }

// Another maintenance that affects the member at the same time.
pub data Overlap { id: Int, window: Window }

// `damage` covers every moment of the maintenance.
pub data Judgment { damage: Damage, overlaps: List<Overlap> }

fn Window.includes(self, moment: Moment) -> Bool { @starts_at <= moment < @ends_at }

fn Window.meets(self, other: Window) -> Bool {
  max(@starts_at, other.starts_at) < min(@ends_at, other.ends_at)
}

// Returns none unless `own` would affect the member by itself. `others` are those that count.
pub fn judge(own: Work, others: [Work], network: Network) -> Judgment? {
  alone = try impact.assess(own.gear, network)
  places =
    network.ports.map(port => port.place) + network.sessions.map(session => session.route_server)
  overlaps = others.filter_map(other => {
    if not other.window.meets(own.window) { return none }
    if not places.any(place => other.gear.takes_down(place)) { return none }
    Overlap { id: other.id, window: other.window }
  })

  if overlaps.is_empty() { return Judgment { damage: alone, overlaps } }

  // Gear only goes down when a maintenance begins, so things are at their worst just then.
  moments = [own.window.starts_at]
    + overlaps.map(other => max(other.window.starts_at, own.window.starts_at))
  Judgment { damage: worst_of(outages_at(moments, own, others, places), network), overlaps }
}

// The windows in which a switch or a line card is down.
data Downtime { id: Int, windows: List<Window> }

fn downtimes(
  ids: [Int],
  own: Work,
  others: [Work],
  names: pure fn(Gear, Int) -> Bool,
) -> List<Downtime> {
  Set.of(ids).map(id => Downtime {
    id,
    windows: if names(own.gear, id) {
      [own.window]
    } else {
      others.filter_map(other => if names(other.gear, id) { other.window } else { none })
    },
  })
}

fn ids_down(downtimes: [Downtime], moment: Moment) -> List<Int> {
  downtimes.filter_map(one => if one.windows.any(window => window.includes(moment)) {
    one.id
  } else {
    none
  })
}

// The gear that's down at each of these moments of `own`, without repeats. It's only the gear at
// `places`, so that it stays quick however much the maintenances name.
fn outages_at(moments: [Moment], own: Work, others: [Work], places: [Place]) -> List<Gear> {
  switch_ids = places.map(place => place.switch_id)
  card_ids = places.map(place => place.line_card_id)
  switches = downtimes(switch_ids, own, others, (gear, id) => gear.switch_ids.has(id))
  cards = downtimes(card_ids, own, others, (gear, id) => gear.line_card_ids.has(id))
  Set.of(moments.map(moment => (ids_down(switches, moment), ids_down(cards, moment))))
    .map(down => Gear { switch_ids: Set.of(down.0), line_card_ids: Set.of(down.1) })
}

// What's affected in any of the outages, each taken by itself.
fn worst_of(outages: [Gear], network: Network) -> Damage {
  damages = outages.filter_map(gear => impact.assess(gear, network))
  ports = Set.of(damages.flat_map(damage => damage.ports))
  bundles = Set.of(damages.flat_map(damage => damage.bundles))
  partly_affected = Set.of(damages.flat_map(damage => damage.partly_affected_bundles))
  sessions = Set.of(damages.flat_map(damage => damage.sessions))
  loses_all = damages.any(damage => damage.impact is :loses_service)
  Damage {
    impact: if loses_all { :loses_service } else { :loses_redundancy },
    ports: network.ports.filter(port => ports.has(port)),
    bundles: network.bundles.filter(bundle => bundles.has(bundle)),
    partly_affected_bundles: network.bundles.filter(
      bundle => partly_affected.has(bundle) and not bundles.has(bundle)
    ),
    sessions: network.sessions.filter(session => sessions.has(session)),
  }
}
