// What a maintenance does to one member, given the others that are under way with it. Nothing here
// reads the database.
part proofs/overlap

import sql { Row }
import ./impact {
  Bundle, Damage, Gear, Network, Place, Port, Session, has_link_down, has_link_up, is_down,
  is_session_down,
}

pub data Window is Row { starts_at: Moment, ends_at: Moment } where starts_at < ends_at

// When a maintenance takes which gear down.
pub data Work { id: Int, window: Window, gear: Gear }

// Another maintenance that affects the member at the same time.
pub data Overlap { id: Int, window: Window }

// `damage` covers every moment of the maintenance.
pub data Judgment { damage: Damage, overlaps: List<Overlap> }

// ## The rules, as the claims state them

spec fn is_during(window: Window, moment: Moment) -> Bool {
  window.starts_at <= moment and moment < window.ends_at
}

// Whether the place is down at this moment of `own`.
spec fn is_down_at(own: Work, others: [Work], moment: Moment, place: Place) -> Bool {
  is_down(own.gear, place) or any other in others {
    is_during(other.window, moment) and is_down(other.gear, place)
  }
}

// Whether all of the member's ports and sessions are down at this moment of `own`. With every port
// down, no other link can carry a session that runs over one of them.
spec fn is_dark_at(own: Work, others: [Work], moment: Moment, network: Network) -> Bool {
  (every port in network.ports { is_down_at(own, others, moment, port.place) })
    and every session in network.sessions {
      is_down_at(own, others, moment, session.route_server)
        or any port in network.ports { session.port_id == some(port.id) }
    }
}

spec fn is_bundle_down_at(
  own: Work,
  others: [Work],
  moment: Moment,
  ports: [Port],
  bundle_id: Int,
) -> Bool {
  (any port in ports { port.bundle_id == some(bundle_id) }) and every port in ports {
    if port.bundle_id == some(bundle_id) { is_down_at(own, others, moment, port.place) }
  }
}

// ## The code

fn Window.includes(self, moment: Moment) -> Bool { @starts_at <= moment < @ends_at }

fn Window.meets(self, other: Window) -> Bool {
  max(@starts_at, other.starts_at) < min(@ends_at, other.ends_at)
}

// Returns none unless `own` would affect the member by itself. `others` are those that count.
pub fn judge(own: Work, others: [Work], network: Network) -> Judgment? {
  claim (result is none) == (impact.assess(own.gear, network) is none)

  // It loses service exactly when it goes dark at some moment.
  claim if result is some(judgment) {
    (judgment.damage.impact is :loses_service) == any moment: Moment {
      is_during(own.window, moment) and is_dark_at(own, others, moment, network)
    }
  }

  // A bundle is affected exactly when all of its links are down at one moment.
  claim if result is some(judgment) {
    every bundle in network.bundles {
      judgment.damage.bundles.has(bundle) == any moment: Moment {
        is_during(own.window, moment)
          and is_bundle_down_at(own, others, moment, network.ports, bundle.id)
      }
    }
  }

  alone = try impact.assess(own.gear, network)
  places = places_of(network)
  overlaps = overlaps_at(places, own, others)
  if overlaps.is_empty() {
    proof worst_shows_all([own.gear], own, others, places, network)
    return Judgment { damage: alone, overlaps }
  }

  moments = beginnings(own, overlaps)
  outages = outages_at(moments, own, others, places)
  proof beginnings_are_the_worst(own, others, overlaps, places, moments, outages)
  proof worst_shows_all(outages, own, others, places, network)
  Judgment { damage: worst_of(outages, network), overlaps }
}

// Where the member's ports and route servers are plugged in.
fn places_of(network: Network) -> List<Place> {
  claim has_all_places(result, network)

  network.ports.map(port => port.place) + network.sessions.map(session => session.route_server)
}

fn overlaps_at(places: [Place], own: Work, others: [Work]) -> List<Overlap> {
  claim has_all_overlaps(result, own, others, places)

  others.filter_map(other => {
    if not other.window.meets(own.window) { return none }
    if not places.any(place => other.gear.takes_down(place)) { return none }
    Overlap { id: other.id, window: other.window }
  })
}

// Gear only goes down when a maintenance begins, so these are the moments of `own` to look at.
fn beginnings(own: Work, overlaps: [Overlap]) -> List<Moment> {
  proved require every other in overlaps { other.window.meets(own.window) }
  claim has_all_beginnings(result, own, overlaps)

  [own.window.starts_at] + overlaps.map(other => max(other.window.starts_at, own.window.starts_at))
}

// ## What's down at a moment

type Piece = switch(Int) | line_card(Int)

// When a piece of gear is down.
data Downtime { piece: Piece, windows: List<Window> }

fn names(gear: Gear, piece: Piece) -> Bool {
  match piece {
    :switch(id) => gear.switch_ids.has(id)
    :line_card(id) => gear.line_card_ids.has(id)
  }
}

fn gear_of(pieces: [Piece]) -> Gear {
  claim every piece: Piece { names(result, piece) == pieces.has(piece) }

  var gear = Gear { switch_ids: Set(), line_card_ids: Set() }
  for piece in pieces {
    match piece {
      :switch(id) => gear.switch_ids.add(id)
      :line_card(id) => gear.line_card_ids.add(id)
    }
  }

  gear
}

fn downtime_of(piece: Piece, own: Work, others: [Work]) -> Downtime {
  claim result.piece == piece and is_right(result, own, others)

  if names(own.gear, piece) { return Downtime { piece, windows: [own.window] } }
  windows = others.filter_map(other => if names(other.gear, piece) { other.window } else { none })
  Downtime { piece, windows }
}

fn downtimes_at(places: [Place], own: Work, others: [Work]) -> List<Downtime> {
  claim has_all_downtimes(result, own, others, places)

  switches = places.map(place => Piece.switch(place.switch_id))
  pieces = Set.of(switches + places.map(place => Piece.line_card(place.line_card_id))).keys()
  prove every place in places {
    pieces.has(:switch(place.switch_id)) and pieces.has(:line_card(place.line_card_id))
  }

  pieces.map(piece => downtime_of(piece, own, others))
}

fn pieces_down(downtimes: [Downtime], moment: Moment) -> List<Piece> {
  claim every piece: Piece {
    result.has(piece) == any one in downtimes {
      one.piece == piece and any window in one.windows { is_during(window, moment) }
    }
  }

  downtimes.filter_map(one => {
    if one.windows.any(window => window.includes(moment)) { one.piece } else { none }
  })
}

// The gear that's down at each of these moments of `own`, without repeats. It's only the gear at
// `places`, so that it stays quick however much the maintenances name.
fn outages_at(moments: [Moment], own: Work, others: [Work], places: [Place]) -> List<Gear> {
  proved require every moment in moments { is_during(own.window, moment) }
  claim are_outages_at(result, moments, own, others, places)

  downtimes = downtimes_at(places, own, others)
  var outages = List<Gear>(), seen = Set<List<Piece>>()
  for at, moment in moments {
    invariant are_outages_at(outages, moments[..at], own, others, places)
    invariant every pieces: List<Piece> {
      if seen.has(pieces) {
        any gear in outages { names_just(gear, pieces) }
      }
    }

    down = pieces_down(downtimes, moment)
    prove are_pieces_at(down, own, others, moment, places)
    if seen.has(down) { continue }
    gear = gear_of(down)
    prove names_just(gear, down)
    prove is_gear_at(gear, own, others, moment, places)
    outages.push(gear)
    seen.add(down)
  }

  outages
}

// What's affected in any of the outages, each taken by itself.
fn worst_of(outages: [Gear], network: Network) -> Damage {
  claim if network.ports.size + network.sessions.size > 0 {
    (result.impact is :loses_service) == any gear in outages { is_dark(gear, network) }
  }

  claim every bundle in network.bundles {
    result.bundles.has(bundle)
      == any gear in outages { is_bundle_down(gear, network.ports, bundle.id) }
  }

  var loses_all = false, ports = Set<Port>(), sessions = Set<Session>()
  var bundles = Set<Bundle>(), partly_affected = Set<Bundle>()
  for at, gear in outages {
    invariant if network.ports.size + network.sessions.size > 0 {
      loses_all == any seen in outages[..at] { is_dark(seen, network) }
    }

    invariant every bundle in network.bundles {
      bundles.has(bundle)
        == any seen in outages[..at] { is_bundle_down(seen, network.ports, bundle.id) }
    }

    damage = impact.assess(gear, network) else continue
    if damage.impact is :loses_service { loses_all = true }
    ports.extend(damage.ports)
    sessions.extend(damage.sessions)
    bundles.extend(damage.bundles)
    partly_affected.extend(damage.partly_affected_bundles)
  }

  Damage {
    impact: if loses_all { :loses_service } else { :loses_redundancy },
    ports: network.ports.filter(port => ports.has(port)),
    bundles: network.bundles.filter(bundle => bundles.has(bundle)),
    partly_affected_bundles: network.bundles.filter(
      bundle => partly_affected.has(bundle) and not bundles.has(bundle)
    ),
    sessions: network.sessions.filter(session => sessions.has(session)),
  }
}

// ## The harm that must never happen

// A member with a port that no maintenance touches isn't alarmed, however many overlap.
pub proof fn an_untouched_port_keeps_service(
  own: Work,
  others: [Work],
  network: Network,
  port: Port,
) {
  require network.ports.has(port), not is_down(own.gear, port.place)
  require every other in others { not is_down(other.gear, port.place) }
  claim if judge(own, others, network) is some(judgment) {
    judgment.damage.impact is :loses_redundancy
  }
}

// A member who goes dark because two maintenances share out its ports isn't reassured, however
// briefly they overlap and whatever else is planned.
pub proof fn going_dark_between_two_is_a_loss_of_service(
  own: Work,
  other: Work,
  others: [Work],
  network: Network,
) {
  require others.has(other)
  require other.window.starts_at < own.window.ends_at, own.window.starts_at < other.window.ends_at
  require any port in network.ports { is_down(own.gear, port.place) }
  require every port in network.ports {
    is_down(own.gear, port.place) or is_down(other.gear, port.place)
  }

  require every session in network.sessions {
    any port in network.ports { session.port_id == some(port.id) }
  }

  claim judge(own, others, network) is some(judgment) and judgment.damage.impact is :loses_service

  spec moment = max(own.window.starts_at, other.window.starts_at)
  prove is_during(own.window, moment) and is_dark_at(own, others, moment, network)
}
