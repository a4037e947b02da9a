// What taking some gear down does to one member. Nothing here reads the database.
import json { Json }
import sql { Row }

// The switches and line cards that a maintenance takes down.
pub data Gear { switch_ids: Set<Int>, line_card_ids: Set<Int> }

// Where a port or a route server is plugged in.
pub data Place is Row { switch_id: Int, line_card_id: Int }

// The ports that have a bundle's id are its links.
pub data Port is Row { id: Int, name: Text, place: Place, bundle_id: Int? }
pub data Bundle is Row { id: Int, name: Text }

// `port_id` is none if the session reaches the exchange over none of its member's own ports.
pub data Session is Row { id: Int, name: Text, route_server: Place, port_id: Int? }

// All that one member has at the exchange.
pub data Network {
  ports: List<Port> = [],
  bundles: List<Bundle> = [],
  sessions: List<Session> = [],
}

pub type Impact = loses_redundancy | loses_service
pub Impact is Json
pub Impact is Row

// A member's impact, and the parts of its network that are affected.
pub data Damage {
  impact: Impact,
  ports: List<Port>,
  bundles: List<Bundle>,
  partly_affected_bundles: List<Bundle>,
  sessions: List<Session>,
}

// ## The rules, as the claims state them

pub spec fn is_down(gear: Gear, place: Place) -> Bool {
  gear.switch_ids.has(place.switch_id) or gear.line_card_ids.has(place.line_card_id)
}

pub spec fn has_link_down(gear: Gear, ports: [Port], bundle_id: Int) -> Bool {
  any port in ports {
    port.bundle_id == some(bundle_id) and is_down(gear, port.place)
  }
}

pub spec fn has_link_up(gear: Gear, ports: [Port], bundle_id: Int) -> Bool {
  any port in ports {
    port.bundle_id == some(bundle_id) and not is_down(gear, port.place)
  }
}

// Whether what runs over this port stops, because no other link of a bundle takes it over.
spec fn is_cut_off(gear: Gear, ports: [Port], port: Port) -> Bool {
  is_down(gear, port.place) and not (port.bundle_id is some(id) and has_link_up(gear, ports, id))
}

pub spec fn is_session_down(gear: Gear, ports: [Port], session: Session) -> Bool {
  is_down(gear, session.route_server) or any port in ports {
    session.port_id == some(port.id) and is_cut_off(gear, ports, port)
  }
}

// ## The code

pub fn Gear.takes_down(self, place: Place) -> Bool {
  @line_card_ids.has(place.line_card_id) or @switch_ids.has(place.switch_id)
}

// The ids of the bundles that have a link down, and of those that have one up.
data Links { down: Set<Int>, up: Set<Int> }

fn links_of(gear: Gear, ports: [Port]) -> Links {
  claim every id: Int { result.down.has(id) == has_link_down(gear, ports, id) }
  claim every id: Int { result.up.has(id) == has_link_up(gear, ports, id) }

  var links = Links { down: Set(), up: Set() }
  for at, port in ports {
    invariant every id: Int { links.down.has(id) == has_link_down(gear, ports[..at], id) }
    invariant every id: Int { links.up.has(id) == has_link_up(gear, ports[..at], id) }

    bundle_id = port.bundle_id else continue
    if gear.takes_down(port.place) { links.down.add(bundle_id) } else { links.up.add(bundle_id) }
  }

  links
}

fn cut_off_port_ids(gear: Gear, ports: [Port], links: Links) -> Set<Int> {
  proved require every id: Int { links.up.has(id) == has_link_up(gear, ports, id) }
  claim every id: Int {
    result.has(id) == any port in ports { port.id == id and is_cut_off(gear, ports, port) }
  }

  var cut_off = Set<Int>()
  for at, port in ports {
    invariant every id: Int {
      cut_off.has(id) == any seen in ports[..at] { seen.id == id and is_cut_off(gear, ports, seen) }
    }

    is_carried = port.bundle_id is some(bundle_id) and links.up.has(bundle_id)
    if gear.takes_down(port.place) and not is_carried { cut_off.add(port.id) }
  }

  cut_off
}

fn affected_sessions(gear: Gear, network: Network, links: Links) -> List<Session> {
  proved require every id: Int { links.up.has(id) == has_link_up(gear, network.ports, id) }
  claim result == network.sessions.filter(session => is_session_down(gear, network.ports, session))

  cut_off = cut_off_port_ids(gear, network.ports, links)
  network.sessions.filter(
    session => gear.takes_down(session.route_server)
      or (session.port_id is some(id) and cut_off.has(id))
  )
}

// Returns none if nothing of the member's is affected.
pub fn assess(gear: Gear, network: Network) -> Damage? {
  // A member is warned exactly when one of its ports or sessions is affected.
  claim (result is not none)
    == ((any port in network.ports { is_down(gear, port.place) })
      or any session in network.sessions { is_session_down(gear, network.ports, session) })

  // It loses service exactly when all of them are.
  claim if result is some(damage) {
    (damage.impact is :loses_service)
      == ((every port in network.ports { is_down(gear, port.place) })
        and every session in network.sessions { is_session_down(gear, network.ports, session) })
  }

  // It's told of just the parts that are affected, and a bundle is one only if all its links are.
  claim if result is some(damage) {
    damage.ports == network.ports.filter(port => is_down(gear, port.place))
      and damage.sessions
        == network.sessions.filter(session => is_session_down(gear, network.ports, session))
      and damage.bundles == network.bundles.filter(
        bundle => has_link_down(gear, network.ports, bundle.id)
          and not has_link_up(gear, network.ports, bundle.id)
      )
      and damage.partly_affected_bundles == network.bundles.filter(
        bundle => has_link_down(gear, network.ports, bundle.id)
          and has_link_up(gear, network.ports, bundle.id)
      )
  }

  links = links_of(gear, network.ports)
  ports = network.ports.filter(port => gear.takes_down(port.place))
  sessions = affected_sessions(gear, network, links)
  if ports.is_empty() and sessions.is_empty() { return none }

  loses_all = ports.size == network.ports.size and sessions.size == network.sessions.size
  Damage {
    impact: if loses_all { :loses_service } else { :loses_redundancy },
    ports,
    bundles: network.bundles.filter(
      bundle => links.down.has(bundle.id) and not links.up.has(bundle.id)
    ),
    partly_affected_bundles: network.bundles.filter(
      bundle => links.down.has(bundle.id) and links.up.has(bundle.id)
    ),
    sessions,
  }
}

// ## The harm that must never happen

// A member who can still pass traffic isn't alarmed, whatever happens to its sessions.
pub proof fn a_working_port_keeps_service(gear: Gear, network: Network, port: Port) {
  require network.ports.has(port), not is_down(gear, port.place)
  claim if assess(gear, network) is some(damage) { damage.impact is :loses_redundancy }
}

// A member who goes dark isn't reassured, however its ports are bundled and wherever the route
// servers are.
pub proof fn going_dark_is_a_loss_of_service(gear: Gear, network: Network) {
  require network.ports.size > 0, every port in network.ports { is_down(gear, port.place) }
  require every session in network.sessions {
    any port in network.ports { session.port_id == some(port.id) }
  }

  claim assess(gear, network) is some(damage) and damage.impact is :loses_service
}
