// Who a maintenance's notices are for: the members who pass its filter and are affected.
import json { Json }
import sql { Row }
import server/db { Tx }
import server/http
import server/tables { Shared }
import server/verbs { Verbs }
import ./access { Operator }
import ./impact { Damage, Impact, Network }
import ./maintenances { Maintenance }
import ./member_query
import ./members { Member }
import ./overlap { Overlap, Work }
import ./ports

pub fn add_routes(edit router: http.Router<Text>) {
  router.query("GET /maintenances/:id/audience", show_audience)
}

pub data Affected { member: Member, damage: Damage, overlaps: List<Overlap> }

// How many members' networks are in memory at once.
pub const batch_size = 500

// Each overlap makes a member slower to judge, and a request may only compute for so long between
// two reads of the database.
pub fn batch_size_with(others: [Work]) -> Int { batch_size.ceil_div(1 + others.size / 100) }

// The audience as the records now stand, in order of id. With `only_id`, no other member is
// considered.
//
// The filter only picks members. Each is then judged on all that it has, including the ports that
// the filter didn't match.
pub fn of(edit tx: Tx, maintenance: Maintenance, only_id: Int? = none) -> List<Affected> {
  claim if succeeds and maintenance.cancelled { result.is_empty() }

  // Nobody is in it who wasn't picked by this maintenance's filter.
  claim before member_query.picked(_, expression, id) {
    expression == maintenance.filter_expression and id == only_id
  }

  claim if succeeds and not maintenance.cancelled {
    last member_query.picked returned chosen and every one in result { chosen.has(one.member) }
  }

  // Everyone who was picked is judged, against this maintenance and the others that overlap it.
  claim before affected_among(_, work, with_it, _) {
    work.id == maintenance.id.value
      and work.window.starts_at == maintenance.starts_at
      and work.window.ends_at == maintenance.ends_at
      and work.gear.switch_ids == Set.of(maintenance.switch_ids)
      and work.gear.line_card_ids == Set.of(maintenance.line_card_ids)
      and last maintenances.overlapping(_, work) returned with_it
  }

  claim if succeeds and not maintenance.cancelled {
    last member_query.picked returned chosen and every member in chosen { was_judged(member) }
  }

  // It's just those who were found to be affected.
  claim if succeeds {
    every one: Affected { result.has(one) == was_found(one) }
  }

  if maintenance.cancelled { return [] }

  own = maintenance.work()
  others = maintenances.overlapping(edit tx, own)
  chosen = member_query.picked(edit tx, maintenance.filter_expression, only_id)
  var affected = List<Affected>()
  for batch in chosen.chunks(batch_size_with(others)) {
    invariant every member in chosen {
      was_judged(member) or any left in _rest.remaining() { left.has(member) }
    }

    affected.append(affected_among(edit tx, own, others, batch))
  }

  affected
}

spec fn was_judged(member: Member) -> Bool {
  any affected_among(_, _, _, batch) returned _ { batch.has(member) }
}

spec fn was_found(one: Affected) -> Bool {
  any affected_among returned found { found.has(one) }
}

fn affected_among(edit tx: Tx, own: Work, others: [Work], batch: [Member]) -> List<Affected> {
  claim if succeeds {
    every one in result { batch.has(one.member) }
  }

  // Each is judged on its own network.
  claim if succeeds {
    last networks_of(_, ids) returned networks
      and (every member in batch { ids.has(member.id.value) })
      and every one: Affected {
        result.has(one)
          == (batch.has(one.member)
            and networks.get(one.member.id.value) is some(network)
            and overlap.judge(own, others, network) is some(judgment)
            and judgment.damage == one.damage
            and judgment.overlaps == one.overlaps)
      }
  }

  networks = networks_of(edit tx, batch.map(member => member.id.value))
  batch.filter_map(member => {
    judgment = try overlap.judge(own, others, try networks.get(member.id.value))
    Affected { member, damage: judgment.damage, overlaps: judgment.overlaps }
  })
}

data PortRow is Row { member_id: Int, port: impact.Port }
data BundleRow is Row { member_id: Int, bundle: impact.Bundle }
data SessionRow is Row { member_id: Int, session: impact.Session }

// A member who has nothing at the exchange is left out.
pub fn networks_of(edit tx: Tx, member_ids: [Int]) -> Map<Int, Network> {
  port_rows = tx.all<PortRow>("""
    select member_id, id, switch || ' ' || slot || '/' || number as name,
      switch_id, line_card_id, bundle_id
    from {member_query.located_ports()} where member_id = any({member_ids}) order by id
    """)
  bundle_rows = tx.all<BundleRow>(
    "select * from {ports.Bundle.rows()} where member_id = any({member_ids}) order by id"
  )
  session_rows = tx.all<SessionRow>("""
    select member_id, id, address || ' to ' || route_server as name,
      switch_id, line_card_id, port_id
    from {member_query.located_sessions()} where member_id = any({member_ids}) order by id
    """)

  by_member(port_rows, bundle_rows, session_rows)
}

// Whether each member's network has all of its own rows, and none of another's.
spec fn holds_just(
  networks: Map<Int, Network>,
  port_rows: [PortRow],
  bundle_rows: [BundleRow],
  session_rows: [SessionRow],
) -> Bool {
  every id: Int {
    network = networks.get(id) else Network {}
    network.ports == port_rows.filter(row => row.member_id == id).map(row => row.port)
      and network.bundles == bundle_rows.filter(row => row.member_id == id).map(row => row.bundle)
      and network.sessions
        == session_rows.filter(row => row.member_id == id).map(row => row.session)
  }
}

fn by_member(
  port_rows: [PortRow],
  bundle_rows: [BundleRow],
  session_rows: [SessionRow],
) -> Map<Int, Network> {
  claim holds_just(result, port_rows, bundle_rows, session_rows)

  var networks = Map<Int, Network>()
  for at, row in port_rows {
    invariant holds_just(networks, port_rows[..at], [], [])

    networks.get_or_insert(row.member_id, Network {}).ports.push(row.port)
  }

  for at, row in bundle_rows {
    invariant holds_just(networks, port_rows, bundle_rows[..at], [])

    networks.get_or_insert(row.member_id, Network {}).bundles.push(row.bundle)
  }

  for at, row in session_rows {
    invariant holds_just(networks, port_rows, bundle_rows, session_rows[..at])

    networks.get_or_insert(row.member_id, Network {}).sessions.push(row.session)
  }

  networks
}

// ## The list for operators

data Listing is Json { loses_service: List<Entry>, loses_redundancy: List<Entry> }

// The lists name only the parts that are affected.
data Entry is Json {
  member: Member,
  ports: List<Text>,
  bundles: List<Text>,
  partly_affected_bundles: List<Text>,
  sessions: List<Text>,
  overlaps: List<Int>,
}

fn show_audience(_: Operator, edit tx: Tx, id: Int) -> Listing {
  maintenance = maintenances.find(edit tx, id)
  affected = of(edit tx, maintenance)
  Listing {
    loses_service: entries_with(affected, :loses_service),
    loses_redundancy: entries_with(affected, :loses_redundancy),
  }
}

fn entries_with(affected: [Affected], wanted: Impact) -> List<Entry> {
  affected.filter(one => one.damage.impact == wanted).map(one => Entry {
    member: one.member,
    ports: one.damage.ports.map(port => port.name),
    bundles: one.damage.bundles.map(bundle => bundle.name),
    partly_affected_bundles: one.damage.partly_affected_bundles.map(bundle => bundle.name),
    sessions: one.damage.sessions.map(session => session.name),
    overlaps: one.overlaps.map(other => other.id),
  })
}
