// Who a maintenance's notices are for: the members who pass its filter and are affected.
import filters
import json { Json }
import sql { Row }
import server/db { Tx }
import server/http
import server/tables { Shared }
import server/verbs { Verbs }
import ./access { Operator }
import ./impact { Damage, Impact, Network }
import ./maintenances { Maintenance }
import ./member_query
import ./members { Member }
import ./ports

pub fn add_routes(edit router: http.Router<Text>) {
  router.query("GET /maintenances/:id/audience", show_audience)
}

pub data Affected { member: Member, damage: Damage }

// How many members' networks are in memory at once.
const batch_size = 500

// The audience as the records now stand, in order of id. With `only_id`, no other member is
// considered.
//
// The filter only picks members. Each is then judged on all that it has, including the ports that
// the filter didn't match.
pub fn of(edit tx: Tx, maintenance: Maintenance, only_id: Int? = none) -> List<Affected> {
  gear = impact.Gear {
    switch_ids: Set.of(maintenance.switch_ids),
    line_card_ids: Set.of(maintenance.line_card_ids),
  }

  query = member_query.matching(filters.parse(maintenance.filter_expression), only_id)
  chosen = tx.all<Member>(query.select<Member>())

  var affected = List<Affected>()
  for batch in chosen.chunks(batch_size) {
    networks = networks_of(edit tx, batch.map(member => member.id.value))
    for member in batch {
      network = networks.get(member.id.value) else continue
      if impact.assess(gear, network) is some(damage) { affected.push(Affected { member, damage }) }
    }
  }

  affected
}

data PortRow is Row { member_id: Int, port: impact.Port }
data BundleRow is Row { member_id: Int, bundle: impact.Bundle }
data SessionRow is Row { member_id: Int, session: impact.Session }

// A member who has nothing at the exchange is left out.
fn networks_of(edit tx: Tx, member_ids: [Int]) -> Map<Int, Network> {
  port_rows = tx.all<PortRow>("""
    select member_id, id, switch || ' ' || slot || '/' || number as name,
      switch_id, line_card_id, bundle_id
    from {member_query.located_ports()} where member_id = any({member_ids}) order by id
    """)
  bundle_rows = tx.all<BundleRow>(
    "select * from {ports.Bundle.rows()} where member_id = any({member_ids}) order by id"
  )
  session_rows = tx.all<SessionRow>("""
    select member_id, id, address || ' to ' || route_server as name,
      switch_id, line_card_id, port_id
    from {member_query.located_sessions()} where member_id = any({member_ids}) order by id
    """)

  var networks = Map<Int, Network>()
  for row in port_rows {
    networks.get_or_insert(row.member_id, Network {}).ports.push(row.port)
  }

  for row in bundle_rows {
    networks.get_or_insert(row.member_id, Network {}).bundles.push(row.bundle)
  }

  for row in session_rows {
    networks.get_or_insert(row.member_id, Network {}).sessions.push(row.session)
  }

  networks
}

// ## The list for operators

data Listing is Json { loses_service: List<Entry>, loses_redundancy: List<Entry> }

// The lists name only the parts that are affected.
data Entry is Json {
  member: Member,
  ports: List<Text>,
  bundles: List<Text>,
  partly_affected_bundles: List<Text>,
  sessions: List<Text>,
}

fn show_audience(_: Operator, edit tx: Tx, id: Int) -> Listing {
  maintenance = maintenances.find(edit tx, id)
  affected = of(edit tx, maintenance)
  Listing {
    loses_service: entries_with(affected, :loses_service),
    loses_redundancy: entries_with(affected, :loses_redundancy),
  }
}

fn entries_with(affected: [Affected], wanted: Impact) -> List<Entry> {
  affected.filter(one => one.damage.impact == wanted).map(one => Entry {
    member: one.member,
    ports: one.damage.ports.map(port => port.name),
    bundles: one.damage.bundles.map(bundle => bundle.name),
    partly_affected_bundles: one.damage.partly_affected_bundles.map(bundle => bundle.name),
    sessions: one.damage.sessions.map(session => session.name),
  })
}
