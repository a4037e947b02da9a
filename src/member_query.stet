// The fields and relations that an audience filter may use, and the SQL that it becomes.
import filters { Filter }
import sql { Row }
import server/db { Tx }
import server/db_query { column, relation }
import server/tables { Shared }
import ./cities
import ./gear { LineCard, RouteServer, Switch }
import ./members { Member }
import ./ports { Bundle, Port }
import ./sessions { Session }

// The members who pass the filter, in order of id. Fails with a 400 that says what's wrong with it.
// With `only_id`, no other member is considered.
pub fn matching(filter: Filter, only_id: Int? = none) -> db_query.Query {
  db_query.build("members", cities.trim_whole_names(filter), [], name => table_for(name, only_id))
}

// Runs a filter's text.
pub fn picked(edit tx: Tx, expression: Str, only_id: Int?) -> List<Member> {
  claim if succeeds {
    last filters.parse(expression) returned filter
      and last matching(filter, only_id) returned query
      and last db_query.Query.select<Member>(query) returned statement
      and last Tx.all<Member>(_, statement) returned result
  }

  tx.all<Member>(matching(filters.parse(expression), only_id).select<Member>())
}

pub data LocatedPort is Row {
  id: Int,
  member_id: Int,
  bundle_id: Int?,
  speed_mbps: Int,
  number: Int,
  line_card_id: Int,
  slot: Int,
  switch_id: Int,
  switch: Text,
  city: Text,
  city_match: Text,
}

pub fn located_ports() -> sql.Rows<LocatedPort> {
  """
    select port.id, port.member_id, port.bundle_id, port.speed_mbps, port.number,
      port.line_card_id, line_card.slot, line_card.switch_id,
      switch.name as switch, switch.city, switch.city_match
    from {Port.rows()}
      join {LineCard.rows()} on line_card.id = port.line_card_id
      join {Switch.rows()} on switch.id = line_card.switch_id
    """
}

// `switch_id` and `line_card_id` are the route server's.
pub data LocatedSession is Row {
  id: Int,
  member_id: Int,
  port_id: Int?,
  address: Text,
  route_server: Text,
  switch_id: Int,
  line_card_id: Int,
}

pub fn located_sessions() -> sql.Rows<LocatedSession> {
  """
    select session.id, session.member_id, session.port_id, session.address,
      route_server.name as route_server, line_card.switch_id, route_server.line_card_id
    from {Session.rows()}
      join {RouteServer.rows()} on route_server.id = session.route_server_id
      join {LineCard.rows()} on line_card.id = route_server.line_card_id
    """
}

// Saved filters use these names, so renaming or dropping one breaks them.
fn table_for(name: Str, only_id: Int?) -> db_query.Table {
  from constants

  match name {
    "members" => db_query.table(
      Member.rows().read_only(),
      fields: [
        column("id", :int),
        column("name", :text),
        column("asn", :int),
        column("email", :text),
      ],
      // As a rule, this doesn't count toward the limits on a filter's size.
      rule: if only_id is some(id) {
        filters.compare("id", :equal, :int(id))
      } else {
        filters.everything()
      },
      relations: [
        relation("ports", "id", "ports", "member_id"),
        relation("bundles", "id", "bundles", "member_id"),
        relation("sessions", "id", "sessions", "member_id"),
      ],
    )
    "ports" => db_query.table(
      located_ports(),
      fields: [
        column("id", :int),
        column("member_id", :int),
        column("bundle_id", :int),
        column("speed_mbps", :int),
        column("number", :int),
        column("slot", :int),
        column("switch", :text),
        column<LocatedPort>("city", :text)
          .compared_by(column("city_match", :text), cities.fold_filter_value),
      ],
      rule: filters.everything(),
    )
    "bundles" => db_query.table(
      Bundle.rows().read_only(),
      fields: [column("id", :int), column("member_id", :int), column("name", :text)],
      rule: filters.everything(),
      relations: [relation("ports", "id", "ports", "bundle_id")],
    )
    "sessions" => db_query.table(
      located_sessions(),
      fields: [column("id", :int), column("member_id", :int), column("route_server", :text)],
      rule: filters.everything(),
    )
    else => panic("a relation leads to a table that isn't described")
  }
}
