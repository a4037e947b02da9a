// Members' BGP sessions with the route servers.
import addr { Addr }
import error
import json { Json }
import sql { Row }
import server/db { Page, Tx }
import server/http { Created }
import server/row
import server/row_ids { Id }
import server/tables
import server/verbs { Verbs }
import ./access { Operator }
import ./fields { Paging }
import ./gear { RouteServer }
import ./members
import ./ports { Port }

pub fn add_routes(edit router: http.Router<Text>) {
  router.query("GET /members/:member_id/sessions", list_sessions)
  router.change("POST /members/:member_id/sessions", add_session)
  router.change("DELETE /sessions/:id", delete_session)
}

// `address` is the member's end. The session runs over the port `port_id`, or over that port's
// bundle while it's in one. With no port, it reaches the exchange some other way.
pub data Session is Row {
  id: Id<Session>,
  member_id: Int,
  route_server_id: Int,
  address: Addr,
  port_id: Int?,
}

pub Session is Json { writes_null = true }

pub Session is tables.Shared {
  name = "session"
  fixed = ["member_id"]
}

pub Session is row_ids.Table {
  Key = Int
  fn column() -> row_ids.Column { Session.whole().ids_in("id") }
}

// `port_id` may be null but not left out. A session with no port survives the loss of all of its
// member's ports, so a forgotten field would reassure a member who is about to go dark.
data SessionInput is Json { route_server_id: Int, address: Addr, port_id: Int?? }

fn list_sessions(_: Operator, edit tx: Tx, member_id: Int, paging: Paging) -> Page<Session> {
  members.check_exists(edit tx, member_id)
  tx.page<Session>(Session.rows().where("member_id = {member_id}"), "id", paging.page())
}

fn add_session(_: Operator, edit tx: Tx, member_id: Int, input: SessionInput) -> Created<Session> {
  members.check_exists(edit tx, member_id)
  server = tx.find<RouteServer>(RouteServer.rows(), input.route_server_id)
  _ = error.check_field("route_server_id", server, "isn't a route server")

  port_id = error.check_field("port_id", input.port_id, "is needed, though it may be null")
  if port_id is some(id) {
    port = tx.find<Port>(Port.rows().where("member_id = {member_id}"), id)
    _ = error.check_field("port_id", port, "isn't one of this member's ports")
  }

  Created(row.required(tx.execute_one<Session>("""
    insert into {Session.rows()} (member_id, route_server_id, address, port_id)
    values ({member_id}, {input.route_server_id}, {input.address}, {port_id}) returning *
    """)))
}

fn delete_session(_: Operator, edit tx: Tx, id: Int) {
  tx.must_change("delete from {Session.rows()} where id = {id}")
}
