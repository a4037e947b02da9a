// Members' ports, and the bundles that join them into one link.
import error
import json { Json }
import sql { Row }
import server/db { Page, Tx }
import server/http { Created }
import server/row
import server/row_ids { Id }
import server/tables
import server/verbs { Verbs }
import ./access { Operator }
import ./fields { Name, Paging }
import ./gear
import ./members

pub fn add_routes(edit router: http.Router<Text>) {
  router.query("GET /members/:member_id/bundles", list_bundles)
  router.change("POST /members/:member_id/bundles", add_bundle)
  router.change("DELETE /bundles/:id", delete_bundle)

  router.query("GET /members/:member_id/ports", list_ports)
  router.change("POST /members/:member_id/ports", add_port)
  router.change("PUT /ports/:id", replace_port)
  router.change("DELETE /ports/:id", delete_port)
}

// ## Bundles

// Its links are the ports that have its id, on any switches.
pub data Bundle is Json, Row { id: Id<Bundle>, member_id: Int, name: Text }

pub Bundle is tables.Shared {
  name = "bundle"
  fixed = ["member_id"]
}

pub Bundle is row_ids.Table {
  Key = Int
  fn column() -> row_ids.Column { Bundle.whole().ids_in("id") }
}

data BundleInput is Json { name: Name }

fn list_bundles(_: Operator, edit tx: Tx, member_id: Int, paging: Paging) -> Page<Bundle> {
  members.check_exists(edit tx, member_id)
  tx.page<Bundle>(Bundle.rows().where("member_id = {member_id}"), "id", paging.page())
}

fn add_bundle(_: Operator, edit tx: Tx, member_id: Int, input: BundleInput) -> Created<Bundle> {
  members.check_exists(edit tx, member_id)
  Created(
    row.required(
      tx.execute_one<Bundle>(
        "insert into {Bundle.rows()} (member_id, name) values ({member_id}, {input.name}) returning *"
      )
    )
  )
}

// A foreign key refuses this while the bundle has links.
fn delete_bundle(_: Operator, edit tx: Tx, id: Int) {
  tx.must_change("delete from {Bundle.rows()} where id = {id}")
}

// ## Ports

pub data Port is Json, Row {
  id: Int,
  member_id: Int,
  line_card_id: Int,
  number: Int,
  speed_mbps: Int,
  bundle_id: Int?,
}

pub Port is tables.Shared {
  name = "port"
  fixed = ["member_id"]
}

type Speed = Int where it >= 1

data PortInput is Json { line_card_id: Int, number: u32, speed_mbps: Speed, bundle_id: Int? }

fn PortInput.check(self, edit tx: Tx, member_id: Int) {
  gear.check_line_card(edit tx, @line_card_id)
  if @bundle_id is some(bundle_id) {
    bundle = tx.find<Bundle>(Bundle.rows().where("member_id = {member_id}"), bundle_id)
    _ = error.check_field("bundle_id", bundle, "isn't one of this member's bundles")
  }
}

fn list_ports(_: Operator, edit tx: Tx, member_id: Int, paging: Paging) -> Page<Port> {
  members.check_exists(edit tx, member_id)
  tx.page<Port>(Port.rows().where("member_id = {member_id}"), "id", paging.page())
}

fn add_port(_: Operator, edit tx: Tx, member_id: Int, input: PortInput) -> Created<Port> {
  members.check_exists(edit tx, member_id)
  input.check(edit tx, member_id)
  Created(row.required(tx.execute_one<Port>("""
    insert into {Port.rows()} (member_id, line_card_id, number, speed_mbps, bundle_id)
    values ({member_id}, {input.line_card_id}, {input.number}, {input.speed_mbps}, {input.bundle_id})
    returning *
    """)))
}

fn replace_port(_: Operator, edit tx: Tx, id: Int, input: PortInput) -> Port {
  port = error.found(tx.find<Port>(Port.rows(), id))
  input.check(edit tx, port.member_id)
  row.required(tx.execute_one<Port>("""
    update {Port.rows()}
    set line_card_id = {input.line_card_id}, number = {input.number},
      speed_mbps = {input.speed_mbps}, bundle_id = {input.bundle_id}
    where id = {id} returning *
    """))
}

fn delete_port(_: Operator, edit tx: Tx, id: Int) {
  tx.must_change("delete from {Port.rows()} where id = {id}")
}
