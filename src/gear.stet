// The exchange's own equipment. Foreign keys refuse to delete any that has something plugged in.
import error
import json { Json }
import sql { Row }
import server/db { Page, Tx }
import server/http { Created }
import server/row
import server/row_ids { Id }
import server/tables
import server/verbs { Verbs }
import ./access { Operator }
import ./cities
import ./fields { Name, Paging }
import ./maintenances
import ./renames

pub fn add_routes(edit router: http.Router<Text>) {
  router.read("GET /switches", list_switches)
  router.change("POST /switches", add_switch)
  router.change("PUT /switches/:id", replace_switch)
  router.change("DELETE /switches/:id", delete_switch)

  router.read("GET /line-cards", list_line_cards)
  router.change("POST /line-cards", add_line_card)
  router.change("DELETE /line-cards/:id", delete_line_card)

  router.read("GET /route-servers", list_route_servers)
  router.change("POST /route-servers", add_route_server)
  router.change("PUT /route-servers/:id", replace_route_server)
  router.change("DELETE /route-servers/:id", delete_route_server)
}

// ## Switches

pub data Switch is Json, Row { id: Id<Switch>, name: Text, city: Text }
pub Switch is tables.Shared { name = "switch" }

pub Switch is row_ids.Table {
  Key = Int
  fn column() -> row_ids.Column { Switch.whole().ids_in("id") }
}

data SwitchInput is Json { name: Name, city: Name }

fn list_switches(_: Operator, paging: Paging) -> Page<Switch> {
  db.page<Switch>(Switch.rows(), "id", paging.page())
}

fn add_switch(_: Operator, edit tx: Tx, input: SwitchInput) -> Created<Switch> {
  Created(row.required(tx.execute_one<Switch>("""
    insert into {Switch.rows()} (name, city, city_key)
    values ({input.name}, {input.city}, {cities.without_case(input.city)}) returning *
    """)))
}

fn replace_switch(_: Operator, edit tx: Tx, id: Int, input: SwitchInput) -> Switch {
  // A new name is judged by itself, with the city as it was.
  renames.rename<Switch>(edit tx, id, input.name)
  error.found(tx.execute_one<Switch>("""
    update {Switch.rows()} set city = {input.city}, city_key = {cities.without_case(input.city)}
    where id = {id} returning *
    """))
}

fn delete_switch(_: Operator, edit tx: Tx, id: Int) {
  _ = error.found(tx.find<Switch>(Switch.rows(), id))
  maintenances.check_none_depends(edit tx, "{id} = any(switch_ids)")
  tx.must_change("delete from {Switch.rows()} where id = {id}")
}

// ## Line cards

pub data LineCard is Json, Row { id: Int, switch_id: Int, slot: Int }
pub LineCard is tables.Shared { name = "line_card" }

data LineCardInput is Json { switch_id: Int, slot: u32 }

// Fails with 400 unless an input's `line_card_id` names a line card.
pub fn check_line_card(edit tx: Tx, id: Int) {
  _ = error.check_field("line_card_id", tx.find<LineCard>(LineCard.rows(), id), "isn't a line card")
}

fn list_line_cards(_: Operator, paging: Paging) -> Page<LineCard> {
  db.page<LineCard>(LineCard.rows(), "id", paging.page())
}

fn add_line_card(_: Operator, edit tx: Tx, input: LineCardInput) -> Created<LineCard> {
  switch = tx.find<Switch>(Switch.rows(), input.switch_id)
  _ = error.check_field("switch_id", switch, "isn't a switch")
  Created(row.required(tx.execute_one<LineCard>("""
    insert into {LineCard.rows()} (switch_id, slot) values ({input.switch_id}, {input.slot})
    returning *
    """)))
}

fn delete_line_card(_: Operator, edit tx: Tx, id: Int) {
  _ = error.found(tx.find<LineCard>(LineCard.rows(), id))
  maintenances.check_none_depends(edit tx, "{id} = any(line_card_ids)")
  tx.must_change("delete from {LineCard.rows()} where id = {id}")
}

// ## Route servers

// A route server goes down with the line card that it's plugged into.
pub data RouteServer is Json, Row { id: Id<RouteServer>, name: Text, line_card_id: Int }
pub RouteServer is tables.Shared { name = "route_server" }

pub RouteServer is row_ids.Table {
  Key = Int
  fn column() -> row_ids.Column { RouteServer.whole().ids_in("id") }
}

data RouteServerInput is Json { name: Name, line_card_id: Int }

fn list_route_servers(_: Operator, paging: Paging) -> Page<RouteServer> {
  db.page<RouteServer>(RouteServer.rows(), "id", paging.page())
}

fn add_route_server(_: Operator, edit tx: Tx, input: RouteServerInput) -> Created<RouteServer> {
  check_line_card(edit tx, input.line_card_id)
  Created(row.required(tx.execute_one<RouteServer>("""
    insert into {RouteServer.rows()} (name, line_card_id)
    values ({input.name}, {input.line_card_id}) returning *
    """)))
}

fn replace_route_server(_: Operator, edit tx: Tx, id: Int, input: RouteServerInput) -> RouteServer {
  check_line_card(edit tx, input.line_card_id)

  // A new name is judged by itself, with the line card as it was.
  renames.rename<RouteServer>(edit tx, id, input.name)
  error.found(tx.execute_one<RouteServer>("""
    update {RouteServer.rows()} set line_card_id = {input.line_card_id} where id = {id} returning *
    """))
}

fn delete_route_server(_: Operator, edit tx: Tx, id: Int) {
  tx.must_change("delete from {RouteServer.rows()} where id = {id}")
}
