// The networks that are connected to the exchange.
import error
import json { Json }
import smtp
import sql { Row }
import server/db { Page, Tx }
import server/http { Created }
import server/row
import server/row_ids { Id }
import server/tables
import server/verbs { Verbs }
import ./access { Operator }
import ./fields { Name, Paging }
import ./notices

pub fn add_routes(edit router: http.Router<Text>) {
  router.read("GET /members", list_members)
  router.change("POST /members", add_member)
  router.read("GET /members/:id", show_member)
  router.change("PUT /members/:id", replace_member)
  router.change("DELETE /members/:id", delete_member)
}

// Its notices go to `email`.
pub data Member is Json, Row { id: Id<Member>, name: Text, asn: Int, email: Text }
pub Member is tables.Shared { name = "member" }

pub Member is row_ids.Table {
  Key = Int
  fn column() -> row_ids.Column { Member.whole().ids_in("id") }
}

type Asn = Int where 1 <= it <= 4_294_967_295
type Email = Text where smtp.Address.parse(it) is not none, "must be one email address"

data MemberInput is Json { name: Name, asn: Asn, email: Email }

// Fails with 404 if there's no such member.
pub fn check_exists(edit tx: Tx, id: Int) { _ = error.found(tx.find<Member>(Member.rows(), id)) }

fn list_members(_: Operator, paging: Paging) -> Page<Member> {
  db.page<Member>(Member.rows(), "id", paging.page())
}

fn show_member(_: Operator, id: Int) -> Member { error.found(db.find<Member>(Member.rows(), id)) }

fn add_member(_: Operator, edit tx: Tx, input: MemberInput) -> Created<Member> {
  Created(row.required(tx.execute_one<Member>("""
    insert into {Member.rows()} (name, asn, email)
    values ({input.name}, {input.asn}, {input.email}) returning *
    """)))
}

fn replace_member(_: Operator, edit tx: Tx, id: Int, input: MemberInput) -> Member {
  error.found(tx.execute_one<Member>("""
    update {Member.rows()} set name = {input.name}, asn = {input.asn}, email = {input.email}
    where id = {id} returning *
    """))
}

// All of the member's other rows go with it.
fn delete_member(_: Operator, edit tx: Tx, id: Int) {
  notices.check_none_holds(edit tx, id)
  tx.must_change("delete from {Member.rows()} where id = {id}")
}
