// The audience filters that operators save, and choose from when they plan a maintenance.
import error
import filters
import json { Json }
import sql { Row }
import server/db { Page, Tx }
import server/http { Created }
import server/row
import server/row_ids { Id }
import server/tables
import server/verbs { Verbs }
import ./access { Operator }
import ./fields { Name, Paging }
import ./member_query
import ./members { Member }

pub fn add_routes(edit router: http.Router<Text>) {
  router.read("GET /filters", list_filters)
  router.change("POST /filters", add_filter)
  router.change("PUT /filters/:id", replace_filter)
  router.change("DELETE /filters/:id", delete_filter)
  router.query("GET /filters/:id/members", list_matching_members)
}

pub data SavedFilter is Json, Row { id: Id<SavedFilter>, name: Text, expression: Text }
pub SavedFilter is tables.Shared { name = "audience_filter" }

pub SavedFilter is row_ids.Table {
  Key = Int
  fn column() -> row_ids.Column { SavedFilter.whole().ids_in("id") }
}

data FilterInput is Json { name: Name, expression: Text }

// Running the filter once means that one which is saved can also be used.
fn FilterInput.check(self, edit tx: Tx) {
  _ = tx.one<Int>(member_query.matching(filters.parse(@expression)).select_count())
}

fn list_filters(_: Operator, paging: Paging) -> Page<SavedFilter> {
  db.page<SavedFilter>(SavedFilter.rows(), "id", paging.page())
}

fn add_filter(_: Operator, edit tx: Tx, input: FilterInput) -> Created<SavedFilter> {
  input.check(edit tx)
  Created(row.required(tx.execute_one<SavedFilter>("""
    insert into {SavedFilter.rows()} (name, expression) values ({input.name}, {input.expression})
    returning *
    """)))
}

fn replace_filter(_: Operator, edit tx: Tx, id: Int, input: FilterInput) -> SavedFilter {
  input.check(edit tx)
  error.found(tx.execute_one<SavedFilter>("""
    update {SavedFilter.rows()} set name = {input.name}, expression = {input.expression}
    where id = {id} returning *
    """))
}

fn delete_filter(_: Operator, edit tx: Tx, id: Int) {
  tx.must_change("delete from {SavedFilter.rows()} where id = {id}")
}

fn list_matching_members(_: Operator, edit tx: Tx, id: Int, paging: Paging) -> Page<Member> {
  saved = error.found(tx.find<SavedFilter>(SavedFilter.rows(), id))
  member_query.matching(filters.parse(saved.expression)).page_in<Member>(edit tx, paging.page())
}
