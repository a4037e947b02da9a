// Planned maintenances: when, which gear, and which members may be told.
import error
import json { Json }
import sql { Row }
import server/db { Page, Tx }
import server/http { Created }
import server/row
import server/row_ids { Id }
import server/tables
import server/verbs { Verbs }
import ./access { Operator }
import ./fields { Name, Paging, Prose, Time }
import ./gear { LineCard, Switch }
import ./impact { Gear }
import ./notices
import ./overlap { Window, Work }
import ./saved_filters { SavedFilter }

pub fn add_routes(edit router: http.Router<Text>) {
  router.read("GET /maintenances", list_maintenances)
  router.change("POST /maintenances", plan)
  router.read("GET /maintenances/:id", show_maintenance)
  router.change("DELETE /maintenances/:id", delete_maintenance)
  router.change("POST /maintenances/:id/extend", extend)
  router.change("POST /maintenances/:id/cancel", cancel)
}

// A maintenance never changes, except to be extended or cancelled. It has a copy of the filter as
// it was when it was chosen, so an edit to the saved one can't widen its audience.
pub data Maintenance is Json, Row {
  id: Id<Maintenance>,
  title: Text,
  details: Text,
  starts_at: Moment,
  ends_at: Moment,
  switch_ids: List<Int>,
  line_card_ids: List<Int>,
  filter_name: Text,
  filter_expression: Text,
  cancelled: Bool,
}

pub Maintenance is tables.Shared { name = "maintenance" }

pub Maintenance is row_ids.Table {
  Key = Int
  fn column() -> row_ids.Column { Maintenance.whole().ids_in("id") }
}

pub fn Maintenance.work(self) -> Work {
  window = Window { starts_at: @starts_at, ends_at: @ends_at }
  work_of(@id.value, window, @switch_ids, @line_card_ids)
}

fn work_of(id: Int, window: Window, switch_ids: [Int], line_card_ids: [Int]) -> Work {
  Work {
    id,
    window,
    gear: Gear { switch_ids: Set.of(switch_ids), line_card_ids: Set.of(line_card_ids) },
  }
}

// Fails with 404 if there's no such maintenance.
pub fn find(edit tx: Tx, id: Int) -> Maintenance {
  error.found(tx.find<Maintenance>(Maintenance.rows(), id))
}

// ## Whether it has ended
//
// The database's clock decides, since its rules and all copies of the server share it. A send goes
// by the server's own clock as well, and a plan and each try of a mail go by that alone.

pub fn database_time(edit tx: Tx) -> Moment { row.required(tx.one<Moment>("select now()")) }

pub fn not_ended_by_database_clock() -> sql.Rows<Maintenance> {
  Maintenance.rows().where("ends_at > now()").read_only()
}

pub fn Maintenance.has_ended_by_database_clock(self, edit tx: Tx) -> Bool {
  tx.find<Maintenance>(not_ended_by_database_clock(), @id.value) is none
}

pub fn Maintenance.has_ended_by_server_clock(self) -> Bool {
  claim last Clock.now returned now and result == (now >= @ends_at)

  Clock.now() >= @ends_at
}

// ## Those that are going ahead

// Those whose work is still to be done, or is under way.
fn going_ahead() -> sql.Rows<Maintenance> { not_ended_by_database_clock().where("not cancelled") }

pub fn all_going_ahead(edit tx: Tx) -> List<Maintenance> {
  tx.all<Maintenance>("select * from {going_ahead()} order by id")
}

// Each mail reads these, so they leave out the details and the filter, which may be long.
data WorkRow is Row { id: Int, window: Window, switch_ids: List<Int>, line_card_ids: List<Int> }

// The others that count when this one is judged, in order of id. There are none once it has ended.
pub fn overlapping(edit tx: Tx, own: Work) -> List<Work> {
  rows = tx.all<WorkRow>("""
    select id, starts_at, ends_at, switch_ids, line_card_ids from {going_ahead()}
    where id <> {own.id} and starts_at < {own.window.ends_at} and ends_at > {own.window.starts_at}
      and {own.window.ends_at} > now()
    order by id
    """)

  rows.map(other => work_of(other.id, other.window, other.switch_ids, other.line_card_ids))
}

// Refuses a deletion with 409, if one that's going ahead meets the condition.
pub fn check_none_depends(edit tx: Tx, depends: sql.Where<Maintenance>) {
  lowest = tx.one<Int>("select id from {going_ahead().where(depends)} order by id limit 1")
  if lowest is some(id) { fail in_the_way(id) }
}

// The 409 for a deletion or a rename that would harm this maintenance.
pub fn in_the_way(id: Int) -> error.Error {
  error.conflict("maintenance {id} depends on it, and hasn't ended")
}

// ## The routes

data Plan is Json {
  title: Name,
  details: Prose = "",
  starts_at: Time,
  ends_at: Time,
  switch_ids: List<Int> = [],
  line_card_ids: List<Int> = [],
  filter_id: Int,
}

fn plan(_: Operator, edit tx: Tx, input: Plan) -> Created<Maintenance> {
  error.check(input.starts_at < input.ends_at, "it has to end after it starts")
  error.check(Clock.now() < input.ends_at, "it has to end in the future")
  error.check(
    not (input.switch_ids.is_empty() and input.line_card_ids.is_empty()),
    "it has to name a switch or a line card",
  )

  // A mistyped id would otherwise affect nobody, and its members would go unwarned.
  switch_ids =
    tx.all<Int>("select id from {Switch.rows()} where id = any({input.switch_ids}) order by id")
  check_all_found("switch_ids", input.switch_ids, switch_ids)
  line_card_ids = tx.all<Int>(
    "select id from {LineCard.rows()} where id = any({input.line_card_ids}) order by id"
  )
  check_all_found("line_card_ids", input.line_card_ids, line_card_ids)

  saved = tx.find<SavedFilter>(SavedFilter.rows(), input.filter_id)
  filter = error.check_field("filter_id", saved, "isn't a saved filter")

  Created(row.required(tx.execute_one<Maintenance>("""
    insert into {Maintenance.rows()}
      (title, details, starts_at, ends_at, switch_ids, line_card_ids, filter_name, filter_expression)
    values ({input.title}, {input.details}, {input.starts_at}, {input.ends_at},
      {switch_ids}::bigint[], {line_card_ids}::bigint[], {filter.name}, {filter.expression})
    returning *
    """)))
}

fn check_all_found(field: Str, wanted: [Int], found: [Int]) {
  known = Set.of(found)
  if wanted.first_where(id => not known.has(id)) is some(id) {
    fail error.with_field(error.bad_request("there's no such gear as {id}"), field)
  }
}

fn list_maintenances(_: Operator, paging: Paging) -> Page<Maintenance> {
  db.page<Maintenance>(Maintenance.rows(), "id", paging.page())
}

fn show_maintenance(_: Operator, id: Int) -> Maintenance {
  error.found(db.find<Maintenance>(Maintenance.rows(), id))
}

data Extension is Json { ends_at: Time }

// One of the database's rules also refuses this with 409, if gear or a mailed member that it needs
// has been deleted since it ended.
fn extend(_: Operator, edit tx: Tx, id: Int, input: Extension) -> Maintenance {
  // It never revives one that's cancelled or long over, and only moves the end later.
  claim if succeeds {
    last find(_, id) returned planned
      and last database_time(_) returned time
      and not planned.cancelled
      and time < planned.ends_at + 24h
      and time < result.ends_at
      and planned.ends_at <= result.ends_at
      and result == Maintenance { ..planned, ends_at: input.ends_at }
  }

  maintenance = find(edit tx, id)
  now = database_time(edit tx)
  if maintenance.cancelled { fail error.conflict("the maintenance was cancelled") }
  if now >= maintenance.ends_at + 24h {
    fail error.conflict("the maintenance ended 24 hours ago or more")
  }

  error.check(now < input.ends_at, "it has to end in the future")
  error.check(maintenance.ends_at <= input.ends_at, "it can't end earlier than it does now")
  if input.ends_at == maintenance.ends_at { return maintenance }

  // A mail also gives the ends of the maintenances that overlap its own.
  notices.come_before_waiting(edit tx, Window {
    starts_at: maintenance.starts_at,
    ends_at: input.ends_at,
  })

  tx.must_change("update {Maintenance.rows()} set ends_at = {input.ends_at} where id = {id}")
  Maintenance { ..maintenance, ends_at: input.ends_at }
}

fn cancel(_: Operator, edit tx: Tx, id: Int) -> Maintenance {
  maintenance = find(edit tx, id)
  if maintenance.cancelled { return maintenance }

  if maintenance.has_ended_by_database_clock(edit tx) {
    fail error.conflict("the maintenance is over")
  }

  tx.must_change("update {Maintenance.rows()} set cancelled = true where id = {id}")
  notices.withdraw_cancelled(edit tx, "maintenance_id = {id}")
  Maintenance { ..maintenance, cancelled: true }
}

// A foreign key refuses this once it has notices.
fn delete_maintenance(_: Operator, edit tx: Tx, id: Int) {
  tx.must_change("delete from {Maintenance.rows()} where id = {id}")
}
