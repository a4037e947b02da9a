// The record of who has been told about a maintenance. A member has at most one row for each, and
// only this module changes its status:
//
//     waiting ──> unconfirmed ──> sent
//     waiting <── unconfirmed            the relay said that it didn't take the mail, for now
//     waiting or unconfirmed ──> refused
//     waiting ──> withdrawn
//     waiting <── refused or withdrawn   an operator sent the maintenance's notices again
//
// The database has rules of its own against any other way out of `unconfirmed` or `sent`.
import error
import json { Json }
import sql { Row }
import server/db { Page, Tx }
import server/tables
import ./audience { Affected }
import ./impact { Impact }
import ./letter { Letter }
import ./maintenances { Maintenance }
import ./overlap { Window }

// A notice is `unconfirmed` from just before the relay can have its mail until the relay's answer
// is saved. If none comes it stays so, since the member may have the mail. It's `withdrawn` if it
// was no longer called for when its turn came, or its maintenance was cancelled.
pub type Status = waiting | unconfirmed | sent | refused | withdrawn
pub Status is Json
pub Status is Row

// `impact` and `email` are those of the latest mail that was tried, once there has been one.
// `problem` says why that try didn't end with the mail being sent.
pub data Notice is Json, Row {
  id: Int,
  maintenance_id: Int,
  member_id: Int,
  impact: Impact,
  email: Text,
  status: Status,
  problem: Text?,
}

Notice is tables.Shared {
  name = "notice"
  fixed = ["maintenance_id", "member_id"]
}

pub fn page(
  edit tx: Tx,
  maintenance_id: Int,
  status: Status?,
  wanted: db.PageRequest,
) -> Page<Notice> {
  var rows = Notice.rows().where("maintenance_id = {maintenance_id}")
  if status is some(only) { rows = rows.where("status = {only}") }
  tx.page<Notice>(rows, "member_id", wanted)
}

// Those that their members may have, of maintenances that haven't ended, even if they're cancelled.
pub fn mailed_and_not_ended() -> sql.Rows<Notice> {
  Notice.rows()
    .where("""
      status in ('sent', 'unconfirmed')
        and maintenance_id in (select maintenance.id from {maintenances.not_ended_by_database_clock()})
      """)
    .read_only()
}

// Leaves a notice waiting for each of these members who has none, or whose mail certainly never
// went out. Returns those notices' ids.
pub fn add_missing(edit tx: Tx, maintenance_id: Int, affected: [Affected]) -> List<Int> {
  member_ids = affected.map(one => one.member.id.value)
  impacts = affected.map(one => one.damage.impact)
  emails = affected.map(one => copy one.member.email)
  tx.execute_all<Int>("""
    insert into {Notice.rows()} (maintenance_id, member_id, impact, email, status)
    select {maintenance_id}, new.member_id, new.impact, new.email, 'waiting'
    from unnest({member_ids}::bigint[], {impacts}::text[], {emails}::text[])
      as new (member_id, impact, email)
    on conflict (maintenance_id, member_id) do update
      set status = 'waiting', impact = excluded.impact, email = excluded.email, problem = null
      where notice.status in ('refused', 'withdrawn')
    returning id
    """)
}

// Fails with 409 if deleting the member would lose a notice that keeps it from being mailed again.
pub fn check_none_holds(edit tx: Tx, member_id: Int) {
  maintenances.check_none_depends(edit tx, """
    id in (select notice.maintenance_id from {Notice.rows()}
      where notice.member_id = {member_id} and notice.status in ('sent', 'unconfirmed'))
    """)
}

pub fn find_waiting(edit tx: Tx, id: Int) -> Notice? {
  tx.find<Notice>(Notice.rows().where("status = 'waiting'"), id)
}

pub fn find_reserved(edit tx: Tx, id: Int, attempt: Str) -> Notice? {
  tx.find<Notice>(Notice.rows().where("status = 'unconfirmed' and attempt = {attempt}"), id)
}

pub fn withdraw(edit tx: Tx, id: Int, reason: Str) {
  tx.must_change("""
    update {Notice.rows()} set status = 'withdrawn', problem = {reason}
    where id = {id} and status = 'waiting'
    """)
}

// Withdraws those of these notices that are waiting, if their maintenance has been cancelled.
pub fn withdraw_cancelled(edit tx: Tx, among: sql.Where<Notice>) {
  tx.execute("""
    update {Notice.rows().where(among)}
    set status = 'withdrawn', problem = 'the maintenance was cancelled'
    where status = 'waiting' and exists (select 1 from {Maintenance.rows()}
      where maintenance.id = notice.maintenance_id and maintenance.cancelled)
    """)
}

// Makes this transaction come before the reservation of any notice that's still waiting, of the
// maintenances that share a moment with `window`. So its mail shows what this transaction saves.
//
// Reading them is enough, since transactions are serializable. Otherwise an attempt that has read
// its letter already would count as the earlier of the two, and could still commit afterward.
pub fn come_before_waiting(edit tx: Tx, window: Window) {
  _ = tx.one<Int>("""
    select count(*) from {Notice.rows()}
    where status = 'waiting' and maintenance_id in (select maintenance.id from {Maintenance.rows()}
      where starts_at < {window.ends_at} and ends_at > {window.starts_at})
    """)
}

// Gives one attempt the sole right to complete the notice's mail. It has to commit first.
pub fn reserve(edit tx: Tx, id: Int, attempt: Str, mailed: Letter) {
  tx.must_change("""
    update {Notice.rows()}
    set status = 'unconfirmed', attempt = {attempt}, impact = {mailed.impact},
      email = {mailed.to_email}, problem = null
    where id = {id} and status = 'waiting'
    """)
}

// How an attempt to send a letter ended.
pub data Outcome { attempt: Text, letter: Letter, status: Status, problem: Text? }

// An attempt knows nothing of another's mail, so this leaves alone a notice that another reserved.
// Saving an outcome a second time changes nothing.
pub fn settle(edit tx: Tx, id: Int, outcome: Outcome) {
  declined: Text? = if outcome.status is :waiting | :refused { outcome.attempt } else { none }
  tx.execute("""
    update {Notice.rows()}
    set status = {outcome.status}, problem = {outcome.problem}, declined_attempt = {declined},
      impact = {outcome.letter.impact}, email = {outcome.letter.to_email}
    where id = {id} and declined_attempt is distinct from {outcome.attempt}
      and (status = 'waiting' or (status = 'unconfirmed' and attempt = {outcome.attempt}))
    """)

  // A cancellation passes over a notice while the relay has yet to answer for it.
  if outcome.status is :waiting { withdraw_cancelled(edit tx, "id = {id}") }
}

// The status that the relay's answer leads to.
pub fn status_after(verdict: error.Verdict<Text>) -> Status {
  claim (result is :sent) == (verdict is :done(_))

  // A mail that the relay may have is never left to be sent again.
  claim if verdict is :done(_) | :outcome_unknown(_) { result is :sent | :unconfirmed }

  // Nor is one dropped because the relay was down or busy.
  claim (result is :waiting) == (verdict is :retry(_) | :busy(_))

  match verdict {
    :done(_) => :sent
    :outcome_unknown(_) => :unconfirmed
    :give_up(_, _) => :refused
    :retry(_) | :busy(_) => :waiting
  }
}
