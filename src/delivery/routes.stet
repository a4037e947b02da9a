// The operators' routes, to send a maintenance's notices and to see what became of them.
import error
import json { Json }
import server/db { Page, Tx }
import server/http { Accepted }
import server/verbs { Verbs }
import ../access { Operator }
import ../audience
import ../fields { Paging }
import ../maintenances
import ../notices { Notice, Status }
import ./queue { add_job }

pub fn add_routes(edit router: http.Router<Text>) {
  router.change("POST /maintenances/:id/send", send_notices)
  router.query("GET /maintenances/:id/notices", list_notices)
}

data Queued is Json { queued: Int }

// It can be repeated, to reach the members who have joined the audience or couldn't be mailed.
fn send_notices(_: Operator, edit tx: Tx, id: Int) -> Accepted<Queued> {
  // Notices are added for the whole audience and nobody else, and each gets a job.
  claim if succeeds {
    last maintenances.find(_, id) returned maintenance
      and not maintenance.cancelled
      and last audience.of(_, maintenance, none) returned affected
      and last notices.add_missing(_, id, affected) returned notice_ids
      and every notice_id in notice_ids { add_job(_, id, notice_id) called }
  }

  maintenance = maintenances.find(edit tx, id)
  if maintenance.cancelled { fail error.conflict("the maintenance was cancelled") }

  // Mailed members can be deleted once it's over by the database's clock, even if ours is behind.
  if maintenance.has_ended_by_database_clock(edit tx) or maintenance.has_ended_by_server_clock() {
    fail error.conflict("the maintenance is over")
  }

  affected = audience.of(edit tx, maintenance)
  notice_ids = notices.add_missing(edit tx, id, affected)
  for at, notice_id in notice_ids {
    invariant every done in notice_ids[..at] { add_job(_, id, done) called }

    add_job(edit tx, id, notice_id)
  }

  Accepted(Queued { queued: notice_ids.size })
}

data Search is http.Query { status: Status? = none }

fn list_notices(_: Operator, edit tx: Tx, id: Int, search: Search, paging: Paging) -> Page<Notice> {
  _ = maintenances.find(edit tx, id)
  notices.page(edit tx, id, search.status, paging.page())
}
