// Saves how an attempt ended, even through an outage of the database. Only that attempt knows
// whether its mail went, so if this gave up, a member who wasn't mailed would stay `unconfirmed`.
import error
import tasks
import server/db { Tx }
import server/http
import ../maintenances
import ../notices { Outcome }
import ./queue { Job, add_job }
import ./timing

pub spec fn was_saved(job: Job) -> Bool { save_once(job, _) returned _ }

// Waits for the database for as long as the server runs.
pub fn save_with_retries(job: Job, outcome: Outcome) {
  claim if succeeds { was_saved(job) } else { http.is_stopping returned true }

  var give_up_at: MonotonicTime? = none
  loop {
    return save_once(job, outcome) catch e {
      if http.is_stopping() {
        deadline = give_up_at else (Clock.monotonic() + timing.shutdown_grace)
        if Clock.monotonic() >= deadline {
          fail error.with_context(e, "saving notice {job.value.notice_id} as {outcome.status}")
        }

        give_up_at = deadline
      }

      _ = tasks.sleep(timing.pause_between_saves)
      continue
    }
  }
}

// One transaction, which fails if the database is away.
fn save_once(job: Job, outcome: Outcome) {
  claim if succeeds {
    last db.transaction<()> returned _ and write_outcome(_, job, outcome) returned _
  }

  tasks.limit_waits(
    timing.save_limit,
    () => db.transaction(tx => write_outcome(edit tx, job, outcome)),
  )
}

// That transaction's statements. They can be repeated, as when the reply to its commit is lost.
fn write_outcome(edit tx: Tx, job: Job, outcome: Outcome) {
  claim before notices.settle(_, id, saved) { id == job.value.notice_id and saved == outcome }
  claim if succeeds { notices.settle(_, job.value.notice_id, outcome) returned _ }

  // A reserved notice that goes back to waiting gets another job.
  claim if succeeds and outcome.status is :waiting {
    last notices.find_reserved(_, job.value.notice_id, outcome.attempt) returned found
      and (found is none or add_job(_, _, job.value.notice_id) called)
  }

  notice_id = job.value.notice_id
  if outcome.status is :waiting
      and notices.find_reserved(edit tx, notice_id, outcome.attempt) is some(notice) {
    // This job won't do, since a copy that took it over may have found the notice reserved.
    queue.cancel_job(edit tx, notice.maintenance_id, job)
    due_at = maintenances.database_time(edit tx) + timing.wait_after(:reserved_mail_did_not_go)
    add_job(edit tx, notice.maintenance_id, notice_id, at: due_at)
  }

  notices.settle(edit tx, notice_id, outcome)
}
