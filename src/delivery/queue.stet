// The saved jobs that mail the notices, one for each, and the loop that runs them.
import json { Json }
import tasks
import server/db { Tx }
import server/jobs
import server/jobs_sql
import ./attempt
import ./relay { Mailer }
import ./timing

// A job holds a notice's id. Its owner is the maintenance's, so a large one doesn't hold up others.
//
// A job ends once it finds that its notice isn't waiting. So whatever makes a notice wait again has
// to add a job, in the same transaction.
data Deliveries {}

Deliveries is jobs_sql.Queue<Text> {
  name = "notices"
  Value = Delivery
}

pub data Delivery { notice_id: Int }
Delivery is Json { is_saved = true }
pub type Job = jobs.Job<Delivery>

pub fn add_job(edit tx: Tx, maintenance_id: Int, notice_id: Int, at: Moment? = none) {
  claim if succeeds { jobs_sql.Queue.add called }

  Deliveries {}.add(edit tx, "{maintenance_id}", Delivery { notice_id }, at)
}

pub fn cancel_job(edit tx: Tx, maintenance_id: Int, job: Job) {
  Deliveries {}.cancel(edit tx, "{maintenance_id}", job.idempotency_key)
}

// Runs until the server stops. No job is given up, since its notice is withdrawn once the
// maintenance is over.
pub fn run(mailer: Mailer) {
  options = jobs.Options {
    waits: timing.waits_after_failures,
    give_up: :not_ever,
    try_timeout: timing.try_limit,
    limits: tasks.Limits { cpu: :per_slice(timing.cpu_limit) },
  }

  // This is woken when a shutdown cancels the server's background work.
  shutdown = tasks.Notify.new().core_local()
  _ = tasks.all(
    () => Deliveries {}.run_calls(
      :one_peer,
      (_: Text, job: Job) => attempt.deliver(mailer, job, shutdown),
      options,
    ),
    () => {
      _ = tasks.sleep(forever)
      shutdown.wake_all()
    },
  )
}
