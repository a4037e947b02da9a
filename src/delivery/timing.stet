// When a mail is next tried, how long each step may take, and how those add up to README.md's
// promises.
import server/jobs
import server/mail

// ## Mail resumes within 90 seconds
//
// At worst, the relay recovers just after a try has found it silent. The mail library gives that
// try up after 20 s, the next is due within `longest_wait`, and the queue starts it within about a
// second. That's 81 s.
//
// The exception is a relay that goes silent once it has a mail's last line. The library waits ten
// minutes for that answer, since a late 451 is all that shows the mail to need another try.

const shortest_wait = 1s
const longest_wait = 1m

// Why a mail needs another try. `asked` is the wait that came with the relay's answer, if any.
pub type Setback =
  | relay_is_busy(asked: Duration)
  | mail_is_put_off(asked: Duration, age: Duration)
  | reserved_mail_did_not_go

pub fn wait_after(setback: Setback) -> Duration {
  match setback {
    // The whole queue pauses for this long, and the job counts as having failed.
    :relay_is_busy(asked) => min(asked, longest_wait)
    // Only this mail waits, and for longer as its job gets older.
    :mail_is_put_off(asked, age) => min(max(max(asked, age), shortest_wait), longest_wait)
    // It gets a new job, whose age would say nothing of how long it's been tried.
    :reserved_mail_did_not_go => longest_wait
  }
}

// After each time that a job fails, as when the relay is busy or the database is away.
pub const waits_after_failures = jobs.doubling(shortest_wait, longest_wait)

// ## Limits on one attempt

// For handing a mail over. It has room for those ten minutes.
pub const try_limit = mail.try_timeout

// For reserving its notice. A relay that's kept waiting may hang up, which after the last line
// would look like a lost answer. So a reservation that's this slow breaks the mail off.
pub const reservation_limit = 15s

// For computing between two waits. A limit on the total would in the end stop an attempt that's
// waiting for the database.
pub const cpu_limit = 10s

// ## After SIGTERM, an answer is saved if the database is back within five seconds
//
// `shutdown_grace` counts from the first save that fails after the signal. It covers the five
// seconds and one `pause_between_saves`, with 1.5 s to spare. A save that has begun by then still
// gets all of `save_limit`.

pub const shutdown_grace = 7s
pub const pause_between_saves = 500ms

// For one save. Its connection may have gone silent, though a new one would work.
pub const save_limit = 5s
