// Sends a maintenance's notices, each as a saved job.
//
// A job is run again after a crash, and a relay can't be asked whether it has a mail already. So a
// job reserves its notice at the last moment, when the relay has all of the mail but its final
// line, and only completes the mail if that has committed.
import error
import json { Json }
import settings
import smtp
import tasks
import uuid
import server/db { Page, Tx }
import server/http { Accepted }
import server/jobs
import server/jobs_sql
import server/mail
import server/verbs { Verbs }
import ./access { Operator }
import ./audience
import ./fields { Paging }
import ./letter { Letter }
import ./maintenances { Maintenance }
import ./notices { Notice, Outcome, Status }

pub fn add_routes(edit router: http.Router<Text>) {
  router.change("POST /maintenances/:id/send", send_notices)
  router.query("GET /maintenances/:id/notices", list_notices)
}

// A job holds a notice's id. Its owner is the maintenance's, so a large one doesn't hold up others.
data Deliveries {}

Deliveries is jobs_sql.Queue<Text> {
  name = "notices"
  Value = Delivery
}

data Delivery { notice_id: Int }
Delivery is Json { is_saved = true }

fn add_job(edit tx: Tx, maintenance_id: Int, notice_id: Int) {
  claim if succeeds { jobs_sql.Queue.add called }

  Deliveries {}.add(edit tx, "{maintenance_id}", Delivery { notice_id })
}

data Queued is Json { queued: Int }

// It can be repeated, to reach the members who have joined the audience or couldn't be mailed.
fn send_notices(_: Operator, edit tx: Tx, id: Int) -> Accepted<Queued> {
  // Notices are added for the whole audience and nobody else, and each gets a job.
  claim if succeeds {
    last maintenances.find(_, id) returned maintenance
      and not maintenance.cancelled
      and last audience.of(_, maintenance, none) returned affected
      and last notices.add_missing(_, id, affected) returned notice_ids
      and every notice_id in notice_ids { add_job(_, id, notice_id) called }
  }

  maintenance = maintenances.find(edit tx, id)
  if maintenance.cancelled { fail error.conflict("the maintenance was cancelled") }

  // Mailed members can be deleted once it's over by the database's clock, even if ours is behind.
  maintenances.check_unfinished(edit tx, id)
  if maintenance.is_over(Clock.now()) { fail error.conflict("the maintenance is over") }

  affected = audience.of(edit tx, maintenance)
  notice_ids = notices.add_missing(edit tx, id, affected)
  for at, notice_id in notice_ids {
    invariant every done in notice_ids[..at] { add_job(_, id, done) called }

    add_job(edit tx, id, notice_id)
  }

  Accepted(Queued { queued: notice_ids.size })
}

data Search is http.Query { status: Status? = none }

fn list_notices(_: Operator, edit tx: Tx, id: Int, search: Search, paging: Paging) -> Page<Notice> {
  _ = maintenances.find(edit tx, id)
  notices.page(edit tx, id, search.status, paging.page())
}

// ## The jobs

pub type Mailer { relay: mail.Relay, sender: smtp.Address }

pub fn Mailer.from_settings() -> Mailer {
  sender = settings.parsed("MAIL_FROM", text => smtp.Address.parse(text), "an email address")
    else fail settings.invalid("MAIL_FROM", "it isn't set")

  var relay = if settings.bool("SMTP_TLS") else true {
    mail.relay("SMTP")
  } else {
    mail.relay_plain("SMTP")
  }

  if settings.has("SMTP_LOGIN") { relay = relay.with_login_from_env("SMTP_LOGIN") }
  Mailer { relay, sender }
}

// Runs until the server stops. No job is given up, since its notice is withdrawn once the
// maintenance is over.
pub fn Mailer.run(self) {
  Deliveries {}.run(
    :one_peer,
    (_: Text, job: jobs.Job<Delivery>) => @deliver(job.value.notice_id),
    save_outcome,
    jobs.Options { give_up: :not_ever, try_timeout: mail.try_timeout },
  )
}

// One attempt. It returns none if there was nothing to send, and fails if there should be another,
// which lets the queue go easy on the relay.
fn Mailer.deliver(self, notice_id: Int) -> Outcome? {
  claim Mailer.hand_over.calls.size <= 1

  // Nothing is saved of the attempt but what the relay's answer leads to.
  claim before notices.settle(_, id, outcome) { id == notice_id and is_answer(id, outcome) }
  claim if succeeds and result is some(outcome) { is_answer(notice_id, outcome) }

  // The relay's answer is never dropped. It's saved here, or returned for the queue to save.
  claim if Mailer.hand_over.calls.size > 0 {
    if succeeds { result is not none } else { last db.transaction<()> returned _ }
  }

  draft = try db.transaction(tx => letter_to_send(edit tx, notice_id))
  attempt = "{uuid.v4(Random.bytes(16))}"
  verdict = @hand_over(notice_id, attempt, draft)

  outcome = Outcome {
    attempt,
    letter: draft,
    status: notices.status_after(verdict),
    problem: problem_of(verdict),
  }

  if outcome.status is :waiting {
    // The notice may be reserved, and no later attempt could free it. So if the database is away,
    // leave this to the queue, which waits for it. That has to be before the job's lease runs out.
    tasks.limit_waits(
      2s,
      () => db.transaction(tx => notices.settle(edit tx, notice_id, outcome)),
    ) catch _ {
      return outcome
    }

    jobs.require_sent(verdict)
  }

  outcome
}

spec fn is_answer(notice_id: Int, outcome: Outcome) -> Bool {
  any Mailer.hand_over(_, id, attempt, draft) returned verdict {
    id == notice_id
      and outcome.attempt == attempt
      and outcome.letter == draft
      and outcome.status == notices.status_after(verdict)
  }
}

// The relay discards the mail unless `confirm` returns true.
fn Mailer.hand_over(self, notice_id: Int, attempt: Str, draft: Letter) -> error.Verdict<Text> {
  claim mail.try_send_smtp_if.calls.size <= 1
  claim last mail.try_send_smtp_if returned verdict and identical(verdict, result)

  // The mail is the letter that's reserved, and has no other recipient.
  claim before mail.try_send_smtp_if(_, _, message, _, _, _) {
    message.to is [to]
      and to.address.as_str() == draft.to_email
      and message.cc.is_empty()
      and message.bcc.is_empty()
      and message.subject == draft.subject
      and message.text == draft.text
  }

  mail.try_send_smtp_if(@relay, "", @mail_of(draft), confirm: () => {
    // It's only completed once the reservation has committed.
    claim if succeeds and result {
      last db.transaction<Bool> returned true
        and last reserve_if_unchanged(_, notice_id, attempt, draft) returned true
    }

    db.transaction(tx => reserve_if_unchanged(edit tx, notice_id, attempt, draft))
  })
}

// This runs in the transaction that ends the job.
fn save_outcome(owner: Text, edit tx: Tx, delivery: Delivery, found: Outcome?) {
  claim before notices.settle(_, id, outcome) {
    id == delivery.notice_id and found == some(outcome)
  }

  claim if succeeds and found is some(outcome) {
    notices.settle(_, delivery.notice_id, outcome) returned _
  }

  // A notice that's left waiting gets another job.
  claim if succeeds and found is some(outcome) and outcome.status is :waiting {
    add_job(_, _, delivery.notice_id) called
  }

  outcome = found else return
  notices.settle(edit tx, delivery.notice_id, outcome)
  if outcome.status is :waiting {
    maintenance_id = owner.to_int() else panic("a job's owner is a maintenance's id")
    add_job(edit tx, maintenance_id, delivery.notice_id)
  }
}

// What a waiting notice should say now. It may have waited for hours, so this applies the filter
// and the rules again, and withdraws the notice if its member is no longer in the audience.
fn letter_to_send(edit tx: Tx, notice_id: Int) -> Letter? {
  // A letter is for the notice's own member, whom this transaction has found in the audience of the
  // notice's own maintenance, which isn't cancelled.
  claim if succeeds and result is some(draft) {
    last notices.find_waiting(_, notice_id) returned some(notice)
      and last maintenances.find(_, notice.maintenance_id) returned maintenance
      and not maintenance.cancelled
      and last audience.of(_, maintenance) returned found
      and any one in found {
        one.member.id.value == notice.member_id and letter.write(maintenance, one) == draft
      }
  }

  // A notice is only withdrawn if it's too late, or its member isn't in the audience.
  claim before notices.withdraw(_, id, _) {
    id == notice_id
      and last notices.find_waiting(_, notice_id) returned some(notice)
      and last maintenances.find(_, notice.maintenance_id) returned maintenance
      and ((last Clock.now returned now and now >= maintenance.ends_at)
        or (last audience.of(_, maintenance, some(notice.member_id)) returned found
          and every one in found { one.member.id.value != notice.member_id }))
  }

  notice = try notices.find_waiting(edit tx, notice_id)
  maintenance = maintenances.find(edit tx, notice.maintenance_id)
  if maintenance.is_over(Clock.now()) {
    notices.withdraw(edit tx, notice_id, "the maintenance ended before it could be sent")
    return none
  }

  found = audience.of(edit tx, maintenance, only_id: notice.member_id)
  affected = found.first_where(one => one.member.id.value == notice.member_id) else {
    notices.withdraw(edit tx, notice_id, "the member is no longer in the audience")
    return none
  }

  letter.write(maintenance, affected)
}

fn reserve_if_unchanged(edit tx: Tx, notice_id: Int, attempt: Str, draft: Letter) -> Bool {
  claim if succeeds {
    result == notices.reserve(_, notice_id, attempt, draft) returned _
  }

  // It's reserved exactly when every word of the draft is still right.
  claim before notices.reserve(_, _, _, _) {
    last letter_to_send(_, notice_id) returned some(draft)
  }

  claim if succeeds {
    result == last letter_to_send(_, notice_id) returned some(draft)
  }

  is_current = letter_to_send(edit tx, notice_id) is some(latest) and latest == draft
  if is_current { notices.reserve(edit tx, notice_id, attempt, draft) }
  is_current
}

fn Mailer.mail_of(self, draft: Letter) -> smtp.Mail {
  address = smtp.Address.parse(draft.to_email) else panic("it was checked when it was saved")
  smtp.Mail {
    sender: smtp.Mailbox { name: "", address: @sender },
    to: [smtp.Mailbox { name: draft.to_name, address }],
    subject: draft.subject,
    text: draft.text,
  }
}

fn problem_of(verdict: error.Verdict<Text>) -> Text? {
  match verdict {
    :done(_) => none
    :give_up(e, _) | :retry(e) | :busy(e) | :outcome_unknown(e) => e.operator_message()
  }
}
