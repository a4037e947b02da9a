// One attempt at a notice's mail.
//
// A job is run again after a crash, and a relay can't be asked whether it has a mail already. So an
// attempt reserves its notice at the last moment, when the relay has all of the mail but its final
// line, and only completes the mail if that has committed.
//
// Only that attempt can then say what became of the mail. But the queue cancels a job, and drops
// what it returns, if an outage of the database keeps it from renewing the job's lease. So an
// attempt ignores that cancel, hears the relay out, and saves the answer itself.
import error
import tasks
import uuid
import server/db { Tx }
import server/http
import server/jobs
import server/mail
import ../audience
import ../letter { Letter }
import ../maintenances
import ../notices { Outcome }
import ./queue { Job }
import ./relay { Mailer }
import ./saving { was_saved }
import ./timing

// Fails if there should be another attempt.
pub fn deliver(mailer: Mailer, job: Job, shutdown: tasks.Notify) {
  claim hand_over.calls.size <= 1

  // Nothing is saved of the attempt but what the relay's answer leads to.
  claim before notices.settle(_, id, outcome) {
    id == job.value.notice_id and is_answer(id, outcome)
  }

  // The relay's answer is never dropped, unless the server is stopping.
  claim after hand_over returned _ { was_saved(job) or http.is_stopping returned true }

  // Nor is the job reported as done if its mail has yet to go.
  claim if succeeds {
    every hand_over returned verdict { verdict is not :retry(_) | :busy(_) }
  }

  notice_id = job.value.notice_id
  draft = db.transaction(tx => letter_to_send(edit tx, notice_id)) else return

  // `shutdown` may have been woken already, and then nothing would cancel the mail.
  if http.is_stopping() { fail error.unavailable("the server is stopping") }

  attempt = "{uuid.v4(Random.bytes(16))}"
  verdict = tasks.uncanceled(
    timing.try_limit,
    () => tasks.cancel_on_wake(shutdown, () => hand_over(mailer, notice_id, attempt, draft)),
  )

  outcome = Outcome {
    attempt,
    letter: draft,
    status: notices.status_after(verdict),
    problem: problem_of(verdict),
  }

  tasks.uncanceled(forever, () => saving.save_with_retries(job, outcome))
  match verdict {
    // The trouble is with the relay, so the queue goes easy on it.
    :busy(e) => fail error.with_retry_after(e, timing.wait_after(:relay_is_busy(e.wait())))
    :retry(e) => fail put_off(job, e)
    :done(_) | :give_up(_, _) | :outcome_unknown(_) => {}
  }
}

// Delays just this mail, whereas a failure would slow the whole queue.
fn put_off(job: Job, problem: error.Error) -> error.Error {
  Log.line("notice {job.value.notice_id} will be tried again: {problem}")
  age = Clock.now() - job.added_at
  jobs.again_in(timing.wait_after(:mail_is_put_off(problem.wait(), age)))
}

spec fn is_answer(notice_id: Int, outcome: Outcome) -> Bool {
  any hand_over(_, id, attempt, draft) returned verdict {
    id == notice_id
      and outcome.attempt == attempt
      and outcome.letter == draft
      and outcome.status == notices.status_after(verdict)
  }
}

// The relay discards the mail unless `confirm` returns true.
fn hand_over(mailer: Mailer, notice_id: Int, attempt: Str, draft: Letter) -> error.Verdict<Text> {
  claim mail.try_send_smtp_if.calls.size <= 1
  claim last mail.try_send_smtp_if returned verdict and identical(verdict, result)

  // The mail is the letter that's reserved, and has no other recipient.
  claim before mail.try_send_smtp_if(_, _, message, _, _, _) {
    message.to is [to]
      and to.address.as_str() == draft.to_email
      and message.cc.is_empty()
      and message.bcc.is_empty()
      and message.subject == draft.subject
      and message.text == draft.text
  }

  mail.try_send_smtp_if(mailer.relay, "", mailer.mail_of(draft), confirm: () => {
    // It's only completed once the reservation has committed.
    claim if succeeds and result {
      last db.transaction<Bool> returned true
        and last reserve_if_unchanged(_, notice_id, attempt, draft) returned true
    }

    tasks.limit_waits(timing.reservation_limit, () => {
      db.transaction(tx => reserve_if_unchanged(edit tx, notice_id, attempt, draft))
        and not tasks.is_canceled()
    })
  })
}

// What a waiting notice should say now. It may have waited for hours, so this applies the filter
// and the rules again, and withdraws the notice if its member is no longer in the audience.
fn letter_to_send(edit tx: Tx, notice_id: Int) -> Letter? {
  // A letter is for the notice's own member, whom this transaction has found in the audience of the
  // notice's own maintenance, which isn't cancelled.
  claim if succeeds and result is some(draft) {
    last notices.find_waiting(_, notice_id) returned some(notice)
      and last maintenances.find(_, notice.maintenance_id) returned maintenance
      and not maintenance.cancelled
      and last audience.of(_, maintenance) returned found
      and any one in found {
        one.member.id.value == notice.member_id and letter.write(maintenance, one) == draft
      }
  }

  // A notice is only withdrawn if it's too late, or its member isn't in the audience.
  claim before notices.withdraw(_, id, _) {
    id == notice_id
      and last notices.find_waiting(_, notice_id) returned some(notice)
      and last maintenances.find(_, notice.maintenance_id) returned maintenance
      and ((last Clock.now returned now and now >= maintenance.ends_at)
        or (last audience.of(_, maintenance, some(notice.member_id)) returned found
          and every one in found { one.member.id.value != notice.member_id }))
  }

  notice = try notices.find_waiting(edit tx, notice_id)
  maintenance = maintenances.find(edit tx, notice.maintenance_id)
  if maintenance.has_ended_by_server_clock() {
    notices.withdraw(edit tx, notice_id, "the maintenance ended before it could be sent")
    return none
  }

  found = audience.of(edit tx, maintenance, only_id: notice.member_id)
  affected = found.first_where(one => one.member.id.value == notice.member_id) else {
    notices.withdraw(edit tx, notice_id, "the member is no longer in the audience")
    return none
  }

  letter.write(maintenance, affected)
}

fn reserve_if_unchanged(edit tx: Tx, notice_id: Int, attempt: Str, draft: Letter) -> Bool {
  claim if succeeds {
    result == notices.reserve(_, notice_id, attempt, draft) returned _
  }

  // It's reserved exactly when every word of the draft is still right.
  claim before notices.reserve(_, _, _, _) {
    last letter_to_send(_, notice_id) returned some(draft)
  }

  claim if succeeds {
    result == last letter_to_send(_, notice_id) returned some(draft)
  }

  is_current = letter_to_send(edit tx, notice_id) is some(latest) and latest == draft
  if is_current { notices.reserve(edit tx, notice_id, attempt, draft) }
  is_current
}

fn problem_of(verdict: error.Verdict<Text>) -> Text? {
  match verdict {
    :done(_) => none
    :give_up(e, _) | :retry(e) | :busy(e) | :outcome_unknown(e) => e.operator_message()
  }
}
