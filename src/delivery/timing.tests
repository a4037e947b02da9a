// When a mail that didn't go is tried again.
import keys
import server/scenarios { becomes_true, set_peer, wait }
import ../exchanges { with_maintenance, with_sample_exchange }
import ../fake_relay {
  FakeRelay, Relay, Step, Trouble, mailed, send_into, send_until_last_line, with_members,
}
import ../mails { becomes_idle, recipients, send, send_while_relay_is_down, statuses }
import ../scene { PlanBody, operator, test_keys }

with scenarios
with Keys, keys.KeyChecks = test_keys()
with Relay = FakeRelay.new()

test wait_after {
  :relay_is_busy(0s)        => 0s
  :relay_is_busy(1h)        => 1m
  :mail_is_put_off(0s, 0s)  => 1s
  :mail_is_put_off(30s, 5s) => 30s
  :mail_is_put_off(5s, 30s) => 30s
  :mail_is_put_off(0s, 1h)  => 1m
  :reserved_mail_did_not_go => 1m
}

test "a deferred mail is tried again" {
  with_maintenance(since => {
    set_peer("smtp", :status(451))
    _ = send(1)
    wait(10s)
    expect statuses(1) == "waiting waiting"

    set_peer("smtp", :ok)
    wait(10m, jumps: 20)
    expect statuses(1) == "sent sent" and recipients(since) == "Acme Bolt"
  })
}

test "a try waits out nine minutes of silence after the last line, so a late deferral isn't missed" {
  set_time_limit(120s)
  with_members(1, () => {
    send_until_last_line("451 4.3.0 try later", 9m)
    for _ in 0..9 {
      wait(59s)
      expect statuses(1) == "unconfirmed" and Relay.mails().size == 1
    }

    expect becomes_true(9s + 2m, () => statuses(1) == "sent")
    expect mailed().size == 1
  })
}

test "notices outlast a relay that's down for days" {
  with_sample_exchange(() => {
    _ = scene.plan(PlanBody {
      starts_at: "2027-04-01T02:00:00Z",
      ends_at: "2027-04-01T04:00:00Z",
      switch_ids: [2],
    })

    expect send_while_relay_is_down(1) == 2
    for _ in 0..14 {
      scenarios.move_clock(12h)
      wait(2m, jumps: 4)
    }

    set_peer("smtp", :ok)
    wait(30m, jumps: 30)
    expect statuses(1) == "sent sent"
  })
}

// ## How soon mail resumes

// Sends to 20 members while the relay has this trouble.
fn check_recovery(trouble: Trouble, lasts: Duration) {
  with_members(20, () => {
    send_into(trouble)
    wait(lasts, jumps: 20)
    expect mailed().is_empty()

    Relay.set_trouble(none)
    expect becomes_true(90s, () => mailed().size == 20)
    expect becomes_idle(5s) and Set.of(mailed()).size == 20
  })
}

test "mail resumes soon after a relay that hung up or said 421 recovers" {
  set_time_limit(5m)
  (reply, lasts) = each<(Text?, Duration)>((none, 270s), ("421 busy", 1m), ("421 busy", 1h))
  check_recovery(Trouble { step: each(Step.greeting, :recipient), reply }, lasts)
}

test "an address that was turned down for an hour is mailed soon after it's corrected" {
  set_time_limit(120s)
  with_members(1, () => {
    send_into(Trouble { step: :recipient, reply: "554 5.7.1 not allowed", to: "noc@m1." })
    wait(1h, jumps: 20)
    expect statuses(1) == "waiting"

    corrected = scene.member_body("m1", 1, "noc@new.example")
    expect operator().put("/members/1", corrected).status() == 200
    expect becomes_true(90s, () => statuses(1) == "sent") and mailed() == ["noc@new.example"]
  })
}

table Answer       | reply: Str? {
  hangs_up         | none
  is_closing       | "421 4.3.2 shutting down"
  defers           | "451 4.3.0 try later"
  is_full          | "452 4.2.2 mailbox full"
  wants_login      | "530 5.7.0 sign in first"
  has_no_such_user | "550 5.1.1 no such user"
  has_policy       | "554 5.7.1 not allowed"
  talks_nonsense   | "what?"
}

type DelaySeconds = Int where 0 <= it <= 60
type OutageSeconds = Int where 1 <= it <= 600

// A delay of over 20 seconds is a relay that has stopped answering.
test "whatever the relay answered, no notice still waits 90 seconds after it recovers" (
  step: Step,
  answer: Answer,
  delay: DelaySeconds,
  lasts: OutageSeconds,
) {
  set_time_limit(5m)
  with_members(10, () => {
    send_into(Trouble { step, reply: answer.reply, delay: Duration.from_seconds(delay) * 2 / 5 })
    wait(Duration.from_seconds(lasts))
    Relay.set_trouble(none)

    expect becomes_idle(90s) and not statuses(1).contains("waiting")
    expect mailed().size == statuses(1).count("sent") and Set.of(mailed()).size == mailed().size
  })
}

test "however many addresses the relay puts off, they hold up no other" {
  set_time_limit(120s)
  (step, reply) =
    each<(Step, Text?)>((:recipient, "451 later"), (:last_line, "451 later"), (:recipient, none))

  // These are m1, m10 to m19, and m100 to m199.
  with_members(200, () => {
    send_into(Trouble { step, reply, to: "noc@m1" })
    expect becomes_true(10s, () => mailed().size == 200 - 111)
  })
}

test "a relay that turns the server away isn't asked once for each notice" {
  with_members(40, () => {
    send_into(Trouble { step: :greeting, reply: "554 5.7.1 go away" })
    wait(50s)
    expect Relay.clients() <= 8
  })
}
