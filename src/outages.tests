// Mail that has to outlast an outage of the database or of the relay.
import keys
import tasks
import server/db { Schema }
import server/scenarios { becomes_true, set_peer, start, wait }
import server/test_db
import ./database
import ./fake_relay { FakeRelay, Relay, Step, Trouble }
import ./mails { becomes_idle, send, statuses, try_send }
import ./main
import ./scene { operator, test_keys }

with scenarios
with Keys, keys.KeyChecks = test_keys()
with Relay = FakeRelay.new()

// Maintenance 1 takes down the only port of each member. Their addresses are m1@example.net and so
// on.
fn with_members(count: Int, steps: fn()) {
  test_db.run(
    main.main,
    database.Migrations.steps,
    settings: fake_relay.settings,
    beside: fake_relay.serve,
    () => {
      line_card_id = scene.add_line_card(scene.add_switch("ams-1", "Amsterdam"), 0)
      for number in 1..=count {
        member_id = scene.add_member("m{number}", number)
        _ = scene.add_port(member_id, scene.PortBody { line_card_id, number })
      }

      _ = scene.add_filter("all", "true")
      scene.plan_first()
      steps()
    },
  )
}

fn send_into(trouble: Trouble) {
  Relay.set_trouble(trouble)
  expect try_send(1).status() == 202
}

// The address of each mail that the relay has accepted.
fn mailed() -> List<Text> {
  Relay.mails().filter(mail => mail.is_accepted).map(mail => mail.to)
}

// ## When the database is away

// Sends, and cuts the database off once the relay has the mail's last line. The relay answers that
// after `delay`, and takes any later mail.
fn lose_database_at_last_line(reply: Text?, delay: Duration) {
  send_into(Trouble { step: :last_line, reply, delay })
  expect becomes_true(5s, () => Relay.mails().size == 1)
  set_peer("sql", :down)
  Relay.set_trouble(none)
}

test "an answer that comes 20 seconds into an outage is saved, however long that lasts" {
  set_time_limit(120s)
  (reply, status, tries) = each<(Text?, Text, Int)>(
    ("451 4.3.0 try later", "sent", 2),
    ("250 ok", "sent", 1),
    (none, "unconfirmed", 1),
  )
  with_members(1, () => {
    lose_database_at_last_line(reply, 20s)
    wait(each(25s, 10m))
    set_peer("sql", :ok)

    wait(2m)
    expect (statuses(1), Relay.mails().size) == (status, tries)
    expect mailed().size == statuses(1).count("sent") and becomes_idle(1s)
  })
}

test "a deferral is saved after an outage that's longer than a try may take" {
  set_time_limit(120s)
  with_members(1, () => {
    lose_database_at_last_line("451 4.3.0 try later", 1s)
    for _ in 0..4 { wait(10m) }
    set_peer("sql", :ok)
    expect becomes_true(2m, () => mailed().size == 1) and becomes_idle(5s) and statuses(1) == "sent"
  })
}

test "a deferral is saved at SIGTERM, if the database is back within five seconds" {
  set_time_limit(120s)
  with_members(1, () => {
    lose_database_at_last_line("451 4.3.0 try later", 1s)
    wait(each(3s, 1m))
    back_after = each(3s, 5s)
    _ = tasks.all(
      () => scenarios.send_sigterm(),
      () => {
        _ = tasks.sleep(back_after)
        set_peer("sql", :ok)
      },
    )

    start([])
    expect becomes_true(2m, () => statuses(1) == "sent")
    expect mailed() == ["m1@example.net"]
  })
}

test "the server still stops if the database or the relay never answers" {
  with_members(1, () => {
    if each(true, false) {
      lose_database_at_last_line("451 4.3.0 try later", 1s)
    } else {
      send_into(Trouble { step: each(Step.greeting, :last_line), reply: none, delay: 1h })
    }

    wait(3s)
    began = Clock.monotonic()
    scenarios.send_sigterm()
    expect Clock.monotonic() - began < 27s
  })
}

type Outage = is_cut_off | stalls | goes_silent

// There are more members than a copy tries at once, so an outage finds mails at every step.
fn check_outage(outage: Outage, begins_after: Duration, lasts: Duration, trouble: Trouble) {
  with_members(10, () => {
    send_into(trouble)
    wait(begins_after)
    match outage {
      :is_cut_off => set_peer("sql", :down, optional: true)
      :stalls => set_peer("sql", :stall, optional: true)
      :goes_silent => scenarios.silence_connections("sql")
    }

    wait(lasts)
    set_peer("sql", :ok)
    Relay.set_trouble(none)

    expect becomes_true(10m, () => statuses(1) == "sent ".repeat(10).trim()) and becomes_idle(10m)
    expect mailed().size == 10 and Set.of(mailed()).size == 10
  })
}

type Milliseconds = Int where 0 <= it <= 1000
type Seconds = Int where 0 <= it <= 60

test "whenever the database goes away, each member ends up with one mail and a notice that's sent" (
  outage: Outage,
  begins_after: Milliseconds,
  lasts: Seconds,
  step: Step,
  delay: Seconds,
  defers: Bool,
) {
  set_time_limit(5m)
  check_outage(outage, Duration.from_ms(begins_after), Duration.from_seconds(lasts), Trouble {
    step,
    reply: if defers { "451 4.3.0 try later" } else { step.usual_reply },
    delay: Duration.from_seconds(delay) / 3,
  })
}

test "mails that a slow relay accepts are saved as sent, though the database stalled meanwhile" {
  check_outage(:stalls, 124ms, 12s, Trouble { step: :last_line, reply: "250 ok", delay: 20s })
}

// ## When the relay recovers

// Sends to 20 members while the relay has this trouble.
fn check_recovery(trouble: Trouble, lasts: Duration) {
  with_members(20, () => {
    send_into(trouble)
    wait(lasts, jumps: 20)
    expect mailed().is_empty()

    Relay.set_trouble(none)
    expect becomes_true(90s, () => mailed().size == 20)
    expect becomes_idle(5s) and Set.of(mailed()).size == 20
  })
}

test "mail resumes soon after a relay that hung up or said 421 recovers" {
  set_time_limit(5m)
  (reply, lasts) = each<(Text?, Duration)>((none, 270s), ("421 busy", 1m), ("421 busy", 1h))
  check_recovery(Trouble { step: each(Step.greeting, :recipient), reply }, lasts)
}

test "an address that was turned down for an hour is mailed soon after it's corrected" {
  set_time_limit(120s)
  with_members(1, () => {
    send_into(Trouble { step: :recipient, reply: "554 5.7.1 not allowed", to: "m1@" })
    wait(1h, jumps: 20)
    expect statuses(1) == "waiting"

    corrected = scene.member_body("m1", 1, "noc@example.net")
    expect operator().put("/members/1", corrected).status() == 200
    expect becomes_true(90s, () => statuses(1) == "sent") and mailed() == ["noc@example.net"]
  })
}

table Answer       | reply: Str? {
  hangs_up         | none
  is_closing       | "421 4.3.2 shutting down"
  defers           | "451 4.3.0 try later"
  is_full          | "452 4.2.2 mailbox full"
  wants_login      | "530 5.7.0 sign in first"
  has_no_such_user | "550 5.1.1 no such user"
  has_policy       | "554 5.7.1 not allowed"
  talks_nonsense   | "what?"
}

type OutageSeconds = Int where 1 <= it <= 600

// A delay of over 20 seconds is a relay that has stopped answering.
test "whatever the relay answered, no notice still waits 90 seconds after it recovers" (
  step: Step,
  answer: Answer,
  delay: Seconds,
  lasts: OutageSeconds,
) {
  set_time_limit(5m)
  with_members(10, () => {
    send_into(Trouble { step, reply: answer.reply, delay: Duration.from_seconds(delay) * 2 / 5 })
    wait(Duration.from_seconds(lasts))
    Relay.set_trouble(none)

    expect becomes_idle(90s) and not statuses(1).contains("waiting")
    expect mailed().size == statuses(1).count("sent") and Set.of(mailed()).size == mailed().size
  })
}

test "however many addresses the relay puts off, they hold up no other" {
  set_time_limit(120s)
  (step, reply) =
    each<(Step, Text?)>((:recipient, "451 later"), (:last_line, "451 later"), (:recipient, none))

  // These are m1, m10 to m19, and m100 to m199.
  with_members(200, () => {
    send_into(Trouble { step, reply, to: "m1" })
    expect becomes_true(10s, () => mailed().size == 200 - 111)
  })
}

test "a relay that turns the server away isn't asked once for each notice" {
  with_members(40, () => {
    send_into(Trouble { step: :greeting, reply: "554 5.7.1 go away" })
    wait(50s)
    expect Relay.clients() <= 8
  })
}

test "a copy makes at most eight tries at once, even for two maintenances or with no lease" {
  with_members(10, () => {
    scene.plan_first()
    send_into(Trouble { step: :last_line, reply: "250 ok", delay: 90s })
    expect send(2) == 10
    wait(5s)
    Relay.set_trouble(none)
    set_peer("sql", :down)
    wait(30s)
    set_peer("sql", :ok)
    wait(50s)
    expect Relay.clients() <= 8
    expect becomes_idle(1m) and mailed().size == 20
  })
}
