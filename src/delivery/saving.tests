// The relay's answer has to be saved, even if the database is away when it comes.
import keys
import tasks
import server/scenarios { becomes_true, set_peer, start, wait }
import ../fake_relay {
  FakeRelay, Relay, Step, Trouble, mailed, send_into, send_until_last_line, with_members,
}
import ../mails { becomes_idle, problems, statuses }
import ../scene { test_keys }

with scenarios
with Keys, keys.KeyChecks = test_keys()
with Relay = FakeRelay.new()

fn lose_database_at_last_line(reply: Text?, delay: Duration) {
  send_until_last_line(reply, delay)
  set_peer("sql", :down)
}

test "each answer of the relay's is acted on, even if the database is away when it comes" {
  set_time_limit(120s)
  (reply, status, tries, accepted) = each<(Text, Text, Int, Int)>(
    ("250 ok", "sent", 1, 1),
    ("451 try later", "sent", 2, 1),
    ("552 5.3.4 too large", "refused", 1, 0),
  )
  with_members(1, () => {
    lose_database_at_last_line(reply, 1s)
    wait(1s + each(1s, 10s, 1m))
    set_peer("sql", :ok)

    // What was saved outlasts the copy that saved it.
    wait(10s)
    scenarios.send_sigterm()
    start([])
    wait(10m, jumps: 20)
    expect (statuses(1), Relay.mails().size, mailed().size) == (status, tries, accepted)
  })
}

test "an answer that follows a cancellation is saved after an outage, and nothing is tried again" {
  set_time_limit(120s)
  (reply, status) =
    each(("250 ok", "sent"), ("451 later", "withdrawn"), ("552 5.3.4 too large", "refused"))
  with_members(1, () => {
    send_until_last_line(reply, 2s)
    expect scene.cancel(1).status() == 200 and statuses(1) == "unconfirmed"
    set_peer("sql", :down)
    wait(5s)
    set_peer("sql", :ok)

    expect becomes_true(1m, () => statuses(1) != "unconfirmed")
    expect statuses(1) == status
    if status == "withdrawn" { expect problems(1).contains("cancelled") }

    scenarios.send_sigterm()
    start([])
    expect becomes_idle(10m) and statuses(1) == status and Relay.mails().size == 1
  })
}

test "an answer that comes 20 seconds into an outage is saved, however long that lasts" {
  set_time_limit(120s)
  (reply, status, tries) = each<(Text?, Text, Int)>(
    ("451 4.3.0 try later", "sent", 2),
    ("250 ok", "sent", 1),
    (none, "unconfirmed", 1),
  )
  with_members(1, () => {
    lose_database_at_last_line(reply, 20s)
    wait(each(25s, 10m))
    set_peer("sql", :ok)

    wait(2m)
    expect (statuses(1), Relay.mails().size) == (status, tries)
    expect mailed().size == statuses(1).count("sent") and becomes_idle(1s)
  })
}

test "a deferral is saved after an outage that's longer than a try may take" {
  set_time_limit(120s)
  with_members(1, () => {
    lose_database_at_last_line("451 4.3.0 try later", 1s)
    for _ in 0..4 { wait(10m) }
    set_peer("sql", :ok)
    expect becomes_true(2m, () => mailed().size == 1) and becomes_idle(5s) and statuses(1) == "sent"
  })
}

test "a deferral is saved at SIGTERM, if the database is back within five seconds" {
  set_time_limit(120s)
  with_members(1, () => {
    lose_database_at_last_line("451 4.3.0 try later", 1s)
    wait(each(3s, 1m))
    back_after = each(3s, 5s)
    _ = tasks.all(
      () => scenarios.send_sigterm(),
      () => {
        _ = tasks.sleep(back_after)
        set_peer("sql", :ok)
      },
    )

    start([])
    expect becomes_true(2m, () => statuses(1) == "sent")
    expect mailed() == ["noc@m1.example"]
  })
}

test "the server still stops if the database or the relay never answers" {
  with_members(1, () => {
    if each(true, false) {
      lose_database_at_last_line("451 4.3.0 try later", 1s)
    } else {
      send_into(Trouble { step: each(Step.greeting, :last_line), reply: none, delay: 1h })
    }

    wait(3s)
    began = Clock.monotonic()
    scenarios.send_sigterm()
    expect Clock.monotonic() - began < 27s
  })
}

type Outage = is_cut_off | stalls | goes_silent

// There are more members than a copy tries at once, so an outage finds mails at every step.
fn check_outage(outage: Outage, begins_after: Duration, lasts: Duration, trouble: Trouble) {
  with_members(10, () => {
    send_into(trouble)
    wait(begins_after)
    match outage {
      :is_cut_off => set_peer("sql", :down, optional: true)
      :stalls => set_peer("sql", :stall, optional: true)
      :goes_silent => scenarios.silence_connections("sql")
    }

    wait(lasts)
    set_peer("sql", :ok)
    Relay.set_trouble(none)

    expect becomes_true(10m, () => statuses(1) == "sent ".repeat(10).trim()) and becomes_idle(10m)
    expect mailed().size == 10 and Set.of(mailed()).size == 10
  })
}

type Milliseconds = Int where 0 <= it <= 1000
type Seconds = Int where 0 <= it <= 60

test "whenever the database goes away, each member ends up with one mail and a notice that's sent" (
  outage: Outage,
  begins_after: Milliseconds,
  lasts: Seconds,
  step: Step,
  delay: Seconds,
  defers: Bool,
) {
  set_time_limit(5m)
  check_outage(outage, Duration.from_ms(begins_after), Duration.from_seconds(lasts), Trouble {
    step,
    reply: if defers { "451 4.3.0 try later" } else { step.usual_reply },
    delay: Duration.from_seconds(delay) / 3,
  })
}

test "mails that a slow relay accepts are saved as sent, though the database stalled meanwhile" {
  check_outage(:stalls, 124ms, 12s, Trouble { step: :last_line, reply: "250 ok", delay: 20s })
}
