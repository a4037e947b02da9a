// What the queue has to keep to, whatever crashes: a mail for each member, never two, and only so
// many tries at once.
import keys
import server/scenarios { becomes_true, kill, set_peer, start, wait }
import ../exchanges { with_maintenance }
import ../fake_relay { FakeRelay, Relay, Trouble, mailed, send_into, with_members }
import ../mails { becomes_idle, mails_to, notices_of, recipients, send, statuses, try_send }
import ../scene { each_of, taking, test_keys }
import ../scripted_relay { start_with_working_relay, with_mail_under_way }

with scenarios
with Keys, keys.KeyChecks = test_keys()
with Relay = FakeRelay.new()

test "notices wait for a relay that's down, even across a restart" {
  with_maintenance(since => {
    set_peer("smtp", :down)
    _ = send(1)
    wait(10s)
    expect statuses(1) == "waiting waiting"
    expect notices_of(1).contains("problem")

    kill()
    set_peer("smtp", :ok)
    start([])
    expect becomes_true(5m, () => statuses(1) == "sent sent")
    expect recipients(since) == "Acme Bolt"
  })
}

test "a crash before the mail's last line doesn't lose the notice" {
  with_mail_under_way(since => {
    kill()
    start_with_working_relay()
    expect becomes_true(5m, () => statuses(1) == "sent")
    expect recipients(since) == "Acme"
  })
}

test "a crash while the relay has the mail doesn't lead to a second copy" {
  with_maintenance(since => {
    set_peer("smtp", :slow(5s))
    _ = send(1)
    expect becomes_true(1m, () => statuses(1) == "unconfirmed unconfirmed")
    wait(1s)
    kill()
    set_peer("smtp", :ok)
    start([])
    wait(2m)
    expect recipients(since) == "Acme Bolt" and statuses(1) == "unconfirmed unconfirmed"
  })
}

test "whatever fails, nobody gets two notices, and a missing one is listed as unconfirmed" {
  set_time_limit(5m)
  with_maintenance(since => {
    simulate(() => {
      _ = try_send(1)
      wait(1s)
    })

    // The first request may have been lost.
    expect becomes_true(1m, () => try_send(1).end is :status(202))
    expect becomes_idle(30m)

    listed = notices_of(1)
    expect each_of(listed, "items", "email") == "noc@acme.example noc@bolt.example"
    for at, name in ["Acme", "Bolt"] {
      (status, mails) = (listed.text_at("items.{at}.status"), mails_to(since, name).size)
      expect (status == "sent" and mails == 1) or (status == "unconfirmed" and mails <= 1)
    }

    expect since.outgoing_calls("MAIL").size
      == mails_to(since, "Acme").size + mails_to(since, "Bolt").size
  })
}

test "a copy makes at most eight tries at once, even for two maintenances or with no lease" {
  with_members(10, () => {
    _ = scene.plan(taking(1))
    send_into(Trouble { step: :last_line, reply: "250 ok", delay: 90s })
    expect send(2) == 10
    wait(5s)
    Relay.set_trouble(none)
    set_peer("sql", :down)
    wait(30s)
    set_peer("sql", :ok)
    wait(50s)
    expect Relay.clients() <= 8
    expect becomes_idle(1m) and mailed().size == 20
  })
}
