// One attempt at a mail: what it checks, and what it makes of the relay's answer.
import keys
import tasks
import server/scenarios { becomes_true, consistently, set_peer, wait }
import server/test_db
import ../exchanges { with_exchange, with_maintenance }
import ../mails { mails_to, notices_of, recipients, send, send_while_relay_is_down, statuses }
import ../scene {
  PlanBody, change_email, change_port, each_of, in_2035, is_held_by, operator, taking, test_keys,
}
import ../scripted_relay {
  answer, completes_mail, restart_with_working_relay, rewritten_mail, with_mail_under_way,
}

with scenarios
with Keys, keys.KeyChecks = test_keys()

// ## The relay's answer

test "a mail that the relay took but never confirmed isn't sent again" {
  with_maintenance(since => {
    set_peer("smtp", each(:drop, :stall))
    _ = send(1)
    expect becomes_true(10s, () => recipients(since) == "Acme Bolt")
    set_peer("smtp", :ok)
    wait(20m, jumps: 20)
    expect send(1) == 0
    expect consistently(5s, () => recipients(since) == "Acme Bolt")
    expect statuses(1) == "unconfirmed unconfirmed"
  })
}

test "a mail that the relay refuses is listed" {
  with_maintenance(since => {
    set_peer("smtp", :status(550))
    _ = send(1)
    wait(10s)
    expect statuses(1) == "refused refused" and recipients(since) == ""
    expect notices_of(1).text_at("items.0.problem").contains("550")
  })
}

test "a mail that's deferred after its last line is tried again" {
  with_mail_under_way(since => {
    expect completes_mail() and statuses(1) == "unconfirmed"
    _ = answer("451 try later")
    expect becomes_true(5s, () => statuses(1) == "waiting")
    restart_with_working_relay()
    wait(10m, jumps: 20)
    expect statuses(1) == "sent" and recipients(since) == "Acme"
  })
}

test "a mail that's refused after its last line can be sent again" {
  with_mail_under_way(since => {
    expect completes_mail()
    _ = answer("552 5.3.4 too large")
    expect becomes_true(5s, () => statuses(1) == "refused")
    restart_with_working_relay()
    expect send(1) == 1
    expect becomes_true(1m, () => statuses(1) == "sent")
    expect recipients(since) == "Acme"
  })
}

test "a refused notice shows the address that was refused, and not the one it was queued with" {
  with_maintenance(_ => {
    expect send_while_relay_is_down(1) == 2
    change_email(1, "Acme", "typo@example.net")

    set_peer("smtp", :status(550))
    expect becomes_true(5m, () => statuses(1) == "refused refused")
    expect notices_of(1).text_at("items.0.email") == "typo@example.net"
  })
}

test "whatever the relay does, a notice shows the address and impact of the mail last tried" {
  with_maintenance(_ => {
    expect send_while_relay_is_down(1) == 2
    change_email(2, "Bolt", "noc@new.example")
    change_port(4, scene.PortBody { line_card_id: 2, number: 2 })

    set_peer("smtp", each(:ok, :down, :drop, :status(451), :status(550)))
    wait(2m, jumps: 12)
    listed = notices_of(1)
    expect each_of(listed, "items", "email") == "noc@acme.example noc@new.example"
    expect each_of(listed, "items", "impact") == "loses_redundancy loses_redundancy"
  })
}

// ## When the records change while a notice waits

test "a notice that has waited says what's true when it's mailed" {
  with_maintenance(since => {
    expect send_while_relay_is_down(1) == 2
    change_port(4, scene.PortBody { line_card_id: 2, number: 2 })
    expect operator().delete("/members/1").status() == 204

    set_peer("smtp", :ok)
    expect becomes_true(5m, () => statuses(1) == "sent")
    expect recipients(since) == "Bolt"
    expect mails_to(since, "Bolt")[0].header("subject").contains("loss of redundancy")
    expect notices_of(1).text_at("items.0.impact") == "loses_redundancy"
  })
}

test "a member who leaves the filter while its notice waits isn't mailed until it's back" {
  with_maintenance(since => {
    change_port(5, scene.PortBody { line_card_id: 1, number: 3, speed_mbps: 100_000 })
    expect send_while_relay_is_down(1) == 3
    change_port(5, scene.PortBody { line_card_id: 1, number: 3, speed_mbps: 10_000 })

    set_peer("smtp", :ok)
    expect becomes_true(5m, () => statuses(1) == "sent sent withdrawn")
    expect send(1) == 0 and recipients(since) == "Acme Bolt"

    change_port(5, scene.PortBody { line_card_id: 1, number: 3, speed_mbps: 100_000 })
    expect send(1) == 1
    expect becomes_true(10s, () => recipients(since) == "Acme Bolt Cirrus")
  })
}

test "withdrawing one notice leaves the others to be mailed" {
  with_maintenance(since => {
    expect send_while_relay_is_down(1) == 2
    expect operator().delete("/sessions/1").status() == 204
    expect operator().delete("/ports/1").status() == 204
    expect becomes_true(5m, () => statuses(1) == "withdrawn waiting")

    set_peer("smtp", :ok)
    expect becomes_true(5m, () => statuses(1) == "withdrawn sent")
    expect recipients(since) == "Bolt"
  })
}

test "a notice that's still waiting when the maintenance ends is withdrawn" {
  with_maintenance(since => {
    expect send_while_relay_is_down(1) == 2
    scenarios.move_clock(24h)
    set_peer("smtp", :ok)
    expect becomes_true(5m, () => statuses(1) == "withdrawn withdrawn")
    expect recipients(since) == ""
  })
}

// ## When they change in the middle of a mail

test "a mail is broken off if its member leaves the filter at the last moment" {
  with_mail_under_way(_ => {
    change_email(1, "renamed", "noc@acme.example")
    expect not completes_mail()
    expect statuses(1) == "withdrawn"
  })
}

test "a mail is broken off and written again if its address changes at the last moment" {
  with_mail_under_way(since => {
    change_email(1, "Acme", "noc@new.example")
    expect not completes_mail()
    restart_with_working_relay()
    expect becomes_true(10m, () => statuses(1) == "sent")
    expect recipients(since) == "" and mails_to(since, "New").size == 1
    expect notices_of(1).text_at("items.0.email") == "noc@new.example"
  })
}

test "a member who gains a working port at the last moment isn't told that it'll lose service" {
  with_mail_under_way("Bolt", since => {
    _ = scene.add_port(2, scene.PortBody { line_card_id: 2, number: 9 })
    expect rewritten_mail(since, "Bolt").header("subject").contains("loss of redundancy")
    expect notices_of(1).text_at("items.0.impact") == "loses_redundancy"
  })
}

test "a member who loses its last working port at the last moment is told so" {
  with_mail_under_way(since => {
    expect operator().delete("/ports/2").status() == 204
    expect rewritten_mail(since, "Acme").header("subject").contains("loss of service")
  })
}

test "a maintenance that's planned at the last moment counts" {
  with_mail_under_way(since => {
    _ = scene.plan(PlanBody { switch_ids: [2] })
    rewritten = rewritten_mail(since, "Acme")
    expect rewritten.header("subject").contains("loss of service")
    expect rewritten.contains("- Maintenance 2, from")
  })
}

test "a port that's added to the affected gear at the last moment is named" {
  with_mail_under_way(since => {
    _ = scene.add_port(1, scene.PortBody { line_card_id: 1, number: 9 })
    expect rewritten_mail(since, "Acme").contains("ams-1 0/9")
  })
}

test "a mail is broken off if its member moves off the gear at the last moment" {
  with_mail_under_way("Cirrus", _ => {
    change_port(5, scene.PortBody { line_card_id: 2, number: 3 })
    expect not completes_mail()
    expect statuses(1) == "withdrawn"
  })
}

test "a mail is broken off if its member is deleted at the last moment" {
  with_mail_under_way(_ => {
    expect operator().delete("/members/1").status() == 204
    expect not completes_mail()
  })
}

test "a member can't be deleted while the relay is yet to answer for its mail" {
  with_mail_under_way(_ => {
    expect completes_mail()
    expect is_held_by(operator().delete("/members/1"), 1)
    _ = answer("250 ok")
    expect becomes_true(5s, () => statuses(1) == "sent")
  })
}

// ## Races for the reservation

// As when a copy of the server froze, and another took over its job.
test "an attempt leaves alone a notice that another has reserved" {
  with_mail_under_way(_ => {
    with db.Pool = db.new_pool(), db.Db = test_db.of_scene() {
      db.transaction(tx => {
        draft = letter_to_send(edit tx, 1) else panic("it's waiting")
        notices.reserve(edit tx, 1, "another attempt", draft)
      })
    }

    expect not completes_mail()
    expect consistently(5s, () => statuses(1) == "unconfirmed")
  })
}

// The test takes the steps of `reserve_if_unchanged`, and reads on before the last, to leave time
// for the extension. Maintenance 2 is listed in the letter, and 3 isn't until it's extended.
test "an attempt that read the old end can't reserve its notice once an extension is answered" {
  extended_id = each(1, 2, 3)
  with_exchange(acme: [1, 2], bolt: [1], () => {
    _ = scene.plan(taking(1))
    _ = scene.plan(taking(2, "03:00", "05:00"))
    _ = scene.plan(taking(2, "01:00", "02:00"))
    with db.Pool = db.new_pool(), db.Db = test_db.of_scene() {
      db.transaction(tx => {
        _ = notices.add_missing(edit tx, 1, audience.of(edit tx, maintenances.find(edit tx, 1)))
      })

      seen = simulate(only: [], () => tasks.map_index(2, at => {
        if at == 0 {
          expect scene.extend(extended_id, in_2035("06:00")).status() == 200
          return statuses(1)
        }

        db.transaction(tx => {
          draft = letter_to_send(edit tx, 1) else panic("it's waiting")
          for _ in 0..20 { _ = notices.find_waiting(edit tx, 1) }
          notices.reserve(edit tx, 1, "a slow attempt", draft)
          draft.text
        })
      }))

      (statuses_once_answered, mailed) = (seen[0], seen[1])
      expect statuses_once_answered == "unconfirmed waiting" or mailed.contains("06:00:00 GMT")
    }
  })
}
