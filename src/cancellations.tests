// Cancelling a maintenance: the request, and what becomes of its notices.
import keys
import sql
import tasks
import server/scenarios { becomes_true, checkpoint, consistently, set_peer }
import ./exchanges { record_acme_again, with_exchange, with_maintenance }
import ./mails {
  becomes_idle, notices_of, problems, recipients, send, send_while_relay_is_down, statuses,
  try_send,
}
import ./scene { PlanBody, is_held_by, operator, taking, test_keys, with_server }
import ./scripted_relay { answer, completes_mail, restart_with_working_relay, with_mail_under_way }

with scenarios
with Keys, keys.KeyChecks = test_keys()

// ## The request

test "a cancellation changes one field of one maintenance, and can be repeated even after the end" {
  with_exchange(acme: [1], () => {
    for _ in 0..2 { _ = scene.plan(PlanBody { switch_ids: [1] }) }
    planned = operator().get("/maintenances/1").body
    expect planned.ends_with(`"cancelled":false}`)

    cancelled = planned.replace(`"cancelled":false`, `"cancelled":true`)
    for _ in 0..3 {
      reply = scene.cancel(1)
      expect reply.status() == 200 and reply.body == cancelled
      expect operator().get("/maintenances/1").body == cancelled
      scenarios.move_clock(12h)
    }

    expect scene.cancel(2).status() == 409 and scene.cancel(9).status() == 404
    expect operator().get("/maintenances").json_at("items.1.cancelled") == "false"
  })
}

test "a cancelled maintenance can't be sent, but can be deleted if it has no notices" {
  with_exchange(acme: [1], () => {
    for _ in 0..2 { _ = scene.plan(PlanBody { switch_ids: [1] }) }
    expect send(2) == 1
    for id in 1..3 {
      expect scene.cancel(id).status() == 200
      expect try_send(id).status() == 409
    }

    expect operator().delete("/maintenances/1").status() == 204
    expect operator().delete("/maintenances/2").status() == 409
  })
}

const planned_earlier: Sql = """
  insert into maintenance values
    (1, 'Upgrade', '', now(), now() + '1 day', array[7], array[8], 'all', 'true')
  """

test "a maintenance from before there were cancellations isn't cancelled, and can be" {
  with_server(inserts: [planned_earlier], before: :overlaps_and_cancellations, () => {
    expect operator().get("/maintenances/1").json_at("cancelled") == "false"
    expect scene.cancel(1).json_at("cancelled") == "true"
  })
}

// ## Its notices

test "a cancellation withdraws its own waiting notices at once, and they're never mailed" {
  with_exchange(acme: [1, 2], bolt: [1, 2, 3], cirrus: [2], () => {
    _ = scene.plan(taking(1))
    _ = scene.plan(PlanBody { ..taking(3), title: "Other" })
    since = checkpoint()
    expect send_while_relay_is_down(1) == 2
    expect send(2) == 1
    expect scene.cancel(1).status() == 200
    expect statuses(1) == "withdrawn withdrawn"
    expect problems(1) == "the maintenance was cancelled the maintenance was cancelled"

    set_peer("smtp", :ok)
    expect becomes_idle(10m) and statuses(1) == "withdrawn withdrawn"
    expect since.outgoing_calls("MAIL").map(mail => Text(mail.header("subject")))
      == ["Maintenance, loss of redundancy: Other"]
  })
}

test "a cancellation leaves other notices as they are, and mails nobody" {
  (relay, status) =
    each((scenarios.PeerResponse.ok, "sent"), (:drop, "unconfirmed"), (:status(550), "refused"))
  with_maintenance(_ => {
    set_peer("smtp", relay)
    _ = send(1)
    expect becomes_idle(10m) and statuses(1) == "{status} {status}"

    (before, since) = (notices_of(1).body, checkpoint())
    expect scene.cancel(1).status() == 200
    expect consistently(2s, () => recipients(since) == "")
    expect notices_of(1).body == before
  })
}

test "a cancellation frees a mailed member, who isn't mailed again if it's recorded again" {
  (relay, status) = each((scenarios.PeerResponse.ok, "sent"), (:drop, "unconfirmed"))
  with_exchange(acme: [1], () => {
    for _ in 0..2 { _ = scene.plan(taking(1)) }
    set_peer("smtp", relay)
    for id in 1..3 { _ = try_send(id) }
    expect becomes_idle(10m) and statuses(1) == status

    since = checkpoint()
    for id in 1..3 {
      expect is_held_by(operator().delete("/members/1"), id)
      expect scene.cancel(id).status() == 200
    }

    expect operator().delete("/members/1").status() == 204
    record_acme_again("noc@acme.example")
    expect try_send(1).status() == 409
    expect consistently(2s, () => recipients(since) == "")
  })
}

test "a mail is broken off if its maintenance is cancelled at the last moment" {
  with_mail_under_way(_ => {
    expect scene.cancel(1).status() == 200
    expect not completes_mail()
    expect becomes_idle(10m)
    expect statuses(1) == "withdrawn" and problems(1).contains("cancelled")
  })
}

test "a mail that the relay has yet to answer for is settled, but never tried again" {
  set_time_limit(120s)
  (reply, status) =
    each(("250 ok", "sent"), ("451 later", "withdrawn"), ("552 5.3.4 too large", "refused"))
  with_mail_under_way(since => {
    expect completes_mail()
    expect scene.cancel(1).status() == 200 and statuses(1) == "unconfirmed"

    _ = answer(reply)
    expect becomes_true(1m, () => statuses(1) != "unconfirmed")
    expect statuses(1) == status
    if status == "withdrawn" { expect problems(1).contains("cancelled") }

    restart_with_working_relay()
    expect becomes_idle(10m) and statuses(1) == status and recipients(since) == ""
  })
}

test "however a send races a cancellation, only mail that was already handed over goes out" {
  set_time_limit(120s)
  with_maintenance(since => {
    is_sent_first = each(false, true)
    answered = simulate(only: [], () => {
      if is_sent_first { _ = send(1) }
      tasks.map_index(3, at => {
        if at == 0 {
          expect try_send(1).status() is 202 | 409
          return ""
        }

        expect scene.cancel(1).status() == 200
        statuses(1)
      })
    })

    expect becomes_idle(10m)
    for listed in answered[1..] { expect listed.replace("unconfirmed", "sent") == statuses(1) }

    expect statuses(1).words().all(status => status == "sent" or status == "withdrawn")
    expect since.outgoing_calls("MAIL").size == statuses(1).count("sent")
  })
}
