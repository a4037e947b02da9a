// Whom a send reaches, the first time and when it's repeated.
import keys
import tasks
import server/scenarios { becomes_true, checkpoint, consistently, set_peer }
import ../exchanges { with_exchange, with_maintenance, with_sample_exchange }
import ../mails { becomes_idle, mails_to, notices_of, recipients, send, statuses, try_send }
import ../scene { PlanBody, change_email, change_port, each_of, operator, taking, test_keys }

with scenarios
with Keys, keys.KeyChecks = test_keys()

test "each affected member in the filter gets one notice, and nobody else gets any" {
  with_maintenance(since => {
    expect consistently(2s, () => recipients(since) == "")
    expect send(1) == 2
    expect becomes_true(10s, () => statuses(1) == "sent sent")
    expect send(1) == 0
    expect consistently(5s, () => recipients(since) == "Acme Bolt")

    expect mails_to(since, "Acme")[0].header("subject").contains("loss of redundancy")
    to_bolt = mails_to(since, "Bolt")[0]
    expect to_bolt.header("subject").contains("loss of service")
    expect to_bolt.contains("ams-1 0/2") and to_bolt.contains("ams-1 1/2")
    expect not to_bolt.contains("Acme") and not to_bolt.contains("acme")

    listed = operator().get("/maintenances/1/notices?status=sent")
    expect each_of(listed, "items", "impact") == "loses_redundancy loses_service"
    expect operator().get("/maintenances/1/notices?status=waiting").int_at("items.size") == 0
    expect operator().delete("/maintenances/1").status() == 409
  })
}

test "members who share an address each get their own notice there" {
  with_exchange(acme: [1], bolt: [1], () => {
    change_email(2, "Bolt", "noc@acme.example")
    _ = scene.plan(taking(1))
    since = checkpoint()
    expect send(1) == 2 and becomes_idle(10s)

    texts = mails_to(since, "Acme").map(mail => copy mail.body).sorted()
    expect texts.size == 2 and since.outgoing_calls("MAIL").size == 2
    for at, greeting in ["To Acme (AS64500),", "To Bolt (AS64501),"] {
      expect texts[at].starts_with(greeting)
      expect texts[at].lines().filter_map(line => line.strip_prefix("- ")).join(", ")
        == "ams-1 0/{at + 1}"
    }
  })
}

test "a second maintenance has notices of its own" {
  with_maintenance(since => {
    _ = send(1)
    expect try_send(scene.plan(PlanBody { switch_ids: [2], filter_id: 2 })).status() == 202
    expect becomes_true(10s, () => recipients(since) == "Acme Acme Bolt Dune")
    expect each_of(notices_of(1), "items", "member_id") == "1 2"
    expect each_of(notices_of(2), "items", "member_id") == "1 4"
  })
}

test "a maintenance that's over or unknown can't be sent" {
  with_maintenance(_ => {
    scenarios.move_clock(24h)
    expect try_send(1).status() == 409
    expect try_send(9).status() == 404
    expect notices_of(9).status() == 404
  })
}

test "the longest and oddest text that's accepted can be mailed" {
  with_sample_exchange(() => {
    name = `"Ünï" <noc@echo.example>, =?utf-8?q?x?= ` + "網".repeat(160)
    body = scene.member_body(name, 64503, "noc@dune.example")
    expect operator().put("/members/4", body).status() == 200
    _ = scene.plan(PlanBody {
      title: "🔧".repeat(200),
      details: "one\r\n.\r\ntwo\rthree\n.\n\t{"x".repeat(60_000)}\nthe end",
      switch_ids: [2],
      filter_id: scene.add_filter("Dune", "asn = 64503"),
    })

    since = checkpoint()
    expect send(1) == 1
    expect becomes_true(10s, () => statuses(1) == "sent")
    expect recipients(since) == "Dune" and mails_to(since, "Dune")[0].contains("the end")
  })
}

// ## Sending again

test "sending again reaches only those who have joined the audience" {
  with_maintenance(since => {
    _ = send(1)
    expect becomes_true(10s, () => statuses(1) == "sent sent")

    change_port(5, scene.PortBody { line_card_id: 1, number: 3, speed_mbps: 100_000 })
    change_port(4, scene.PortBody { line_card_id: 2, number: 2 })
    change_email(1, "Acme", "noc@echo.example")
    expect send(1) == 1
    expect becomes_true(10s, () => statuses(1) == "sent sent sent")
    expect recipients(since) == "Acme Bolt Cirrus"
  })
}

test "a new member who takes over a mailed member's AS number gets a notice of its own" {
  with_exchange(acme: [1], () => {
    _ = scene.plan(taking(1))
    since = checkpoint()
    expect send(1) == 1 and becomes_idle(10s)

    renumbered = scene.member_body("Acme", 64999, "noc@acme.example")
    expect operator().put("/members/1", renumbered).status() == 200
    _ = scene.add_port(scene.add_member("Bolt", 64500), scene.PortBody {
      line_card_id: 1,
      number: 2,
    })

    expect send(1) == 1 and becomes_idle(10s)
    expect recipients(since) == "Acme Bolt"
  })
}

test "a refused notice can be sent again, to a corrected address" {
  with_maintenance(since => {
    set_peer("smtp", :status(550))
    _ = send(1)
    expect becomes_true(10s, () => statuses(1) == "refused refused")

    set_peer("smtp", :ok)
    change_email(1, "Acme", "noc@new.example")
    expect send(1) == 2
    expect becomes_true(1m, () => statuses(1) == "sent sent")
    expect recipients(since) == "Bolt" and mails_to(since, "New").size == 1
  })
}

test "operators who send at the same time queue each notice once" {
  with_maintenance(since => {
    queued = simulate(only: [], () => tasks.map_index(3, _ => send(1)))
    expect queued.sum() == 2
    expect becomes_true(1m, () => statuses(1) == "sent sent")
    expect consistently(2s, () => recipients(since) == "Acme Bolt")
  })
}
