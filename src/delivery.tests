import codec
import keys
import tasks
import server/scenarios {
  Checkpoint, becomes_true, checkpoint, consistently, kill, set_peer, start, wait,
}
import server/test_db
import ./exchanges {
  record_acme_again, with_acme, with_maintenance, with_sample_exchange, with_three_switches,
  with_two_switches,
}
import ./mails {
  acme_mails_about, becomes_idle, mails_to, notices_of, recipients, send, send_while_relay_is_down,
  statuses, try_send,
}
import ./scene { PlanBody, each_of, in_2035, is_held_by, operator, test_keys }
import ./scripted_relay {
  answer, completes_mail, restart_with_working_relay, rewritten_mail, with_mail_under_way,
}

with scenarios
with Keys, keys.KeyChecks = test_keys()

test "each affected member in the filter gets one notice, and nobody else gets any" {
  with_maintenance(since => {
    expect consistently(2s, () => recipients(since) == "")
    expect send(1) == 2
    expect becomes_true(10s, () => statuses(1) == "sent sent")
    expect send(1) == 0
    expect consistently(5s, () => recipients(since) == "acme bolt")

    expect mails_to(since, "acme")[0].header("subject").contains("loss of redundancy")
    to_bolt = mails_to(since, "bolt")[0]
    expect to_bolt.header("subject").contains("loss of service")
    expect to_bolt.contains("ams-1 0/2") and to_bolt.contains("ams-1 1/2")
    expect not to_bolt.contains("acme")

    listed = operator().get("/maintenances/1/notices?status=sent")
    expect each_of(listed, "items", "impact") == "loses_redundancy loses_service"
    expect operator().get("/maintenances/1/notices?status=waiting").int_at("items.size") == 0
    expect operator().delete("/maintenances/1").status() == 409
  })
}

test "a second maintenance has notices of its own" {
  with_maintenance(since => {
    _ = send(1)
    expect try_send(scene.plan(PlanBody { switch_ids: [2] })).status() == 202
    expect becomes_true(10s, () => recipients(since) == "acme acme bolt dune")
    expect each_of(notices_of(1), "items", "member_id") == "1 2"
    expect each_of(notices_of(2), "items", "member_id") == "1 4"
  })
}

test "a filter for cities that start with 'San ' doesn't mail a member in Santiago" {
  with_sample_exchange(() => {
    expect operator().put("/switches/2", `{"name":"sjc-1","city":"San Jose"}`).status() == 200
    expect operator().put("/switches/3", `{"name":"scl-1","city":"Santiago"}`).status() == 200
    _ = scene.plan(PlanBody {
      switch_ids: [2, 3],
      filter_id: scene.add_filter("San", `ports.city starts_with "San "`),
    })

    since = checkpoint()
    _ = send(1)
    expect becomes_true(10s, () => not statuses(1).contains("waiting"))
    expect consistently(2s, () => not recipients(since).contains("cirrus"))
    expect recipients(since) == "acme dune"
  })
}

test "a maintenance that's over or unknown can't be sent" {
  with_maintenance(_ => {
    scenarios.move_clock(24h)
    expect try_send(1).status() == 409
    expect try_send(9).status() == 404
    expect notices_of(9).status() == 404
  })
}

test "the longest and oddest text that's accepted can be mailed" {
  with_sample_exchange(() => {
    name = `"Ünï" <echo@example.net>, =?utf-8?q?x?= ` + "網".repeat(160)
    body = scene.member_body(name, 64504, "dune@example.net")
    expect operator().put("/members/4", body).status() == 200
    _ = scene.plan(PlanBody {
      title: "🔧".repeat(200),
      details: "one\r\n.\r\ntwo\rthree\n.\n\t{"x".repeat(60_000)}\nthe end",
      switch_ids: [2],
      filter_id: scene.add_filter("dune", "asn = 64504"),
    })

    since = checkpoint()
    expect send(1) == 1
    expect becomes_true(10s, () => statuses(1) == "sent")
    expect recipients(since) == "dune" and mails_to(since, "dune")[0].contains("the end")
  })
}

test "a filter with as many terms as are allowed can be sent" {
  with_sample_exchange(() => {
    terms = List.filled_by(501, at => "asn = {64504 + 2 * at}")
    too_long = scene.filter_body("long", terms.join(" or "))
    expect operator().post("/filters", too_long).status() == 400
    _ = scene.plan(PlanBody {
      switch_ids: [2],
      filter_id: scene.add_filter("long", terms[..500].join(" or ")),
    })

    expect send(1) == 1
    expect becomes_true(10s, () => statuses(1) == "sent")
  })
}

// ## When maintenances overlap

fn text_to(since: Checkpoint, name: Str) -> Text {
  mails_to(since, name)[0].body.lines().join("\n")
}

test "a mail follows the joint judgment, and gives the other maintenance's whole window" {
  with_three_switches(() => {
    _ = scene.plan(PlanBody { ..scene.taking(1, "02:00", "04:00"), details: "Call us." })
    _ = scene.plan(PlanBody { ..scene.taking(2, "03:00", "05:00"), title: "Move", details: "Hush" })
    since = checkpoint()
    expect send(1) == 2
    expect becomes_true(10s, () => statuses(1) == "sent sent")
    expect since.outgoing_calls("MAIL").size == 2
    expect mails_to(since, "Acme")[0].header("subject").contains("loss of service")
    expect mails_to(since, "Bolt")[0].header("subject").contains("loss of redundancy")

    for name in ["Acme", "Bolt"] {
      expect text_to(since, name).ends_with("""
        - lag

        Other maintenances that affect you at the same time:
        - Maintenance 2, from Fri, 02 Mar 2035 03:00:00 GMT until Fri, 02 Mar 2035 05:00:00 GMT

        Call us.
        """)
      expect ["Move", "Hush"].all(word => not mails_to(since, name)[0].contains(word))
    }
  })
}

test "a mail says nothing of a maintenance that begins as its own ends" {
  with_three_switches(() => {
    scene.plan_first()
    _ = scene.plan(scene.taking(2, "04:00", "05:00"))
    since = checkpoint()
    expect send(1) == 2
    expect becomes_true(10s, () => statuses(1) == "sent sent")
    for at, name in ["Acme", "Bolt"] {
      expect text_to(since, name) == """
        To {name} (AS{64501 + at}),

        Maintenance 1: Firmware upgrade
        From:  Fri, 02 Mar 2035 02:00:00 GMT
        Until: Fri, 02 Mar 2035 04:00:00 GMT

        You will lose redundancy: some of your ports or sessions will be down.

        Ports that will be down:
        - ams-1 0/{at + 1}

        Bundles that will stay up on fewer links:
        - lag
        """
    }
  })
}

// ## When the relay misbehaves

test "notices wait for a relay that's down, even across a restart" {
  with_maintenance(since => {
    set_peer("smtp", :down)
    _ = send(1)
    wait(10s)
    expect statuses(1) == "waiting waiting"
    expect notices_of(1).contains("problem")

    kill()
    set_peer("smtp", :ok)
    start([])
    expect becomes_true(5m, () => statuses(1) == "sent sent")
    expect recipients(since) == "acme bolt"
  })
}

test "notices outlast a relay that's down for days" {
  with_sample_exchange(() => {
    _ = scene.plan(PlanBody {
      starts_at: "2027-04-01T02:00:00Z",
      ends_at: "2027-04-01T04:00:00Z",
      switch_ids: [2],
      filter_id: scene.add_filter("all", "true"),
    })

    expect send_while_relay_is_down(1) == 2
    for _ in 0..14 {
      scenarios.move_clock(12h)
      wait(2m, jumps: 4)
    }

    set_peer("smtp", :ok)
    wait(30m, jumps: 30)
    expect statuses(1) == "sent sent"
  })
}

test "a mail that the relay took but never confirmed isn't sent again" {
  with_maintenance(since => {
    set_peer("smtp", each(:drop, :stall))
    _ = send(1)
    expect becomes_true(10s, () => recipients(since) == "acme bolt")
    set_peer("smtp", :ok)
    wait(20m, jumps: 20)
    expect send(1) == 0
    expect consistently(5s, () => recipients(since) == "acme bolt")
    expect statuses(1) == "unconfirmed unconfirmed"
  })
}

test "a crash while the relay has the mail doesn't lead to a second copy" {
  with_maintenance(since => {
    set_peer("smtp", :slow(5s))
    _ = send(1)
    expect becomes_true(1m, () => statuses(1) == "unconfirmed unconfirmed")
    wait(1s)
    kill()
    set_peer("smtp", :ok)
    start([])
    wait(2m)
    expect recipients(since) == "acme bolt" and statuses(1) == "unconfirmed unconfirmed"
  })
}

test "a deferred mail is tried again" {
  with_maintenance(since => {
    set_peer("smtp", :status(451))
    _ = send(1)
    wait(10s)
    expect statuses(1) == "waiting waiting"

    set_peer("smtp", :ok)
    wait(10m, jumps: 20)
    expect statuses(1) == "sent sent" and recipients(since) == "acme bolt"
  })
}

test "a mail that the relay refuses is listed" {
  with_maintenance(since => {
    set_peer("smtp", :status(550))
    _ = send(1)
    wait(10s)
    expect statuses(1) == "refused refused" and recipients(since) == ""
    expect notices_of(1).text_at("items.0.problem").contains("550")
  })
}

// ## When the records change

fn change_email(member_id: Int, name: Str, email: Str) {
  body = scene.member_body(name, 64500 + member_id, email)
  expect operator().put("/members/{member_id}", body).status() == 200
}

// Port 4 is bolt's second, and port 5 is cirrus's in Amsterdam.
fn change_port(id: Int, port: scene.PortBody) {
  expect operator().put("/ports/{id}", json.encode(port)).status() == 200
}

test "sending again reaches only those who have joined the audience" {
  with_maintenance(since => {
    _ = send(1)
    expect becomes_true(10s, () => statuses(1) == "sent sent")

    change_port(5, scene.PortBody { line_card_id: 1, number: 3, speed_mbps: 100_000 })
    change_port(4, scene.PortBody { line_card_id: 2, number: 2 })
    change_email(1, "acme", "echo@example.net")
    expect send(1) == 1
    expect becomes_true(10s, () => statuses(1) == "sent sent sent")
    expect recipients(since) == "acme bolt cirrus"
  })
}

test "a member who's deleted after the maintenance takes only its own notice with it" {
  with_maintenance(since => {
    _ = send(1)
    expect becomes_true(10s, () => statuses(1) == "sent sent")
    scenarios.move_clock(24h)
    expect operator().delete("/members/1").status() == 204
    expect statuses(1) == "sent" and recipients(since) == "acme bolt"
  })
}

test "a refused notice can be sent again, to a corrected address" {
  with_maintenance(since => {
    set_peer("smtp", :status(550))
    _ = send(1)
    expect becomes_true(10s, () => statuses(1) == "refused refused")

    set_peer("smtp", :ok)
    change_email(1, "acme", "noc@example.net")
    expect send(1) == 2
    expect becomes_true(1m, () => statuses(1) == "sent sent")
    expect recipients(since) == "bolt" and mails_to(since, "noc").size == 1
  })
}

test "a refused notice shows the address that was refused, and not the one it was queued with" {
  with_maintenance(_ => {
    expect send_while_relay_is_down(1) == 2
    change_email(1, "acme", "typo@example.net")

    set_peer("smtp", :status(550))
    expect becomes_true(5m, () => statuses(1) == "refused refused")
    expect notices_of(1).text_at("items.0.email") == "typo@example.net"
  })
}

test "whatever the relay does, a notice shows the address and impact of the mail last tried" {
  with_maintenance(_ => {
    expect send_while_relay_is_down(1) == 2
    change_email(2, "bolt", "noc@example.net")
    change_port(4, scene.PortBody { line_card_id: 2, number: 2 })

    set_peer("smtp", each(:ok, :down, :drop, :status(451), :status(550)))
    wait(2m, jumps: 12)
    listed = notices_of(1)
    expect each_of(listed, "items", "email") == "acme@example.net noc@example.net"
    expect each_of(listed, "items", "impact") == "loses_redundancy loses_redundancy"
  })
}

test "a notice that has waited says what's true when it's mailed" {
  with_maintenance(since => {
    expect send_while_relay_is_down(1) == 2
    change_port(4, scene.PortBody { line_card_id: 2, number: 2 })
    expect operator().delete("/members/1").status() == 204

    set_peer("smtp", :ok)
    expect becomes_true(5m, () => statuses(1) == "sent")
    expect recipients(since) == "bolt"
    expect mails_to(since, "bolt")[0].header("subject").contains("loss of redundancy")
    expect notices_of(1).text_at("items.0.impact") == "loses_redundancy"
  })
}

test "a member who leaves the filter while its notice waits isn't mailed until it's back" {
  with_maintenance(since => {
    change_port(5, scene.PortBody { line_card_id: 1, number: 3, speed_mbps: 100_000 })
    expect send_while_relay_is_down(1) == 3
    change_port(5, scene.PortBody { line_card_id: 1, number: 3, speed_mbps: 10_000 })

    set_peer("smtp", :ok)
    expect becomes_true(5m, () => statuses(1) == "sent sent withdrawn")
    expect send(1) == 0 and recipients(since) == "acme bolt"

    change_port(5, scene.PortBody { line_card_id: 1, number: 3, speed_mbps: 100_000 })
    expect send(1) == 1
    expect becomes_true(10s, () => recipients(since) == "acme bolt cirrus")
  })
}

test "withdrawing one notice leaves the others to be mailed" {
  with_maintenance(since => {
    expect send_while_relay_is_down(1) == 2
    expect operator().delete("/sessions/1").status() == 204
    expect operator().delete("/ports/1").status() == 204
    expect becomes_true(5m, () => statuses(1) == "withdrawn waiting")

    set_peer("smtp", :ok)
    expect becomes_true(5m, () => statuses(1) == "withdrawn sent")
    expect recipients(since) == "bolt"
  })
}

test "a notice that's still waiting when the maintenance ends is withdrawn" {
  with_maintenance(since => {
    expect send_while_relay_is_down(1) == 2
    scenarios.move_clock(24h)
    set_peer("smtp", :ok)
    expect becomes_true(5m, () => statuses(1) == "withdrawn withdrawn")
    expect recipients(since) == ""
  })
}

// ## When a member is deleted

test "a member who may have its notice can't be deleted, so it isn't mailed again" {
  (relay, status) = each((scenarios.PeerResponse.ok, "sent"), (:drop, "unconfirmed"))
  with_acme(() => {
    _ = scene.plan(PlanBody { ..in_2035, switch_ids: [1] })
    since = checkpoint()
    set_peer("smtp", relay)
    expect send(1) == 1
    expect becomes_true(10s, () => statuses(1) == status and recipients(since) == "acme")

    expect is_held_by(operator().delete("/members/1"), 1)
    expect operator().get("/members/1/ports").int_at("items.size") == 1
    expect statuses(1) == status
    expect try_send(1).body == `{"queued":0}`
    expect consistently(2s, () => recipients(since) == "acme")
  })
}

test "a member whose notice was refused can be deleted, and gets one mail once it's back" {
  with_acme(() => {
    _ = scene.plan(PlanBody { ..in_2035, switch_ids: [1] })
    since = checkpoint()
    set_peer("smtp", :status(550))
    expect send(1) == 1
    expect becomes_true(10s, () => statuses(1) == "refused")
    expect operator().delete("/members/1").status() == 204

    set_peer("smtp", :ok)
    record_acme_again("noc@example.net")
    expect send(1) == 1
    expect becomes_true(1m, () => statuses(1) == "sent")
    expect since.outgoing_calls("MAIL").size == 1 and mails_to(since, "noc").size == 1
  })
}

test "once a maintenance has ended, its members and its gear can be deleted" {
  with_acme(() => {
    _ = scene.plan(PlanBody {
      starts_at: "2027-03-01T08:00:00Z",
      ends_at: "{Clock.now() + 5s}",
      line_card_ids: [1],
    })

    expect send(1) == 1
    expect becomes_true(3s, () => statuses(1) == "sent")
    expect is_held_by(operator().delete("/members/1"), 1)

    wait(5s)
    expect operator().delete("/members/1").status() == 204
    expect operator().delete("/line-cards/1").status() == 204
  })
}

// Deletes acme and records it again, unless a maintenance holds it.
fn try_to_replace_acme() {
  reply = operator().delete("/members/{operator().get("/members").int_at("items.0.id")}")
  if reply.status() == 204 {
    record_acme_again("acme@example.net")
  } else {
    expect reply.status() == 409
  }
}

type Mood = accepts | never_answers | defers | refuses | is_down
data Round { mood: Mood, sends: [Bool; 2], is_replaced: Bool, hour_passes: Bool, is_extended: Bool }

test "however often a member is recorded again, it gets no second notice" (rounds: [Round; 4]) {
  set_time_limit(120s)
  with_acme(() => {
    _ = scene.plan(PlanBody {
      title: "short",
      starts_at: "2027-03-01T09:00:00Z",
      ends_at: "2027-03-01T10:30:00Z",
      switch_ids: [1],
    })

    _ = scene.plan(PlanBody { ..in_2035, title: "long", switch_ids: [1] })

    since = checkpoint()
    for round in rounds {
      set_peer(
        "smtp",
        response: match round.mood {
          :accepts => :ok
          :never_answers => :drop
          :defers => :status(451)
          :refuses => :status(550)
          :is_down => :down
        },
        optional: true,
      )

      for at, is_sent in round.sends {
        if is_sent { _ = try_send(at + 1) }
      }

      wait(1s)
      if round.hour_passes { scenarios.move_clock(1h) }
      if round.is_replaced { try_to_replace_acme() }
      if round.is_extended { _ = scene.extend_to(1, "{Clock.now() + 30m}") }
    }

    set_peer("smtp", :ok)
    for id in 1..3 { _ = try_send(id) }
    scenarios.move_clock(10m)
    expect becomes_idle(10m)
    expect acme_mails_about(since, "short") <= 1 and acme_mails_about(since, "long") == 1
  })
}

test "a member who's recorded again while its notice goes out gets one mail" {
  set_time_limit(120s)
  with_acme(() => {
    _ = scene.plan(PlanBody { ..in_2035, switch_ids: [1] })
    since = checkpoint()
    simulate(only: [], () => {
      _ = tasks.map_index(2, at => {
        _ = send(1)
        if at == 0 { try_to_replace_acme() }
      })
    })

    _ = send(1)
    expect becomes_idle(10m)
    expect statuses(1) == "sent" and recipients(since) == "acme"
  })
}

test "a copy whose clock is behind doesn't mail a member who was recorded again after the end" {
  with_acme(() => {
    _ = scene.plan(PlanBody { switch_ids: [1] })
    since = checkpoint()
    _ = send(1)
    expect becomes_true(10s, () => statuses(1) == "sent")
    scenarios.move_clock(24h)
    expect operator().delete("/members/1").status() == 204
    record_acme_again("acme@example.net")

    // The database's clock is the first machine's.
    behind = scenarios.host("behind")
    behind.move_clock(-24h)
    relay = scenarios.mail_relay_address("smtp")
    url = test_db.url.replace("127.0.0.1", scenarios.main_host().address())
    behind.start_service(
      "HOST=0.0.0.0 PORT=8090 DATABASE_URL={url} SMTP={relay} MAIL_FROM=noc@ix.example"
    )
    expect operator().with_host("behind").post("/maintenances/1/send", "").status() == 409
    expect consistently(2s, () => recipients(since) == "acme")
  })
}

// ## In the middle of a mail

test "a mail is broken off if its member leaves the filter at the last moment" {
  with_mail_under_way(_ => {
    change_email(1, "renamed", "acme@example.net")
    expect not completes_mail()
    expect statuses(1) == "withdrawn"
  })
}

test "a mail is broken off and written again if its address changes at the last moment" {
  with_mail_under_way(since => {
    change_email(1, "acme", "noc@example.net")
    expect not completes_mail()
    restart_with_working_relay()
    expect becomes_true(10m, () => statuses(1) == "sent")
    expect recipients(since) == "" and mails_to(since, "noc").size == 1
    expect notices_of(1).text_at("items.0.email") == "noc@example.net"
  })
}

test "a member who gains a working port at the last moment isn't told that it'll lose service" {
  with_mail_under_way("bolt", since => {
    _ = scene.add_port(2, scene.PortBody { line_card_id: 2, number: 9 })
    expect rewritten_mail(since, "bolt").header("subject").contains("loss of redundancy")
    expect notices_of(1).text_at("items.0.impact") == "loses_redundancy"
  })
}

test "a member who loses its last working port at the last moment is told so" {
  with_mail_under_way(since => {
    expect operator().delete("/ports/2").status() == 204
    expect rewritten_mail(since, "acme").header("subject").contains("loss of service")
  })
}

test "a maintenance that's planned at the last moment counts" {
  with_mail_under_way(since => {
    _ = scene.plan(PlanBody { switch_ids: [2] })
    rewritten = rewritten_mail(since, "acme")
    expect rewritten.header("subject").contains("loss of service")
    expect rewritten.contains("- Maintenance 2, from")
  })
}

test "a port that's added to the affected gear at the last moment is named" {
  with_mail_under_way(since => {
    _ = scene.add_port(1, scene.PortBody { line_card_id: 1, number: 9 })
    expect rewritten_mail(since, "acme").contains("ams-1 0/9")
  })
}

test "a mail is broken off if its member moves off the gear at the last moment" {
  with_mail_under_way("cirrus", _ => {
    change_port(5, scene.PortBody { line_card_id: 2, number: 3 })
    expect not completes_mail()
    expect statuses(1) == "withdrawn"
  })
}

test "a mail is broken off if its member is deleted at the last moment" {
  with_mail_under_way(_ => {
    expect operator().delete("/members/1").status() == 204
    expect not completes_mail()
  })
}

test "a member can't be deleted while the relay is yet to answer for its mail" {
  with_mail_under_way(_ => {
    expect completes_mail()
    expect is_held_by(operator().delete("/members/1"), 1)
    _ = answer("250 ok")
    expect becomes_true(5s, () => statuses(1) == "sent")
  })
}

test "a mail that's deferred after its last line is tried again" {
  with_mail_under_way(since => {
    expect completes_mail() and statuses(1) == "unconfirmed"
    _ = answer("451 try later")
    expect becomes_true(5s, () => statuses(1) == "waiting")
    restart_with_working_relay()
    wait(10m, jumps: 20)
    expect statuses(1) == "sent" and recipients(since) == "acme"
  })
}

test "a mail that's deferred after its last line, while the database is away, is tried again" {
  with_mail_under_way(since => {
    expect completes_mail()
    set_peer("sql", :down)
    _ = answer("451 try later")
    wait(1s)
    set_peer("sql", :ok)

    wait(10s)
    restart_with_working_relay()
    wait(10m, jumps: 20)
    expect statuses(1) == "sent" and recipients(since) == "acme"
  })
}

test "each answer of the relay's is acted on, even if the database is away when it comes" {
  set_time_limit(120s)
  (reply, status, mails) =
    each(("250 ok", "sent", 0), ("451 later", "sent", 1), ("552 5.3.4 too large", "refused", 0))
  with_mail_under_way(since => {
    expect completes_mail()
    set_peer("sql", :down)
    _ = answer(reply)
    wait(each(1s, 10s, 1m))
    set_peer("sql", :ok)

    wait(30s)
    restart_with_working_relay()
    wait(10m, jumps: 20)
    expect (statuses(1), mails_to(since, "acme").size) == (status, mails)
  })
}

test "a mail that's refused after its last line can be sent again" {
  with_mail_under_way(since => {
    expect completes_mail()
    _ = answer("552 5.3.4 too large")
    expect becomes_true(5s, () => statuses(1) == "refused")
    restart_with_working_relay()
    expect send(1) == 1
    expect becomes_true(1m, () => statuses(1) == "sent")
    expect recipients(since) == "acme"
  })
}

test "a crash before the mail's last line doesn't lose the notice" {
  with_mail_under_way(since => {
    kill()
    start(["SMTP={scenarios.mail_relay_address("smtp")}", "SMTP_TLS=true"])
    expect becomes_true(5m, () => statuses(1) == "sent")
    expect recipients(since) == "acme"
  })
}

// As when a copy of the server froze, and another took over its job.
test "an attempt leaves alone a notice that another has reserved" {
  with_mail_under_way(_ => {
    with db.Pool = db.new_pool(), db.Db = test_db.of_scene() {
      db.transaction(tx => {
        draft = letter_to_send(edit tx, 1) else panic("it's waiting")
        notices.reserve(edit tx, 1, "another attempt", draft)
      })
    }

    expect not completes_mail()
    expect consistently(5s, () => statuses(1) == "unconfirmed")
  })
}

// The test takes the steps of `reserve_if_unchanged`, and reads on before the last, to leave time
// for the extension. Maintenance 2 is listed in the letter, and 3 isn't until it's extended.
test "an attempt that read the old end can't reserve its notice once an extension is answered" {
  extended_id = each(1, 2, 3)
  with_two_switches(() => {
    scene.plan_first()
    scene.plan_second()
    _ = scene.plan(scene.taking(2, "01:00", "02:00"))
    with db.Pool = db.new_pool(), db.Db = test_db.of_scene() {
      db.transaction(tx => {
        _ = notices.add_missing(edit tx, 1, audience.of(edit tx, maintenances.find(edit tx, 1)))
      })

      seen = simulate(only: [], () => tasks.map_index(2, at => {
        if at == 0 {
          expect scene.extend(extended_id, "06:00").status() == 200
          return statuses(1)
        }

        db.transaction(tx => {
          draft = letter_to_send(edit tx, 1) else panic("it's waiting")
          for _ in 0..20 { _ = notices.find_waiting(edit tx, 1) }
          notices.reserve(edit tx, 1, "a slow attempt", draft)
          draft.text
        })
      }))

      (statuses_once_answered, mailed) = (seen[0], seen[1])
      expect statuses_once_answered == "unconfirmed waiting" or mailed.contains("06:00:00 GMT")
    }
  })
}

// ## TLS, and signing in to the relay

// The test plays a relay on the server's machine. `steps` begins once the server has greeted it.
fn with_relay_greeted(settings: [Text], steps: fn()) {
  with_acme(() => {
    _ = scene.plan(PlanBody { ..in_2035, switch_ids: [1] })
    kill()
    scenarios.listen_at("relay", 2525)
    start(settings + ["SMTP=127.0.0.1:2525"])
    expect send(1) == 1
    expect answer("220 relay").starts_with("EHLO")
    steps()
  })
}

test "a relay with no TLS is given no mail unless SMTP_TLS is false" {
  settings: List<Text> = each([], [Text("SMTP_TLS=true")])
  with_relay_greeted(settings, () => {
    expect answer("250 relay") == ""
    expect becomes_true(10s, () => notices_of(1).contains("problem"))
    expect statuses(1) == "waiting"
    expect notices_of(1).text_at("items.0.problem").contains("TLS")
  })
}

test "with SMTP_LOGIN, the server signs in to the relay once it has TLS" {
  with_relay_greeted(["SMTP_LOGIN=noc:hunter2@127.0.0.1"], () => {
    expect answer("250-relay\r\n250 STARTTLS") == "STARTTLS\r\n"
    expect answer("220 go on").starts_with("EHLO")
    expect answer("250-relay\r\n250 AUTH PLAIN")
      == "AUTH PLAIN {codec.base64("\0noc\0hunter2")}\r\n"
    expect answer("235 welcome").starts_with("MAIL")
    expect answer("250 ok").starts_with("RCPT") and answer("250 ok").starts_with("DATA")
    expect completes_mail()
    _ = answer("250 ok")
    expect becomes_true(5s, () => statuses(1) == "sent")
  })
}

test "the server won't start with a login that would be sent without TLS" {
  scene.with_server(() => {
    kill()
    server =
      scenarios.start_command("SMTP=127.0.0.1:2525 SMTP_TLS=false SMTP_LOGIN=noc:hunter2@127.0.0.1")
    expect server.wait_for_exit(5s) == some(1)
    expect server.stderr().contains("without TLS")
  })
}

// ## Races and faults

test "operators who send at the same time queue each notice once" {
  with_maintenance(since => {
    queued = simulate(only: [], () => tasks.map_index(3, _ => send(1)))
    expect queued.sum() == 2
    expect becomes_true(1m, () => statuses(1) == "sent sent")
    expect consistently(2s, () => recipients(since) == "acme bolt")
  })
}

test "whatever fails, nobody gets two notices, and a missing one is listed as unconfirmed" {
  set_time_limit(5m)
  with_maintenance(since => {
    simulate(() => {
      _ = try_send(1)
      wait(1s)
    })

    // The first request may have been lost.
    expect becomes_true(1m, () => try_send(1).end is :status(202))
    expect becomes_idle(30m)

    listed = notices_of(1)
    expect each_of(listed, "items", "email") == "acme@example.net bolt@example.net"
    for at, name in ["acme", "bolt"] {
      (status, mails) = (listed.text_at("items.{at}.status"), mails_to(since, name).size)
      expect (status == "sent" and mails == 1) or (status == "unconfirmed" and mails <= 1)
    }

    expect since.outgoing_calls("MAIL").size
      == mails_to(since, "acme").size + mails_to(since, "bolt").size
  })
}
