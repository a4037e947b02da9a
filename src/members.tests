import keys
import tasks
import server/scenarios { becomes_true, checkpoint, consistently, set_peer, wait }
import ./exchanges { record_acme_again, with_exchange, with_maintenance, with_sample_exchange }
import ./mails {
  acme_mails_about, becomes_idle, mails_to, notices_of, recipients, send, statuses, try_send,
}
import ./scene { PlanBody, is_held_by, member_body, operator, taking, test_keys, with_server }

with scenarios
with Keys, keys.KeyChecks = test_keys()

test "a member is added, corrected and deleted" {
  with_server(() => {
    id = scene.add_member("Acme", 64500)
    changed = member_body("Acme Networks", 64500, "noc@acme.example")
    expect operator().put("/members/{id}", changed).status() == 200
    expect operator().get("/members/{id}").text_at("email") == "noc@acme.example"
    expect operator().get("/members").text_at("items.0.name") == "Acme Networks"

    expect operator().delete("/members/{id}").status() == 204
    expect operator().get("/members/{id}").status() == 404
    expect operator().put("/members/{id}", changed).status() == 404
  })
}

test "a member has an AS number of its own, and exactly one address" {
  with_server(() => {
    _ = scene.add_member("Acme", 4_294_967_295)
    expect operator().post("/members", member_body("b", 4_294_967_295, "b@b.example")).status()
      == 409

    for asn in [0, 4_294_967_296] {
      expect operator().post("/members", member_body("b", asn, "b@b.example")).text_at("field")
        == "asn"
    }

    for email in [
      "",
      "b",
      "b@b.example, c@c.example",
      "b@b.example\r\nBcc: c@c.example",
      "{"b".repeat(300)}@b.example",
    ] {
      expect operator().post("/members", member_body("b", 1, email)).text_at("field") == "email"
    }
  })
}

// ## Members who have notices

// Maintenance 1 has ended, and everyone was mailed about it. Member 10a + b has the status number a
// for maintenance 2, which is under way, and b for maintenance 3, which is to come.
const each_pair_of_statuses: Sql = """
  insert into maintenance
    select n, 'Upgrade', '', now() + (2 * n - 5) * interval '1 day',
      now() + (2 * n - 3) * interval '1 day', array[1], array[1], 'all', 'true'
    from generate_series(3, 1, -1) n;
  insert into member
    select 10 * a + b, 'm', 10 * a + b, 'm@example.net'
    from generate_series(1, 5) a, generate_series(1, 5) b;
  insert into notice (maintenance_id, member_id, impact, email, attempt, status)
    select n, id, 'loses_service', email, 'a',
      (array['sent', 'unconfirmed', 'waiting', 'refused', 'withdrawn'])[(array[1, id / 10, id % 10])[n]]
    from generate_series(3, 1, -1) n, member
  """

test "a member is held by just the notices that it may have, until their maintenances end" {
  with_server(
    inserts: [each_pair_of_statuses],
    () => for a in 1..6 {
      for b in 1..6 {
        reply = operator().delete("/members/{a}{b}")
        expect if a <= 2 {
          is_held_by(reply, 2)
        } else if b <= 2 {
          is_held_by(reply, 3)
        } else {
          reply.status() == 204
        }

        expect operator().get("/members/{a}{b}").status() == if min(a, b) <= 2 { 200 } else { 404 }
      }
    },
  )
}

test "a member who's held can still be edited, and lose its sessions, ports and bundles" {
  with_sample_exchange(() => {
    _ = scene.plan(scene.PlanBody {
      switch_ids: [1],
      filter_id: scene.add_filter("Acme", "id = 1"),
    })

    _ = try_send(1)
    expect scenarios.becomes_true(10s, () => notices_of(1).contains(`"sent"`))

    expect operator().put("/members/1", member_body("Acme", 1, "noc@acme.example")).status() == 200
    for path in ["/sessions/1", "/ports/1", "/ports/2", "/bundles/1"] {
      expect operator().delete(path).status() == 204
    }

    expect is_held_by(operator().delete("/members/1"), 1)
  })
}

test "a member who's deleted after the maintenance takes only its own notice with it" {
  with_maintenance(since => {
    _ = send(1)
    expect becomes_true(10s, () => statuses(1) == "sent sent")
    scenarios.move_clock(24h)
    expect operator().delete("/members/1").status() == 204
    expect statuses(1) == "sent" and recipients(since) == "Acme Bolt"
  })
}

// ## Deleting a member and recording it again

test "a member who may have its notice can't be deleted, so it isn't mailed again" {
  (relay, status) = each((scenarios.PeerResponse.ok, "sent"), (:drop, "unconfirmed"))
  with_exchange(acme: [1], () => {
    _ = scene.plan(taking(1))
    since = checkpoint()
    set_peer("smtp", relay)
    expect send(1) == 1
    expect becomes_true(10s, () => statuses(1) == status and recipients(since) == "Acme")

    expect is_held_by(operator().delete("/members/1"), 1)
    expect operator().get("/members/1/ports").int_at("items.size") == 1
    expect statuses(1) == status
    expect try_send(1).body == `{"queued":0}`
    expect consistently(2s, () => recipients(since) == "Acme")
  })
}

test "a member whose notice was refused can be deleted, and gets one mail once it's back" {
  with_exchange(acme: [1], () => {
    _ = scene.plan(taking(1))
    since = checkpoint()
    set_peer("smtp", :status(550))
    expect send(1) == 1
    expect becomes_true(10s, () => statuses(1) == "refused")
    expect operator().delete("/members/1").status() == 204

    set_peer("smtp", :ok)
    record_acme_again("noc@new.example")
    expect send(1) == 1
    expect becomes_true(1m, () => statuses(1) == "sent")
    expect since.outgoing_calls("MAIL").size == 1 and mails_to(since, "New").size == 1
  })
}

test "once a maintenance has ended, its members and its gear can be deleted" {
  with_exchange(acme: [1], () => {
    _ = scene.plan(PlanBody {
      starts_at: "2027-03-01T08:00:00Z",
      ends_at: "{Clock.now() + 5s}",
      line_card_ids: [1],
    })

    expect send(1) == 1
    expect becomes_true(3s, () => statuses(1) == "sent")
    expect is_held_by(operator().delete("/members/1"), 1)

    wait(5s)
    expect operator().delete("/members/1").status() == 204
    expect operator().delete("/line-cards/1").status() == 204
  })
}

// Deletes Acme and records it again, unless a maintenance holds it.
fn try_to_replace_acme() {
  reply = operator().delete("/members/{operator().get("/members").int_at("items.0.id")}")
  if reply.status() == 204 {
    record_acme_again("noc@acme.example")
  } else {
    expect reply.status() == 409
  }
}

type Mood = accepts | never_answers | defers | refuses | is_down
data Round { mood: Mood, sends: [Bool; 2], is_replaced: Bool, hour_passes: Bool, is_extended: Bool }

test "however often a member is recorded again, it gets no second notice" (rounds: [Round; 4]) {
  set_time_limit(120s)
  with_exchange(acme: [1], () => {
    _ = scene.plan(PlanBody {
      title: "short",
      starts_at: "2027-03-01T09:00:00Z",
      ends_at: "2027-03-01T10:30:00Z",
      switch_ids: [1],
    })

    _ = scene.plan(PlanBody { ..taking(1), title: "long" })

    since = checkpoint()
    for round in rounds {
      set_peer(
        "smtp",
        response: match round.mood {
          :accepts => :ok
          :never_answers => :drop
          :defers => :status(451)
          :refuses => :status(550)
          :is_down => :down
        },
        optional: true,
      )

      for at, is_sent in round.sends {
        if is_sent { _ = try_send(at + 1) }
      }

      wait(1s)
      if round.hour_passes { scenarios.move_clock(1h) }
      if round.is_replaced { try_to_replace_acme() }
      if round.is_extended { _ = scene.extend(1, "{Clock.now() + 30m}") }
    }

    set_peer("smtp", :ok)
    for id in 1..3 { _ = try_send(id) }
    scenarios.move_clock(10m)
    expect becomes_idle(10m)
    expect acme_mails_about(since, "short") <= 1 and acme_mails_about(since, "long") == 1
  })
}

test "a member who's recorded again while its notice goes out gets one mail" {
  set_time_limit(120s)
  with_exchange(acme: [1], () => {
    _ = scene.plan(taking(1))
    since = checkpoint()
    simulate(only: [], () => {
      _ = tasks.map_index(2, at => {
        _ = send(1)
        if at == 0 { try_to_replace_acme() }
      })
    })

    _ = send(1)
    expect becomes_idle(10m)
    expect statuses(1) == "sent" and recipients(since) == "Acme"
  })
}

test "a copy whose clock is behind doesn't mail a member who was recorded again after the end" {
  with_exchange(acme: [1], () => {
    _ = scene.plan(PlanBody { switch_ids: [1] })
    since = checkpoint()
    _ = send(1)
    expect becomes_true(10s, () => statuses(1) == "sent")
    scenarios.move_clock(24h)
    expect operator().delete("/members/1").status() == 204
    record_acme_again("noc@acme.example")

    behind = scene.start_copy(ahead_by: -24h)
    expect behind.post("/maintenances/1/send", "").status() == 409
    expect consistently(2s, () => recipients(since) == "Acme")
  })
}
