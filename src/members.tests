import keys
import server/db { Schema }
import server/scenarios
import server/test_db
import ./database
import ./exchanges { with_sample_exchange }
import ./mails { notices_of, try_send }
import ./main
import ./scene { is_held_by, member_body, operator, test_keys, with_server }

with scenarios
with Keys, keys.KeyChecks = test_keys()

test "a member is added, corrected and deleted" {
  with_server(() => {
    id = scene.add_member("acme", 64500)
    changed = member_body("Acme Networks", 64500, "noc@acme.example")
    expect operator().put("/members/{id}", changed).status() == 200
    expect operator().get("/members/{id}").text_at("email") == "noc@acme.example"
    expect operator().get("/members").text_at("items.0.name") == "Acme Networks"

    expect operator().delete("/members/{id}").status() == 204
    expect operator().get("/members/{id}").status() == 404
    expect operator().put("/members/{id}", changed).status() == 404
  })
}

test "a member has an AS number of its own, and exactly one address" {
  with_server(() => {
    _ = scene.add_member("acme", 4_294_967_295)
    expect operator().post("/members", member_body("b", 4_294_967_295, "b@b.example")).status()
      == 409

    for asn in [0, 4_294_967_296] {
      expect operator().post("/members", member_body("b", asn, "b@b.example")).text_at("field")
        == "asn"
    }

    for email in [
      "",
      "b",
      "b@b.example, c@c.example",
      "b@b.example\r\nBcc: c@c.example",
      "{"b".repeat(300)}@b.example",
    ] {
      expect operator().post("/members", member_body("b", 1, email)).text_at("field") == "email"
    }
  })
}

// ## Members who have notices

// Maintenance 1 has ended, and everyone was mailed about it. Member 10a + b has the status number a
// for maintenance 2, which is under way, and b for maintenance 3, which is to come.
const each_pair_of_statuses: Sql = """
  insert into maintenance
    select n, 'Upgrade', '', now() + (2 * n - 5) * interval '1 day',
      now() + (2 * n - 3) * interval '1 day', array[1], array[1], 'all', 'true'
    from generate_series(3, 1, -1) n;
  insert into member
    select 10 * a + b, 'm', 10 * a + b, 'm@example.net'
    from generate_series(1, 5) a, generate_series(1, 5) b;
  insert into notice (maintenance_id, member_id, impact, email, attempt, status)
    select n, id, 'loses_service', email, 'a',
      (array['sent', 'unconfirmed', 'waiting', 'refused', 'withdrawn'])[(array[1, id / 10, id % 10])[n]]
    from generate_series(3, 1, -1) n, member
  """

test "a member is held by just the notices that it may have, until their maintenances end" {
  test_db.run(
    main.main,
    database.Migrations.steps,
    settings: ["SMTP={scenarios.mail_relay_address("smtp")}", "MAIL_FROM=noc@ix.example"],
    inserts: [each_pair_of_statuses],
    () => for a in 1..6 {
      for b in 1..6 {
        reply = operator().delete("/members/{a}{b}")
        expect if a <= 2 {
          is_held_by(reply, 2)
        } else if b <= 2 {
          is_held_by(reply, 3)
        } else {
          reply.status() == 204
        }

        expect operator().get("/members/{a}{b}").status() == if min(a, b) <= 2 { 200 } else { 404 }
      }
    },
  )
}

test "a member who's held can still be edited, and lose its sessions, ports and bundles" {
  with_sample_exchange(() => {
    _ = scene.plan(scene.PlanBody {
      switch_ids: [1],
      filter_id: scene.add_filter("acme", "id = 1"),
    })

    _ = try_send(1)
    expect scenarios.becomes_true(10s, () => notices_of(1).contains(`"sent"`))

    expect operator().put("/members/1", member_body("Acme", 1, "noc@acme.example")).status() == 200
    for path in ["/sessions/1", "/ports/1", "/ports/2", "/bundles/1"] {
      expect operator().delete(path).status() == 204
    }

    expect is_held_by(operator().delete("/members/1"), 1)
  })
}
