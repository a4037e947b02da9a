import json
import keys
import tasks
import server/scenarios { anonymous, becomes_true, checkpoint, consistently }
import ./exchanges { with_exchange }
import ./mails { becomes_idle, mails_to, send, send_while_relay_is_down, statuses, try_send }
import ./scene {
  PlanBody, PortBody, audience_of, is_held_by, operator, taking, test_keys, with_server,
}

with scenarios
with Keys, keys.KeyChecks = test_keys()

test "an operator adds a switch, and a stranger can't" {
  with_server(() => {
    body = `{"name":"ams-1","city":"Amsterdam"}`
    expect anonymous().post("/switches", body).status() == 401
    expect operator().post("/switches", body).body == `{"id":1,"name":"ams-1","city":"Amsterdam"}`
    expect operator().post("/switches", body).status() == 409
  })
}

test "a name is one short line" {
  with_server(() => {
    for name in ["", " ", `a\nb`, `a\u0000`, "x".repeat(201)] {
      expect operator().post("/switches", "\{\"name\":\"{name}\",\"city\":\"Oslo\"}").status()
        == 400
    }
  })
}

test "gear is listed and corrected" {
  with_server(() => {
    switch_id = scene.add_switch("ams-1", "Amsterdm")
    (card, _) = (scene.add_line_card(switch_id, 0), scene.add_line_card(switch_id, 1))
    _ = scene.add_route_server("rs1", card)

    expect operator().put("/switches/1", `{"name":"ams-1","city":"Amsterdam"}`).status() == 200
    expect operator().put("/switches/2", `{"name":"ams-2","city":"Amsterdam"}`).status() == 404
    expect operator().put("/route-servers/1", `{"name":"rs1","line_card_id":2}`).status() == 200

    expect operator().get("/switches").text_at("items.0.city") == "Amsterdam"
    expect operator().get("/route-servers").int_at("items.0.line_card_id") == 2
    next = operator().get("/line-cards?limit=1").text_at("next")
    expect operator().get("/line-cards?after={next}").int_at("items.0.slot") == 1
  })
}

test "gear has to be plugged into a free place that exists" {
  with_server(() => {
    _ = scene.add_line_card(scene.add_switch("ams-1", "Amsterdam"), 0)
    expect operator().post("/line-cards", `{"switch_id":1,"slot":0}`).status() == 409
    expect operator().post("/line-cards", `{"switch_id":1,"slot":-1}`).text_at("field") == "slot"
    expect operator().post("/line-cards", `{"switch_id":9,"slot":0}`).text_at("field")
      == "switch_id"
    server = operator().post("/route-servers", `{"name":"rs1","line_card_id":9}`)
    expect server.status() == 400 and server.text_at("field") == "line_card_id"
  })
}

test "gear is only deleted once nothing is plugged into it" {
  with_server(() => {
    _ = scene.add_route_server(
      "rs1",
      scene.add_line_card(scene.add_switch("ams-1", "Amsterdam"), 0),
    )
    expect operator().delete("/switches/1").status() == 409
    expect operator().delete("/line-cards/1").status() == 409
    for path in ["/route-servers/1", "/line-cards/1", "/switches/1"] {
      expect operator().delete(path).status() == 204
      expect operator().delete(path).status() == 404
    }
  })
}

// ## Gear that a maintenance names

test "a line card that maintenances name can't be deleted, so a port put back on it is warned" {
  with_exchange(acme: [1], () => {
    for _ in 0..2 {
      _ = scene.plan(PlanBody { ..taking(1), switch_ids: [], line_card_ids: [1] })
    }

    expect operator().delete("/ports/1").status() == 204
    expect is_held_by(operator().delete("/line-cards/1"), 1)

    _ = scene.add_port(1, PortBody { line_card_id: 1, number: 1 })
    since = checkpoint()
    expect send(1) == 1
    expect becomes_true(10s, () => since.outgoing_calls("MAIL").size == 1)
    expect consistently(2s, () => since.outgoing_calls("MAIL").size == 1)
    to_acme = mails_to(since, "Acme")[0]
    expect to_acme.header("subject").contains("loss of service")
  })
}

test "a switch that a maintenance names can only be deleted once the maintenance is" {
  with_exchange(acme: [1], () => {
    _ = scene.plan(taking(scene.add_switch("ams-2", "Amsterdam")))
    expect is_held_by(operator().delete("/switches/2"), 1)
    expect operator().delete("/maintenances/1").status() == 204
    expect operator().delete("/switches/2").status() == 204
  })
}

test "cancelling a maintenance whose notices are waiting frees the switch that it names" {
  with_exchange(acme: [1, 2], bolt: [1, 2, 3], cirrus: [2], () => {
    _ = scene.plan(PlanBody {
      ..taking(1),
      switch_ids: [1, scene.add_switch("ams-4", "Amsterdam")],
    })

    _ = scene.plan(taking(2, "03:00", "05:00"))
    expect is_held_by(operator().delete("/switches/4"), 1)

    since = checkpoint()
    expect send_while_relay_is_down(1) == 2
    expect scene.cancel(1).status() == 200
    expect statuses(1) == "withdrawn withdrawn"
    expect operator().get("/notices/outdated").int_at("items.size") == 0
    expect operator().delete("/switches/4").status() == 204

    scenarios.set_peer("smtp", :ok)
    expect becomes_idle(10m)
    expect since.outgoing_calls("MAIL").is_empty()
  })
}

test "a line card can be swapped if only its switch is named, and its members are still warned" {
  with_exchange(acme: [1], () => {
    _ = scene.plan(taking(1))
    expect operator().delete("/ports/1").status() == 204
    expect operator().delete("/line-cards/1").status() == 204

    _ = scene.add_port(1, PortBody { line_card_id: scene.add_line_card(1, 0), number: 1 })
    listing = audience_of(1)
    expect scene.each_of(listing, "loses_service", "member.name") == "Acme"
  })
}

// Nothing is plugged into switches 1 and 2, or into line cards 1 and 2, which are in switch 3.
fn with_spare_gear(steps: fn()) {
  with_server(() => {
    for n in 1..4 { _ = scene.add_switch("switch {n}", "Oslo") }
    for slot in 0..2 { _ = scene.add_line_card(3, slot) }
    _ = scene.add_filter("all", "true")
    steps()
  })
}

const spares: List<Text> = ["/switches/1", "/switches/2", "/line-cards/1", "/line-cards/2"]

// A maintenance of switch 3 and those spares, which ends half an hour after hour `last_hour`
// begins.
fn plan_naming(paths: [Text], last_hour: Int = 0) -> PlanBody {
  PlanBody {
    starts_at: "2027-03-01T{(8 + last_hour).zero_pad(2)}:30:00Z",
    ends_at: "2027-03-01T{(9 + last_hour).zero_pad(2)}:30:00Z",
    switch_ids: [1, 2].filter(id => paths.has("/switches/{id}")) + [3],
    line_card_ids: [1, 2].filter(id => paths.has("/line-cards/{id}")),
  }
}

fn spares_on_record() -> List<Text> {
  var paths = List<Text>()
  for list in ["/switches", "/line-cards"] {
    for id in scene.each_of(operator().get(list), "items", "id").words() {
      paths.push("{list}/{id}")
    }
  }

  paths.filter(path => spares.has(path))
}

type Few = Int where 0 <= it <= 3
data DrawnPlan { names: [Bool; 4], last_hour: Few }

type Step =
  | delete_spare(Few)
  | delete_maintenance(Few)
  | cancel(Few)
  | extend(Few)
  | send(Few)
  | hour_passes

test "gear stays on record for just as long as a maintenance that names it is going ahead" (
  plans: [DrawnPlan; 4],
  steps: [Step; 8],
) {
  set_time_limit(120s)
  with_spare_gear(() => {
    for plan in plans {
      named = [0, 1, 2, 3].filter(at => plan.names[at]).map(at => copy spares[at])
      _ = scene.plan(plan_naming(named, plan.last_hour))
    }

    var hour = 0, is_planned = [true; 4], left = copy spares
    var last_hours: List<Int> = plans.map(plan => Int(plan.last_hour))
    for step in steps.map(step => step) + [Few(0), 1, 2, 3].map(at => Step.delete_spare(at)) {
      match step {
        :delete_spare(spare) => {
          (path, reply) = (spares[spare], operator().delete(spares[spare]))
          in_the_way = [0, 1, 2, 3].first_where(
            at => is_planned[at] and plans[at].names[spare] and hour <= last_hours[at]
          )
          if in_the_way is some(at) {
            expect is_held_by(reply, at + 1)
          } else {
            expect reply.status() == if left.has(path) { 204 } else { 404 }
            left.retain(other => other != path)
          }

          expect spares_on_record() == left
        }
        :delete_maintenance(at) => {
          _ = operator().delete("/maintenances/{at + 1}")
          is_planned[at] = false
        }
        :cancel(at) => {
          (status, has_ended) = (scene.cancel(at + 1).status(), hour > last_hours[at])
          if is_planned[at] {
            expect status == if has_ended { 409 } else { 200 }
          }

          if not has_ended { is_planned[at] = false }
        }
        :extend(at) => {
          last_hour = max(last_hours[at] + 1, hour)
          reply = scene.extend(at + 1, "2027-03-01T{(9 + last_hour).zero_pad(2)}:30:00Z")
          has_its_gear =
            [0, 1, 2, 3].all(spare => left.has(spares[spare]) or not plans[at].names[spare])
          expect (reply.status() == 200) == (is_planned[at] and has_its_gear)
          if reply.status() == 200 { last_hours[at] = last_hour }
        }
        :send(at) => _ = try_send(at + 1)
        :hour_passes => {
          scenarios.move_clock(1h)
          hour += 1
        }
      }
    }
  })
}

test "of a plan that names gear and a deletion of it at the same time, exactly one is saved" {
  path = each(spares[0], spares[2])
  with_spare_gear(() => {
    body = json.encode(plan_naming([path]))
    replies = simulate(only: [], () => tasks.map_index(2, at => {
      if at == 0 { operator().post("/maintenances", body) } else { operator().delete(path) }
    }))

    is_planned = replies[0].status() == 201
    expect if is_planned {
      is_held_by(replies[1], replies[0].int_at("id"))
    } else {
      replies[0].status() == 400 and replies[1].status() == 204
    }

    expect spares_on_record().has(path) == is_planned
  })
}

test "the database keeps the gear that a maintenance names, whoever deletes it" {
  with_spare_gear(() => {
    _ = scene.plan(plan_naming(spares))
    expect scene.refusal_of("delete from {Switch.rows()} where id = 1")
      .contains("named_switch_is_kept")
    expect scene.refusal_of("delete from {LineCard.rows()} where id = 1")
      .contains("named_line_card_is_kept")
    expect spares_on_record() == spares
  })
}

const names_deleted_gear: Sql = """
  insert into maintenance values
    (1, 'Upgrade', '', now(), now() + '1 day', array[7], array[8], 'all', 'true')
  """

test "a maintenance from before the rule may name deleted gear, and stays as it is" {
  with_server(inserts: [names_deleted_gear], before: :deletion_rules, () => {
    expect operator().delete("/switches/7").status() == 404
    expect operator().delete("/line-cards/8").status() == 404
    shown = operator().get("/maintenances/1")
    expect shown.json_at("switch_ids") == "[7]" and shown.json_at("line_card_ids") == "[8]"
    expect send(1) == 0
  })
}
