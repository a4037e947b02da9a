import json
import keys
import tasks
import server/scenarios { anonymous, becomes_true, checkpoint, consistently, wait }
import ./exchanges { with_exchange }
import ./mails { becomes_idle, mails_to, send, send_while_relay_is_down, statuses, try_send }
import ./model
import ./scene {
  PlanBody, PortBody, audience_of, cancel, extend, in_2035, is_held_by, operator, put_route_server,
  put_switch, taking, test_keys, warned_by, with_server,
}

with scenarios
with Keys, keys.KeyChecks = test_keys()

test "an operator adds a switch, and a stranger can't" {
  with_server(() => {
    body = `{"name":"ams-1","city":"Amsterdam"}`
    expect anonymous().post("/switches", body).status() == 401
    expect operator().post("/switches", body).body == `{"id":1,"name":"ams-1","city":"Amsterdam"}`
    expect operator().post("/switches", body).status() == 409
  })
}

test "a name is one short line" {
  with_server(() => {
    for name in ["", " ", `a\nb`, `a\u0000`, "x".repeat(201)] {
      expect operator().post("/switches", "\{\"name\":\"{name}\",\"city\":\"Oslo\"}").status()
        == 400
    }
  })
}

test "gear is listed and corrected" {
  with_server(() => {
    switch_id = scene.add_switch("ams-1", "Amsterdm")
    (card, _) = (scene.add_line_card(switch_id, 0), scene.add_line_card(switch_id, 1))
    _ = scene.add_route_server("rs1", card)

    expect operator().put("/switches/1", `{"name":"ams-1","city":"Amsterdam"}`).status() == 200
    expect operator().put("/switches/2", `{"name":"ams-2","city":"Amsterdam"}`).status() == 404
    expect operator().put("/route-servers/1", `{"name":"rs1","line_card_id":2}`).status() == 200

    expect operator().get("/switches").text_at("items.0.city") == "Amsterdam"
    expect operator().get("/route-servers").int_at("items.0.line_card_id") == 2
    next = operator().get("/line-cards?limit=1").text_at("next")
    expect operator().get("/line-cards?after={next}").int_at("items.0.slot") == 1
  })
}

test "gear has to be plugged into a free place that exists" {
  with_server(() => {
    _ = scene.add_line_card(scene.add_switch("ams-1", "Amsterdam"), 0)
    expect operator().post("/line-cards", `{"switch_id":1,"slot":0}`).status() == 409
    expect operator().post("/line-cards", `{"switch_id":1,"slot":-1}`).text_at("field") == "slot"
    expect operator().post("/line-cards", `{"switch_id":9,"slot":0}`).text_at("field")
      == "switch_id"
    server = operator().post("/route-servers", `{"name":"rs1","line_card_id":9}`)
    expect server.status() == 400 and server.text_at("field") == "line_card_id"
  })
}

test "gear is only deleted once nothing is plugged into it" {
  with_server(() => {
    _ = scene.add_route_server(
      "rs1",
      scene.add_line_card(scene.add_switch("ams-1", "Amsterdam"), 0),
    )
    expect operator().delete("/switches/1").status() == 409
    expect operator().delete("/line-cards/1").status() == 409
    for path in ["/route-servers/1", "/line-cards/1", "/switches/1"] {
      expect operator().delete(path).status() == 204
      expect operator().delete(path).status() == 404
    }
  })
}

// ## Gear that a maintenance names

test "a line card that maintenances name can't be deleted, so a port put back on it is warned" {
  with_exchange(acme: [1], () => {
    for _ in 0..2 {
      _ = scene.plan(PlanBody { ..taking(1), switch_ids: [], line_card_ids: [1] })
    }

    expect operator().delete("/ports/1").status() == 204
    expect is_held_by(operator().delete("/line-cards/1"), 1)

    _ = scene.add_port(1, PortBody { line_card_id: 1, number: 1 })
    since = checkpoint()
    expect send(1) == 1
    expect becomes_true(10s, () => since.outgoing_calls("MAIL").size == 1)
    expect consistently(2s, () => since.outgoing_calls("MAIL").size == 1)
    to_acme = mails_to(since, "Acme")[0]
    expect to_acme.header("subject").contains("loss of service")
  })
}

test "a switch that a maintenance names can only be deleted once the maintenance is" {
  with_exchange(acme: [1], () => {
    _ = scene.plan(taking(scene.add_switch("ams-2", "Amsterdam")))
    expect is_held_by(operator().delete("/switches/2"), 1)
    expect operator().delete("/maintenances/1").status() == 204
    expect operator().delete("/switches/2").status() == 204
  })
}

test "cancelling a maintenance whose notices are waiting frees the switch that it names" {
  with_exchange(acme: [1, 2], bolt: [1, 2, 3], cirrus: [2], () => {
    _ = scene.plan(PlanBody {
      ..taking(1),
      switch_ids: [1, scene.add_switch("ams-4", "Amsterdam")],
    })

    _ = scene.plan(taking(2, "03:00", "05:00"))
    expect is_held_by(operator().delete("/switches/4"), 1)

    since = checkpoint()
    expect send_while_relay_is_down(1) == 2
    expect scene.cancel(1).status() == 200
    expect statuses(1) == "withdrawn withdrawn"
    expect operator().get("/notices/outdated").int_at("items.size") == 0
    expect operator().delete("/switches/4").status() == 204

    scenarios.set_peer("smtp", :ok)
    expect becomes_idle(10m)
    expect since.outgoing_calls("MAIL").is_empty()
  })
}

test "a line card can be swapped if only its switch is named, and its members are still warned" {
  with_exchange(acme: [1], () => {
    _ = scene.plan(taking(1))
    expect operator().delete("/ports/1").status() == 204
    expect operator().delete("/line-cards/1").status() == 204

    _ = scene.add_port(1, PortBody { line_card_id: scene.add_line_card(1, 0), number: 1 })
    listing = audience_of(1)
    expect scene.each_of(listing, "loses_service", "member.name") == "Acme"
  })
}

// Nothing is plugged into switches 1 and 2, or into line cards 1 and 2, which are in switch 3.
fn with_spare_gear(steps: fn()) {
  with_server(() => {
    for n in 1..4 { _ = scene.add_switch("switch {n}", "Oslo") }
    for slot in 0..2 { _ = scene.add_line_card(3, slot) }
    _ = scene.add_filter("all", "true")
    steps()
  })
}

const spares: List<Text> = ["/switches/1", "/switches/2", "/line-cards/1", "/line-cards/2"]

// A maintenance of switch 3 and those spares, which ends half an hour after hour `last_hour`
// begins.
fn plan_naming(paths: [Text], last_hour: Int = 0) -> PlanBody {
  PlanBody {
    starts_at: "2027-03-01T{(8 + last_hour).zero_pad(2)}:30:00Z",
    ends_at: "2027-03-01T{(9 + last_hour).zero_pad(2)}:30:00Z",
    switch_ids: [1, 2].filter(id => paths.has("/switches/{id}")) + [3],
    line_card_ids: [1, 2].filter(id => paths.has("/line-cards/{id}")),
  }
}

fn spares_on_record() -> List<Text> {
  var paths = List<Text>()
  for list in ["/switches", "/line-cards"] {
    for id in scene.each_of(operator().get(list), "items", "id").words() {
      paths.push("{list}/{id}")
    }
  }

  paths.filter(path => spares.has(path))
}

type Few = Int where 0 <= it <= 3
data DrawnPlan { names: [Bool; 4], last_hour: Few }

type Step =
  | delete_spare(Few)
  | delete_maintenance(Few)
  | cancel(Few)
  | extend(Few)
  | send(Few)
  | hour_passes

test "gear stays on record for just as long as a maintenance that names it is going ahead" (
  plans: [DrawnPlan; 4],
  steps: [Step; 8],
) {
  set_time_limit(120s)
  with_spare_gear(() => {
    for plan in plans {
      named = [0, 1, 2, 3].filter(at => plan.names[at]).map(at => copy spares[at])
      _ = scene.plan(plan_naming(named, plan.last_hour))
    }

    var hour = 0, is_planned = [true; 4], left = copy spares
    var last_hours: List<Int> = plans.map(plan => Int(plan.last_hour))
    for step in steps.map(step => step) + [Few(0), 1, 2, 3].map(at => Step.delete_spare(at)) {
      match step {
        :delete_spare(spare) => {
          (path, reply) = (spares[spare], operator().delete(spares[spare]))
          in_the_way = [0, 1, 2, 3].first_where(
            at => is_planned[at] and plans[at].names[spare] and hour <= last_hours[at]
          )
          if in_the_way is some(at) {
            expect is_held_by(reply, at + 1)
          } else {
            expect reply.status() == if left.has(path) { 204 } else { 404 }
            left.retain(other => other != path)
          }

          expect spares_on_record() == left
        }
        :delete_maintenance(at) => {
          _ = operator().delete("/maintenances/{at + 1}")
          is_planned[at] = false
        }
        :cancel(at) => {
          (status, has_ended) = (scene.cancel(at + 1).status(), hour > last_hours[at])
          if is_planned[at] {
            expect status == if has_ended { 409 } else { 200 }
          }

          if not has_ended { is_planned[at] = false }
        }
        :extend(at) => {
          last_hour = max(last_hours[at] + 1, hour)
          reply = scene.extend(at + 1, "2027-03-01T{(9 + last_hour).zero_pad(2)}:30:00Z")
          has_its_gear =
            [0, 1, 2, 3].all(spare => left.has(spares[spare]) or not plans[at].names[spare])
          expect (reply.status() == 200) == (is_planned[at] and has_its_gear)
          if reply.status() == 200 { last_hours[at] = last_hour }
        }
        :send(at) => _ = try_send(at + 1)
        :hour_passes => {
          scenarios.move_clock(1h)
          hour += 1
        }
      }
    }
  })
}

test "of a plan that names gear and a deletion of it at the same time, exactly one is saved" {
  path = each(spares[0], spares[2])
  with_spare_gear(() => {
    body = json.encode(plan_naming([path]))
    replies = simulate(only: [], () => tasks.map_index(2, at => {
      if at == 0 { operator().post("/maintenances", body) } else { operator().delete(path) }
    }))

    is_planned = replies[0].status() == 201
    expect if is_planned {
      is_held_by(replies[1], replies[0].int_at("id"))
    } else {
      replies[0].status() == 400 and replies[1].status() == 204
    }

    expect spares_on_record().has(path) == is_planned
  })
}

test "the database keeps the gear that a maintenance names, whoever deletes it" {
  with_spare_gear(() => {
    _ = scene.plan(plan_naming(spares))
    expect scene.refusal_of("delete from {Switch.rows()} where id = 1")
      .contains("named_switch_is_kept")
    expect scene.refusal_of("delete from {LineCard.rows()} where id = 1")
      .contains("named_line_card_is_kept")
    expect spares_on_record() == spares
  })
}

const names_deleted_gear: Sql = """
  insert into maintenance values
    (1, 'Upgrade', '', now(), now() + '1 day', array[7], array[8], 'all', 'true')
  """

test "a maintenance from before the rule may name deleted gear, and stays as it is" {
  with_server(inserts: [names_deleted_gear], before: :deletion_rules, () => {
    expect operator().delete("/switches/7").status() == 404
    expect operator().delete("/line-cards/8").status() == 404
    shown = operator().get("/maintenances/1")
    expect shown.json_at("switch_ids") == "[7]" and shown.json_at("line_card_ids") == "[8]"
    expect send(1) == 0
  })
}

// ## Renaming

fn plan_for(expression: Str) {
  _ = scene.plan(PlanBody { ..taking(1), filter_id: scene.add_filter("f", expression) })
}

test "a switch that a filter needs can't be renamed until the maintenance is cancelled" {
  with_exchange(acme: [1], () => {
    plan_for(`ports.any(switch = "ams-1")`)
    before = operator().get("/switches").body
    expect is_held_by(put_switch(1, "ams-01", "Haarlem"), 1)
    expect operator().get("/switches").body == before

    expect try_send(1).body == `{"queued":1}`
    expect is_held_by(put_switch(1, "ams-01"), 1)
    expect scene.cancel(1).status() == 200 and put_switch(1, "ams-01").status() == 200
  })
}

test "a route server that a filter needs can't be renamed until the maintenance is cancelled" {
  with_exchange(acme: [1], () => {
    route_server_id = scene.add_route_server("rs1", 1)
    _ = scene.add_session(1, scene.SessionBody {
      route_server_id,
      address: "192.0.2.1",
      port_id: 1,
    })

    plan_for(`sessions.any(route_server = "rs1")`)
    before = operator().get("/route-servers").body
    expect is_held_by(put_route_server(1, "rs01", scene.add_line_card(1, 1)), 1)
    expect operator().get("/route-servers").body == before

    expect try_send(1).body == `{"queued":1}`
    expect scene.cancel(1).status() == 200 and put_route_server(1, "rs01", 1).status() == 200
  })
}

test "a switch can be renamed if that alone takes nobody out of an audience" {
  (expression, name, city, members) = each(
    (`ports.any(switch starts_with "ams")`, "ams-01", "Amsterdam", 1),
    (`ports.any(switch = "ams-01")`, "ams-01", "Amsterdam", 1),
    (`ports.any(city = "Amsterdam")`, "haa-1", "Haarlem", 0),
  )
  with_exchange(acme: [1], () => {
    plan_for(expression)
    expect put_switch(1, name, city).status() == 200 and warned_by(1).size == members
  })
}

test "a rename after the end is allowed, and an extension then goes by the new name" {
  with_exchange(acme: [1], () => {
    _ = scene.plan(PlanBody {
      starts_at: "{Clock.now() - 1m}",
      ends_at: "{Clock.now() + 5s}",
      switch_ids: [1],
      filter_id: scene.add_filter("f", `ports.any(switch = "ams-1")`),
    })

    wait(5s)
    expect put_switch(1, "ams-01").status() == 200
    expect scene.extend(1, in_2035("04:00")).status() == 200
    expect warned_by(1).is_empty() and send(1) == 0

    expect put_switch(1, "ams-1").status() == 200 and warned_by(1).has("Acme")
    expect is_held_by(put_switch(1, "ams-01"), 1)
  })
}

test "a PUT with a name that's taken is refused, and changes no other field either" {
  with_exchange(acme: [1], () => {
    _ = scene.plan(taking(1))
    card = scene.add_line_card(scene.add_switch("ams-2", "Amsterdam"), 0)
    for name in ["rs1", "rs2"] { _ = scene.add_route_server(name, 1) }

    before = ["/switches", "/route-servers"].map(list => operator().get(list).body)
    expect put_switch(2, "ams-1", "Haarlem").status() == 409
    expect put_route_server(2, "rs1", card).status() == 409
    expect ["/switches", "/route-servers"].map(list => operator().get(list).body) == before
  })
}

// One of the model's two switches, or the route server on one of its line cards.
type Named = first_switch | second_switch | route_server(model.Card)

fn Named.called(self, is_renamed: Bool) -> Text {
  usual = match self {
    :first_switch => "osl-1"
    :second_switch => "rom-1"
    :route_server(card) => "rs{card}"
  }

  if is_renamed { "new {usual}" } else { usual }
}

fn Named.is_used_by(self, member: model.Member) -> Bool {
  match self {
    :first_switch => member.ports.any(port => port.card <= 2)
    :second_switch => member.ports.any(port => port.card >= 3)
    :route_server(card) => member.sessions.any(session => session.server == card)
  }
}

fn Named.rename(self, name: Str) -> scenarios.Reply {
  match self {
    :first_switch => put_switch(1, name)
    :second_switch => put_switch(2, name)
    :route_server(card) => put_route_server(5 - card, name, card)
  }
}

type Fate = goes_ahead | is_sent | is_cancelled | ends

// Its filter picks the members who use gear of this name, or else those who don't.
data FilteredPlan { gear: model.Gear, by: Named, is_renamed: Bool, is_negated: Bool, fate: Fate }

fn FilteredPlan.record(self, id: Int) {
  name = @by.called(@is_renamed)
  uses_it = if @by is :route_server(_) {
    "sessions.any(route_server = '{name}')"
  } else {
    "ports.any(switch = '{name}')"
  }

  _ = scene.plan(PlanBody {
    ends_at: if @fate is :ends { "2027-03-02T04:00:00Z" } else { in_2035("04:00") },
    switch_ids: [1, 2].filter(switch => @gear.switches[switch - 1]) + [3],
    line_card_ids: [1, 2, 3, 4].filter(card => @gear.cards[card - 1]),
    filter_id: scene.add_filter("f{id}", if @is_negated { "not {uses_it}" } else { uses_it }),
  })

  if @fate is :is_sent { expect try_send(id).status() == 202 }

  if @fate is :is_cancelled { expect scene.cancel(id).status() == 200 }
}

fn FilteredPlan.warns(self, member: model.Member, renamed: [Named]) -> Bool {
  own = model.Maintenance { id: 0, gear: @gear, first_hour: 0, hours: 1 }
  uses_it = @by.is_used_by(member) and renamed.has(@by) == @is_renamed
  @fate is :goes_ahead | :is_sent
    and uses_it != @is_negated
    and member.loss_during(own, [own]) is not none
}

test "a rename is refused just when it would take a member out of an audience" (
  drawn: [model.DrawnMember; 2],
  plans: [FilteredPlan; 4],
) {
  set_time_limit(120s)
  with_server(() => {
    recorded = model.record(drawn)
    _ = scene.add_switch("spare", "Oslo")
    for at, plan in plans { plan.record(at + 1) }
    scenarios.move_clock(24h)

    // Each is given its new name, and later its usual one.
    var renamed = List<Named>()
    for step in 0..2 * plans.size {
      named = plans[step % plans.size].by
      wanted = if renamed.has(named) {
        renamed.filter(other => other != named)
      } else {
        renamed + [named]
      }

      in_the_way = plans.find_where(
        plan => recorded.any(
          member => plan.warns(member, renamed) and not plan.warns(member, wanted)
        )
      )

      reply = named.rename(named.called(wanted.has(named)))
      if in_the_way is some(at) {
        expect is_held_by(reply, at + 1)
      } else {
        expect reply.status() == 200
        renamed = wanted
      }
    }

    for at, plan in plans {
      warned = recorded.filter(member => plan.warns(member, renamed)).map(member => member.name)
      if plan.fate is not :ends { expect warned_by(at + 1) == Set.of(warned) }
    }
  })
}

test "a rename that races a plan and its send can't take away a member who was queued" {
  with_exchange(acme: [1], () => {
    filter_id = scene.add_filter("f", `ports.any(switch = "ams-1")`)
    replies = simulate(only: [], () => tasks.map_index(2, at => {
      if at == 0 { return put_switch(1, "ams-01") }
      id = scene.plan(PlanBody { ..taking(1), filter_id })
      try_send(id)
    }))

    expect (replies[0].status(), replies[1].int_at("queued")) is (200, 0) | (409, 1)
  })
}

test "of two renames at once that each leave a member in the audience, only one is saved" {
  with_exchange(acme: [1, 2], bolt: [1], () => {
    plan_for(`name = "Acme" and ports.any(switch starts_with "ams")`)
    replies = simulate(only: [], () => tasks.map_index(2, at => put_switch(at + 1, "haa-{at}")))
    expect replies.map(reply => reply.status()).sorted() == [200, 409] and warned_by(1).has("Acme")
  })
}
