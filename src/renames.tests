import keys
import tasks
import server/scenarios { wait }
import ./exchanges { with_exchange }
import ./mails { send, try_send }
import ./model
import ./scene {
  PlanBody, in_2035, is_held_by, operator, put_route_server, put_switch, taking, test_keys,
  warned_by, with_server,
}

with scenarios
with Keys, keys.KeyChecks = test_keys()

fn plan_for(expression: Str) {
  _ = scene.plan(PlanBody { ..taking(1), filter_id: scene.add_filter("f", expression) })
}

test "a switch that a filter needs can't be renamed until the maintenance is cancelled" {
  with_exchange(acme: [1], () => {
    plan_for(`ports.any(switch = "ams-1")`)
    before = operator().get("/switches").body
    expect is_held_by(put_switch(1, "ams-01", "Haarlem"), 1)
    expect operator().get("/switches").body == before

    expect try_send(1).body == `{"queued":1}`
    expect is_held_by(put_switch(1, "ams-01"), 1)
    expect scene.cancel(1).status() == 200 and put_switch(1, "ams-01").status() == 200
  })
}

test "a route server that a filter needs can't be renamed until the maintenance is cancelled" {
  with_exchange(acme: [1], () => {
    route_server_id = scene.add_route_server("rs1", 1)
    _ = scene.add_session(1, scene.SessionBody {
      route_server_id,
      address: "192.0.2.1",
      port_id: 1,
    })

    plan_for(`sessions.any(route_server = "rs1")`)
    before = operator().get("/route-servers").body
    expect is_held_by(put_route_server(1, "rs01", scene.add_line_card(1, 1)), 1)
    expect operator().get("/route-servers").body == before

    expect try_send(1).body == `{"queued":1}`
    expect scene.cancel(1).status() == 200 and put_route_server(1, "rs01", 1).status() == 200
  })
}

test "a switch can be renamed if that alone takes nobody out of an audience" {
  (expression, name, city, members) = each(
    (`ports.any(switch starts_with "ams")`, "ams-01", "Amsterdam", 1),
    (`ports.any(switch = "ams-01")`, "ams-01", "Amsterdam", 1),
    (`ports.any(city = "Amsterdam")`, "haa-1", "Haarlem", 0),
  )
  with_exchange(acme: [1], () => {
    plan_for(expression)
    expect put_switch(1, name, city).status() == 200 and warned_by(1).size == members
  })
}

test "a rename after the end is allowed, and an extension then goes by the new name" {
  with_exchange(acme: [1], () => {
    _ = scene.plan(PlanBody {
      starts_at: "{Clock.now() - 1m}",
      ends_at: "{Clock.now() + 5s}",
      switch_ids: [1],
      filter_id: scene.add_filter("f", `ports.any(switch = "ams-1")`),
    })

    wait(5s)
    expect put_switch(1, "ams-01").status() == 200
    expect scene.extend(1, in_2035("04:00")).status() == 200
    expect warned_by(1).is_empty() and send(1) == 0

    expect put_switch(1, "ams-1").status() == 200 and warned_by(1).has("Acme")
    expect is_held_by(put_switch(1, "ams-01"), 1)
  })
}

test "a PUT with a name that's taken is refused, and changes no other field either" {
  with_exchange(acme: [1], () => {
    _ = scene.plan(taking(1))
    card = scene.add_line_card(scene.add_switch("ams-2", "Amsterdam"), 0)
    for name in ["rs1", "rs2"] { _ = scene.add_route_server(name, 1) }

    before = ["/switches", "/route-servers"].map(list => operator().get(list).body)
    expect put_switch(2, "ams-1", "Haarlem").status() == 409
    expect put_route_server(2, "rs1", card).status() == 409
    expect ["/switches", "/route-servers"].map(list => operator().get(list).body) == before
  })
}

// One of the model's two switches, or the route server on one of its line cards.
type Named = first_switch | second_switch | route_server(model.Card)

fn Named.called(self, is_renamed: Bool) -> Text {
  usual = match self {
    :first_switch => "osl-1"
    :second_switch => "rom-1"
    :route_server(card) => "rs{card}"
  }

  if is_renamed { "new {usual}" } else { usual }
}

fn Named.is_used_by(self, member: model.Member) -> Bool {
  match self {
    :first_switch => member.ports.any(port => port.card <= 2)
    :second_switch => member.ports.any(port => port.card >= 3)
    :route_server(card) => member.sessions.any(session => session.server == card)
  }
}

fn Named.rename(self, name: Str) -> scenarios.Reply {
  match self {
    :first_switch => put_switch(1, name)
    :second_switch => put_switch(2, name)
    :route_server(card) => put_route_server(5 - card, name, card)
  }
}

type Fate = goes_ahead | is_sent | is_cancelled | ends

// Its filter picks the members who use gear of this name, or else those who don't.
data FilteredPlan { gear: model.Gear, by: Named, is_renamed: Bool, is_negated: Bool, fate: Fate }

fn FilteredPlan.record(self, id: Int) {
  name = @by.called(@is_renamed)
  uses_it = if @by is :route_server(_) {
    "sessions.any(route_server = '{name}')"
  } else {
    "ports.any(switch = '{name}')"
  }

  _ = scene.plan(PlanBody {
    ends_at: if @fate is :ends { "2027-03-02T04:00:00Z" } else { in_2035("04:00") },
    switch_ids: [1, 2].filter(switch => @gear.switches[switch - 1]) + [3],
    line_card_ids: [1, 2, 3, 4].filter(card => @gear.cards[card - 1]),
    filter_id: scene.add_filter("f{id}", if @is_negated { "not {uses_it}" } else { uses_it }),
  })

  if @fate is :is_sent { expect try_send(id).status() == 202 }

  if @fate is :is_cancelled { expect scene.cancel(id).status() == 200 }
}

fn FilteredPlan.warns(self, member: model.Member, renamed: [Named]) -> Bool {
  own = model.Maintenance { id: 0, gear: @gear, first_hour: 0, hours: 1 }
  uses_it = @by.is_used_by(member) and renamed.has(@by) == @is_renamed
  @fate is :goes_ahead | :is_sent
    and uses_it != @is_negated
    and member.loss_during(own, [own]) is not none
}

test "a rename is refused just when it would take a member out of an audience" (
  drawn: [model.DrawnMember; 2],
  plans: [FilteredPlan; 4],
) {
  set_time_limit(120s)
  with_server(() => {
    recorded = model.record(drawn)
    _ = scene.add_switch("spare", "Oslo")
    for at, plan in plans { plan.record(at + 1) }
    scenarios.move_clock(24h)

    // Each is given its new name, and later its usual one.
    var renamed = List<Named>()
    for step in 0..2 * plans.size {
      named = plans[step % plans.size].by
      wanted = if renamed.has(named) {
        renamed.filter(other => other != named)
      } else {
        renamed + [named]
      }

      in_the_way = plans.find_where(
        plan => recorded.any(
          member => plan.warns(member, renamed) and not plan.warns(member, wanted)
        )
      )

      reply = named.rename(named.called(wanted.has(named)))
      if in_the_way is some(at) {
        expect is_held_by(reply, at + 1)
      } else {
        expect reply.status() == 200
        renamed = wanted
      }
    }

    for at, plan in plans {
      warned = recorded.filter(member => plan.warns(member, renamed)).map(member => member.name)
      if plan.fate is not :ends { expect warned_by(at + 1) == Set.of(warned) }
    }
  })
}

test "a rename that races a plan and its send can't take away a member who was queued" {
  with_exchange(acme: [1], () => {
    filter_id = scene.add_filter("f", `ports.any(switch = "ams-1")`)
    replies = simulate(only: [], () => tasks.map_index(2, at => {
      if at == 0 { return put_switch(1, "ams-01") }
      id = scene.plan(PlanBody { ..taking(1), filter_id })
      try_send(id)
    }))

    expect (replies[0].status(), replies[1].int_at("queued")) is (200, 0) | (409, 1)
  })
}

test "of two renames at once that each leave a member in the audience, only one is saved" {
  with_exchange(acme: [1, 2], bolt: [1], () => {
    plan_for(`name = "Acme" and ports.any(switch starts_with "ams")`)
    replies = simulate(only: [], () => tasks.map_index(2, at => put_switch(at + 1, "haa-{at}")))
    expect replies.map(reply => reply.status()).sorted() == [200, 409] and warned_by(1).has("Acme")
  })
}
