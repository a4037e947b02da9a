import keys
import server/scenarios { Reply, becomes_true, checkpoint }
import ./exchanges { large_in_amsterdam, with_exchange, with_sample_exchange }
import ./mails { becomes_idle, mails_to, send, statuses, text_to, try_send }
import ./model { DrawnMember }
import ./scene {
  PlanBody, SessionBody, audience_of, each_of, operator, taking, test_keys, with_server,
}

with scenarios
with Keys, keys.KeyChecks = test_keys()

// The plan is deleted again, so that it doesn't overlap the next.
fn audience_for(body: PlanBody) -> Reply {
  id = scene.plan(body)
  listing = audience_of(id)
  expect operator().delete("/maintenances/{id}").status() == 204
  listing
}

// Those who lose service, and those who lose redundancy.
fn names(listing: Reply) -> (Text, Text) {
  (
    each_of(listing, "loses_service", "member.name"),
    each_of(listing, "loses_redundancy", "member.name"),
  )
}

test "the audience is split by what each member loses" {
  with_sample_exchange(() => {
    expect names(audience_for(PlanBody { switch_ids: [1] })) == ("Bolt Echo", "Acme Cirrus")
    expect names(audience_for(PlanBody { switch_ids: [2] })) == ("Dune", "Acme")
    expect names(audience_for(PlanBody { line_card_ids: [1] })) == ("", "Acme Bolt Cirrus")
    expect names(audience_for(PlanBody { line_card_ids: [4] })) == ("Echo", "Acme Bolt")
    both = PlanBody { switch_ids: [2], line_card_ids: [1] }
    expect names(audience_for(both)) == ("Acme Dune", "Bolt Cirrus")
    expect audience_of(9).status() == 404
  })
}

test "an entry names the parts that are affected" {
  with_sample_exchange(() => {
    filter_id = scene.add_filter("Acme", `name = "Acme"`)
    partly = audience_for(PlanBody { line_card_ids: [1], filter_id }).json_at("loses_redundancy.0")
    expect partly.ends_with(
      `"ports":["ams-1 0/1"],"bundles":[],"partly_affected_bundles":["lag"],"sessions":[],"overlaps":[]}`
    )

    wholly = audience_for(PlanBody { line_card_ids: [1, 2], filter_id }).json_at("loses_service.0")
    expect wholly.ends_with(
      `"bundles":["lag"],"partly_affected_bundles":[],"sessions":["192.0.2.1 to rs1"],"overlaps":[]}`
    )
  })
}

test "the filter picks members, who are then judged on all of their ports" {
  with_sample_exchange(() => {
    filter_id = scene.add_filter("large", large_in_amsterdam)
    expect names(audience_for(PlanBody { switch_ids: [1], filter_id })) == ("Bolt", "Acme")

    // The only port of Cirrus's that matches is down, but its other one isn't.
    in_zurich = scene.add_filter("Zürich", `ports.city = "Zürich"`)
    expect names(audience_for(PlanBody { switch_ids: [3], filter_id: in_zurich })) == ("", "Cirrus")
    expect names(audience_for(PlanBody { switch_ids: [1], filter_id: in_zurich })) == ("", "Cirrus")
  })
}

// ## Maintenances that overlap

// An entry's ports, bundles, partly affected bundles, sessions and overlaps.
fn parts(listing: Reply, entry: Str) -> Text {
  ["ports", "bundles", "partly_affected_bundles", "sessions", "overlaps"]
    .map(field => listing.json_at("{entry}.{field}"))
    .join(" ")
}

test "maintenances that overlap are judged together" {
  with_exchange(acme: [1, 2], bolt: [1, 2, 3], cirrus: [2], () => {
    _ = scene.plan(taking(1))
    _ = scene.plan(taking(2, "03:00", "05:00"))
    (first, second) = (audience_of(1), audience_of(2))
    expect names(first) == ("Acme", "Bolt")
    expect parts(first, "loses_service.0") == `["ams-1 0/1","ams-2 0/1"] ["lag"] [] [] [2]`
    expect parts(first, "loses_redundancy.0") == `["ams-1 0/2","ams-2 0/2"] [] ["lag"] [] [2]`
    expect names(second) == ("Acme Cirrus", "Bolt")
    expect parts(second, "loses_service.1") == `["ams-2 0/3"] [] [] [] []`
  })
}

test "a maintenance that begins as another ends doesn't overlap it" {
  with_exchange(acme: [1, 2], bolt: [1, 2, 3], cirrus: [2], () => {
    _ = scene.plan(taking(1))
    _ = scene.plan(taking(2, "04:00", "05:00"))
    expect names(audience_of(1)) == ("", "Acme Bolt")
    expect parts(audience_of(1), "loses_redundancy.0") == `["ams-1 0/1"] [] ["lag"] [] []`
    expect names(audience_of(2)) == ("Cirrus", "Acme Bolt")
    expect parts(audience_of(2), "loses_redundancy.0") == `["ams-2 0/1"] [] ["lag"] [] []`
  })
}

test "a member only loses service if all of its links are down at one moment" {
  with_exchange(acme: [1, 2], bolt: [1, 2, 3], cirrus: [2], () => {
    _ = scene.plan(taking(1, "02:00", "06:00"))
    _ = scene.plan(taking(2, "02:00", "03:00"))
    _ = scene.plan(taking(3, "04:00", "05:00"))
    ports = `["ams-1 0/2","ams-2 0/2","ams-3 0/2"]`
    expect names(audience_of(1)) == ("Acme", "Bolt")
    expect audience_of(1).json_at("loses_service.0.overlaps") == "[2]"
    expect parts(audience_of(1), "loses_redundancy.0") == ports + ` [] ["lag"] [] [2,3]`

    _ = scene.plan(PlanBody { ..taking(2, "04:30", "04:45"), switch_ids: [], line_card_ids: [2] })
    expect names(audience_of(1)) == ("Acme Bolt", "")
    expect parts(audience_of(1), "loses_service.1") == ports + ` ["lag"] [] [] [2,3,4]`
  })
}

test "another maintenance counts whatever its filter, and sessions are judged with it" {
  with_exchange(acme: [1, 2], bolt: [1, 2, 3], cirrus: [2], () => {
    route_server_id = scene.add_route_server("rs1", 3)
    _ = scene.add_session(1, SessionBody { route_server_id, address: "192.0.2.1", port_id: 1 })
    _ = scene.plan(taking(1))
    filter_id = scene.add_filter("Cirrus", `name = "Cirrus"`)
    _ = scene.plan(PlanBody { ..taking(2, "03:00", "05:00"), filter_id })
    expected = `["ams-1 0/1","ams-2 0/1"] ["lag"] [] ["192.0.2.1 to rs1"] [2]`
    expect names(audience_of(1)) == ("Acme", "Bolt")
    expect parts(audience_of(1), "loses_service.0") == expected

    since = scenarios.checkpoint()
    expect send(2) == 1
    expect scenarios.becomes_true(10s, () => mails_to(since, "Cirrus").size == 1)
    expect scenarios.consistently(2s, () => since.outgoing_calls("MAIL").size == 1)

    _ = scene.add_session(1, SessionBody { route_server_id, address: "192.0.2.2", port_id: none })
    expect names(audience_of(1)) == ("", "Acme Bolt")
    expect parts(audience_of(1), "loses_redundancy.0") == expected
  })
}

test "a maintenance that has ended doesn't count, and is judged alone" {
  with_exchange(acme: [1, 2], bolt: [1, 2, 3], cirrus: [2], () => {
    starts_at = "{Clock.now() - 1m}"
    _ = scene.plan(PlanBody { ..taking(1), starts_at })
    _ = scene.plan(PlanBody { starts_at, ends_at: "{Clock.now() + 5s}", switch_ids: [2] })
    expect names(audience_of(1)) == ("Acme", "Bolt")
    expect names(audience_of(2)) == ("Acme Cirrus", "Bolt")

    scenarios.wait(5s)
    expect scene.cancel(2).status() == 409
    expect names(audience_of(1)) == ("", "Acme Bolt")
    expect parts(audience_of(1), "loses_redundancy.0") == `["ams-1 0/1"] [] ["lag"] [] []`
    expect names(audience_of(2)) == ("Cirrus", "Acme Bolt")
    expect parts(audience_of(2), "loses_redundancy.0") == `["ams-2 0/1"] [] ["lag"] [] []`
  })
}

test "a cancelled maintenance has no audience, and doesn't count in another's" {
  with_exchange(acme: [1, 2], bolt: [1, 2, 3], cirrus: [2], () => {
    _ = scene.plan(taking(1))
    _ = scene.plan(taking(2, "03:00", "05:00"))
    expect scene.cancel(2).status() == 200
    expect audience_of(2).body == `{"loses_service":[],"loses_redundancy":[]}`
    expect names(audience_of(1)) == ("", "Acme Bolt")
    expect parts(audience_of(1), "loses_redundancy.0") == `["ams-1 0/1"] [] ["lag"] [] []`
  })
}

test "a mail follows the joint judgment, and gives the other maintenance's whole window" {
  with_exchange(acme: [1, 2], bolt: [1, 2, 3], cirrus: [2], () => {
    _ = scene.plan(PlanBody { ..taking(1), details: "Call us." })
    _ = scene.plan(PlanBody { ..taking(2, "03:00", "05:00"), title: "Move", details: "Hush" })
    since = checkpoint()
    expect send(1) == 2
    expect becomes_true(10s, () => statuses(1) == "sent sent")
    expect since.outgoing_calls("MAIL").size == 2
    expect mails_to(since, "Acme")[0].header("subject").contains("loss of service")
    expect mails_to(since, "Bolt")[0].header("subject").contains("loss of redundancy")

    for name in ["Acme", "Bolt"] {
      expect text_to(since, name).ends_with("""
        - lag

        Other maintenances that affect you at the same time:
        - Maintenance 2, from Fri, 02 Mar 2035 03:00:00 GMT until Fri, 02 Mar 2035 05:00:00 GMT

        Call us.
        """)
      expect ["Move", "Hush"].all(word => not mails_to(since, name)[0].contains(word))
    }
  })
}

test "a mail says nothing of a maintenance that begins as its own ends" {
  with_exchange(acme: [1, 2], bolt: [1, 2, 3], cirrus: [2], () => {
    _ = scene.plan(taking(1))
    _ = scene.plan(taking(2, "04:00", "05:00"))
    since = checkpoint()
    expect send(1) == 2
    expect becomes_true(10s, () => statuses(1) == "sent sent")
    for at, name in ["Acme", "Bolt"] {
      expect text_to(since, name) == """
        To {name} (AS{64500 + at}),

        Maintenance 1: Firmware upgrade
        From:  Fri, 02 Mar 2035 02:00:00 GMT
        Until: Fri, 02 Mar 2035 04:00:00 GMT

        You will lose redundancy: some of your ports or sessions will be down.

        Ports that will be down:
        - ams-1 0/{at + 1}

        Bundles that will stay up on fewer links:
        - lag
        """
    }
  })
}

// ## Against the plain model

// `fact` chooses among the facts about any of the members.
type DrawnFilter = everyone | large_in_oslo | fact(u8) | not_fact(u8)
type FirstHour = Int where 0 <= it <= 4
type Hours = Int where 1 <= it <= 4
data DrawnPlan { gear: model.Gear, filter: DrawnFilter, first_hour: FirstHour, hours: Hours }

// `chosen` are the members that the model says its filter picks.
data Planned { maintenance: model.Maintenance, title: Text, chosen: List<model.Member> }

fn plan_for(drawn: DrawnPlan, recorded: [model.Member], title: Str) -> Planned {
  facts = model.all_facts(recorded)
  (expression, chosen) = match drawn.filter {
    :everyone => (Text("true"), copy recorded)
    :large_in_oslo => (
      `ports.any(speed_mbps >= 100000 and city = "Oslo")`,
      recorded.filter(
        member => member.ports.any(port => port.speed_mbps >= 100_000 and port.card <= 2)
      ),
    )
    :fact(n) | :not_fact(n) => {
      (fact, is_wanted) = (facts[n % facts.size], drawn.filter is :fact(_))
      (
        if is_wanted { fact } else { "not {fact}" },
        recorded.filter(member => member.facts().has(fact) == is_wanted),
      )
    }
  }

  id = scene.plan(PlanBody {
    title,
    starts_at: "2027-03-02T0{drawn.first_hour}:00:00Z",
    ends_at: "2027-03-02T0{drawn.first_hour + drawn.hours}:00:00Z",
    switch_ids: [1, 2].filter(id => drawn.gear.switches[id - 1]),
    line_card_ids: [1, 2, 3, 4].filter(id => drawn.gear.cards[id - 1]),
    filter_id: scene.add_filter(title, expression),
  })

  DrawnPlan { gear, first_hour, hours, .. } = drawn
  Planned { maintenance: model.Maintenance { id, gear, first_hour, hours }, title, chosen }
}

type ExtraHours = Int where 0 <= it <= 2

// The model then takes it to have been planned that much longer.
fn Planned.extend(edit self, extra: ExtraHours) {
  @maintenance.hours += extra
  end = (@maintenance.first_hour + @maintenance.hours).zero_pad(2)
  expect scene.extend(@maintenance.id, "2027-03-02T{end}:00:00Z").status() == 200
}

// What the model says of each member in its audience.
fn Planned.losses(self, planned: [Planned]) -> List<model.Loss> {
  maintenances = planned.map(one => one.maintenance)
  @chosen.filter_map(member => member.loss_during(@maintenance, maintenances))
}

fn check_listing(id: Int, losses: [model.Loss]) {
  listing = audience_of(id)
  for kind in ["loses_service", "loses_redundancy"] {
    expected = losses.filter(loss => loss.is_total == (kind == "loses_service"))
    expect each_of(listing, kind, "member.name") == expected.map(loss => loss.name).join(" ")
    for at, loss in expected {
      for (field, names) in [
        ("ports", loss.ports),
        ("bundles", loss.bundles),
        ("partly_affected_bundles", loss.partly_affected_bundles),
        ("sessions", loss.sessions),
      ] {
        expect listing.json_at("{kind}.{at}.{field}") == json.encode(names)
      }

      expect listing.json_at("{kind}.{at}.overlaps") == json.encode(loss.overlaps)
    }
  }
}

test "the audience agrees with a plain model" (
  drawn: [DrawnMember; 5],
  plans: [DrawnPlan; 4],
  extra: [ExtraHours; 8],
) {
  set_time_limit(120s)
  with_server(() => {
    recorded = model.record(drawn)
    var planned = List<Planned>()
    for at, plan in plans.filter(plan => plan.gear.names_any()) {
      for index, filter in [plan.filter, :large_in_oslo] {
        planned.push(plan_for(DrawnPlan { ..plan, filter }, recorded, "work {at}.{index}"))
      }
    }

    for at in 0..planned.size { planned[at].extend(extra[at]) }

    // Each is checked with all of the others, and the first with fewer and fewer, until it's alone.
    for one in planned { check_listing(one.maintenance.id, one.losses(planned)) }
    while planned.size > 1 and planned.pop() is some(last) {
      id = last.maintenance.id
      if id % 2 == 0 {
        expect operator().delete("/maintenances/{id}").status() == 204
      } else {
        expect scene.cancel(id).status() == 200
        check_listing(id, [])
      }

      check_listing(1, planned[0].losses(planned))
    }
  })
}

test "each member gets just the mails that a plain model says" (
  drawn: [DrawnMember; 4],
  plans: [DrawnPlan; 2],
  extra: [ExtraHours; 2],
) {
  set_time_limit(120s)
  with_server(() => {
    recorded = model.record(drawn)
    since = scenarios.checkpoint()
    var planned = List<Planned>()
    for at, plan in plans.filter(plan => plan.gear.names_any()) {
      planned.push(plan_for(plan, recorded, "work {at}"))
    }

    for at in 0..planned.size { planned[at].extend(extra[at]) }

    var expected = List<(Text, model.Loss)>()
    for one in planned {
      (id, losses) = (one.maintenance.id, one.losses(planned))
      expect send(id) == losses.size
      expect send(id) == 0
      expected += losses.map(loss => (copy one.title, loss))
    }

    expect becomes_idle(1m)
    expect since.outgoing_calls("MAIL").size == expected.size
    for (title, loss) in expected {
      subject =
        "Maintenance, loss of {if loss.is_total { "service" } else { "redundancy" }}: {title}"
      mails = mails_to(since, loss.name).filter(mail => mail.header("subject") == subject)
      expect mails.size == 1

      // It names its member's affected parts, and nothing of another member's.
      listed = mails[0].body.lines().filter_map(line => line.strip_prefix("- ")).join(", ")
      own_parts = loss.ports + loss.bundles + loss.partly_affected_bundles + loss.sessions
      others = planned.map(one => one.maintenance).filter(other => loss.overlaps.has(other.id))
      expect listed == (own_parts + others.map(other => other.line())).join(", ")
      expect recorded.all(
        member => mails[0].contains("AS{member.asn}") == (member.name == loss.name)
      )
    }
  })
}

test "the outdated notices are those that a plain model says" (
  drawn: [DrawnMember; 4],
  plans: [DrawnPlan; 4],
  extra: [ExtraHours; 4],
  is_cancelled: [Bool; 4],
) {
  set_time_limit(120s)
  with_server(() => {
    recorded = model.record(drawn)

    // Each is mailed before the next is planned.
    var planned = List<Planned>(), told = List<List<model.Loss>>()
    for at, plan in plans.filter(plan => plan.gear.names_any()) {
      planned.push(plan_for(plan, recorded, "work {at}"))
      told.push(planned[at].losses(planned))
      expect try_send(at + 1).status() == 202
      expect becomes_idle(1m)
    }

    for at in 0..planned.size { planned[at].extend(extra[at]) }

    going_ahead = planned.filter(one => not is_cancelled[one.maintenance.id - 1])
    var expected = List<Text>()
    for at, one in planned {
      if is_cancelled[at] { expect scene.cancel(at + 1).status() == 200 }
      for then in told[at] {
        now = one.losses(going_ahead).first_where(loss => loss.name == then.name)?.is_total
        if is_cancelled[at] {
          expected.push("{at + 1} noc@{then.name}.example unaffected")
        } else if now != some(then.is_total) {
          impact = if then.is_total { "loses_redundancy" } else { "loses_service" }
          expected.push("{at + 1} noc@{then.name}.example {impact}")
        }
      }
    }

    reply = operator().get("/notices/outdated")
    listed = List.filled_by(reply.int_at("items.size"), at => {
      (email, impact) = (reply.text_at("items.{at}.email"), reply.text_at("items.{at}.impact_now"))
      "{reply.int_at("items.{at}.maintenance_id")} {email} {impact}"
    })

    expect listed == expected
  })
}
