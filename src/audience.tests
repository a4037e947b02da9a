import keys
import server/scenarios { Reply }
import server/test_db
import ./model { DrawnMember }
import ./scene { PlanBody, each_of, operator, test_keys, with_sample_exchange, with_server }

with scenarios
with Keys, keys.KeyChecks = test_keys()

fn audience_for(body: PlanBody) -> Reply {
  operator().get("/maintenances/{scene.plan(body)}/audience")
}

// Those who lose service, and those who lose redundancy.
fn names(listing: Reply) -> (Text, Text) {
  (
    each_of(listing, "loses_service", "member.name"),
    each_of(listing, "loses_redundancy", "member.name"),
  )
}

test "the audience is split by what each member loses" {
  with_sample_exchange(() => {
    _ = scene.add_filter("all", "true")
    expect names(audience_for(PlanBody { switch_ids: [1] })) == ("bolt echo", "acme cirrus")
    expect names(audience_for(PlanBody { switch_ids: [2] })) == ("dune", "acme")
    expect names(audience_for(PlanBody { line_card_ids: [1] })) == ("", "acme bolt cirrus")
    expect names(audience_for(PlanBody { line_card_ids: [4] })) == ("echo", "acme bolt")
    both = PlanBody { switch_ids: [2], line_card_ids: [1] }
    expect names(audience_for(both)) == ("acme dune", "bolt cirrus")
    expect operator().get("/maintenances/9/audience").status() == 404
  })
}

test "an entry names the parts that are affected" {
  with_sample_exchange(() => {
    _ = scene.add_filter("acme", `name = "acme"`)
    partly = audience_for(PlanBody { line_card_ids: [1] }).json_at("loses_redundancy.0")
    expect partly.ends_with(
      `"ports":["ams-1 0/1"],"bundles":[],"partly_affected_bundles":["lag-1"],"sessions":[]}`
    )

    wholly = audience_for(PlanBody { line_card_ids: [1, 2] }).json_at("loses_service.0")
    expect wholly.ends_with(
      `"bundles":["lag-1"],"partly_affected_bundles":[],"sessions":["192.0.2.1 to rs1"]}`
    )
  })
}

test "the filter picks members, who are then judged on all of their ports" {
  with_sample_exchange(() => {
    filter_id = scene.add_filter("large", scene.large_in_amsterdam)
    expect names(audience_for(PlanBody { switch_ids: [1], filter_id })) == ("bolt", "acme")

    // The only port of cirrus's that matches is down, but its other one isn't.
    in_zurich = scene.add_filter("Zürich", `ports.city = "Zürich"`)
    expect names(audience_for(PlanBody { switch_ids: [3], filter_id: in_zurich })) == ("", "cirrus")
    expect names(audience_for(PlanBody { switch_ids: [1], filter_id: in_zurich })) == ("", "cirrus")
  })
}

// ## Against the plain model

// `fact` chooses among the facts about any of the members.
type DrawnFilter = everyone | large_in_oslo | fact(u8) | not_fact(u8)
data DrawnPlan { gear: model.Gear, filter: DrawnFilter }

// Plans the maintenance. Returns its id, and what the model says of each member that it picks.
fn plan_for(drawn: DrawnPlan, recorded: [model.Member], title: Str) -> (Int, List<model.Loss>) {
  facts = model.all_facts(recorded)
  (expression, chosen) = match drawn.filter {
    :everyone => (Text("true"), copy recorded)
    :large_in_oslo => (
      `ports.any(speed_mbps >= 100000 and city = "Oslo")`,
      recorded.filter(
        member => member.ports.any(port => port.speed_mbps >= 100_000 and port.card <= 2)
      ),
    )
    :fact(n) | :not_fact(n) => {
      (fact, is_wanted) = (facts[n % facts.size], drawn.filter is :fact(_))
      (
        if is_wanted { fact } else { "not {fact}" },
        recorded.filter(member => member.facts().has(fact) == is_wanted),
      )
    }
  }

  id = scene.plan(PlanBody {
    title,
    switch_ids: [1, 2].filter(id => drawn.gear.switches[id - 1]),
    line_card_ids: [1, 2, 3, 4].filter(id => drawn.gear.cards[id - 1]),
    filter_id: scene.add_filter(title, expression),
  })

  (id, chosen.filter_map(member => member.loss(drawn.gear)))
}

fn check_listing(id: Int, losses: [model.Loss]) {
  listing = operator().get("/maintenances/{id}/audience")
  for kind in ["loses_service", "loses_redundancy"] {
    expected = losses.filter(loss => loss.is_total == (kind == "loses_service"))
    expect each_of(listing, kind, "member.name") == expected.map(loss => loss.name).join(" ")
    for at, loss in expected {
      for (field, names) in [
        ("ports", loss.ports),
        ("bundles", loss.bundles),
        ("partly_affected_bundles", loss.partly_affected_bundles),
        ("sessions", loss.sessions),
      ] {
        expect listing.json_at("{kind}.{at}.{field}") == json.encode(names)
      }
    }
  }
}

test "the audience agrees with a plain model" (drawn: [DrawnMember; 5], plans: [DrawnPlan; 4]) {
  set_time_limit(120s)
  with_server(() => {
    recorded = model.record(drawn)
    for at, plan in plans.filter(plan => plan.gear.names_any()) {
      for index, filter in [plan.filter, :large_in_oslo] {
        (id, losses) = plan_for(DrawnPlan { ..plan, filter }, recorded, "work {at}.{index}")
        check_listing(id, losses)
      }
    }
  })
}

test "each member gets just the mails that a plain model says" (
  drawn: [DrawnMember; 4],
  plans: [DrawnPlan; 2],
) {
  set_time_limit(120s)
  with_server(() => {
    recorded = model.record(drawn)
    since = scenarios.checkpoint()
    var expected = List<(Text, model.Loss)>()
    for at, plan in plans.filter(plan => plan.gear.names_any()) {
      (id, losses) = plan_for(plan, recorded, "work {at}")
      expect operator().post("/maintenances/{id}/send", "").int_at("queued") == losses.size
      expect operator().post("/maintenances/{id}/send", "").int_at("queued") == 0
      expected += losses.map(loss => ("work {at}", loss))
    }

    expect scenarios.becomes_true(1m, () => test_db.rows("select id from st_jobs").is_empty())
    expect since.outgoing_calls("MAIL").size == expected.size
    for (title, loss) in expected {
      subject =
        "Maintenance, loss of {if loss.is_total { "service" } else { "redundancy" }}: {title}"
      mails = since.outgoing_calls("MAIL {loss.name}@example.net")
        .filter(mail => mail.header("subject") == subject)
      expect mails.size == 1

      // It names its member's affected parts, and nothing of another member's.
      listed = mails[0].body.lines().filter_map(line => line.strip_prefix("- ")).join(", ")
      expect listed
        == (loss.ports + loss.bundles + loss.partly_affected_bundles + loss.sessions).join(", ")
      expect recorded.all(
        member => mails[0].contains("AS{member.asn}") == (member.name == loss.name)
      )
    }
  })
}
