import keys
import server/scenarios { becomes_true }
import ./exchanges { large_in_amsterdam, with_exchange, with_sample_exchange }
import ./mails { send, statuses }
import ./scene { PlanBody, each_of, filter_body, operator, picked_by, test_keys, with_server }

with scenarios
with Keys, keys.KeyChecks = test_keys()

test "a filter lists each matching member once" {
  with_sample_exchange(() => {
    id = scene.add_filter("all", "true")
    for (expression, names) in [
      (large_in_amsterdam, "Acme Bolt Dune"),
      ("true", "Acme Bolt Cirrus Dune Echo"),
      ("false", ""),
      (`ports.city = "ZÜRICH"`, "Cirrus"),
      (`ports.city in ("Oslo", "ZÜRICH")`, "Cirrus"),
      (`ports.city like "ZÜ_%"`, "Cirrus"),
      (`ports.city contains "ÜR"`, "Cirrus"),
      (`ports.city != "AMSTERDAM"`, "Cirrus"),
      (`name = "ACME" or ports.switch = "AMS-1"`, ""),
      (`ports.any(switch = "ams-1" and slot = 1 and number = 2)`, "Bolt"),
      ("not ports.any()", "Echo"),
      (`bundles.ports.switch = "ams-2"`, "Acme"),
      (`sessions.route_server = "rs1" and asn != 64501`, "Acme Echo"),
      (`name = "x' or 1=1 --"`, ""),
    ] {
      expect operator().put("/filters/{id}", filter_body("f", expression)).status() == 200
      expect each_of(operator().get("/filters/{id}/members"), "items", "name") == names
    }
  })
}

test "outside cities, a search ignores the case of A to Z only, and equality ignores none" {
  with_exchange(acme: [1], () => {
    _ = scene.create("/members", scene.member_body("Émile", 64501, "noc@emile.example"))
    for (expression, names) in [
      (`name contains "ACME"`, "Acme"),
      (`name starts_with "ac"`, "Acme"),
      (`name like "a_ME"`, "Acme"),
      (`name contains "ÉMILE"`, "Émile"),
      (`name contains "émile"`, ""),
      (`name = "acme"`, ""),
      (`name in ("acme")`, ""),
    ] {
      expect (expression, picked_by(expression)) == (expression, names)
    }
  })
}

test "a filter has a name of its own" {
  with_exchange(acme: [1], () => {
    expect operator().post("/filters", filter_body("chosen", "false")).status() == 409
  })
}

test "a filter that can't be run isn't saved" {
  with_server(() => {
    id = scene.add_filter("all", "true")
    deep = "{"ports.any(".repeat(500)}{")".repeat(500)}"
    for expression in [
      "",
      "asn >",
      "speed = 1",
      "ports.town = 1",
      `asn = "x"`,
      "asn = $me",
      "name = \"\0\"",
      deep,
      "{"not ".repeat(15_000)}true",
    ] {
      expect operator().post("/filters", filter_body("bad", expression)).status() == 400
      expect operator().put("/filters/{id}", filter_body("bad", expression)).status() == 400
    }

    expect each_of(operator().get("/filters"), "items", "expression") == "true"
    expect operator().delete("/filters/{id}").status() == 204
    expect operator().get("/filters/{id}/members").status() == 404
  })
}

test "a filter with as many terms as are allowed can be sent" {
  with_sample_exchange(() => {
    terms = List.filled_by(501, at => "asn = {64503 + 2 * at}")
    too_long = scene.filter_body("long", terms.join(" or "))
    expect operator().post("/filters", too_long).status() == 400
    _ = scene.plan(PlanBody {
      switch_ids: [2],
      filter_id: scene.add_filter("long", terms[..500].join(" or ")),
    })

    expect send(1) == 1
    expect becomes_true(10s, () => statuses(1) == "sent")
  })
}
