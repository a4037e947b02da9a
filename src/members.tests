import keys
import server/scenarios
import ./scene { member_body, operator, test_keys, with_server }

with scenarios
with Keys, keys.KeyChecks = test_keys()

test "a member is added, corrected and deleted" {
  with_server(() => {
    id = scene.add_member("acme", 64500)
    changed = member_body("Acme Networks", 64500, "noc@acme.example")
    expect operator().put("/members/{id}", changed).status() == 200
    expect operator().get("/members/{id}").text_at("email") == "noc@acme.example"
    expect operator().get("/members").text_at("items.0.name") == "Acme Networks"

    expect operator().delete("/members/{id}").status() == 204
    expect operator().get("/members/{id}").status() == 404
    expect operator().put("/members/{id}", changed).status() == 404
  })
}

test "a member has an AS number of its own, and exactly one address" {
  with_server(() => {
    _ = scene.add_member("acme", 4_294_967_295)
    expect operator().post("/members", member_body("b", 4_294_967_295, "b@b.example")).status()
      == 409

    for asn in [0, 4_294_967_296] {
      expect operator().post("/members", member_body("b", asn, "b@b.example")).text_at("field")
        == "asn"
    }

    for email in [
      "",
      "b",
      "b@b.example, c@c.example",
      "b@b.example\r\nBcc: c@c.example",
      "{"b".repeat(300)}@b.example",
    ] {
      expect operator().post("/members", member_body("b", 1, email)).text_at("field") == "email"
    }
  })
}
