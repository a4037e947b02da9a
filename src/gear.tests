import keys
import server/scenarios { anonymous }
import ./scene { operator, test_keys, with_server }

with scenarios
with Keys, keys.KeyChecks = test_keys()

test "an operator adds a switch, and a stranger can't" {
  with_server(() => {
    body = `{"name":"ams-1","city":"Amsterdam"}`
    expect anonymous().post("/switches", body).status() == 401
    expect operator().post("/switches", body).body == `{"id":1,"name":"ams-1","city":"Amsterdam"}`
    expect operator().post("/switches", body).status() == 409
  })
}

test "a name is one short line" {
  with_server(() => {
    for name in ["", " ", `a\nb`, `a\u0000`, "x".repeat(201)] {
      expect operator().post("/switches", "\{\"name\":\"{name}\",\"city\":\"Oslo\"}").status()
        == 400
    }
  })
}
