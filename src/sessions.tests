import json
import keys
import server/scenarios
import ./exchanges { with_exchange }
import ./scene { SessionBody, operator, test_keys }

with scenarios
with Keys, keys.KeyChecks = test_keys()

fn with_route_server(steps: fn()) {
  with_exchange(acme: [1], bolt: [1], () => {
    _ = scene.add_route_server("rs1", 1)
    steps()
  })
}

test "a session keeps its port and its route server from being deleted, but not its member" {
  with_route_server(() => {
    for address in ["192.0.2.1", "2001:db8::1"] {
      _ = scene.add_session(1, SessionBody { route_server_id: 1, address, port_id: 1 })
    }

    expect operator().get("/members/1/sessions").text_at("items.1.address") == "2001:db8::1"
    expect operator().get("/members/2/sessions").int_at("items.size") == 0
    expect operator().delete("/sessions/1").status() == 204
    expect operator().delete("/ports/1").status() == 409
    expect operator().delete("/route-servers/1").status() == 409
    expect operator().delete("/members/1").status() == 204
    expect operator().delete("/route-servers/1").status() == 204
  })
}

test "a session has to say which of its member's ports it runs over, if any" {
  with_route_server(() => {
    for (field, body) in [
      ("port_id", `{"route_server_id":1,"address":"192.0.2.1"}`),
      ("port_id", `{"route_server_id":1,"address":"192.0.2.1","port_id":2}`),
      ("address", `{"route_server_id":1,"address":"Acme","port_id":1}`),
      ("route_server_id", `{"route_server_id":2,"address":"192.0.2.1","port_id":1}`),
    ] {
      expect operator().post("/members/1/sessions", body).text_at("field") == field
    }

    remote = SessionBody { route_server_id: 1, address: "2001:db8::1", port_id: none }
    _ = scene.add_session(1, remote)
    expect operator().get("/members/1/sessions").json_at("items.0.port_id") == "null"

    respelled = SessionBody { ..remote, address: "2001:DB8:0::1" }
    expect operator().post("/members/2/sessions", json.encode(respelled)).status() == 409
  })
}
