import json
import keys
import server/scenarios { anonymous, as_user }
import server/two_worlds
import ./exchanges { with_sample_exchange }
import ./mails { notices_of }
import ./scene { PlanBody, operator, test_keys, with_server }

with scenarios
with Keys, keys.KeyChecks = test_keys()

fn strangers() -> List<scenarios.TestClient> {
  [anonymous(), as_user("guesser").with_header("authorization", "Bearer the operators' token")]
}

const later_end: Str = `{"ends_at":"2035-03-02T05:00:00Z"}`

test "without the operators' token, only the health check answers" {
  with_sample_exchange(() => {
    _ = scene.plan(PlanBody { switch_ids: [1] })
    for stranger in strangers() {
      expect stranger.get("/healthz").status() == 200
      expect stranger.get("/members").status() == 401
      expect stranger.get("/maintenances/1/audience").status() == 401
      expect stranger.post("/maintenances/1/send", "").status() == 401
      expect stranger.post("/maintenances/1/extend", later_end).status() == 401
      expect stranger.post("/maintenances/1/cancel", "").status() == 401
      expect stranger.get("/notices/outdated").status() == 401
      expect stranger.delete("/members/1").status() == 401
    }

    expect operator().get("/members").int_at("items.size") == 5
    expect notices_of(1).int_at("items.size") == 0
  })
}

// This tries every route, including any that's added later.
test "a stranger can't tell that a member exists" {
  set_time_limit(120s)
  two_worlds.run(with_server, worlds => {
    body = scene.member_body("Secret Networks", 64500, "noc@secret.example")
    _ = worlds.secretly(
      owner: operator(),
      outsiders: strangers(),
      () => operator().post("/members", body),
    )

    // It can't make up these writes by itself.
    probe = scene.filter_body("probe", "asn = 64500")
    session = scene.SessionBody { route_server_id: 1, address: "192.0.2.1", port_id: none }
    for stranger in strangers() {
      expect stranger.post("/filters", probe).status() == 401
      expect stranger.put("/filters/1", probe).status() == 401
      expect stranger.post("/maintenances", json.encode(PlanBody { switch_ids: [1] })).status()
        == 401
      expect stranger.post("/members/1/sessions", json.encode(session)).status() == 401
    }
  })
}

test "the server won't start with a token that's short enough to guess"
    with Keys, keys.KeyChecks = keys.FakeKeys.with_keys([
      ("DATABASE_URL", "".bytes),
      ("OPERATOR_TOKEN", "fifteen bytes!!".bytes),
    ]) {
  with_server(settings: ["SMTP=log", "MAIL_FROM=noc@ix.example"], autostart: false, () => {
    ended = scenarios.run_command("")
    expect ended.exit_code == 2
    expect ended.stderr.contains("OPERATOR_TOKEN")
  })
}
