import keys
import server/scenarios { anonymous, as_user }
import ./scene { PlanBody, operator, test_keys, with_sample_exchange }

with scenarios
with Keys, keys.KeyChecks = test_keys()

test "without the operators' token, only the health check answers" {
  with_sample_exchange(() => {
    _ = scene.plan(PlanBody { switch_ids: [1], filter_id: scene.add_filter("all", "true") })
    guesser = as_user("guesser").with_header("authorization", "Bearer the operators' token")
    for stranger in [anonymous(), guesser] {
      expect stranger.get("/healthz").status() == 200
      expect stranger.get("/members").status() == 401
      expect stranger.get("/maintenances/1/audience").status() == 401
      expect stranger.post("/maintenances/1/send", "").status() == 401
      expect stranger.delete("/members/1").status() == 401
    }

    expect operator().get("/members").int_at("items.size") == 5
    expect operator().get("/maintenances/1/notices").int_at("items.size") == 0
  })
}
