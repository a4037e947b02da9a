import keys
import server/scenarios { Checkpoint, becomes_true, checkpoint, consistently, last_as_reply }
import ./scene { PlanBody, each_of, operator, test_keys, with_sample_exchange }

with scenarios
with Keys, keys.KeyChecks = test_keys()

// Maintenance 1 takes down switch 1, for the members with large ports in Amsterdam. That leaves
// acme degraded and bolt without service. The filter leaves out cirrus and echo, who are affected
// too, and dune passes it but isn't affected.
fn with_maintenance(steps: fn(Checkpoint)) {
  with_sample_exchange(() => {
    _ = scene.plan(PlanBody {
      switch_ids: [1],
      filter_id: scene.add_filter("large", scene.large_in_amsterdam),
    })

    steps(checkpoint())
  })
}

fn send() -> Int { operator().post("/maintenances/1/send", "").int_at("queued") }

// In order of member.
fn statuses() -> Text {
  each_of(operator().get("/maintenances/1/notices"), "items", "status")
}

fn mails_to(since: Checkpoint, name: Str) -> List<scenarios.OutgoingCall> {
  since.outgoing_calls("MAIL {name}@example.net")
}

// Each recipient's name, once for every mail that the relay got for them.
fn recipients(since: Checkpoint) -> Text {
  names: List<Text> = ["acme", "bolt", "cirrus", "dune", "echo"]
  names.flat_map(name => mails_to(since, name).map(_ => copy name)).join(" ")
}

test "each affected member in the filter gets one notice, and nobody else gets any" {
  with_maintenance(since => {
    expect consistently(2s, () => recipients(since) == "")
    expect send() == 2
    expect becomes_true(10s, () => statuses() == "sent sent")
    expect send() == 0
    expect consistently(5s, () => recipients(since) == "acme bolt")

    expect mails_to(since, "acme")[0].header("subject").contains("loss of redundancy")
    to_bolt = mails_to(since, "bolt")[0]
    expect to_bolt.header("subject").contains("loss of service")
    expect to_bolt.contains("ams-1 0/2") and to_bolt.contains("ams-1 1/2")
    expect not to_bolt.contains("acme")

    listed = operator().get("/maintenances/1/notices?status=sent")
    expect each_of(listed, "items", "impact") == "loses_redundancy loses_service"
    expect operator().get("/maintenances/1/notices?status=waiting").int_at("items.size") == 0
    expect operator().delete("/maintenances/1").status() == 409
  })
}

test "a second maintenance has notices of its own" {
  with_maintenance(since => {
    _ = send()
    expect operator()
        .post("/maintenances/{scene.plan(PlanBody { switch_ids: [2] })}/send", "")
        .status()
      == 202
    expect becomes_true(10s, () => recipients(since) == "acme acme bolt dune")
  })
}

test "a maintenance that's over or unknown can't be sent" {
  with_maintenance(_ => {
    scenarios.move_clock(24h)
    expect operator().post("/maintenances/1/send", "").status() == 409
    expect operator().post("/maintenances/9/send", "").status() == 404
    expect operator().get("/maintenances/9/notices").status() == 404
  })
}
