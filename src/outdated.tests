import keys
import sql
import server/scenarios { becomes_true, checkpoint, consistently, set_peer }
import ./exchanges { with_exchange }
import ./mails { mails_to, notices_of, send, statuses, try_send }
import ./scene { PlanBody, audience_of, each_of, in_2035, operator, taking, test_keys, with_server }

with scenarios
with Keys, keys.KeyChecks = test_keys()

fn send_first(expected: Str = "sent sent") {
  expect send(1) == 2
  expect becomes_true(10s, () => statuses(1) == expected)
}

// Each item's member, what it was told and what's true now.
fn outdated() -> List<Text> {
  reply = operator().get("/notices/outdated")
  List.filled_by(reply.int_at("items.size"), at => {
    (told, now) = (reply.text_at("items.{at}.impact"), reply.text_at("items.{at}.impact_now"))
    "{reply.int_at("items.{at}.member_id")} {told} {now}"
  })
}

test "a notice is outdated while a later plan makes things worse" {
  with_exchange(acme: [1, 2], bolt: [1, 2, 3], cirrus: [2], () => {
    _ = scene.plan(taking(1))
    send_first()
    expect outdated() == []

    _ = scene.plan(taking(2, "03:00", "05:00"))
    expect outdated() == ["1 loses_redundancy loses_service"]
    shown = notices_of(1).json_at("items.0")
    expect operator().get("/notices/outdated").json_at("items.0")
      == shown.trim_suffix("}") + `,"impact_now":"loses_service"}`
    expect try_send(1).body == `{"queued":0}`

    expect scene.cancel(2).status() == 200
    expect outdated() == []
  })
}

test "notices are outdated when another maintenance is cancelled, or their own is" {
  with_exchange(acme: [1, 2], bolt: [1, 2, 3], cirrus: [2], () => {
    _ = scene.plan(taking(1))
    _ = scene.plan(taking(2, "03:00", "05:00"))
    since = checkpoint()
    send_first()
    expect scene.cancel(2).status() == 200
    expect outdated() == ["1 loses_service loses_redundancy"]

    for _ in 0..2 {
      reply = scene.cancel(1)
      expect reply.status() == 200 and reply.json_at("cancelled") == "true"
    }

    expect statuses(1) == "sent sent"
    expect outdated() == ["1 loses_service unaffected", "2 loses_redundancy unaffected"]
    expect audience_of(1).body == `{"loses_service":[],"loses_redundancy":[]}`
    expect try_send(1).status() == 409
    expect operator().delete("/members/1").status() == 204
    expect consistently(2s, () => since.outgoing_calls("MAIL").size == 2)
  })
}

test "an extension into another maintenance outdates just the notices whose impact changes" {
  with_exchange(acme: [1, 2], bolt: [1], () => {
    _ = scene.plan(taking(1))
    _ = scene.plan(taking(2, "04:00", "06:00"))
    since = checkpoint()
    send_first()
    expect send(2) == 1
    expect becomes_true(10s, () => statuses(2) == "sent")
    for (name, loss, count) in [("Acme", "redundancy", 2), ("Bolt", "service", 1)] {
      mails = mails_to(since, name)
      expect mails.count(mail => mail.header("subject").contains("loss of {loss}")) == count
    }

    expect outdated() == []

    expect scene.extend(1, in_2035("04:30")).status() == 200
    for (id, overlaps) in [(1, "[2]"), (2, "[1]")] {
      listing = audience_of(id)
      expect listing.text_at("loses_service.0.member.name") == "Acme"
      expect listing.json_at("loses_service.0.overlaps") == overlaps
    }

    expect outdated() == ["1 loses_redundancy loses_service", "1 loses_redundancy loses_service"]
    expect try_send(1).body == `{"queued":0}`
    expect consistently(2s, () => since.outgoing_calls("MAIL").size == 3)
  })
}

test "a notice is only outdated if its member may have it" {
  (relay, status) = each(
    (scenarios.PeerResponse.drop, "unconfirmed"),
    (:down, "waiting"),
    (:status(550), "refused"),
  )

  with_exchange(acme: [1, 2], bolt: [1, 2, 3], cirrus: [2], () => {
    _ = scene.plan(taking(1))
    set_peer("smtp", relay)
    send_first("{status} {status}")
    scenarios.wait(2s)
    _ = scene.plan(taking(2, "03:00", "05:00"))
    expect outdated().size == if status == "unconfirmed" { 1 } else { 0 }
    expect scene.cancel(1).status() == 200
    expect outdated().size == if status == "unconfirmed" { 2 } else { 0 }
  })
}

test "a member is judged even if it has left the filter, until the maintenance ends" {
  with_exchange(acme: [1, 2], bolt: [1, 2, 3], cirrus: [2], () => {
    filter_id = scene.add_filter("low", "asn < 64510")
    _ = scene.plan(PlanBody { switch_ids: [1], filter_id })
    send_first()
    expect operator().put("/members/1", scene.member_body("Acme", 64999, "a@b.example")).status()
      == 200
    expect outdated() == []

    _ = scene.plan(PlanBody { switch_ids: [2] })
    expect outdated() == ["1 loses_redundancy loses_service"]

    // Only the other maintenance now affects Acme, and Bolt has nothing left.
    for id in [1, 3, 4, 5] { expect operator().delete("/ports/{id}").status() == 204 }
    expect operator().delete("/bundles/2").status() == 204
    expect outdated() == ["1 loses_redundancy unaffected", "2 loses_redundancy unaffected"]

    scenarios.move_clock(24h)
    expect outdated() == []
    expect scene.extend(1, in_2035("05:00")).status() == 200
    expect outdated() == ["1 loses_redundancy unaffected", "2 loses_redundancy unaffected"]
  })
}

// Each of 600 members has one port, which maintenances 1 and 2 both take down. Their notices take
// turns, in the reverse order of members, and those with an id in `wrong_ids` have the wrong
// impact.
const many_notices: Sql = """
  insert into switch values (1, 'ams-1', 'Amsterdam', 'amsterdam');
  insert into line_card values (1, 1, 0);
  insert into member select n, 'm', n, 'm@example.net' from generate_series(1, 600) n;
  insert into port select id, id, 1, id, 1000 from member;
  insert into maintenance
    select n, 'Upgrade', '', now(), now() + '1 day', array[1], array[1], 'all', 'true'
    from generate_series(1, 2) n;
  insert into notice (id, maintenance_id, member_id, impact, email, attempt, status)
    select n, 1 + n % 2, 600 - (n - 1) / 2,
      case when n in (2, 3, 499, 500, 1001, 1100) then 'loses_redundancy' else 'loses_service' end,
      'm@example.net', 'a', 'sent'
    from generate_series(1200, 1, -1) n
  """

const wrong_ids: List<Text> = ["2", "3", "499", "500", "1001", "1100"]

test "the list is paged by notice id, however many notices in between are right" {
  with_server(inserts: [many_notices], () => {
    for limit in [1, 2, 4, 6, 500] {
      var reply = operator().get("/notices/outdated?limit={limit}")
      for at, ids in wrong_ids.chunks(limit).list() {
        if at > 0 {
          reply = operator().get("/notices/outdated?limit={limit}&after={reply.text_at("next")}")
        }

        expect each_of(reply, "items", "id") == ids.join(" ")
      }

      expect not reply.body.contains(`"next":"`)
    }

    for query in ["after=nonsense", "limit=0", "limit=501"] {
      expect operator().get("/notices/outdated?{query}").status()
        == operator().get("/members?{query}").status()
    }
  })
}
