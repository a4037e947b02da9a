// Tests that span several modules.
import json
import keys
import sql
import server/scenarios
import server/test_db
import ./mails { statuses }
import ./scene { PlanBody, PortBody, SessionBody, operator, test_keys, with_server }

with scenarios
with Keys, keys.KeyChecks = test_keys()

// There are three rows of each kind, and nothing depends on the second of any.
fn add_three_of_each() {
  for n in 1..4 {
    _ = scene.add_switch("switch {n}", "Oslo")
    _ = scene.add_route_server("rs{n}", min(scene.add_line_card(1, n), 1))
    _ = scene.add_member("m{n}", n)
    _ = scene.add_bundle(1, "lag {n}")
    _ = scene.add_port(1, PortBody { line_card_id: 1, number: n })
    _ = scene.add_session(1, SessionBody { route_server_id: 1, address: "192.0.2.{n}", port_id: 1 })
    _ = scene.plan(PlanBody { switch_ids: [1], filter_id: scene.add_filter("f{n}", "asn = {n}") })
  }
}

fn rows_of(list: Str) -> List<Text> {
  reply = operator().get(list)
  List.filled_by(reply.int_at("items.size"), at => reply.json_at("items.{at}"))
}

// A wrong record would put a member in the wrong audience, however well the rules are applied to
// it.
test "a PUT or a DELETE changes its own row, and not its neighbors" {
  with_server(() => {
    add_three_of_each()
    for (list, row, body) in [
      ("/switches", "/switches/2", some(`{"name":"new","city":"Rome"}`)),
      ("/line-cards", "/line-cards/2", none),
      ("/route-servers", "/route-servers/2", some(`{"name":"new","line_card_id":3}`)),
      ("/members", "/members/2", some(`{"name":"new","asn":9,"email":"new@example.net"}`)),
      ("/members/1/bundles", "/bundles/2", none),
      ("/members/1/ports", "/ports/2", some(json.encode(PortBody { line_card_id: 3, number: 9 }))),
      ("/members/1/sessions", "/sessions/2", none),
      ("/filters", "/filters/2", some(`{"name":"new","expression":"true"}`)),
      ("/maintenances", "/maintenances/2", none),
    ] {
      [first, second, third] = rows_of(list) else panic("three were added")
      if body is some(changed) {
        reply = operator().put(row, changed)
        expect reply.status() == 200 and reply.body != second
        expect rows_of(list) == [first, reply.body, third]
      }

      expect operator().delete(row).status() == 204
      expect rows_of(list) == [first, third]
    }
  })
}

const notice_of_each_status: Sql = """
  insert into member select n, 'm' || n, n, n || '@example.net' from generate_series(1, 5) n;
  insert into maintenance values (1, 'Upgrade', '', now(), now() + '1 day', array[1], array[1], 'all', 'true');
  insert into notice (maintenance_id, member_id, impact, email, status, attempt) values
    (1, 1, 'loses_service', '1@example.net', 'waiting', 'a'),
    (1, 2, 'loses_service', '2@example.net', 'unconfirmed', 'b'),
    (1, 3, 'loses_service', '3@example.net', 'sent', 'c'),
    (1, 4, 'loses_service', '4@example.net', 'refused', null),
    (1, 5, 'loses_service', '5@example.net', 'withdrawn', null)
  """

test "notices from before the database had its rules are kept as they were" {
  with_server(inserts: [notice_of_each_status], before: :notice_rules, () => {
    expect statuses(1) == "waiting unconfirmed sent refused withdrawn"
    expect test_db.rows("select id from notice where declined_attempt is null").size == 5
  })
}
