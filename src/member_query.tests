import keys
import server/db
import server/scenarios
import server/test_db
import ./model { DrawnMember, DrawnPort }
import ./scene { test_keys, with_server }

with scenarios
with Keys, keys.KeyChecks = test_keys()

// Runs every fact about any of the members as a filter: as it is, negated, and for one member
// alone.
fn check_every_fact(drawn: [DrawnMember]) {
  with_server(() => {
    recorded = model.record(drawn)
    own_facts = recorded.map(member => Set.of(member.facts()))
    with db.Pool = db.new_pool(), db.Db = test_db.of_scene() {
      for at, fact in model.all_facts(recorded) {
        var passing = List<Int>(), others = List<Int>()
        for index, member in recorded {
          if own_facts[index].has(fact) { passing.push(member.id) } else { others.push(member.id) }
        }

        only_id = recorded[at % recorded.size].id
        found = db.snapshot(tx => [
          picked(edit tx, fact, none),
          picked(edit tx, "not {fact}", none),
          picked(edit tx, fact, only_id),
        ])

        expect (fact, found.map(list => list.map(member => member.id.value)))
          == (fact, [passing, others, passing.filter(id => id == only_id)])
      }
    }
  })
}

test "each field and relation picks the members that a plain model does" (drawn: [DrawnMember; 3]) {
  set_time_limit(120s)
  check_every_fact(drawn)
}

test "a bundle's ports are its own links, and not its member's other ports" {
  mixed = DrawnMember {
    ports: [
      DrawnPort { card: 1, is_large: true, bundle: :red },
      DrawnPort { card: 4, is_large: false, bundle: :blue },
      DrawnPort { card: 3, is_large: true, bundle: none },
    ],
    sessions: [
      model.DrawnSession { server: 1, over: 0 },
      model.DrawnSession { server: 4, over: 2 },
    ],
  }

  swapped = DrawnMember {
    ports: [
      DrawnPort { card: 2, is_large: false, bundle: :blue },
      DrawnPort { card: 3, is_large: true, bundle: :red },
      none,
    ],
    sessions: [model.DrawnSession { server: 2, over: 1 }, none],
  }

  check_every_fact([DrawnMember { ports: [none; 3], sessions: [none; 2] }, mixed, swapped])
}
