import keys
import unicode
import server/db
import server/scenarios
import server/test_db
import ./exchanges { with_exchange }
import ./model { DrawnMember, DrawnPort }
import ./scene { picked_by, put_switch, test_keys, with_server }

with scenarios
with Keys, keys.KeyChecks = test_keys()

// Runs every fact about any of the members as a filter: as it is, negated, and for one member
// alone.
fn check_every_fact(drawn: [DrawnMember]) {
  with_server(() => {
    recorded = model.record(drawn)
    own_facts = recorded.map(member => Set.of(member.facts()))
    with db.Pool = db.new_pool(), db.Db = test_db.of_scene() {
      for at, fact in model.all_facts(recorded) {
        var passing = List<Int>(), others = List<Int>()
        for index, member in recorded {
          if own_facts[index].has(fact) { passing.push(member.id) } else { others.push(member.id) }
        }

        only_id = recorded[at % recorded.size].id
        found = db.snapshot(tx => [
          picked(edit tx, fact, none),
          picked(edit tx, "not {fact}", none),
          picked(edit tx, fact, only_id),
        ])

        expect (fact, found.map(list => list.map(member => member.id.value)))
          == (fact, [passing, others, passing.filter(id => id == only_id)])
      }
    }
  })
}

test "each field and relation picks the members that a plain model does" (drawn: [DrawnMember; 3]) {
  set_time_limit(120s)
  check_every_fact(drawn)
}

test "a bundle's ports are its own links, and not its member's other ports" {
  mixed = DrawnMember {
    ports: [
      DrawnPort { card: 1, is_large: true, bundle: :red },
      DrawnPort { card: 4, is_large: false, bundle: :blue },
      DrawnPort { card: 3, is_large: true, bundle: none },
    ],
    sessions: [
      model.DrawnSession { server: 1, over: 0 },
      model.DrawnSession { server: 4, over: 2 },
    ],
  }

  swapped = DrawnMember {
    ports: [
      DrawnPort { card: 2, is_large: false, bundle: :blue },
      DrawnPort { card: 3, is_large: true, bundle: :red },
      none,
    ],
    sessions: [model.DrawnSession { server: 2, over: 1 }, none],
  }

  check_every_fact([DrawnMember { ports: [none; 3], sessions: [none; 2] }, mixed, swapped])
}

// ## Cities

// Every text of up to `max_size` of these characters.
fn texts_of(characters: [Str], max_size: Int) -> List<Text> {
  if max_size == 0 { return [""] }
  shorter = texts_of(characters, max_size - 1)
  [Text("")] + characters.flat_map(first => shorter.map(rest => "{first}{rest}"))
}

// One spelling for each letter. An accent may have been typed as a character of its own.
fn plain_letters(text: Str) -> Text {
  var plain = Text(text)
  for spelling in ["I\u{307}", "I", "İ", "ı"] { plain = plain.replace(spelling, "i") }
  unicode.lower(plain.replace("i\u{301}", "í"))
}

// Conditions on a port, each with whether it's true of one in this city. Case never counts, and nor
// do the spaces around a whole name. Those in a part of a name do.
fn city_conditions(city: Str, text: Str) -> List<(Text, Bool)> {
  (name, part) = (plain_letters(city.trim()), plain_letters(text))
  [
    ("city = '{text}'", name == part.trim()),
    ("city != '{text}'", name != part.trim()),
    ("false or (true and '{text}' = city)", name == part.trim()),
    ("city in ('Oslo', '{text}')", name == part.trim()),
    ("city contains '{text}'", name.contains(part)),
    ("city starts_with '{text}'", name.starts_with(part)),
    ("city like '{text}'", name == part),
    ("city like '%{text}'", name.ends_with(part)),
    ("city like '_{text}'", name.ends_with(part) and name.char_count() == part.char_count() + 1),
    ("city < '{text}'", name < part),
  ]
}

// The nth city's switch has the only port of member n.
fn record_cities(cities: [Text]) {
  for at, city in cities {
    line_card_id = scene.add_line_card(scene.add_switch("s{at}", city), 0)
    _ = scene.add_port(scene.add_member("m{at}", at + 1), scene.PortBody {
      line_card_id,
      number: 1,
    })
  }
}

fn cities_where(condition: Str, cities: [Text]) -> List<Text> {
  found = db.snapshot(tx => picked(edit tx, "ports.any({condition})", none))
  found.map(member => copy cities[member.asn - 1])
}

fn check_every_comparison(cities: [Text], texts: [Text]) {
  with_server(() => {
    record_cities(cities)
    with db.Pool = db.new_pool(), db.Db = test_db.of_scene() {
      for text in texts {
        for at, (condition, _) in city_conditions("", text) {
          expect (condition, cities_where(condition, cities))
            == (condition, cities.filter(city => city_conditions(city, text)[at].1))
        }
      }
    }
  })
}

test "each comparison of a city picks the members that a plain model does" {
  cities = texts_of(["a", "Ü", " "], 3).filter(city => not city.is_blank())
  check_every_comparison(cities, texts_of(["A", "ü", " "], 3))
}

test "each comparison of a city takes every i as one letter, unless it has another accent" {
  texts = texts_of(["I", "İ", "ı", "i", "I\u{307}", "Í", "ı\u{301}"], 2)
  check_every_comparison(texts.filter(city => not city.is_blank()), texts)
}

test "a ß in a city counts as ss" {
  with_exchange(acme: [1], () => {
    expect put_switch(1, "ams-1", "Gießen").status() == 200
    for condition in [`city = "GIESSEN"`, `city contains "ß"`, `city like "Gie__en"`] {
      expect (condition, picked_by("ports.any({condition})")) == (condition, "Acme")
    }

    expect picked_by(`ports.any(city like "Gie_en")`) == ""
  })
}

const turkish_and_swiss: List<Text> = ["Istanbul", "İstanbul", "İzmir", "Aydın", "Zürich"]

fn check_turkish_cities() {
  with db.Pool = db.new_pool(), db.Db = test_db.of_scene() {
    for (condition, expected) in [
      (`city like "_stanbul"`, "Istanbul İstanbul"),
      (`city = "istanbul"`, "Istanbul İstanbul"),
      (`city = "İSTANBUL"`, "Istanbul İstanbul"),
      (`city = "İZMİR"`, "İzmir"),
      (`city starts_with "iz"`, "İzmir"),
      (`city = "AYDIN"`, "Aydın"),
      (`city in ("aydin")`, "Aydın"),
      (`city like "__stanbul"`, ""),
      (`city = "Zurich"`, ""),
      (`city = "Zürich"`, "Zürich"),
    ] {
      expect (condition, cities_where(condition, turkish_and_swiss).join(" "))
        == (condition, expected)
    }
  }
}

test "a Turkish city is found however its i's are written" {
  with_server(() => {
    record_cities(turkish_and_swiss)
    check_turkish_cities()
  })
}

// These keys have a combining dot after each i that was an İ.
const cities_before_upgrade: Sql = """
  insert into switch (name, city, city_key) values
    ('s0', 'Istanbul', 'istanbul'), ('s1', 'İstanbul', 'i\u{307}stanbul'),
    ('s2', 'İzmir', 'i\u{307}zmir'), ('s3', 'Aydın', 'aydın'), ('s4', 'Zürich', 'zürich');
  insert into line_card select id, id, 0 from switch;
  insert into member select id, 'm' || id, id, id || '@example.net' from switch;
  insert into port select id, id, id, 1, 100000 from switch
  """

test "a Turkish city that was recorded before the upgrade is found too" {
  with_server(
    inserts: [cities_before_upgrade],
    before: :city_matching,
    () => check_turkish_cities(),
  )
}
