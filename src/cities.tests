import keys
import sql
import server/db
import server/scenarios { becomes_true, checkpoint, consistently }
import server/test_db
import ./exchanges { with_exchange, with_sample_exchange }
import ./mails { recipients, send, statuses }
import ./member_query { picked }
import ./scene { PlanBody, each_of, operator, picked_by, put_switch, test_keys, with_server }

with scenarios
with Keys, keys.KeyChecks = test_keys()

// Every text of up to `max_size` of these characters.
fn texts_of(characters: [Str], max_size: Int) -> List<Text> {
  if max_size == 0 { return [""] }
  shorter = texts_of(characters, max_size - 1)
  [Text("")] + characters.flat_map(first => shorter.map(rest => "{first}{rest}"))
}

// One spelling for each letter. An accent may have been typed as a character of its own.
fn plain_letters(text: Str) -> Text {
  var plain = Text(text)
  for spelling in ["I\u{307}", "I", "İ", "ı"] { plain = plain.replace(spelling, "i") }
  unicode.lower(plain.replace("i\u{301}", "í"))
}

// Conditions on a port, each with whether it's true of one in this city. Case never counts, and nor
// do the spaces around a whole name. Those in a part of a name do.
fn city_conditions(city: Str, text: Str) -> List<(Text, Bool)> {
  (name, part) = (plain_letters(city.trim()), plain_letters(text))
  [
    ("city = '{text}'", name == part.trim()),
    ("city != '{text}'", name != part.trim()),
    ("false or (true and '{text}' = city)", name == part.trim()),
    ("city in ('Oslo', '{text}')", name == part.trim()),
    ("city contains '{text}'", name.contains(part)),
    ("city starts_with '{text}'", name.starts_with(part)),
    ("city like '{text}'", name == part),
    ("city like '%{text}'", name.ends_with(part)),
    ("city like '_{text}'", name.ends_with(part) and name.char_count() == part.char_count() + 1),
    ("city < '{text}'", name < part),
  ]
}

// The nth city's switch has the only port of member n.
fn record_cities(cities: [Text]) {
  for at, city in cities {
    line_card_id = scene.add_line_card(scene.add_switch("s{at}", city), 0)
    _ = scene.add_port(scene.add_member("m{at}", at + 1), scene.PortBody {
      line_card_id,
      number: 1,
    })
  }
}

fn cities_where(condition: Str, cities: [Text]) -> List<Text> {
  found = db.snapshot(tx => picked(edit tx, "ports.any({condition})", none))
  found.map(member => copy cities[member.asn - 1])
}

fn check_every_comparison(cities: [Text], texts: [Text]) {
  with_server(() => {
    record_cities(cities)
    with db.Pool = db.new_pool(), db.Db = test_db.of_scene() {
      for text in texts {
        for at, (condition, _) in city_conditions("", text) {
          expect (condition, cities_where(condition, cities))
            == (condition, cities.filter(city => city_conditions(city, text)[at].1))
        }
      }
    }
  })
}

test "each comparison of a city picks the members that a plain model does" {
  cities = texts_of(["a", "Ü", " "], 3).filter(city => not city.is_blank())
  check_every_comparison(cities, texts_of(["A", "ü", " "], 3))
}

test "each comparison of a city takes every i as one letter, unless it has another accent" {
  texts = texts_of(["I", "İ", "ı", "i", "I\u{307}", "Í", "ı\u{301}"], 2)
  check_every_comparison(texts.filter(city => not city.is_blank()), texts)
}

test "a ß in a city counts as ss" {
  with_exchange(acme: [1], () => {
    expect put_switch(1, "ams-1", "Gießen").status() == 200
    for condition in [`city = "GIESSEN"`, `city contains "ß"`, `city like "Gie__en"`] {
      expect (condition, picked_by("ports.any({condition})")) == (condition, "Acme")
    }

    expect picked_by(`ports.any(city like "Gie_en")`) == ""
  })
}

const turkish_and_swiss: List<Text> = ["Istanbul", "İstanbul", "İzmir", "Aydın", "Zürich"]

fn check_turkish_cities() {
  with db.Pool = db.new_pool(), db.Db = test_db.of_scene() {
    for (condition, expected) in [
      (`city like "_stanbul"`, "Istanbul İstanbul"),
      (`city = "istanbul"`, "Istanbul İstanbul"),
      (`city = "İSTANBUL"`, "Istanbul İstanbul"),
      (`city = "İZMİR"`, "İzmir"),
      (`city starts_with "iz"`, "İzmir"),
      (`city = "AYDIN"`, "Aydın"),
      (`city in ("aydin")`, "Aydın"),
      (`city like "__stanbul"`, ""),
      (`city = "Zurich"`, ""),
      (`city = "Zürich"`, "Zürich"),
    ] {
      expect (condition, cities_where(condition, turkish_and_swiss).join(" "))
        == (condition, expected)
    }
  }
}

test "a Turkish city is found however its i's are written" {
  with_server(() => {
    record_cities(turkish_and_swiss)
    check_turkish_cities()
  })
}

// These keys have a combining dot after each i that was an İ.
const cities_before_upgrade: Sql = """
  insert into switch (name, city, city_key) values
    ('s0', 'Istanbul', 'istanbul'), ('s1', 'İstanbul', 'i\u{307}stanbul'),
    ('s2', 'İzmir', 'i\u{307}zmir'), ('s3', 'Aydın', 'aydın'), ('s4', 'Zürich', 'zürich');
  insert into line_card select id, id, 0 from switch;
  insert into member select id, 'm' || id, id, id || '@example.net' from switch;
  insert into port select id, id, id, 1, 100000 from switch
  """

test "a Turkish city that was recorded before the upgrade is found too" {
  with_server(
    inserts: [cities_before_upgrade],
    before: :city_matching,
    () => check_turkish_cities(),
  )
}

test "a filter follows a switch to its corrected city" {
  with_sample_exchange(() => {
    id = scene.add_filter("Geneva", `ports.city = "Geneva"`)
    expect operator().put("/switches/3", `{"name":"gva-1","city":"GENEVA"}`).status() == 200
    expect each_of(operator().get("/filters/{id}/members"), "items", "name") == "Cirrus"
  })
}

test "a filter for cities that start with 'San ' doesn't mail a member in Santiago" {
  with_sample_exchange(() => {
    expect operator().put("/switches/2", `{"name":"sjc-1","city":"San Jose"}`).status() == 200
    expect operator().put("/switches/3", `{"name":"scl-1","city":"Santiago"}`).status() == 200
    _ = scene.plan(PlanBody {
      switch_ids: [2, 3],
      filter_id: scene.add_filter("San", `ports.city starts_with "San "`),
    })

    since = checkpoint()
    _ = send(1)
    expect becomes_true(10s, () => not statuses(1).contains("waiting"))
    expect consistently(2s, () => not recipients(since).contains("Cirrus"))
    expect recipients(since) == "Acme Dune"
  })
}
