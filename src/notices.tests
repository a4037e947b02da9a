// These call the module's own functions on a database, with no server, so they can reach the orders
// of events that only a frozen copy or a second job would bring about.
import fake_net
import tasks
import server/db { Schema }
import server/row_ids { Id }
import server/test_db
import ./database
import ./impact { Damage }
import ./members { Member }
import ./maintenances

with fake_net.Network = test_db.network()
with Net = fake_net.FakeNet {}
with test_db.TestDb = test_db.new(database.Migrations.steps)

const to_acme = Letter {
  to_name: "acme",
  to_email: "acme@example.net",
  impact: :loses_service,
  subject: "",
  text: "",
}

// Maintenances 1 and 2, and members 1 and 2, who are acme and bolt.
fn add_exchange(edit tx: Tx) {
  for (name, asn) in [("acme", 64501), ("bolt", 64502)] {
    email = "{name}@example.net"
    tx.execute("insert into {Member.rows()} (name, asn, email) values ({name}, {asn}, {email})")
  }

  tx.execute("""
    insert into {maintenances.Maintenance.rows()}
      (title, details, starts_at, ends_at, switch_ids, line_card_ids, filter_name, filter_expression)
    select 'Upgrade', '', now(), now() + {24h}, array[1], array[1], 'all', 'true'
    from generate_series(1, 2)
    """)
}

// Something that's done to notice 1, which is acme's for maintenance 1. An attempt is "a" or "b".
type Step = send | withdraw | reserve(Text) | settle(Text, Status)

fn take_step(edit tx: Tx, step: Step) {
  match step {
    :send => {
      member = Member { id: Id<Member>(1), name: "acme", asn: 64501, email: to_acme.to_email }
      damage = Damage {
        impact: :loses_service,
        ports: [],
        bundles: [],
        partly_affected_bundles: [],
        sessions: [],
      }

      _ = add_missing(edit tx, 1, [Affected { member, damage, overlaps: [] }])
    }
    :withdraw => withdraw(edit tx, 1, "no longer wanted")
    :reserve(attempt) => reserve(edit tx, 1, attempt, to_acme)
    :settle(attempt, status) =>
      settle(edit tx, 1, Outcome { attempt, letter: to_acme, status, problem: none })
  }
}

// Returns false if it's turned down, as `reserve` and `withdraw` are unless the notice is waiting.
fn try_step(step: Step) -> Bool {
  db.transaction(tx => take_step(edit tx, step)) catch error.Error { status: 404, .. } {
    return false
  }

  true
}

fn status_now() -> Status { error.found(db.find<Notice>(Notice.rows(), 1)).status }

// Adds the notice, which starts out waiting, and takes each step in a transaction of its own.
fn start_with(steps: [Step]) {
  db.transaction(tx => add_exchange(edit tx))
  expect try_step(:send)
  for step in steps { _ = try_step(step) }
}

fn status_following(steps: [Step]) -> Status {
  test_db.connect(connection => with db.Pool = db.new_pool(), db.Db = connection {
    start_with(steps)
    expect db.all<Notice>("select * from {Notice.rows()}").size == 1
    status_now()
  })
}

// Every step that attempt "b" or an operator can take.
fn others_steps() -> List<Step> {
  [Step.send, :withdraw, :reserve("b")] + Status.all.map(status => Step.settle("b", status))
}

test "nothing changes a notice that's sent, not even the attempt that sent it" {
  own_steps = Status.all.map(status => Step.settle("a", status))
  step = each(others_steps() + own_steps)
  expect status_following([:reserve("a"), :settle("a", :sent), step]) == :sent
}

test "only the attempt that reserved a notice can say what became of it" {
  expect status_following([:reserve("a"), each(others_steps())]) == :unconfirmed
}

test "the relay's answer is saved" {
  status = each(Status.sent, :unconfirmed, :refused, :waiting)
  expect status_following([:reserve("a"), :settle("a", status)]) == status
}

test "an earlier attempt can't hand back a notice that a later one has reserved" {
  steps: List<Step> = [:reserve("a"), :settle("a", :waiting), :reserve("b"), :settle("a", :waiting)]
  expect status_following(steps) == :unconfirmed
}

test "only an operator brings back a notice that's refused or withdrawn" {
  (ending, status) = each((Step.withdraw, Status.withdrawn), (:settle("a", :refused), :refused))
  step = each(others_steps())
  expect status_following([ending, step]) == if step is :send { :waiting } else { status }
}

test "of attempts that reserve a notice at the same time, exactly one gets it" {
  test_db.connect(connection => with db.Pool = db.new_pool(), db.Db = connection {
    start_with([])
    won = simulate(only: [], () => tasks.map_index(3, at => {
      is_reserved = try_step(:reserve("{at}"))

      // The relay tells each loser to try again.
      expect try_step(:settle("{at}", if is_reserved { :sent } else { :waiting }))
      is_reserved
    }))

    expect won.count(is_reserved => is_reserved) == 1 and status_now() == :sent
  })
}

// ## What the database itself refuses

// Sends a write that this module never should, and returns why it was refused.
fn refusal_following(steps: [Step], write: sql.Statement) -> Text {
  test_db.connect(connection => with db.Pool = db.new_pool(), db.Db = connection {
    start_with(steps)
    db.transaction(tx => tx.must_change(write)) catch e { return e.operator_message() }
    "it was saved"
  })
}

test "the database keeps a sent notice as it is" {
  expect refusal_following(
    [:reserve("a"), :settle("a", :sent)],
    "update {Notice.rows()} set status = {each(Status.all)}, declined_attempt = 'b'",
  ).contains("sent_is_final")
}

test "the database only frees a reserved notice for the attempt that reserved it" {
  // It's reserved by "a", whose answer hasn't come or was lost.
  steps: List<Step> = [:reserve("b"), :settle("b", :waiting), :reserve("a")]
  lost: List<Step> = each([], [Step.settle("a", :unconfirmed)])
  status = each(Status.waiting, :refused, :withdrawn)
  change: sql.Assign<Notice, sql.Everyone> = match each(0..4) {
    0 => "status = {status}"
    1 => "status = {status}, declined_attempt = 'c'"
    2 => "status = {status}, attempt = null"
    else => "attempt = 'c'"
  }

  expect refusal_following(steps + lost, "update {Notice.rows()} set {change}")
    .contains("reserved_until_declined")
}

test "the database only lets a new attempt reserve a notice" {
  attempt: Text? = each(none, some("a"))
  expect refusal_following(
    [:reserve("a"), :settle("a", :waiting)],
    "update {Notice.rows()} set status = 'unconfirmed', attempt = {attempt}",
  ).contains("reserved_by_a_new_attempt")
}

test "the database has no room for a second notice" {
  expect refusal_following([], """
    insert into {Notice.rows()} (maintenance_id, member_id, impact, email, status)
    values (1, 1, 'loses_service', 'other@example.net', 'waiting')
    """)
    .contains("one_notice_each")
}

test "the database won't delete a notice to make room" {
  expect refusal_following([:reserve("a")], "delete from {Notice.rows()}")
    .contains("notice_lasts_as_long_as_its_member")
}

test "the database won't delete a member to make room" {
  steps: List<Step> = [:reserve("a"), :settle("a", each(Status.sent, :unconfirmed))]
  expect refusal_following(steps, "delete from {Member.rows()}").contains("mailed_notice_is_kept")
}

// `Notice.rows()` doesn't allow these columns to be set.
type AnyColumn {}
AnyColumn is tables.Shared { name = "notice" }

test "the database won't move a notice to make room" {
  (maintenance_id, member_id) = each((1, 2), (2, 1))
  expect refusal_following(
    [:reserve("a")],
    "update {AnyColumn.rows()} set maintenance_id = {maintenance_id}, member_id = {member_id}",
  ).contains("notice_is_never_moved")
}

test "the database won't widen the filter that a notice was added under" {
  expect refusal_following(
    [],
    "update {maintenances.Maintenance.rows()} set filter_expression = 'asn > 0' where id = 1",
  ).contains("maintenance_is_final")
}
