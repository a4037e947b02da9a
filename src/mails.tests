// Helpers for scenes that send a maintenance, and look at its notices and at what the relay got.
import server/scenarios { Checkpoint, Reply, becomes_true, set_peer, wait }
import server/test_db
import ./exchanges
import ./scene { each_of, operator }

pub fn try_send(id: Int) -> Reply { operator().post("/maintenances/{id}/send", "") }

// Returns how many notices were queued.
pub fn send(id: Int) -> Int { try_send(id).int_at("queued") }

pub fn send_while_relay_is_down(id: Int) -> Int {
  set_peer("smtp", :down)
  queued = send(id)
  wait(2s)
  queued
}

// Whether the queue runs out of jobs in this time.
pub fn becomes_idle(time: Duration) -> Bool {
  becomes_true(time, () => test_db.rows("select id from st_jobs").is_empty())
}

// ## Notices, in order of member

pub fn notices_of(id: Int) -> Reply { operator().get("/maintenances/{id}/notices") }
pub fn statuses(id: Int) -> Text { each_of(notices_of(id), "items", "status") }
pub fn problems(id: Int) -> Text { each_of(notices_of(id), "items", "problem") }

// ## What the scene's own relay has accepted

pub fn mails_to(since: Checkpoint, name: Str) -> List<scenarios.OutgoingCall> {
  since.outgoing_calls("MAIL {scene.address_of(name)}")
}

// Each recipient's name, once for every mail that the relay got for them.
pub fn recipients(since: Checkpoint) -> Text {
  exchanges.member_names.flat_map(name => mails_to(since, name).map(_ => copy name)).join(" ")
}

pub fn acme_mails_about(since: Checkpoint, title: Str) -> Int {
  mails_to(since, "Acme").count(mail => mail.header("subject").ends_with(title))
}

pub fn text_to(since: Checkpoint, name: Str) -> Text {
  mails_to(since, name)[0].body.lines().join("\n")
}
