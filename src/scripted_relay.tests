// Helpers for scenes in which the test speaks for the relay, a line at a time. So it can stop a
// mail at an exact point, and change the records meanwhile.
import server/scenarios { Checkpoint, becomes_true, checkpoint, kill, start }
import ./exchanges { with_sample_exchange }
import ./mails { mails_to, recipients, send, statuses }
import ./scene { PlanBody }

// Only the member `to` is in the audience, and the test plays the relay. `steps` begins once the
// server has asked to send the mail's text.
pub fn with_mail_under_way(to: Str = "Acme", steps: fn(Checkpoint)) {
  with_sample_exchange(() => {
    _ = scene.plan(PlanBody { switch_ids: [1], filter_id: scene.add_filter("f", "name = '{to}'") })
    kill()
    scenarios.listen_at("relay", 2525)
    start(["SMTP=127.0.0.1:2525", "SMTP_TLS=false"])
    expect send(1) == 1
    expect answer("220 relay").starts_with("EHLO") and answer("250 relay").starts_with("MAIL")
    expect answer("250 ok").starts_with("RCPT") and answer("250 ok").starts_with("DATA")
    steps(checkpoint())
  })
}

// Sends a line as the relay, and returns what the server sends next.
pub fn answer(line: Str) -> Text {
  scenarios.write_bytes("relay", "{line}\r\n", 5s).bytes().utf8_lossy()
}

pub fn completes_mail() -> Bool { answer("354 go on").ends_with("\r\n.\r\n") }

pub fn start_with_working_relay() { start(scene.relay_settings() + ["SMTP_TLS=true"]) }

pub fn restart_with_working_relay() {
  scenarios.close("relay")
  scenarios.send_sigterm()
  start_with_working_relay()
}

// Expects the mail that's under way to be broken off, and returns the one that's sent in its place.
pub fn rewritten_mail(since: Checkpoint, name: Str) -> scenarios.OutgoingCall {
  expect not completes_mail()
  restart_with_working_relay()
  expect becomes_true(10m, () => statuses(1) == "sent")
  expect recipients(since) == name
  mails_to(since, name)[0]
}
