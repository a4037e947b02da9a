// The relay's settings: TLS, and signing in.
import codec
import keys
import server/scenarios { becomes_true, kill, start }
import ../exchanges { with_exchange }
import ../mails { notices_of, send, statuses }
import ../scene { taking, test_keys }
import ../scripted_relay { answer, completes_mail }

with scenarios
with Keys, keys.KeyChecks = test_keys()

// The test plays a relay on the server's machine. `steps` begins once the server has greeted it.
fn with_relay_greeted(settings: [Text], steps: fn()) {
  with_exchange(acme: [1], () => {
    _ = scene.plan(taking(1))
    kill()
    scenarios.listen_at("relay", 2525)
    start(settings + ["SMTP=127.0.0.1:2525"])
    expect send(1) == 1
    expect answer("220 relay").starts_with("EHLO")
    steps()
  })
}

test "a relay with no TLS is given no mail unless SMTP_TLS is false" {
  settings: List<Text> = each([], [Text("SMTP_TLS=true")])
  with_relay_greeted(settings, () => {
    expect answer("250 relay") == ""
    expect becomes_true(10s, () => notices_of(1).contains("problem"))
    expect statuses(1) == "waiting"
    expect notices_of(1).text_at("items.0.problem").contains("TLS")
  })
}

test "with SMTP_LOGIN, the server signs in to the relay once it has TLS" {
  with_relay_greeted(["SMTP_LOGIN=noc:hunter2@127.0.0.1"], () => {
    expect answer("250-relay\r\n250 STARTTLS") == "STARTTLS\r\n"
    expect answer("220 go on").starts_with("EHLO")
    expect answer("250-relay\r\n250 AUTH PLAIN")
      == "AUTH PLAIN {codec.base64("\0noc\0hunter2")}\r\n"
    expect answer("235 welcome").starts_with("MAIL")
    expect answer("250 ok").starts_with("RCPT") and answer("250 ok").starts_with("DATA")
    expect completes_mail()
    _ = answer("250 ok")
    expect becomes_true(5s, () => statuses(1) == "sent")
  })
}

test "the server won't start with a login that would be sent without TLS" {
  scene.with_server(() => {
    kill()
    server =
      scenarios.start_command("SMTP=127.0.0.1:2525 SMTP_TLS=false SMTP_LOGIN=noc:hunter2@127.0.0.1")
    expect server.wait_for_exit(5s) == some(1)
    expect server.stderr().contains("without TLS")
  })
}
