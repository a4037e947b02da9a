// An SMTP relay for scenes, which can be told to go wrong at any step of a mail.
import net
import streams
import tasks
import server/scenarios { becomes_true }
import ./mails { try_send }
import ./scene { taking }

pub table Step | usual_reply: Str {
  greeting     | "220 relay"
  hello        | "250 relay"
  sender       | "250 ok"
  recipient    | "250 ok"
  data         | "354 go on"
  last_line    | "250 ok"
}

// At that step the relay waits for `delay`, and then gives `reply`, or hangs up if that's none.
// With `to`, it only does so once it has been given an address that starts with that.
pub data Trouble { step: Step, reply: Text?, delay: Duration = 0s, to: Text = "" }

pub data Mail { to: Text, is_accepted: Bool }

pub shared port Relay = FakeRelay { set_trouble, trouble_at, add_mail, mails, add_client, clients }

pub type FakeRelay { trouble: Trouble? = none, completed: List<Mail> = [], client_count: Int = 0 }

pub fn FakeRelay.new() -> FakeRelay { FakeRelay {} }
pub fn FakeRelay.set_trouble(edit self, take trouble: Trouble?) { @trouble = trouble }
pub fn FakeRelay.add_mail(edit self, take mail: Mail) { @completed.push(mail) }
pub fn FakeRelay.add_client(edit self) { @client_count += 1 }

// How many connections there have been.
pub fn FakeRelay.clients(self) -> Int { @client_count }

// Every mail whose last line has arrived.
pub fn FakeRelay.mails(self) -> List<Mail> { @completed }

pub fn FakeRelay.trouble_at(self, step: Step, to: Str) -> Trouble? {
  trouble = try @trouble
  if trouble.step == step and to.starts_with(trouble.to) { trouble } else { none }
}

const settings: List<Text> = ["SMTP=127.0.0.1:2525", "SMTP_TLS=false", "MAIL_FROM=noc@ix.example"]

fn serve() {
  listener = net.listen("127.0.0.1", 2525) catch _ { panic("the relay's port is free") }
  tasks.workers(
    () => listener.next_client(),
    client => {
      Relay.add_client()
      converse(client) catch _ {}  // One side has hung up.
    },
  )
}

type HungUp {}

fn converse(client: net.Conn) {
  var lines = streams.LineReader.new(1000), to = ""
  for step in [Step.greeting, :hello, :sender, :recipient] {
    respond(client, step, to)
    if next_line(client, edit lines).strip_prefix("RCPT TO:") is some(address) {
      to = address.trim_prefix("<").trim_suffix(">")
    }
  }

  respond(client, :data, to)
  while next_line(client, edit lines) != "." {}

  trouble = Relay.trouble_at(:last_line, to)
  Relay.add_mail(Mail { to, is_accepted: trouble is none or trouble?.reply == some("250 ok") })
  respond(client, :last_line, to)
}

fn next_line(client: net.Conn, edit lines: streams.LineReader) -> Text {
  if not client.next_line(edit lines) { fail HungUp {} }
  lines.line().utf8_lossy()
}

fn respond(client: net.Conn, step: Step, to: Str) {
  trouble = Relay.trouble_at(step, to) else return client.add("{step.usual_reply}\r\n")
  _ = tasks.sleep(trouble.delay)
  reply = trouble.reply else fail HungUp {}
  client.add("{reply}\r\n")
}

// ## Scenes that use it

// Maintenance 1 takes down the only port of each member. Their addresses are noc@m1.example and so
// on.
pub fn with_members(count: Int, steps: fn()) {
  scene.with_server(settings: settings, beside: serve, () => {
    line_card_id = scene.add_line_card(scene.add_switch("ams-1", "Amsterdam"), 0)
    for number in 1..=count {
      member_id = scene.add_member("m{number}", number)
      _ = scene.add_port(member_id, scene.PortBody { line_card_id, number })
    }

    _ = scene.add_filter("chosen", "true")
    _ = scene.plan(taking(1))
    steps()
  })
}

pub fn send_into(trouble: Trouble) {
  Relay.set_trouble(trouble)
  expect try_send(1).status() == 202
}

// Sends, and returns once the relay has the mail's last line. The relay answers that after `delay`,
// and takes any later mail.
pub fn send_until_last_line(reply: Text?, delay: Duration) {
  send_into(Trouble { step: :last_line, reply, delay })
  expect becomes_true(5s, () => Relay.mails().size == 1)
  Relay.set_trouble(none)
}

// The address of each mail that the relay has accepted.
pub fn mailed() -> List<Text> {
  Relay.mails().filter(mail => mail.is_accepted).map(mail => mail.to)
}
