// The relay that mail goes through, and the address that it comes from.
import settings
import smtp
import server/mail
import ../letter { Letter }

pub type Mailer { pub readonly relay: mail.Relay, sender: smtp.Address }

pub fn Mailer.from_settings() -> Mailer {
  sender = settings.parsed("MAIL_FROM", text => smtp.Address.parse(text), "an email address")
    else fail settings.invalid("MAIL_FROM", "it isn't set")

  var relay = if settings.bool("SMTP_TLS") else true {
    mail.relay("SMTP")
  } else {
    mail.relay_plain("SMTP")
  }

  if settings.has("SMTP_LOGIN") { relay = relay.with_login_from_env("SMTP_LOGIN") }
  Mailer { relay, sender }
}

pub fn Mailer.mail_of(self, draft: Letter) -> smtp.Mail {
  address = smtp.Address.parse(draft.to_email) else panic("it was checked when it was saved")
  smtp.Mail {
    sender: smtp.Mailbox { name: "", address: @sender },
    to: [smtp.Mailbox { name: draft.to_name, address }],
    subject: draft.subject,
    text: draft.text,
  }
}
