// The words of a notice. It tells a member about its own connections, and nobody else's.
import time
import ./audience { Affected }
import ./impact { Impact }
import ./maintenances { Maintenance }
import ./overlap { Overlap }

pub data Letter { to_name: Text, to_email: Text, impact: Impact, subject: Text, text: Text }

table headline(impact: Impact) -> Str {
  :loses_service    => "loss of service"
  :loses_redundancy => "loss of redundancy"
}

table explanation(impact: Impact) -> Str {
  :loses_service    => "You will lose service: all of your ports and sessions will be down."
  :loses_redundancy => "You will lose redundancy: some of your ports or sessions will be down."
}

pub fn write(maintenance: Maintenance, affected: Affected) -> Letter {
  claim result.to_email == affected.member.email and result.impact == affected.damage.impact

  // The subject never alarms a member who keeps service, or reassures one who doesn't.
  claim result.subject
    == if affected.damage.impact is :loses_service {
      "Maintenance, loss of service: {maintenance.title}"
    } else {
      "Maintenance, loss of redundancy: {maintenance.title}"
    }

  (member, damage) = (affected.member, affected.damage)
  paragraphs: List<Text> = [
    "To {member.name} (AS{member.asn}),",
    """
      Maintenance {maintenance.id.value}: {maintenance.title}
      From:  {time.format_http(maintenance.starts_at)}
      Until: {time.format_http(maintenance.ends_at)}
      """,
    explanation(damage.impact),
    section("Ports that will be down", damage.ports.map(port => port.name)),
    section("Bundles that will be down", damage.bundles.map(bundle => bundle.name)),
    section(
      "Bundles that will stay up on fewer links",
      damage.partly_affected_bundles.map(bundle => bundle.name),
    ),
    section(
      "Route server sessions that will be down",
      damage.sessions.map(session => session.name),
    ),
    section("Other maintenances that affect you at the same time", affected.overlaps.map(line_for)),
    maintenance.details,
  ]

  Letter {
    to_name: member.name,
    to_email: member.email,
    impact: damage.impact,
    subject: "Maintenance, {headline(damage.impact)}: {maintenance.title}",
    text: paragraphs.filter(paragraph => not paragraph.is_blank()).join("\n\n") + "\n",
  }
}

fn line_for(other: Overlap) -> Text {
  starts_at = time.format_http(other.window.starts_at)
  "Maintenance {other.id}, from {starts_at} until {time.format_http(other.window.ends_at)}"
}

// It's empty if there are no names.
fn section(heading: Str, names: [Text]) -> Text {
  if names.is_empty() { return "" }
  "{heading}:\n{names.map(name => "- {name}").join("\n")}"
}
