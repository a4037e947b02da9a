import server/row_ids { Id }
import ./impact { Bundle, Damage, Place, Port, Session }
import ./members { Member }

fn letter_for(damage: Damage, details: Str) -> Letter {
  starts_at = time.parse("2027-03-02T03:00:00+01:00") else panic("it's a time")
  maintenance = Maintenance {
    id: Id<Maintenance>(7),
    title: "Firmware upgrade",
    details,
    starts_at,
    ends_at: starts_at + 2h,
    switch_ids: [1],
    line_card_ids: [],
    filter_name: "all",
    filter_expression: "true",
    cancelled: false,
  }

  member = Member { id: Id<Member>(1), name: "Acme", asn: 64500, email: "noc@acme.example" }
  write(maintenance, Affected { member, damage, overlaps: [] })
}

const place = Place { switch_id: 1, line_card_id: 1 }

fn link_down() -> Damage {
  Damage {
    impact: :loses_redundancy,
    ports: [Port { id: 1, name: "ams-1 0/1", place, bundle_id: 1 }],
    bundles: [],
    partly_affected_bundles: [Bundle { id: 1, name: "lag-1" }],
    sessions: [],
  }
}

test "a degraded member is told which bundle stays up" {
  letter = letter_for(link_down(), "")
  expect letter.subject == "Maintenance, loss of redundancy: Firmware upgrade"
  expect letter.text == """
    To Acme (AS64500),

    Maintenance 7: Firmware upgrade
    From:  Tue, 02 Mar 2027 02:00:00 GMT
    Until: Tue, 02 Mar 2027 04:00:00 GMT

    You will lose redundancy: some of your ports or sessions will be down.

    Ports that will be down:
    - ams-1 0/1

    Bundles that will stay up on fewer links:
    - lag-1

    """
}

test "a member who loses service is told so, with the operator's details last" {
  damage = Damage {
    ..link_down(),
    impact: :loses_service,
    bundles: link_down().partly_affected_bundles,
    partly_affected_bundles: [],
    sessions: [Session { id: 1, name: "192.0.2.1 to rs1", route_server: place, port_id: 1 }],
  }

  letter = letter_for(damage, "Call us on 555-0100.")
  expect letter.subject == "Maintenance, loss of service: Firmware upgrade"
  expect letter.text.ends_with("""
    You will lose service: all of your ports and sessions will be down.

    Ports that will be down:
    - ams-1 0/1

    Bundles that will be down:
    - lag-1

    Route server sessions that will be down:
    - 192.0.2.1 to rs1

    Call us on 555-0100.

    """)
}
