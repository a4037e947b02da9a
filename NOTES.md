# Notes

## Open questions
- **Should maintenances that overlap be judged together?** Here each is judged alone. If two at the same hour each take one switch of a member's bundle, the member is told twice that it'll only lose redundancy, and then loses service.
- **Should an operator be able to call off a send?** Here they can't. Notices that are waiting go out until the maintenance ends, even if the work is off.

## Rules that must always hold
1. A bundle is affected only when every one of its links is. With some of its links affected, its member only loses redundancy.
2. Nobody is told that they'll lose service while one of their ports or sessions stays up.
3. No member in the filter is left out when one of its ports or sessions is affected, and no member is warned when none is.
4. No member gets two notices for one maintenance, even if its impact changes. So a notice whose mail may have gone never waits again: if the relay may have taken it and never said so, it stays `unconfirmed`.
5. No member outside the chosen filter gets a notice.
6. Only operators can read or change anything.
7. A notice that the relay defers is tried again, even if the database is away when it answers.
8. Gear that a maintenance names stays on record until that maintenance has ended or been deleted.
9. Deleting a member and recording it again never brings it a second notice for one maintenance.

## Other rules
- A session is affected when its route server is on affected gear, or when the port that it runs over is. If that port is in a bundle, the whole bundle has to be affected.
- A session may run over none of the member's ports, as through a reseller. Then only its route server counts, and while that's up the member is at worst degraded.
- A member who keeps a port and loses all of its sessions is degraded.
- There's no notice of a change or a cancellation. To tell members something new, plan another maintenance.
- A filter only picks members. Each is then judged on all of its ports and sessions, including those that the filter didn't match.
- A maintenance keeps a copy of its filter, so editing or deleting the saved one doesn't change it.
- The filter and the rules are applied again just before each mail is completed, to the records as they then stand.
- A maintenance can't be edited, and can only be deleted until it has notices. It may have begun already, but can't be planned or sent once it has ended.
- For a deletion, a maintenance ends by the database's clock. For a send, it ends by that or the server's, whichever is ahead.
- A refusal that may be the relay's own policy or limit, such as `554 5.7.1`, leaves a notice `waiting`, and it's tried about every five minutes. Only one that blames the address or the message makes it `refused`.
- A route server is plugged into one line card, and goes down with it.
- Filters ignore the case of a city, but not its accents, so neither "Zurich" nor "istanbul" finds Zürich or İstanbul. A ß counts as ss. Spaces around a whole city are ignored, but those in a part of one count, as in `starts_with "San "`. With `=`, other text has to match exactly.
- A filter can have up to 500 comparisons, a request's body up to 64 KiB, and a name or a title is one line of up to 200 characters.
- These are unique: the name of a switch, a route server or a filter; a bundle's name within its member; an AS number; a slot in a switch; a port's number on its line card; and an address among a route server's sessions. A clash gets 409.
- Members who share an email address each get their own notice there.
- Gear, a bundle or a port can't be deleted while a line card, a route server, a port or a session depends on it (409). Deleting a member deletes its ports, bundles, sessions and notices.
- A PUT replaces every field, so a port that's sent without `bundle_id` leaves its bundle.
