# Notes

## Rules that must always hold
1. A bundle is affected only when every one of its links is, at one moment. With some of its links affected, its member only loses redundancy.
2. A mail says "loss of service" exactly when, as things then stand, all of its member's ports and sessions will be down at one moment of the maintenance. So nobody is told that while one of them stays up.
3. No member in the filter is left out when the maintenance's own gear affects one of its ports or sessions, and no member is warned when it affects none. A cancelled maintenance affects nobody.
4. No member gets two notices for one maintenance, even if its impact changes. So a notice whose mail may have gone never waits again: if the relay may have taken it and never said so, it stays `unconfirmed`.
5. No member outside the chosen filter gets a notice.
6. Only operators can read or change anything.
7. While a copy keeps running, an outage of the database never costs a member a mail that the copy knows didn't go. What it has learned of a mail is saved once the database is back, however long that takes, and one that was deferred or never completed is tried again, unless its notice is withdrawn. That also holds after SIGTERM, if the database is back within five seconds of the signal. Beyond that, or after a crash, the notice may stay `unconfirmed`.
8. Gear that a maintenance names stays on record until that maintenance has ended, or been cancelled or deleted.
9. Deleting a member and recording it again never brings it a second notice for one maintenance.
10. Once a cancellation has been answered, no notice that was still waiting is ever mailed.
11. A maintenance's end only ever moves later, and its start, gear and filter never change.
12. Once an extension has been answered, no notice that was still waiting is mailed with the old end. That includes another maintenance's notice that lists this one.
13. Renaming a switch or a route server never takes a member out of the audience of a maintenance that hasn't ended.

## Other rules
- A session is affected when its route server is on affected gear, or when the port that it runs over is. If that port is in a bundle, the whole bundle has to be affected.
- A session may run over none of the member's ports, as through a reseller. Then only its route server counts, and while that's up the member is at worst degraded.
- A member who keeps a port and loses all of its sessions is degraded.
- A maintenance's window includes `starts_at` but not `ends_at`. At each moment of it, the gear that's down is its own, and that of every other whose window includes that moment. Another counts whether or not it's been sent, and whatever its filter, unless it has ended or been cancelled. A maintenance that has ended is judged alone.
- A member's ports, bundles and sessions are listed if they're affected at any moment. A bundle is partly affected if it is at some moment, and never wholly.
- A mail gives the id and the window of each of its member's `overlaps`, but not their titles or details.
- There's no mail about a change, an extension or a cancellation. Operators contact the members whose notices are outdated.
- A notice is outdated only if its `impact` is no longer right, and not because the end is later, or other ports or maintenances are now involved. Its member is judged even if the filter no longer picks it.
- A filter only picks members. Each is then judged on all of its ports and sessions, including those that the filter didn't match.
- A maintenance keeps a copy of its filter, so editing or deleting the saved one doesn't change it.
- The filter and the rules are applied again just before each mail is completed, to the records as they then stand.
- A maintenance can only be changed by extending or cancelling it, and can only be deleted while it has no notices. It may have begun already, but can't be planned, sent or cancelled once it has ended.
- It can be extended until 24 hours after its latest end, and is then treated as if it had been planned with the new one. So it holds its gear and its mailed members again.
- Its gear and its mailed members can be deleted as soon as it has ended. It's closed to extensions if, since then, gear that it names has been deleted, or a member whose notice for it was `sent` or `unconfirmed`. That 409 comes after all of an extension's other refusals.
- A rename after a maintenance has ended doesn't close it to extensions. Its audience then goes by the new name.
- Deletions from before there were extensions weren't recorded. So one that had ended by that upgrade is closed if it names gear that's gone, or if the members' ids have a gap, as any deletion leaves.
- A maintenance that an older build gave a time outside the years 0 to 9999 keeps it. Its mail gives the nearest time within them.
- A cancellation can't be undone, and repeating it answers 200 even after the end. It withdraws the waiting notices at once. One whose mail the relay has yet to answer for is settled by that answer, but is withdrawn if it's deferred.
- For a deletion, a rename, an extension, a cancellation, an overlap and the list of outdated notices, a maintenance ends by the database's clock. For a send, it ends by that or the server's, whichever is ahead.
- A refusal that may be the relay's own policy or limit, such as `554 5.7.1`, leaves a notice `waiting`, and it's tried about once a minute. Only one that blames the address or the message makes it `refused`.
- Once the relay will take them, waiting notices start to go out within 90 seconds, and then at the usual speed, whatever it answered before and however often. The limit is that a try waits ten minutes for a relay that has a mail's last line and stays silent, so if all of a copy's tries are stuck like that, its other notices wait too. A copy makes at most eight tries at once, and a deferred address holds up no other.
- A route server is plugged into one line card, and goes down with it.
- Filters ignore the case of a city, but not its accents, so "Zurich" doesn't find Zürich. I, İ, ı and i are all one letter, so "istanbul" finds İstanbul. A ß counts as ss. Spaces around a whole city are ignored, but those in a part of one count, as in `starts_with "San "`. With `=`, other text has to match exactly.
- A filter can have up to 500 comparisons, a request's body up to 64 KiB, and a name or a title is one line of up to 200 characters.
- These are unique: the name of a switch, a route server or a filter; a bundle's name within its member; an AS number; a slot in a switch; a port's number on its line card; and an address among a route server's sessions. A clash gets 409.
- Members who share an email address each get their own notice there.
- Gear, a bundle or a port can't be deleted while a line card, a route server, a port or a session depends on it (409). Deleting a member deletes its ports, bundles, sessions and notices.
- A PUT replaces every field, so a port that's sent without `bundle_id` leaves its bundle.
