# Notes

## Rules that must always hold
1. A bundle is affected only when every one of its links is, at one moment. With some of its links affected, its member only loses redundancy.
2. A mail says "loss of service" exactly when, as things then stand, all of its member's ports and sessions will be down at one moment of the maintenance.
3. A maintenance warns every member in its filter whose ports or sessions its own gear affects, and nobody else. A cancelled maintenance affects nobody.
4. No member gets two notices for one maintenance, even if its impact changes, or it's deleted and recorded again. So a notice whose mail may have gone never waits again.
5. Only operators can read or change anything.
6. While a copy keeps running, an outage of the database never costs a member a mail that the copy knows didn't go. That mail is tried again, however long the outage, unless its notice is withdrawn. The same holds after SIGTERM, if the database is back within five seconds.
7. A maintenance only changes by being cancelled or given a later end. Once that has been answered, no notice that was still waiting is mailed for the cancelled maintenance, or with the old end. That includes the end as another maintenance's notice gives it.
8. Until a maintenance has ended, or been cancelled or deleted, the gear that it names stays on record, and renaming a switch or a route server takes nobody out of its audience.

## Other rules
- **Sessions.** A route server goes down with its line card. A session is affected when its route server is, or the port that it runs over, or all of that port's bundle if it's in one. For a session over none of the member's ports, as through a reseller, only the route server counts. A member who keeps a port or a session is at worst degraded.
- **Overlaps.** A maintenance's window includes `starts_at` but not `ends_at`. At each moment of it, the gear that's down is its own and that of every other that's then under way, whatever its filter. One that has ended or been cancelled doesn't count, and one that has ended is judged alone. A member's parts are listed if they're affected at any moment, and a bundle is partly affected if it is at some moment, and never wholly. A mail gives each overlap's id and window, but not its title or details.
- **Filters.** A maintenance keeps a copy of its filter, so editing or deleting the saved one doesn't change it. The filter only picks members, who are then judged on all of their ports and sessions. Both steps are taken again just before each mail is completed. The outdated list skips the filter, and goes by the `impact` alone.
- **Cities.** Spaces around a whole city are ignored, but those in a part of one count, as in `starts_with "San "`.
- **Ending.** A maintenance may be planned once it has begun, but can't be planned or sent once it has ended. It can only be deleted while it has no notices. A plan and each try of a mail go by the server's clock, a send by that or the database's, whichever is ahead, and everything else by the database's.
- **Extending.** The 24 hours count from the latest end. The maintenance is then treated as if it had been planned with the new one, so it holds its gear and its mailed members again, and its audience goes by the gear's present names. The 409 for a deletion since it ended comes after all other refusals.
- **Cancelling.** Repeating a cancellation answers 200, even after the end. A notice whose mail the relay has yet to answer for is settled by that answer, but is withdrawn if it's deferred.
- **Renaming.** Only the new name is judged, with the PUT's other fields as they were.
- **Deleting.** Gear, a bundle or a port can't be deleted while a line card, a route server, a port or a session depends on it (409). Deleting a member deletes its ports, bundles, sessions and notices. A maintenance holds the gear that it names even before it's sent, but not a named switch's line cards. A member that it holds can still be edited, and lose its ports, bundles and sessions.
- **The relay.** Only a refusal that blames the address or the message makes a notice `refused`. One that may be the relay's own policy or limit, such as `554 5.7.1`, leaves it `waiting`, and it's tried about once a minute. A deferred address holds up no other, and mail that resumes goes at the usual speed. Members who share an address each get their own notice there.
- **Limits.** A filter can have up to 500 comparisons, a request's body up to 64 KiB, and a name or a title is one line of up to 200 characters. A time outside the years 0 to 9999 in UTC gets 400, and a mail gives one that an older build saved as the nearest time within them.
- **Clashes** get 409. These are unique: the name of a switch, a route server or a filter; a bundle's name within its member; an AS number; a slot in a switch; a port's number on its line card; and an address among a route server's sessions.
- **A PUT** replaces every field, so a port that's sent without `bundle_id` leaves its bundle.
