# Notes

## Open questions
- **When is a route server session affected?** SPEC.md doesn't say. Here it's when its route server is on affected gear, or when the port that it runs over is. If that port is in a bundle, the whole bundle has to be affected. A session may also be recorded as running over none of the member's ports, as through a reseller. Then only its route server counts, and while that's up the member is only degraded.
- **Is a member who keeps its ports, but loses all of its sessions, degraded?** Here it is, since SPEC.md says that losing service takes both.
- **Is a missing notice better than a second copy?** SPEC.md says "at most one", so yes. If the relay may have taken a mail and never said so, the notice stays `unconfirmed` and is never sent again. An operator has to follow it up by hand.

## Rules that must always hold
1. A bundle is affected only when every one of its links is. With some of its links affected, its member only loses redundancy.
2. Nobody is told that they'll lose service while one of their ports or sessions stays up.
3. No member in the filter is left out when one of its ports or sessions is affected, and no member is warned when none is.
4. No member gets two notices for one maintenance.
5. No member outside the chosen filter gets a notice.
6. Only operators can read or change anything.
