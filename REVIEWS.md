# Reviews

## 2027-01-07, at 8339433
Two small bugs, and none in who is judged to lose what, in extensions, or in one mail for each member.

### What I tried
All of it was on the built program, with Postgres and a relay that I scripted.
- 150 random steps of planning, extending, cancelling and sending, on 120 members. The audiences, the mails' recipients and subjects, and the paged list of outdated notices all agreed with a model of my own.
- 3,000 notices from two copies, through 12 restarts, 20 cuts of the database's connections, and operators who sent, extended, planned and edited at once. Each member got one mail, and no waiting notice went out with an old end.
- A relay that was down, hung on some addresses, deferred a third of the mails, dropped the connection or answered nonsense. Good mails were held up by 20 s at most.
- About 80 filters, up to the limits. On 3,000 members the slowest took 5 s to list, and mailed 20 members a second.
- Odd names, addresses, details and times, bad bodies and cursors, reused idempotency keys, a wrong token, README.md's example, and the last upgrade with the old build still serving.

### Bugs
1. **A filter silently misses a city that has a Turkish İ or ı, so its members aren't warned.** Record switches in `Istanbul`, `İstanbul`, `İzmir` and `Aydın`, each with one member, and plan a maintenance of all four.
   - `ports.any(city like "_stanbul")` should pick two members, since `_` stands for one character, as it does for the ü in `like "Z_rich"`. It picked only the one in Istanbul, and the send queued 1. The other takes `"__stanbul"`.
   - `ports.any(city = "AYDIN")` and `ports.any(city = "İZMİR")` should each pick one, since those are the names in capitals, and NOTES.md says that filters ignore the case of a city. Each picked nobody, and the send answered `{"queued": 0}`.
2. **A notice that the relay keeps turning down is tried half as often as NOTES.md says.** Have the relay answer `554 5.7.1` to one address, and send. NOTES.md says that it's tried about every five minutes. The first nine waits were 300 s, the tenth 512 s, and the next two 600 s. I brought each try forward in the database, and read the waits from `st_jobs`.

### For the owner to decide
I saw each of these. They follow README.md and NOTES.md, or neither rules them out, but they could hurt.
- **Renaming a switch can empty a planned audience.** With the filter `ports.any(switch = "b")`, renaming `b` withdrew the waiting notice, and a later send queues nobody. Nothing warns of it, and the maintenance's filter can't be changed.
- **Deleting one mailed member after the end blocks every extension** (409, where the ticket says 200), even if it's never recorded again. So does deleting a named card, as a card swap that overruns might. This is NOTES.md's open question. At the upgrade, one refused duplicate AS number was enough to block a maintenance that had just ended, with nothing ever deleted.
- **Mailed members don't hear of an extension or a cancellation.** After an extension of 26 hours, `/notices/outdated` had nothing for it. A mail that's at its last line during a cancellation still arrives, though it's then on that list.
- **A member whose only port goes down is judged to lose just redundancy,** if it has a session with `port_id` null.
- **An unsent draft counts.** One got a member mailed "loss of service", with the draft's id and window.
- **A crash can leave a member unwarned.** I killed the server just before the relay deferred a mail at its last line. The notice stayed `unconfirmed` with no mail, and sending again queued nothing.
- **A waiting notice can't be hurried.** After a `554 5.7.1` I corrected the address and sent again. That queued nothing, and the mail was left for its next try, ten minutes on. A short maintenance could end first.
- **One network can be mailed twice,** if its record's AS number is changed and a new record takes the old one.
- **Outside cities, `contains`, `starts_with` and `like` ignore the case of A to Z only.** `name contains "acme"` finds Acme, but `name contains "émile"` misses Émile.
