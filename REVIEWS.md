# Reviews

## 2027-01-07, at 8339433
Two small bugs, and none in who is judged to lose what, in extensions, or in one mail for each member.

### What I tried
All of it was on the built program, with Postgres and a relay that I scripted.
- 150 random steps of planning, extending, cancelling and sending, on 120 members. The audiences, the mails' recipients and subjects, and the paged list of outdated notices all agreed with a model of my own.
- 3,000 notices from two copies, through 12 restarts, 20 cuts of the database's connections, and operators who sent, extended, planned and edited at once. Each member got one mail, and no waiting notice went out with an old end.
- A relay that was down, hung on some addresses, deferred a third of the mails, dropped the connection or answered nonsense. Good mails were held up by 20 s at most.
- About 80 filters, up to the limits. On 3,000 members the slowest took 5 s to list, and mailed 20 members a second.
- Odd names, addresses, details and times, bad bodies and cursors, reused idempotency keys, a wrong token, README.md's example, and the last upgrade with the old build still serving.

### Bugs
1. **A filter silently misses a city that has a Turkish İ or ı, so its members aren't warned.** Record switches in `Istanbul`, `İstanbul`, `İzmir` and `Aydın`, each with one member, and plan a maintenance of all four.
   - `ports.any(city like "_stanbul")` should pick two members, since `_` stands for one character, as it does for the ü in `like "Z_rich"`. It picked only the one in Istanbul, and the send queued 1. The other takes `"__stanbul"`.
   - `ports.any(city = "AYDIN")` and `ports.any(city = "İZMİR")` should each pick one, since those are the names in capitals, and NOTES.md says that filters ignore the case of a city. Each picked nobody, and the send answered `{"queued": 0}`.
2. **A notice that the relay keeps turning down is tried half as often as NOTES.md says.** Have the relay answer `554 5.7.1` to one address, and send. NOTES.md says that it's tried about every five minutes. The first nine waits were 300 s, the tenth 512 s, and the next two 600 s. I brought each try forward in the database, and read the waits from `st_jobs`.

### For the owner to decide
I saw each of these. They follow README.md and NOTES.md, or neither rules them out, but they could hurt.
- **Renaming a switch can empty a planned audience.** With the filter `ports.any(switch = "b")`, renaming `b` withdrew the waiting notice, and a later send queues nobody. Nothing warns of it, and the maintenance's filter can't be changed.
- **Deleting one mailed member after the end blocks every extension** (409, where the ticket says 200), even if it's never recorded again. So does deleting a named card, as a card swap that overruns might. This is NOTES.md's open question. At the upgrade, one refused duplicate AS number was enough to block a maintenance that had just ended, with nothing ever deleted.
- **Mailed members don't hear of an extension or a cancellation.** After an extension of 26 hours, `/notices/outdated` had nothing for it. A mail that's at its last line during a cancellation still arrives, though it's then on that list.
- **A member whose only port goes down is judged to lose just redundancy,** if it has a session with `port_id` null.
- **An unsent draft counts.** One got a member mailed "loss of service", with the draft's id and window.
- **A crash can leave a member unwarned.** I killed the server just before the relay deferred a mail at its last line. The notice stayed `unconfirmed` with no mail, and sending again queued nothing.
- **A waiting notice can't be hurried.** After a `554 5.7.1` I corrected the address and sent again. That queued nothing, and the mail was left for its next try, ten minutes on. A short maintenance could end first.
- **One network can be mailed twice,** if its record's AS number is changed and a new record takes the old one.
- **Outside cities, `contains`, `starts_with` and `like` ignore the case of A to Z only.** `name contains "acme"` finds Acme, but `name contains "émile"` misses Émile.

## 2027-01-07, at 85e2e65
One more bug, which needs the database to be away while the relay defers a mail. The code is as it was at the review above, so its two bugs still stand.

### What I tried
I looked where that review didn't. All of it was on the built program, with a relay that I scripted, and a proxy that could cut Postgres off or stall it.
- The database away for 10 to 90 s in the middle of a mail, with one to three copies, and SIGTERM while the relay had yet to answer. Nobody got two mails.
- Real STARTTLS and `SMTP_LOGIN`. A wrong host, an untrusted certificate, and a missing or refused STARTTLS each left the notice `waiting`, and gave away no password. I didn't try port 465.
- Relays that limit connections or their rate, or that answer with NULs or several lines. Mails with quotes, `=?`, emoji, lone dots and long lines in their text read back whole in a mail parser.
- About 70 filters, with dotted paths, `^`, one field against another, nulls, decimals and Greek or decomposed cities. Also one IPv6 address in several spellings, and times from year 0 to 9999.
- 900,000 old notices, and then 12 sends to 3,000 members each, eight of them at once, with extensions and a cancellation. Every call took under a second, and the 33,000 mails went out in a minute, none twice.

### Bugs
1. **A mail that the relay defers while the database is away can be dropped for good, so its member isn't warned.** Plan and send a maintenance for one member. When the relay has the mail's last line, cut the database off. Have the relay answer `451 4.3.0 try later` 20 s later, and bring the database back 5 s after that.
   - The notice should be tried again and end as `sent`. NOTES.md's rule 7 says that a deferred notice is tried again "even if the database is away when it answers".
   - It stayed `unconfirmed`, with no `problem`, no job and no mail, and sending again answered `{"queued": 0}`. The server ran throughout. That happened in all four runs with the answer 15 to 25 s into the outage. With it up to 10 s in, the mail was sent.
   - An ordinary restart does the same, with no slow relay. Have it answer `451` at once, send SIGTERM 3 s into the outage, and start the server when the database is back, 3 s later. That lost the mail in both runs.
   - README.md says that a notice may stay `unconfirmed` if a copy "dies or loses its job". Rule 7 has no such exception.

### For the owner to decide
I saw each of these. README.md and NOTES.md allow them, but they could hurt.
- **A stalled database can leave members unwarned, with a healthy relay and no crash.** I held up all of its traffic for 30 s during a send to 1,000 members. In two of six runs, one or two notices stayed `unconfirmed` though the relay never had their mails. Nothing can send those again, even if the relay's log shows that they never went. A stall of 10 s lost none.
- **Mail is slow to resume after the relay has been down, and a short maintenance can end first.** I sent one that had seven minutes left to 20 members, and the relay answered `421` for the first five. Nothing went out in the last two, sending again queued nothing, and all 20 notices were withdrawn. With a later end, only 6 of 20 had gone 220 s after the relay was back.
