# Reviews

## 2027-01-08, at ceceefb (after the throttle)
**No bug found.**

### What was tried
- 2,000 seasons through the built game, with random orders, throttles and bookings for today and
  tomorrow, at midnight and in pauses. They had 435,159 hours, 2,438 breakdowns, 397 trips and all
  three endings. Every row of the logs and previews, and the outlooks, bookings, cash and endings,
  matched a separate model. That model took the weather and the breakdowns from the log and the
  game's numbers from the code, and didn't check the "Why" notes.
- Ten plans on 200 seeds each, for up to three days, with and without a throttle.
- The 13 given cases, whose output matches byte for byte.
- The edges of throttles, hours, days and seeds. Capitals, tabs, commas, CR LF, bytes that aren't
  UTF-8, and a last line with no newline. Unreadable input, full output, and the game piped into
  itself. A 10 MB `fire` order took 0.4 s, and 100,000 orders took 1.6 s.

### For the owner to decide
These follow the tickets, and README.md or NOTES.md names each one, but they can cost a player.

1. **A throttle can cause a blackout that the same plan wouldn't have had without it.** With seed 5,
   type `fire diesel 15-22`, `throttle 200` and `go`. The outlook says "no cuts, 24 kW to spare". At
   16:00 the battery is emptied while the diesel makes only 494 kW, and the Market is cut at 17:00
   and 18:00. With no throttle, nobody is cut that day. The log names the weather and the low
   battery, but not the throttle, and `rules` says "the diesel goes over rather than cut anyone".
   With that plan and three `go`s, 126 of seeds 1 to 200 had an hour of cuts that they didn't have
   without the throttle. Should `rules` warn of this, or the battery keep a reserve?
2. **A throttle can make a later hour burn more oil,** which the ticket's second rule forbids if it
   compares whole seasons. With seed 1, `fire diesel 15-22`, `charge all`, `throttle 200` and `go`
   burn 76 L at 20:00, against 59 with no throttle. NOTES.md gives only that cause, refilling the
   battery, but it happens with no charging hours too: the game in item 1 burns 89 L at 19:00,
   against 80, since the Market comes back hungry. Both days burn less in all, and the ticket's own
   seed 2 case has such an hour. Is comparing one hour, from the same island, what was meant?
3. **With a flat battery, the throttle doesn't hold.** With seed 10, `fire diesel 15-22`,
   `charge all`, `throttle 200` and `go`, the diesel makes 409 kW at 19:00. The day burns 610 L,
   where `plan` showed 476. The other choice is a cut. This is the first open question in NOTES.md.
