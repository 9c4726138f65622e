# Reviews

## 2027-01-08, at ceceefb (after the throttle)
**No bug found.**

### What was tried
- 2,000 seasons through the built game, with random orders, throttles and bookings for today and
  tomorrow, at midnight and in pauses. They had 435,159 hours, 2,438 breakdowns, 397 trips and all
  three endings. Every row of the logs and previews, and the outlooks, bookings, cash and endings,
  matched a separate model. That model took the weather and the breakdowns from the log and the
  game's numbers from the code, and didn't check the "Why" notes.
- Ten plans on 200 seeds each, for up to three days, with and without a throttle.
- The 13 given cases, whose output matches byte for byte.
- The edges of throttles, hours, days and seeds. Capitals, tabs, commas, CR LF, bytes that aren't
  UTF-8, and a last line with no newline. Unreadable input, full output, and the game piped into
  itself. A 10 MB `fire` order took 0.4 s, and 100,000 orders took 1.6 s.

### For the owner to decide
These follow the tickets, and README.md or NOTES.md names each one, but they can cost a player.

1. **A throttle can cause a blackout that the same plan wouldn't have had without it.** With seed 5,
   type `fire diesel 15-22`, `throttle 200` and `go`. The outlook says "no cuts, 24 kW to spare". At
   16:00 the battery is emptied while the diesel makes only 494 kW, and the Market is cut at 17:00
   and 18:00. With no throttle, nobody is cut that day. The log names the weather and the low
   battery, but not the throttle, and `rules` says "the diesel goes over rather than cut anyone".
   With that plan and three `go`s, 126 of seeds 1 to 200 had an hour of cuts that they didn't have
   without the throttle. Should `rules` warn of this, or the battery keep a reserve?
2. **A throttle can make a later hour burn more oil,** which the ticket's second rule forbids if it
   compares whole seasons. With seed 1, `fire diesel 15-22`, `charge all`, `throttle 200` and `go`
   burn 76 L at 20:00, against 59 with no throttle. NOTES.md gives only that cause, refilling the
   battery, but it happens with no charging hours too: the game in item 1 burns 89 L at 19:00,
   against 80, since the Market comes back hungry. Both days burn less in all, and the ticket's own
   seed 2 case has such an hour. Is comparing one hour, from the same island, what was meant?
3. **With a flat battery, the throttle doesn't hold.** With seed 10, `fire diesel 15-22`,
   `charge all`, `throttle 200` and `go`, the diesel makes 409 kW at 19:00. The day burns 610 L,
   where `plan` showed 476. The other choice is a cut. This is the first open question in NOTES.md.

## 2027-01-08, at 3e77b77 (a second look)
**One bug found,** in how the log explains an outage.

### Bug: the log says that a boiler is "still building up steam" while she idles or is turned down
- **Input.** With seed 25, type `fire bertha 2-22` (the welcome's own advice), `go` and `go`.
- **What it did.** On day 2, the cuts from 05:00 to 14:00 are blamed in part on "Bertha is still
  building up steam". She makes her least, 250 kW, in eight of those nine hours. At 06:00 the same is
  said of Agnes, who makes 1087, 893, 886 and 831 kW in the hours 04 to 07.
- **The right answer.** SPEC.md says that the log explains outages. These boilers are low because
  the cut took their load away, and the log should say so. Its words tell the player that power is on
  its way, when waiting brings none, and hide that an order would help. With `charge 5-6` before the
  second `go`, everyone is lit from 06:00, which saves the Market eight dark hours.
- **It can be the explanation of a lost game.** With seed 158, type `fire bertha 13-22`,
  `cut terraces`, `go` and `go`. From 16:00 on day 2, both boilers are "still building up steam" at
  exactly their least, 450 and 250 kW, for six hours, until the Terraces run out of patience.
- In the seasons below, a boiler was given this cause in an hour of cuts 6,855 times. In 1,089 of
  them, she made no more than in the hour before.

### What was tried
- What the last review left out. A scripted player, answering the built game through pipes, played
  1,500 seasons (450,925 hours, all three endings). A separate model checked every note in the logs,
  with 16,085 "Why" notes and 646 trips, the machines and places in 20,227 status screens, the rows
  and events of `log DAY`, and the verdicts' counts. All matched. The model took its rules from the
  code, so the "Why" notes were also set against what the boilers did, which showed the bug.
- The dice: 3,003 breakdowns, where the odds called for 2,966.
- The forecast table against `plan` on 4,740 mornings, and 50 games replayed from their printed seed.
- A real terminal, with Ctrl-C, Ctrl-D and an arrow key. Booking twice, booking and canceling during
  a repair and just after it, and a breakdown before a booked overhaul.

### For the owner to decide
1. **A blackout can keep itself going.** Outside charging hours, the boilers follow the load that's
   left after a cut, and are then too low to take the place back within their hourly change. In the
   seed 25 game above, the town needs under 1,900 kW at 06:00, 07:00 and 08:00, and the two warm
   boilers are rated at 1,950, but two places stay dark. With `charge 11-22` before its second `go`,
   the lost seed 158 day has two dark hours, not eleven, and the game goes on. Each hour keeps what
   README.md calls proved, but rule 4 in NOTES.md ("the station could have carried them") holds only
   an hour at a time. Should the boilers work up during a cut, or `rules` say that charging does that?
2. **The forecast table can hide a forecast gale,** since it shows every third hour. With seed 40 it
   has 900 kW at 15:00 and 18:00 on day 1, while `plan` has a gale and a cut at 16:00. The outlook
   does warn of the cut. A gale fell between two columns on 117 of the 4,740 mornings.
