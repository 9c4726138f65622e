# Notes

## Open questions about the spec
None.

## Rules that must always hold
1. In every hour, the energy supplied equals the energy used, stored or lost.
2. No generator runs before it has warmed up, or beyond its limits.
3. When supply falls short, neighborhoods are cut in my order, and cutting stops once the rest can
   be served. Nobody sits in the dark while the station could have carried them and everyone after
   them, and nobody is relit out of order, even when a larger cut makes room for a small place.
4. While anyone sits in the dark, no running boiler makes less than she could.
5. A neighborhood comes back from a blackout hungrier than it would have been.
6. My money changes only by the sales and costs that the log shows.
7. The same seed and the same orders give the same season. Looking at the plan changes nothing, and
   gives away neither the real weather nor my luck.
8. No `tomorrow` command changes anything that happens before midnight, and no order for tomorrow is
   lost unless I replace or drop it.
9. If the forecast is right, nothing breaks and I give no more orders, tomorrow goes exactly as
   `tomorrow plan` showed, for as long as the game lasts.
10. No repair begins early or is done twice.
11. In any one hour, from the same island, the diesel burns no more oil with a throttle than without
    one. Later hours may burn more, to refill the battery or to feed a hungry place.
12. The log never says that a boiler is building up steam unless her output rose in that hour.
13. Every gale forecast for the table's days shows in the forecast table.

## Other rules
### The plan
- The plan has six parts: each machine's firing hours, the charging hours, the cut order and the
  throttle. Tomorrow follows today, except in parts that have an order for tomorrow, even one that's
  the same as today's. Plain orders never change those.
- `cut` leaves the places that it doesn't name in the order that they had. `tomorrow cut` does the
  same to tomorrow's order as it then stands, and fixes all five.
- After a breakdown, the day goes on from the next hour, under whatever today's plan says by then.
- On day 14, every well-formed `tomorrow` command is refused.

### The station
- The throttle is one whole number from 100 to 600, in digits, or `off`, which is how the game
  begins. It doesn't light the diesel or put it out, and `spare` counts all that it could make.
- What the diesel would have made for the town beyond its throttle comes from the battery, even in a
  charging hour. It works to fill the battery only up to the throttle.
- The battery takes what it can of any surplus, and the rest is lost. That includes wind that nobody
  can use, and what the boilers make in an hour of cuts, when the diesel works no harder than usual.
  The turbines stop in a gale.
- Only a breakdown or a trip can trip other machines. A gale, or putting a machine out, can't. The
  battery cushions the loss by what it could give in that hour, so an empty one doesn't.
- A tripped machine relights by itself, and the trip wears it. A broken one waits for the crew. Both
  lose their warmth.

### Repairs
- A machine has one booking at most. `repair` replaces it and its place in the queue, whichever day
  it's for, and `repair agnes off` cancels it. `tomorrow repair agnes off` and `tomorrow off` only
  cancel bookings for tomorrow. With no hour, a booking is for now, or for 00:00 tomorrow.
- A booking is refused for an hour that has passed, or a machine that's under repair. One for
  tomorrow is also refused while she's booked for today.
- A booking that's still waiting at midnight is due at 00:00, ahead of those made for the new day,
  and `status` shows it as "booked at 22 yesterday". Bookings for the same hour go Agnes, Bertha,
  then the diesel.
- Parts are paid for when a repair begins, even on credit. Mending a breakdown takes twice the hours
  of an overhaul, and five times the parts.
- A repair that has begun can't be canceled. During one, `tomorrow repair agnes off` says "No repair
  is booked for Agnes tomorrow.", and the repair goes on.

### What's shown
- `status` lists tomorrow's orders under the battery: Agnes, Bertha, the diesel, charge, cut, then
  the throttle. A throttle that's set ends the battery's own line.
- `risk/day` is the chance over 24 hours at the present wear, without the wear that the day adds.
- A wind column in the forecast table reads "gale" if one is forecast for its own hour or either of
  the next two. Every other figure in the table is for the column's own hour.
- The outlook follows each order that isn't refused. It lists each day's cuts earliest first, so
  '0-2 22-24' is never written as '22-2'. Tomorrow's crowns are tomorrow's alone, though its warning
  of bankruptcy counts today's too.
- The outlook leaves tomorrow out on day 14, and when today's preview loses the game. In that case
  `tomorrow plan` says so, but orders for tomorrow are still taken.
- An outage's causes name the weather when there's a gale, less wind than forecast, or more heating
  than the forecast called for. They say that a boiler is "still building up steam" just when she
  makes more than in the hour before, and less than her most. It's never said of the diesel.

### Patience and endings
- A place that has made up for all its dark hours regains a point of patience in the hours 11 and
  23, if it's lit then.
- Running out of patience ends the game in that hour. Exactly 0 crowns isn't debt. If patience and
  money run out in the same hour, the verdict names the patience.
- The game exits with 0 whether it's won, lost or given up, and at the end of its input. It exits
  with 2 for a bad option or input that can't be read, and with 101 or 141 if output is lost.
