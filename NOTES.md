# Notes

## Open questions about the spec
None.

## Rules that must always hold
1. In every hour, the energy supplied equals the energy used, stored or lost.
2. No generator runs before it has warmed up, or beyond its limits.
3. When supply falls short, neighborhoods are cut in my order.
4. Cutting stops once the rest can be served: nobody sits in the dark while the station could have
   carried them and everyone after them.
5. A neighborhood comes back from a blackout hungrier than it would have been.
6. My money changes only by the sales and costs that the log shows.
7. The same seed and the same orders give the same season, and looking at the plan changes nothing.
8. No `tomorrow` command changes anything that happens before midnight.
9. If the forecast is right, nothing breaks and I give no more orders, tomorrow goes exactly as
   `tomorrow plan` showed, for as long as the game lasts. Looking gives away neither the real weather
   nor my luck.
10. No order for tomorrow is lost unless I replace or drop it, and no repair begins early or is done
    twice.
11. Until their first cut, seasons played without a throttle run exactly as they did before there
    was one.
12. In any one hour, from the same island, the diesel burns no more oil with a throttle than without
    one. Later hours may burn more, to refill the battery or to feed a hungry place.
13. The log never says that a boiler is building up steam unless her output rose in that hour.
14. While anyone sits in the dark, no running boiler makes less than she could.
15. Every gale forecast for the table's days shows in the forecast table.

## Other rules
- A breakdown pauses the day. It goes on from the next hour, under whatever today's plan says by
  then. The pause doesn't bring tomorrow's orders forward.
- In an hour of cuts, the boilers make all they can even if the battery is full and the surplus is
  lost. That changes neither the hour's cuts, nor its `spare`, nor the diesel's output.
- Nobody is relit out of order, even when a later, larger cut makes room for a small place.
- `risk/day` is the chance over 24 hours at the present wear, without the wear that the day adds.
- The plan has six parts: each machine's firing hours, the charging hours, the cut order and the
  throttle. Tomorrow follows today, except in parts that have an order for tomorrow, even one that's
  the same as today's. Plain orders never change those. At midnight they become the plan.
- `tomorrow cut` puts its places first in tomorrow's order as it then stands, and fixes all five.
- `status` lists tomorrow's orders under the battery: Agnes, Bertha, the diesel, charge, cut, then
  the throttle. A throttle that's set ends the battery's own line.
- The throttle is one whole number from 100 to 600, in digits, or `off`, which is how the game begins.
- What the diesel would have made for the town beyond its throttle comes from the battery, even in a
  charging hour. It works to fill the battery only up to the throttle.
- When the battery can't make up the rest, it gives all it can, and the diesel goes over its
  throttle by just what's missing.
- The throttle doesn't light the diesel or put it out, or change how the wind and the boilers are
  loaded. `spare` still counts all that the diesel could make.
- A tripped machine relights by itself, and the trip wears it. A broken one waits for the crew. Both
  lose their warmth.
- Only a breakdown or a trip jolts the other machines. A gale, or putting a machine out, doesn't.
- The battery cushions a breakdown by what it could give in that hour, so an empty one doesn't.
- A machine that's put out, breaks or trips drops to nothing at once, whatever its hourly change.
  One that has just warmed up can go straight to its least output.
- The crew does one job at a time, earliest booking first. A booking that's still waiting at
  midnight is due at 00:00, and keeps its place in the queue, ahead of those made for the new day.
  `status` shows it as "booked at 22 yesterday". Bookings for the same hour go Agnes, Bertha, then
  the diesel. An hour that has passed can't be booked.
- A machine has one booking at most. Booking it again replaces its booking, and its place in the
  queue. But it can't be booked for tomorrow while it's under repair or waiting for the crew today.
  With no hour, a booking for tomorrow is for 00:00.
- `repair agnes off` cancels her booking for either day. `tomorrow repair agnes off` and
  `tomorrow off` only cancel bookings for tomorrow. While she's under repair,
  `tomorrow repair agnes off` says "No repair is booked for Agnes tomorrow.", and the repair goes on.
- Parts are paid for when a repair begins, even on credit, and a repair that has begun can't be
  canceled. Mending a breakdown takes twice the hours of an overhaul, and five times the parts.
- The turbines stop in a gale. Wind that nobody can use counts as supplied and lost.
- A wind column in the forecast table reads "gale" if one is forecast for its own hour or either of
  the next two. Every other figure in the table is for the column's own hour.
- The outlook lists each day's cuts earliest first, so '0-2 22-24' is never written as '22-2'.
- Every outlook ends with tomorrow's, which starts where today's preview ends. Its crowns are
  tomorrow's alone, though its warning of bankruptcy counts today's too. The outlook follows each
  `tomorrow` order that isn't refused.
- If today's preview loses the game, the outlook leaves tomorrow out and `tomorrow plan` says so,
  but orders for tomorrow are still taken. On day 14 it's left out too, and every well-formed
  `tomorrow` command is refused.
- An outage's causes name the weather when there's a gale, less wind than forecast, or more heating
  than the forecast called for. They say that a boiler is "still building up steam" just when she
  makes more than in the hour before, and less than her most. It's never said of the diesel.
- A place that has caught up regains a point of patience in the hours 11 and 23, if it's lit then.
- Running out of patience ends the game in that hour. Debt at the last midnight is still a loss.
  Exactly 0 crowns isn't debt. If both run out in the same hour, the verdict names the patience.
- The game exits with 0 whether it's won, lost or given up, and at the end of its input. It exits
  with 2 for a bad option or input that can't be read, and with 101 or 141 if output is lost.
