# Notes

## Open questions about the spec
- **May the player act during a day?** The spec has one plan a day. Here the day runs by itself, but
  stops after a breakdown, so that one unlucky hour doesn't decide the season.
- **Is a small neighborhood relit when a later, larger cut makes room for it?** No. The spec says
  that cuts follow the player's order, so nobody is lit while someone later in the order is dark.
- **How does a game end?** The spec doesn't say. Here a season is 14 days, and it's lost early when
  the money or a neighborhood's patience runs out.
- **Should `risk/day` count the wear that the day adds?** It doesn't: it's the chance over 24 hours
  at the present wear, so it reads low. Agnes opens at 5%, and breaks on about 7% of first days.

## Rules that must always hold
1. In every hour, the energy supplied equals the energy used, stored or lost.
2. No generator runs before it has warmed up, or beyond its limits.
3. When supply falls short, neighborhoods are cut in my order.
4. Cutting stops once the rest can be served: nobody sits in the dark while the station could have
   carried them and everyone after them.
5. A neighborhood comes back from a blackout hungrier than it would have been.
6. My money changes only by the sales and costs that the log shows.
7. The same seed and the same orders give the same season, and looking at the plan changes nothing.

## Other rules
- A day that stops for a breakdown goes on from the next hour, under whatever the plan says by then.
- A tripped machine relights by itself, and the trip wears it. A broken one waits for the crew. Both
  lose their warmth.
- Only a breakdown or a trip jolts the other machines. A gale, or putting a machine out, doesn't.
- The battery cushions a breakdown by what it could give in that hour, so an empty one doesn't.
- A machine that's put out, breaks or trips drops to nothing at once, whatever its hourly change.
  One that has just warmed up can go straight to its least output.
- The crew does one job at a time, earliest booking first. A booking that's still waiting at
  midnight is due at 00:00, and keeps its place in the queue. Bookings for the same hour go Agnes,
  Bertha, then the diesel. An hour that has passed can't be booked. Booking a machine again replaces
  its booking, and its place in the queue.
- Parts are paid for when a repair begins, even on credit, and a repair that has begun can't be
  canceled. Mending a breakdown takes twice the hours of an overhaul, and five times the parts.
- The turbines stop in a gale. Wind that nobody can use counts as supplied and lost.
- The outlook lists today's cuts earliest first, so '0-2 22-24' is never written as '22-2'.
- An outage's causes name the weather when there's a gale, less wind than forecast, or more heating
  than the forecast called for.
- A place that has caught up regains a point of patience in the hours 11 and 23, if it's lit then.
- Running out of patience ends the game in that hour. Debt at the last midnight is still a loss.
  Exactly 0 crowns isn't debt. If both run out in the same hour, the verdict names the patience.
- The game exits with 0 whether it's won, lost or given up, and at the end of its input. It exits
  with 2 for a bad option or input that can't be read, and with 101 or 141 if output is lost.
