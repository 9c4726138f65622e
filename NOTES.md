# Notes

## Open questions about the spec
- **May the player act during a day?** The spec has one plan a day. Here the day runs by itself, but
  stops after a breakdown, so that one unlucky hour doesn't decide the season.
- **Is a small neighborhood relit when a later, larger cut makes room for it?** No. The spec says
  that cuts follow the player's order, so nobody is lit while someone later in the order is dark.
- **How does a game end?** The spec doesn't say. Here a season is 14 days, and it's lost early when
  the money or a neighborhood's patience runs out.

## Rules that must always hold
1. In every hour, the energy supplied equals the energy used, stored or lost.
2. No generator runs before it has warmed up, or beyond its limits.
3. When supply falls short, neighborhoods are cut in my order.
4. Cutting stops once the rest can be served: nobody sits in the dark while the station could have
   carried them and everyone after them.
5. A neighborhood comes back from a blackout hungrier than it would have been.
6. My money changes only by the sales and costs that the log shows.
7. The same seed and the same orders give the same season, and looking at the plan changes nothing.
