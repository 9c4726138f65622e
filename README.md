# Keeping the Island Lit

A terminal game. Run an island's power station for 14 winter days, with slow boilers, fickle wind
and neighborhoods that come back hungrier after every blackout. You lose if you're in debt at
midnight, or if any neighborhood runs out of patience.

    stet build
    tmp/main              # a new winter
    tmp/main --seed 1     # the same weather and luck each time

Each morning shows the station, the town and an imperfect forecast. Change the plan, and run the day:

    fire bertha 2-22      light her at 02:00, so that she's warm by 05:00
    charge 0-5            work the boilers harder at night, to fill the battery
    repair diesel 10      send the crew at 10:00
    cut farms market      if supply falls short, cut these first
    plan                  preview the day by the forecast
    go                    run it, and read the hourly log

`help` lists the commands, and `rules` has the prices and the key to the log.

| Machine | Warm-up | Output | Change in an hour | |
|-|-|-|-|-|
| Agnes | 5 h | 450 to 1,200 kW | 200 kW | The cheapest, and already hot when you arrive |
| Bertha | 3 h | 250 to 750 kW | 250 kW | Needed on still, cold days |
| Diesel | 1 h | 100 to 600 kW | any | Burns more money than it earns |

## What's proved
These hold for every hour that's run, whatever the plan, the weather and the failures:
- The energy from the wind, the generators and the battery equals what the lit neighborhoods use,
  plus what's stored and lost. The battery's charge changes by just what's stored and drawn.
- A generator makes nothing until it's warm, and it only warms by burning fuel, an hour at a time.
  While it runs, it stays within its least and most output and its hourly change.
- Nobody is cut unless everyone earlier in the order is cut too. The last place that was cut
  couldn't have been served along with the rest, by all that the wind, the battery and the running
  machines could give.
- Each dark hour puts a neighborhood an hour behind, and it asks for more than usual while it's
  behind.

Your cash always equals what you began with, plus the sales and less the costs recorded for each
hour. Only `go` changes the island or the log, and `plan`, `status` and `log` change nothing at all.

## What's only tested
The weather and the wind's power, breakdowns and trips, repairs, patience, how much hungrier each
blackout leaves a place, how each hour is priced, the endings, reading commands into a plan, all
that's printed, that a seed repeats, and that the game doesn't crash. Generated seasons are audited
hour by hour from their logs. Scripted keepers show that care usually wins, and that doing nothing or
firing everything loses.
