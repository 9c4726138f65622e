# Keeping the Island Lit

A terminal game. Run an island's power station for 14 winter days, with slow boilers, fickle wind
and neighborhoods that come back hungrier after every blackout. You lose if you're in debt at
midnight, or if any neighborhood runs out of patience.

    stet build
    tmp/main              # a new winter
    tmp/main --seed 1     # the same weather and luck each time

Each morning shows the station, the town and an imperfect forecast. Change the plan, and run the day:

    fire bertha 2-22      light her at 02:00, so that she's warm by 05:00
    charge 0-5            work the boilers harder at night, to fill the battery
    throttle 200          keep the diesel to 200 kW, and lean on the battery for the rest
    repair diesel 10      send the crew at 10:00
    cut farms market      if supply falls short, cut these first
    plan                  preview the day by the forecast
    go                    run it, and read the hourly log

The diesel only goes over its throttle when the battery can't make up the rest. But a throttle runs
the battery down, which can cause cuts in later hours. `throttle off` lifts the throttle.

While anyone is cut, the boilers make all they can, to end the cut sooner. The battery takes the
surplus, and what it can't take is lost.

Repairs and warm-ups run past midnight, so the outlook after each order covers tomorrow too. Put
`tomorrow` before an order to plan for it. Tomorrow follows today in all that you leave alone.

    tomorrow fire bertha all    from midnight, and then from day to day
    tomorrow repair agnes 2     send the crew at 02:00 tomorrow
    tomorrow plan               preview tomorrow, from where today's preview ends
    tomorrow off                drop all of tomorrow's orders and bookings

`help` lists the commands, and `rules` has the prices and the key to the log.

| Machine | Warm-up | Output | Change in an hour | |
|-|-|-|-|-|
| Agnes | 5 h | 450 to 1,200 kW | 200 kW | The cheapest, and already hot when you arrive |
| Bertha | 3 h | 250 to 750 kW | 250 kW | Needed on still, cold days |
| Diesel | 1 h | 100 to 600 kW | any | Burns more money than it earns |

## What's proved
A season's log has every hour in turn, under that hour's real weather, and each hour starts from the
island that the last one left. These hold for all of them, whatever the plan and the failures:
- The energy from the wind, the generators and the battery equals what the lit neighborhoods use,
  plus what's stored and lost. The battery's charge changes by just what's stored and drawn.
- A generator makes nothing until it's warm, and it only warms by burning fuel, an hour at a time.
  While it runs, it stays within its least and most output and its hourly change. Once warm, it can
  go straight to its least output, and it can always stop at once.
- Nobody is cut unless everyone earlier in the order is cut too. The last place that was cut
  couldn't have been served along with the rest, by all that the wind, the battery and the running
  machines could give.
- While anyone is cut, each running boiler makes all she can, within her hourly change and her most.
  The diesel works no harder for it.
- A machine that you fire warms up on time and then runs, unless it's broken, trips or is under
  repair itself.
- A running machine trips just when the jolt is more than it can take. The jolt is the power that
  the others lost, less what the battery can give. Every trip goes back to a breakdown in that hour.
- The battery keeps to its rate, and takes what it can of any surplus. It's only drawn on when each
  running machine is giving its all, or has reached its throttle.
- The machines work harder to fill the battery in your charging hours. Apart from the boilers in an
  hour of cuts, they do so in no other hour, and make no more than they must while power is lost.
- The diesel only goes over its throttle while the battery gives all it can, and by no more than the
  lit neighborhoods need. Below the throttle, it makes what it would with none.
- In any one hour, from the same island, the diesel burns no more oil with a throttle than without
  one. The boilers, the cuts and `spare` are the same either way. Later hours may have more cuts, or
  burn more oil, to refill the battery or to feed a hungry place.
- Bertha makes no more than she must unless Agnes is giving her all or isn't running, and nor does
  the diesel unless that's so of them both.
- Running wears a machine, and standing cold doesn't. Only a finished repair takes the wear away.
- The crew finishes one job before it starts another, and a job's parts are paid for once.
- A neighborhood needs a lit hour to catch up for each dark one. Until then it asks for more than
  usual, and each blackout makes it hungrier. A dark hour costs it patience, and a lit one never
  does.

And of the game as a whole:
- `fire`, `charge`, `throttle`, `repair` and `cut` each make their own change to the plan, and no
  other. The places that a `cut` doesn't name stay in the order that they had. `repair` is refused
  for an hour that has passed, or a machine that's under repair.
- Every hour that `go` plays follows the plan's firing hours, charging hours, throttle and order of
  cuts.
- A free crew takes the earliest booking that's due. No booking is lost, or carried out twice.
- Your cash equals what you began with, plus the sales and less the costs recorded for each hour.
  Those are the prices of the power used, the fuel burned, the parts and the wages.
- The game is lost just when a neighborhood has no patience left, or you're in debt at a midnight,
  even the last. It's won just when 14 days pass without that.
- `go` stops after the first hour that ends the day, breaks a machine or ends the game, and no
  sooner. No game is played on after its end, and no command but `quit` closes it sooner.
- Only `go` changes the island or the log. `plan`, `tomorrow plan`, `status`, `log` and a line that
  isn't understood change nothing at all.

And of planning tomorrow:
- An order for tomorrow makes its own change to tomorrow's plan, and no other. It's refused on
  day 14, and so is a booking for a machine that's under repair or waiting for the crew today.
- No `tomorrow` command changes the station's orders for any hour of today, or the weather, the dice
  or the cash.
- An order for tomorrow is kept through today's orders and breakdowns, until you replace or drop it.
  At midnight it takes the place of its own part of the plan, and the other parts stay as they were.
- A machine has only one booking, so a `repair` for today replaces or cancels its booking for
  tomorrow.
- The crew isn't sent before a booking's day and hour, and today's leftovers go ahead of tomorrow's
  bookings.
- The previews are worked out from the forecast, and never from the real weather or the dice. Making
  the forecast is only tested. So is whether the previews come true when it's right and nothing
  breaks.

### Where the proofs stop
- They begin at a command that has been read, and end at the log's entries, before printing.
- They say nothing about a call that crashes.
- They take the game's numbers as given: the ratings of the machines and the battery, the repair
  times, the prices and the opening island. They do the same with the formulas for the wind's power,
  a place's demand and hunger, the odds of a breakdown and the jolt that a machine can take.
- When `repair` or `tomorrow repair` is refused because the machine is under repair, they take the
  game's word for that. Telling whether it really is under repair is only tested.
- A machine is proved to break down only on a bad roll while it runs. The dice are only tested.

## What's only tested
Reading commands, all that's printed, that the previews are right, the numbers and formulas above,
and the weather. So are the amounts of coal, wear, patience and extra hunger, the order of bookings
for the same hour, that a seed repeats, and that the game doesn't crash. Generated seasons are
audited hour by hour from their logs, and against a diary of the orders given for each day. One
season's energy and cash are audited from what the built game prints. Two seasons' hours, up to any
first cut, are compared with those from before there was a throttle. Scripted keepers show that care
usually wins, and that doing nothing or firing everything loses.

Generated seasons also check that the log says a boiler is building up steam just when her output
rose and is below her most, and that the forecast table shows every gale forecast for its days.

## What's checked as it runs
Where the compiler can't prove that a number stays in its range, as the battery's charge has to, or
that an order of cuts has each place once, the game checks, and would stop if it didn't.
