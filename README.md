# Keeping the Island Lit

This is a terminal game in which you run an island's power station for 14 winter days, until the
supply ship comes. The boilers are slow, the wind is fickle, and a neighborhood comes back hungrier
after every blackout. You lose if you're in debt at midnight, or if any neighborhood runs out of
patience.

## Playing a day
Build the game with Stet, and start it. A seed gives the same weather and luck each time, and you
get a new winter if you leave it out.

    stet build
    tmp/main --seed 1

Each morning shows the station, the town and an imperfect forecast. With this seed, it warns of cuts
from 10:00, since only one boiler is lit. Type these two lines to fire the other, Bertha, from 02:00
until 22:00, and then to run the day:

    fire bertha 2-22
    go

The game says what your order would do, and then prints a row for each hour. Bertha takes three
hours to warm up.

    Firing hours for Bertha: 2-22.
    If the forecast holds: no cuts, 467 kW to spare at 00:00; -516 crowns.
    Tomorrow: no cuts, 315 kW to spare at 23:00; -178 crowns.

    --- The log of day 1 ---
    hr  °C  need used spare wind  Agnes Bertha Diesel batt level lost coal oil mood
    00   6   980  980   631  361    619      -      -    -  1200    -  439   -   60
    01   6   980  980   616  177    803      -      -    -  1200    -  522   -   60
    02   6   980  980   809  186    794 warmup      -    -  1200    -  648   -   60
    03   6   980  980   758  144    836 warmup      -    -  1200    -  667   -   60
    04   5  1025 1025   739  128    897 warmup      -    -  1200    -  694   -   60
    05   5  1425 1425   597   75   1097    250      -   -3  1197    -  934   -   60

A day runs until midnight, or until a machine breaks down, and your plan stands from day to day.
You can also type these:

| Command | What it does |
|-|-|
| `charge 0-5` | Works the machines harder in those hours, to fill the battery. |
| `throttle 200` | Keeps the diesel to 200 kW, unless the battery can't make up the rest. |
| `repair diesel 10` | Sends the crew at 10:00. |
| `cut farms market` | Has these places cut first when supply falls short. |
| `plan` | Previews the rest of today by the forecast. |
| `tomorrow fire bertha all` | Gives an order that takes effect at midnight. Any order can follow `tomorrow`. |
| `tomorrow plan` | Previews tomorrow, from where today's preview ends. |
| `tomorrow off` | Drops all of tomorrow's orders and bookings. |
| `help` | Lists all the commands. |
| `rules` | Shows the prices and the key to the log. |

A throttle runs the battery down, which can cause cuts in later hours. `throttle off` lifts it.

| Machine | Warm-up | Output | Change in an hour | |
|-|-|-|-|-|
| Agnes | 5 h | 450 to 1,200 kW | 200 kW | This boiler is the cheapest, and is hot when you arrive. |
| Bertha | 3 h | 250 to 750 kW | 250 kW | This boiler is needed on still, cold days. |
| Diesel | 1 h | 100 to 600 kW | any | It burns more money than it earns. |

## What's proved
`stet prove` checks the proofs. The three rules in SPEC.md hold in every hour of a season's log,
whatever the plan, the weather and the breakdowns:

1. **Energy supplied equals energy used, stored or lost.** The battery's charge changes by just
   what's stored and drawn.
2. **No generator runs before warming up, or beyond its limits.** Those are its least and most
   output and its hourly change, though it can start at its least and stop at once.
3. **Neighborhoods are cut in your order, and cutting stops once the rest can be served** by all
   that the wind, the battery and the running machines could give.

These are proved too:
- **The machines.** One that you fire warms up on time and runs, unless it's broken, trips or is
  under repair. A running one trips just when the others' failures take away more power than it and
  the battery can absorb. Running wears it, and only a finished repair takes the wear away.
- **The load.** The cheaper machines are loaded first. The battery is only drawn on when each
  running machine is giving its all, or has reached its throttle. While anyone is cut, each running
  boiler makes all she can. Apart from that, the machines only work to fill the battery in your
  charging hours.
- **The throttle.** The diesel only goes over it by what the battery can't give. In any one hour,
  from the same island, a throttle burns no more oil, and changes neither the boilers nor the cuts.
  Later hours may have more cuts, or burn more oil.
- **The town.** After a blackout, a place asks for more than usual until it has had a lit hour for
  each dark one, and for more still after each new blackout. Only dark hours cost it patience.
- **Your orders.** Each changes its own part of the plan, and every hour follows the plan. An order
  for tomorrow changes nothing before midnight, and is kept unless you replace or drop it.
- **The crew.** It does one job at a time, earliest booking first, and never early. No booking is
  lost, done twice or paid for twice.
- **The money and the ending.** Your cash changes only by each hour's sales and costs. You lose just
  when a place has no patience left or you're in debt at a midnight, even the last, and you win just
  when 14 days pass without that.
- **Looking.** Only `go` moves the game on, and looking or mistyping changes nothing. The previews
  are worked out from the forecast, and never from the real weather or the dice.

### Where the proofs stop
- They begin at a command that has been read, and end at the log's entries, before printing.
- They say nothing about a call that crashes. Where the compiler can't prove that a number stays in
  its range, as the battery's charge has to, or that an order of cuts has each place once, the game
  checks as it runs, and would stop if it didn't.
- They take the game's numbers as given: the ratings of the machines and the battery, the repair
  times, the prices and the opening island. They do the same with the formulas for the wind's power,
  a place's demand and its extra after a blackout, the odds of a breakdown, and the sudden loss of
  power that a machine can take without tripping.
- When `repair` or `tomorrow repair` is refused because the machine is under repair, they take the
  game's word for that. Telling whether it really is under repair is only tested.
- A machine is proved to break down only on a bad roll while it runs. The dice are only tested.

## What's only tested
`stet test --scripts` runs the tests. These things are tested, and not proved:
- Commands are read correctly, and all that's printed is right. That includes when the log says that
  a boiler is building up steam, and that the forecast table shows every gale that's forecast.
- The weather and its forecast are made properly. The previews are right, and come true when the
  forecast does and nothing breaks.
- The numbers and formulas above are right, and so are the amounts of coal, wear, patience and extra
  demand, and the order of bookings for the same hour.
- A seed repeats, and the game doesn't crash.
- Careful play usually wins, and doing nothing or firing everything loses.

The tests also audit generated seasons hour by hour, from their logs and against a diary of the
orders given. They audit one season's energy and cash from what the built game prints, and pin the
printed hours of that season and the start of another.
