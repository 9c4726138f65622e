// How a blackout ends, as a player meets it: lines are typed, and the replies are read.
import ./player { after, say }

test "Agnes keeps her output through a cut, so the Terraces are back in two hours" {
  var game = after(158, ["fire bertha 13-22", "cut terraces", "go"])
  day = say(edit game, "go")
  expect game.ending() is none
  expect day.contains("""
    11   3  1655 1197  -129   87   1200      -      -  +81   320    9  700   -   58
         CUT (patience left): Terraces 58.
         Why: there's less wind than forecast; Bertha isn't lit; Diesel isn't lit;
           the battery is low.
    12   3  1884 1197   -75  289   1200      -      - +263   583   29  700   -   54
         CUT (patience left): Terraces 54.
         Why: there's less wind than forecast; Bertha isn't lit; Diesel isn't lit;
           the battery is low; freezers and heaters are catching up.
    13   3  1884 1884   272  373   1200 warmup      - -311   272    -  830   -   54
         Back on, and hungry: Terraces (+50% for 2 h).
    """)
  expect day.count("CUT (") == 2
}

test "Bertha builds up steam through a cut, which leaves 8 dark hours in the day" {
  var game = after(25, ["fire bertha 2-22", "go"])
  day = say(edit game, "go")
  expect day.count("CUT (") == 8
  expect day.contains("""
    05  -1  1740 1545  -177    2   1200    250      -  -93    18    -  980   -   54
         CUT (patience left): Market 54.
         Why: there's less wind than forecast; it's colder than forecast; Bertha is
           still building up steam; Diesel isn't lit; the battery is low; freezers
           and heaters are catching up.
    06  -1  1740 1545   -13    9   1200    500      - +148   166   16 1130   -   52
         CUT (patience left): Market 52.
    07  -1  1740 1740   440   64   1200    476      -    -   166    - 1116   -   52
    """)
}

test "in a cut, what the boilers make beyond the battery's room is lost" {
  var game = after(87, ["fire bertha all", "cut terraces"])
  expect say(edit game, "go").contains("""
    16   5  1875  943  -125 gale    650    500      - +187  2239   20  883   -   53
         CUT (patience left): Terraces 53.
         Why: a gale has stopped the turbines; Agnes is still building up steam;
           Bertha is still building up steam; Diesel isn't lit.
    17   5  2341  943  -141 gale    850    750      - +145  2384  512 1123   -   45
         CUT (patience left): Terraces 45.
         Why: a gale has stopped the turbines; Agnes is still building up steam;
           Diesel isn't lit; freezers and heaters are catching up.
    18   5  2301 2301   999  900    901    500      -    -  2384    -  996   -   45
    """)
}

test "a cut doesn't make the diesel work harder" {
  var game = after(122, ["fire diesel all", "cut terraces"])
  expect say(edit game, "go").contains("""
    18   0  2060  988   -13    0   1200      -    100 +281   528   31  700  48   53
         CUT (patience left): Terraces 53.
    """)
}

test "the previews and the outlook have the boilers make all they can in a cut" {
  var game = after(40, [])
  expect say(edit game, "status").ends_with("Tomorrow: CUTS at 16-24; +4,588 crowns.")
  expect say(edit game, "tomorrow plan").contains("""
    23   1  1483 1007  -267    0   1200      -      - +174   190   19  700   -   37
    """)
}
