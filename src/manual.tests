test "the rules give each machine's ratings, each place's needs and the prices" {
  expect rules() == """
    Machine  warm-up  kW        ramp      fuel when lit  per 100 kWh
    Agnes    5 h      450-1200  200 kW/h  160 kg coal/h  45 kg more
    Bertha   3 h      250-750   250 kW/h  130 kg coal/h  60 kg more
    Diesel   1 h      100-600   600 kW/h  20 L oil/h     28 L more

    The wind is used first, then Agnes, Bertha and the diesel, and the battery last.
    A throttle holds the diesel back, even when charging, and the battery makes up
    the rest. If the battery can't, the diesel goes over rather than cut anyone.
    But a throttle runs the battery down, which can cause cuts in later hours.
    While anyone is cut, the boilers make all they can, to end the cut sooner.
    A machine that goes out warms up from the start. Starting and running wear it,
    and worn machines break down. An overhaul is far cheaper than a breakdown.
    Whatever part of a breakdown the battery can't cushion may trip the others.
    The battery moves up to 600 kW, takes any surplus, and loses a tenth charging.

    Place     kW quiet/busy  kW/degree of cold  patience/dark hour
    Clinic    70/110         3                  8, or 16 when busy
    Harbor    240/460        0                  3, or 6 when busy
    Market    60/340         6                  2, or 4 when busy
    Terraces  150/680        28                 4, or 8 when busy
    Farms     100/280        8                  3, or 6 when busy

    A place spends an hour catching up for each hour that it was dark, and it's
    hungrier after each blackout. Once it has caught up, it regains 2 patience a day.

    In crowns, power sells at 2/kWh, coal costs 2/kg, oil costs 8/L, and
    wages are 1,100 an hour.

    In the log, 'need' is the town's demand in kW, and 'spare' is how much more you
    could have served. 'batt' is kWh into or out of the battery, and 'level' is its
    charge. 'lost' is wasted energy, and 'mood' is the lowest patience in town.
    In the forecast, 'gale' means a gale in that hour or either of the next two.
    """
}

test "the help explains planning tomorrow, and fits a terminal" {
  expect help.contains(each("tomorrow ORDER", "tomorrow plan", "tomorrow off", "at midnight"))
  expect help.lines().all(line => line.char_count() <= 80)
}

test "the help lists the throttle" { expect help.contains("throttle KW") }
