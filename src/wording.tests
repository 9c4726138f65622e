import ./commands { during, parse }

test "hours that run past midnight are one span" {
  expect timetable_text(during([0, 1, 5, 23])) == "5-6 23-2"
}

test "any timetable reads back as it's shown" (timetable: Timetable) {
  expect parse("charge {timetable_text(timetable)}") == :today(:charge(timetable))
}

test booking_text {
  :left_over(23, 1) => "23 yesterday"
  :today(0)         => "0"
  :today(23)        => "23"
  :tomorrow(0)      => "0 tomorrow"
  :tomorrow(23)     => "23 tomorrow"
}
