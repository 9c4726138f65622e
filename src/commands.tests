// A timetable with just these hours.
pub fn during(hours: [Int]) -> Timetable {
  var timetable = no_hours
  for hour in hours { timetable[hour] = true }
  timetable
}

test "a span stops before its second hour, and may cross midnight" {
  expect parse("fire agnes 6-9") == :today(:fire(:agnes, during([6, 7, 8])))
  expect parse("charge 22-2") == :today(:charge(during([22, 23, 0, 1])))
  expect parse(each("charge 22-24", "charge 22-0")) == :today(:charge(during([22, 23])))
  expect parse("charge 1-3, 2-4 10-11") == :today(:charge(during([1, 2, 3, 10])))
  expect parse(each("charge all", "charge 0-24")) == :today(:charge(all_day))
}

test "names can be short, and in either case" {
  expect parse("  FIRE b off ") == :today(:fire(:bertha, no_hours))
  expect parse("cut Terr h") == :today(:cut([:terraces, :harbor]))
  expect parse("repair d") == :today(:repair(:diesel, none))
  expect parse("repair d 23") == :today(:repair(:diesel, 23))
  expect parse("repair d off") == :today(:cancel_repair(:diesel))
}

test "a throttle is a number from 100 to 600, or off" {
  output = each(100, 101, 599, 600)
  expect parse("throttle {output}") == :today(:throttle(:at(output)))
  expect parse("throttle 0200") == :today(:throttle(:at(200)))
  expect parse(" Throttle OFF ") == :today(:throttle(:off))
  expect parse("tomorrow throttle {output}") == :tomorrow(:throttle(:at(output)))
  expect parse("tomorrow throttle off") == :tomorrow(:throttle(:off))
}

test "anything else after 'throttle' is refused" {
  day = each("", "tomorrow ")
  for rest in ["", "99", "601", "0", "200 300", "diesel 200", "150.5", "all", "+200", "-200"] {
    expect parse("{day}throttle {rest}") fails :bad_throttle
  }

  for rest in ["200kw", "200 kw", "off 200", "2_00", "1,200", "2e2", "18446744073709551816"] {
    expect parse("{day}throttle {rest}") fails :bad_throttle
  }
}

test "any order can be given for tomorrow" {
  line = each("fire b 0-9", "charge off", "cut f m", "repair a", "repair a 2", "repair a off")
  :today(order) = parse(line) else panic("it isn't an order")
  expect parse("Tomorrow {line}") == :tomorrow(order)
}

test "a mistake in an order for tomorrow gets its usual message" {
  expect parse(
    each("tomorrow fire", "tomorrow repair", "tomorrow fire wind all")
  ) fails :unknown_unit
  expect parse(each("tomorrow charge", "tomorrow fire bertha 25-3")) fails :bad_hours
  expect parse(each("tomorrow cut", "tomorrow cut moon")) fails :unknown_place
  expect parse("tomorrow cut farms f") fails :repeated_place
  expect parse("tomorrow repair agnes 24") fails :bad_repair
}

test "nothing else can be done tomorrow" {
  rest = each("", "go", "status", "log one", "quit", "tomorrow plan", "plan 2", "off now")
  expect parse("tomorrow {rest}") fails :unknown_command
}

test "each mistake is named" {
  hours = each("", "6", "6-", "-6", "6-6", "24-3", "3-25", "all 1-2", "1-99999999999999999999999")
  expect parse("charge {hours}") fails :bad_hours
  expect parse(each("fire", "repair", "fire wind all")) fails :unknown_unit
  expect parse(each("cut", "cut moon")) fails :unknown_place
  expect parse("cut farms f") fails :repeated_place
  expect parse(each("repair a 24", "repair a 1 2")) fails :bad_repair
  expect parse("log one") fails :bad_day
  expect parse(each("dance", "go on")) fails :unknown_command
}

test parse {
  "go"            => :go
  "plan"          => :plan
  "tomorrow plan" => :tomorrow_plan
  "tomorrow off"  => :tomorrow_off
  "status"        => :status
  "log"           => :log(none)
  "log 3"         => :log(3)
  "rules"         => :rules
  "help"          => :help
  "?"             => :help
  "quit"          => :quit
}
