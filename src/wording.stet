// How the player's orders are put into words, in the replies to them and in the status.
import ./crew { Overhaul }
import ./machines { Unit }
import ./plan { Booking, StandingOrder, Timetable, all_day, no_hours }
import ./town { Hour }

// As in "05:00".
pub fn clock(hour: Hour) -> Text { "{hour.zero_pad(2)}:00" }

// Writes hours in the way that they're typed.
pub fn timetable_text(timetable: Timetable) -> Text {
  if timetable == all_day { return "all" }
  if timetable == no_hours { return "off" }

  var spans = List<Text>()
  for from in 0..24 {
    if not timetable[from] or timetable[(from + 23) % 24] { continue }
    var last = from
    while timetable[(last + 1) % 24] { last = (last + 1) % 24 }
    spans.push("{from}-{last + 1}")
  }

  spans.join(" ")
}

// Confirms an order for today.
pub fn from_now(order: StandingOrder) -> Text {
  match order {
    :fire(unit, timetable) => "Firing hours for {unit.title}: {timetable_text(timetable)}."
    :charge(timetable) => "Charging hours: {timetable_text(timetable)}."
    :cut(cut_order) => "Cut order: {cut_order.places.map(place => place.title).join(", ")}."
    :throttle(:at(output)) => "Diesel throttle: {output} kW."
    :throttle(:off) => "Diesel throttle: off."
  }
}

// Confirms or lists an order for tomorrow, in the way that it's typed.
pub fn from_midnight(order: StandingOrder) -> Text {
  typed = match order {
    :fire(unit, timetable) => "fire {unit.name} {timetable_text(timetable)}"
    :charge(timetable) => "charge {timetable_text(timetable)}"
    :cut(cut_order) => "cut {cut_order.places.map(place => place.name).join(" ")}"
    :throttle(:at(output)) => "throttle {output}"
    :throttle(:off) => "throttle off"
  }

  "From midnight: {typed}"
}

pub const tomorrow_dropped = "Tomorrow follows today's plan."

// Confirms a booking that has just been made.
pub fn booked(unit: Unit, booking: Booking, job: Overhaul) -> Text {
  day = if booking is :tomorrow(_) { " tomorrow" } else { "" }
  "{unit.title} is booked from {clock(booking.hour())}{day}: {job.hours} hours, "
    + "and {job.parts.with_commas()} crowns in parts."
}

pub fn not_booked(unit: Unit) -> Text { "No repair is booked for {unit.title}." }

pub fn not_booked_tomorrow(unit: Unit) -> Text { "No repair is booked for {unit.title} tomorrow." }

// A booking's time, as the status shows it.
pub fn booking_text(booking: Booking) -> Text {
  match booking {
    // Nobody waits for more than the other two machines' repairs, which is less than a day.
    :left_over(hour, _) => "{hour} yesterday"
    :today(hour) => "{hour}"
    :tomorrow(hour) => "{hour} tomorrow"
  }
}
