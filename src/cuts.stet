// The player's order for emergency cuts, and who goes dark when supply falls short.
import ./town { Place, place_count }

// Every place once, beginning with the first to be cut.
pub data CutOrder { places: [Place; place_count] }
  where every a in 0..place_count {
    every b in 0..a { places[a] != places[b] }
  }

pub fn CutOrder.standard() -> CutOrder {
  CutOrder { places: [:market, :farms, :harbor, :terraces, :clinic] }
}

// Moves a place to the front. The others stay in order.
pub fn CutOrder.with_first(self, place: Place) -> CutOrder {
  claim result.places[0] == place
  claim every rank in 1..place_count {
    has_moved = any at in rank..place_count { @places[at] == place }
    result.places[rank] == @places[if has_moved { rank - 1 } else { rank }]
  }

  var places = @places
  for at in reverse 1..place_count {
    if places[at] == place { places.swap(at - 1, at) }
  }

  CutOrder { places }
}

spec fn has_repeat(places: [Place]) -> Bool {
  any a in 0..places.size {
    any b in 0..a { places[a] == places[b] }
  }
}

// The order begins with these places, as long as none is named twice.
pub spec fn CutOrder.is_led_by(self, places: [Place]) -> Bool {
  has_repeat(places) or every rank, place in places { @places.get(rank) == place }
}

spec fn CutOrder.cuts_before(self, first: Place, second: Place) -> Bool {
  any a in 0..place_count {
    any b in 0..a { @places[b] == first and @places[a] == second }
  }
}

// The places that aren't `named` are in the same order as they were `before`.
pub spec fn CutOrder.keeps_the_rest(self, before: CutOrder, named: [Place]) -> Bool {
  every first: Place, second: Place {
    named.has(first)
      or named.has(second)
      or @cuts_before(first, second) == before.cuts_before(first, second)
  }
}

pub fn CutOrder.led_by(self, places: [Place]) -> CutOrder {
  claim result.is_led_by(places) and result.keeps_the_rest(self, places)

  var order = copy self
  for at, place in reverse places {
    invariant has_repeat(places)
      or every rank in 0..places.size - at { order.places.get(rank) == places[at + rank] }
    invariant order.keeps_the_rest(self, places)

    order = order.with_first(place)
  }

  order
}

// The total demand of the places that are lit. Both arrays are indexed by Place.
pub spec fn lit_load(demands: [Size; place_count], is_dark: [Bool; place_count]) -> Int {
  range_list(0, place_count).sum(at => if is_dark[at] { 0 } else { demands[at] })
}

// Nobody is dark unless everyone before them in the order is dark too.
pub spec fn follows_order(order: CutOrder, is_dark: [Bool; place_count]) -> Bool {
  every rank in 1..place_count {
    if is_dark[Int(order.places[rank])] { is_dark[Int(order.places[rank - 1])] }
  }
}

// The last place that was cut couldn't have been served along with those that are lit.
pub spec fn stops_in_time(
  order: CutOrder,
  demands: [Size; place_count],
  is_dark: [Bool; place_count],
  limit: Int,
) -> Bool {
  every rank in 0..place_count {
    at = Int(order.places[rank])
    is_last = rank == place_count - 1 or not is_dark[Int(order.places[rank + 1])]
    if is_dark[at] and is_last { lit_load(demands, is_dark) + demands[at] > limit }
  }
}

pub data Cuts { is_dark: [Bool; place_count], load: Size }

// Cuts places in order until the load that's left is within `limit`.
pub fn CutOrder.cut(self, demands: [Size; place_count], limit: Size) -> Cuts {
  claim result.load == lit_load(demands, result.is_dark) and result.load <= limit
  claim follows_order(self, result.is_dark)
  claim stops_in_time(self, demands, result.is_dark, limit)
  claim if demands.sum() <= limit {
    every is_dark in result.is_dark { not is_dark }
  }

  var is_dark = [false; place_count], load = demands.sum()
  for rank, place in @places {
    invariant load == lit_load(demands, is_dark)
    invariant every other in 0..place_count { is_dark[Int(@places[other])] == (other < rank) }
    invariant rank == 0 or load + demands[Int(@places[rank - 1])] > limit

    if load <= limit { break }
    is_dark[Int(place)] = true
    load -= demands[Int(place)]
  }

  Cuts { is_dark, load }
}
