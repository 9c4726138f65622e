// The clinic, the harbor, the market, the terraces and the farms.
const demands: [Size; place_count] = [100, 400, 50, 800, 200]

fn dark_places(order: CutOrder, limit: Size) -> List<Place> {
  cuts = order.cut(demands, limit)
  order.places.filter(place => cuts.is_dark[Int(place)])
}

test "cutting stops as soon as the rest fits, even exactly" {
  order = CutOrder.standard()
  expect dark_places(order, 1550) == []
  expect dark_places(order, each(1549, 1500)) == [:market]
  expect dark_places(order, 1499) == [:market, :farms]
  expect dark_places(order, 100) == [:market, :farms, :harbor, :terraces]
  expect order.cut(demands, each(0, 99)) == Cuts { is_dark: [true; place_count], load: 0 }
}

test "a small place isn't relit ahead of a large one that comes later" {
  expect dark_places(CutOrder.standard(), 899) == [:market, :farms, :harbor, :terraces]
}

test "the player's order decides who goes dark" {
  order = CutOrder.standard().with_first(:terraces)
  expect order.places == [:terraces, :market, :farms, :harbor, :clinic]
  expect dark_places(order, 899) == [:terraces]
}

test "moving a place to the front keeps the others in order" (moves: List<Place>) {
  var order = CutOrder.standard()
  for place in moves {
    others = order.places.filter(other => other != place)
    order = order.with_first(place)
    expect order.places[0] == place and order.places[1..] == others
  }
}
