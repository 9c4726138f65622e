// The neighborhoods: what they ask for, how they catch up after a blackout, and their patience.

pub type Hour = Int where 0 <= it < 24
pub type Celsius = Int where -40 <= it <= 40
pub type Patience = Int where 0 <= it <= 100

// A place is busy from the hour `opens` until `closes`. `quiet` and `busy` are its loads in kW, and
// `heating` is the kW that it adds for each degree of cold. `rebound` is the percentage that it
// adds while it catches up, and `anger` is the patience that a quiet hour in the dark costs it.
pub table Place | title: Str | opens: Size | closes: Size | quiet: Size | busy: Size | heating: Size
    | rebound: Size | anger: Size {
  clinic   | "Clinic"   | 8  | 18 | 70  | 110 | 3  | 15 | 8
  harbor   | "Harbor"   | 5  | 14 | 240 | 460 | 0  | 55 | 3
  market   | "Market"   | 9  | 19 | 60  | 340 | 6  | 20 | 2
  terraces | "Terraces" | 16 | 22 | 150 | 680 | 28 | 45 | 4
  farms    | "Farms"    | 5  | 9  | 100 | 280 | 8  | 35 | 3
}

pub const place_count = 5

const heating_below = 14        // Degrees Celsius.
const rebound_per_blackout = 5  // People buy another heater, and turn the freezer down.
const hours_to_forgive = 12

pub fn Place.is_busy(self, hour: Hour) -> Bool { @opens <= hour < @closes }

// The kW that a place asks for when it has nothing to catch up on.
pub fn Place.usual_demand(self, hour: Hour, temperature: Celsius) -> Size {
  claim result > 0

  base = if @is_busy(hour) { @busy } else { @quiet }
  base + @heating * max(heating_below - temperature, 0)
}

pub type Neighborhood {
  pub readonly place: Place,
  pub readonly patience: Patience = 60,
  pub readonly is_dark: Bool = false,
  pub readonly hours_behind: Size = 0,  // Dark hours that its freezers and heaters have to make up.
  pub readonly blackouts: Size = 0,
}

pub fn Neighborhood.new(place: Place) -> Neighborhood { Neighborhood { place } }

// The percentage that's added to its demand while it catches up.
pub fn Neighborhood.hunger(self) -> Int { @place.rebound + rebound_per_blackout * @blackouts }

// A place asks for more than usual while it's behind, by its hunger to the next whole kW, and
// otherwise for just the usual.
pub spec fn is_due_demand(
  before: Neighborhood,
  hour: Hour,
  temperature: Celsius,
  demand: Int,
) -> Bool {
  usual = before.place.usual_demand(hour, temperature)
  if before.hours_behind == 0 { return demand == usual }
  demand > usual and 0 <= 100 * (demand - usual) - usual * before.hunger() < 100
}

// Whatever the hour and the cold, a place that's catching up asks for more after each blackout.
pub proof fn is_hungrier_after_each_blackout(
  earlier: Neighborhood,
  later: Neighborhood,
  hour: Hour,
  temperature: Celsius,
  earlier_demand: Int,
  later_demand: Int,
) {
  require later.place == earlier.place
  require later.blackouts > earlier.blackouts and later.hours_behind > 0
  require is_due_demand(earlier, hour, temperature, earlier_demand)
  require is_due_demand(later, hour, temperature, later_demand)
  claim later_demand > earlier_demand
}

pub fn Neighborhood.demand(self, hour: Hour, temperature: Celsius) -> Size {
  claim is_due_demand(self, hour, temperature, result)

  usual = @place.usual_demand(hour, temperature)
  if @hours_behind == 0 { usual } else { usual + (usual * @hunger()).ceil_div(100) }
}

// A dark hour is owed to the freezers and heaters, and costs patience. A lit hour makes up for one,
// and costs none. A run of dark hours counts as one blackout.
pub spec fn is_hour_spent(before: Neighborhood, is_dark: Bool, after: Neighborhood) -> Bool {
  if after.place != before.place or after.is_dark != is_dark { return false }
  if is_dark {
    after.hours_behind == before.hours_behind + 1
      and (after.patience < before.patience or after.patience == 0)
      and after.blackouts == before.blackouts + (if before.is_dark { 0 } else { 1 })
  } else {
    after.hours_behind == max(before.hours_behind - 1, 0)
      and after.patience >= before.patience
      and after.blackouts == before.blackouts
  }
}

pub fn Neighborhood.spend_dark_hour(edit self, hour: Hour) {
  claim @hours_behind == old @hours_behind + 1
  claim if not old @is_dark { @hunger() > (old self).hunger() }

  if not @is_dark { @blackouts += 1 }
  @is_dark = true
  @hours_behind += 1
  anger = if @place.is_busy(hour) { 2 * @place.anger } else { @place.anger }
  @patience = max(@patience - anger, 0)
}

pub fn Neighborhood.spend_lit_hour(edit self, hour: Hour) {
  claim @patience >= old @patience

  @is_dark = false
  if @hours_behind > 0 {
    @hours_behind -= 1
  } else if (hour + 1) % hours_to_forgive == 0 {
    @patience = min(@patience + 1, 100)
  }
}
