// The station's generators: how they warm up, what they can make, what they burn and how they wear.

// Prices are in crowns for each kilogram or liter.
pub table Fuel | measure: Str | price: Size {
  coal         | "kg"         | 2
  oil          | "L"          | 8
}

// The generators, in the order that they're loaded, which is cheapest first. `warm_up` is in hours.
// `least`, `most` and `ramp`, the largest change from one hour to the next, are in kW. A lit
// machine burns `idle_burn` each hour, and `burn` more for each 100 kWh that it makes.
pub table Unit | title: Str | fuel: Fuel | warm_up: Size | least: Size | most: Size | ramp: Size
    | idle_burn: Size | burn: Size {
  agnes  | "Agnes"  | :coal | 5 | 450 | 1200 | 200 | 160 | 45
  bertha | "Bertha" | :coal | 3 | 250 | 750  | 250 | 130 | 60
  diesel | "Diesel" | :oil  | 1 | 100 | 600  | 600 | 20  | 28
}

pub const unit_count = 3

pub fn Unit.is_boiler(self) -> Bool { @fuel == :coal }

// In tenths of a percent.
pub const worn_out = 1000
pub type Wear = Int where 0 <= it <= worn_out

const wear_per_hour = 3
const wear_per_start = 15
const wear_per_trip = 40

// The kW that a machine can make in the coming hour. It can't make less than `low`.
pub data Band { low: Size = 0, high: Size = 0 } where low <= high

// A machine is broken from a breakdown until the crew starts on her. Then she's in repair.
pub type Condition = sound | broken | in_repair

pub type Machine {
  pub readonly unit: Unit,
  pub readonly wear: Wear = 0,
  pub readonly condition: Condition = :sound,
  pub readonly is_lit: Bool = false,
  pub readonly warmth: Size = 0,  // Hours that it has been lit without a break, up to its warm-up.
  pub readonly output: Size = 0,  // The kW that it made in the last hour, unless it has gone out.
}
  claim @warmth <= @unit.warm_up and (@is_lit or @warmth == 0)
  claim @condition == :sound or not @is_lit
  claim @output == 0 or (@warmth == @unit.warm_up and @unit.least <= @output <= @unit.most)

pub fn Machine.cold(unit: Unit, wear: Wear = 0) -> Machine { Machine { unit, wear } }

// Returns a machine that has been idling at its lowest output.
pub fn Machine.hot(unit: Unit, wear: Wear = 0) -> Machine {
  Machine { unit, wear, is_lit: true, warmth: unit.warm_up, output: unit.least }
}

pub fn Machine.is_warm(self) -> Bool { @warmth == @unit.warm_up }

fn Machine.wear_by(edit self, amount: Wear) { @wear = min(@wear + amount, worn_out) }

pub fn Machine.light(edit self) {
  if @is_lit or @condition != :sound { return }
  @is_lit = true
  @wear_by(wear_per_start)
}

// However briefly a machine is out, it has to warm up again from the start.
pub fn Machine.put_out(edit self) {
  @is_lit = false
  @warmth = 0
  @output = 0
}

pub fn Machine.break_down(edit self) {
  @put_out()
  @condition = :broken
}

pub fn Machine.take_apart(edit self) {
  @put_out()
  @condition = :in_repair
}

// The stokers relight a tripped machine at once, but its warmth is lost.
pub fn Machine.trip(edit self) {
  @warmth = 0
  @output = 0
  @wear_by(wear_per_trip)
}

pub fn Machine.band(self) -> Band {
  if not @is_warm() { return Band {} }

  Band {
    low: max(@unit.least, @output - @unit.ramp),
    high: min(@unit.most, max(@unit.least, @output + @unit.ramp)),
  }
}

// Spends an hour making `output` kW, warming up or standing cold. Returns the fuel that it burned.
pub fn Machine.work(edit self, output: Size) -> Size {
  proved require @band().low <= output <= @band().high
  claim @output == output and (result > 0) == @is_lit

  if not @is_lit { return 0 }
  if output > 0 { @wear_by(wear_per_hour) }
  @output = output
  @warmth = min(@warmth + 1, @unit.warm_up)
  @unit.idle_burn + (output * @unit.burn).ceil_div(100)
}
