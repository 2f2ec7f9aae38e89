// The units of the simulation, and how one cell's heat sets its temperature.
//
// The units are chosen so that a step needs no rounding. With cells that are d mm wide:
// - A temperature is in hundredths of a degree Celsius.
// - A step lasts 30 d² milliseconds.
// - A conductance is a conductivity in mW/(m K).
// - So the heat that crosses a face in a step is its conductance times the difference in
//   temperature, in units of 300 d³ picojoules. That's 0.3 J for each cubic meter of the cell.

// A cell of warm water holds nearly 2^31 units, which is what limits these ranges.
pub const coldest = -4000
pub const warmest = 6000

pub type Temperature = i16 where coldest <= it <= warmest
pub type Conductance = i16 where 0 <= it <= 2000
pub type CellSize = Int where 1 <= it <= 20  // in millimeters

// The heat that warms a cell by a hundredth of a degree.
pub type Capacity = Int where 800 <= it <= 140_000

// 2^32 divided by a Capacity, since vectors can multiply but can't divide.
pub type Slope = i32 where 0 <= it <= 1 << 23

// The heat that melts all of a cell's ice, or 0 if the cell isn't part of an ice pack.
pub type Latent = i32 where 0 <= it <= 1_120_000_000

pub fn step_milliseconds(cell_size: CellSize) -> Int { 30 * cell_size * cell_size }

pub fn joules(units: Int, cell_size: CellSize) -> F64 {
  F64(units) * F64(cell_size * cell_size * cell_size) * 3e-10
}

// What `temperature_of` works out, for any amount of heat.
pub spec fn exact_temperature(heat: Int, latent: Int, slope: Int) -> Int {
  opaque

  (sensible(heat, latent) * slope).floor_div(1 << 32)
}

// The heat that shows as temperature. Ice has half the heat capacity of water.
pub spec fn sensible(heat: Int, latent: Int) -> Int {
  if heat >= 0 { max(heat - latent, 0) } else if latent > 0 { 2 * heat } else { heat }
}

// Heat is counted from 0 °C, with any ice still solid. The result is rounded down.
pub inline fn temperature_of(heat: i32, latent: Latent, slope: Slope) -> i32 {
  claim result == exact_temperature(heat, latent, slope)

  // Melting ice stays at its melting point until it is gone.
  claim if 0 <= heat <= latent { result == 0 }

  // Ice that hasn't begun to melt is colder than that, and water is never colder.
  claim if heat < 0 and slope > 0 { result < 0 }
  claim if heat >= 0 { result >= 0 }

  shown: i32 = if heat >= 0 { max(heat - latent, 0) } else { heat }

  // Ice has half the heat capacity of water.
  rate: i32 = if heat < 0 and latent > 0 { 2 * slope } else { slope }
  i32((Int(shown) * Int(rate)) >> 32)
}

// Adding heat never cools a cell.
pub proof fn heat_never_cools(less: i32, more: i32, latent: Latent, slope: Slope) {
  require less <= more
  claim temperature_of(less, latent, slope) <= temperature_of(more, latent, slope)
}

// What a cell is made of.
pub data Substance {
  conductivity: Conductance,
  capacity: Capacity,
  latent: Latent = 0,
  is_air: Bool = false,
}
  // If a cell could pass on more heat than it takes to match its neighbors, it would overshoot.
  where most_conductance(conductivity, is_air) * slope_of(capacity) * (1 + Int(latent > 0))
      <= 1 << 32
    // Melting takes more heat than warming the coldest ice does.
    and (latent == 0 or 2 * latent >= -coldest * capacity)
    // A face's temperature is weighted by the conductivities on its two sides.
    and conductivity > 0

// No face conducts better than this, whatever is on the other side, unless it has air on both.
pub fn best_face(conductivity: Conductance) -> Int { min(2 * Int(conductivity), 2000) }

// The most that all of a cell's faces can conduct. Any cell but air may be open to the lid too.
pub fn most_conductance(conductivity: Conductance, is_air: Bool) -> Int {
  face = best_face(conductivity)
  if is_air { 4 * face + 2 * max(face, 250) } else { 7 * face }
}

fn slope_of(capacity: Capacity) -> Slope {
  claim (result - 1) * capacity < 1 << 32 <= result * capacity
  claim result >= 30_000

  Slope((1 << 32).ceil_div(capacity))
}

pub fn Substance.slope(self) -> Slope { slope_of(@capacity) }

pub spec fn Substance.temperature_at(self, heat: Int) -> Int {
  exact_temperature(heat, @latent, @slope())
}

pub fn Substance.temperature(self, heat: i32) -> Temperature {
  claim result == @temperature_at(heat)

  Temperature(temperature_of(heat, @latent, @slope()))
}

// What it would take to melt the ice that's left in a cell with this heat.
pub fn Substance.unmelted(self, heat: i32) -> Int { @latent - heat.clamp(0, @latent) }

pub spec fn Substance.can_hold(self, heat: Int) -> Bool {
  coldest <= @temperature_at(heat) <= warmest
}

// An ice pack at exactly 0 °C is still solid. Anything else starts halfway through its hundredth
// of a degree, so that it's as far from the one below as from the one above.
pub fn Substance.heat_at(self, temperature: Temperature) -> i32 {
  claim @temperature_at(result) == temperature
  claim never panics

  shown = Int(temperature) * @capacity + @capacity / 2
  proof {
    rounds_back(temperature, @capacity, @slope(), shown)
    rounds_back(temperature, @capacity, @slope(), shown / 2 * 2)
  }

  if @latent == 0 or temperature > 0 { return i32(@latent + shown) }
  if temperature == 0 { 0 } else { i32(shown / 2) }
}

proof fn rounds_back(temperature: Temperature, capacity: Capacity, slope: Slope, shown: Int) {
  require (slope - 1) * capacity < 1 << 32 <= slope * capacity
  require -1 <= shown - (temperature * capacity + capacity / 2) <= 1
  claim (shown * slope).floor_div(1 << 32) == temperature

  excess = slope * capacity - (1 << 32)
  prove -600_000_000 <= temperature * excess <= 900_000_000
}

// A cell whose temperature is in range holds an amount of heat that leaves room in 32 bits.
pub proof fn heat_is_bounded(substance: Substance, heat: Int) {
  require coldest <= substance.temperature_at(heat) <= warmest
  claim -560_000_000 <= heat <= 1_961_000_000
  claim substance.latent == 0 or heat >= -substance.latent
}

// A cell can't be taken past `low` or `high` by faces that lead to nothing colder or warmer.
pub proof fn cannot_overshoot(substance: Substance, heat: Int, gain: Int, low: Int, high: Int) {
  spec now = substance.temperature_at(heat)
  spec most = most_conductance(substance.conductivity, substance.is_air)

  require low <= now <= high, most * (low - now) <= gain <= most * (high - now)

  claim low <= substance.temperature_at(heat + gain) <= high

  (slope, twice) = (substance.slope(), 1 + Int(substance.latent > 0))
  before = sensible(heat, substance.latent)
  after = sensible(heat + gain, substance.latent)

  scaled_within(after - before, twice * most, slope, high - now)
  scaled_within(before - after, twice * most, slope, now - low)
}

proof fn scaled_within(change: Int, most: Int, slope: Int, room: Int) {
  require slope >= 0, room >= 0, most * slope <= 1 << 32, change <= most * room
  claim change * slope <= room * (1 << 32)
}

// A Capacity is a heat capacity in J/(m³ K), divided by this.
const joules_per_capacity = 30

// What walls and spacers can be made of, in mW/(m K) and J/(m³ K).
pub table Material | conductivity: Conductance | heat_capacity: Int {
  polyurethane     | 25                        | 49_000
  polystyrene      | 35                        | 26_000
  bubblewrap       | 45                        | 30_000
  cardboard        | 60                        | 200_000
}

pub fn Material.substance(self) -> Substance {
  claim never panics

  Substance { conductivity: @conductivity, capacity: @heat_capacity / joules_per_capacity }
}

// Air's conductivity allows for drafts and radiation. Real air holds so little heat that steps
// would have to be 30 times shorter. This air holds about as much as a box's plastic lining, which
// is otherwise left out.
pub const air = Substance {
  conductivity: 100,
  capacity: 40_000 / joules_per_capacity,
  is_air: true,
}

// Returns none if the water wouldn't fit in the pack, or would fill less than a quarter of it.
pub fn ice_pack(grams: u32, cubic_mm: Size) -> Substance? {
  claim never panics

  micrograms = Int(grams) * 1_000_000
  if cubic_mm == 0 or cubic_mm > micrograms / 250 or cubic_mm < micrograms / 1000 { return none }

  // Water takes 4.18 J/g to warm by a degree, and 334 J/g to melt. The conductivity is halfway
  // between water's and ice's.
  Substance {
    conductivity: 1400,
    capacity: Int(i128(micrograms) * 4180 / joules_per_capacity / cubic_mm),
    latent: Latent(i128(micrograms) * 334_000 * 100 / joules_per_capacity / cubic_mm),
  }
}

// Returns none unless the carton weighs from 50 to 2,500 grams a liter.
pub fn carton(grams: u32, cubic_mm: Size) -> Substance? {
  claim never panics

  micrograms = Int(grams) * 1_000_000
  if cubic_mm == 0 or cubic_mm > micrograms / 50 or cubic_mm < micrograms / 2500 { return none }

  // A mix of glass, card and liquid takes about 1.5 J/g to warm by a degree.
  Substance { conductivity: 100, capacity: micrograms * (1500 / joules_per_capacity) / cubic_mm }
}

pub spec fn weighted_mean(near_weight: Int, near: Int, far_weight: Int, far: Int) -> Int {
  opaque

  require near_weight > 0, far_weight > 0

  (near_weight * near + far_weight * far).floor_div(near_weight + far_weight)
}

// The mean of the temperatures on a face's two sides, weighted by their conductivities and rounded
// down.
pub fn face_temperature(
  near_weight: Conductance,
  near: Temperature,
  far_weight: Conductance,
  far: Temperature,
) -> Temperature {
  require near_weight > 0, far_weight > 0
  claim result == weighted_mean(near_weight, near, far_weight, far)

  sum = Int(near_weight) * near + Int(far_weight) * far
  Temperature(sum.floor_div(Int(near_weight) + far_weight))
}

// Heat that goes from the middle of one cell to the middle of the next crosses half of each.
fn in_series(a: Conductance, b: Conductance) -> Conductance {
  claim result <= best_face(a) and result <= best_face(b)
  claim never panics

  sum = Int(a) + b
  if sum == 0 { 0 } else { Conductance((2 * Int(a) * b + sum / 2) / sum) }
}

pub fn side_conductance(a: Substance, b: Substance) -> Conductance {
  in_series(a.conductivity, b.conductivity)
}

// A face conducts alike from either side.
pub proof fn sides_are_alike(a: Substance, b: Substance) {
  claim side_conductance(a, b) == side_conductance(b, a)
}

// Warm air rises, so air carries heat up more readily than down.
pub fn upward_conductance(a: Substance, b: Substance) -> Conductance {
  if a.is_air and b.is_air { 250 } else { side_conductance(a, b) }
}

pub fn downward_conductance(a: Substance, b: Substance) -> Conductance {
  if a.is_air and b.is_air { 50 } else { side_conductance(a, b) }
}

// A face that's open to the day's air passes 10 W/(m² K), as half a cell of this conductivity
// would.
pub fn outside_conductivity(cell_size: CellSize) -> Conductance { Conductance(5 * cell_size) }

pub fn surface_conductance(substance: Substance, cell_size: CellSize) -> Conductance {
  in_series(substance.conductivity, outside_conductivity(cell_size))
}
