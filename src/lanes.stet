// The arithmetic of a step, for a vector of 32 cells that lie side by side from left to right.
//
// A guard in one of these loops would make it ten times slower, so they use wrapping operators.
// None of them can wrap while every temperature is in its range, and each step tests that.
import ./heat { Latent, Slope, temperature_of }

pub const lanes = 32
pub type Lane = Int where 0 <= it < lanes

// A temperature, a conductance or a mask for each cell.
pub type Narrow = [i16; lanes]

// 32 bits for each cell take two vectors. They hold the cells in the order that's quickest to
// convert: the first four of every eight are in `low`, and the other four are in `high`.
pub data Wide { low: Half, high: Half }
type Half = [i32; 16]

// Two numbers for each cell, in the same order as a Wide's.
pub data Pairs { low: Narrow, high: Narrow }

pub inline fn narrow(item: fn(Lane) -> i16) -> Narrow {
  var items = [i16(0); lanes]
  for k in 0..lanes { items[k] = item(k) }
  items
}

inline fn half(item: fn(Int) -> i32) -> Half {
  var items = [i32(0); 16]
  for k in 0..16 { items[k] = item(k) }
  items
}

pub inline fn wide(item: fn(Lane) -> i32) -> Wide {
  Wide { low: half(k => item(k / 4 * 8 + k % 4)), high: half(k => item(k / 4 * 8 + k % 4 + 4)) }
}

pub inline fn Wide.at(self, lane: Lane) -> i32 {
  at = lane / 8 * 4 + lane % 4
  if lane % 8 < 4 { @low[at] } else { @high[at] }
}

pub inline fn pairs(first: Narrow, second: Narrow) -> Pairs {
  Pairs { low: interleave(first, second, 0), high: interleave(first, second, 4) }
}

inline fn interleave(first: Narrow, second: Narrow, skip: Int) -> Narrow {
  narrow(k => {
    lane = k / 8 * 8 + k % 8 / 2 + skip
    if k % 2 == 0 { first[lane] } else { second[lane] }
  })
}

pub inline fn minus(a: Narrow, b: Narrow) -> Narrow { narrow(k => a[k] -% b[k]) }

// Adds two products to each cell, which x86 does in one instruction for each half.
pub inline fn Wide.plus_products(self, a: Pairs, b: Pairs) -> Wide {
  Wide { low: plus_products(@low, a.low, b.low), high: plus_products(@high, a.high, b.high) }
}

inline fn plus_products(sums: Half, a: Narrow, b: Narrow) -> Half {
  half(k => sums[k] +% (i32(a[2 * k]) * b[2 * k] +% i32(a[2 * k + 1]) * b[2 * k + 1]))
}

// The temperatures of a vector's cells, and of those on each side of them.
pub data Neighborhood {
  here: Narrow,
  left: Narrow,
  right: Narrow,
  front: Narrow,
  back: Narrow,
  below: Narrow,
  above: Narrow,
}

// The conductances of the six faces of a vector's cells.
pub data Faces {
  across: Pairs,  // left and right
  around: Pairs,  // the front's, and minus the sum of all six, for `conduct_evenly`
  along: Pairs,   // front and back

  // These multiply how much warmer it is under the bottom and the top face than over it. Heat that
  // rises through the top is lost, so the top's are negative.
  vertical: Pairs,  // the conductance downward
  rising: Pairs,    // how much greater it is upward
}

// Returns the cells' heat after a step. Each cell adds up its own six faces, so that no lane
// writes to a neighbor.
pub inline fn Faces.conduct(self, heat: Wide, near: Neighborhood) -> Wide {
  lift = pairs(minus(near.below, near.here), minus(near.here, near.above))
  rise = Pairs { low: narrow(k => max(lift.low[k], 0)), high: narrow(k => max(lift.high[k], 0)) }
  heat
    .plus_products(@across, pairs(minus(near.left, near.here), minus(near.right, near.here)))
    .plus_products(@vertical, lift)
    .plus_products(@rising, rise)
    .plus_products(@along, pairs(minus(near.front, near.here), minus(near.back, near.here)))
}

// Does what `conduct` does in half the time, if each cell has one conductance to the front, to the
// back, up and down. That's so inside a block of anything but air.
pub inline fn Faces.conduct_evenly(self, heat: Wide, near: Neighborhood) -> Wide {
  four = narrow(k => near.front[k] +% near.below[k] +% near.above[k] +% near.back[k])
  heat
    .plus_products(@across, pairs(near.left, near.right))
    .plus_products(@around, pairs(four, near.here))
}

// One more face of each cell. It has the conductance outward, and how much greater it is inward.
pub data Face { conductances: Pairs }

pub fn Face.new(outward: Narrow, inward: Narrow) -> Face {
  Face { conductances: pairs(outward, minus(inward, outward)) }
}

// Adds what flows through the face, to cells at `here` from those at `there`.
pub inline fn Face.conduct(self, heat: Wide, here: Narrow, there: Narrow) -> Wide {
  difference = minus(there, here)
  heat.plus_products(@conductances, pairs(difference, narrow(k => max(difference[k], 0))))
}

// What sets the temperatures of a vector's cells. A lane that stands for the air outside has a
// slope of 0, and all of its bits set in `is_outside`.
pub data Matter { slope: Wide, latent: Wide, is_outside: Narrow }

// Gives each cell's `temperature_of`. One that's too far out of range for 16 bits stays out of it.
pub inline fn Matter.temperatures(self, heat: Wide, outside: i16) -> Narrow {
  low = half(k => sensible_heat(heat.low[k], @latent.low[k]))
  high = half(k => sensible_heat(heat.high[k], @latent.high[k]))
  @dry_temperatures(Wide { low, high }, outside)
}

// Does the same more quickly, if none of the cells is part of an ice pack.
pub inline fn Matter.dry_temperatures(self, heat: Wide, outside: i16) -> Narrow {
  found = Wide { low: scale(heat.low, @slope.low), high: scale(heat.high, @slope.high) }
  packed = narrow(k => i16(found.at(k).clamp(-32768, 32767)))
  narrow(k => packed[k] | (@is_outside[k] & outside))
}

// The heat that shows as temperature. Ice has half the heat capacity of water, so below 0 °C its
// heat counts twice.
inline fn sensible_heat(heat: i32, latent: i32) -> i32 {
  // Melting ice stays at its melting point until it is gone.
  claim if 0 <= heat <= latent { result == 0 }

  frost = min(heat, 0)
  max(heat -% latent, frost +% frost)
}

// Scaled by its slope, that's the plain function's temperature. The coldest cell holds about -560
// million units, and the coldest ice is only a quarter of its latent heat below 0.
pub proof fn sensible_heat_is_exact(heat: i32, latent: Latent, slope: Slope) {
  require heat >= -1_000_000_000, latent == 0 or heat >= -latent
  claim (Int(sensible_heat(heat, latent)) * slope) >> 32 == temperature_of(heat, latent, slope)
}

// Multiplies, and keeps the upper 32 bits. The processor multiplies every other lane at a time.
inline fn scale(heat: Half, slope: Half) -> Half {
  var even = [0; 8], odd = [0; 8]
  for k in 0..8 { even[k] = Int(heat[2 * k]) * slope[2 * k] }
  for k in 0..8 { odd[k] = Int(heat[2 * k + 1]) * slope[2 * k + 1] }
  even_halves = half(k => i32.wrap(even[k / 2] >> (32 * (k % 2))))
  odd_halves = half(k => i32.wrap(odd[k / 2] >> (32 * (k % 2))))
  half(k => if k % 2 == 0 { even_halves[k + 1] } else { odd_halves[k] })
}

pub inline fn load(sheet: [i16], at: Int) -> Narrow {
  require 0 <= at <= sheet.size - lanes

  narrow(k => sheet[at + k])
}

pub inline fn store(edit sheet: [i16], at: Int, temperatures: Narrow) {
  require 0 <= at <= sheet.size - lanes

  for k in 0..lanes { sheet[at + k] = temperatures[k] }
}

// What the cells of a vector have been through.
pub data Extremes { lowest: Narrow, highest: Narrow }

pub inline fn Extremes.widen(edit self, now: Narrow) {
  claim every k in 0..lanes {
    @lowest[k] == min((old @lowest)[k], now[k]) and @highest[k] == max((old @highest)[k], now[k])
  }

  for k in 0..lanes { @lowest[k] = min(@lowest[k], now[k]) }
  for k in 0..lanes { @highest[k] = max(@highest[k], now[k]) }
}

pub inline fn Extremes.is_within(self, low: i16, high: i16) -> Bool {
  var strayed: i16 = 0
  for k in 0..lanes {
    strayed |= if @lowest[k] < low or @highest[k] > high { 1 } else { 0 }
  }

  strayed == 0
}
