// The arithmetic of a step, for a vector of 32 cells that lie side by side from left to right.
//
// A guard in one of these loops would make it ten times slower, so they use wrapping operators.
// Each claim says when the answer is exact all the same, and src/exact.stet shows that it always
// is.
import masks
import ./heat { Latent, Slope, Substance, Temperature, coldest, warmest }
import ./heat { exact_temperature, heat_is_bounded, sensible, temperature_of }

pub const lanes = 32
pub type Lane = Int where 0 <= it < lanes

// A temperature, a conductance or a mask for each cell.
pub type Narrow = [i16; lanes]

// 32 bits for each cell take two vectors. They hold the cells in the order that's quickest to
// convert: the first four of every eight are in `low`, and the other four are in `high`.
pub data Wide { low: Half, high: Half }
type Half = [i32; 16]

// Two numbers for each cell, in the same order as a Wide's.
pub data Pairs { low: Narrow, high: Narrow }

pub inline fn narrow(item: fn(Lane) -> i16) -> Narrow {
  claim every k in 0..lanes { result[k] == item(k) }

  var items = [i16(0); lanes]
  for k in 0..lanes { items[k] = item(k) }
  items
}

inline fn half(item: fn(Int) -> i32) -> Half {
  var items = [i32(0); 16]
  for k in 0..16 { items[k] = item(k) }
  items
}

pub inline fn wide(item: fn(Lane) -> i32) -> Wide {
  claim every k in 0..lanes { result.at(k) == item(k) }

  Wide { low: half(k => item(k / 4 * 8 + k % 4)), high: half(k => item(k / 4 * 8 + k % 4 + 4)) }
}

pub inline fn Wide.at(self, lane: Lane) -> i32 {
  at = lane / 8 * 4 + lane % 4
  if lane % 8 < 4 { @low[at] } else { @high[at] }
}

pub inline fn Pairs.first(self, lane: Lane) -> Int {
  at = lane / 8 * 8 + lane % 4 * 2
  if lane % 8 < 4 { @low[at] } else { @high[at] }
}

pub inline fn Pairs.second(self, lane: Lane) -> Int {
  at = lane / 8 * 8 + lane % 4 * 2 + 1
  if lane % 8 < 4 { @low[at] } else { @high[at] }
}

spec fn Pairs.dot(self, other: Pairs, lane: Lane) -> Int {
  @first(lane) * other.first(lane) + @second(lane) * other.second(lane)
}

pub inline fn pairs(first: Narrow, second: Narrow) -> Pairs {
  claim every k in 0..lanes {
    result.first(k) == first[k] and result.second(k) == second[k]
  }

  Pairs { low: interleave(first, second, 0), high: interleave(first, second, 4) }
}

inline fn interleave(first: Narrow, second: Narrow, skip: Int) -> Narrow {
  narrow(k => {
    lane = k / 8 * 8 + k % 8 / 2 + skip
    if k % 2 == 0 { first[lane] } else { second[lane] }
  })
}

pub inline fn minus(a: Narrow, b: Narrow) -> Narrow {
  claim every k in 0..lanes { result[k] == a[k] -% b[k] }

  narrow(k => a[k] -% b[k])
}

pub spec fn is_temperature(hundredths: Int) -> Bool { coldest <= hundredths <= warmest }

// Whether `found` is `exact`, or that with its upper bits lost.
pub spec fn wraps_to(exact: Int, found: i32) -> Bool { (exact - found).floor_mod(1 << 32) == 0 }

// Adds two products to each cell, which x86 does in one instruction for each half.
pub inline fn Wide.plus_products(self, a: Pairs, b: Pairs) -> Wide {
  claim every k in 0..lanes { wraps_to(@at(k) + a.dot(b, k), result.at(k)) }

  Wide { low: plus_products(@low, a.low, b.low), high: plus_products(@high, a.high, b.high) }
}

inline fn plus_products(sums: Half, a: Narrow, b: Narrow) -> Half {
  claim every k in 0..16 {
    wraps_to(sums[k] + a[2 * k] * b[2 * k] + a[2 * k + 1] * b[2 * k + 1], result[k])
  }

  half(k => sums[k] +% (i32(a[2 * k]) * b[2 * k] +% i32(a[2 * k + 1]) * b[2 * k + 1]))
}

// The temperatures of a vector's cells, and of those on each side of them.
pub data Neighborhood {
  here: Narrow,
  left: Narrow,
  right: Narrow,
  front: Narrow,
  back: Narrow,
  below: Narrow,
  above: Narrow,
}

// The conductances of the six faces of a vector's cells.
pub data Faces {
  across: Pairs,  // left and right
  around: Pairs,  // the front's, and minus the sum of all six, for `conduct_evenly`
  along: Pairs,   // front and back

  // These multiply how much warmer it is under the bottom and the top face than over it. Heat that
  // rises through the top is lost, so the top's are negative.
  vertical: Pairs,  // the conductance downward
  rising: Pairs,    // how much greater it is upward
}

// What one cell's faces conduct. Its top and its bottom are alike.
pub spec data Sides { left: Int, right: Int, front: Int, back: Int, downward: Int, upward: Int }

pub spec fn Faces.sides(self, k: Lane) -> Sides {
  Sides {
    left: @across.first(k),
    right: @across.second(k),
    front: @along.first(k),
    back: @along.second(k),
    downward: @vertical.first(k),
    upward: @vertical.first(k) + @rising.first(k),
  }
}

// Whether the numbers that repeat a lane's `sides` agree with them.
pub spec fn Faces.is_sound(self, k: Lane) -> Bool {
  sides = @sides(k)
  @vertical.second(k) == -sides.downward
    and @rising.second(k) == sides.downward - sides.upward
    and @around.first(k) == sides.front
    and @around.second(k) == -(sides.left + sides.right + 4 * sides.front)
}

pub spec fn Sides.is_even(self) -> Bool { @front == @back == @downward == @upward }

pub fn Faces.new(
  left: Narrow,
  right: Narrow,
  front: Narrow,
  back: Narrow,
  downward: Narrow,
  upward: Narrow,
) -> Faces {
  claim every k in 0..lanes {
    if downward[k] >= 0 and upward[k] >= 0 {
      result.is_sound(k)
        and result.sides(k) == Sides {
          left: left[k],
          right: right[k],
          front: front[k],
          back: back[k],
          downward: downward[k],
          upward: upward[k],
        }
    }
  }

  Faces {
    across: pairs(left, right),
    around: pairs(front, narrow(k => -(left[k] + right[k] + 4 * front[k]))),
    along: pairs(front, back),
    vertical: pairs(downward, narrow(k => -downward[k])),
    rising: pairs(minus(upward, downward), minus(downward, upward)),
  }
}

// What comes through a face from a cell that's `warmer` by so much.
pub spec fn through(outward: Int, inward: Int, warmer: Int) -> Int {
  if warmer > 0 { inward * warmer } else { outward * warmer }
}

pub spec fn Sides.gain(self, near: Neighborhood, k: Lane) -> Int {
  here = near.here[k]
  @left * (near.left[k] - here)
    + @right * (near.right[k] - here)
    + @front * (near.front[k] - here)
    + @back * (near.back[k] - here)
    + through(@downward, @upward, near.below[k] - here)
    + through(@upward, @downward, near.above[k] - here)
}

// At the ends of a row, a lane's neighbor may be any number, but that face conducts nothing.
pub spec fn Neighborhood.is_in_range(self, sides: Sides, k: Lane) -> Bool {
  is_temperature(@here[k])
    and (sides.left == 0 or is_temperature(@left[k]))
    and (sides.right == 0 or is_temperature(@right[k]))
    and is_temperature(@front[k])
    and is_temperature(@back[k])
    and is_temperature(@below[k])
    and is_temperature(@above[k])
}

// Whether a lane has gained just what crosses its faces, apart from wrapping at 32 bits.
pub spec fn Faces.gives(self, heat: Wide, near: Neighborhood, after: Wide, k: Lane) -> Bool {
  not (@is_sound(k) and near.is_in_range(@sides(k), k))
    or wraps_to(heat.at(k) + @sides(k).gain(near, k), after.at(k))
}

// Returns the cells' heat after a step. Each cell adds up its own six faces, so that no lane
// writes to a neighbor.
pub inline fn Faces.conduct(self, heat: Wide, near: Neighborhood) -> Wide {
  claim every k in 0..lanes { @gives(heat, near, result, k) }

  lift = pairs(minus(near.below, near.here), minus(near.here, near.above))
  rise = Pairs { low: narrow(k => max(lift.low[k], 0)), high: narrow(k => max(lift.high[k], 0)) }
  prove every k in 0..lanes {
    rise.first(k) == max(lift.first(k), 0) and rise.second(k) == max(lift.second(k), 0)
  }

  sideways = pairs(minus(near.left, near.here), minus(near.right, near.here))
  lengthways = pairs(minus(near.front, near.here), minus(near.back, near.here))
  prove every k in 0..lanes {
    if @is_sound(k) and near.is_in_range(@sides(k), k) {
      @sides(k).gain(near, k)
        == @across.dot(sideways, k)
          + @vertical.dot(lift, k)
          + @rising.dot(rise, k)
          + @along.dot(lengthways, k)
    }
  } by {
    prove lift.first(k) == near.below[k] - near.here[k]
      and lift.second(k) == near.here[k] - near.above[k]
    prove lengthways.first(k) == near.front[k] - near.here[k]
      and lengthways.second(k) == near.back[k] - near.here[k]
    prove @across.first(k) == 0 or sideways.first(k) == near.left[k] - near.here[k]
    prove @across.second(k) == 0 or sideways.second(k) == near.right[k] - near.here[k]
    cases lift.first(k) > 0, lift.second(k) > 0
  }

  heat
    .plus_products(@across, sideways)
    .plus_products(@vertical, lift)
    .plus_products(@rising, rise)
    .plus_products(@along, lengthways)
}

// Does what `conduct` does in half the time, if each cell has one conductance to the front, to the
// back, up and down. That's so inside a block of anything but air.
pub inline fn Faces.conduct_evenly(self, heat: Wide, near: Neighborhood) -> Wide {
  claim every k in 0..lanes { not @sides(k).is_even() or @gives(heat, near, result, k) }

  four = narrow(k => near.front[k] +% near.below[k] +% near.above[k] +% near.back[k])
  heat
    .plus_products(@across, pairs(near.left, near.right))
    .plus_products(@around, pairs(four, near.here))
}

// One more face of each cell. It has the conductance outward, and how much greater it is inward.
pub data Face { conductances: Pairs }

pub spec fn Face.outward(self, k: Lane) -> Int { @conductances.first(k) }
pub spec fn Face.inward(self, k: Lane) -> Int { @conductances.first(k) + @conductances.second(k) }

pub fn Face.new(outward: Narrow, inward: Narrow) -> Face {
  claim every k in 0..lanes {
    if -32768 <= inward[k] - outward[k] <= 32767 {
      result.outward(k) == outward[k] and result.inward(k) == inward[k]
    }
  }

  Face { conductances: pairs(outward, minus(inward, outward)) }
}

// Adds what flows through the face, to cells at `here` from those at `there`.
pub inline fn Face.conduct(self, heat: Wide, here: Narrow, there: Narrow) -> Wide {
  claim every k in 0..lanes {
    if is_temperature(here[k]) and is_temperature(there[k]) {
      wraps_to(heat.at(k) + through(@outward(k), @inward(k), there[k] - here[k]), result.at(k))
    }
  }

  difference = minus(there, here)
  heat.plus_products(@conductances, pairs(difference, narrow(k => max(difference[k], 0))))
}

// What sets the temperatures of a vector's cells. A lane that stands for the air outside has a
// slope of 0, and all of its bits set in `is_outside`.
pub data Matter { slope: Wide, latent: Wide, is_outside: Narrow }

pub spec fn Matter.is_air_outside(self, k: Lane) -> Bool {
  @is_outside[k] == -1 and @slope.at(k) == 0 and @latent.at(k) == 0
}

pub spec fn Matter.is_made_of(self, k: Lane, substance: Substance) -> Bool {
  @is_outside[k] == 0 and @slope.at(k) == substance.slope() and @latent.at(k) == substance.latent
}

// Whether a lane has the temperature that the plain function gives its heat, if that's in range.
pub spec fn Matter.shows(self, heat: Wide, outside: i16, found: Narrow, k: Lane) -> Bool {
  (not @is_air_outside(k) or found[k] == outside) and every substance: Substance {
    exact = substance.temperature_at(heat.at(k))
    not (@is_made_of(k, substance) and is_temperature(exact)) or found[k] == exact
  }
}

// Gives each cell's `temperature_of`. One that's too far out of range for 16 bits stays out of it.
pub inline fn Matter.temperatures(self, heat: Wide, outside: i16) -> Narrow {
  claim every k in 0..lanes { @shows(heat, outside, result, k) }

  low = half(k => sensible_heat(heat.low[k], @latent.low[k]))
  high = half(k => sensible_heat(heat.high[k], @latent.high[k]))
  shown = Wide { low, high }
  prove every k in 0..lanes {
    every substance: Substance {
      if @is_made_of(k, substance) and is_temperature(substance.temperature_at(heat.at(k))) {
        shown.at(k) == sensible(heat.at(k), substance.latent)
      }
    }
  } by {
    heat_is_bounded(substance, heat.at(k))
  }

  @dry_temperatures(shown, outside)
}

// Does the same more quickly, if none of the cells is part of an ice pack.
pub inline fn Matter.dry_temperatures(self, heat: Wide, outside: i16) -> Narrow {
  claim every k in 0..lanes {
    scaled = (Int(heat.at(k)) * @slope.at(k)).floor_div(1 << 32)
    (not @is_air_outside(k) or result[k] == outside)
      and (@is_outside[k] != 0 or result[k] == scaled.clamp(-32768, 32767))
  }

  claim every k in 0..lanes { @latent.at(k) != 0 or @shows(heat, outside, result, k) } by {
    unfold exact_temperature(heat.at(k), 0, @slope.at(k))
  }

  found = Wide { low: scale(heat.low, @slope.low), high: scale(heat.high, @slope.high) }
  packed = narrow(k => i16(found.at(k).clamp(-32768, 32767)))
  narrow(k => packed[k] | (@is_outside[k] & outside))
}

// The heat that shows as temperature. Ice has half the heat capacity of water, so below 0 °C its
// heat counts twice.
inline fn sensible_heat(heat: i32, latent: i32) -> i32 {
  // Melting ice stays at its melting point until it is gone.
  claim if 0 <= heat <= latent { result == 0 }

  claim if heat >= -1_000_000_000
      and 0 <= latent <= 1_120_000_000
      and (latent == 0 or heat >= -latent) {
    result == sensible(heat, latent)
  }

  frost = min(heat, 0)
  max(heat -% latent, frost +% frost)
}

// Scaled by its slope, that's the plain function's temperature. The coldest cell holds about -560
// million units, and the coldest ice is only a quarter of its latent heat below 0.
pub proof fn sensible_heat_is_exact(heat: i32, latent: Latent, slope: Slope) {
  require heat >= -1_000_000_000, latent == 0 or heat >= -latent
  claim (Int(sensible_heat(heat, latent)) * slope) >> 32 == temperature_of(heat, latent, slope)
}

// Multiplies, and keeps the upper 32 bits. The processor multiplies every other lane at a time.
inline fn scale(heat: Half, slope: Half) -> Half {
  claim every k in 0..16 { result[k] == (Int(heat[k]) * slope[k]).floor_div(1 << 32) }

  var even = [0; 8], odd = [0; 8]
  for k in 0..8 { even[k] = Int(heat[2 * k]) * slope[2 * k] }
  for k in 0..8 { odd[k] = Int(heat[2 * k + 1]) * slope[2 * k + 1] }
  even_halves = half(k => i32.wrap(even[k / 2] >> (32 * (k % 2))))
  odd_halves = half(k => i32.wrap(odd[k / 2] >> (32 * (k % 2))))
  half(k => if k % 2 == 0 { even_halves[k + 1] } else { odd_halves[k] })
}

pub inline fn load(sheet: [i16], at: Int) -> Narrow {
  require 0 <= at <= sheet.size - lanes
  claim every k in 0..lanes { result[k] == sheet[at + k] }

  narrow(k => sheet[at + k])
}

pub inline fn store(edit sheet: [i16], at: Int, temperatures: Narrow) {
  require 0 <= at <= sheet.size - lanes
  claim load(sheet, at) == temperatures
  claim every other in 0..=sheet.size - lanes {
    (other - at).abs() < lanes or load(sheet, other) == load(old sheet, other)
  }

  for k in 0..lanes { sheet[at + k] = temperatures[k] }
}

// What the cells of a vector have been through.
pub data Extremes { lowest: Narrow, highest: Narrow }

pub inline fn Extremes.widen(edit self, now: Narrow) {
  claim every k in 0..lanes {
    @lowest[k] == min((old @lowest)[k], now[k]) and @highest[k] == max((old @highest)[k], now[k])
  }

  for k in 0..lanes { @lowest[k] = min(@lowest[k], now[k]) }
  for k in 0..lanes { @highest[k] = max(@highest[k], now[k]) }
}

pub inline fn Extremes.is_within(self, low: i16, high: i16) -> Bool {
  claim result == every k in 0..lanes { low <= @lowest[k] and @highest[k] <= high }

  var strayed: i16 = 0
  for k in 0..lanes {
    strayed |= if @lowest[k] < low or @highest[k] > high { 1 } else { 0 }
  }

  strayed == 0
}

pub spec fn Pairs.are_weights(self, k: Lane) -> Bool {
  0 < @first(k) <= 2000 and 0 < @second(k) <= 2000
}

// Whether each lane is the lesser of what it was and the weighted sum of two temperatures.
pub spec fn Wide.is_lowered(self, was: Wide, weights: Pairs, near: Narrow, far: Narrow) -> Bool {
  opaque

  every k in 0..lanes {
    if weights.are_weights(k) and is_temperature(near[k]) and is_temperature(far[k]) {
      @at(k) == min(Int(was.at(k)), weights.first(k) * near[k] + weights.second(k) * far[k])
    }
  }
}

pub inline fn Wide.lower(edit self, weights: Pairs, near: Narrow, far: Narrow) {
  claim @is_lowered(old self, weights, near, far)

  sums = wide(_ => 0).plus_products(weights, pairs(near, far))
  for k in 0..16 { @low[k] = min(@low[k], sums.low[k]) }
  for k in 0..16 { @high[k] = min(@high[k], sums.high[k]) }
}

// A weighted mean of two temperatures for each lane, which hasn't been divided yet.
pub data Means { sums: Wide, weights: Pairs }

pub inline fn Means.at(self, lane: Lane) -> Int {
  Int(@sums.at(lane)).floor_div(@weights.first(lane) + @weights.second(lane))
}

// Has a bit for each lane whose mean is below `limit`.
pub inline fn Means.below(self, limit: Temperature) -> u32 {
  claim every k in 0..lanes {
    if @weights.are_weights(k) and is_temperature(@at(k)) { has_bit(result, k) == (@at(k) < limit) }
  }

  spare = @sums.plus_products(@weights, pairs([-limit; lanes], [-limit; lanes]))
  signs = narrow(k => i16(spare.at(k).clamp(-32768, 32767)))
  masks.bitmask_x32(k => signs[k] < 0)
}
