// Proves that no cell gets colder or warmer than what's around it.
part of physics

import ./heat { best_face, coldest, warmest }

// Whether every cell started, and every step's air has been, from `low` to `high`.
pub spec fn World.has_only_met(self, low: Int, high: Int) -> Bool {
  starts_between(@contents, @carried, low, high)
    and every weather in @steps { low <= weather.air <= high }
}

spec fn starts_between(contents: Contents, carried: Carried, low: Int, high: Int) -> Bool {
  every point: Point {
    (x, y, z) = (point.x, point.y, point.z)
    first = substance(contents, x, y, z).temperature_at(first_heat(contents, carried, x, y, z))
    not contents.has(x, y, z) or low <= first <= high
  }
}

// No cell gets colder or warmer than everything that the box started with or met.
pub proof fn nothing_overshoots(world: World, low: Int, high: Int, x: Int, y: Int, z: Int) {
  require world.has_only_met(low, high), world.contents.has(x, y, z)
  decreases world.steps.size
  claim low <= world.temperature(x, y, z) <= high

  if world.steps.last() is some(weather) {
    earlier = world.earlier()
    nothing_overshoots(earlier, low, high, x, y, z)
    if x > 0 { nothing_overshoots(earlier, low, high, x - 1, y, z) }
    if y > 0 { nothing_overshoots(earlier, low, high, x, y - 1, z) }
    if z > 0 { nothing_overshoots(earlier, low, high, x, y, z - 1) }
    if world.contents.has(x + 1, y, z) { nothing_overshoots(earlier, low, high, x + 1, y, z) }
    if world.contents.has(x, y + 1, z) { nothing_overshoots(earlier, low, high, x, y + 1, z) }
    if world.contents.has(x, y, z + 1) { nothing_overshoots(earlier, low, high, x, y, z + 1) }
    stays_among_neighbors(earlier, weather, low, high, x, y, z)
  }
}

// That goes on past a stop, with the fresh cells among what the box has met.
pub proof fn stops_stay_between(
  world: World,
  contents: Contents,
  refills: [Refill],
  low: Int,
  high: Int,
) {
  require world.has_only_met(low, high), contents.is_refill_of(world.contents, refills)
  require every refill in refills { low <= refill.cell.temperature <= high }
  claim world.repacked(contents, refills).has_only_met(low, high)

  next = world.repacked(contents, refills)
  prove every point: Point {
    (x, y, z) = (point.x, point.y, point.z)
    if contents.has(x, y, z) {
      low
        <= substance(contents, x, y, z).temperature_at(first_heat(contents, next.carried, x, y, z))
        <= high
    }
  } by {
    stops_keep_heat(world, contents, refills, point)
    nothing_overshoots(world, low, high, point.x, point.y, point.z)
  }
}

pub proof fn is_in_range(world: World, x: Int, y: Int, z: Int) {
  claim if world.contents.has(x, y, z) { coldest <= world.temperature(x, y, z) <= warmest }

  if world.contents.has(x, y, z) { nothing_overshoots(world, coldest, warmest, x, y, z) }
}

pub proof fn face_is_in_range(world: World, site: Site, x: Int, y: Int, z: Int) {
  require world.contents.has(x, y, z), world.contents.has(x + site.x, y + site.y, z + site.z)
  decreases world.steps.size
  claim coldest <= world.lowest_at(site, x, y, z) <= warmest

  // A mean lies between the temperature of the cell,
  is_in_range(world, x, y, z)

  // and that of the cell beyond the face.
  is_in_range(world, x + site.x, y + site.y, z + site.z)
  prove coldest <= world.temperature_at(site, x, y, z) <= warmest
  if world.steps.size > 0 { face_is_in_range(world.earlier(), site, x, y, z) }
}

pub spec fn World.is_between(self, low: Int, high: Int, x: Int, y: Int, z: Int) -> Bool {
  not @contents.has(x, y, z) or low <= @temperature(x, y, z) <= high
}

// A step leaves a cell no colder than the coldest of what it touches, and no warmer either.
pub proof fn stays_among_neighbors(
  world: World,
  weather: Minute,
  low: Int,
  high: Int,
  x: Int,
  y: Int,
  z: Int,
) {
  require world.contents.has(x, y, z), world.is_between(low, high, x, y, z)
  require world.is_between(low, high, x - 1, y, z), world.is_between(low, high, x + 1, y, z)
  require world.is_between(low, high, x, y - 1, z), world.is_between(low, high, x, y + 1, z)
  require world.is_between(low, high, x, y, z - 1), world.is_between(low, high, x, y, z + 1)
  require open_faces(world.contents, weather.is_open, x, y, z) == 0 or low <= weather.air <= high
  claim low <= world.after(weather).temperature(x, y, z) <= high

  (contents, now) = (world.contents, world.temperature(x, y, z))
  here = substance(contents, x, y, z)
  face = best_face(here.conductivity)
  tall = if here.is_air { max(face, 250) } else { face }
  side = Room { least: face * (low - now), most: face * (high - now) }
  end = Room { least: tall * (low - now), most: tall * (high - now) }
  prove end.least <= side.least <= 0 <= side.most <= end.most

  // Each face passes no more than the best one would from a neighbor at `low` or `high`.
  prove side.holds(world.rightward(x - 1, y, z), Int(x > 0)) by {
    left = side_conductance(substance(contents, x - 1, y, z), here)
    flow_is_within(left, face, world.temperature(x - 1, y, z), now, low, high)
  }

  prove side.holds(-world.rightward(x, y, z), Int(x < contents.extent.width - 1)) by {
    right = side_conductance(here, substance(contents, x + 1, y, z))
    flow_is_within(right, face, world.temperature(x + 1, y, z), now, low, high)
  }

  prove side.holds(world.backward(x, y - 1, z), Int(y > 0)) by {
    front = side_conductance(substance(contents, x, y - 1, z), here)
    flow_is_within(front, face, world.temperature(x, y - 1, z), now, low, high)
  }

  prove side.holds(-world.backward(x, y, z), Int(y < contents.extent.depth - 1)) by {
    back = side_conductance(here, substance(contents, x, y + 1, z))
    flow_is_within(back, face, world.temperature(x, y + 1, z), now, low, high)
  }

  prove end.holds(world.upward(x, y, z - 1), Int(z > 0)) by {
    (below, under) = (substance(contents, x, y, z - 1), world.temperature(x, y, z - 1))
    flow_is_within(upward_conductance(below, here), tall, under, now, low, high)
    flow_is_within(downward_conductance(below, here), tall, under, now, low, high)
  }

  prove end.holds(-world.upward(x, y, z), Int(z < contents.extent.height - 1)) by {
    (above, over) = (substance(contents, x, y, z + 1), world.temperature(x, y, z + 1))
    flow_is_within(upward_conductance(here, above), tall, over, now, low, high)
    flow_is_within(downward_conductance(here, above), tall, over, now, low, high)
  }

  open = open_faces(contents, weather.is_open, x, y, z)
  prove side.holds(world.inflow(weather, x, y, z), open) by {
    flow_is_within(surface(contents, x, y, z), face, weather.air, now, low, high)
  }

  // A face that's on the outside takes the place of one that has a neighbor.
  prove if here.is_air { not is_under_lid(contents, x, y, z) }
  (sides, gain) = (4 + Int(not here.is_air), world.gain(weather, x, y, z))
  prove sides * side.least + 2 * end.least <= gain <= sides * side.most + 2 * end.most
  heat.cannot_overshoot(here, world.heat(x, y, z), gain, low, high)
  one_step(world, weather, x, y, z)
}

// The least and the most heat that one face can give a cell.
spec data Room { least: Int, most: Int }

spec fn Room.holds(self, flow: Int, faces: Int) -> Bool { faces * @least <= flow <= faces * @most }

proof fn flow_is_within(conductance: Int, best: Int, from: Int, to: Int, low: Int, high: Int) {
  require 0 <= conductance <= best, low <= to <= high
  claim if low <= from <= high {
    best * (low - to) <= conductance * (from - to) <= best * (high - to)
  }
}
