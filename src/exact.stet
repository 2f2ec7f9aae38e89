// Proves that a vector's arithmetic gives each cell exactly the physics' heat and temperature.
part of sheet

import ./heat { downward_conductance, heat_is_bounded, sides_are_alike, upward_conductance }
import ./lanes { Lane, Matter, Neighborhood, is_temperature, through, wraps_to }
import ./patterns { Pattern, conductances, item_at }
import ./physics { is_in_range, one_step, substance, surface }
import ./sweep { passes, swept }

// An outside lane gives or takes at most this in a step, so it can't overflow between counts.
const most_outside_flow = 2_000_000
pub const steps_between_counts = 1000

spec fn is_in(place: Place, world: World) -> Bool {
  extent = world.contents.extent
  place.contents == world.contents
    and extent.width > 0
    and 0 <= place.y < extent.depth
    and 0 <= place.z < extent.height
}

// Whether each cell of a vector has its heat, and the other lanes have room to spare.
pub spec fn holds(place: Place, world: World, steps: Int, heat: Wide) -> Bool {
  opaque

  every k in 0..lanes { lane_holds(place, world, steps, heat.at(k), k) }
}

pub spec fn lane_holds(place: Place, world: World, steps: Int, heat: Int, k: Int) -> Bool {
  if place.is_cell(k) {
    heat == world.heat(place.x(k), place.y, place.z)
  } else {
    heat.abs() <= steps * most_outside_flow
  }
}

pub spec fn seen_at(place: Place, world: World, air: Temperature, k: Int) -> Int {
  if place.is_cell(k) { world.temperature(place.x(k), place.y, place.z) } else { air }
}

// Whether each cell has its temperature, and the other lanes have the air's.
pub spec fn shows(place: Place, world: World, air: Temperature, found: Narrow) -> Bool {
  opaque

  every k in 0..lanes { found[k] == seen_at(place, world, air, k) }
}

// The same, for a row that may be from another band, which leaves the other lanes at 0.
pub spec fn shows_cells(place: Place, world: World, air: Temperature, found: Narrow) -> Bool {
  shows(place, world, air, found) or shows(place, world, 0, found)
}

spec fn surrounds(place: Place, world: World, air: Temperature, near: Neighborhood) -> Bool {
  extent = place.contents.extent
  shows(place, world, air, near.here)
    and shows(Place { ..place, y: max(place.y - 1, 0) }, world, air, near.front)
    and shows(place.behind(), world, air, near.back)
    and shows_cells(Place { ..place, z: max(place.z - 1, 0) }, world, air, near.below)
    and shows_cells(
      Place { ..place, z: min(place.z + 1, extent.height - 1) },
      world,
      air,
      near.above,
    )
    and (every k in 0..lanes {
      place.x(k) < 0 or near.left[k] == seen_at(place, world, air, k - 1)
    })
    and every k in 0..lanes {
      place.x(k) >= extent.width or near.right[k] == seen_at(place, world, air, k + 1)
    }
}

pub proof fn starts_are_exact(place: Place, tables: Tables, pattern: Pattern) {
  spec world = World { contents: place.contents }
  claim if place.has_pattern(tables, pattern) {
    holds(place, world, 0, tables.starts[pattern.start])
  }
}

// The vectors give each cell the physics' temperature, which is 0 °C while its ice is melting.
pub proof fn temperatures_are_exact(
  place: Place,
  world: World,
  steps: Int,
  matter: Matter,
  heat: Wide,
  air: Temperature,
  found: Narrow,
) {
  require is_in(place, world), place.has_matter(matter, true), holds(place, world, steps, heat)
  require every k in 0..lanes { matter.shows(heat, air, found, k) }
  claim shows(place, world, air, found)

  prove every k in 0..lanes { found[k] == seen_at(place, world, air, k) } by {
    is_in_range(world, place.x(k), place.y, place.z)
  }
}

proof fn reading_is_exact(
  place: Place,
  world: World,
  steps: Int,
  tables: Tables,
  pattern: Pattern,
  heat: Wide,
  air: Temperature,
) {
  require is_in(place, world), holds(place, world, steps, heat)
  require tables.matters.get(pattern.matter) is some(matter)
    and place.has_matter(matter, pattern.has_ice)
  claim shows(place, world, air, read(tables, pattern, heat, air))

  found = read(tables, pattern, heat, air)
  temperatures_are_exact(place, world, steps, tables.matters[pattern.matter], heat, air, found)
}

// `stages` is a vector's heat before the step, and after the sweep, each seam and the exposure.
proof fn vector_is_exact(
  place: Place,
  world: World,
  steps: Int,
  weather: Minute,
  tables: Tables,
  pattern: Pattern,
  near: Neighborhood,
  stages: [Wide; 5],
) {
  spec lower = item_at(tables.seams, pattern.seam_below)
  spec upper = item_at(tables.seams, pattern.seam_above)
  spec exposure = item_at(
    tables.exposures,
    if weather.is_open { pattern.open_exposure } else { pattern.shut_exposure },
  )

  require is_in(place, world), 0 <= steps < steps_between_counts
  require place.has_pattern(tables, pattern), surrounds(place, world, weather.air, near)
  require holds(place, world, steps, stages[0]),
    stages[1] == swept(tables, pattern, stages[0], near)
  require passes(lower, near.here, near.below, stages[1], stages[2])
  require passes(upper, near.here, near.above, stages[2], stages[3])
  require passes(exposure, near.here, [weather.air; lanes], stages[3], stages[4])

  claim holds(place, world.after(weather), steps + 1, stages[4])

  faces = tables.faces[pattern.faces]
  prove every k in 0..lanes {
    lane_holds(place, world.after(weather), steps + 1, stages[4].at(k), k)
  } by {
    neighbors_are_in_range(place, world, weather.air, near, k)
    prove faces.is_sound(k) and faces.sides(k) == place.sides(k)
    prove faces.gives(stages[0], near, stages[1], k)
    prove wraps_to(stages[1].at(k) + from_below(place, near, k), stages[2].at(k))
    prove wraps_to(stages[2].at(k) + from_above(place, near, k), stages[3].at(k))
    prove conductances(exposure, k)
      == (place.exposure(k, weather.is_open), place.exposure(k, weather.is_open))
    prove wraps_to(stages[3].at(k) + from_air(place, weather, near, k), stages[4].at(k))
    lane_is_exact(place, world, steps, weather, near, k, stages[0].at(k), stages[4].at(k))
  }
}

proof fn exposure_is_gentle(
  place: Place,
  world: World,
  weather: Minute,
  tables: Tables,
  pattern: Pattern,
  now: Narrow,
) {
  spec item = if weather.is_open { pattern.open_exposure } else { pattern.shut_exposure }

  require is_in(place, world),
    place.has_pattern(tables, pattern),
    shows(place, world, weather.air, now)

  claim is_gentle(item_at(tables.exposures, item), now)

  prove place.has_exposure(item_at(tables.exposures, item), weather.is_open)
  prove every k in 0..lanes { is_temperature(now[k]) } by {
    is_in_range(world, place.x(k), place.y, place.z)
  }
}

spec fn from_below(place: Place, near: Neighborhood, k: Lane) -> Int {
  (down, up) = place.seam(k, place.z - 1)
  through(down, up, near.below[k] - near.here[k])
}

spec fn from_above(place: Place, near: Neighborhood, k: Lane) -> Int {
  (down, up) = place.seam(k, place.z + 1)
  through(up, down, near.above[k] - near.here[k])
}

spec fn from_air(place: Place, weather: Minute, near: Neighborhood, k: Lane) -> Int {
  place.exposure(k, weather.is_open) * (weather.air - near.here[k])
}

// All that the four stages add to a lane.
spec fn added(place: Place, weather: Minute, near: Neighborhood, k: Lane) -> Int {
  place.sides(k).gain(near, k)
    + from_below(place, near, k)
    + from_above(place, near, k)
    + from_air(place, weather, near, k)
}

proof fn neighbors_are_in_range(
  place: Place,
  world: World,
  air: Temperature,
  near: Neighborhood,
  k: Lane,
) {
  require is_in(place, world), surrounds(place, world, air, near)
  claim near.is_in_range(place.sides(k), k)

  (x, y, z) = (place.x(k), place.y, place.z)
  is_in_range(world, x, y, z)
  is_in_range(world, x - 1, y, z)
  is_in_range(world, x + 1, y, z)
  is_in_range(world, x, y - 1, z)
  is_in_range(world, x, y + 1, z)
  is_in_range(world, x, y, z - 1)
  is_in_range(world, x, y, z + 1)
}

// The exact sum fits in 32 bits, so wrapping on the way to it loses nothing.
proof fn lane_is_exact(
  place: Place,
  world: World,
  steps: Int,
  weather: Minute,
  near: Neighborhood,
  k: Lane,
  before: i32,
  after: i32,
) {
  require is_in(place, world), 0 <= steps < steps_between_counts
  require surrounds(place, world, weather.air, near), lane_holds(place, world, steps, before, k)
  require wraps_to(before + added(place, weather, near, k), after)
  claim after == before + added(place, weather, near, k)
  claim lane_holds(place, world.after(weather), steps + 1, after, k)

  (x, y, z, next) = (place.x(k), place.y, place.z, world.after(weather))
  if place.is_cell(k) {
    cell_gains_its_share(place, world, weather, near, k)
    one_step(world, weather, x, y, z)
    is_in_range(next, x, y, z)
    heat_is_bounded(substance(world.contents, x, y, z), next.heat(x, y, z))
  } else {
    neighbors_are_in_range(place, world, weather.air, near, k)
    sides = place.sides(k)
    (left, right) = (near.left[k] - near.here[k], near.right[k] - near.here[k])
    prove added(place, weather, near, k) == sides.left * left + sides.right * right
    prove 0 <= sides.left <= 200 and 0 <= sides.right <= 200
    prove sides.left == 0 or sides.right == 0
    prove added(place, weather, near, k).abs() <= most_outside_flow
  }
}

proof fn cell_gains_its_share(
  place: Place,
  world: World,
  weather: Minute,
  near: Neighborhood,
  k: Lane,
) {
  require is_in(place, world), place.is_cell(k), surrounds(place, world, weather.air, near)
  claim added(place, weather, near, k) == world.gain(weather, place.x(k), place.y, place.z)

  (contents, x, y, z) = (world.contents, place.x(k), place.y, place.z)
  (here, now, sides) = (substance(contents, x, y, z), near.here[k], place.sides(k))
  prove now == world.temperature(x, y, z)
  from_outside = surface(contents, x, y, z) * (weather.air - now)
  is_leftmost = Int(x == 0)
  is_rightmost = Int(x == contents.extent.width - 1 and not contents.has_mirror_on_right)
  prove sides.left * (near.left[k] - now)
    == world.rightward(x - 1, y, z) + is_leftmost * from_outside
  prove sides.right * (near.right[k] - now)
    == -world.rightward(x, y, z) + is_rightmost * from_outside
  prove from_air(place, weather, near, k)
    == world.inflow(weather, x, y, z) - (is_leftmost + is_rightmost) * from_outside

  prove near.front[k] == world.temperature(x, max(y - 1, 0), z)
  sides_are_alike(here, substance(contents, x, y - 1, z))
  prove sides.front * (near.front[k] - now) == world.backward(x, y - 1, z)
  prove near.back[k] == world.temperature(x, place.behind().y, z)
  prove sides.back * (near.back[k] - now) == -world.backward(x, y, z)

  bottom_face_is_exact(place, world, weather.air, near, k)
  top_face_is_exact(place, world, weather.air, near, k)
}

// A seam makes up the difference between a block's own faces and the one toward its neighbor.
proof fn bottom_face_is_exact(
  place: Place,
  world: World,
  air: Temperature,
  near: Neighborhood,
  k: Lane,
) {
  spec (x, y, z, sides) = (place.x(k), place.y, place.z, place.sides(k))

  require is_in(place, world), place.is_cell(k), shows(place, world, air, near.here)
  require shows_cells(Place { ..place, z: max(z - 1, 0) }, world, air, near.below)

  claim through(sides.downward, sides.upward, near.below[k] - near.here[k])
      + from_below(place, near, k)
    == world.upward(x, y, z - 1)

  prove near.here[k] == world.temperature(x, y, z)
  prove near.below[k] == world.temperature(x, y, max(z - 1, 0))
  (here, there) =
    (substance(world.contents, x, y, z), substance(world.contents, x, y, max(z - 1, 0)))
  (down, up) = (downward_conductance(here, there), upward_conductance(here, there))
  sides_are_alike(here, there)
  prove through(down, up, near.below[k] - near.here[k]) == world.upward(x, y, z - 1)
  prove place.seam(k, z - 1) == (down - sides.downward, up - sides.upward)
}

proof fn top_face_is_exact(
  place: Place,
  world: World,
  air: Temperature,
  near: Neighborhood,
  k: Lane,
) {
  spec (x, y, z, sides) = (place.x(k), place.y, place.z, place.sides(k))
  spec over = min(z + 1, world.contents.extent.height - 1)

  require is_in(place, world), place.is_cell(k), shows(place, world, air, near.here)
  require shows_cells(Place { ..place, z: over }, world, air, near.above)

  claim through(sides.upward, sides.downward, near.above[k] - near.here[k])
      + from_above(place, near, k)
    == -world.upward(x, y, z)

  prove near.here[k] == world.temperature(x, y, z)
  prove near.above[k] == world.temperature(x, y, over)
  (here, there) = (substance(world.contents, x, y, z), substance(world.contents, x, y, over))
  (down, up) = (downward_conductance(here, there), upward_conductance(here, there))
  prove through(up, down, near.above[k] - near.here[k]) == -world.upward(x, y, z)
  prove place.seam(k, z + 1) == (down - sides.downward, up - sides.upward)
}
