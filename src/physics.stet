// What the simulation means: each cell's heat after any number of steps, in exact arithmetic.
//
// None of this is compiled. The plain step and the vector step are both proved to follow it.
part conservation, overshoot

import ./contents { Cartons, Contents, Refill, is_refilled }
import ./day { Minute }
import ./geometry { Block, Extent, Point, Site }
import ./heat { Substance }
import ./heat { downward_conductance, side_conductance, surface_conductance, upward_conductance }

// A box since it was packed, or since its last stop, and the weather of each step in that time.
pub spec data World { contents: Contents, carried: Carried = Carried {}, steps: List<Minute> = [] }

// The heat that each cell had straight after a stop, by z, y and x. It's empty before the first.
pub spec data Carried { layers: List<List<List<Int>>> = [] }

spec fn Carried.at(self, x: Int, y: Int, z: Int) -> Int? {
  (try (try @layers.get(z)).get(y)).get(x)
}

// The heat that a cell starts with. No cell's temperature is ever out of range, but a World has to
// mean something whatever it's given.
pub spec fn first_heat(contents: Contents, carried: Carried, x: Int, y: Int, z: Int) -> Int {
  opaque

  claim substance(contents, x, y, z).can_hold(result)

  cell = contents.cell_at(x, y, z)
  if carried.at(x, y, z) is some(heat) and cell.substance.can_hold(heat) { return heat }
  cell.heat()
}

// A box whose cells start with the given heat.
pub spec fn world_from(contents: Contents, heat: fn(Int, Int, Int) -> Int) -> World {
  claim result.contents == contents and result.steps.size == 0
  claim every point: Point {
    (x, y, z) = (point.x, point.y, point.z)
    if contents.has(x, y, z) and substance(contents, x, y, z).can_hold(heat(x, y, z)) {
      first_heat(contents, result.carried, x, y, z) == heat(x, y, z)
    }
  }

  Extent { width, depth, height } = contents.extent
  layers = range_list(0, height).map(z => {
    range_list(0, depth).map(y => range_list(0, width).map(x => heat(x, y, z)))
  })

  World { contents, carried: Carried { layers } }
}

pub spec fn World.after(self, weather: Minute) -> World {
  World { ..self, steps: @steps + [weather] }
}

pub spec fn World.after_steps(self, count: Int, weather: Minute) -> World {
  claim result.contents == @contents

  if count <= 0 { self } else { @after_steps(count - 1, weather).after(weather) }
}

// The box straight after a stop. The fresh cells are as they'd be when packed, and the rest keep
// their heat.
pub spec fn World.repacked(self, contents: Contents, refills: [Refill]) -> World {
  opaque

  claim result.contents == contents and result.steps.size == 0

  world_from(contents, (x, y, z) => {
    if is_refilled(refills, x, y, z) { contents.cell_at(x, y, z).heat() } else { @heat(x, y, z) }
  })
}

pub spec fn World.earlier(self) -> World {
  World { ..self, steps: @steps[..max(@steps.size - 1, 0)] }
}

pub spec fn World.heat(self, x: Int, y: Int, z: Int) -> Int {
  opaque

  decreases (@steps.size, 0)

  weather = @steps.last() else return first_heat(@contents, @carried, x, y, z)
  @earlier().heat(x, y, z) + @earlier().gain(weather, x, y, z)
}

pub spec fn World.temperature(self, x: Int, y: Int, z: Int) -> Int {
  opaque

  decreases (@steps.size, 1)

  substance(@contents, x, y, z).temperature_at(@heat(x, y, z))
}

// The coldest that a cell has been, at the start or after any step.
pub spec fn World.lowest(self, x: Int, y: Int, z: Int) -> Int {
  opaque

  decreases @steps.size

  now = @temperature(x, y, z)
  if @steps.size == 0 { now } else { min(now, @earlier().lowest(x, y, z)) }
}

pub spec fn World.highest(self, x: Int, y: Int, z: Int) -> Int {
  opaque

  decreases @steps.size

  now = @temperature(x, y, z)
  if @steps.size == 0 { now } else { max(now, @earlier().highest(x, y, z)) }
}

// A face has the mean of the temperatures on its two sides, weighted by their conductivities and
// rounded down. A cell's middle has that cell on both sides.
pub spec fn World.temperature_at(self, site: Site, x: Int, y: Int, z: Int) -> Int {
  opaque

  claim if site is :middle { result == @temperature(x, y, z) }

  (near, far) = weights(@contents, site, x, y, z)
  beyond = @temperature(x + site.x, y + site.y, z + site.z)
  (near * @temperature(x, y, z) + far * beyond).floor_div(near + far)
}

pub spec fn weights(contents: Contents, site: Site, x: Int, y: Int, z: Int) -> (Int, Int) {
  beyond = substance(contents, x + site.x, y + site.y, z + site.z)
  (substance(contents, x, y, z).conductivity, beyond.conductivity)
}

// The coldest that it has been there, at the start or after any step.
pub spec fn World.lowest_at(self, site: Site, x: Int, y: Int, z: Int) -> Int {
  opaque

  decreases @steps.size
  claim if site is :middle { result == @lowest(x, y, z) }

  now = @temperature_at(site, x, y, z)
  if @steps.size == 0 { now } else { min(now, @earlier().lowest_at(site, x, y, z)) }
}

pub spec fn World.has_frozen(self, cartons: Cartons) -> Bool {
  opaque

  any block in cartons.blocks {
    any point: Point {
      any site: Site {
        block.has_site(point, site)
          and @lowest_at(site, point.x, point.y, point.z) < cartons.limits.freezes
      }
    }
  }
}

// Warmth is judged in the cells alone.
pub spec fn World.has_overheated(self, cartons: Cartons) -> Bool {
  opaque

  any block in cartons.blocks {
    any point: Point {
      block.has(point) and @highest(point.x, point.y, point.z) > cartons.limits.warm
    }
  }
}

// Whether its heat is anywhere from where its ice starts to melt to where it's gone.
pub spec fn World.is_melting(self, x: Int, y: Int, z: Int) -> Bool {
  0 <= @heat(x, y, z) <= substance(@contents, x, y, z).latent
}

// What the next step gives a cell: all that crosses its six faces, and what comes from outside.
pub spec fn World.gain(self, weather: Minute, x: Int, y: Int, z: Int) -> Int {
  opaque

  decreases (@steps.size, 3)

  @rightward(x - 1, y, z)
    - @rightward(x, y, z)
    + @backward(x, y - 1, z)
    - @backward(x, y, z)
    + @upward(x, y, z - 1)
    - @upward(x, y, z)
    + @inflow(weather, x, y, z)
}

// The heat that goes from a cell to the one on its right. None does unless both are in the box.
pub spec fn World.rightward(self, x: Int, y: Int, z: Int) -> Int {
  opaque

  decreases (@steps.size, 2)

  if not (@contents.has(x, y, z) and @contents.has(x + 1, y, z)) { return 0 }
  side_conductance(substance(@contents, x, y, z), substance(@contents, x + 1, y, z))
    * (@temperature(x, y, z) - @temperature(x + 1, y, z))
}

pub spec fn World.backward(self, x: Int, y: Int, z: Int) -> Int {
  opaque

  decreases (@steps.size, 2)

  if not (@contents.has(x, y, z) and @contents.has(x, y + 1, z)) { return 0 }
  side_conductance(substance(@contents, x, y, z), substance(@contents, x, y + 1, z))
    * (@temperature(x, y, z) - @temperature(x, y + 1, z))
}

pub spec fn World.upward(self, x: Int, y: Int, z: Int) -> Int {
  opaque

  decreases (@steps.size, 2)

  if not (@contents.has(x, y, z) and @contents.has(x, y, z + 1)) { return 0 }
  (lower, upper) = (substance(@contents, x, y, z), substance(@contents, x, y, z + 1))
  lift = @temperature(x, y, z) - @temperature(x, y, z + 1)
  if lift > 0 {
    upward_conductance(lower, upper) * lift
  } else {
    downward_conductance(lower, upper) * lift
  }
}

// The heat that comes to a cell from the day's air.
pub spec fn World.inflow(self, weather: Minute, x: Int, y: Int, z: Int) -> Int {
  opaque

  decreases (@steps.size, 2)

  open_faces(@contents, weather.is_open, x, y, z)
    * (surface(@contents, x, y, z) * (weather.air - @temperature(x, y, z)))
}

pub spec fn substance(contents: Contents, x: Int, y: Int, z: Int) -> Substance {
  contents.cell_at(x, y, z).substance
}

pub spec fn surface(contents: Contents, x: Int, y: Int, z: Int) -> Int {
  surface_conductance(substance(contents, x, y, z), contents.cell_size)
}

// How many of a cell's faces meet the day's air.
pub spec fn open_faces(contents: Contents, is_open: Bool, x: Int, y: Int, z: Int) -> Int {
  extent = contents.extent
  Int(x == 0)
    + Int(x == extent.width - 1 and not contents.has_mirror_on_right)
    + Int(y == 0)
    + Int(y == extent.depth - 1 and not contents.has_mirror_behind)
    + Int(z == 0)
    + Int(z == extent.height - 1)
    + Int(is_open and is_under_lid(contents, x, y, z))
}

// Whether it's a solid cell with nothing but air between it and the lid.
pub spec fn is_under_lid(contents: Contents, x: Int, y: Int, z: Int) -> Bool {
  opaque

  contents.inside.covers(x, y)
    and 0 <= z < contents.inside.top()
    and not substance(contents, x, y, z).is_air
    and every above in z + 1..contents.inside.top() { substance(contents, x, y, above).is_air }
}

pub proof fn one_step(world: World, weather: Minute, x: Int, y: Int, z: Int) {
  claim world.after(weather).heat(x, y, z) == world.heat(x, y, z) + world.gain(weather, x, y, z)

  prove world.after(weather).earlier() == world
}

pub proof fn steps_widen_extremes(
  world: World,
  count: Int,
  weather: Minute,
  site: Site,
  x: Int,
  y: Int,
  z: Int,
) {
  spec next = world.after_steps(count, weather)

  decreases count

  claim next.lowest_at(site, x, y, z) <= world.lowest_at(site, x, y, z)
  claim next.highest(x, y, z) >= world.highest(x, y, z)

  if count > 0 {
    steps_widen_extremes(world, count - 1, weather, site, x, y, z)
    prove next.earlier() == world.after_steps(count - 1, weather)
  }
}

pub proof fn starts_as_packed(world: World, x: Int, y: Int, z: Int) {
  spec cell = world.contents.cell_at(x, y, z)

  require world == World { contents: world.contents }

  claim world.heat(x, y, z) == cell.substance.heat_at(cell.temperature)
  claim world.temperature(x, y, z) == cell.temperature
}

// A fresh cell is as its line describes it, and every other cell keeps its heat.
pub proof fn stops_keep_heat(world: World, contents: Contents, refills: [Refill], point: Point) {
  spec (x, y, z) = (point.x, point.y, point.z)

  require contents.is_refill_of(world.contents, refills), contents.has(x, y, z)

  claim world.repacked(contents, refills).heat(x, y, z)
    == if is_refilled(refills, x, y, z) {
      contents.cell_at(x, y, z).heat()
    } else {
      world.heat(x, y, z)
    }

  is_in_range(world, x, y, z)
}

// Melting ice stays at its melting point until it is gone.
pub proof fn melting_ice_stays_at_zero(world: World, x: Int, y: Int, z: Int) {
  require world.is_melting(x, y, z)
  claim world.temperature(x, y, z) == 0
}
