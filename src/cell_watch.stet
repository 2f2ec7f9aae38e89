// Keeps the lowest and highest temperatures that each of a band's cartons' cells has had.
import ./contents { Contents }
import ./day { Minute }
import ./geometry { Point }
import ./heat { Temperature, coldest, warmest }
import ./history { History }
import ./lanes { Extremes, Lane, Narrow, Wide, lanes, load }
import ./patterns { Place, Tables }
import ./physics { World }
import ./route { Route, are_routes, reached }
import ./shape { Shape, index_of }
import ./sheet { Scene, shows, temperatures_are_exact }

// A vector that has part of a carton. `index` is where its heat is in the band's, and `at` is where
// it is in a sheet of temperatures.
data Watched { index: u32, at: u32, matter: u32 }

// The lists have an item for each such vector, in the order of the band's heat.
pub type CellWatch {
  watched: List<Watched>,
  pub readonly extremes: List<Extremes>,
  latest: List<Narrow>,
}

spec fn Watched.fits(self, shape: Shape, tables: Tables, contents: Contents) -> Bool {
  opaque

  place = shape.place_of(contents, @index)
  @at == shape.at(@index % shape.slots())
    and tables.matters.get(@matter) is some(matter)
    and place.has_matter(matter, true)
}

// The index after the last of the first `count` vectors.
spec fn past(watched: [Watched], count: Int) -> Int {
  if 0 < count <= watched.size { watched[count - 1].index + 1 } else { 0 }
}

// Whether the vectors are in order before `end`, and each has its own constants.
spec fn are_watched(
  watched: [Watched],
  shape: Shape,
  tables: Tables,
  contents: Contents,
  end: Int,
) -> Bool {
  every at, vector in watched {
    past(watched, at) <= vector.index < end and vector.fits(shape, tables, contents)
  }
}

// Whether the extremes lack nothing but, perhaps, the present temperatures.
spec fn trails(place: Place, world: World, seen: Extremes) -> Bool {
  opaque

  every k in 0..lanes {
    (x, y, z) = (place.x(k), place.y, place.z)
    not place.is_cell(k)
      or (min(Int(seen.lowest[k]), world.temperature(x, y, z)) == world.lowest(x, y, z)
        and max(Int(seen.highest[k]), world.temperature(x, y, z)) == world.highest(x, y, z))
  }
}

pub spec fn is_current(place: Place, world: World, seen: Extremes) -> Bool {
  opaque

  every k in 0..lanes {
    (x, y, z) = (place.x(k), place.y, place.z)
    not place.is_cell(k)
      or (seen.lowest[k] == world.lowest(x, y, z) and seen.highest[k] == world.highest(x, y, z))
  }
}

pub spec fn CellWatch.covers(self, shape: Shape, tables: Tables, contents: Contents) -> Bool {
  shape.fits(contents)
    and are_watched(@watched, shape, tables, contents, contents.extent.depth * shape.slots())
    and @extremes.size == @watched.size
    and @latest.size == @watched.size
}

// Whether the first `count` vectors, which are those in front of the scene's sheet, are ready for
// the step after this one, and the rest are ready for this one.
pub spec fn CellWatch.is_split(
  self,
  scene: Scene,
  tables: Tables,
  weather: Minute,
  count: Int,
) -> Bool {
  opaque

  (world, first) = (scene.world, scene.y * scene.shape.slots())
  @covers(scene.shape, tables, world.contents)
    and 0 <= count <= @watched.size
    and past(@watched, count) <= first
    and (count == @watched.size or first <= @watched[count].index)
    and @trail(scene.shape, world.after(weather), 0, count)
    and @trail(scene.shape, world, count, @watched.size)
}

spec fn CellWatch.trail(self, shape: Shape, world: World, from: Int, to: Int) -> Bool {
  0 <= from and to <= @watched.size and to <= @extremes.size and every at in from..to {
    trails(shape.place_of(world.contents, @watched[at].index), world, @extremes[at])
  }
}

// Whether it has missed no step.
pub spec fn CellWatch.keeps_up(self, shape: Shape, tables: Tables, world: World) -> Bool {
  opaque

  @covers(shape, tables, world.contents) and @trail(shape, world, 0, @watched.size)
}

pub proof fn CellWatch.starts_and_ends(
  self,
  scene: Scene,
  tables: Tables,
  weather: Minute,
  count: Int,
) {
  spec shape = scene.shape
  spec world = scene.world
  claim if @keeps_up(shape, tables, world) { @is_split(scene.at(0), tables, weather, 0) }
  claim if @is_split(scene.at(world.contents.extent.depth), tables, weather, count) {
    @keeps_up(shape, tables, world.after(weather))
  }
}

spec fn CellWatch.has_seen(self, shape: Shape, world: World, count: Int) -> Bool {
  count <= @watched.size
    and count <= @extremes.size
    and count <= @latest.size
    and every at in 0..count {
      place = shape.place_of(world.contents, @watched[at].index)
      is_current(place, world, @extremes[at]) and shows(place, world, 0, @latest[at])
    }
}

// Whether it has the present temperatures too.
pub spec fn CellWatch.is_up_to_date(self, shape: Shape, world: World) -> Bool {
  @has_seen(shape, world, @watched.size)
}

pub fn CellWatch.new(
  world: ProofOnly<World>,
  shape: Shape,
  routes: [Route],
  tables: Tables,
) -> CellWatch {
  spec contents = world.contents
  spec is_routed = shape.fits(contents) and are_routes(routes, shape, tables, contents)
  claim if is_routed and world.steps.size == 0 { result.keeps_up(shape, tables, world) }

  var watched = List<Watched>()
  for index, route in routes {
    invariant if is_routed {
      are_watched(watched, shape, tables, contents, reached(routes, index) * shape.slots())
    }

    for y in route.front..route.end {
      invariant if is_routed {
        are_watched(watched, shape, tables, contents, y * shape.slots())
      }

      for at, slot in route.slots {
        invariant if is_routed {
          are_watched(watched, shape, tables, contents, y * shape.slots() + at)
        }

        proof if is_routed {
          index_of(shape, y, at)
          prove shape.place(contents, y, at).has_pattern(tables, route.patterns[at])
        }

        if not slot.has_carton { continue }
        vector = Watched {
          index: u32(y * shape.slots() + at),
          at: shape.offset(at),
          matter: slot.matter,
        }

        prove if is_routed { vector.fits(shape, tables, contents) }
        watched.push(vector)
      }
    }
  }

  unseen = Extremes { lowest: [warmest; lanes], highest: [coldest; lanes] }

  CellWatch {
    extremes: List.filled(watched.size, unseen),
    latest: List.filled(watched.size, [i16(0); lanes]),
    watched,
  }
}

pub fn CellWatch.size(self) -> Size { @watched.size }

// Takes in a sheet's temperatures from before its step. Its heat ends at `end`, and `count` is how
// many vectors have been taken in so far.
pub inline fn CellWatch.take_in(
  edit self,
  scene: ProofOnly<Scene>,
  tables: ProofOnly<Tables>,
  weather: ProofOnly<Minute>,
  here: [i16],
  end: Size,
  edit count: Size,
) {
  spec shape = scene.shape
  spec world = scene.world
  proved require @is_split(scene, tables, weather, count), end == (scene.y + 1) * shape.slots()
  proved require scene.is_real(), scene.has_temperatures(here, weather.air)
  claim @is_split(scene.at(scene.y + 1), tables, weather, count)

  while count < @watched.size and @watched[count].index < end {
    invariant @trail(shape, world.after(weather), 0, count)
      and @trail(shape, world, count, @watched.size)

    spec (vector, before) = (@watched[count], @extremes[count])
    now = load(here, @watched[count].at)
    @extremes[count].widen(now)
    proof {
      slot = vector.index - scene.y * shape.slots()
      index_of(shape, scene.y, slot)
      prove vector.fits(shape, tables, world.contents)
      prove shows(scene.place(slot), world, weather.air, now)
      widening_catches_up(scene.place(slot), world, weather.air, before, now, @extremes[count])
      current_trails_next(scene.place(slot), world, weather, @extremes[count])
    }

    count += 1
  }
}

proof fn widening_catches_up(
  place: Place,
  world: World,
  air: Temperature,
  before: Extremes,
  now: Narrow,
  seen: Extremes,
) {
  require trails(place, world, before), shows(place, world, air, now)
  require every k in 0..lanes {
    seen.lowest[k] == min(before.lowest[k], now[k])
      and seen.highest[k] == max(before.highest[k], now[k])
  }

  claim is_current(place, world, seen) and trails(place, world, seen)
}

proof fn current_trails_next(place: Place, world: World, weather: Minute, seen: Extremes) {
  spec next = world.after(weather)

  require is_current(place, world, seen)

  claim trails(place, next, seen)
}

// Takes in the present temperatures.
pub simd fn CellWatch.observe(edit self, scene: ProofOnly<Scene>, tables: Tables, heat: [Wide]) {
  spec shape = scene.shape
  spec world = scene.world
  proved require @keeps_up(shape, tables, world), scene.fills(heat)
  claim @keeps_up(shape, tables, world) and @is_up_to_date(shape, world)

  for at, vector in @watched {
    spec (place, before) = (shape.place_of(world.contents, vector.index), @extremes[at])
    matter = tables.matters[vector.matter]
    now = matter.temperatures(heat[vector.index], 0)
    @latest[at] = now
    @extremes[at].widen(now)
    proof {
      y = vector.index / shape.slots()
      prove scene.at(y).is_in(heat)
      temperatures_are_exact(place, world, scene.steps, matter, heat[vector.index], 0, now)
      widening_catches_up(place, world, 0, before, now, @extremes[at])
    }
  }
}

// Returns the position of the vector whose heat is at `index`, if it has part of a carton.
pub fn CellWatch.find(self, index: Size) -> Size? {
  claim if result is some(at) { @watches(at, index) }

  at = @watched.partition_point(vector => vector.index < index)
  if (try @watched.get(at)).index == index { at } else { none }
}

pub spec fn CellWatch.watches(self, at: Int, index: Int) -> Bool {
  0 <= at < @watched.size and @watched[at].index == index
}

// Whether a lane of the vector at `at` has what the cell has been through, and its temperature now.
pub spec fn CellWatch.knows(self, at: Size, lane: Lane, world: World, cell: Point) -> Bool {
  at < @extremes.size
    and at < @latest.size
    and @extremes[at].lowest[lane] == world.lowest(cell.x, cell.y, cell.z)
    and @extremes[at].highest[lane] == world.highest(cell.x, cell.y, cell.z)
    and @latest[at][lane] == world.temperature(cell.x, cell.y, cell.z)
}

// It counts none of the cell's faces, so its coldest is its lowest.
pub fn CellWatch.history(self, at: Size, lane: Lane) -> History {
  lowest = Temperature(@extremes[at].lowest[lane])
  History { lowest, highest: Temperature(@extremes[at].highest[lane]), coldest: lowest }
}

pub fn CellWatch.temperature(self, at: Size, lane: Lane) -> Temperature {
  Temperature(@latest[at][lane])
}
