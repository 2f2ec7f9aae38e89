// Says what a band holds between steps, and partway through one. None of this is compiled.
part of band

pub spec fn Band.depth(self) -> Int { @world.contents.extent.depth }

pub spec fn Band.scene(self, y: Int) -> Scene {
  Scene { world: @world, shape: @shape, y, steps: @uncounted_steps }
}

pub spec fn Band.has(self, point: Point) -> Bool {
  @world.contents.has(point.x, point.y, point.z) and @shape.bottom <= point.z < @shape.top()
}

spec fn Band.holds(self, strip: Strip) -> Bool {
  strip.column < @shape.columns and @shape.has_row(strip.z)
}

pub spec fn Band.has_lane(self, strip: Strip, lane: Int) -> Bool {
  @shape.fits(@world.contents)
    and @shape.has_row(strip.z)
    and strip.place(@world).has_site(lane, strip.site)
}

spec fn Band.is_laid_out(self, tables: Tables) -> Bool {
  @shape.fits(@world.contents)
    and are_routes(@routes, @shape, tables, @world.contents)
    and @cell_watch.keeps_up(@shape, tables, @world)
    and @face_watch.keeps_up(@shape, tables, @world)
    and @here.size == @shape.sheet_size()
    and @other.size == @shape.sheet_size()
}

// Whether each of its cells has exactly the heat that the physics gives it.
pub spec fn Band.follows(self, tables: Tables) -> Bool {
  opaque

  @is_laid_out(tables) and @uncounted_steps < steps_between_counts and @scene(0).fills(@heat)
}

pub spec fn Band.is_observed(self, tables: Tables) -> Bool {
  opaque

  @cell_watch.is_up_to_date(@shape, @world) and @face_watch.has_seen(@shape, tables, @world, 0)
}

// Whether it has a row for each side of the band that has another band there.
spec fn Borders.suit(self, contents: Contents, shape: Shape) -> Bool {
  size = contents.extent.depth * shape.columns
  @below.size == (if shape.bottom == 0 { 0 } else { size })
    and @above.size == if shape.top() == contents.extent.height { 0 } else { size }
}

// `reach` is 1 for the rows just outside the band, and 0 for its own lowest and highest.
spec fn has_borders(scene: Scene, borders: Borders, reach: Int) -> Bool {
  shape = scene.shape
  borders.suit(scene.world.contents, shape)
    and (borders.below.is_empty() or scene.has_row(borders.below, shape.bottom - reach))
    and (borders.above.is_empty() or scene.has_row(borders.above, shape.top() - 1 + reach))
}

// Whether these are the temperatures of the whole row at the height `z`.
pub spec fn is_row(row: [Narrow], world: World, columns: Int, z: Int) -> Bool {
  opaque

  depth = world.contents.extent.depth
  row.size == depth * columns and every y in 0..depth {
    0 <= y * columns <= row.size - columns and every column in 0..columns {
      shows(Place { contents: world.contents, column, y, z }, world, 0, row[y * columns + column])
    }
  }
}

pub spec fn Borders.are_of(self, world: World, shape: Shape, reach: Int) -> Bool {
  (lowest, highest) = (shape.bottom - reach, shape.top() - 1 + reach)
  (if shape.bottom == 0 { @below.is_empty() } else { is_row(@below, world, shape.columns, lowest) })
    and if shape.top() == world.contents.extent.height {
      @above.is_empty()
    } else {
      is_row(@above, world, shape.columns, highest)
    }
}

proof fn borders_sheet_by_sheet(borders: Borders, scene: Scene, reach: Int) {
  spec contents = scene.world.contents

  require scene.shape.fits(contents)

  claim borders.are_of(scene.world, scene.shape, reach)
    == (borders.suit(contents, scene.shape)
      and every y in 0..contents.extent.depth { has_borders(scene.at(y), borders, reach) })
}

spec fn Borders.differ_only(self, other: Borders, from: Int, to: Int) -> Bool {
  differ_only(@below, other.below, from, to) and differ_only(@above, other.above, from, to)
}

spec fn differ_only<T: Exact + Equal>(one: [T], other: [T], from: Int, to: Int) -> Bool {
  one.size == other.size and every at in 0..one.size { from <= at < to or one[at] == other[at] }
}

// Whether the sheets in front of this one have been through the step, and the rest haven't.
spec fn is_split(scene: Scene, weather: Minute, heat: [Wide], borders: Borders) -> Bool {
  (depth, after) = (scene.world.contents.extent.depth, scene.after(weather))
  heat.size == (depth + 1) * scene.shape.slots()
    and after.are_in(heat, 0, scene.y)
    and scene.are_in(heat, scene.y, depth)
    and borders.suit(scene.world.contents, scene.shape)
    and (every y in 0..scene.y { has_borders(after.at(y), borders, 0) })
    and every y in scene.y..depth { has_borders(scene.at(y), borders, 1) }
}

// Whether a step has everything ready for this sheet.
spec fn is_reached(
  scene: Scene,
  weather: Minute,
  heat: [Wide],
  borders: Borders,
  here: [i16],
  other: [i16],
) -> Bool {
  is_split(scene, weather, heat, borders)
    and here.size == scene.shape.sheet_size()
    and other.size == here.size
    and (scene.y == scene.world.contents.extent.depth
      or (scene.has_temperatures(here, weather.air)
        and scene.front().has_temperatures(other, weather.air)))
}

proof fn sheet_of(scene: Scene, heat: [Wide]) {
  spec (first, slots) = (scene.y * scene.shape.slots(), scene.shape.slots())

  require scene.is_in(heat)

  claim scene.has_heat(heat[first..first + slots])
}

// Only this sheet has changed, and perhaps the spare one.
proof fn sheet_is_replaced(scene: Scene, rest: Scene, before: [Wide], heat: [Wide]) {
  spec (depth, slots) = (scene.world.contents.extent.depth, scene.shape.slots())
  spec first = scene.y * slots

  require 0 <= scene.y < depth, rest.shape == scene.shape
  require heat.size == (depth + 1) * slots, before.size == heat.size
  require scene.are_in(before, 0, scene.y), rest.are_in(before, scene.y, depth)
  require every at in 0..depth * slots { first <= at < first + slots or heat[at] == before[at] }
  require scene.has_heat(heat[first..first + slots])

  claim scene.are_in(heat, 0, scene.y + 1) and rest.are_in(heat, scene.y + 1, depth)
}

proof fn sheet_is_done(
  scene: Scene,
  weather: Minute,
  before: [Wide],
  heat: [Wide],
  taken: Borders,
  borders: Borders,
) {
  spec (depth, slots) = (scene.world.contents.extent.depth, scene.shape.slots())
  spec (first, border) = (scene.y * slots, scene.y * scene.shape.columns)

  require 0 <= scene.y < depth, is_split(scene, weather, before, taken), heat.size == before.size
  require every at in 0..depth * slots { first <= at < first + slots or heat[at] == before[at] }
  require scene.after(weather).has_heat(heat[first..first + slots])
  require has_borders(scene.after(weather), borders, 0)
  require borders.differ_only(taken, border, border + scene.shape.columns)

  claim is_split(scene.at(scene.y + 1), weather, heat, borders)

  sheet_is_replaced(scene.after(weather), scene, before, heat)
}
