// Steps a band of the grid, which is all the cells between two heights.
//
// Only heat is stored, at 4 bytes a cell. A step sweeps from the front sheet to the back one, and
// works out each sheet's temperatures just before it needs them. So those take two sheets' worth of
// memory, which stays in the fastest cache.
part progress

import masks
import ./cell_watch { CellWatch, is_current }
import ./contents { Contents }
import ./day { Minute }
import ./face_watch { FaceWatch, is_lowest }
import ./geometry { Extent, Point }
import ./heat { Temperature, coldest, warmest }
import ./heats { Heats, starts_with, world_of }
import ./lanes { Extremes, Lane, Means, Narrow, Wide, lanes, load, store, wide }
import ./patterns { Patterns, Place, Tables, lane_of }
import ./physics { World }
import ./route { Offset, Route, are_routes, reached, routes_of }
import ./shape { Shape, index_of, slot_of }
import ./sheet { Scene, holds, shows, starts_are_exact, step_sheet }
import ./sheet { steps_between_counts, temperatures_are_exact }
import ./sweep { is_count_of }
import ./zone { Strip, Zone }

// The temperatures of the rows just below and above a band, a sheet at a time. A list is empty if
// that's outside the box.
pub data Borders { below: List<Narrow>, above: List<Narrow> }

inline fn Borders.prefetch(self, at: Int) {
  @below.prefetch(at)
  @above.prefetch(at)
}

pub type Band {
  pub readonly shape: Shape,
  routes: List<Route>,
  heat: List<Wide>,  // a sheet at a time, in the order of its slots, and a spare one

  // Two sheets of temperatures, a row at a time, with a spare row below and another above.
  here: List<i16>,
  other: List<i16>,

  pub readonly cell_watch: CellWatch,
  face_watch: FaceWatch,
  counted: Int = 0,  // the heat that has come in, apart from what the outside's lanes still show
  uncounted_steps: Size = 0,

  pub readonly world: ProofOnly<World>,  // what it has been through

  // Keeps what one core writes here out of the cache lines that the next band's core reads.
  spacing: [u8; 128] = [0; 128],
}

// Borders come from another core's cache, which takes about as long as sweeping this many sheets.
const sheets_ahead = 4

// It watches each cell of its cartons, and any of `faces` that it has. After a stop, its cells
// start with `heats`.
pub fn Band.new(
  patterns: Patterns,
  shape: Shape,
  faces: Set<Strip> = Set(),
  heats: Heats? = none,
) -> Band {
  spec first = world_of(patterns.contents, heats)
  claim result.shape == shape and result.world == first
  claim if shape.fits(patterns.contents) and starts_with(first, heats) {
    result.follows(patterns.tables)
  }

  routes = routes_of(patterns, shape)
  start: ProofOnly<Scene> = proof_only(Scene { world: first, shape, y: 0, steps: 0 })
  sheet = List.filled(shape.sheet_size(), i16(0))
  heat = if heats is some(given) {
    carried_heat(proof_only(first), shape, given)
  } else {
    packed_heat(proof_only(patterns.contents), shape, routes, patterns.tables)
  }

  Band {
    shape,
    heat,
    cell_watch: CellWatch(proof_only(first), shape, routes, patterns.tables),
    face_watch: FaceWatch(start, proof_only(patterns.tables), routes, faces),
    routes,
    here: sheet,
    other: sheet,
    world: proof_only(first),
  }
}

fn carried_heat(world: ProofOnly<World>, shape: Shape, heats: Heats) -> List<Wide> {
  spec start = Scene { world, shape, y: 0, steps: 0 }
  claim if shape.fits(world.contents) and heats.are_of(world) { start.fills(result) }

  Extent { width, depth, .. } = heats.extent
  List.filled_by((depth + 1) * shape.slots(), index => {
    (y, slot) = (index / shape.slots(), index % shape.slots())
    (column, z) = (slot / shape.rows, shape.bottom + slot % shape.rows)
    wide(k => {
      x = column * lanes + k - 1
      if 0 <= x < width and y < depth { heats.at(Point { x, y, z }) } else { 0 }
    })
  })
}

fn packed_heat(
  contents: ProofOnly<Contents>,
  shape: Shape,
  routes: [Route],
  tables: Tables,
) -> List<Wide> {
  spec start = Scene { world: World { contents }, shape, y: 0, steps: 0 }
  spec is_routed = shape.fits(contents) and are_routes(routes, shape, tables, contents)
  claim if is_routed { start.fills(result) }

  size = ((routes.last()?.end else 0) + 1) * shape.slots()
  var heat = List<Wide>()
  heat.reserve(size)
  for index, route in routes {
    spec done = reached(routes, index)

    invariant if is_routed {
      heat.size == done * shape.slots() and start.are_in(heat, 0, done)
    }

    for y in route.front..route.end {
      invariant if is_routed { heat.size == y * shape.slots() and start.are_in(heat, 0, y) }

      heat.append(route.slots.map(slot => tables.starts[slot.start]))
      prove every slot in 0..shape.slots() {
        if is_routed {
          holds(start.at(y).place(slot), start.world, 0, heat[y * shape.slots() + slot])
        }
      } by {
        starts_are_exact(start.at(y).place(slot), tables, route.patterns[slot])
      }
    }
  }

  heat.grow_to(size, wide(_ => 0))
  heat
}

pub fn Band.heat_at(self, tables: ProofOnly<Tables>, point: Point) -> i32 {
  claim if @follows(tables) and @has(point) { result == @world.heat(point.x, point.y, point.z) }

  (column, lane) = lane_of(point.x)
  row = point.z - @shape.bottom
  slot = column * @shape.rows + row
  held = @heat[point.y * @shape.slots() + slot]
  proof if @follows(tables) and @has(point) {
    slot_of(@shape, column, row)
    prove holds(@scene(point.y).place(slot), @world, @uncounted_steps, held)
  }

  held.at(lane)
}

// Returns the temperatures of a row, a sheet at a time.
pub fn Band.row(self, tables: Tables, row: Size) -> List<Narrow> {
  require row < @shape.rows
  proved require @follows(tables)
  claim is_row(result, @world, @shape.columns, @shape.bottom + row)

  var found = List<Narrow>()
  for index, route in @routes {
    spec done = reached(@routes, index)

    invariant found.size == done * @shape.columns
    invariant every y in 0..done { @scene(y).has_row(found, @shape.bottom + row) }

    for y in route.front..route.end {
      invariant found.size == y * @shape.columns
      invariant every earlier in 0..y { @scene(earlier).has_row(found, @shape.bottom + row) }

      sheet = @heat[y * @shape.slots()..(y + 1) * @shape.slots()]
      scene: ProofOnly<Scene> = proof_only(@scene(y))
      proof sheet_of(scene, @heat)
      found.append(List.filled_by(@shape.columns, column => {
        temperatures_at(scene, tables, route, sheet, column, row)
      }))
    }
  }

  found
}

// The temperatures of one of a sheet's vectors.
inline fn temperatures_at(
  scene: ProofOnly<Scene>,
  tables: Tables,
  route: Route,
  sheet: [Wide],
  column: Size,
  row: Size,
  outside: Temperature = 0,
) -> Narrow {
  claim if scene.is_served(route, tables)
      and scene.has_heat(sheet)
      and column < scene.shape.columns
      and row < scene.shape.rows {
    shows(scene.vector(column, scene.shape.bottom + row), scene.world, outside, result)
  }

  slot = column * route.shape.rows + row
  matter = tables.matters[route.slots[slot].matter]
  found = matter.temperatures(sheet[slot], outside)
  proof if scene.is_served(route, tables)
      and scene.has_heat(sheet)
      and column < scene.shape.columns
      and row < scene.shape.rows {
    prove scene.place(slot).has_pattern(tables, route.patterns[slot])
    temperatures_are_exact(
      scene.place(slot),
      scene.world,
      scene.steps,
      matter,
      sheet[slot],
      outside,
      found,
    )
  }

  found
}

// Moves heat across every face once. It replaces `borders` with the temperatures of its own lowest
// and highest rows after the step. `cell_watch` and `face_watch` take in the temperatures from
// before it.
pub simd fn Band.step(edit self, tables: Tables, weather: Minute, edit borders: Borders) {
  proved require @follows(tables), borders.are_of(@world, @shape, 1)
  claim @world == (old @world).after(weather) and @shape == old @shape
  claim @follows(tables) and borders.are_of(@world, @shape, 0)

  shape = @shape
  for at in 0..sheets_ahead * shape.columns { borders.prefetch(at) }

  spec start = @scene(0)
  proof borders_sheet_by_sheet(borders, start, 1)
  proof @face_watch.starts_and_ends(start, tables, weather)
  (pitch, slots) = (Offset(shape.pitch()), shape.slots())
  var here = replace(edit @here, []), other = replace(edit @other, [])
  var seen = start_sweep(
    proof_only(start),
    tables,
    @routes[0],
    @heat[..slots],
    weather.air,
    edit here,
    edit other,
  )
  var gained = [0; 16], first: Size = 0, border: Size = 0, watched: Size = 0
  for index, route in @routes {
    spec done = reached(@routes, index)

    invariant first == done * slots and border == done * shape.columns
    invariant is_reached(start.at(done), weather, @heat, borders, here, other)
    invariant is_count_of(gained, first)
    invariant @cell_watch.is_split(start.at(done), tables, weather, watched)
    invariant @face_watch.is_split(start.at(done), tables, weather)

    for y in route.front..route.end {
      invariant first == y * slots and border == y * shape.columns
      invariant is_reached(start.at(y), weather, @heat, borders, here, other)
      invariant @cell_watch.is_split(start.at(y), tables, weather, watched)
      invariant @face_watch.is_split(start.at(y), tables, weather)

      spec scene = start.at(y)
      take_borders(proof_only(scene), proof_only(weather.air), shape, borders, border, edit here)

      // The last sheet is its own neighbor.
      next = first + slots
      spec unstepped = @heat
      if next + slots == @heat.size { @heat.copy_items(first, next, slots) }
      proof sheet_of(scene, unstepped)
      proof sheet_of(scene.behind(), unstepped)
      prove @heat[next..next + slots]
        == unstepped[scene.behind().y * slots..(scene.behind().y + 1) * slots]
      step_sheet(
        proof_only(scene),
        route,
        tables,
        weather,
        pitch,
        edit @heat[first..next],
        @heat[next..next + slots],
        here,
        edit other,
        edit seen,
        edit gained,
      )
      @cell_watch.take_in(
        proof_only(scene),
        proof_only(tables),
        proof_only(weather),
        here,
        next,
        edit watched,
      )
      @face_watch.take_in(proof_only(scene), proof_only(weather), tables, y, pitch, here, other)

      spec taken = borders
      give_borders(
        proof_only(scene.after(weather)),
        tables,
        route,
        @heat[first..next],
        edit borders,
        border,
      )
      proof sheet_is_done(scene, weather, unstepped, @heat, taken, borders)
      swap(edit here, edit other)
      border += shape.columns
      first = next
    }
  }

  proof borders_sheet_by_sheet(borders, start.after(weather), 0)
  proof @cell_watch.starts_and_ends(start, tables, weather, watched)
  proof @face_watch.starts_and_ends(start, tables, weather)
  (@here, @other) = (here, other)
  if not seen.is_within(coldest, warmest) { panic("a cell overshot its neighbors' temperatures") }

  @world = proof_only(@world.after(weather))
  @counted += gained.sum()
  @uncounted_steps += 1
  if @uncounted_steps == steps_between_counts { @count_outside_lanes(tables) }
}

// Puts the front sheet's temperatures in both lists, since it's its own neighbor. Returns their
// extremes.
inline fn start_sweep(
  scene: ProofOnly<Scene>,
  tables: Tables,
  route: Route,
  sheet: [Wide],
  outside: Temperature,
  edit here: [i16],
  edit other: [i16],
) -> Extremes {
  spec shape = scene.shape
  proved require scene.is_served(route, tables), scene.has_heat(sheet)
  proved require here.size == shape.sheet_size(), other.size == here.size
  claim scene.has_temperatures(here, outside) and scene.has_temperatures(other, outside)

  Shape { rows, columns, .. } = route.shape
  var seen = Extremes { lowest: [outside; lanes], highest: [outside; lanes] }
  for column in 0..columns {
    for row in 0..rows {
      invariant scene.shows_up_to(here, outside, column * rows + row)
      invariant scene.shows_up_to(other, outside, column * rows + row)

      proof slot_of(shape, column, row)
      temperatures = temperatures_at(scene, tables, route, sheet, column, row, outside)
      at = ((row + 1) * columns + column) * lanes
      store(edit here, at, temperatures)
      store(edit other, at, temperatures)
      seen.widen(temperatures)
    }
  }

  seen
}

// Fills in a sheet's two spare rows from the borders at `border`. A row at the top or the bottom of
// the box is its own neighbor.
inline fn take_borders(
  scene: ProofOnly<Scene>,
  air: ProofOnly<Temperature>,
  shape: Shape,
  borders: Borders,
  border: Size,
  edit here: [i16],
) {
  proved require scene.is_real(), scene.shape == shape, border == scene.y * shape.columns
  proved require has_borders(scene, borders, 1), scene.has_temperatures(here, air)
  claim scene.has_temperatures(here, air)
  claim every column in 0..shape.columns { scene.has_spare_rows(here, air, column) }

  pitch = shape.pitch()
  for column in 0..shape.columns {
    invariant scene.has_temperatures(here, air)
    invariant every done in 0..column { scene.has_spare_rows(here, air, done) }

    proof {
      slot_of(shape, column, 0)
      slot_of(shape, column, shape.rows - 1)
    }

    bottom = column * lanes + pitch
    top = column * lanes + shape.rows * pitch
    below = if borders.below.is_empty() {
      load(here, bottom)
    } else {
      borders.below[border + column]
    }

    above = if borders.above.is_empty() { load(here, top) } else { borders.above[border + column] }
    store(edit here, bottom - pitch, below)
    store(edit here, top + pitch, above)
    borders.prefetch(border + column + sheets_ahead * shape.columns)
  }
}

// It writes over what `take_borders` has just read, because this core now has those cache lines.
// Writing to a second list made a step take half as long again.
inline fn give_borders(
  scene: ProofOnly<Scene>,
  tables: Tables,
  route: Route,
  sheet: [Wide],
  edit borders: Borders,
  border: Size,
) {
  spec shape = scene.shape
  proved require scene.is_served(route, tables), scene.has_heat(sheet)
  proved require border == scene.y * shape.columns, borders.suit(scene.world.contents, shape)
  claim has_borders(scene, borders, 0)
    and borders.differ_only(old borders, border, border + shape.columns)

  Shape { rows, columns, .. } = route.shape
  for column in 0..columns {
    invariant borders.below.is_empty() or scene.starts_row(borders.below, shape.bottom, column)
    invariant borders.above.is_empty() or scene.starts_row(borders.above, shape.top() - 1, column)

    if not borders.below.is_empty() {
      borders.below[border + column] = temperatures_at(scene, tables, route, sheet, column, 0)
    }

    if not borders.above.is_empty() {
      borders.above[border + column] =
        temperatures_at(scene, tables, route, sheet, column, rows - 1)
    }
  }
}

// The temperatures in one slot of the sheet whose heat starts at `first`.
inline fn Band.temperatures(self, tables: Tables, route: Route, first: Size, slot: Size) -> Narrow {
  tables.matters[route.slots[slot].matter].temperatures(@heat[first + slot], 0)
}

// Brings `cell_watch` and `face_watch` up to date with the last step.
pub simd fn Band.observe(edit self, tables: Tables, borders: Borders) {
  proved require @follows(tables), borders.are_of(@world, @shape, 1)
  claim @world == old @world and @shape == old @shape
  claim @follows(tables) and @is_observed(tables)

  @cell_watch.observe(proof_only(@scene(0)), tables, @heat)

  // It goes from the back, so that each sheet has the temperatures of the one behind it.
  (shape, slots) = (@shape, @shape.slots())
  calm: ProofOnly<Minute> = proof_only(Minute { air: 0, is_open: false })
  for index, route in reverse @routes {
    spec done = reached(@routes, index)

    invariant @here.size == shape.sheet_size() and @other.size == @here.size
    invariant @face_watch.has_seen(shape, tables, @world, done)
    invariant not @face_watch.is_needed(done) or @scene(done).has_temperatures(@here, 0)

    for y in reverse route.front..route.end {
      invariant @face_watch.has_seen(shape, tables, @world, y)
      invariant not @face_watch.is_needed(y) or @scene(y).has_temperatures(@here, 0)

      proof @face_watch.can_skip(shape, tables, @world, y)
      if not @face_watch.needs(y) { continue }
      scene: ProofOnly<Scene> = proof_only(@scene(y))
      proof sheet_of(scene, @heat)
      proof borders_sheet_by_sheet(borders, scene, 1)
      swap(edit @here, edit @other)
      read_sheet(scene, tables, route, @heat[y * slots..(y + 1) * slots], edit @here)
      take_borders(scene, proof_only(0), shape, borders, y * shape.columns, edit @here)
      @face_watch.take_in(scene, calm, tables, y, shape.pitch(), @here, @other)
    }
  }

  proof @face_watch.seen_keeps_up(shape, tables, @world)
}

inline fn read_sheet(
  scene: ProofOnly<Scene>,
  tables: Tables,
  route: Route,
  sheet: [Wide],
  edit here: [i16],
) {
  proved require scene.is_served(route, tables), scene.has_heat(sheet)
  proved require here.size == scene.shape.sheet_size()
  claim scene.has_temperatures(here, 0)

  Shape { rows, columns, .. } = route.shape
  for column in 0..columns {
    for row in 0..rows {
      invariant scene.shows_up_to(here, 0, column * rows + row)

      proof slot_of(scene.shape, column, row)
      temperatures = temperatures_at(scene, tables, route, sheet, column, row)
      store(edit here, ((row + 1) * columns + column) * lanes, temperatures)
    }
  }
}

// Whether every cell is in the range of temperatures. A step only tests those that it starts with.
pub simd fn Band.is_in_range(self, tables: Tables) -> Bool {
  var seen = Extremes { lowest: [0; lanes], highest: [0; lanes] }, first: Size = 0
  for route in @routes {
    for _ in route.front..route.end {
      for slot in 0..route.slots.size { seen.widen(@temperatures(tables, route, first, slot)) }
      first += route.slots.size
    }
  }

  seen.is_within(coldest, warmest)
}

// Returns the position in `cell_watch` of a carton's cell's vector, and its lane.
pub fn Band.find_watched(self, tables: ProofOnly<Tables>, point: Point) -> (Size, Lane) {
  claim if @is_observed(tables) and @shape.fits(@world.contents) and @has(point) {
    @cell_watch.knows(result.0, result.1, @world, point)
  }

  (column, lane) = lane_of(point.x)
  row = point.z - @shape.bottom
  index = point.y * @shape.slots() + column * @shape.rows + row
  at = @cell_watch.find(index) else panic("the cell is in a carton")
  proof if @is_observed(tables) and @shape.fits(@world.contents) and @has(point) {
    place = @shape.place_of(@world.contents, index)
    prove place.x(lane) == point.x and place.y == point.y and place.z == point.z
  }

  (at, lane)
}

inline fn Band.slot_for(self, strip: Strip) -> Size {
  claim if @holds(strip) {
    result < @shape.slots() and @scene(strip.y).place(result) == strip.place(@world)
  }

  strip.column * @shape.rows + strip.z - @shape.bottom
}

// What a vector that has part of a carton has been through.
inline fn Band.extremes(self, tables: ProofOnly<Tables>, strip: Strip) -> Extremes {
  proved require @is_observed(tables)
  claim if @holds(strip) { is_current(strip.place(@world), @world, result) }

  slot = @slot_for(strip)
  at = @cell_watch.find(strip.y * @shape.slots() + slot)
    else panic("the vector has part of a carton")
  @cell_watch.extremes[at]
}

// The coldest that some watched faces have been.
inline fn Band.lowest_faces(self, tables: Tables, strip: Strip) -> Means {
  proved require @is_observed(tables)
  claim if @holds(strip) { is_lowest(strip.place(@world), @world, strip.site, result) }

  @face_watch.lowest(proof_only(@scene(strip.y)), tables, strip.site, strip.y, @slot_for(strip))
}

pub fn Band.lowest_at(self, tables: Tables, strip: Strip, lane: Lane) -> Temperature {
  proved require @is_observed(tables)
  claim if @has_lane(strip, lane) { result == strip.lowest(@world, lane) }

  if strip.site is not :middle { return Temperature(@lowest_faces(tables, strip).at(lane)) }
  Temperature(@extremes(proof_only(tables), strip).lowest[lane])
}

pub data Harms { is_frozen: Bool, is_too_warm: Bool }

// Says how the part of a zone that's in this band has been harmed.
pub simd fn Band.harms(self, tables: Tables, zone: Zone) -> Harms {
  proved require @is_observed(tables), @shape.fits(@world.contents), zone.is_in(@world)
  claim result.is_frozen == zone.has_frozen(@world, @shape.bottom, @shape.top())
  claim result.is_too_warm == zone.has_overheated(@world, @shape.bottom, @shape.top())

  Harms { is_frozen: @has_frozen(tables, zone), is_too_warm: @has_overheated(tables, zone) }
}

inline fn Band.has_frozen(self, tables: Tables, zone: Zone) -> Bool {
  proved require @is_observed(tables), @shape.fits(@world.contents), zone.is_in(@world)
  claim result == zone.has_frozen(@world, @shape.bottom, @shape.top())

  zone.masks.any((strip, mask) => @is_colder(tables, strip, mask, zone.limits.freezes))
}

inline fn Band.has_overheated(self, tables: Tables, zone: Zone) -> Bool {
  proved require @is_observed(tables), @shape.fits(@world.contents), zone.is_in(@world)
  claim result == zone.has_overheated(@world, @shape.bottom, @shape.top())

  zone.masks.any((strip, mask) => @is_warmer(tables, strip, mask, zone.limits.warm))
}

inline fn Band.is_colder(
  self,
  tables: Tables,
  strip: Strip,
  mask: u32,
  limit: Temperature,
) -> Bool {
  proved require @is_observed(tables)
  claim if @shape.fits(@world.contents) and strip.is_in(@world, mask) {
    result == (@shape.has_row(strip.z) and strip.is_colder(@world, mask, limit))
  }

  if not @shape.has_row(strip.z) { return false }
  if strip.site is not :middle {
    return overlap(mask, @lowest_faces(tables, strip).below(limit))
  }

  seen = @extremes(proof_only(tables), strip)
  overlap(mask, masks.bitmask_x32(k => seen.lowest[k] < limit))
}

inline fn Band.is_warmer(
  self,
  tables: Tables,
  strip: Strip,
  mask: u32,
  limit: Temperature,
) -> Bool {
  proved require @is_observed(tables)
  claim if @shape.fits(@world.contents) and strip.is_in(@world, mask) {
    result == (@shape.has_row(strip.z) and strip.is_warmer(@world, mask, limit))
  }

  if strip.site is not :middle or not @shape.has_row(strip.z) { return false }
  seen = @extremes(proof_only(tables), strip)
  overlap(mask, masks.bitmask_x32(k => seen.highest[k] > limit))
}

inline fn overlap(one: u32, other: u32) -> Bool {
  claim result == any k in 0..lanes { has_bit(one, k) and has_bit(other, k) }

  (one & other) != 0
}

// Heat in whole units, summed over cells.
pub data Totals {
  held: Int = 0,
  unmelted: Int = 0,  // what it would take to melt the ice that's left
  gained: Int = 0,    // all that has crossed the outside
}

pub simd fn Band.totals(self, tables: Tables) -> Totals {
  var totals = Totals { gained: @counted }, index = 0
  for route in @routes {
    for _ in route.front..route.end {
      for slot in route.slots {
        matter = tables.matters[slot.matter]
        for k in 0..lanes {
          heat = @heat[index].at(k)
          latent = matter.latent.at(k)
          if matter.is_outside[k] == 0 { totals.held += heat } else { totals.gained -= heat }
          totals.unmelted += latent - max(min(heat, latent), 0)
        }

        index += 1
      }
    }
  }

  totals
}

simd fn Band.count_outside_lanes(edit self, tables: Tables) {
  proved require @is_laid_out(tables), @scene(0).fills(@heat)
  claim @follows(tables) and @world == old @world and @shape == old @shape

  spec (full, emptied) = (@scene(0), Scene { ..@scene(0), steps: 0 })
  @counted = @totals(tables).gained
  @uncounted_steps = 0
  slots = @shape.slots()
  for index, route in @routes {
    spec done = reached(@routes, index)

    invariant emptied.are_in(@heat, 0, done) and full.are_in(@heat, done, @depth())

    for y in route.front..route.end {
      invariant emptied.are_in(@heat, 0, y) and full.are_in(@heat, y, @depth())

      proof sheet_of(full.at(y), @heat)
      empty_outside_lanes(
        proof_only(full.at(y)),
        tables,
        route,
        edit @heat[y * slots..(y + 1) * slots],
      )
    }
  }
}

inline fn empty_outside_lanes(
  scene: ProofOnly<Scene>,
  tables: Tables,
  route: Route,
  edit sheet: [Wide],
) {
  proved require scene.is_served(route, tables), scene.has_heat(sheet)
  claim Scene { ..scene, steps: 0 }.has_heat(sheet)

  for at, slot in route.slots {
    slope = tables.matters[slot.matter].slope
    held = sheet[at]
    prove holds(scene.place(at), scene.world, scene.steps, held)
    sheet[at] = wide(k => if slope.at(k) == 0 { 0 } else { held.at(k) })
    prove scene.place(at).has_pattern(tables, route.patterns[at])
    prove scene.place(at).has_matter(tables.matters[slot.matter], true)
  }
}
