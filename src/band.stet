// Steps a band of the grid, which is all the cells between two heights.
//
// Only heat is stored, at 4 bytes a cell. A step sweeps from the front sheet to the back one, and
// works out each sheet's temperatures just before it needs them. So those take two sheets' worth of
// memory, which stays in the fastest cache.
import ./day { Minute }
import ./heat { Temperature, coldest, warmest }
import ./lanes { Extremes, Narrow, Wide, lanes, load, store, wide }
import ./patterns { Patterns, Tables }
import ./physics { World }
import ./route { Offset, Route, routes_of }
import ./shape { Shape }
import ./sheet { Scene, step_sheet, steps_between_counts }

// The temperatures of the rows just below and above a band, a sheet at a time. A list is empty if
// that's outside the box.
pub data Edges { below: List<Narrow>, above: List<Narrow> }

inline fn Edges.prefetch(self, at: Int) {
  @below.prefetch(at)
  @above.prefetch(at)
}

pub type Band {
  pub readonly bottom: Size,
  pub readonly rows: Size,
  pub readonly columns: Size,
  routes: List<Route>,
  // a sheet at a time, in the order of its route's slots, and a spare one
  pub readonly heat: List<Wide>,

  // Two sheets of temperatures, a row at a time, with a spare row below and another above.
  here: List<i16>,
  other: List<i16>,

  // These have an item for each vector that has part of a carton, in the order of `heat`.
  pub readonly extremes: List<Extremes>,
  pub readonly latest: List<Narrow>,

  pub readonly is_frozen: Bool = false,
  pub readonly is_too_warm: Bool = false,
  counted: Int = 0,  // the heat that has come in, apart from what the outside's lanes still show
  uncounted_steps: Size = 0,

  pub readonly world: ProofOnly<World>,  // what it has been through

  // Keeps what one core writes here out of the cache lines that the next band's core reads.
  spacing: [u8; 128] = [0; 128],
}

// Edges come from another core's cache, which takes about as long as sweeping this many sheets.
const sheets_ahead = 4

pub fn Band.new(patterns: Patterns, bottom: Size, rows: Size) -> Band {
  routes = routes_of(patterns, Shape { bottom, rows, columns: patterns.columns })
  var heat = List<Wide>()
  size = (routes.sum(route => (route.end - route.front)) + 1) * rows * patterns.columns
  heat.reserve(size)
  for route in routes {
    for _ in route.front..route.end {
      for slot in route.slots { heat.push(patterns.tables.starts[slot.start]) }
    }
  }

  heat.grow_to(size, wide(_ => 0))
  sheet = List.filled((rows + 2) * patterns.columns * lanes, i16(0))
  watched = routes.sum(route => (route.end - route.front) * route.watched.size)
  unseen = Extremes { lowest: [warmest; lanes], highest: [coldest; lanes] }
  Band {
    bottom,
    rows,
    columns: patterns.columns,
    routes,
    heat,
    here: sheet,
    other: sheet,
    extremes: List.filled(watched, unseen),
    latest: List.filled(watched, [i16(0); lanes]),
    world: proof_only(World { contents: patterns.contents }),
  }
}

// Returns the temperatures of a row, a sheet at a time.
pub fn Band.row(self, tables: Tables, row: Size) -> List<Narrow> {
  var found = List<Narrow>(), first = 0
  for route in @routes {
    for _ in route.front..route.end {
      for slot in row..route.slots.size by @rows {
        found.push(@temperatures(tables, route, first, slot))
      }

      first += route.slots.size
    }
  }

  found
}

// The temperatures in one slot of the sheet whose heat starts at `first`.
inline fn Band.temperatures(self, tables: Tables, route: Route, first: Size, slot: Size) -> Narrow {
  tables.matters[route.slots[slot].matter].temperatures(@heat[first + slot], 0)
}

// Moves heat across every face once. It replaces `edges` with the temperatures of its own lowest
// and highest rows after the step. `extremes` takes in the temperatures from before it.
pub simd fn Band.step(
  edit self,
  tables: Tables,
  outside: Temperature,
  is_open: Bool,
  edit edges: Edges,
) {
  for at in 0..sheets_ahead * @columns { edges.prefetch(at) }

  pitch = Offset(@columns * lanes)
  slots = @columns * @rows
  var here = replace(edit @here, []), other = replace(edit @other, [])
  var seen = @start_sweep(tables, outside, edit here, edit other)
  var gained = [0; 16], first: Size = 0, edge: Size = 0, watched: Size = 0
  for route in @routes {
    for y in route.front..route.end {
      @take_edges(edges, edge, edit here)

      // The last sheet is its own neighbor.
      next = first + slots
      if next + slots == @heat.size { @heat.copy_items(first, next, slots) }
      step_sheet(
        proof_only(Scene { world: @world, shape: route.shape, y, steps: @uncounted_steps }),
        route,
        tables,
        Minute { air: outside, is_open },
        pitch,
        edit @heat[first..next],
        @heat[next..next + slots],
        here,
        edit other,
        edit seen,
        edit gained,
      )
      for mark in route.watched {
        @extremes[watched].widen(load(here, mark.at))
        watched += 1
      }

      @give_edges(tables, route, first, edit edges, edge)
      swap(edit here, edit other)
      edge += @columns
      first = next
    }
  }

  (@here, @other) = (here, other)
  if not seen.is_within(coldest, warmest) { panic("a cell overshot its neighbors' temperatures") }

  @world = proof_only(@world.after(Minute { air: outside, is_open }))
  @counted += gained.sum()
  @uncounted_steps += 1
  if @uncounted_steps == steps_between_counts { @count_outside_lanes(tables) }
}

// Puts the front sheet's temperatures in both lists, since it's its own neighbor. Returns their
// extremes.
inline fn Band.start_sweep(
  self,
  tables: Tables,
  outside: Temperature,
  edit here: [i16],
  edit other: [i16],
) -> Extremes {
  var seen = Extremes { lowest: [outside; lanes], highest: [outside; lanes] }
  for column in 0..@columns {
    for row in 0..@rows {
      slot = column * @rows + row
      matter = tables.matters[@routes[0].slots[slot].matter]
      temperatures = matter.temperatures(@heat[slot], outside)
      at = ((row + 1) * @columns + column) * lanes
      store(edit here, at, temperatures)
      store(edit other, at, temperatures)
      seen.widen(temperatures)
    }
  }

  seen
}

// Fills in a sheet's two spare rows from the edges at `edge`. A row at the top or the bottom of the
// box is its own neighbor.
inline fn Band.take_edges(self, edges: Edges, edge: Size, edit here: [i16]) {
  pitch = @columns * lanes
  for column in 0..@columns {
    bottom = column * lanes + pitch
    top = column * lanes + @rows * pitch
    below = if edges.below.is_empty() { load(here, bottom) } else { edges.below[edge + column] }
    above = if edges.above.is_empty() { load(here, top) } else { edges.above[edge + column] }
    store(edit here, bottom - pitch, below)
    store(edit here, top + pitch, above)
    edges.prefetch(edge + column + sheets_ahead * @columns)
  }
}

// It writes over what `take_edges` has just read, because this core now has those cache lines.
// Writing to a second list made a step take half as long again.
inline fn Band.give_edges(
  self,
  tables: Tables,
  route: Route,
  first: Size,
  edit edges: Edges,
  edge: Size,
) {
  for column in 0..@columns {
    bottom = column * @rows
    if not edges.below.is_empty() {
      edges.below[edge + column] = @temperatures(tables, route, first, bottom)
    }

    if not edges.above.is_empty() {
      edges.above[edge + column] = @temperatures(tables, route, first, bottom + @rows - 1)
    }
  }
}

// Brings `latest`, `extremes`, `is_frozen` and `is_too_warm` up to date with the last step.
pub simd fn Band.observe(edit self, tables: Tables) {
  var frozen = [i16(0); lanes], too_warm = [i16(0); lanes], first: Size = 0, watched: Size = 0
  for route in @routes {
    for _ in route.front..route.end {
      for mark in route.watched {
        now = @temperatures(tables, route, first, mark.slot)
        @latest[watched] = now
        edit seen = @extremes[watched]
        seen.widen(now)
        bounds = tables.bounds[mark.item]
        for k in 0..lanes {
          frozen[k] |= if seen.lowest[k] < bounds.freezes[k] { -1 } else { 0 }
        }

        for k in 0..lanes {
          too_warm[k] |= if seen.highest[k] > bounds.warm[k] { -1 } else { 0 }
        }

        watched += 1
      }

      first += route.slots.size
    }
  }

  @is_frozen = frozen != [0; lanes]
  @is_too_warm = too_warm != [0; lanes]
}

// Whether every cell is in the range of temperatures. A step only tests those that it starts with.
pub simd fn Band.is_in_range(self, tables: Tables) -> Bool {
  var seen = Extremes { lowest: [0; lanes], highest: [0; lanes] }, first: Size = 0
  for route in @routes {
    for _ in route.front..route.end {
      for slot in 0..route.slots.size { seen.widen(@temperatures(tables, route, first, slot)) }
      first += route.slots.size
    }
  }

  seen.is_within(coldest, warmest)
}

// Returns a vector's position in `extremes` and `latest`, if it has part of a carton.
pub fn Band.find_watched(self, y: Size, column: Size, z: Size) -> Size? {
  slot = column * @rows + z - @bottom
  var sheet = 0, watched = 0
  for route in @routes {
    if y < sheet + (route.end - route.front) {
      at = route.watched.partition_point(mark => mark.slot < slot)
      if (try route.watched.get(at)).slot != slot { return none }
      return watched + (y - sheet) * route.watched.size + at
    }

    sheet += (route.end - route.front)
    watched += (route.end - route.front) * route.watched.size
  }

  none
}

// Heat in whole units, summed over cells.
pub data Totals {
  held: Int = 0,
  unmelted: Int = 0,  // what it would take to melt the ice that's left
  gained: Int = 0,    // all that has crossed the outside
}

pub simd fn Band.totals(self, tables: Tables) -> Totals {
  var totals = Totals { gained: @counted }, index = 0
  for route in @routes {
    for _ in route.front..route.end {
      for slot in route.slots {
        matter = tables.matters[slot.matter]
        for k in 0..lanes {
          heat = @heat[index].at(k)
          latent = matter.latent.at(k)
          if matter.is_outside[k] == 0 { totals.held += heat } else { totals.gained -= heat }
          totals.unmelted += latent - max(min(heat, latent), 0)
        }

        index += 1
      }
    }
  }

  totals
}

simd fn Band.count_outside_lanes(edit self, tables: Tables) {
  @counted = @totals(tables).gained
  @uncounted_steps = 0
  var index = 0
  for route in @routes {
    for _ in route.front..route.end {
      for slot in route.slots {
        slope = tables.matters[slot.matter].slope
        held = @heat[index]
        @heat[index] = wide(k => if slope.at(k) == 0 { 0 } else { held.at(k) })
        index += 1
      }
    }
  }
}
