// Lists the work that a step has to do in each sheet of a band.
import ./contents { Contents }
import ./patterns { Pattern, Patterns, Place, Tables, Trio, are_alike }
import ./shape { Shape, slot_above }

// A vector's constants, as positions in the Tables.
pub data Slot { matter: u32, start: u32, weights: Trio<u32>, has_carton: Bool }

fn slot_for(pattern: Pattern) -> Slot {
  Pattern { matter, start, weights, has_carton, .. } = pattern
  Slot { matter, start, weights, has_carton }
}

// A position in a sheet of temperatures.
pub type Offset = Int where 0 <= it <= 1 << 30

// Whether a vector's faces are even, and whether the one behind it has ice.
pub type Kind = even | even_ice | uneven | uneven_ice

// The slots from `first` up to `end`, which are in one column and have the same constants. `at` is
// where the first is in a sheet of temperatures.
pub data Run { first: u32, end: u32, at: u32, faces: u32, back_matter: u32, kind: Kind }
  where first < end

// A vector that needs something more. `at` is where it is in a sheet of temperatures, and `item` is
// its seam or its exposure.
pub data Mark { slot: u32, at: u32, item: u32 }

// The work for the sheets from `front` up to `end`.
pub type Route {
  pub readonly shape: Shape,
  pub readonly front: Size,
  pub readonly end: Size,
  pub readonly slots: List<Slot>,
  pub readonly runs: List<Run>,
  pub readonly seams_below: List<Mark>,
  pub readonly seams_above: List<Mark>,
  pub readonly exposed_shut: List<Mark>,
  pub readonly exposed_open: List<Mark>,

  // Each slot's pattern, and that of the slot behind it.
  pub readonly patterns: ProofOnly<List<Pattern>>,
  pub readonly behind: ProofOnly<List<Pattern>>,
}
  // The lists leave out none of the work that the patterns call for, and have none of it twice.
  claim @patterns.size == @shape.slots() and @behind.size == @shape.slots()
  claim @slots == @patterns.map(pattern => slot_for(pattern))
  claim are_runs(@runs, @shape, @patterns, @behind, @shape.slots())
  claim are_marks(@seams_below, @shape, @patterns.map(pattern => pattern.seam_below))
  claim are_marks(@seams_above, @shape, @patterns.map(pattern => pattern.seam_above))
  claim are_marks(@exposed_shut, @shape, @patterns.map(pattern => pattern.shut_exposure))
  claim are_marks(@exposed_open, @shape, @patterns.map(pattern => pattern.open_exposure))

// Whether the runs go through each slot before `end` in turn, with its own constants.
pub spec fn are_runs(
  runs: [Run],
  shape: Shape,
  sheet: [Pattern],
  behind: [Pattern],
  end: Int,
) -> Bool {
  end <= sheet.size
    and end <= behind.size
    and (runs.last()?.end else 0) == end
    and every at, run in runs {
      run.first == (if at == 0 { 0 } else { runs[at - 1].end })
        and run.end <= end
        and run.climbs(shape)
        and every slot in run.first..run.end {
          run.faces == sheet[slot].faces
            and run.back_matter == behind[slot].matter
            and run.kind == kind(sheet[slot].is_even, behind[slot].has_ice)
        }
    }
}

pub spec fn Run.climbs(self, shape: Shape) -> Bool {
  @at == shape.at(@first)
    and every slot in @first + 1..@end { shape.at(slot) == shape.at(slot - 1) + shape.pitch() }
}

// The slot after the last of the first `count` marks.
pub spec fn past(marks: [Mark], count: Int) -> Int {
  if 0 < count <= marks.size { marks[count - 1].slot + 1 } else { 0 }
}

// Whether there's a mark for just those slots that have an item, in order.
pub spec fn are_marks(marks: [Mark], shape: Shape, items: [u32?]) -> Bool {
  (every at, mark in marks {
    past(marks, at) <= mark.slot < items.size
      and mark.at == shape.at(mark.slot)
      and items[mark.slot] == mark.item
      and every slot in past(marks, at)..mark.slot { items[slot] is none }
  }) and every slot in past(marks, marks.size)..items.size { items[slot] is none }
}

// Whether its patterns are right for the sheet at `y`.
pub spec fn Route.serves(self, tables: Tables, contents: Contents, y: Int) -> Bool {
  every slot in 0..@shape.slots() {
    (place, back) = (@shape.place(contents, y, slot), @behind[slot])
    place.has_pattern(tables, @patterns[slot])
      and back.matter < tables.matters.size
      and place.behind().has_matter(tables.matters[back.matter], back.has_ice)
  }
}

// Whether the routes serve each sheet in turn, from the front to the back.
pub spec fn are_routes(routes: [Route], shape: Shape, tables: Tables, contents: Contents) -> Bool {
  depth = contents.extent.depth
  (routes.last()?.end else 0) == depth and every at, route in routes {
    route.shape == shape
      and route.front == (if at == 0 { 0 } else { routes[at - 1].end })
      and route.front < route.end <= depth
      and every y in route.front..route.end { route.serves(tables, contents, y) }
  }
}

// The sheets that the first `count` routes serve.
pub spec fn reached(routes: [Route], count: Int) -> Int {
  if 0 < count <= routes.size { routes[count - 1].end } else { 0 }
}

pub fn routes_of(patterns: Patterns, shape: Shape) -> List<Route> {
  claim if shape.fits(patterns.contents) {
    are_routes(result, shape, patterns.tables, patterns.contents)
  }

  List.filled_by(patterns.stretches.size, at => route_of(patterns, shape, at))
}

fn route_of(patterns: Patterns, shape: Shape, at: Size) -> Route {
  require at < patterns.stretches.size
  claim result.shape == shape
  claim result.front == patterns.stretches[at].front and result.end == patterns.stretches[at].end()
  claim if shape.fits(patterns.contents) {
    every y in result.front..result.end { result.serves(patterns.tables, patterns.contents, y) }
  }

  // A longer stretch has the same cells as the sheet behind it, so this serves all of its sheets.
  next = min(at + 1, patterns.stretches.size - 1)
  (here, behind) = (in_band(patterns, shape, at), in_band(patterns, shape, next))
  stretch = patterns.stretches[at]
  spec (contents, tables) = (patterns.contents, patterns.tables)
  spec further = min(stretch.end(), contents.extent.depth - 1)
  prove every y in stretch.front..stretch.end() {
    every slot in 0..shape.slots() {
      if shape.fits(contents) {
        behind[slot].matter < tables.matters.size
          and shape.place(contents, y, slot)
            .behind()
            .has_matter(tables.matters[behind[slot].matter], behind[slot].has_ice)
      }
    }
  } by {
    alike_sheets_share_matter(
      shape.place(contents, further, slot),
      min(y + 1, contents.extent.depth - 1),
      tables,
      behind[slot],
    )
  }

  Route {
    shape,
    front: stretch.front,
    end: stretch.end(),
    slots: here.map(pattern => slot_for(pattern)),
    runs: runs(here, behind, shape),
    seams_below: marks(here.map(pattern => pattern.seam_below), shape),
    seams_above: marks(here.map(pattern => pattern.seam_above), shape),
    exposed_shut: marks(here.map(pattern => pattern.shut_exposure), shape),
    exposed_open: marks(here.map(pattern => pattern.open_exposure), shape),
    patterns: proof_only(here),
    behind: proof_only(behind),
  }
}

proof fn alike_sheets_share_matter(place: Place, y: Int, tables: Tables, pattern: Pattern) {
  require place.has_pattern(tables, pattern), are_alike(place.contents, y, place.y)
  require 0 <= place.z < place.contents.extent.height
  claim pattern.matter < tables.matters.size
    and Place { ..place, y }.has_matter(tables.matters[pattern.matter], pattern.has_ice)
}

// Returns the pattern of each of a band's slots, in one stretch.
fn in_band(patterns: Patterns, shape: Shape, at: Size) -> List<Pattern> {
  require at < patterns.stretches.size
  claim result.size == shape.slots()
  claim every y in patterns.stretches[at].front..patterns.stretches[at].end() {
    every slot in 0..shape.slots() {
      if shape.fits(patterns.contents) {
        shape.place(patterns.contents, y, slot).has_pattern(patterns.tables, result[slot])
      }
    }
  }

  List.filled_by(
    shape.slots(),
    slot => patterns.at(at, slot / shape.rows, shape.bottom + slot % shape.rows),
  )
}

fn runs(sheet: [Pattern], behind: [Pattern], shape: Shape) -> List<Run> {
  require sheet.size == shape.slots(), behind.size == sheet.size
  claim are_runs(result, shape, sheet, behind, sheet.size)

  var found = List<Run>()
  for slot, pattern in sheet {
    invariant are_runs(found, shape, sheet, behind, slot)

    back = behind[slot]
    run = Run {
      first: u32(slot),
      end: u32(slot + 1),
      at: shape.offset(slot),
      faces: pattern.faces,
      back_matter: back.matter,
      kind: kind(pattern.is_even, back.has_ice),
    }

    if slot % shape.rows > 0 and found[found.size - 1].is_like(run) {
      proof slot_above(shape, slot)
      found[found.size - 1].end += 1
    } else {
      found.push(run)
    }
  }

  found
}

fn Run.is_like(self, other: Run) -> Bool {
  @faces == other.faces and @back_matter == other.back_matter and @kind == other.kind
}

pub table kind(is_even: Bool, has_ice: Bool) -> Kind {
  true  | false => :even
  true  | true  => :even_ice
  false | false => :uneven
  false | true  => :uneven_ice
}

// `items` has an item for each slot that needs one.
fn marks(items: [u32?], shape: Shape) -> List<Mark> {
  claim are_marks(result, shape, items)

  var found = List<Mark>()
  for slot, wanted in items {
    item = wanted else continue
    found.push(Mark { slot: u32(slot), at: shape.offset(slot), item })
  }

  found
}
