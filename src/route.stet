// Lists the work that a step has to do in each sheet of a band.
import ./lanes { lanes }
import ./patterns { Pattern, Patterns }

// A vector's constants, as positions in the Tables.
pub data Slot { matter: u32, start: u32 }

// A position in a sheet of temperatures.
pub type Offset = Int where 0 <= it <= 1 << 30

// Whether a vector's faces are even, and whether the one behind it has ice.
pub type Kind = even | even_ice | uneven | uneven_ice

// The slots from `first` up to `end`, which are in one column and have the same constants. `at` is
// where the first is in a sheet of temperatures.
pub data Run { first: u32, end: u32, at: u32, faces: u32, back_matter: u32, kind: Kind }
  where first < end

// A vector that needs something more. `at` is where it is in a sheet of temperatures, and `item` is
// its seam, its exposure or its bounds.
pub data Mark { slot: u32, at: u32, item: u32 }

// A vector whose block meets another. `there` is where the other's temperatures are.
pub data Seam { mark: Mark, there: u32 }

// The work for a number of sheets in a row. Its slots go a column at a time from the bottom.
pub data Route {
  sheets: Size,
  slots: List<Slot>,
  runs: List<Run>,
  seams: List<Seam>,
  exposed_shut: List<Mark>,
  exposed_open: List<Mark>,
  watched: List<Mark>,
}

pub fn routes_of(patterns: Patterns, bottom: Size, rows: Size) -> List<Route> {
  in_band = patterns.stretches.map(stretch => {
    stretch.patterns.chunks(patterns.height)
      .list()
      .flat_map(column => column[bottom..bottom + rows])
  })

  pitch = u32(patterns.columns * lanes)
  List.filled_by(in_band.size, at => {
    // A longer stretch has the same cells as the sheet behind it, so this serves all of its sheets.
    behind = in_band[min(at + 1, in_band.size - 1)]
    here = in_band[at]
    Route {
      sheets: patterns.stretches[at].sheets,
      slots: here.map(pattern => Slot { matter: pattern.matter, start: pattern.start }),
      runs: runs(here, behind, rows),
      seams: marks(here, rows, pattern => pattern.seam_below)
          .map(mark => Seam { mark, there: mark.at - pitch })
        + marks(here, rows, pattern => pattern.seam_above)
          .map(mark => Seam { mark, there: mark.at + pitch }),
      exposed_shut: marks(here, rows, pattern => pattern.shut_exposure),
      exposed_open: marks(here, rows, pattern => pattern.open_exposure),
      watched: marks(here, rows, pattern => pattern.bounds),
    }
  })
}

fn runs(sheet: [Pattern], behind: [Pattern], rows: Size) -> List<Run> {
  var found = List<Run>()
  for slot, pattern in sheet {
    back = behind[slot]
    if slot % rows > 0
        and pattern.faces == sheet[slot - 1].faces
        and back.matter == behind[slot - 1].matter {
      found[found.size - 1].end += 1
      continue
    }

    found.push(Run {
      first: u32(slot),
      end: u32(slot + 1),
      at: offset(slot, rows, sheet.size),
      faces: pattern.faces,
      back_matter: back.matter,
      kind: kind(pattern.is_even, back.has_ice),
    })
  }

  found
}

table kind(is_even: Bool, has_ice: Bool) -> Kind {
  true  | false => :even
  true  | true  => :even_ice
  false | false => :uneven
  false | true  => :uneven_ice
}

fn marks(sheet: [Pattern], rows: Size, item_of: fn(Pattern) -> u32?) -> List<Mark> {
  var found = List<Mark>()
  for slot, pattern in sheet {
    item = item_of(pattern) else continue
    found.push(Mark { slot: u32(slot), at: offset(slot, rows, sheet.size), item })
  }

  found
}

// A sheet of temperatures goes a row at a time, after a spare one.
fn offset(slot: Size, rows: Size, slots: Size) -> u32 {
  columns = slots / rows
  u32(((slot % rows + 1) * columns + slot / rows) * lanes)
}
