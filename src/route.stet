// Lists the work that a step has to do in each sheet of a band.
import ./lanes { lanes }
import ./patterns { Pattern, Patterns }

// A vector's constants, as positions in the Tables.
pub data Slot { faces: u32, matter: u32, back_matter: u32, start: u32 }

// A vector that needs something more. `at` is where it is in a sheet of temperatures, and `item` is
// its exposure or its bounds.
pub data Mark { slot: u32, at: u32, item: u32 }

// The work for a number of sheets in a row. Its slots go a column at a time from the bottom.
pub data Route {
  sheets: Size,
  slots: List<Slot>,
  exposed_shut: List<Mark>,
  exposed_open: List<Mark>,
  watched: List<Mark>,
}

pub fn routes_of(patterns: Patterns, bottom: Size, rows: Size) -> List<Route> {
  in_band = patterns.stretches.map(stretch => {
    stretch.patterns.chunks(patterns.height)
      .list()
      .flat_map(column => column[bottom..bottom + rows])
  })

  List.filled_by(in_band.size, at => {
    // A longer stretch has the same cells as the sheet behind it, so this serves all of its sheets.
    behind = in_band[min(at + 1, in_band.size - 1)]
    here = in_band[at]
    Route {
      sheets: patterns.stretches[at].sheets,
      slots: List.filled_by(here.size, index => {
        Pattern { faces, matter, start, .. } = here[index]
        Slot { faces, matter, back_matter: behind[index].matter, start }
      }),
      exposed_shut: marks(here, rows, pattern => pattern.shut_exposure),
      exposed_open: marks(here, rows, pattern => pattern.open_exposure),
      watched: marks(here, rows, pattern => pattern.bounds),
    }
  })
}

fn marks(sheet: [Pattern], rows: Size, item_of: fn(Pattern) -> u32?) -> List<Mark> {
  columns = sheet.size / rows
  var found = List<Mark>()
  for slot, pattern in sheet {
    item = item_of(pattern) else continue
    at = ((slot % rows + 1) * columns + slot / rows) * lanes
    found.push(Mark { slot: u32(slot), at: u32(at), item })
  }

  found
}
