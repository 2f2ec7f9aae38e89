// A box as a three-dimensional grid of cells, which pass heat to their neighbors.
import ./band { Band, Totals }
import ./contents { Contents }
import ./fold { Fold }
import ./geometry { Point }
import ./heat { Temperature }
import ./patterns { Patterns, Tables, lane_of }

pub type Grid { fold: Fold, tables: Tables, band: Band }

// Finds what's known about a cell of a carton. Cells that mirror each other have the same one.
pub data Gauge { vector: u32, lane: u8 }

// What a cell has been through, as of the last `observe`.
pub data History { lowest: Temperature, highest: Temperature, latest: Temperature }

pub fn Grid.new(contents: Contents) -> Grid {
  fold = Fold(contents)
  patterns = Patterns(fold.apply(contents))
  band = Band(patterns, 0, patterns.height)
  var grid = Grid { fold, tables: patterns.tables, band }
  grid.observe()
  grid
}

pub fn Grid.step(edit self, outside: Temperature, is_open: Bool) {
  @band.step(@tables, outside, is_open)
}

// Each step records the cartons' temperatures from before it. This adds those after the last one.
pub fn Grid.observe(edit self) { @band.observe(@tables) }

// Whether any cell of a carton has ever been past its limit, as of the last `observe`.
pub fn Grid.is_frozen(self) -> Bool { @band.is_frozen }
pub fn Grid.is_too_warm(self) -> Bool { @band.is_too_warm }

pub fn Grid.gauge(self, point: Point) -> Gauge {
  Point { x, y, z } = @fold.point(point)
  (column, lane) = lane_of(x)
  vector = @band.find_watched(y, column, z) else panic("the cell is in a carton")
  Gauge { vector: u32(vector), lane: u8(lane) }
}

pub fn Grid.history(self, gauge: Gauge) -> History {
  extremes = @band.extremes[gauge.vector]
  History {
    lowest: Temperature(extremes.lowest[gauge.lane]),
    highest: Temperature(extremes.highest[gauge.lane]),
    latest: Temperature(@band.latest[gauge.vector][gauge.lane]),
  }
}

pub fn Grid.totals(self) -> Totals {
  Totals { held, unmelted, gained } = @band.totals(@tables)
  copies = @fold.copies()
  Totals { held: copies * held, unmelted: copies * unmelted, gained: copies * gained }
}
