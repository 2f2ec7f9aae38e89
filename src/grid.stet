// A box as a three-dimensional grid of cells, which pass heat to their neighbors.
import ./band { Band, Totals }
import ./contents { Contents }
import ./geometry { Point }
import ./heat { Temperature }
import ./patterns { Patterns, Tables, lane_of }

pub type Grid { tables: Tables, band: Band }

// Finds what's known about a cell of a carton.
pub data Gauge { vector: u32, lane: u8 }

// What a cell has been through, as of the last `observe`.
pub data History { lowest: Temperature, highest: Temperature, latest: Temperature }

pub fn Grid.new(contents: Contents) -> Grid {
  patterns = Patterns(contents)
  band = Band(patterns, 0, patterns.height)
  var grid = Grid { tables: patterns.tables, band }
  grid.observe()
  grid
}

pub fn Grid.step(edit self, outside: Temperature, is_open: Bool) {
  @band.step(@tables, outside, is_open)
}

// Each step records the cartons' temperatures from before it. This adds those after the last one.
pub fn Grid.observe(edit self) { @band.observe(@tables) }

// Whether any cell of a carton has ever been past its limit, as of the last `observe`.
pub fn Grid.is_frozen(self) -> Bool { @band.is_frozen }
pub fn Grid.is_too_warm(self) -> Bool { @band.is_too_warm }

pub fn Grid.gauge(self, point: Point) -> Gauge {
  (column, lane) = lane_of(point.x)
  vector = @band.find_watched(point.y, column, point.z) else panic("the cell is in a carton")
  Gauge { vector: u32(vector), lane: u8(lane) }
}

pub fn Grid.history(self, gauge: Gauge) -> History {
  extremes = @band.extremes[gauge.vector]
  History {
    lowest: Temperature(extremes.lowest[gauge.lane]),
    highest: Temperature(extremes.highest[gauge.lane]),
    latest: Temperature(@band.latest[gauge.vector][gauge.lane]),
  }
}

pub fn Grid.totals(self) -> Totals { @band.totals(@tables) }
