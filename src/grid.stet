// A box as a three-dimensional grid of cells, which pass heat to their neighbors.
import parallel
import ./band { Band, Edges, Totals }
import ./contents { Contents }
import ./fold { Fold }
import ./geometry { Point }
import ./heat { Temperature }
import ./lanes { Narrow, lanes }
import ./patterns { Patterns, Tables, lane_of }
import ./split { band_bounds }

pub type Grid {
  fold: Fold,
  tables: Tables,
  bands: List<Band>,  // from the bottom
  edges: List<Edges>,
  most_watched: Size,  // the most vectors with part of a carton that any band has
}

// Finds what's known about a cell of a carton. Cells that mirror each other have the same one.
pub type Gauge = Size

// What a cell has been through, as of the last `observe`.
pub data History { lowest: Temperature, highest: Temperature, latest: Temperature }

// The number of bands only affects speed.
pub fn Grid.new(contents: Contents, bands: Size = 1) -> Grid {
  fold = Fold(contents)
  patterns = Patterns(fold.apply(contents))
  bounds = band_bounds(patterns, bands.clamp(1, patterns.height))
  parts =
    parallel.filled_by(bounds.size - 1, k => Band(patterns, bounds[k], bounds[k + 1] - bounds[k]))
  edges = List.filled_by(parts.size, k => Edges {
    below: if k > 0 { parts[k - 1].row(patterns.tables, parts[k - 1].rows - 1) } else { [] },
    above: if k + 1 < parts.size { parts[k + 1].row(patterns.tables, 0) } else { [] },
  })

  most_watched = parts.map(band => band.extremes.size).max() else panic("there's a band")
  var grid = Grid { fold, tables: patterns.tables, bands: parts, edges, most_watched }
  grid.observe()
  grid
}

pub fn Grid.step(edit self, outside: Temperature, is_open: Bool) {
  tables = @tables
  edit bands = @bands[..]
  edit edges = @edges[..]
  parallel.each_index(bands.size, k => bands[k].step(tables, outside, is_open, edit edges[k]))
  for k in 1..edges.size { swap(edit edges[k - 1].above, edit edges[k].below) }
}

// Each step records the cartons' temperatures from before it. This adds those after the last one.
pub fn Grid.observe(edit self) {
  tables = @tables
  @bands.parallel_each((_, edit band) => band.observe(tables))
}

// Whether any cell of a carton has ever been past its limit, as of the last `observe`.
pub fn Grid.is_frozen(self) -> Bool { @bands.any(band => band.is_frozen) }
pub fn Grid.is_too_warm(self) -> Bool { @bands.any(band => band.is_too_warm) }

pub fn Grid.is_in_range(self) -> Bool { @bands.all(band => band.is_in_range(@tables)) }

pub fn Grid.gauge(self, point: Point) -> Gauge {
  Point { x, y, z } = @fold.point(point)
  (column, lane) = lane_of(x)
  band = @band_at(z)
  vector = @bands[band].find_watched(y, column, z) else panic("the cell is in a carton")
  (band * @most_watched + vector) * lanes + lane
}

fn Grid.band_at(self, z: Size) -> Size { @bands.partition_point(band => band.bottom <= z) - 1 }

pub fn Grid.history(self, gauge: Gauge) -> History {
  band = @bands[gauge / lanes / @most_watched]
  (vector, lane) = (gauge / lanes % @most_watched, gauge % lanes)
  History {
    lowest: Temperature(band.extremes[vector].lowest[lane]),
    highest: Temperature(band.extremes[vector].highest[lane]),
    latest: Temperature(band.latest[vector][lane]),
  }
}

pub fn Grid.totals(self) -> Totals {
  parts = parallel.map(@bands, band => band.totals(@tables))
  copies = @fold.copies()
  Totals {
    held: copies * parts.sum(part => part.held),
    unmelted: copies * parts.sum(part => part.unmelted),
    gained: copies * parts.sum(part => part.gained),
  }
}
