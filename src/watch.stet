// Keeps the lowest and highest temperature that each part of each carton has reached.
import ./geometry { Point }
import ./grid { Grid }
import ./heat { Temperature }
import ./packing { CoolBox, Layout, Limits }

// A cell of a carton. `piece` is the carton's position in its layout.
pub data Spot { piece: Size, point: Point, index: Size, limits: Limits }

// What a spot has been through.
pub data Record { spot: Spot, lowest: Temperature, highest: Temperature }

// These are below 0 once the medicine is harmed.
pub fn Record.cold_margin(self) -> Int { Int(@lowest) - @spot.limits.freezes }
pub fn Record.warm_margin(self) -> Int { Int(@spot.limits.warm) - @highest }
pub fn Record.margin(self) -> Int { min(@cold_margin(), @warm_margin()) }

// The extremes are kept for the whole run of the grid from the first spot to the last, since
// vectors get through that faster than a loop could pick out the spots.
pub type Watch {
  spots: List<Spot>,
  first: Size,
  lowest: List<Temperature>,
  highest: List<Temperature>,
}

// Only a carton's surface is watched. All of it starts at one temperature and heat gets in through
// the surface, so the inside never gets colder or warmer than the surface has been.
pub fn Watch.new(box: CoolBox, layout: Layout, grid: Grid) -> Watch {
  var spots = List<Spot>()
  for at, piece in layout.pieces {
    :carton(limits) = piece.item.kind else continue
    piece.block.each_point(point => {
      if not piece.block.faces_at(point).is_empty() {
        spots.push(Spot { piece: at, point, index: grid.index_of(box.grid_point(point)), limits })
      }
    })
  }

  indexes = spots.map(spot => spot.index)
  (some(first), some(last)) = (indexes.min(), indexes.max()) else panic("a layout has a carton")
  run = grid.temperatures[first..last + 1]
  Watch { spots, first, lowest: run, highest: run }
}

pub fn Watch.observe(edit self, grid: Grid) {
  widen(edit @lowest, edit @highest, grid.temperatures[@first..@first + @lowest.size])
}

simd fn widen(edit lowest: [Temperature], edit highest: [Temperature], now: [Temperature]) {
  require lowest.size == now.size, highest.size == now.size
  claim every at in 0..now.size {
    lowest[at] == min((old lowest)[at], now[at]) and highest[at] == max((old highest)[at], now[at])
  }

  for at, temperature in now {
    lowest[at] = min(lowest[at], temperature)
    highest[at] = max(highest[at], temperature)
  }
}

// Returns the record with the least score, or the first of them if there's a tie.
pub fn Watch.least<K: Ordered>(self, score: fn(Record) -> K) -> Record {
  spot = @spots.min_by(spot => score(@record(spot))) else panic("a carton has a surface")
  @record(spot)
}

fn Watch.record(self, spot: Spot) -> Record {
  Record { spot, lowest: @lowest[spot.index - @first], highest: @highest[spot.index - @first] }
}
