// Keeps the lowest and highest temperature that each part of each carton has reached.
import ./contents { Limits }
import ./day { Day, Reading, Time }
import ./geometry { Point }
import ./grid { Grid }
import ./heat { Temperature }
import ./packing { CoolBox, Layout }

// A cell of a carton.
pub data Spot {
  piece: Size,  // the carton's position in its layout
  point: Point,
  index: Size,  // in the grid
  limits: Limits,
  can_freeze: Bool,  // whether anything on the trip is colder than the carton's freezing point
}

// What a spot has been through.
pub data Record { spot: Spot, lowest: Temperature, highest: Temperature }

// These are below 0 once the medicine is harmed.
pub fn Record.cold_margin(self) -> Int { Int(@lowest) - @spot.limits.freezes }
pub fn Record.warm_margin(self) -> Int { Int(@spot.limits.warm) - @highest }

// A carton that lies on melting ice gets very near to 0 °C, but that alone is no danger.
pub fn Record.margin(self) -> Int {
  if @spot.can_freeze { min(@cold_margin(), @warm_margin()) } else { @warm_margin() }
}

// The extremes are kept for the whole run of the grid from the first spot to the last, since
// vectors get through that faster than a loop could pick out the spots.
pub type Watch {
  spots: List<Spot>,
  first: Size,
  lowest: List<Temperature>,
  highest: List<Temperature>,
  logbook: List<(Time, List<Temperature>)> = [],  // with a temperature for each of `spots`
}

// Only a carton's surface is watched. All of it starts at one temperature and heat gets in through
// the surface, so the inside never gets colder or warmer than the surface has been.
pub fn Watch.new(box: CoolBox, layout: Layout, day: Day, grid: Grid) -> Watch {
  coldest = coldest_source(box, layout, day)
  var spots = List<Spot>()
  for at, piece in layout.pieces {
    :carton(limits) = piece.item.kind else continue
    piece.block.each_point(point => {
      if not piece.block.faces_at(point).is_empty() {
        index = grid.index_of(box.grid_point(point))
        spots.push(Spot { piece: at, point, index, limits, can_freeze: coldest < limits.freezes })
      }
    })
  }

  indexes = spots.map(spot => spot.index)
  (some(first), some(last)) = (indexes.min(), indexes.max()) else panic("a layout has a carton")
  run = grid.temperatures[first..last + 1]
  Watch { spots, first, lowest: run, highest: run }
}

fn coldest_source(box: CoolBox, layout: Layout, day: Day) -> Temperature {
  var coldest = box.temperature
  for piece in layout.pieces { coldest = min(coldest, piece.item.temperature) }
  for minute in day.minutes { coldest = min(coldest, minute.air) }
  coldest
}

pub fn Watch.observe(edit self, grid: Grid) {
  widen(edit @lowest, edit @highest, grid.temperatures[@first..@first + @lowest.size])
}

// Every spot is logged, because which one gets the thermometer isn't known until the day is over.
pub fn Watch.log(edit self, time: Time, grid: Grid) {
  @logbook.push((time, @spots.map(spot => grid.temperatures[spot.index])))
}

pub fn Watch.readings(self, spot: Spot) -> List<Reading> {
  at = @spots.find(spot) else panic("the spot is one of this watch's")
  @logbook.map(((time, temperatures)) => Reading { time, temperature: temperatures[at] })
}

simd fn widen(edit lowest: [Temperature], edit highest: [Temperature], now: [Temperature]) {
  require lowest.size == now.size, highest.size == now.size
  claim every at in 0..now.size {
    lowest[at] == min((old lowest)[at], now[at]) and highest[at] == max((old highest)[at], now[at])
  }

  for at, temperature in now {
    lowest[at] = min(lowest[at], temperature)
    highest[at] = max(highest[at], temperature)
  }
}

// Returns the record with the least score, or the first of them if there's a tie.
pub fn Watch.least<K: Ordered>(self, score: fn(Record) -> K) -> Record {
  spot = @spots.min_by(spot => score(@record(spot))) else panic("a carton has a surface")
  @record(spot)
}

pub fn Watch.record(self, spot: Spot) -> Record {
  Record { spot, lowest: @lowest[spot.index - @first], highest: @highest[spot.index - @first] }
}
