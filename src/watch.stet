// Finds the part of a carton that has fared worst, and what a thermometer there would have shown.
import bitset { BitSet }
import ./contents { Limits }
import ./day { Day, Reading, Time }
import ./geometry { Point }
import ./grid { Gauge, Grid }
import ./heat { Temperature }
import ./logbook { Logbook }
import ./packing { CoolBox, Layout }

// A cell of a carton.
pub data Spot {
  piece: Size,  // the carton's position in its layout
  point: Point,
  limits: Limits,
  can_freeze: Bool,  // whether anything on the trip is colder than the carton's freezing point
}

// What a spot has been through.
pub data Record { spot: Spot, lowest: Temperature, highest: Temperature }

// These are below 0 once the medicine is harmed.
pub fn Record.cold_margin(self) -> Int { Int(@lowest) - @spot.limits.freezes }
pub fn Record.warm_margin(self) -> Int { Int(@spot.limits.warm) - @highest }

// A carton that lies on melting ice gets very near to 0 °C, but that alone is no danger.
pub fn Record.margin(self) -> Int {
  if @spot.can_freeze { min(@cold_margin(), @warm_margin()) } else { @warm_margin() }
}

pub type Watch {
  box: CoolBox,
  layout: read Layout,
  coldest_source: Temperature,
  logbook: Logbook = Logbook(BitSet()),
}

pub fn Watch.new(box: CoolBox, layout: Layout, day: Day, grid: Grid) -> Watch {
  from layout

  var watch = Watch { box, layout, coldest_source: coldest_source(box, layout, day) }
  var gauges = BitSet()
  watch.each_spot(spot => { gauges.add(watch.gauge(grid, spot)) })
  watch.logbook = Logbook(gauges)
  watch
}

fn coldest_source(box: CoolBox, layout: Layout, day: Day) -> Temperature {
  var coldest = box.temperature
  for piece in layout.pieces { coldest = min(coldest, piece.item.temperature) }
  for minute in day.minutes { coldest = min(coldest, minute.air) }
  coldest
}

// Only a carton's surface has spots. All of it starts at one temperature and heat gets in through
// the surface, so the inside never gets colder or warmer than the surface has been.
fn Watch.each_spot(self, visit: fn(Spot)) {
  for at, piece in @layout.pieces {
    :carton(limits) = piece.item.kind else continue
    can_freeze = @coldest_source < limits.freezes
    piece.block.each_point(point => {
      if piece.block.is_on_surface(point) { visit(Spot { piece: at, point, limits, can_freeze }) }
    })
  }
}

fn Watch.gauge(self, grid: Grid, spot: Spot) -> Gauge { grid.gauge(@box.grid_point(spot.point)) }

// Every spot is logged, because which one gets the thermometer isn't known until the day is over.
pub fn Watch.log(edit self, time: Time, grid: Grid) {
  @logbook.add(time, gauge => grid.latest(gauge))
}

pub fn Watch.readings(self, grid: Grid, spot: Spot) -> List<Reading> {
  @logbook.readings(@gauge(grid, spot))
}

// Returns the record with the least score, or the first of them if there's a tie.
pub fn Watch.least<K: Ordered>(self, grid: Grid, score: fn(Record) -> K) -> Record {
  var least: Record? = none
  @each_spot(spot => {
    record = @record(grid, spot)
    if least is none or (least is some(best) and score(record) < score(best)) { least = record }
  })

  least else panic("a layout has a carton")
}

pub fn Watch.record(self, grid: Grid, spot: Spot) -> Record {
  history = grid.history(@box.grid_point(spot.point))
  Record { spot, lowest: history.lowest, highest: history.highest }
}
