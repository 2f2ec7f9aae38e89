// Keeps what a thermometer would have shown at each spot, since which one gets it isn't known until
// the day is over.
import bitset { BitSet }
import ./day { Reading, Time }
import ./geometry { Point }
import ./grid { Gauge, Grid }
import ./heat { Temperature }
import ./logbook { Logbook }
import ./packing { CoolBox, Layout }
import ./spot { Spot, Spots }
import ./spot_table { SpotTable }

pub type ThermometerLog {
  box: CoolBox,
  present: Logbook = Logbook(BitSet()),  // by the gauges of this leg's grid
  earlier: List<Logbook> = [],           // by position in the box's inside

  // When each piece that has been taken out left, and its spots' temperatures then.
  left_at: Map<Size, Time> = Map(),
  on_leaving: SpotTable<Temperature>,
}

pub fn ThermometerLog.new(
  box: CoolBox,
  layout: Layout,
  spots: Spots,
  grid: Grid,
) -> ThermometerLog {
  from layout

  var log = ThermometerLog { box, on_leaving: SpotTable(layout.pieces) }
  log.begin_leg(spots, grid)
  log
}

// Takes up the spots that are in a new grid.
pub fn ThermometerLog.begin_leg(edit self, spots: Spots, grid: Grid) {
  var gauges = BitSet()
  for spot in spots { gauges.add(@gauge(grid, spot.point)) }
  @present = Logbook(gauges)
}

pub fn ThermometerLog.add(edit self, time: Time, grid: Grid) {
  @present.add(time, gauge => grid.latest(gauge))
}

// Lets go of the leg's grid, just before the stops at `time` that leave `next` in the box.
pub fn ThermometerLog.end_leg(edit self, spots: Spots, grid: Grid, time: Time, next: Layout) {
  var cells = BitSet()
  for spot in spots {
    cells.add(@box.inside.index_of(spot.point))
    if next.pieces[spot.piece].item.kind is not :carton(_) {
      @left_at[spot.piece] = time
      @on_leaving.put(spot, grid.latest_at(@box.grid_point(spot.point)))
    }
  }

  if @present.is_empty() { return }
  @earlier.push(@present.renumbered(cells, cell => @gauge(grid, @box.inside.point_at(cell))))
}

// If its carton was taken out, they end with one at that time.
pub fn ThermometerLog.readings(self, grid: Grid, spot: Spot) -> List<Reading> {
  cell = @box.inside.index_of(spot.point)
  var readings = List<Reading>()
  for logbook in @earlier {
    if logbook.has(cell) { readings.append(logbook.readings(cell)) }
  }

  time = @left_at.get(spot.piece) else return readings + @present.readings(@gauge(grid, spot.point))
  temperature = @on_leaving.get(spot) else panic("each spot is read as it leaves")
  if readings.last()?.time != time { readings.push(Reading { time, temperature }) }
  readings
}

fn ThermometerLog.gauge(self, grid: Grid, point: Point) -> Gauge {
  grid.gauge(@box.grid_point(point))
}
