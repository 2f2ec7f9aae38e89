// Finds the part of a carton that has fared worst, and what a thermometer there would have shown.
import bitset { BitSet }
import ./contents { Limits }
import ./day { Day, Reading, Time }
import ./geometry { Point, Site }
import ./grid { Gauge, Grid }
import ./heat { Temperature }
import ./logbook { Logbook }
import ./packing { CoolBox, Layout }
import ./physics { World }

// A cell of a carton.
pub data Spot {
  piece: Size,  // the carton's position in its layout
  point: Point,
  limits: Limits,
  can_freeze: Bool,  // whether anything on the trip is colder than the carton's freezing point
}

// What a spot has been through. `lowest` and `highest` are its cell's, which a thermometer shows.
// `coldest` is the lowest that its cell or any of its faces has been.
pub data Record { spot: Spot, lowest: Temperature, highest: Temperature, coldest: Temperature }

// These are below 0 once the medicine is harmed.
pub fn Record.cold_margin(self) -> Int { Int(@coldest) - @spot.limits.freezes }
pub fn Record.warm_margin(self) -> Int { Int(@spot.limits.warm) - @highest }

// A carton that lies on melting ice gets very near to 0 °C, but that alone is no danger.
pub fn Record.margin(self) -> Int {
  if @spot.can_freeze { min(@cold_margin(), @warm_margin()) } else { @warm_margin() }
}

// A layout in its box, at one moment. `coldest` is the coldest thing on the whole trip.
pub spec data Snapshot { box: CoolBox, layout: Layout, coldest: Int, world: World }

// These take a point of the box's inside.
pub spec fn Snapshot.lowest(self, point: Point) -> Int {
  @world.lowest(point.x + @box.wall, point.y + @box.wall, point.z + @box.wall)
}

pub spec fn Snapshot.lowest_at(self, point: Point, site: Site) -> Int {
  @world.lowest_at(site, point.x + @box.wall, point.y + @box.wall, point.z + @box.wall)
}

// The lowest that a spot's cell or any of its faces has been.
pub spec fn Snapshot.coldest_at(self, spot: Spot) -> Int {
  opaque

  claim if @layout.pieces.get(spot.piece) is some(piece) and piece.block.has(spot.point) {
    (every site: Site {
      not piece.block.has_site(spot.point, site) or result <= @lowest_at(spot.point, site)
    })
      and any site: Site {
        piece.block.has_site(spot.point, site) and result == @lowest_at(spot.point, site)
      }
  }

  var least = @lowest_at(spot.point, :middle)
  piece = @layout.pieces.get(spot.piece) else return least
  for site in Site.all {
    if piece.block.has_site(spot.point, site) { least = min(least, @lowest_at(spot.point, site)) }
  }

  least
}

pub spec fn Snapshot.highest(self, point: Point) -> Int {
  @world.highest(point.x + @box.wall, point.y + @box.wall, point.z + @box.wall)
}

// Whether it's on the surface of a carton, and has that carton's limits.
pub spec fn Snapshot.has_spot(self, spot: Spot) -> Bool {
  @layout.pieces.get(spot.piece) is some(piece)
    and piece.item.kind == :carton(spot.limits)
    and piece.block.has(spot.point)
    and piece.block.is_on_surface(spot.point)
    and spot.can_freeze == (@coldest < spot.limits.freezes)
}

// Whether it says what a spot has really been through.
pub spec fn Snapshot.has_record(self, record: Record) -> Bool {
  @has_spot(record.spot)
    and record.lowest == @lowest(record.spot.point)
    and record.highest == @highest(record.spot.point)
    and record.coldest == @coldest_at(record.spot)
}

pub spec fn Watch.snapshot(self, grid: Grid) -> Snapshot {
  Snapshot { box: @box, layout: @layout, coldest: @coldest_source, world: grid.world }
}

// Whether the grid is this layout's box, and has been observed since its last step.
pub spec fn Watch.can_read(self, grid: Grid) -> Bool {
  grid.is_observed()
    and @layout.room == @box.inside
    and grid.world.contents.extent == @box.outside()
}

pub type Watch {
  pub readonly box: CoolBox,
  pub readonly layout: read Layout,
  pub readonly coldest_source: Temperature,
  logbook: Logbook = Logbook(BitSet()),
}

pub fn Watch.new(box: CoolBox, layout: Layout, day: Day, grid: Grid) -> Watch {
  from layout
  claim result.box == box and result.layout == layout
  claim result.coldest_source == coldest_source(box, layout, day)

  var watch = Watch { box, layout, coldest_source: coldest_source(box, layout, day) }
  var gauges = BitSet()
  watch.each_spot(spot => { gauges.add(watch.gauge(grid, spot)) })
  watch.logbook = Logbook(gauges)
  watch
}

pub fn coldest_source(box: CoolBox, layout: Layout, day: Day) -> Temperature {
  claim result <= box.temperature
  claim every piece in layout.pieces { result <= piece.item.temperature }
  claim every minute in day.minutes { result <= minute.air }
  claim result == box.temperature
    or (any piece in layout.pieces { result == piece.item.temperature })
    or any minute in day.minutes { result == minute.air }

  var coldest = box.temperature
  for piece in layout.pieces { coldest = min(coldest, piece.item.temperature) }
  for minute in day.minutes { coldest = min(coldest, minute.air) }
  coldest
}

// Only a carton's surface has spots. All of it starts at one temperature and heat gets in through
// the surface, so the inside never gets colder or warmer than the surface has been.
fn Watch.each_spot(self, visit: fn(Spot)) {
  for at, piece in @layout.pieces {
    :carton(limits) = piece.item.kind else continue
    can_freeze = @coldest_source < limits.freezes
    piece.block.each_point(point => {
      if piece.block.is_on_surface(point) { visit(Spot { piece: at, point, limits, can_freeze }) }
    })
  }
}

fn Watch.gauge(self, grid: Grid, spot: Spot) -> Gauge { grid.gauge(@box.grid_point(spot.point)) }

// Every spot is logged, because which one gets the thermometer isn't known until the day is over.
pub fn Watch.log(edit self, time: Time, grid: Grid) {
  claim @box == old @box and @layout == old @layout and @coldest_source == old @coldest_source

  @logbook.add(time, gauge => grid.latest(gauge))
}

pub fn Watch.readings(self, grid: Grid, spot: Spot) -> List<Reading> {
  @logbook.readings(@gauge(grid, spot))
}

// Returns the record with the least score, or the first of them if there's a tie.
pub fn Watch.least<K: Ordered>(self, grid: Grid, score: fn(Record) -> K) -> Record {
  spec now = @snapshot(grid)
  proved require @can_read(grid)
  claim now.has_record(result)
  claim every other: Record { not now.has_record(other) or score(result) <= score(other) }

  var least: Record? = none
  for at, piece in @layout.pieces {
    :carton(limits) = piece.item.kind else continue
    (block, can_freeze) = (piece.block, @coldest_source < limits.freezes)
    for z in block.corner.z..block.top() {
      for y in block.corner.y..block.back() {
        for x in block.corner.x..block.right() {
          invariant now.is_least(least, score, at, z, y, x)

          point = Point { x, y, z }
          if not block.is_on_surface(point) { continue }
          record = @record(grid, Spot { piece: at, point, limits, can_freeze })
          if least is none or (least is some(best) and score(record) < score(best)) {
            least = record
          }
        }
      }
    }
  }

  least else panic("a layout has a carton")
}

// Whether it's the least of the records that come before a cell of a piece.
spec fn Snapshot.is_least<K: Ordered>(
  self,
  least: Record?,
  score: fn(Record) -> K,
  piece: Int,
  z: Int,
  y: Int,
  x: Int,
) -> Bool {
  (if least is some(best) { @has_record(best) } else { true }) and every other: Record {
    (at, point) = (other.spot.piece, other.spot.point)
    is_earlier = at < piece
      or (at == piece
        and (point.z < z or (point.z == z and (point.y < y or (point.y == y and point.x < x)))))
    not (@has_record(other) and is_earlier) or (least is some(best) and score(best) <= score(other))
  }
}

pub fn Watch.record(self, grid: Grid, spot: Spot) -> Record {
  proved require @can_read(grid)
  claim result.spot == spot
  claim if @snapshot(grid).has_spot(spot) { @snapshot(grid).has_record(result) }

  (block, point) = (@layout.pieces[spot.piece].block, @box.grid_point(spot.point))
  history = grid.history(point)
  var coldest = history.lowest
  for site in Site.all {
    if site is not :middle and block.is_judged_at(spot.point, site) {
      coldest = min(coldest, grid.lowest_at(point, site))
    }
  }

  Record { spot, lowest: history.lowest, highest: history.highest, coldest }
}
