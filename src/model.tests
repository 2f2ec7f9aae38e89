// A whole trip written the obvious way, for tests to compare the fast one with.
import ./contents { Contents, Refill }
import ./day { Day, Reading }
import ./exchange { Exchange }
import ./flat { FlatGrid }
import ./geometry { Block, Point }
import ./heat { Temperature, step_milliseconds }
import ./history { History }
import ./packing { CoolBox, Layout, Medicine, Piece, Stop }
import ./spot { Record, Spot }
import ./trip { Fate, Harm, Outcome }

// Does what `trip.simulate` does, by looking at every spot that's in the box when it's packed,
// after every stop and after every step, and at what an open lid exposes after each minute.
pub fn simulate(box: CoolBox, day: Day, layouts: [Layout], position: Size) -> Outcome {
  layout = layouts[position]
  var contents = box.pack(layout), pieces = copy layout.pieces
  var grid = FlatGrid(contents), records = first_records(box, day, layout)
  var faces = faces_in_box(box, pieces, records, faces_of)
  look(edit records, faces, box, grid)
  look(edit records, faces_in_box(box, pieces, records, edges_of), box, grid)
  var readings = records.map(_ => List<Reading>())
  var ice_packed = pieces.map(piece => ice_in(box, piece, grid))
  var frozen: Harm? = none, too_warm: Harm? = none, milliseconds = 0
  var fates = Map<Medicine, Fate>(), exchanges = List<Exchange>(), gained = 0
  for minute, weather in day.minutes {
    stops = layout.stops.filter(stop => stop.minute == minute)
    if not stops.is_empty() {
      (was, before) = (copy pieces, copy grid)
      gained += grid.gained
      make_stops(box, stops, edit pieces, edit contents, edit grid)
      for stop in stops {
        var exchange = Exchange { stop }
        for at, piece in was {
          if piece.item.name != stop.name { continue }
          exchange.gained += heat_in(box, piece, grid) - heat_in(box, piece, before)
          exchange.ice_left += ice_in(box, piece, before)
          exchange.ice_packed += replace(edit ice_packed[at], ice_in(box, pieces[at], grid))
        }

        exchanges.push(exchange)
      }

      // A thermometer that comes out is read one last time.
      time = day.start + minute
      for at, Record { spot, .. } in records {
        if was[spot.piece] == pieces[spot.piece] or time % 60 == 0 { continue }
        if was[spot.piece].item.kind is not :carton(_) { continue }
        temperature = before.temperature_at(box.grid_point(spot.point))
        readings[at].push(Reading { time, temperature })
      }

      faces = faces_in_box(box, pieces, records, faces_of)
      look(edit records, faces, box, grid)
      look(edit records, faces_in_box(box, pieces, records, edges_of), box, grid)
    }

    while milliseconds < (minute + 1) * 60_000 {
      grid.step(weather.air, weather.is_open)
      look(edit records, faces, box, grid)
      milliseconds += step_milliseconds(box.cell_size)
    }

    if weather.is_open {
      for edit record in records {
        (carton, point) = (pieces[record.spot.piece], record.spot.point)
        if carton.item.kind is not :carton(_) or not is_exposed(pieces, point) { continue }
        exposed = lid_face(box, grid, box.grid_point(point), weather.air)
        record.history.coldest = min(record.history.coldest, exposed)
      }
    }

    for record in records {
      name = layout.pieces[record.spot.piece].item.name
      medicine = Medicine { name, limits: record.spot.limits }
      edit fate = fates.get_or_insert(medicine, Fate { medicine })
      if record.cold_margin() < 0 { fate.frozen = fate.frozen else minute }
      if record.warm_margin() < 0 { fate.too_warm = fate.too_warm else minute }
    }

    coldest = least(records, record => (record.cold_margin(), record.history.lowest))
    if frozen is none and coldest.cold_margin() < 0 { frozen = Harm { minute, spot: coldest.spot } }

    warmest = least(records, record => record.warm_margin())
    if too_warm is none and warmest.warm_margin() < 0 {
      too_warm = Harm { minute, spot: warmest.spot }
    }

    time = day.start + minute + 1
    if time % 60 == 0 or time == day.end() {
      for at, record in records {
        if faces[at] is none { continue }
        temperature = grid.temperature_at(box.grid_point(record.spot.point))
        readings[at].push(Reading { time, temperature })
      }
    }
  }

  nearest = least(records, record => (record.margin(), -record.history.lowest))
  spot = frozen?.spot else too_warm?.spot else nearest.spot
  deciding = records.find_where(record => record.spot == spot) else panic("each spot has a record")
  whole_day = day.minutes.size
  Outcome {
    layout: position,
    frozen,
    too_warm,
    fates: fates.values(),
    safe_minutes: min(frozen?.minute else whole_day, too_warm?.minute else whole_day),
    coldest: least(records, record => record.history.coldest).history.coldest,
    warmest: least(records, record => -record.history.highest).history.highest,
    margin: nearest.margin(),
    cold_margin: records.filter(it => it.spot.can_freeze).map(it => it.cold_margin()).min(),
    ice_packed: ice_packed.sum(),
    ice_left: grid.unmelted(),
    gained: gained + grid.gained,
    exchanges,
    thermometer: records[deciding],
    readings: readings[deciding],
  }
}

// Puts a fresh piece in the place of each one that a stop names.
fn make_stops(
  box: CoolBox,
  stops: [Stop],
  edit pieces: [Piece],
  edit contents: Contents,
  edit grid: FlatGrid,
) {
  var refills = List<Refill>()
  for edit piece in pieces {
    stop = stops.first_where(it => it.name == piece.item.name) else continue
    piece.item = stop.fresh
    block = Block { ..piece.block, corner: box.grid_point(piece.block.corner) }
    contents.fill(block, stop.fresh.cell())
    refills.push(Refill { block, cell: stop.fresh.cell() })
  }

  grid = grid.repacked(contents, refills)
}

fn heat_in(box: CoolBox, piece: Piece, grid: FlatGrid) -> Int {
  var heat = 0
  piece.block.each_point(point => { heat += grid.heat_at(box.grid_point(point)) })
  heat
}

fn ice_in(box: CoolBox, piece: Piece, grid: FlatGrid) -> Int {
  var ice = 0
  latent = Int(piece.item.substance.latent)
  piece.block.each_point(point => {
    ice += (latent - grid.heat_at(box.grid_point(point))).clamp(0, latent)
  })

  ice
}

// Each spot's faces, or none if its carton has been taken out.
fn faces_in_box(
  box: CoolBox,
  pieces: [Piece],
  records: [Record],
  find: fn(CoolBox, [Piece], Piece, Point) -> List<Face>,
) -> List<List<Face>?> {
  records.map(record => {
    piece = pieces[record.spot.piece]
    if piece.item.kind is not :carton(_) { return none }
    find(box, pieces, piece, record.spot.point)
  })
}

fn look(edit records: [Record], faces: [List<Face>?], box: CoolBox, grid: FlatGrid) {
  for at, edit record in records {
    its_faces = faces[at] else continue
    temperature = grid.temperature_at(box.grid_point(record.spot.point))
    edit history = record.history
    history.lowest = min(history.lowest, temperature)
    history.highest = max(history.highest, temperature)
    history.coldest = min(history.coldest, temperature)
    for face in its_faces {
      history.coldest = min(history.coldest, face.temperature(grid))
    }
  }
}

// A carton's cell and one that adjoins it from outside, in the grid, with their conductivities.
pub data Face { inner: Point, outer: Point, inner_weight: Int, outer_weight: Int }

pub fn Face.temperature(self, grid: FlatGrid) -> Temperature {
  sum = @inner_weight * grid.temperature_at(@inner) + @outer_weight * grid.temperature_at(@outer)
  Temperature(sum.floor_div(@inner_weight + @outer_weight))
}

pub fn faces_of(box: CoolBox, pieces: [Piece], carton: Piece, point: Point) -> List<Face> {
  inner = box.grid_point(point)
  var faces = List<Face>()
  for (x, y, z) in [(-1, 0, 0), (1, 0, 0), (0, -1, 0), (0, 1, 0), (0, 0, -1), (0, 0, 1)] {
    outer = Point { x: inner.x + x, y: inner.y + y, z: inner.z + z }
    if takes_up(box, carton.block, outer) { continue }
    neighbor = pieces.first_where(piece => takes_up(box, piece.block, outer))
    empty = if takes_up(box, box.inside.block(), outer) { 100 } else { box.material.conductivity }
    outer_weight = neighbor?.item.substance.conductivity else empty
    faces.push(Face { inner, outer, inner_weight: 100, outer_weight })
  }

  faces
}

// The pairs that a carton's cell makes with the cells of other pieces that it meets only along an
// edge or at a corner.
pub fn edges_of(box: CoolBox, pieces: [Piece], carton: Piece, point: Point) -> List<Face> {
  inner = box.grid_point(point)
  var faces = List<Face>()
  for at in 0..27 {
    (x, y, z) = (at % 3 - 1, at / 3 % 3 - 1, at / 9 - 1)
    if [x, y, z].count(step => step != 0) < 2 { continue }
    outer = Point { x: inner.x + x, y: inner.y + y, z: inner.z + z }
    neighbor = pieces.first_where(piece => takes_up(box, piece.block, outer)) else continue
    if neighbor == carton or neighbor.item.kind is :air { continue }
    outer_weight = neighbor.item.substance.conductivity
    faces.push(Face { inner, outer, inner_weight: 100, outer_weight })
  }

  faces
}

// Whether there's nothing but air above a point of the box's inside.
pub fn is_exposed(pieces: [Piece], point: Point) -> Bool {
  not pieces.any(piece => {
    highest = Point { ..point, z: piece.block.top() - 1 }
    piece.item.kind is not :air and highest.z > point.z and piece.block.has(highest)
  })
}

// The face that a carton's cell, in the grid, has with the day's air.
pub fn lid_face(box: CoolBox, grid: FlatGrid, inner: Point, air: Temperature) -> Temperature {
  sum = 100 * Int(grid.temperature_at(inner)) + 5 * box.cell_size * air
  Temperature(sum.floor_div(100 + 5 * box.cell_size))
}

fn takes_up(box: CoolBox, block: Block, in_grid: Point) -> Bool {
  Block { ..block, corner: box.grid_point(block.corner) }.has(in_grid)
}

// Has a record for each cell on the surface of each carton.
fn first_records(box: CoolBox, day: Day, layout: Layout) -> List<Record> {
  var records = List<Record>()
  for at, Piece { item, block } in layout.pieces {
    :carton(limits) = item.kind else continue
    takes = layout.stops.filter(stop => stop.name == item.name)
    leaves = takes.map(stop => stop.minute).min() else day.minutes.size
    sources = layout.pieces.map(piece => piece.item.temperature)
      + layout.stops.filter(stop => stop.minute < leaves).map(stop => stop.fresh.temperature)
      + day.minutes[..leaves].map(minute => minute.air)
      + [box.temperature]
    can_freeze = sources.any(source => source < limits.freezes)
    packed = item.temperature
    history = History { lowest: packed, highest: packed, coldest: packed }
    block.each_point(point => {
      if [block.corner.x, block.right() - 1].has(point.x)
          or [block.corner.y, block.back() - 1].has(point.y)
          or [block.corner.z, block.top() - 1].has(point.z) {
        spot = Spot { piece: at, point, limits, can_freeze }
        records.push(Record { spot, history })
      }
    })
  }

  records
}

fn least<K: Ordered>(records: [Record], score: fn(Record) -> K) -> Record {
  records.min_by(score) else panic("a carton has a surface")
}
