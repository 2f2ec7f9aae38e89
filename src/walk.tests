// A slow walk through a trip, which the tests that follow one share.
//
// It looks at the cells and faces of the cartons in the box when it's packed, after every stop and
// after every step. It looks at their edges and corners when it's packed and after every stop, and
// at what an open lid exposes after each minute.
import ./contents { Contents, Refill }
import ./day { Day, Minute }
import ./flat { FlatGrid }
import ./geometry { Block, Point }
import ./heat { Temperature, step_milliseconds }
import ./history { History }
import ./packing { CoolBox, Layout, Piece, Stop }
import ./spot { Record, Spot }

// Which of a carton's cells get a record.
pub type Cells = surface | all

pub type Walk {
  box: CoolBox,
  pub readonly pieces: List<Piece>,  // what's in the box
  contents: Contents,
  pub readonly grid: FlatGrid,
  milliseconds: Int = 0,
  pub readonly records: List<Record>,
  faces: List<List<Face>?> = [],  // for each record, or none if its carton has been taken out
}

pub fn Walk.new(box: CoolBox, day: Day, layout: Layout, cells: Cells) -> Walk {
  contents = box.pack(layout)
  records = first_records(box, day, layout, cells)
  var walk = Walk { box, pieces: layout.pieces, grid: FlatGrid(contents), contents, records }
  walk.begin_leg()
  walk
}

// Puts a fresh piece in the place of each one that a stop names.
pub fn Walk.make_stops(edit self, stops: [Stop]) {
  var refills = List<Refill>()
  for edit piece in @pieces {
    stop = stops.first_where(it => it.name == piece.item.name) else continue
    piece.item = stop.fresh
    block = Block { ..piece.block, corner: @box.grid_point(piece.block.corner) }
    @contents.fill(block, stop.fresh.cell())
    refills.push(Refill { block, cell: stop.fresh.cell() })
  }

  @grid = @grid.repacked(@contents, refills)
  @begin_leg()
}

pub fn Walk.step_through(edit self, minute: Size, weather: Minute) {
  while @milliseconds < (minute + 1) * 60_000 {
    @grid.step(weather.air, weather.is_open)
    look(edit @records, @faces, @box, @grid)
    @milliseconds += step_milliseconds(@box.cell_size)
  }

  if not weather.is_open { return }
  for at, edit record in @records {
    if @faces[at] is none or not is_exposed(@pieces, record.spot.point) { continue }
    exposed = lid_face(@box, @grid, @box.grid_point(record.spot.point), weather.air)
    record.history.coldest = min(record.history.coldest, exposed)
  }
}

// Whether the spot's carton is still in the box.
pub fn Walk.carries(self, spot: Spot) -> Bool { @pieces[spot.piece].item.kind is :carton(_) }

pub fn Walk.temperature_at(self, spot: Spot) -> Temperature {
  @grid.temperature_at(@box.grid_point(spot.point))
}

// These name a piece for each of its cells that has been too cold, or too warm.
pub fn Walk.frozen(self) -> List<Size> {
  @records.filter(it => it.history.coldest < it.spot.limits.freezes).map(it => it.spot.piece)
}

pub fn Walk.too_warm(self) -> List<Size> {
  @records.filter(it => it.history.highest > it.spot.limits.warm).map(it => it.spot.piece)
}

fn Walk.begin_leg(edit self) {
  @faces = @find_all(faces_of)
  edges = @find_all(edges_of)
  look(edit @records, @faces, @box, @grid)
  look(edit @records, edges, @box, @grid)
}

fn Walk.find_all(
  self,
  find: fn(CoolBox, [Piece], Piece, Point) -> List<Face>,
) -> List<List<Face>?> {
  @records.map(record => {
    if not @carries(record.spot) { return none }
    find(@box, @pieces, @pieces[record.spot.piece], record.spot.point)
  })
}

fn look(edit records: [Record], faces: [List<Face>?], box: CoolBox, grid: FlatGrid) {
  for at, edit record in records {
    its_faces = faces[at] else continue
    temperature = grid.temperature_at(box.grid_point(record.spot.point))
    edit history = record.history
    history.lowest = min(history.lowest, temperature)
    history.highest = max(history.highest, temperature)
    history.coldest = min(history.coldest, temperature)
    for face in its_faces {
      history.coldest = min(history.coldest, face.temperature(grid))
    }
  }
}

// A carton's cell and one that adjoins it from outside, in the grid, with their conductivities.
pub data Face { inner: Point, outer: Point, inner_weight: Int, outer_weight: Int }

pub fn Face.temperature(self, grid: FlatGrid) -> Temperature {
  sum = @inner_weight * grid.temperature_at(@inner) + @outer_weight * grid.temperature_at(@outer)
  Temperature(sum.floor_div(@inner_weight + @outer_weight))
}

fn faces_of(box: CoolBox, pieces: [Piece], carton: Piece, point: Point) -> List<Face> {
  inner = box.grid_point(point)
  var faces = List<Face>()
  for (x, y, z) in [(-1, 0, 0), (1, 0, 0), (0, -1, 0), (0, 1, 0), (0, 0, -1), (0, 0, 1)] {
    outer = Point { x: inner.x + x, y: inner.y + y, z: inner.z + z }
    if takes_up(box, carton.block, outer) { continue }
    neighbor = pieces.first_where(piece => takes_up(box, piece.block, outer))
    empty = if takes_up(box, box.inside.block(), outer) { 100 } else { box.material.conductivity }
    outer_weight = neighbor?.item.substance.conductivity else empty
    faces.push(Face { inner, outer, inner_weight: 100, outer_weight })
  }

  faces
}

// The pairs that a carton's cell makes with the cells of other pieces that it meets only along an
// edge or at a corner.
fn edges_of(box: CoolBox, pieces: [Piece], carton: Piece, point: Point) -> List<Face> {
  inner = box.grid_point(point)
  var faces = List<Face>()
  for at in 0..27 {
    (x, y, z) = (at % 3 - 1, at / 3 % 3 - 1, at / 9 - 1)
    if [x, y, z].count(step => step != 0) < 2 { continue }
    outer = Point { x: inner.x + x, y: inner.y + y, z: inner.z + z }
    neighbor = pieces.first_where(piece => takes_up(box, piece.block, outer)) else continue
    if neighbor == carton or neighbor.item.kind is :air { continue }
    outer_weight = neighbor.item.substance.conductivity
    faces.push(Face { inner, outer, inner_weight: 100, outer_weight })
  }

  faces
}

// Whether there's nothing but air above a point of the box's inside.
fn is_exposed(pieces: [Piece], point: Point) -> Bool {
  not pieces.any(piece => {
    highest = Point { ..point, z: piece.block.top() - 1 }
    piece.item.kind is not :air and highest.z > point.z and piece.block.has(highest)
  })
}

// The face that a carton's cell, in the grid, has with the day's air.
fn lid_face(box: CoolBox, grid: FlatGrid, inner: Point, air: Temperature) -> Temperature {
  sum = 100 * Int(grid.temperature_at(inner)) + 5 * box.cell_size * air
  Temperature(sum.floor_div(100 + 5 * box.cell_size))
}

fn takes_up(box: CoolBox, block: Block, in_grid: Point) -> Bool {
  Block { ..block, corner: box.grid_point(block.corner) }.has(in_grid)
}

fn first_records(box: CoolBox, day: Day, layout: Layout, cells: Cells) -> List<Record> {
  var records = List<Record>()
  for at, Piece { item, block } in layout.pieces {
    :carton(limits) = item.kind else continue
    takes = layout.stops.filter(stop => stop.name == item.name)
    leaves = takes.map(stop => stop.minute).min() else day.minutes.size
    sources = layout.pieces.map(piece => piece.item.temperature)
      + layout.stops.filter(stop => stop.minute < leaves).map(stop => stop.fresh.temperature)
      + day.minutes[..leaves].map(minute => minute.air)
      + [box.temperature]
    can_freeze = sources.any(source => source < limits.freezes)
    packed = item.temperature
    history = History { lowest: packed, highest: packed, coldest: packed }
    block.each_point(point => {
      if cells is :all
          or [block.corner.x, block.right() - 1].has(point.x)
          or [block.corner.y, block.back() - 1].has(point.y)
          or [block.corner.z, block.top() - 1].has(point.z) {
        spot = Spot { piece: at, point, limits, can_freeze }
        records.push(Record { spot, history })
      }
    })
  }

  records
}
