// The whole simulation written the obvious way, for tests to compare the fast one with. It keeps
// every cell in flat lists, and takes each step by src/plain.stet.
import ./contents { Cell, Contents }
import ./day { Day, Reading }
import ./geometry { Block, Extent, Point }
import ./heat { CellSize, Conductance, Latent, Slope, Temperature, step_milliseconds }
import ./heat { downward_conductance, side_conductance, surface_conductance, upward_conductance }
import ./mesh { Mesh, Stride }
import ./packing { CoolBox, Layout, Piece }
import ./plain
import ./trip { Harm, Outcome }
import ./watch { Record, Spot }

pub type Model {
  extent: Extent,
  mesh: Mesh,
  shut_exposure: List<Conductance>,
  open_exposure: List<Conductance>,
  heat: List<i32>,
  temperatures: List<Temperature>,
  pub readonly gained: Int = 0,
}

pub fn Model.new(contents: Contents) -> Model {
  Contents { extent, inside, cell_size, .. } = contents
  sheets = List.filled_by(extent.depth, y => contents.sheet(y))
  var cells = List<Cell>()
  extent.block().each_point(point => {
    cells.push(contents.cells[sheets[point.y][point.x + extent.width * point.z]])
  })

  mesh = join_cells(extent, cells)
  var heat = List.filled(mesh.size(), i32(0))
  var temperatures = List.filled(mesh.size(), Temperature(0))
  for at, cell in cells {
    heat[mesh.layer + at] = cell.substance.heat_at(cell.temperature)
    temperatures[mesh.layer + at] = cell.temperature
  }

  shut_exposure = expose_outside(mesh, extent, cell_size, cells)
  var open_exposure = copy shut_exposure
  for at in seen_from_above(extent, inside, cells) {
    open_exposure[mesh.layer + at] += surface_conductance(cells[at].substance, cell_size)
  }

  Model { extent, mesh, shut_exposure, open_exposure, heat, temperatures }
}

fn join_cells(extent: Extent, cells: [Cell]) -> Mesh {
  row = Stride(extent.width)
  layer = Stride(extent.width * extent.depth)
  size = cells.size + 2 * layer
  var right = List.filled(size, Conductance(0)), back = List.filled(size, Conductance(0))
  var upward = List.filled(size, Conductance(0)), downward = List.filled(size, Conductance(0))
  var latent = List.filled(size, Latent(0)), slope = List.filled(size, Slope(0))
  extent.block().each_point(point => {
    at = extent.index_of(point)
    here = cells[at].substance
    latent[layer + at] = here.latent
    slope[layer + at] = here.slope()
    if point.x + 1 < extent.width {
      right[layer + at] = side_conductance(here, cells[at + 1].substance)
    }

    if point.y + 1 < extent.depth {
      back[layer + at] = side_conductance(here, cells[at + row].substance)
    }

    if point.z + 1 < extent.height {
      upward[layer + at] = upward_conductance(here, cells[at + layer].substance)
      downward[layer + at] = downward_conductance(here, cells[at + layer].substance)
    }
  })

  // allow(slow-guard): a mesh is tested once, and then used for every step
  Mesh { row, layer, right, back, upward, downward, latent, slope }
}

fn expose_outside(
  mesh: Mesh,
  extent: Extent,
  cell_size: CellSize,
  cells: [Cell],
) -> List<Conductance> {
  var exposure = List.filled(mesh.size(), Conductance(0))
  extent.block().each_point(point => {
    at = extent.index_of(point)
    faces = Int(point.x == 0)
      + Int(point.x == extent.width - 1)
      + Int(point.y == 0)
      + Int(point.y == extent.depth - 1)
      + Int(point.z == 0)
      + Int(point.z == extent.height - 1)
    exposure[mesh.layer + at] =
      Conductance(faces * surface_conductance(cells[at].substance, cell_size))
  })

  exposure
}

// Returns the highest solid cell under each part of the lid, which may be the floor's.
fn seen_from_above(extent: Extent, inside: Block, cells: [Cell]) -> List<Size> {
  var seen = List<Size>()
  for y in inside.corner.y..inside.back() {
    for x in inside.corner.x..inside.right() {
      for z in reverse 0..inside.top() {
        at = extent.index_of(Point { x, y, z })
        if not cells[at].substance.is_air {
          seen.push(at)
          break
        }
      }
    }
  }

  seen
}

pub fn Model.step(edit self, outside: Temperature, is_open: Bool) {
  exposure = if is_open { @open_exposure[..] } else { @shut_exposure[..] }
  var after = copy @temperatures
  @gained += plain.step(@mesh, exposure, outside, @temperatures, edit @heat, edit after)
  @temperatures = after
}

fn Model.index_of(self, point: Point) -> Size { @mesh.layer + @extent.index_of(point) }

pub fn Model.heat_at(self, point: Point) -> i32 { @heat[@index_of(point)] }
pub fn Model.temperature_at(self, point: Point) -> Temperature { @temperatures[@index_of(point)] }

pub fn Model.total_heat(self) -> Int { @heat.sum(units => Int(units)) }

pub fn Model.unmelted(self) -> Int {
  var total = 0
  for at, latent in @mesh.latent { total += latent - @heat[at].clamp(0, latent) }
  total
}

// Does what `trip.simulate` does, by looking at every spot after every step.
pub fn simulate(box: CoolBox, day: Day, layouts: [Layout], position: Size) -> Outcome {
  var model = Model(box.pack(layouts[position]))
  var records = first_records(box, day, layouts[position])
  var readings = records.map(_ => List<Reading>())
  ice_packed = model.unmelted()
  var frozen: Harm? = none, too_warm: Harm? = none, milliseconds = 0
  for minute, weather in day.minutes {
    while milliseconds < (minute + 1) * 60_000 {
      model.step(weather.air, weather.is_open)
      for edit record in records {
        temperature = model.temperature_at(box.grid_point(record.spot.point))
        record.lowest = min(record.lowest, temperature)
        record.highest = max(record.highest, temperature)
      }

      milliseconds += step_milliseconds(box.cell_size)
    }

    coldest = least(records, record => record.cold_margin())
    if frozen is none and coldest.cold_margin() < 0 { frozen = Harm { minute, spot: coldest.spot } }

    warmest = least(records, record => record.warm_margin())
    if too_warm is none and warmest.warm_margin() < 0 {
      too_warm = Harm { minute, spot: warmest.spot }
    }

    time = day.start + minute + 1
    if time % 60 == 0 or time == day.end() {
      for at, record in records {
        temperature = model.temperature_at(box.grid_point(record.spot.point))
        readings[at].push(Reading { time, temperature })
      }
    }
  }

  nearest = least(records, record => (record.margin(), -record.lowest))
  spot = frozen?.spot else too_warm?.spot else nearest.spot
  deciding = records.find_where(record => record.spot == spot) else panic("each spot has a record")
  whole_day = day.minutes.size
  Outcome {
    layout: position,
    frozen,
    too_warm,
    safe_minutes: min(frozen?.minute else whole_day, too_warm?.minute else whole_day),
    coldest: least(records, record => record.lowest).lowest,
    warmest: least(records, record => -record.highest).highest,
    margin: nearest.margin(),
    ice_packed,
    ice_left: model.unmelted(),
    gained: model.gained,
    thermometer: records[deciding],
    readings: readings[deciding],
  }
}

// Has a record for each cell on the surface of each carton.
fn first_records(box: CoolBox, day: Day, layout: Layout) -> List<Record> {
  sources = layout.pieces.map(piece => piece.item.temperature)
    + day.minutes.map(minute => minute.air)
    + [box.temperature]
  var records = List<Record>()
  for at, Piece { item, block } in layout.pieces {
    :carton(limits) = item.kind else continue
    can_freeze = sources.any(source => source < limits.freezes)
    block.each_point(point => {
      if not block.faces_at(point).is_empty() {
        spot = Spot { piece: at, point, limits, can_freeze }
        records.push(Record { spot, lowest: item.temperature, highest: item.temperature })
      }
    })
  }

  records
}

fn least<K: Ordered>(records: [Record], score: fn(Record) -> K) -> Record {
  records.min_by(score) else panic("a carton has a surface")
}
