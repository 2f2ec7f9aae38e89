// A box as a three-dimensional grid of cells, which pass heat to their neighbors.
import ./contents { Cell, Contents }
import ./geometry { Block, Extent, Point }
import ./heat { CellSize, Conductance, Latent, Slope, Temperature }
import ./heat { downward_conductance, side_conductance, surface_conductance, upward_conductance }
import ./mesh { Mesh, Stride, lanes }
import ./vector

pub type Grid {
  extent: Extent,
  mesh: Mesh,
  shut_exposure: List<Conductance>,
  open_exposure: List<Conductance>,
  heat: List<i32>,
  pub readonly temperatures: List<Temperature>,  // in the order that `index_of` gives
  next_temperatures: List<Temperature>,
  pub readonly gained: Int = 0,  // all the heat that has crossed the outside
}

pub fn Grid.new(contents: Contents) -> Grid {
  Contents { extent, inside, cell_size, .. } = contents
  sheets = List.filled_by(extent.depth, y => contents.sheet(y))
  var cells = List<Cell>()
  extent.block().each_point(point => {
    cells.push(contents.cells[sheets[point.y][point.x + extent.width * point.z]])
  })

  mesh = join_cells(extent, cells)
  var heat = List.filled(mesh.size(), i32(0))
  var temperatures = List.filled(mesh.size(), Temperature(0))
  for at, cell in cells {
    heat[mesh.layer + at] = cell.substance.heat_at(cell.temperature)
    temperatures[mesh.layer + at] = cell.temperature
  }

  shut_exposure = expose_outside(mesh, extent, cell_size, cells)
  var open_exposure = copy shut_exposure
  for at in seen_from_above(extent, inside, cells) {
    open_exposure[mesh.layer + at] += surface_conductance(cells[at].substance, cell_size)
  }

  next_temperatures = copy temperatures
  Grid { extent, mesh, shut_exposure, open_exposure, heat, temperatures, next_temperatures }
}

fn join_cells(extent: Extent, cells: [Cell]) -> Mesh {
  row = Stride(extent.width)
  layer = Stride(extent.width * extent.depth)
  size = cells.size.round_up(lanes) + 2 * layer
  var right = List.filled(size, Conductance(0)), back = List.filled(size, Conductance(0))
  var upward = List.filled(size, Conductance(0)), downward = List.filled(size, Conductance(0))
  var latent = List.filled(size, Latent(0)), slope = List.filled(size, Slope(0))
  extent.block().each_point(point => {
    at = extent.index_of(point)
    here = cells[at].substance
    latent[layer + at] = here.latent
    slope[layer + at] = here.slope()
    if point.x + 1 < extent.width {
      right[layer + at] = side_conductance(here, cells[at + 1].substance)
    }

    if point.y + 1 < extent.depth {
      back[layer + at] = side_conductance(here, cells[at + row].substance)
    }

    if point.z + 1 < extent.height {
      upward[layer + at] = upward_conductance(here, cells[at + layer].substance)
      downward[layer + at] = downward_conductance(here, cells[at + layer].substance)
    }
  })

  // allow(slow-guard): a mesh is tested once, and then used for thousands of steps
  Mesh { row, layer, right, back, upward, downward, latent, slope }
}

fn expose_outside(
  mesh: Mesh,
  extent: Extent,
  cell_size: CellSize,
  cells: [Cell],
) -> List<Conductance> {
  var exposure = List.filled(mesh.size(), Conductance(0))
  extent.block().each_point(point => {
    at = extent.index_of(point)
    faces = Int(point.x == 0)
      + Int(point.x == extent.width - 1)
      + Int(point.y == 0)
      + Int(point.y == extent.depth - 1)
      + Int(point.z == 0)
      + Int(point.z == extent.height - 1)
    exposure[mesh.layer + at] =
      Conductance(faces * surface_conductance(cells[at].substance, cell_size))
  })

  exposure
}

// Returns the highest solid cell under each part of the lid, which may be the floor's.
fn seen_from_above(extent: Extent, inside: Block, cells: [Cell]) -> List<Size> {
  var seen = List<Size>()
  for y in inside.corner.y..inside.back() {
    for x in inside.corner.x..inside.right() {
      for z in reverse 0..inside.top() {
        at = extent.index_of(Point { x, y, z })
        if not cells[at].substance.is_air {
          seen.push(at)
          break
        }
      }
    }
  }

  seen
}

pub fn Grid.index_of(self, point: Point) -> Size { @mesh.layer + @extent.index_of(point) }

pub fn Grid.step(edit self, outside: Temperature, is_open: Bool) {
  exposure = if is_open { @open_exposure[..] } else { @shut_exposure[..] }
  @gained += vector.step(
    @mesh,
    exposure,
    outside,
    @temperatures,
    edit @heat,
    edit @next_temperatures,
  )
  swap(edit @temperatures, edit @next_temperatures)
}

pub fn Grid.total_heat(self) -> Int {
  var total = 0
  for units in @heat { total += units }
  total
}

// The heat that it would take to melt the ice that's left.
pub fn Grid.unmelted(self) -> Int {
  var total = 0
  for at, latent in @mesh.latent { total += latent - @heat[at].clamp(0, latent) }
  total
}
