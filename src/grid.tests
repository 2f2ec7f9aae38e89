import ./heat { Material, Substance, air, carton, ice_pack, joules }
import ./plain

const liter = 1_000_000

fn water() -> Substance { ice_pack(1000, liter) else panic("a liter holds a kilogram") }

fn grid_of(extent: Extent, wall: Size, cell_size: CellSize, cell_at: fn(Point) -> Cell) -> Grid {
  corner = Point { x: wall, y: wall, z: wall }
  size = Extent {
    width: max(extent.width - 2 * wall, 0),
    depth: max(extent.depth - 2 * wall, 0),
    height: max(extent.height - 2 * wall, 0),
  }

  first = cell_at(extent.block().corner)
  var contents = Contents(extent, Block { corner, size }, cell_size, first)
  extent.block().each_point(point => {
    one = Extent { width: 1, depth: 1, height: 1 }
    contents.fill(Block { corner: point, size: one }, cell_at(point))
  })

  Grid(contents)
}

fn Grid.at(self, x: Int, y: Int, z: Int) -> Temperature {
  @temperatures[@index_of(Point { x, y, z })]
}

type Kind = foam | card | still_air | light_ice | heavy_ice | light_carton | heavy_carton
type Side = Int where 1 <= it <= 5
data Sample { kind: Kind, temperature: Temperature }
type Samples = List<Sample> where it.size > 0
type Weather = List<(Temperature, Bool)> where it.size <= 12

fn Kind.substance(self) -> Substance {
  substance = match self {
    :foam => Material.polystyrene.substance()
    :card => Material.cardboard.substance()
    :still_air => air
    :light_ice => ice_pack(250, liter)
    :heavy_ice => ice_pack(1000, liter)
    :light_carton => carton(50, liter)
    :heavy_carton => carton(2500, liter)
  }

  substance else panic("each of these weights is allowed")
}

// A foam box, one cell thick, in which any cell may differ from its neighbors.
fn jumble(width: Side, depth: Side, height: Side, cell_size: CellSize, samples: Samples) -> Grid {
  extent = Extent { width: width + 2, depth: depth + 2, height: height + 2 }
  grid_of(extent, 1, cell_size, point => {
    sample = samples[extent.index_of(point) % samples.size]
    is_inside = 1 <= point.x <= width and 1 <= point.y <= depth and 1 <= point.z <= height
    kind = if is_inside { sample.kind } else { Kind.foam }
    Cell { substance: kind.substance(), temperature: sample.temperature }
  })
}

test "no heat is made or lost, and no cell gets colder or warmer than anything has been" (
  width: Side,
  depth: Side,
  height: Side,
  cell_size: CellSize,
  samples: Samples,
  weather: Weather,
) {
  var grid = jumble(width, depth, height, cell_size, samples)
  start = grid.total_heat()
  var seen = samples.map(sample => sample.temperature)
  for (outside, is_open) in weather {
    grid.step(outside, is_open)
    expect grid.total_heat() == start + grid.gained

    seen.push(outside)
    low = seen.min() else panic("there's a sample")
    high = seen.max() else panic("there's a sample")
    grid.extent.block().each_point(point => {
      expect low <= grid.temperatures[grid.index_of(point)] <= high
    })
  }
}

test "the vector step does just what the plain one does" (
  width: Side,
  depth: Side,
  height: Side,
  cell_size: CellSize,
  samples: Samples,
  weather: Weather,
) {
  var grid = jumble(width, depth, height, cell_size, samples)
  for (outside, is_open) in weather {
    var heat = copy grid.heat, after = copy grid.next_temperatures
    exposure = if is_open { grid.open_exposure[..] } else { grid.shut_exposure[..] }
    gained = grid.gained
      + plain.step(grid.mesh, exposure, outside, grid.temperatures, edit heat, edit after)

    grid.step(outside, is_open)
    expect (grid.heat, grid.temperatures, grid.gained) == (heat, after, gained)
  }
}

test "a gram of ice in warm air stays at 0 °C until it's gone, for as long as a textbook says" {
  one = Extent { width: 1, depth: 1, height: 1 }
  var grid = grid_of(one, 1, 10, _ => Cell { substance: water(), temperature: 0 })
  var steps = 0
  while grid.unmelted() > 0 {
    expect grid.at(0, 0, 0) == 0
    grid.step(2000, false)
    steps += 1
  }

  // 6 cm² pass 9.66 W/(m² K), counting 5 mm of the pack. At 20 degrees, 334 J takes 2,882 s.
  expect 2850 <= steps * 3 <= 2910
  expect joules(grid.gained, 10).round() == 334.0

  grid.step(2000, false)
  expect grid.at(0, 0, 0) > 0
}

// A hollow foam cube of 10 mm cells, with one block of water, at 0 °C, at a corner of its floor.
fn cube_with_ice(inside: Side) -> Grid {
  side = inside + 2
  grid_of(Extent { width: side, depth: side, height: side }, 1, 10, point => {
    if point == (Point { x: 1, y: 1, z: 1 }) { return Cell { substance: water(), temperature: 0 } }
    is_inside = 1 <= point.x <= inside and 1 <= point.y <= inside and 1 <= point.z <= inside
    Cell {
      substance: if is_inside { air } else { Material.polyurethane.substance() },
      temperature: 0,
    }
  })
}

test "an open lid lets heat in through each surface that can be seen from above" {
  var shut = cube_with_ice(3), open = cube_with_ice(3)
  shut.step(2000, false)
  open.step(2000, true)
  expect shut.gained == 6 * 25 * 33 * 2000
  expect open.gained == shut.gained + (97 + 8 * 33) * 2000
}

test "heat rises through air more readily than it sinks" {
  column = Extent { width: 1, depth: 1, height: 3 }
  var grid = grid_of(column, 1, 1, point => Cell {
    substance: air,
    temperature: if point.z == 1 { 1000 } else { 0 },
  })

  grid.step(0, false)
  expect grid.at(0, 0, 2) == 188 and grid.at(0, 0, 0) == 38
}

test "heat spreads alike to the left, the right, the front and the back" {
  var grid = grid_of(Extent { width: 5, depth: 5, height: 2 }, 1, 10, point => Cell {
    substance: Material.polystyrene.substance(),
    temperature: if point.x == 2 and point.y == 2 { 6000 } else { -4000 },
  })

  for _ in 0..10 { grid.step(0, false) }
  expect [grid.at(4, 2, 0), grid.at(2, 0, 1), grid.at(2, 4, 1)].all(it => it == grid.at(0, 2, 0))
  expect grid.at(0, 2, 0) > grid.at(0, 1, 0)
}
