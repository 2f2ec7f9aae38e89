import sim
import ./agreement { plain_heat, vector_heat }
import ./blocks { any_block }
import ./contents { Cell, Limits }
import ./flat { FlatGrid }
import ./geometry { Block, Extent }
import ./heat { CellSize, Material, Substance, air, carton, coldest, ice_pack, joules, warmest }
import ./walk { Face }

const liter = 1_000_000

fn water() -> Substance { ice_pack(1000, liter) else panic("a liter holds a kilogram") }

// Every cell is given limits, so that it has a gauge.
fn contents_of(
  extent: Extent,
  wall: Size,
  cell_size: CellSize,
  cell_at: fn(Point) -> Cell,
) -> Contents {
  corner = Point { x: wall, y: wall, z: wall }
  size = Extent {
    width: max(extent.width - 2 * wall, 0),
    depth: max(extent.depth - 2 * wall, 0),
    height: max(extent.height - 2 * wall, 0),
  }

  limits = Limits { freezes: coldest, warm: warmest }
  first = cell_at(extent.block().corner)
  var contents = Contents(extent, Block { corner, size }, cell_size, first)
  extent.block().each_point(point => {
    one = Extent { width: 1, depth: 1, height: 1 }
    contents.fill(Block { corner: point, size: one }, Cell { ..cell_at(point), limits })
  })

  contents
}

fn grid_of(extent: Extent, wall: Size, cell_size: CellSize, cell_at: fn(Point) -> Cell) -> Grid {
  Grid(contents_of(extent, wall, cell_size, cell_at))
}

fn Grid.temperature_at(edit self, point: Point) -> Temperature {
  @observe()
  @latest(@gauge(point))
}

fn Grid.at(edit self, x: Int, y: Int, z: Int) -> Temperature { @temperature_at(Point { x, y, z }) }

type Kind = foam | card | still_air | light_ice | heavy_ice | light_carton | heavy_carton
type Side = Int where 1 <= it <= 5
data Sample { kind: Kind, temperature: Temperature }
type Samples = List<Sample> where it.size > 0
type Weather = List<(Temperature, Bool)> where it.size <= 12

fn Kind.substance(self) -> Substance {
  substance = match self {
    :foam => Material.polystyrene.substance()
    :card => Material.cardboard.substance()
    :still_air => air
    :light_ice => ice_pack(250, liter)
    :heavy_ice => ice_pack(1000, liter)
    :light_carton => carton(50, liter)
    :heavy_carton => carton(2500, liter)
  }

  substance else panic("each of these weights is allowed")
}

// A foam box, one cell thick, in which any cell may differ from its neighbors.
fn jumble(
  width: Side,
  depth: Side,
  height: Side,
  cell_size: CellSize,
  samples: Samples,
) -> Contents {
  extent = Extent { width: width + 2, depth: depth + 2, height: height + 2 }
  contents_of(extent, 1, cell_size, point => {
    sample = samples[extent.index_of(point) % samples.size]
    is_inside = 1 <= point.x <= width and 1 <= point.y <= depth and 1 <= point.z <= height
    kind = if is_inside { sample.kind } else { Kind.foam }
    Cell { substance: kind.substance(), temperature: sample.temperature }
  })
}

test "no heat is made or lost, and no cell gets colder or warmer than anything has been" (
  width: Side,
  depth: Side,
  height: Side,
  cell_size: CellSize,
  samples: Samples,
  weather: Weather,
) {
  contents = jumble(width, depth, height, cell_size, samples)
  var grid = Grid(contents)
  start = grid.totals().held
  var seen = samples.map(sample => sample.temperature)
  for (outside, is_open) in weather {
    grid.step(outside, is_open)
    expect grid.totals().held == start + grid.totals().gained

    seen.push(outside)
    low = seen.min() else panic("there's a sample")
    high = seen.max() else panic("there's a sample")
    grid.observe()
    contents.extent.block()
      .each_point(point => { expect low <= grid.latest(grid.gauge(point)) <= high })
  }
}

test "the vector step does just what the plain one does" (
  width: Side,
  depth: Side,
  height: Side,
  cell_size: CellSize,
  samples: Samples,
  weather: Weather,
) {
  expect_same_as_flat_grid(jumble(width, depth, height, cell_size, samples), weather)
}

fn expect_same_as_flat_grid(contents: Contents, weather: [(Temperature, Bool)]) {
  bands = 1 + Sim.below(4)
  steps = weather.map(((outside, is_open)) => Minute { air: outside, is_open })
  expect vector_heat(contents, steps, bands) == plain_heat(contents, steps)

  var grid = Grid(contents, bands), flat_grid = FlatGrid(contents)
  for (outside, is_open) in weather {
    grid.step(outside, is_open)
    flat_grid.step(outside, is_open)
    grid.observe()
    expect grid.totals() == Totals {
      held: flat_grid.total_heat(),
      unmelted: flat_grid.unmelted(),
      gained: flat_grid.gained,
    }

    contents.extent.block().each_point(point => {
      expect grid.heat_at(point) == flat_grid.heat_at(point)
      if cell_in(contents, point).limits is not none {
        expect grid.latest(grid.gauge(point)) == flat_grid.temperature_at(point)
      }
    })
  }
}

fn cell_in(contents: Contents, point: Point) -> Cell {
  contents.cells[contents.sheet(point.y)[point.x + contents.extent.width * point.z]]
}

fn any_temperature() -> Temperature { Temperature(coldest + Sim.below(warmest - coldest + 1)) }

// A foam box that's filled with a few blocks, which may have mirror images. Its rows may end
// anywhere near the end of a vector.
fn any_contents(cell_size: CellSize) -> Contents {
  size = Extent {
    width: sim.one_of([1, 2, 27, 28, 29, 30, 31, 58, 60, 61, 62]),
    depth: 1 + Sim.below(5),
    height: 1 + Sim.below(10),
  }

  extent = Extent { width: size.width + 2, depth: size.depth + 2, height: size.height + 2 }
  inside = Block { corner: Point { x: 1, y: 1, z: 1 }, size }
  wall = Cell { substance: Kind.foam.substance(), temperature: any_temperature() }
  var contents = Contents(extent, inside, cell_size, wall)
  (is_left_like_right, is_front_like_back) = (Sim.below(2) == 0, Sim.below(2) == 0)
  for count in 0..Sim.below(5) {
    cell = Cell {
      substance: sim.one_of(Kind.all).substance(),
      temperature: any_temperature(),
      limits: if Sim.below(2) == 0 { Limits { freezes: 0, warm: 800 } } else { none },
    }

    block = if count == 0 { inside } else { any_block(inside) }
    right = if is_left_like_right { extent.width - block.right() } else { block.corner.x }
    back = if is_front_like_back { extent.depth - block.back() } else { block.corner.y }
    for x in [block.corner.x, right] {
      for y in [block.corner.y, back] {
        contents.fill(Block { ..block, corner: Point { ..block.corner, x, y } }, cell)
      }
    }
  }

  contents
}

test "it does so for large blocks too" (cell_size: CellSize) {
  weather = List.filled_by(4, _ => (any_temperature(), Sim.below(2) == 0))
  expect_same_as_flat_grid(any_contents(cell_size), weather)
}

test "a grid that's started from another's heat goes on as that one does" (cell_size: CellSize) {
  contents = any_contents(cell_size)
  var grid = Grid(contents)
  for _ in 0..3 { grid.step(any_temperature(), true) }

  heats = Heats(contents.extent, point => grid.heat_at(point))
  var resumed = start(grid.world, contents, heats, 1 + Sim.below(4), [])
  outside = any_temperature()
  grid.step(outside, true)
  resumed.step(outside, true)
  contents.extent.block()
    .each_point(point => { expect resumed.heat_at(point) == grid.heat_at(point) })
}

test "at a stop, fresh cells start anew and the rest keep their heat" (cell_size: CellSize) {
  var contents = any_contents(cell_size)
  var grid = Grid(contents, 1 + Sim.below(4)), flat_grid = FlatGrid(contents)
  for _ in 0..3 {
    outside = any_temperature()
    grid.step(outside, true)
    flat_grid.step(outside, true)

    // A cell may be replaced by one that's just like it, which leaves the box's mirrors in place.
    block = any_block(contents.inside)
    other = Cell { substance: sim.one_of(Kind.all).substance(), temperature: any_temperature() }
    cell = sim.one_of([cell_in(contents, block.corner), other])
    contents.fill(block, cell)
    before = copy flat_grid
    grid = grid.repacked(contents, [Refill { block, cell }], [])
    flat_grid = flat_grid.repacked(contents, [Refill { block, cell }])
    contents.extent.block().each_point(point => {
      expected = if block.has(point) { cell.heat() } else { before.heat_at(point) }
      expect grid.heat_at(point) == expected and flat_grid.heat_at(point) == expected
    })
  }
}

test "each medicine has been just as cold and as warm as its own blocks" (cell_size: CellSize) {
  var contents = any_contents(cell_size)
  one = any_block(contents.inside)
  other = Block { ..one, corner: Point { ..one.corner, x: contents.extent.width - one.right() } }
  limits = Limits { freezes: 0, warm: 800 }
  for block in [one, other] {
    contents.fill(block, Cell {
      substance: Kind.light_carton.substance(),
      temperature: 500,
      limits,
    })
  }

  var flat_grid = FlatGrid(contents)
  var low = [Temperature(500); 2], high = [Temperature(500); 2]
  for steps in 0..=3 {
    if steps > 0 { flat_grid.step(500, false) }

    for at, block in [one, other] {
      block.each_point(point => {
        high[at] = max(high[at], flat_grid.temperature_at(point))
        low[at] = min(low[at], flat_grid.temperature_at(point))
        for outer in Site.all.map(site => point.beyond(site)).filter(cell => not block.has(cell)) {
          outer_weight = cell_in(contents, outer).substance.conductivity
          face = Face { inner: point, outer, inner_weight: 100, outer_weight }
          low[at] = min(low[at], face.temperature(flat_grid))
        }
      })
    }
  }

  // Each block is tried with limits that it only reaches, and with each of them a hundredth nearer.
  var cartons = List<Cartons>(), expected = List<Harms>()
  for at, block in [one, other] {
    for (is_frozen, is_too_warm) in [(false, false), (true, false), (false, true)] {
      (freezes, warm) = (low[at] + i16(Int(is_frozen)), high[at] - i16(Int(is_too_warm)))
      cartons.push(Cartons { limits: Limits { freezes, warm }, blocks: [block] })
      expected.push(Harms { is_frozen, is_too_warm })
    }
  }

  var grid = Grid(contents, 1 + Sim.below(4), cartons)
  for _ in 0..3 { grid.step(500, false) }
  grid.observe()
  expect grid.harms() == expected
}

test "a gram of ice in warm air stays at 0 °C until it's gone, for as long as a textbook says" {
  one = Extent { width: 1, depth: 1, height: 1 }
  var grid = grid_of(one, 1, 10, _ => Cell { substance: water(), temperature: 0 })
  var steps = 0
  while grid.totals().unmelted > 0 {
    expect grid.at(0, 0, 0) == 0
    grid.step(2000, false)
    steps += 1
  }

  // 6 cm² pass 9.66 W/(m² K), counting 5 mm of the pack. At 20 degrees, 334 J takes 2,882 s.
  expect 2850 <= steps * 3 <= 2910
  expect joules(grid.totals().gained, 10).round() == 334.0

  grid.step(2000, false)
  expect grid.at(0, 0, 0) > 0
}

// A hollow foam cube of 10 mm cells, with one block of water, at 0 °C, at a corner of its floor.
fn cube_with_ice(inside: Side) -> Grid {
  side = inside + 2
  grid_of(Extent { width: side, depth: side, height: side }, 1, 10, point => {
    if point == (Point { x: 1, y: 1, z: 1 }) { return Cell { substance: water(), temperature: 0 } }
    is_inside = 1 <= point.x <= inside and 1 <= point.y <= inside and 1 <= point.z <= inside
    Cell {
      substance: if is_inside { air } else { Material.polyurethane.substance() },
      temperature: 0,
    }
  })
}

test "an open lid lets heat in through each surface that can be seen from above" {
  var shut = cube_with_ice(3), open = cube_with_ice(3)
  shut.step(2000, false)
  open.step(2000, true)
  expect shut.totals().gained == 6 * 25 * 33 * 2000
  expect open.totals().gained == shut.totals().gained + (97 + 8 * 33) * 2000
}

test "heat rises through air more readily than it sinks" {
  column = Extent { width: 1, depth: 1, height: 3 }
  var grid = grid_of(column, 1, 1, point => Cell {
    substance: air,
    temperature: if point.z == 1 { 1000 } else { 0 },
  })

  grid.step(0, false)
  expect grid.at(0, 0, 2) == 188 and grid.at(0, 0, 0) == 38
}

test "heat spreads alike to the left, the right, the front and the back" {
  var grid = grid_of(Extent { width: 5, depth: 5, height: 2 }, 1, 10, point => Cell {
    substance: Material.polystyrene.substance(),
    temperature: if point.x == 2 and point.y == 2 { 6000 } else { -4000 },
  })

  for _ in 0..10 { grid.step(0, false) }
  left = grid.at(0, 2, 0)
  expect [grid.at(4, 2, 0), grid.at(2, 0, 1), grid.at(2, 4, 1)].all(it => it == left)
  expect grid.at(0, 2, 0) > grid.at(0, 1, 0)
}

test "heat that crosses the sides is still counted when it's too much for 32 bits" {
  var grid = grid_of(Extent { width: 12, depth: 10, height: 10 }, 1, 20, _ => {
    Cell { substance: water(), temperature: coldest }
  })

  start = grid.totals().held
  for _ in 0..6000 { grid.step(warmest, false) }
  expect grid.totals().held == start + grid.totals().gained

  // That's the average over the 680 faces of cells that are on the outside.
  expect grid.totals().gained / 680 > i32.max_value()
}
