// A whole box, kept the obvious way: every cell is in flat lists, and steps by src/plain.stet.
// The program doesn't use it. The tests compare the grid with it, and so does src/agreement.stet.
part meshing

import ./contents { Cell, Contents, Refill }
import ./day { Minute }
import ./geometry { Extent, Point, points_read_back }
import ./heat { Conductance, Latent, Slope, Substance, Temperature, temperature_of }
import ./heat { downward_conductance, side_conductance, surface_conductance, upward_conductance }
import ./mesh { Mesh, Stride }
import ./physics { World, is_under_lid, one_step, open_faces, substance, surface }
import ./plain

pub type FlatGrid {
  extent: Extent,
  mesh: Mesh,
  shut_exposure: List<Conductance>,
  open_exposure: List<Conductance>,
  heat: List<i32>,
  temperatures: List<Temperature>,
  pub readonly gained: Int = 0,
  pub readonly world: ProofOnly<World>,
}
  claim @extent == @world.contents.extent and joins(@mesh, @world.contents)
  claim exposes(@shut_exposure, @mesh, @world.contents, false)
  claim exposes(@open_exposure, @mesh, @world.contents, true)
  claim follows(@heat, @temperatures, @mesh, @world)

pub fn FlatGrid.new(contents: Contents) -> FlatGrid {
  require contents.is_whole()
  claim result.world == World { contents }

  cells = list_cells(contents)
  start(proof_only(World { contents }), contents, point => {
    cells[contents.extent.index_of(point)].heat()
  })
}

// The box straight after a stop.
pub fn FlatGrid.repacked(self, contents: Contents, refills: [Refill]) -> FlatGrid {
  require contents.is_whole()
  proved require contents.is_refill_of(@world.contents, refills)
  claim result.world == @world.repacked(contents, refills)

  start(proof_only(@world.repacked(contents, refills)), contents, point => {
    refills.first_where(refill => refill.block.has(point))?.cell.heat() else @heat_at(point)
  })
}

fn start(world: ProofOnly<World>, contents: Contents, heat_at: fn(Point) -> i32) -> FlatGrid {
  require contents.is_whole()
  proved require world.contents == contents
  proved require every point: Point {
    not contents.extent.block().has(point)
      or heat_at(point) == world.heat(point.x, point.y, point.z)
  }

  claim result.world == world

  extent = contents.extent
  cells = list_cells(contents)
  mesh = join_cells(proof_only(contents), extent, cells)
  heat = with_margins(extent, i32(0), heat_at)
  temperatures = with_margins(extent, Temperature(0), point => {
    made_of = cells[extent.index_of(point)].substance
    Temperature(temperature_of(heat_at(point), made_of.latent, made_of.slope()))
  })

  prove every point: Point {
    if extent.block().has(point) { cell_follows(heat, temperatures, mesh, world, point) }
  } by {
    prove cells.get(extent.index_of(point)) == contents.cell_at(point.x, point.y, point.z)
    unfold world.temperature(point.x, point.y, point.z)
  }

  FlatGrid {
    extent,
    shut_exposure: expose(proof_only(mesh), contents, cells, false),
    open_exposure: expose(proof_only(mesh), contents, cells, true),
    mesh,
    heat,
    temperatures,
    world,
  }
}

fn list_cells(contents: Contents) -> List<Cell> {
  claim lists(result, contents)

  extent = contents.extent
  sheets = List.filled_by(extent.depth, y => contents.sheet(y))
  cells = List.filled_by(extent.volume(), at => {
    Point { x, y, z } = extent.point_at(at)
    contents.cells[sheets[y][x + extent.width * z]]
  })

  prove every point: Point {
    if extent.block().has(point) {
      cells[extent.index_of(point)] == contents.cell_at(point.x, point.y, point.z)
    }
  } by {
    points_read_back(extent, point)
  }

  cells
}

// Lists `value` of each cell, after a layer of `blank` and before another.
fn with_margins<T: Plain + Equal>(extent: Extent, blank: T, value: fn(Point) -> T) -> List<T> {
  spec margin = extent.width * extent.depth
  claim result.size == extent.volume() + 2 * margin
  claim every point: Point {
    if extent.block().has(point) { result[margin + extent.index_of(point)] == value(point) }
  } by {
    points_read_back(extent, point)
  }

  layer = extent.width * extent.depth
  List.filled_by(extent.volume() + 2 * layer, at => {
    if layer <= at < layer + extent.volume() { value(extent.point_at(at - layer)) } else { blank }
  })
}

fn join_cells(contents: ProofOnly<Contents>, extent: Extent, cells: [Cell]) -> Mesh {
  proved require extent == contents.extent, lists(cells, contents)
  claim joins(result, contents)

  // allow(slow-guard): a mesh is tested once, and then used for every step
  Mesh {
    row: Stride(extent.width),
    layer: Stride(extent.width * extent.depth),
    right: faces(contents, extent, cells, Point { x: 1, y: 0, z: 0 }, side_conductance),
    back: faces(contents, extent, cells, Point { x: 0, y: 1, z: 0 }, side_conductance),
    upward: faces(contents, extent, cells, Point { x: 0, y: 0, z: 1 }, upward_conductance),
    downward: faces(contents, extent, cells, Point { x: 0, y: 0, z: 1 }, downward_conductance),
    latent: with_margins(
      extent,
      Latent(0),
      point => cells[extent.index_of(point)].substance.latent,
    ),
    slope: with_margins(extent, Slope(0), point => cells[extent.index_of(point)].substance.slope()),
  }
}

// The conductance from each cell to the one that's `shift` away, or 0 if that's outside the box.
fn faces(
  contents: ProofOnly<Contents>,
  extent: Extent,
  cells: [Cell],
  shift: Point,
  conductance: fn(Substance, Substance) -> Conductance,
) -> List<Conductance> {
  proved require extent == contents.extent, lists(cells, contents)
  claim are_faces(result, contents, shift.x, shift.y, shift.z, conductance)

  with_margins(extent, Conductance(0), point => {
    next = Point { x: point.x + shift.x, y: point.y + shift.y, z: point.z + shift.z }
    if not extent.block().has(next) { return 0 }
    conductance(cells[extent.index_of(point)].substance, cells[extent.index_of(next)].substance)
  })
}

// Each cell's conductance to the air outside.
fn expose(
  mesh: ProofOnly<Mesh>,
  contents: Contents,
  cells: [Cell],
  is_open: Bool,
) -> List<Conductance> {
  proved require contents.is_whole(), lists(cells, contents), joins(mesh, contents)
  claim exposes(result, mesh, contents, is_open)

  with_margins(contents.extent, Conductance(0), point => exposure(contents, cells, is_open, point))
}

fn exposure(contents: Contents, cells: [Cell], is_open: Bool, point: Point) -> Conductance {
  claim if contents.is_whole() and lists(cells, contents) and contents.extent.block().has(point) {
    result
      == open_faces(contents, is_open, point.x, point.y, point.z)
        * surface(contents, point.x, point.y, point.z)
  }

  extent = contents.extent
  count = Int(point.x == 0)
    + Int(point.x == extent.width - 1)
    + Int(point.y == 0)
    + Int(point.y == extent.depth - 1)
    + Int(point.z == 0)
    + Int(point.z == extent.height - 1)
    + Int(is_open and is_seen_from_above(contents, cells, point))
  Conductance(
    count * surface_conductance(cells[extent.index_of(point)].substance, contents.cell_size)
  )
}

// Whether it's the highest solid cell under a part of the lid. That may be the floor's.
fn is_seen_from_above(contents: Contents, cells: [Cell], point: Point) -> Bool {
  claim if lists(cells, contents) and contents.extent.block().has(point) {
    result == is_under_lid(contents, point.x, point.y, point.z)
  }

  Contents { extent, inside, .. } = contents
  if not (inside.corner.x <= point.x < inside.right()
      and inside.corner.y <= point.y < inside.back()) {
    return false
  }

  for z in reverse 0..inside.top() {
    invariant if lists(cells, contents) {
      every above in z..inside.top() { substance(contents, point.x, point.y, above).is_air }
    }

    cell = cells[extent.index_of(Point { ..point, z })]
    prove if lists(cells, contents) { cell == contents.cell_at(point.x, point.y, z) }
    if not cell.substance.is_air {
      prove if lists(cells, contents) and point.z < z {
        not is_under_lid(contents, point.x, point.y, point.z)
      }

      return z == point.z
    }
  }

  false
}

pub fn FlatGrid.step(edit self, outside: Temperature, is_open: Bool) {
  spec weather = Minute { air: outside, is_open }
  claim @world == (old @world).after(weather)

  exposed = if is_open { @open_exposure[..] } else { @shut_exposure[..] }
  var after = copy @temperatures
  @gained += plain.step(@mesh, exposed, outside, @temperatures, edit @heat, edit after)
  prove every point: Point {
    if @extent.block().has(point) {
      cell_follows(@heat, after, @mesh, @world.after(weather), point)
    }
  } by {
    gains_agree(@mesh, exposed, old @heat, @temperatures, @world, weather, point)
    one_step(@world, weather, point.x, point.y, point.z)
    points_read_back(@extent, point)
    unfold @world.after(weather).temperature(point.x, point.y, point.z)
  }

  @temperatures = after
  @world = proof_only(@world.after(weather))
}

fn FlatGrid.index_of(self, point: Point) -> Size { @mesh.layer + @extent.index_of(point) }

pub fn FlatGrid.heat_at(self, point: Point) -> i32 {
  // Every cell has exactly the heat that the physics gives it.
  claim if @world.contents.has(point.x, point.y, point.z) {
    result == @world.heat(point.x, point.y, point.z)
  }

  @heat[@index_of(point)]
}

pub fn FlatGrid.temperature_at(self, point: Point) -> Temperature {
  @temperatures[@index_of(point)]
}

pub fn FlatGrid.total_heat(self) -> Int { @heat.sum(units => Int(units)) }

pub fn FlatGrid.unmelted(self) -> Int {
  var total = 0
  for at, latent in @mesh.latent { total += latent - @heat[at].clamp(0, latent) }
  total
}
