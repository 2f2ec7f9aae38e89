// Judges the parts of a carton that aren't watched after every step, but only *glimpsed*.
//
// A cell that meets another piece's only along an edge or at a corner is glimpsed as a leg begins.
// One that an open lid exposes is glimpsed as each open minute ends.
import ./geometry { Block, Point }
import ./grid { Grid }
import ./heat { Substance, Temperature, face_temperature, outside_conductivity, warmest }
import ./packing { CoolBox, Layout, Medicine, Piece }
import ./patterns { heights_under_lid }

// A carton, and the coldest that each of its cells has been glimpsed.
type Rim {
  medicine: Medicine,
  block: Block,
  substance: Substance,
  exposed: List<Point>,       // the cells that an open lid exposes
  lowest: List<Temperature>,  // in the order of the block, with `warmest` for a cell never glimpsed
  is_frozen: Bool = false,
}

// What has been glimpsed in one leg. It has a Rim for each piece that's a carton.
pub type Glimpses { rims: List<Rim?> }

// `now` is what's in the box, and the grid hasn't been stepped since that went in.
pub fn Glimpses.new(box: CoolBox, now: Layout, grid: Grid) -> Glimpses {
  heights = heights_under_lid(box.pack(now))
  Glimpses { rims: now.pieces.map(piece => rim_of(box, now, grid, heights, piece)) }
}

// Takes in the grid as a minute ends in which the lid was open to this air.
pub fn Glimpses.look_under_lid(edit self, box: CoolBox, grid: Grid, air: Temperature) {
  for edit each in @rims {
    if edit each is some(rim) { rim.look_under_lid(box, grid, air) }
  }
}

// The coldest that a cell of one of the leg's cartons has been glimpsed.
pub fn Glimpses.lowest(self, piece: Size, point: Point) -> Temperature {
  some(rim) = @rims[piece] else panic("the carton is in the box")
  rim.lowest[rim.block.index_of(point)]
}

// The medicines that have been glimpsed below their freezing points.
pub fn Glimpses.frozen(self) -> Set<Medicine> {
  var frozen = Set<Medicine>()
  for each in @rims {
    if each is some(rim) and rim.is_frozen { frozen.add(rim.medicine) }
  }

  frozen
}

fn rim_of(box: CoolBox, now: Layout, grid: Grid, heights: [List<Size?>], carton: Piece) -> Rim? {
  :carton(limits) = carton.item.kind else return none
  var rim = Rim {
    medicine: Medicine { name: carton.item.name, limits },
    block: carton.block,
    substance: carton.item.substance,
    exposed: exposed_cells(box, heights, carton.block),
    lowest: List.filled(carton.block.size.volume(), Temperature(warmest)),
  }

  for other in now.pieces {
    if other.item.kind is :air or other.block == carton.block { continue }
    near = carton.block.around(other.block) else continue
    for index in 0..near.size.volume() {
      point = near.point_at(index)
      rim.lower(point, coldest_edge(box, grid, carton, point, other))
    }
  }

  rim
}

// `heights` are those of the grid's cells that an open lid exposes.
fn exposed_cells(box: CoolBox, heights: [List<Size?>], block: Block) -> List<Point> {
  var exposed = List<Point>()
  for y in block.corner.y..block.back() {
    for x in block.corner.x..block.right() {
      z = (heights[y + box.wall][x + box.wall] else continue) - box.wall
      if block.corner.z <= z < block.top() { exposed.push(Point { x, y, z }) }
    }
  }

  exposed
}

fn Rim.look_under_lid(edit self, box: CoolBox, grid: Grid, air: Temperature) {
  (weight, air_weight) = (@substance.conductivity, outside_conductivity(box.cell_size))
  for at in 0..@exposed.size {
    point = @exposed[at]
    own = @substance.temperature(grid.heat_at(box.grid_point(point)))
    @lower(point, face_temperature(weight, own, air_weight, air))
  }
}

fn Rim.lower(edit self, point: Point, temperature: Temperature) {
  edit lowest = @lowest[@block.index_of(point)]
  lowest = min(lowest, temperature)
  if temperature < @medicine.limits.freezes { @is_frozen = true }
}

// The coldest of the edges and corners at which a carton's cell meets another piece.
fn coldest_edge(
  box: CoolBox,
  grid: Grid,
  carton: Piece,
  point: Point,
  other: Piece,
) -> Temperature {
  (near, far) = (carton.item.substance, other.item.substance)
  own = near.temperature(grid.heat_at(box.grid_point(point)))
  var coldest = Temperature(warmest)
  block = other.block
  for z in max(point.z - 1, block.corner.z)..min(point.z + 2, block.top()) {
    for y in max(point.y - 1, block.corner.y)..min(point.y + 2, block.back()) {
      for x in max(point.x - 1, block.corner.x)..min(point.x + 2, block.right()) {
        if Int(x != point.x) + Int(y != point.y) + Int(z != point.z) < 2 { continue }
        beyond = far.temperature(grid.heat_at(box.grid_point(Point { x, y, z })))
        coldest = min(coldest, face_temperature(near.conductivity, own, far.conductivity, beyond))
      }
    }
  }

  coldest
}
