// Keeps the coldest that a carton has been at its edges and corners, and under an open lid.
//
// Unlike cells and faces, these aren't watched after every step. A cell that meets another piece's
// only along an edge or at a corner is *checked* as a leg begins, and one that an open lid exposes
// is checked as each open minute ends.
part edge_lid_spec, edge_lid_proof

import ./geometry { Block, Coordinates, Point, cells_read_back, max_length }
import ./grid { Grid }
import ./heat { Substance, Temperature, face_temperature, outside_conductivity, warmest }
import ./packing { CoolBox, Layout, Medicine, Piece }
import ./patterns { are_under_lid, heights_under_lid }

// A carton, and the coldest that the checks have found each of its cells.
type Rim {
  medicine: Medicine,
  block: Block,
  substance: Substance,
  exposed: List<Point>,       // the cells that an open lid exposes
  lowest: List<Temperature>,  // in the order of the block, with `warmest` for a cell never checked
  is_frozen: Bool = false,
}
  claim @is_frozen
    == any point: Point { @block.has(point) and @at(point) < @medicine.limits.freezes }

// What the checks of one leg have found. It has a Rim for each piece that's a carton.
pub type EdgeLidWatch { rims: List<Rim?>, pub readonly checks: ProofOnly<EdgeLidChecks> }
  claim @rims.size == @checks.pieces.size
  claim every at, rim in @rims { is_rim_of(rim, @checks, @checks.pieces[at]) }

// `now` is what's in the box, and the grid hasn't been stepped since that went in.
pub fn EdgeLidWatch.new(box: CoolBox, now: Layout, grid: Grid) -> EdgeLidWatch {
  proved require grid.world.contents == box.pack(now)
  claim result.checks == EdgeLidChecks { box, pieces: now.pieces, first: grid.world }

  checks: ProofOnly<EdgeLidChecks> =
    proof_only(EdgeLidChecks { box, pieces: now.pieces, first: grid.world })
  heights = heights_under_lid(box.pack(now))
  rims = now.pieces.map(piece => rim_of(checks, box, now, grid, heights, piece))
  EdgeLidWatch { rims, checks }
}

// Takes in the grid as a minute ends in which the lid was open to this air.
pub fn EdgeLidWatch.look_under_lid(edit self, box: CoolBox, grid: Grid, air: Temperature) {
  proved require box == @checks.box, grid.world.contents == @checks.first.contents
  claim @checks == (old @checks).aired(grid.world, air)

  checks = @checks
  for at, edit each in @rims {
    invariant every done, rim in @rims {
      then = if done < at { checks.aired(grid.world, air) } else { checks }
      is_rim_of(rim, then, checks.pieces[done])
    }

    if edit each is some(rim) { rim.look_under_lid(checks, box, grid, air) }
  }

  @checks = proof_only(checks.aired(grid.world, air))
}

// The coldest that the checks have found a cell of one of the leg's cartons.
pub fn EdgeLidWatch.lowest(self, piece: Size, point: Point) -> Temperature {
  claim result == @checks.lowest(point)

  some(rim) = @rims[piece] else panic("the carton is in the box")
  if not rim.block.has(point) { panic("the cell is in the carton") }
  rim.lowest[rim.block.index_of(point)]
}

// The medicines that a check has found below their freezing points.
pub fn EdgeLidWatch.frozen(self) -> Set<Medicine> {
  claim every medicine: Medicine { result.has(medicine) == @checks.has_frozen(medicine) }

  var frozen = Set<Medicine>()
  for at, each in @rims {
    invariant every medicine: Medicine {
      frozen.has(medicine) == any done in 0..at { @checks.freezes(@checks.pieces[done], medicine) }
    }

    if each is some(rim) and rim.is_frozen { frozen.add(rim.medicine) }
  }

  frozen
}

fn rim_of(
  checks: ProofOnly<EdgeLidChecks>,
  box: CoolBox,
  now: Layout,
  grid: Grid,
  heights: [List<Size?>],
  carton: Piece,
) -> Rim? {
  proved require checks == EdgeLidChecks { box, pieces: now.pieces, first: grid.world },
    checks.is_packed()
  proved require now.pieces.has(carton), are_under_lid(heights, grid.world.contents)
  claim is_rim_of(result, checks, carton)

  :carton(limits) = carton.item.kind else return none
  var rim = Rim {
    medicine: Medicine { name: carton.item.name, limits },
    block: carton.block,
    substance: carton.item.substance,
    exposed: exposed_cells(checks, box, heights, carton.block),
    lowest: List.filled(carton.block.size.volume(), Temperature(warmest)),
  }

  for at, other in now.pieces {
    invariant every point: Point {
      not rim.block.has(point) or checks.is_coldest_among(now.pieces[..at], point, rim.at(point))
    }

    rim.meet(checks, box, grid, other)
  }

  prove every point: Point {
    if rim.block.has(point) { rim.at(point) == checks.lowest(point) }
  } by {
    coldest_edge_is_lowest(checks, point, rim.at(point))
  }

  rim
}

// `heights` are those of the grid's cells that an open lid exposes.
fn exposed_cells(
  checks: ProofOnly<EdgeLidChecks>,
  box: CoolBox,
  heights: [List<Size?>],
  block: Block,
) -> List<Point> {
  proved require box == checks.box, are_under_lid(heights, checks.first.contents)
  proved require every point: Point {
    Coordinates { x, y, z } = box.to_grid(point)
    not block.has(point) or checks.first.contents.has(x, y, z)
  }

  claim every point: Point {
    result.has(point) == (block.has(point) and checks.is_exposed(point))
  }

  var exposed = List<Point>()
  for y in block.corner.y..block.back() {
    for x in block.corner.x..block.right() {
      invariant every point: Point {
        is_earlier = point.is_before(x, y, point.z)
        exposed.has(point) == (is_earlier and block.has(point) and checks.is_exposed(point))
      }

      z = (heights[y + box.wall][x + box.wall] else continue) - box.wall
      if block.corner.z <= z < block.top() { exposed.push(Point { x, y, z }) }
    }
  }

  exposed
}

// Takes in the edges and corners at which its cells meet a piece's.
fn Rim.meet(edit self, checks: ProofOnly<EdgeLidChecks>, box: CoolBox, grid: Grid, other: Piece) {
  proved require box == checks.box, grid.world == checks.first
  proved require checks.is_made_of(@block, @substance)
  proved require checks.is_made_of(other.block, other.item.substance)
  claim @is_like(old self)
  claim every point: Point {
    not @block.has(point) or checks.is_lowered(other, point, (old self).at(point), @at(point))
  }

  if other.item.kind is :air or other.block == @block { return }
  near = @block.around(other.block) else return
  for index in 0..near.size.volume() {
    invariant @is_like(old self) and every point: Point {
      was = (old self).at(point)
      not @block.has(point)
        or if near.has(point) and near.position(point) < index {
          checks.is_lowered(other, point, was, @at(point))
        } else {
          @at(point) == was
        }
    }

    point = near.point_at(index)
    proof cells_read_back(near, point)
    @lower(point, coldest_edge(checks, box, grid, @substance, point, other))
  }

  prove every point: Point {
    if near.has(point) { near.position(point) < near.size.volume() }
  }
}

// The coldest of the edges and corners at which a cell that's made of `near` meets a piece's.
fn coldest_edge(
  checks: ProofOnly<EdgeLidChecks>,
  box: CoolBox,
  grid: Grid,
  near: Substance,
  point: Point,
  other: Piece,
) -> Temperature {
  proved require box == checks.box, grid.world == checks.first, other.item.kind is not :air
  proved require checks.has_cell(point, near), checks.is_made_of(other.block, other.item.substance)
  claim checks.is_lowered(other, point, warmest, result)

  (block, far) = (other.block, other.item.substance)
  var coldest = Temperature(warmest)
  if block.has(point) { return coldest }
  own = temperature_at(box, grid, near, point)
  for z in max(point.z - 1, block.corner.z)..min(point.z + 2, block.top()) {
    for y in max(point.y - 1, block.corner.y)..min(point.y + 2, block.back()) {
      for x in max(point.x - 1, block.corner.x)..min(point.x + 2, block.right()) {
        invariant every cell: Point {
          not (grazes(other, point, cell) and cell.is_before(x, y, z))
            or coldest <= checks.edge(point, cell)
        }

        invariant coldest == warmest or any cell: Point {
          grazes(other, point, cell) and coldest == checks.edge(point, cell)
        }

        if Int(x != point.x) + Int(y != point.y) + Int(z != point.z) < 2 { continue }
        beyond = temperature_at(box, grid, far, Point { x, y, z })
        edge = face_temperature(near.conductivity, own, far.conductivity, beyond)
        prove edge == checks.edge(point, Point { x, y, z })
        coldest = min(coldest, edge)
      }
    }
  }

  coldest
}

fn Rim.look_under_lid(
  edit self,
  checks: ProofOnly<EdgeLidChecks>,
  box: CoolBox,
  grid: Grid,
  air: Temperature,
) {
  spec airing = Airing { world: grid.world, air }
  proved require box == checks.box, grid.world.contents == checks.first.contents, @follows(checks)
  claim @is_like(old self) and @follows(checks.aired(grid.world, air))

  (weight, air_weight) = (@substance.conductivity, outside_conductivity(box.cell_size))
  for at in 0..@exposed.size {
    invariant @is_like(old self) and every point: Point {
      was = checks.lowest(point)
      not @block.has(point)
        or @at(point)
          == if @exposed[..at].has(point) { min(was, checks.lid_face(airing, point)) } else { was }
    }

    point = @exposed[at]
    face = face_temperature(weight, temperature_at(box, grid, @substance, point), air_weight, air)
    @lower(point, face)
  }

  prove every point: Point {
    if @block.has(point) { @at(point) == checks.aired(grid.world, air).lowest(point) }
  } by {
    airing_is_checked(checks, grid.world, air, point)
  }
}

fn Rim.lower(edit self, cell: Point, temperature: Temperature) {
  proved require @block.has(cell)
  claim @is_like(old self)
  claim every point: Point {
    was = (old self).at(point)
    not @block.has(point) or @at(point) == if point == cell { min(was, temperature) } else { was }
  }

  proof cells_read_back(@block, cell)
  edit lowest = @lowest[@block.index_of(cell)]
  lowest = min(lowest, temperature)
  if temperature < @medicine.limits.freezes { @is_frozen = true }
}

// The temperature of a cell of the box's inside, which is made of `made_of`.
inline fn temperature_at(
  box: CoolBox,
  grid: Grid,
  made_of: Substance,
  point: Point,
) -> Temperature {
  spec cell = box.to_grid(point)
  claim if grid.world.contents.has(cell.x, cell.y, cell.z)
      and substance(grid.world.contents, cell.x, cell.y, cell.z) == made_of {
    result == grid.world.temperature(cell.x, cell.y, cell.z)
  }

  made_of.temperature(grid.heat_at(box.grid_point(point)))
}
