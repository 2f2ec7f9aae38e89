// Judges the parts of a carton that aren't watched after every step, but only *glimpsed*.
//
// A cell that meets another piece's only along an edge or at a corner is glimpsed as a leg begins.
// One that an open lid exposes is glimpsed as each open minute ends.
part sights

import ./geometry { Block, Point, cells_read_back, max_length }
import ./grid { Grid }
import ./heat { Substance, Temperature, face_temperature, outside_conductivity, warmest }
import ./packing { CoolBox, Layout, Medicine, Piece }
import ./patterns { are_under_lid, heights_under_lid }

// A carton, and the coldest that each of its cells has been glimpsed.
type Rim {
  medicine: Medicine,
  block: Block,
  substance: Substance,
  exposed: List<Point>,       // the cells that an open lid exposes
  lowest: List<Temperature>,  // in the order of the block, with `warmest` for a cell never glimpsed
  is_frozen: Bool = false,
}
  claim @is_frozen
    == any point: Point { @block.has(point) and @at(point) < @medicine.limits.freezes }

// What has been glimpsed in one leg. It has a Rim for each piece that's a carton.
pub type Glimpses { rims: List<Rim?>, pub readonly sights: ProofOnly<Sights> }
  claim @rims.size == @sights.pieces.size
  claim every at, rim in @rims { is_rim_of(rim, @sights, @sights.pieces[at]) }

// `now` is what's in the box, and the grid hasn't been stepped since that went in.
pub fn Glimpses.new(box: CoolBox, now: Layout, grid: Grid) -> Glimpses {
  proved require grid.world.contents == box.pack(now)
  claim result.sights == Sights { box, pieces: now.pieces, first: grid.world }

  sights: ProofOnly<Sights> = proof_only(Sights { box, pieces: now.pieces, first: grid.world })
  heights = heights_under_lid(box.pack(now))
  rims = now.pieces.map(piece => rim_of(sights, box, now, grid, heights, piece))
  Glimpses { rims, sights }
}

// Takes in the grid as a minute ends in which the lid was open to this air.
pub fn Glimpses.look_under_lid(edit self, box: CoolBox, grid: Grid, air: Temperature) {
  proved require box == @sights.box, grid.world.contents == @sights.first.contents
  claim @sights == (old @sights).aired(grid.world, air)

  sights = @sights
  for at, edit each in @rims {
    invariant every done, rim in @rims {
      then = if done < at { sights.aired(grid.world, air) } else { sights }
      is_rim_of(rim, then, sights.pieces[done])
    }

    if edit each is some(rim) { rim.look_under_lid(sights, box, grid, air) }
  }

  @sights = proof_only(sights.aired(grid.world, air))
}

// The coldest that a cell of one of the leg's cartons has been glimpsed.
pub fn Glimpses.lowest(self, piece: Size, point: Point) -> Temperature {
  claim result == @sights.lowest(point)

  some(rim) = @rims[piece] else panic("the carton is in the box")
  if not rim.block.has(point) { panic("the cell is in the carton") }
  rim.lowest[rim.block.index_of(point)]
}

// The medicines that have been glimpsed below their freezing points.
pub fn Glimpses.frozen(self) -> Set<Medicine> {
  claim every medicine: Medicine { result.has(medicine) == @sights.has_frozen(medicine) }

  var frozen = Set<Medicine>()
  for at, each in @rims {
    invariant every medicine: Medicine {
      frozen.has(medicine) == any done in 0..at { @sights.freezes(@sights.pieces[done], medicine) }
    }

    if each is some(rim) and rim.is_frozen { frozen.add(rim.medicine) }
  }

  frozen
}

fn rim_of(
  sights: ProofOnly<Sights>,
  box: CoolBox,
  now: Layout,
  grid: Grid,
  heights: [List<Size?>],
  carton: Piece,
) -> Rim? {
  proved require sights == Sights { box, pieces: now.pieces, first: grid.world }, sights.is_packed()
  proved require now.pieces.has(carton), are_under_lid(heights, grid.world.contents)
  claim is_rim_of(result, sights, carton)

  :carton(limits) = carton.item.kind else return none
  var rim = Rim {
    medicine: Medicine { name: carton.item.name, limits },
    block: carton.block,
    substance: carton.item.substance,
    exposed: exposed_cells(sights, box, heights, carton.block),
    lowest: List.filled(carton.block.size.volume(), Temperature(warmest)),
  }

  for at, other in now.pieces {
    invariant every point: Point {
      not rim.block.has(point) or sights.is_coldest_among(now.pieces[..at], point, rim.at(point))
    }

    rim.meet(sights, box, grid, other)
  }

  prove every point: Point {
    if rim.block.has(point) { rim.at(point) == sights.lowest(point) }
  } by {
    coldest_edge_is_lowest(sights, point, rim.at(point))
  }

  rim
}

// `heights` are those of the grid's cells that an open lid exposes.
fn exposed_cells(
  sights: ProofOnly<Sights>,
  box: CoolBox,
  heights: [List<Size?>],
  block: Block,
) -> List<Point> {
  proved require box == sights.box, are_under_lid(heights, sights.first.contents)
  proved require every point: Point {
    not block.has(point)
      or sights.first.contents.has(point.x + box.wall, point.y + box.wall, point.z + box.wall)
  }

  claim every point: Point {
    result.has(point) == (block.has(point) and sights.is_exposed(point))
  }

  var exposed = List<Point>()
  for y in block.corner.y..block.back() {
    for x in block.corner.x..block.right() {
      invariant every point: Point {
        is_earlier = point.y < y or (point.y == y and point.x < x)
        exposed.has(point) == (is_earlier and block.has(point) and sights.is_exposed(point))
      }

      z = (heights[y + box.wall][x + box.wall] else continue) - box.wall
      if block.corner.z <= z < block.top() { exposed.push(Point { x, y, z }) }
    }
  }

  exposed
}

// Takes in the edges and corners at which its cells meet a piece's.
fn Rim.meet(edit self, sights: ProofOnly<Sights>, box: CoolBox, grid: Grid, other: Piece) {
  proved require box == sights.box, grid.world == sights.first
  proved require sights.is_made_of(@block, @substance)
  proved require sights.is_made_of(other.block, other.item.substance)
  claim @is_like(old self)
  claim every point: Point {
    not @block.has(point) or sights.is_lowered(other, point, (old self).at(point), @at(point))
  }

  if other.item.kind is :air or other.block == @block { return }
  near = @block.around(other.block) else return
  for index in 0..near.size.volume() {
    invariant @is_like(old self) and every point: Point {
      was = (old self).at(point)
      not @block.has(point)
        or if near.has(point) and near.position(point) < index {
          sights.is_lowered(other, point, was, @at(point))
        } else {
          @at(point) == was
        }
    }

    point = near.point_at(index)
    proof cells_read_back(near, point)
    @lower(point, coldest_edge(sights, box, grid, @substance, point, other))
  }

  prove every point: Point {
    if near.has(point) { near.position(point) < near.size.volume() }
  }
}

// The coldest of the edges and corners at which a cell that's made of `near` meets a piece's.
fn coldest_edge(
  sights: ProofOnly<Sights>,
  box: CoolBox,
  grid: Grid,
  near: Substance,
  point: Point,
  other: Piece,
) -> Temperature {
  proved require box == sights.box, grid.world == sights.first, other.item.kind is not :air
  proved require sights.has_cell(point, near), sights.is_made_of(other.block, other.item.substance)
  claim sights.is_lowered(other, point, warmest, result)

  (block, far) = (other.block, other.item.substance)
  var coldest = Temperature(warmest)
  if block.has(point) { return coldest }
  own = temperature_at(box, grid, near, point)
  for z in max(point.z - 1, block.corner.z)..min(point.z + 2, block.top()) {
    for y in max(point.y - 1, block.corner.y)..min(point.y + 2, block.back()) {
      for x in max(point.x - 1, block.corner.x)..min(point.x + 2, block.right()) {
        invariant every cell: Point {
          not (grazes(other, point, cell) and is_before(cell, x, y, z))
            or coldest <= sights.edge(point, cell)
        }

        invariant coldest == warmest or any cell: Point {
          grazes(other, point, cell) and coldest == sights.edge(point, cell)
        }

        if Int(x != point.x) + Int(y != point.y) + Int(z != point.z) < 2 { continue }
        beyond = temperature_at(box, grid, far, Point { x, y, z })
        edge = face_temperature(near.conductivity, own, far.conductivity, beyond)
        prove edge == sights.edge(point, Point { x, y, z })
        coldest = min(coldest, edge)
      }
    }
  }

  coldest
}

fn Rim.look_under_lid(
  edit self,
  sights: ProofOnly<Sights>,
  box: CoolBox,
  grid: Grid,
  air: Temperature,
) {
  spec airing = Airing { world: grid.world, air }
  proved require box == sights.box, grid.world.contents == sights.first.contents, @follows(sights)
  claim @is_like(old self) and @follows(sights.aired(grid.world, air))

  (weight, air_weight) = (@substance.conductivity, outside_conductivity(box.cell_size))
  for at in 0..@exposed.size {
    invariant @is_like(old self) and every point: Point {
      was = sights.lowest(point)
      not @block.has(point)
        or @at(point)
          == if @exposed[..at].has(point) { min(was, sights.lid_face(airing, point)) } else { was }
    }

    point = @exposed[at]
    face = face_temperature(weight, temperature_at(box, grid, @substance, point), air_weight, air)
    @lower(point, face)
  }

  prove every point: Point {
    if @block.has(point) { @at(point) == sights.aired(grid.world, air).lowest(point) }
  } by {
    airing_is_glimpsed(sights, grid.world, air, point)
  }
}

fn Rim.lower(edit self, cell: Point, temperature: Temperature) {
  proved require @block.has(cell)
  claim @is_like(old self)
  claim every point: Point {
    was = (old self).at(point)
    not @block.has(point) or @at(point) == if point == cell { min(was, temperature) } else { was }
  }

  proof cells_read_back(@block, cell)
  edit lowest = @lowest[@block.index_of(cell)]
  lowest = min(lowest, temperature)
  if temperature < @medicine.limits.freezes { @is_frozen = true }
}

// The temperature of a cell of the box's inside, which is made of `made_of`.
inline fn temperature_at(
  box: CoolBox,
  grid: Grid,
  made_of: Substance,
  point: Point,
) -> Temperature {
  spec x = point.x + box.wall
  spec y = point.y + box.wall
  spec z = point.z + box.wall
  claim if grid.world.contents.has(x, y, z) and substance(grid.world.contents, x, y, z) == made_of {
    result == grid.world.temperature(x, y, z)
  }

  made_of.temperature(grid.heat_at(box.grid_point(point)))
}
