// Says what a glimpse of a carton's cell has to find, by the physics. None of this is compiled.
part of glimpse

import ./heat { weighted_mean }
import ./physics { World, is_under_lid, substance }

// The box as a minute ends in which the lid was open, and that minute's air.
pub spec data Airing { world: World, air: Int }

// The moments of one leg at which its cartons are glimpsed. `pieces` are in the box, and `first`
// is the box when it was packed, or straight after the stops. Points are of the box's inside.
pub spec data Sights { box: CoolBox, pieces: List<Piece>, first: World, airings: List<Airing> = [] }

pub spec fn Sights.aired(self, world: World, air: Int) -> Sights {
  Sights { ..self, airings: @airings + [Airing { world, air }] }
}

// Whether they're of the leg that the world is in.
pub spec fn Sights.are_of(self, box: CoolBox, now: Layout, world: World) -> Bool {
  @box == box and @pieces == now.pieces and @first.contents == world.contents
}

// Whether two cells meet only along an edge or at a corner.
spec fn are_diagonal(point: Point, other: Point) -> Bool {
  (x, y, z) = (other.x - point.x, other.y - point.y, other.z - point.z)
  -1 <= x <= 1 and -1 <= y <= 1 and -1 <= z <= 1 and Int(x != 0) + Int(y != 0) + Int(z != 0) >= 2
}

// Whether a cell meets one of this piece's in that way, and isn't part of it. Air doesn't count.
spec fn grazes(piece: Piece, point: Point, other: Point) -> Bool {
  piece.item.kind is not :air
    and piece.block.has(other)
    and not piece.block.has(point)
    and are_diagonal(point, other)
}

pub spec fn Sights.has_edge(self, point: Point, other: Point) -> Bool {
  opaque

  any piece in @pieces { grazes(piece, point, other) }
}

// Such a pair is judged as a face is.
pub spec fn Sights.edge(self, point: Point, other: Point) -> Int {
  opaque

  (x, y, z) = (point.x + @box.wall, point.y + @box.wall, point.z + @box.wall)
  (a, b, c) = (other.x + @box.wall, other.y + @box.wall, other.z + @box.wall)
  near = Int(substance(@first.contents, x, y, z).conductivity)
  far = Int(substance(@first.contents, a, b, c).conductivity)
  weighted_mean(near, @first.temperature(x, y, z), far, @first.temperature(a, b, c))
}

pub spec fn Sights.is_exposed(self, point: Point) -> Bool {
  is_under_lid(@first.contents, point.x + @box.wall, point.y + @box.wall, point.z + @box.wall)
}

// The face that an exposed cell has with the day's air, which weighs 5 for each mm of a cell.
pub spec fn Sights.lid_face(self, airing: Airing, point: Point) -> Int {
  opaque

  (x, y, z) = (point.x + @box.wall, point.y + @box.wall, point.z + @box.wall)
  (near, far) = (Int(substance(@first.contents, x, y, z).conductivity), 5 * @box.cell_size)
  weighted_mean(near, airing.world.temperature(x, y, z), far, airing.air)
}

// Whether it's the coldest of a cell's edges and corners, or else `warmest` if it has none.
spec fn Sights.is_coldest_edge(self, point: Point, value: Int) -> Bool {
  value <= warmest
    and (every other: Point { not @has_edge(point, other) or value <= @edge(point, other) })
    and (value == warmest
      or any other: Point { @has_edge(point, other) and value == @edge(point, other) })
}

spec fn Sights.coldest_edge(self, point: Point) -> Int {
  opaque

  claim @is_coldest_edge(point, result)

  var least = Int(warmest)
  for z in 0..3 * max_length + 1 {
    for y in 0..3 * max_length + 1 {
      for x in 0..3 * max_length + 1 {
        invariant least <= warmest
        invariant every other: Point {
          not (@has_edge(point, other) and is_before(other, x, y, z))
            or least <= @edge(point, other)
        }

        invariant least == warmest
          or any other: Point { @has_edge(point, other) and least == @edge(point, other) }

        other = Point { x, y, z }
        if @has_edge(point, other) { least = min(least, @edge(point, other)) }
      }
    }
  }

  least
}

spec fn is_before(point: Point, x: Int, y: Int, z: Int) -> Bool {
  point.z < z or (point.z == z and (point.y < y or (point.y == y and point.x < x)))
}

// The coldest that a cell has been glimpsed in this leg, or `warmest` if it hasn't been.
pub spec fn Sights.lowest(self, point: Point) -> Int {
  opaque

  decreases @airings.size

  airing = @airings.last() else return @coldest_edge(point)
  before = Sights { ..self, airings: @airings[..@airings.size - 1] }.lowest(point)
  if @is_exposed(point) { min(before, @lid_face(airing, point)) } else { before }
}

// Whether the piece is a carton of this medicine that has been glimpsed below its freezing point.
pub spec fn Sights.freezes(self, piece: Piece, medicine: Medicine) -> Bool {
  opaque

  piece.item.holds(medicine) and any point: Point {
    piece.block.has(point) and @lowest(point) < medicine.limits.freezes
  }
}

pub spec fn Sights.has_frozen(self, medicine: Medicine) -> Bool {
  any piece in @pieces { @freezes(piece, medicine) }
}

pub proof fn edges_are_glimpsed(sights: Sights, point: Point, other: Point) {
  require sights.airings.size == 0, sights.has_edge(point, other)
  claim sights.lowest(point) <= sights.edge(point, other)
}

pub proof fn airing_is_glimpsed(sights: Sights, world: World, air: Int, point: Point) {
  spec (next, before) = (sights.aired(world, air), sights.lowest(point))
  spec face = sights.lid_face(Airing { world, air }, point)
  claim next.lowest(point) == if sights.is_exposed(point) { min(before, face) } else { before }
}

// Whether `after` is the least of `before` and of a cell's edges and corners with one piece.
spec fn Sights.is_lowered(self, piece: Piece, point: Point, before: Int, after: Int) -> Bool {
  after <= before
    and (every other: Point {
      not grazes(piece, point, other) or after <= @edge(point, other)
    })
    and (after == before
      or any other: Point { grazes(piece, point, other) and after == @edge(point, other) })
}

spec fn Sights.is_coldest_among(self, pieces: [Piece], point: Point, value: Int) -> Bool {
  value <= warmest
    and (every piece in pieces {
      every other: Point {
        not grazes(piece, point, other) or value <= @edge(point, other)
      }
    })
    and (value == warmest
      or any other: Point { @has_edge(point, other) and value == @edge(point, other) })
}

proof fn coldest_edge_is_lowest(sights: Sights, point: Point, value: Int) {
  require sights.airings.size == 0, sights.is_coldest_among(sights.pieces, point, value)
  claim value == sights.lowest(point)
}

// Whether the cell is in the grid, and is made of this.
spec fn Sights.has_cell(self, point: Point, made_of: Substance) -> Bool {
  (x, y, z) = (point.x + @box.wall, point.y + @box.wall, point.z + @box.wall)
  @first.contents.has(x, y, z) and substance(@first.contents, x, y, z) == made_of
}

spec fn Sights.is_made_of(self, block: Block, made_of: Substance) -> Bool {
  every point: Point { not block.has(point) or @has_cell(point, made_of) }
}

spec fn Sights.is_packed(self) -> Bool {
  every piece in @pieces { @is_made_of(piece.block, piece.item.substance) }
}

spec fn Rim.at(self, point: Point) -> Int {
  opaque

  @lowest.get(@block.position(point)) else warmest
}

spec fn Rim.is_like(self, other: Rim) -> Bool {
  (@medicine, @block, @substance) == (other.medicine, other.block, other.substance)
    and @exposed == other.exposed
}

// Whether it knows which of its cells an open lid exposes, and what they're made of.
spec fn Rim.is_placed(self, sights: Sights) -> Bool {
  sights.is_made_of(@block, @substance) and every point: Point {
    @exposed.has(point) == (@block.has(point) and sights.is_exposed(point))
  }
}

// Whether it has all that has been glimpsed of its cells.
spec fn Rim.follows(self, sights: Sights) -> Bool {
  opaque

  @is_placed(sights)
    and every point: Point { not @block.has(point) or @at(point) == sights.lowest(point) }
}

spec fn is_rim_of(found: Rim?, sights: Sights, piece: Piece) -> Bool {
  rim = found else return piece.item.kind is not :carton(_)
  piece.item.holds(rim.medicine) and rim.block == piece.block and rim.follows(sights)
}
