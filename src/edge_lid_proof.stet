// Helps to prove that an EdgeLidWatch follows src/edge_lid_spec.stet. None of this is compiled.
part of edge_lid_watch

pub proof fn edges_are_checked(checks: EdgeLidChecks, point: Point, other: Point) {
  require checks.airings.size == 0, checks.has_edge(point, other)
  claim checks.lowest(point) <= checks.edge(point, other)
}

pub proof fn airing_is_checked(checks: EdgeLidChecks, world: World, air: Int, point: Point) {
  spec (next, before) = (checks.aired(world, air), checks.lowest(point))
  spec face = checks.lid_face(Airing { world, air }, point)
  claim next.lowest(point) == if checks.is_exposed(point) { min(before, face) } else { before }
}

// Whether `after` is the least of `before` and of a cell's edges and corners with one piece.
spec fn EdgeLidChecks.is_lowered(
  self,
  piece: Piece,
  point: Point,
  before: Int,
  after: Int,
) -> Bool {
  after <= before
    and (every other: Point {
      not grazes(piece, point, other) or after <= @edge(point, other)
    })
    and (after == before
      or any other: Point { grazes(piece, point, other) and after == @edge(point, other) })
}

spec fn EdgeLidChecks.is_coldest_among(self, pieces: [Piece], point: Point, value: Int) -> Bool {
  value <= warmest
    and (every piece in pieces {
      every other: Point {
        not grazes(piece, point, other) or value <= @edge(point, other)
      }
    })
    and (value == warmest
      or any other: Point { @has_edge(point, other) and value == @edge(point, other) })
}

proof fn coldest_edge_is_lowest(checks: EdgeLidChecks, point: Point, value: Int) {
  require checks.airings.size == 0, checks.is_coldest_among(checks.pieces, point, value)
  claim value == checks.lowest(point)
}

// Whether the cell is in the grid, and is made of this.
spec fn EdgeLidChecks.has_cell(self, point: Point, made_of: Substance) -> Bool {
  Coordinates { x, y, z } = @box.to_grid(point)
  @first.contents.has(x, y, z) and substance(@first.contents, x, y, z) == made_of
}

spec fn EdgeLidChecks.is_made_of(self, block: Block, made_of: Substance) -> Bool {
  every point: Point { not block.has(point) or @has_cell(point, made_of) }
}

spec fn EdgeLidChecks.is_packed(self) -> Bool {
  every piece in @pieces { @is_made_of(piece.block, piece.item.substance) }
}

spec fn Rim.at(self, point: Point) -> Int {
  opaque

  @lowest.get(@block.position(point)) else warmest
}

spec fn Rim.is_like(self, other: Rim) -> Bool {
  (@medicine, @block, @substance) == (other.medicine, other.block, other.substance)
    and @exposed == other.exposed
}

// Whether it knows which of its cells an open lid exposes, and what they're made of.
spec fn Rim.is_placed(self, checks: EdgeLidChecks) -> Bool {
  checks.is_made_of(@block, @substance) and every point: Point {
    @exposed.has(point) == (@block.has(point) and checks.is_exposed(point))
  }
}

// Whether it has all that the checks have found of its cells.
spec fn Rim.follows(self, checks: EdgeLidChecks) -> Bool {
  opaque

  @is_placed(checks)
    and every point: Point { not @block.has(point) or @at(point) == checks.lowest(point) }
}

spec fn is_rim_of(found: Rim?, checks: EdgeLidChecks, piece: Piece) -> Bool {
  rim = found else return piece.item.kind is not :carton(_)
  piece.item.holds(rim.medicine) and rim.block == piece.block and rim.follows(checks)
}
