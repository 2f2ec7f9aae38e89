// Says what the checks of edges, corners and an open lid have to find. None of this is compiled.
part of edge_lid_watch

import ./heat { weighted_mean }
import ./physics { World, is_under_lid, substance }

// The box as a minute ends in which the lid was open, and that minute's air.
pub spec data Airing { world: World, air: Int }

// The moments of one leg at which its cartons are checked. `pieces` are in the box, and `first`
// is the box when it was packed, or straight after the stops. Points are of the box's inside.
pub spec data EdgeLidChecks {
  box: CoolBox,
  pieces: List<Piece>,
  first: World,
  airings: List<Airing> = [],
}

pub spec fn EdgeLidChecks.aired(self, world: World, air: Int) -> EdgeLidChecks {
  EdgeLidChecks { ..self, airings: @airings + [Airing { world, air }] }
}

// Whether they're of the leg that the world is in.
pub spec fn EdgeLidChecks.are_of(self, box: CoolBox, now: Layout, world: World) -> Bool {
  @box == box and @pieces == now.pieces and @first.contents == world.contents
}

// Whether two cells meet only along an edge or at a corner.
spec fn are_diagonal(point: Point, other: Point) -> Bool {
  (x, y, z) = (other.x - point.x, other.y - point.y, other.z - point.z)
  -1 <= x <= 1 and -1 <= y <= 1 and -1 <= z <= 1 and Int(x != 0) + Int(y != 0) + Int(z != 0) >= 2
}

// Whether a cell meets one of this piece's in that way, and isn't part of it. Air doesn't count.
spec fn grazes(piece: Piece, point: Point, other: Point) -> Bool {
  piece.item.kind is not :air
    and piece.block.has(other)
    and not piece.block.has(point)
    and are_diagonal(point, other)
}

pub spec fn EdgeLidChecks.has_edge(self, point: Point, other: Point) -> Bool {
  opaque

  any piece in @pieces { grazes(piece, point, other) }
}

// Such a pair is judged as a face is.
pub spec fn EdgeLidChecks.edge(self, point: Point, other: Point) -> Int {
  opaque

  Coordinates { x, y, z } = @box.to_grid(point)
  Coordinates { x: a, y: b, z: c } = @box.to_grid(other)
  near = Int(substance(@first.contents, x, y, z).conductivity)
  far = Int(substance(@first.contents, a, b, c).conductivity)
  weighted_mean(near, @first.temperature(x, y, z), far, @first.temperature(a, b, c))
}

pub spec fn EdgeLidChecks.is_exposed(self, point: Point) -> Bool {
  Coordinates { x, y, z } = @box.to_grid(point)
  is_under_lid(@first.contents, x, y, z)
}

// The face that an exposed cell has with the day's air, which weighs 5 for each mm of a cell.
pub spec fn EdgeLidChecks.lid_face(self, airing: Airing, point: Point) -> Int {
  opaque

  Coordinates { x, y, z } = @box.to_grid(point)
  (near, far) = (Int(substance(@first.contents, x, y, z).conductivity), 5 * @box.cell_size)
  weighted_mean(near, airing.world.temperature(x, y, z), far, airing.air)
}

// Whether it's the coldest of a cell's edges and corners, or else `warmest` if it has none.
spec fn EdgeLidChecks.is_coldest_edge(self, point: Point, value: Int) -> Bool {
  value <= warmest
    and (every other: Point { not @has_edge(point, other) or value <= @edge(point, other) })
    and (value == warmest
      or any other: Point { @has_edge(point, other) and value == @edge(point, other) })
}

spec fn EdgeLidChecks.coldest_edge(self, point: Point) -> Int {
  opaque

  claim @is_coldest_edge(point, result)

  var least = Int(warmest)
  for z in 0..3 * max_length + 1 {
    for y in 0..3 * max_length + 1 {
      for x in 0..3 * max_length + 1 {
        invariant least <= warmest
        invariant every other: Point {
          not (@has_edge(point, other) and other.is_before(x, y, z)) or least <= @edge(point, other)
        }

        invariant least == warmest
          or any other: Point { @has_edge(point, other) and least == @edge(point, other) }

        other = Point { x, y, z }
        if @has_edge(point, other) { least = min(least, @edge(point, other)) }
      }
    }
  }

  least
}

// The coldest that this leg's checks have found a cell, or `warmest` if it hasn't had one.
pub spec fn EdgeLidChecks.lowest(self, point: Point) -> Int {
  opaque

  decreases @airings.size

  airing = @airings.last() else return @coldest_edge(point)
  before = EdgeLidChecks { ..self, airings: @airings[..@airings.size - 1] }.lowest(point)
  if @is_exposed(point) { min(before, @lid_face(airing, point)) } else { before }
}

// Whether the piece is a carton of this medicine that a check found below its freezing point.
pub spec fn EdgeLidChecks.freezes(self, piece: Piece, medicine: Medicine) -> Bool {
  opaque

  piece.item.holds(medicine) and any point: Point {
    piece.block.has(point) and @lowest(point) < medicine.limits.freezes
  }
}

pub spec fn EdgeLidChecks.has_frozen(self, medicine: Medicine) -> Bool {
  any piece in @pieces { @freezes(piece, medicine) }
}
