// Keeps a value for each of some of a layout's spots, in much less memory than a Map would take.
import ./geometry { cells_read_back }
import ./packing { Piece }
import ./spot { Spot }

// Each piece's list is in the order of its block, and is empty until it's given a value.
pub type SpotTable<T> { pub readonly pieces: [Piece], values: List<List<T?>> }

pub fn SpotTable.new<T>(pieces: [Piece]) -> SpotTable<T> {
  claim result.pieces == pieces

  SpotTable { pieces, values: pieces.map(_ => List<T?>()) }
}

// Whether the spot is one of the pieces' cells.
pub spec fn SpotTable.covers(self, spot: Spot) -> Bool {
  @pieces.get(spot.piece) is some(piece) and piece.block.has(spot.point)
}

pub spec fn SpotTable.at<T: Plain>(self, spot: Spot) -> T? {
  opaque

  piece = try @pieces.get(spot.piece)
  try (try @values.get(spot.piece)).get(piece.block.position(spot.point))
}

pub fn SpotTable.get<T: Plain + Equal>(self, spot: Spot) -> T? {
  claim result == @at(spot)

  try @values[spot.piece].get(@pieces[spot.piece].block.index_of(spot.point))
}

pub fn SpotTable.put<T: Plain + Equal>(edit self, spot: Spot, value: T) {
  claim @pieces == old @pieces
  claim if @covers(spot) {
    every other: Spot {
      is_same = other.piece == spot.piece and other.point == spot.point
      not @covers(other) or @at(other) == if is_same { value } else { (old self).at(other) }
    }
  }

  block = @pieces[spot.piece].block
  proof if block.has(spot.point) { cells_read_back(block, spot.point) }
  edit values = @values[spot.piece]
  values.grow_to(block.size.volume(), none)
  values[block.index_of(spot.point)] = value
}
