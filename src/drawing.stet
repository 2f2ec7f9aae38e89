// Draws a slice through the packed box, in plain characters.
import ./geometry { Block, Length, Point }
import ./packing { CoolBox, Layout }

// At two characters each, this many fit in 80 columns, with room for two more for thin things.
const max_across = 36

pub const legend = "() thermometer  MM its carton  mm other cartons  ## ice  // spacer  .. air"

// The level slice through `mark`, with the back of the box at the top.
pub fn from_above(box: CoolBox, layout: Layout, mark: Point) -> Text {
  rows = samples(box, layout, mark, mark.y, block => [block.corner.y, block.back()])
  slice(box, layout, mark, rows.map(y => Point { ..mark, y }))
}

// The upright slice through `mark`, with the lid at the top.
pub fn from_front(box: CoolBox, layout: Layout, mark: Point) -> Text {
  rows = samples(box, layout, mark, mark.z, block => [block.corner.z, block.top()])
  slice(box, layout, mark, rows.map(z => Point { ..mark, z }))
}

// The most cells that a square of a drawing stands for, along one side.
pub fn scale(box: CoolBox) -> Int {
  max(box.inside.width, max(box.inside.depth, box.inside.height)).ceil_div(max_across)
}

// Returns a place for each square along a side. The side is cut at both ends of the mark, which is
// at `through`, and of each piece that's shown, and each stretch gets all the squares that it
// needs. `ends` says where a block starts and ends along that side.
fn samples(
  box: CoolBox,
  layout: Layout,
  mark: Point,
  through: Length,
  ends: fn(Block) -> List<Int>,
) -> List<Length> {
  // The mark has edges too, or it could hide the rest of a thin carton.
  var edges = ends(box.inside.block()) + [through, through + 1]
  for piece in layout.pieces {
    if is_in_either_slice(piece.block, mark) { edges.append(ends(piece.block)) }
  }

  edges.sort()
  edges.dedup()
  var places = List<Length>()
  for at in 1..edges.size {
    for place in edges[at - 1]..edges[at] by scale(box) { places.push(place) }
  }

  places
}

// Both views take their columns from the same pieces, so that they line up.
fn is_in_either_slice(block: Block, mark: Point) -> Bool {
  block.corner.z <= mark.z < block.top() or block.corner.y <= mark.y < block.back()
}

// `rows` has a point in each row, from the bottom of the drawing up.
fn slice(box: CoolBox, layout: Layout, mark: Point, rows: [Point]) -> Text {
  columns = samples(box, layout, mark, mark.x, block => [block.corner.x, block.right()])
  border = "  +{"--".repeat(columns.size)}+\n"
  var text = copy border
  for row in reverse rows {
    squares = columns.map(x => square(layout, mark, Point { ..row, x }))
    text.add("  |{squares.join("")}|\n")
  }

  text + border
}

fn square(layout: Layout, mark: Point, point: Point) -> Text {
  if point == mark { return "()" }
  piece = layout.pieces.first_where(piece => piece.block.has(point)) else return ".."
  match piece.item.kind {
    :ice => "##"
    :spacer => "//"
    :air => ".."
    :carton(_) => if piece.block.has(mark) { "MM" } else { "mm" }
  }
}
