// Draws a slice through the packed box, in plain characters.
import ./geometry { Length, Point }
import ./packing { CoolBox, Layout }

// At two characters each, this many fit in 80 columns.
const max_across = 36

pub const legend = "() thermometer  MM its carton  mm other cartons  ## ice  // spacer  .. air"

// The level slice through `mark`, with the back of the box at the top.
pub fn from_above(box: CoolBox, layout: Layout, mark: Point) -> Text {
  slice(box, layout, mark, samples(box, box.inside.depth, mark.y).map(y => Point { ..mark, y }))
}

// The upright slice through `mark`, with the lid at the top.
pub fn from_front(box: CoolBox, layout: Layout, mark: Point) -> Text {
  slice(box, layout, mark, samples(box, box.inside.height, mark.z).map(z => Point { ..mark, z }))
}

// The cells that each square of a drawing stands for, along one side.
pub fn scale(box: CoolBox) -> Int {
  max(box.inside.width, max(box.inside.depth, box.inside.height)).ceil_div(max_across)
}

// Returns evenly spaced places along a side, one of which is `through`.
fn samples(box: CoolBox, length: Length, through: Length) -> List<Length> {
  var places = List<Length>()
  for place in 0..length {
    if (place - through) % scale(box) == 0 { places.push(place) }
  }

  places
}

// `rows` has a point in each row, from the bottom of the drawing up.
fn slice(box: CoolBox, layout: Layout, mark: Point, rows: [Point]) -> Text {
  columns = samples(box, box.inside.width, mark.x)
  border = "  +{"--".repeat(columns.size)}+\n"
  var text = copy border
  for row in reverse rows {
    squares = columns.map(x => square(layout, mark, Point { ..row, x }))
    text.add("  |{squares.join("")}|\n")
  }

  text + border
}

fn square(layout: Layout, mark: Point, point: Point) -> Text {
  if point == mark { return "()" }
  piece = layout.pieces.first_where(piece => piece.block.has(point)) else return ".."
  match piece.item.kind {
    :ice => "##"
    :spacer => "//"
    :carton(_) => if piece.block.has(mark) { "MM" } else { "mm" }
  }
}
