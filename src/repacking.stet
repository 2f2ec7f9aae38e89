// Proves that stops change just the pieces that they name. None of this is compiled.
part of packing

import ./contents { is_refilled }

// A carton stays as it was put until a stop names it, and no carton is ever put in later.
pub proof fn cartons_stay_until_taken(layout: Layout, minute: Int) {
  spec now = layout.during(minute)

  decreases minute

  claim now.room == layout.room and now.pieces.size == layout.pieces.size
  claim every at, piece in layout.pieces {
    if piece.item.kind is :carton(_) and layout.carries(piece.item.name, minute) {
      now.pieces[at] == piece
    } else {
      now.pieces[at].item.kind is not :carton(_)
    }
  }

  if minute > 0 { cartons_stay_until_taken(layout, minute - 1) }
}

// Packing the box again gives fresh cells where pieces were replaced, and the same ones elsewhere.
pub proof fn repacking_refills(
  box: CoolBox,
  layout: Layout,
  stops: [Stop],
  before: Contents,
  after: Contents,
  refills: [Refill],
) {
  spec next = layout.changed(stops)

  require box.is_packed(before, layout), box.is_packed(after, next)
  require box.are_refills(layout.pieces, stops, refills)

  claim after.is_refill_of(before, refills)

  prove every point: Point {
    (x, y, z) = (point.x, point.y, point.z)
    if after.has(x, y, z) and not is_refilled(refills, x, y, z) {
      after.cell_at(x, y, z) == before.cell_at(x, y, z)
    }
  } by {
    cell_is_kept(box, layout, stops, before, after, refills, point)
  }

  prove every refill in refills {
    every point: Point {
      if after.has(point.x, point.y, point.z) and refill.block.holds(point.x, point.y, point.z) {
        after.cell_at(point.x, point.y, point.z) == refill.cell
      }
    }
  } by {
    at = layout.pieces.find_where(piece => {
      box.puts(piece.block, refill.block) and refill.cell == piece.changed(stops).item.cell()
    }) else never

    piece_has_cell(box, next, after, at, point)
  }
}

proof fn cell_is_kept(
  box: CoolBox,
  layout: Layout,
  stops: [Stop],
  before: Contents,
  after: Contents,
  refills: [Refill],
  point: Point,
) {
  spec (x, y, z, next) = (point.x, point.y, point.z, layout.changed(stops))

  require box.is_packed(before, layout), box.is_packed(after, next), after.has(x, y, z)
  require box.are_refills(layout.pieces, stops, refills), not is_refilled(refills, x, y, z)

  claim after.cell_at(x, y, z) == before.cell_at(x, y, z)

  Coordinates { x: a, y: b, z: c } = box.from_grid(point)
  if layout.pieces.find_where(piece => piece.block.holds(a, b, c)) is some(at) {
    // The same piece fills it, before and after.
    piece_has_cell(box, layout, before, at, point)
    piece_has_cell(box, next, after, at, point)
  } else {
    prove every piece in next.pieces { not piece.block.holds(a, b, c) }
  }
}

// These take a point of the grid.
proof fn piece_has_cell(box: CoolBox, layout: Layout, contents: Contents, at: Int, point: Point) {
  spec inner = box.from_grid(point)

  require box.is_packed(contents, layout), 0 <= at < layout.pieces.size
  require layout.pieces[at].block.holds(inner.x, inner.y, inner.z)

  claim contents.cell_at(point.x, point.y, point.z) == layout.pieces[at].item.cell()

  (piece, cell) = (layout.pieces[at], Point { x: inner.x, y: inner.y, z: inner.z })
  Coordinates { x, y, z } = box.to_grid(cell)
  prove contents.cell_at(x, y, z) == piece.item.cell()
}
