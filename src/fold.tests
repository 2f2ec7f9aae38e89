import ./contents { Cell, Limits }
import ./geometry { Length }
import ./heat { air }

const plain = Cell { substance: air, temperature: 0 }
const warm = Cell { ..plain, temperature: 100 }

// A box that's one cell high, with the given cells in it.
fn box_of(width: Length, depth: Length, cells: [(Length, Length, Cell)]) -> Contents {
  extent = Extent { width, depth, height: 1 }
  var contents = Contents(extent, extent.block(), 10, plain)
  for (x, y, cell) in cells {
    size = Extent { width: 1, depth: 1, height: 1 }
    contents.fill(Block { corner: Point { x, y, z: 0 }, size }, cell)
  }

  contents
}

test "a box is halved each way that it mirrors itself" {
  expect Fold(box_of(4, 4, [])).copies() == 4
  expect Fold(box_of(4, 4, [(0, 1, warm), (3, 1, warm)])).kept.depth == 4
  expect Fold(box_of(4, 4, [(0, 1, warm), (3, 1, warm)])).copies() == 2
  expect Fold(box_of(4, 4, [(0, 1, warm), (0, 2, warm)])).copies() == 2
  expect Fold(box_of(4, 4, [(0, 1, warm), (3, 2, warm)])).copies() == 1
  expect Fold(box_of(5, 3, [])).copies() == 1
}

test "cartons that differ only in their limits don't mirror each other" {
  left = Cell { ..plain, limits: Limits { freezes: 0, warm: 800 } }
  right = Cell { ..plain, limits: Limits { freezes: 0, warm: 2500 } }
  expect Fold(box_of(4, 3, [(0, 1, left), (3, 1, left)])).copies() == 2
  expect Fold(box_of(4, 3, [(0, 1, left), (3, 1, right)])).copies() == 1
}

test "after a stop, a box is only halved where its heat mirrors itself too" {
  contents = box_of(4, 4, [])
  expect Fold(contents, Heats(contents.extent, _ => 7)).copies() == 4
  expect Fold(contents, Heats(contents.extent, point => i32(point.x))).kept
    == Extent { width: 4, depth: 2, height: 1 }
  expect Fold(contents, Heats(contents.extent, point => i32(point.y))).kept
    == Extent { width: 2, depth: 4, height: 1 }
}

test "a narrow box is turned, and its cells are found in the half that's kept" {
  contents = box_of(3, 40, [(2, 5, warm), (2, 34, warm)])
  fold = Fold(contents)
  folded = fold.apply(contents)
  expect folded.extent == Extent { width: 20, depth: 3, height: 1 }
  expect folded.has_mirror_on_right and not folded.has_mirror_behind
  expect fold.point(Point { x: 2, y: each(5, 34), z: 0 }) == Point { x: 5, y: 2, z: 0 }
  expect folded.sheet(2).find(1) == 5
}
