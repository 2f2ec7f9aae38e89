import ./geometry { Length, Point }
import ./heat { air }

fn cell(temperature: Temperature) -> Cell { Cell { substance: air, temperature } }

fn block(x: Length, y: Length, z: Length, width: Length, depth: Length, height: Length) -> Block {
  Block { corner: Point { x, y, z }, size: Extent { width, depth, height } }
}

fn empty(width: Length, depth: Length, height: Length) -> Contents {
  extent = Extent { width, depth, height }
  Contents(extent, extent.block(), 10, cell(0))
}

test "a later block covers an earlier one, and equal cells share an id" {
  var contents = empty(3, 2, 2)
  contents.fill(block(1, 0, 0, 2, 2, 2), cell(100))
  contents.fill(block(2, 1, 1, 1, 1, 1), cell(200))
  contents.fill(block(1, 1, 0, 1, 1, 1), cell(0))
  expect contents.cells == [cell(0), cell(100), cell(200)]
  expect contents.sheet(0) == [0, 1, 1, 0, 1, 1]
  expect contents.sheet(1) == [0, 0, 1, 0, 1, 2]
}
