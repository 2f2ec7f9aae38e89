import ./contents { Cell, Contents }
import ./geometry { Extent, Length }
import ./heat { Material }

type Height = Int where 1 <= it <= 20

fn slab(height: Length) -> Patterns {
  extent = Extent { width: 2, depth: 2, height }
  foam = Cell { substance: Material.polyurethane.substance(), temperature: 0 }
  Patterns(Contents(extent, extent.block(), 10, foam))
}

test "the bands cover every row, and none is empty" (a: Height, b: Height) {
  (count, height) = (min(a, b), max(a, b))
  bounds = band_bounds(slab(height), count)
  expect bounds.size == count + 1 and bounds[0] == 0 and bounds[count] == height
  for at in 0..count { expect bounds[at] < bounds[at + 1] }
}

test "a box that's all alike is split evenly" {
  expect band_bounds(slab(40), 4) == [0, 9, 19, 30, 40]
}
