import ./contents { Limits }
import ./geometry { Block, Extent, Length, Point }
import ./heat { Material, air }

fn cube(corner: Length, side: Length) -> Block {
  Block {
    corner: Point { x: corner, y: corner, z: corner },
    size: Extent { width: side, depth: side, height: side },
  }
}

// A foam box with walls 3 cells thick, and a carton of 4 cells each way in a corner of its floor.
fn box_with_carton(inside: Length) -> Patterns {
  foam = Cell { substance: Material.polyurethane.substance(), temperature: 500 }
  var contents = Contents(cube(0, inside + 6).size, cube(3, inside), 10, foam)
  contents.fill(cube(3, inside), Cell { substance: air, temperature: 500 })
  contents.fill(cube(3, 4), Cell { ..foam, limits: Limits { freezes: 0, warm: 800 } })
  Patterns(contents)
}

test "a row has a spare lane at each end" {
  expect box_with_carton(24).columns == 1 and box_with_carton(25).columns == 2
  expect lane_of(0) == (0, 1) and lane_of(31) == (1, 0)
}

test "a larger box needs no more constants" {
  small = box_with_carton(30)
  large = box_with_carton(40)
  expect small.stretches.map(stretch => stretch.sheets) == [1, 1, 1, 1, 2, 1, 1, 24, 1, 1, 1, 1]
  expect large.stretches.size == small.stretches.size
  expect large.tables.faces.size == small.tables.faces.size

  // A row of wall and one of air each take two vectors, and the carton changes one of them.
  expect large.tables.matters.size == 5
}

test "the lid uncovers the carton and the floor, the carton has limits, and blocks meet in seams" {
  found = box_with_carton(8)
  patterns = found.stretches[4].patterns
  for z, pattern in patterns {
    expect (pattern.shut_exposure is not none) == (z == 0 or z == 13)
    expect (pattern.open_exposure != pattern.shut_exposure) == (z == 2 or z == 6)
    expect pattern.has_carton == (3 <= z < 7)
    expect (pattern.seam_below is not none) == (z is 3 | 7 | 11)
    expect (pattern.seam_above is not none) == (z is 2 | 6 | 10)
  }

  top = patterns[6].open_exposure else panic("that was expected above")
  exposure = narrow(lane => if 4 <= lane < 8 { 33 } else { 0 })
  expect found.tables.exposures[top] == Face(exposure, exposure)
}
