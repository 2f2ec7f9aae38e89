test "temperatures have at most one decimal, and are never rounded" {
  expect temperature("4.5") == 450 and temperature("-0.5") == -50
  expect temperature("-40") == coldest and temperature("60.0") == warmest
  expect temperature(
    each("", "4,5", "4.55", "-40.1", "60.1", "nan", "99999999999999999999")
  ) fails Problem { .. }
}

test "sizes and places are turned into whole cells" {
  expect extent("190x120x30", 10) == Extent { width: 19, depth: 12, height: 3 }
  expect point("0,15,2000", 5) == Point { x: 0, y: 3, z: 400 }
  expect extent(
    each("10x10", "10x10x10x10", "10x0x10", "10x10x2010", "10x-10x10"),
    10,
  ) fails Problem { .. }
  expect point(each("0,0", "0,,0", "0,0,-10", "0,0,18446744073709551610"), 10) fails Problem { .. }
  expect thickness("5", 10) fails Problem {
    message: "5 mm isn't a whole number of 10 mm cells; round it, or use smaller cells",
  }
}

test "an unknown material is answered with the known ones" {
  expect material("cardboard") == :cardboard
  expect material("wood") fails Problem {
    message: `"wood" isn't one of the materials: polyurethane, polystyrene, bubblewrap, cardboard`,
  }
}
