import ./geometry { Block, Extent }
import ./heat { air }
import ./packing { Item, Kind }

test "the spots are the cells on each carton's surface, in order" {
  size = Extent { width: each(0..=4), depth: each(1, 3), height: each(1, 2, 4) }
  block = Block { corner: Point { x: 2, y: 0, z: 1 }, size }
  limits = Limits { freezes: 0, warm: 800 }
  pieces = [Kind.carton(limits), :ice, :carton(limits), :air].map(kind => {
    Piece { item: Item { name: "item", kind, size, substance: air, temperature: 500 }, block }
  })

  var expected = List<Spot>()
  for (piece, can_freeze) in [(0, true), (2, false)] {
    block.each_point(point => {
      if block.is_on_surface(point) { expected.push(Spot { piece, point, limits, can_freeze }) }
    })
  }

  expect Spots(pieces, [true, false, false, false]).list() == expected
}
