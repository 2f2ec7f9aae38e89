import ./flat { FlatGrid }

const room = Extent { width: 4, depth: 3, height: 5 }

// A slab that's 2 cells wide, 2 deep and 1 high.
fn slab(name: Str, x: Length, y: Length, z: Length, kind: Kind = :spacer) -> Piece {
  size = Extent { width: 2, depth: 2, height: 1 }
  item = Item { name, kind, size, substance: Material.cardboard.substance(), temperature: 500 }
  Piece { item, block: Block { corner: Point { x, y, z }, size } }
}

fn layout_of(pieces: [Piece]) -> Layout {
  var layout = Layout("test", room)
  for piece in pieces { layout.add(piece) }
  layout
}

test "pieces may touch each other and the walls, but not go into them" {
  var layout = layout_of([slab("a", 0, 0, 0), slab("b", 2, 1, 0), slab("c", 2, 1, 4)])
  expect layout.add(slab("d", 0, 1, 0)) fails Misfit.overlaps("a")
  expect layout.add(
    each(slab("d", 3, 0, 1), slab("d", 0, 2, 1), slab("d", 0, 0, 5))
  ) fails Misfit.sticks_out
  expect layout.pieces.size == 3
}

test "a piece has to rest on the floor or on another" {
  expect layout_of([slab("top", 1, 1, 1), slab("base", 0, 0, 0)]).find_floating() is none
  expect layout_of([slab("base", 0, 0, 0), slab("gap", 0, 0, 2)]).find_floating() == 1
  expect layout_of([slab("base", 0, 0, 0), slab("edge", 2, 0, 1)]).find_floating() == 1
}

test "cartons are listed by name, once for each" {
  kind = Kind.carton(Limits { freezes: 0, warm: 800 })
  layout = layout_of([
    slab("z", 0, 0, 0, kind),
    slab("pad", 0, 0, 1),
    slab("a", 0, 0, 2, kind),
    slab("z", 0, 0, 3, kind),
  ])
  expect layout.cartons() == ["a", "z", "z"]
}

test "a piece's cells are where it was put, inside the walls" {
  box = CoolBox { inside: room, wall: 2, cell_size: 10, material: :polystyrene, temperature: 2000 }
  flat_grid = FlatGrid(box.pack(layout_of([slab("a", 2, 1, 0)])))
  box.outside().block().each_point(point => {
    is_piece = 4 <= point.x <= 5 and 3 <= point.y <= 4 and point.z == 2
    expect flat_grid.temperature_at(point) == if is_piece { 500 } else { 2000 }
  })
}

fn stop(name: Str, fresh: Piece) -> Stop { Stop { minute: 1, name, fresh: fresh.item } }

test "the stops of one minute happen together, and each fresh piece lies where the old one did" {
  (a, b) = (slab("a", 0, 0, 0), slab("b", 2, 1, 0))
  after =
    layout_of([a, b, slab("c", 0, 0, 1), slab("a", 0, 0, 2)]).after([stop("a", b), stop("b", a)])
  expect after.pieces
    == [slab("b", 0, 0, 0), slab("a", 2, 1, 0), slab("c", 0, 0, 1), slab("b", 0, 0, 2)]
}

test "a gap needs nothing under it, and holds nothing up" {
  layout = layout_of([slab("base", 0, 0, 0), slab("top", 0, 0, 1)])
  gap = slab("", 0, 0, 0, :air)
  expect layout.after([stop("base", gap)]).find_floating() == 1
  expect layout.after([stop("base", gap), stop("top", gap)]).find_floating() is none
}

test "a stop refills just the blocks of the pieces that it removes" {
  box = CoolBox { inside: room, wall: 2, cell_size: 10, material: :polystyrene, temperature: 2000 }
  var fresh = slab("c", 4, 3, 2)
  fresh.item.temperature = -100
  expect box.refills(layout_of([slab("a", 0, 0, 0), slab("b", 2, 1, 0)]).pieces, [stop("b", fresh)])
    == [Refill { block: fresh.block, cell: fresh.item.cell() }]
}
