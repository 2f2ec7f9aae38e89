// A cool box, the things that go in it, and the layouts that they can be packed in.
part repacking

import ./contents { Cartons, Cell, Contents, Limits, Refill }
import ./geometry { Block, Coordinates, Extent, Length, Point }
import ./heat { CellSize, Material, Substance, Temperature, air }

// `temperature` is that of the walls and the air in the box when it's packed.
pub data CoolBox {
  inside: Extent,
  wall: Length,
  cell_size: CellSize,
  material: Material,
  temperature: Temperature,
}

// A piece of `air` is the gap where a carton was taken out.
pub type Kind = ice | spacer | carton(Limits) | air

pub data Item {
  name: Text,
  kind: Kind,
  size: Extent,
  substance: Substance,
  temperature: Temperature,
}

// Cartons of one name are one medicine. In a plan, they all have the same limits.
pub data Medicine { name: Text, limits: Limits }

pub fn Item.holds(self, medicine: Medicine) -> Bool {
  @kind == :carton(medicine.limits) and @name == medicine.name
}

// An item in a layout. Its block is measured from the inside's front left bottom corner.
pub data Piece { item: Item, block: Block }

// As a minute of the trip begins, every piece of one name gives way to a fresh one.
pub data Stop { minute: Size, name: Text, fresh: Item }
  where minute > 0 and fresh.kind is not :carton(_)

pub fn Stop.removes(self, piece: Piece) -> Bool { @name == piece.item.name }

// `pieces` are as it's first packed, and `stops` are in the order of their lines.
pub type Layout {
  pub name: Text,
  pub readonly room: Extent,
  pub readonly pieces: List<Piece> = [],
  pub stops: List<Stop> = [],
}
  // Every piece is inside the box, and no two share any space.
  claim every piece in @pieces { piece.block.fits_in(@room) }
  claim every later in 0..@pieces.size {
    every earlier in 0..later { not @pieces[earlier].block.overlaps(@pieces[later].block) }
  }

pub type Misfit = sticks_out | overlaps(Text)

pub fn Layout.new(name: Str, room: Extent) -> Layout { Layout { name, room } }

pub fn Layout.add(edit self, piece: Piece) {
  claim succeeds
    == (piece.block.fits_in(@room)
      and every other in old @pieces { not other.block.overlaps(piece.block) })
  claim @pieces == if succeeds { old @pieces + [piece] } else { old @pieces }

  if not piece.block.fits_in(@room) { fail Misfit.sticks_out }
  if @pieces.first_where(other => other.block.overlaps(piece.block)) is some(other) {
    fail Misfit.overlaps(other.item.name)
  }

  @pieces.push(piece)
}

pub spec fn Layout.due(self, minute: Int) -> [Stop] { @stops.filter(stop => stop.minute == minute) }

pub fn Layout.stops_in(self, minute: Size) -> List<Stop> {
  claim result == @due(minute)

  @stops.filter(stop => stop.minute == minute)
}

// The stops of one minute happen together, so none of them sees what another puts in.
pub spec fn Piece.changed(self, stops: [Stop]) -> Piece {
  stop = stops.first_where(it => it.removes(self)) else return self
  Piece { item: stop.fresh, block: @block }
}

pub spec fn Layout.changed(self, stops: [Stop]) -> Layout {
  Layout { name: @name, room: @room, pieces: @pieces.map(piece => piece.changed(stops)) }
}

// What's in the box after one minute's stops. Each piece keeps its position and its block.
pub fn Layout.after(self, stops: [Stop]) -> Layout {
  claim result == @changed(stops)

  pieces = @pieces.map(piece => {
    Piece { ..piece, item: stops.first_where(stop => stop.removes(piece))?.fresh else piece.item }
  })

  Layout { name: @name, room: @room, pieces }
}

// What's in the box in a minute of the trip.
pub spec fn Layout.during(self, minute: Int) -> Layout {
  opaque

  if minute <= 0 { return self }
  before = @during(minute - 1)
  if @due(minute).size == 0 { before } else { before.changed(@due(minute)) }
}

// Whether the cartons of this name are still in the box in a minute of the trip.
pub spec fn Layout.carries(self, name: Text, minute: Int) -> Bool {
  every stop in @stops { stop.name != name or stop.minute > minute }
}

// Whether every piece is on the floor, or has a cell that lies right on top of another piece's.
// Air needs nothing under it, and holds nothing up.
pub spec fn Layout.is_supported(self) -> Bool {
  every piece in @pieces {
    piece.block.corner.z == 0 or piece.item.kind is :air or any other in @pieces {
      other.item.kind is not :air and piece.block.lies_on(other.block)
    }
  }
}

// How many cartons of this name it carries.
pub spec fn Layout.carried(self, name: Text) -> Int {
  @pieces.count(piece => piece.item.kind is :carton(_) and piece.item.name == name)
}

// Finds a piece with nothing under it. In a real box it would drop, perhaps onto the ice.
pub fn Layout.find_floating(self) -> Size? {
  claim (result is none) == @is_supported()

  @pieces.find_where(piece => {
    piece.block.corner.z > 0
      and piece.item.kind is not :air
      and not @pieces.any(
        other => other.item.kind is not :air and piece.block.rests_on(other.block)
      )
  })
}

// Has a name for each carton, in an order that doesn't depend on the layout.
pub fn Layout.cartons(self) -> List<Text> {
  claim every name: Text { result.count_of(name) == @carried(name) }
  claim result.is_empty() == every piece in @pieces { piece.item.kind is not :carton(_) }

  @pieces.filter(piece => piece.item.kind is :carton(_)).map(piece => piece.item.name).sorted()
}

// Whether the list has each medicine that it carries just once, and no other.
pub spec fn Layout.has_medicines(self, medicines: [Medicine]) -> Bool {
  every medicine: Medicine {
    medicines.count_of(medicine) == Int(any piece in @pieces { piece.item.holds(medicine) })
  }
}

pub fn Layout.medicines(self) -> List<Medicine> {
  claim @has_medicines(result)

  var found = List<Medicine>()
  for Piece { item, .. } in @pieces {
    if item.kind is :carton(limits) { found.push_unique(Medicine { name: item.name, limits }) }
  }

  found
}

pub fn CoolBox.outside(self) -> Extent {
  Extent {
    width: @inside.width + 2 * @wall,
    depth: @inside.depth + 2 * @wall,
    height: @inside.height + 2 * @wall,
  }
}

// Turns a point that's measured from the inside's corner into a point of the grid.
pub fn CoolBox.grid_point(self, point: Point) -> Point {
  Point { x: point.x + @wall, y: point.y + @wall, z: point.z + @wall }
}

// The same for the specifications, and the way back.
pub spec fn CoolBox.to_grid(self, point: Point) -> Coordinates {
  Coordinates { x: point.x + @wall, y: point.y + @wall, z: point.z + @wall }
}

pub spec fn CoolBox.from_grid(self, point: Point) -> Coordinates {
  Coordinates { x: point.x - @wall, y: point.y - @wall, z: point.z - @wall }
}

pub fn CoolBox.pack(self, layout: Layout) -> Contents {
  require layout.room == @inside
  claim result.extent == @outside() and result.cell_size == @cell_size and result.is_whole()

  // Each piece's cells are where it was put.
  claim @has_pieces(result, layout.pieces)

  // The rest is air and walls, and the lid opens on all of the inside.
  claim @surrounds(result, layout.pieces)
  claim result.inside == Block { corner: Point { x: @wall, y: @wall, z: @wall }, size: @inside }

  inside = @grid_block(@inside.block())
  wall = Cell { substance: @material.substance(), temperature: @temperature }
  var contents = Contents(@outside(), inside, @cell_size, wall)
  contents.fill(inside, Cell { substance: air, temperature: @temperature })
  for at, piece in layout.pieces {
    invariant @has_pieces(contents, layout.pieces[..at])
    invariant @surrounds(contents, layout.pieces[..at])

    contents.fill(@grid_block(piece.block), piece.item.cell())
  }

  contents
}

// The blocks of the grid that one minute's stops replace, and their fresh cells.
pub fn CoolBox.refills(self, pieces: [Piece], stops: [Stop]) -> List<Refill> {
  claim @are_refills(pieces, stops, result)

  var refills = List<Refill>()
  for piece in pieces {
    stop = stops.first_where(it => it.removes(piece)) else continue
    refills.push(Refill { block: @grid_block(piece.block), cell: stop.fresh.cell() })
  }

  refills
}

// These two are none if the layout is for another box. A trip's specification uses them, since it
// needs a value for every layout, and nothing says that `pack` or `refills` returns for all: a
// proof takes an optional result to be none where the call would panic. The program calls them too,
// because getting a value from them is what shows that the specification has one.
pub fn CoolBox.try_pack(self, layout: Layout) -> Contents? {
  if layout.room == @inside { @pack(layout) } else { none }
}

pub fn CoolBox.try_repack(self, layout: Layout, stops: [Stop]) -> (Contents, List<Refill>)? {
  if layout.room != @inside { return none }
  (@pack(layout.after(stops)), @refills(layout.pieces, stops))
}

// Whether the refills are just those of the pieces that the stops remove.
pub spec fn CoolBox.are_refills(self, pieces: [Piece], stops: [Stop], refills: [Refill]) -> Bool {
  (every refill in refills {
    any piece in pieces {
      stops.any(stop => stop.removes(piece))
        and @puts(piece.block, refill.block)
        and refill.cell == piece.changed(stops).item.cell()
    }
  })
    and every piece in pieces {
      not stops.any(stop => stop.removes(piece))
        or any refill in refills { @puts(piece.block, refill.block) }
    }
}

// Whether it's what `pack` makes of the layout.
pub spec fn CoolBox.is_packed(self, contents: Contents, layout: Layout) -> Bool {
  opaque

  layout.room == @inside
    and contents.extent == @outside()
    and @has_pieces(contents, layout.pieces)
    and @surrounds(contents, layout.pieces)
}

pub spec fn CoolBox.has_pieces(self, contents: Contents, pieces: [Piece]) -> Bool {
  every piece in pieces {
    every point: Point {
      Coordinates { x, y, z } = @to_grid(point)
      not piece.block.has(point) or contents.cell_at(x, y, z) == piece.item.cell()
    }
  }
}

// Whether each cell that no piece takes up is air if it's inside, and otherwise wall.
spec fn CoolBox.surrounds(self, contents: Contents, pieces: [Piece]) -> Bool {
  every point: Point {
    Coordinates { x, y, z } = @from_grid(point)
    substance = if @inside.block().holds(x, y, z) { air } else { @material.substance() }
    not contents.has(point.x, point.y, point.z)
      or (any piece in pieces { piece.block.holds(x, y, z) })
      or contents.cell_at(point.x, point.y, point.z)
        == Cell { substance, temperature: @temperature }
  }
}

// Whether they're just those of the pieces that hold the medicine, as blocks of the grid.
pub spec fn CoolBox.has_cartons(
  self,
  pieces: [Piece],
  medicine: Medicine,
  cartons: Cartons,
) -> Bool {
  cartons.limits == medicine.limits
    and (every block in cartons.blocks {
      any piece in pieces { piece.item.holds(medicine) and @puts(piece.block, block) }
    })
    and every piece in pieces {
      not piece.item.holds(medicine) or any block in cartons.blocks { @puts(piece.block, block) }
    }
}

// Whether each medicine has its cartons, in the same order.
pub spec fn CoolBox.has_medicines(
  self,
  layout: Layout,
  medicines: [Medicine],
  cartons: [Cartons],
) -> Bool {
  opaque

  cartons.size == medicines.size
    and every at, medicine in medicines { @has_cartons(layout.pieces, medicine, cartons[at]) }
}

pub spec fn CoolBox.puts(self, block: Block, in_grid: Block) -> Bool {
  Point { x, y, z } = in_grid.corner
  in_grid.size == block.size and @to_grid(block.corner) == Coordinates { x, y, z }
}

// Where a medicine's cartons are in the grid.
pub fn CoolBox.cartons_of(self, layout: Layout, medicine: Medicine) -> Cartons {
  claim @has_cartons(layout.pieces, medicine, result)

  var blocks = List<Block>()
  for piece in layout.pieces {
    if piece.item.holds(medicine) { blocks.push(@grid_block(piece.block)) }
  }

  Cartons { limits: medicine.limits, blocks }
}

fn CoolBox.grid_block(self, block: Block) -> Block {
  Block { ..block, corner: @grid_point(block.corner) }
}

pub fn Item.cell(self) -> Cell {
  limits: Limits? = if @kind is :carton(limits) { limits } else { none }
  Cell { substance: @substance, temperature: @temperature, limits }
}
