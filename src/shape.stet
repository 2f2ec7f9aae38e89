// Where a band keeps each of its vectors.
//
// A sheet's heat is in *slots*, which go a column at a time from the bottom. Its temperatures go a
// row at a time, with a spare row below and another above.
import ./contents { Contents }
import ./lanes { lanes }
import ./patterns { Place, columns_for }

// A band has the `rows` from `bottom` up.
pub data Shape { bottom: Size, rows: Count, columns: Count }
type Count = Int where 1 <= it <= 6000

pub fn Shape.slots(self) -> Size { @columns * @rows }
pub fn Shape.top(self) -> Int { @bottom + @rows }
pub fn Shape.has_row(self, z: Int) -> Bool { @bottom <= z < @top() }

// From one row of temperatures to the next.
pub fn Shape.pitch(self) -> Size { @columns * lanes }
pub fn Shape.sheet_size(self) -> Size { (@rows + 2) * @pitch() }

pub fn Shape.offset(self, slot: Size) -> u32 {
  claim result == @at(slot)

  u32(((slot % @rows + 1) * @columns + slot / @rows) * lanes)
}

// Where a slot's temperatures are.
pub spec fn Shape.at(self, slot: Int) -> Int {
  opaque

  claim if 0 <= slot < @slots() { @pitch() <= result <= @sheet_size() - @pitch() - lanes }

  ((slot % @rows + 1) * @columns + slot / @rows) * lanes
}

pub spec fn Shape.fits(self, contents: Contents) -> Bool {
  contents.extent.width > 0
    and contents.extent.depth > 0
    and @columns == columns_for(contents.extent.width)
    and @top() <= contents.extent.height
}

pub spec fn Shape.place(self, contents: Contents, y: Int, slot: Int) -> Place {
  Place { contents, column: slot / @rows, y, z: @bottom + slot % @rows }
}

// The place of an item in a band's list of heat, which goes a sheet at a time.
pub spec fn Shape.place_of(self, contents: Contents, index: Int) -> Place {
  @place(contents, index / @slots(), index % @slots())
}

pub proof fn index_of(shape: Shape, y: Int, slot: Int) {
  spec index = y * shape.slots() + slot

  require y >= 0, 0 <= slot < shape.slots()

  claim index / shape.slots() == y and index % shape.slots() == slot
}

pub proof fn slots_are_apart(shape: Shape, one: Int, other: Int) {
  about shape.at(one), shape.at(other)

  require 0 <= one < other < shape.slots()

  claim (shape.at(one) - shape.at(other)).abs() >= lanes
}

pub proof fn slot_of(shape: Shape, column: Int, row: Int) {
  spec slot = column * shape.rows + row

  require 0 <= column < shape.columns, 0 <= row < shape.rows

  claim 0 <= slot < shape.slots() and slot / shape.rows == column and slot % shape.rows == row
  claim shape.at(slot) == (row + 1) * shape.pitch() + column * lanes
}

// The next slot is a row up, unless it starts a column.
pub proof fn slot_above(shape: Shape, slot: Int) {
  require 0 < slot < shape.slots(), slot % shape.rows > 0
  claim shape.at(slot) == shape.at(slot - 1) + shape.pitch()
}
