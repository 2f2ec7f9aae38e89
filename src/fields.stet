// Reads the single words of a plan, and checks the range of each.
import ./day { Time, read_time }
import ./geometry { Extent, Length, Point, max_length }
import ./heat { CellSize, Material, Temperature, coldest, warmest }

// What's wrong with a line, in words for the person who wrote it.
pub data Problem { message: Text }

pub fn problem(take message: Text) -> Problem { Problem { message } }

pub fn whole(word: Str, low: Int, high: Int, what: Str) -> Int {
  claim if succeeds { low <= result <= high }

  if word.parse_digits(10) is some(number) and low <= number <= high { return Int(number) }
  fail problem("expected {what} from {low} to {high}, but found \"{word}\"")
}

pub fn cell_size(word: Str) -> CellSize { whole(word, 1, 20, "a cell size in mm") }
pub fn grams(word: Str) -> u32 { u32(whole(word, 1, 1_000_000_000, "a weight in grams")) }
pub fn minutes(word: Str) -> Time { whole(word, 1, 5999, "a number of minutes") }

// Rounding is left to the writer, because it could make a thin spacer vanish.
fn cells(word: Str, least: Size, size: CellSize) -> Length {
  millimeters = whole(word, least, max_length, "a length in mm")
  if millimeters % size != 0 {
    fail problem(
      "{millimeters} mm isn't a whole number of {size} mm cells; round it, or use smaller cells"
    )
  }

  millimeters / size
}

pub fn thickness(word: Str, size: CellSize) -> Length { cells(word, 1, size) }

pub fn extent(word: Str, size: CellSize) -> Extent {
  [width, depth, height] = word.split('x').list()
    else fail problem("expected a size such as 190x120x30, but found \"{word}\"")
  Extent {
    width: cells(width, 1, size),
    depth: cells(depth, 1, size),
    height: cells(height, 1, size),
  }
}

pub fn point(word: Str, size: CellSize) -> Point {
  [x, y, z] = word.split(',').list()
    else fail problem("expected a place such as 30,0,60, but found \"{word}\"")
  Point { x: cells(x, 0, size), y: cells(y, 0, size), z: cells(z, 0, size) }
}

type Degrees = Decimal(1)

pub fn temperature(word: Str) -> Temperature {
  if Degrees.read(word) is some(degrees) and coldest / 10 <= degrees.units <= warmest / 10 {
    return Temperature(degrees.units * 10)
  }

  fail problem(
    "expected a temperature from {coldest / 100} to {warmest / 100} such as 4.5, but found \"{word}\""
  )
}

pub fn time(word: Str) -> Time {
  read_time(word) else fail problem("expected a time such as 06:30, but found \"{word}\"")
}

pub fn material(word: Str) -> Material {
  names = Material.all.map(known => known.name).join(", ")
  Material.from_name(word) else fail problem("\"{word}\" isn't one of the materials: {names}")
}
