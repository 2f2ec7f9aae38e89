// Proves that halving a box at its mirrors, and turning it, changes no cell's heat.
part of fold

import ./day { Minute }
import ./heat { sides_are_alike }
import ./heats { starts_with, world_of }
import ./physics { Carried, World, first_heat, is_in_range, is_under_lid, open_faces, substance }

spec fn halved(at: Int, kept: Int, whole: Int) -> Int {
  if at < kept { at } else { whole - 1 - at }
}

pub spec fn Fold.has(self, x: Int, y: Int, z: Int) -> Bool { @whole.block().holds(x, y, z) }

// Where a cell of the whole box is in the folded one.
pub spec fn Fold.x(self, x: Int, y: Int) -> Int {
  if @is_turned {
    halved(y, @kept.depth, @whole.depth)
  } else {
    halved(x, @kept.width, @whole.width)
  }
}

pub spec fn Fold.y(self, x: Int, y: Int) -> Int {
  if @is_turned {
    halved(x, @kept.width, @whole.width)
  } else {
    halved(y, @kept.depth, @whole.depth)
  }
}

// Whether `folded` has the size that this gives it, and a mirror wherever it was cut.
spec fn Fold.frames(self, whole: Contents, folded: Contents) -> Bool {
  across = (@kept.width, @kept.width < @whole.width)
  along = (@kept.depth, @kept.depth < @whole.depth)
  whole.extent == @whole
    and whole.is_whole()
    and (@kept.width == @whole.width or 2 * @kept.width == @whole.width)
    and (@kept.depth == @whole.depth or 2 * @kept.depth == @whole.depth)
    and (folded.extent.width, folded.has_mirror_on_right)
      == (if @is_turned { along } else { across })
    and (folded.extent.depth, folded.has_mirror_behind) == (if @is_turned { across } else { along })
    and folded.extent.height == @whole.height
    and folded.inside.top() == whole.inside.top()
    and folded.cell_size == whole.cell_size
}

// Whether `folded` also has a cell that's just like each of the whole box's.
pub spec fn Fold.maps(self, whole: Contents, folded: Contents) -> Bool {
  @frames(whole, folded) and every z in 0..@whole.height {
    every y in 0..@whole.depth {
      every x in 0..@whole.width {
        folded.cell_at(@x(x, y), @y(x, y), z) == whole.cell_at(x, y, z)
          and folded.inside.covers(@x(x, y), @y(x, y)) == whole.inside.covers(x, y)
      }
    }
  }
}

// Whether `folded` starts as the whole box does, and has been through the same steps.
pub spec fn Fold.follows(self, whole: World, folded: World) -> Bool {
  @maps(whole.contents, folded.contents)
    and @starts_alike(whole.contents, whole.carried, folded.contents, folded.carried)
    and folded.steps == whole.steps
}

pub spec fn Fold.starts_alike(
  self,
  whole: Contents,
  carried: Carried,
  folded: Contents,
  kept: Carried,
) -> Bool {
  opaque

  every point: Point {
    (x, y, z) = (point.x, point.y, point.z)
    not whole.has(x, y, z)
      or first_heat(folded, kept, @x(x, y), @y(x, y), z) == first_heat(whole, carried, x, y, z)
  }
}

// Whether `kept` has the heat of each cell at the front left, turned if the box is.
pub spec fn Fold.keeps(self, heats: Heats, kept: Heats) -> Bool {
  kept.extent.height == @kept.height
    and (kept.extent.width, kept.extent.depth)
      == (if @is_turned { (@kept.depth, @kept.width) } else { (@kept.width, @kept.depth) })
    and every point: Point {
      (x, y) = if @is_turned { (point.y, point.x) } else { (point.x, point.y) }
      not kept.extent.block().has(point)
        or kept.held(point.x, point.y, point.z) == heats.held(x, y, point.z)
    }
}

// A box that's halved where its cells and its heats both mirror starts just as the whole one does.
pub proof fn folding_starts_alike(
  fold: Fold,
  whole: World,
  heats: Heats?,
  contents: Contents,
  kept: Heats?,
) {
  spec folded = world_of(contents, kept)

  require fold.suits(whole.contents), fold.maps(whole.contents, contents), starts_with(whole, heats)
  require match (heats, kept) {
    (some(all), some(part)) => fold.suits_heats(all) and fold.keeps(all, part)
    (none, none) => true
    else => false
  }

  claim fold.follows(whole, folded) and starts_with(folded, kept)

  if (heats, kept) is (some(all), some(part)) {
    prove every point: Point {
      (x, y, z) = (point.x, point.y, point.z)
      if whole.contents.has(x, y, z) {
        first_heat(contents, folded.carried, fold.x(x, y), fold.y(x, y), z)
          == first_heat(whole.contents, whole.carried, x, y, z)
      }
    } by {
      cell_starts_alike(fold, whole, all, contents, part, point)
    }

    prove every point: Point {
      if contents.has(point.x, point.y, point.z) {
        part.held(point.x, point.y, point.z) == folded.heat(point.x, point.y, point.z)
      }
    } by {
      source = if fold.is_turned { Point { ..point, x: point.y, y: point.x } } else { point }
      cell_starts_alike(fold, whole, all, contents, part, source)
    }
  }
}

proof fn cell_starts_alike(
  fold: Fold,
  whole: World,
  heats: Heats,
  contents: Contents,
  kept: Heats,
  point: Point,
) {
  spec (x, y, z) = (point.x, point.y, point.z)
  spec (a, b) = (fold.x(x, y), fold.y(x, y))
  spec first = first_heat(whole.contents, whole.carried, x, y, z)

  require fold.maps(whole.contents, contents),
    starts_with(whole, heats),
    whole.contents.has(x, y, z)
  require fold.kept.height == fold.whole.height, fold.suits_heats(heats), fold.keeps(heats, kept)

  claim kept.held(a, b, z) == first
  claim first_heat(contents, world_of(contents, kept).carried, a, b, z) == first

  prove heats.held(x, y, z) == first
}

// Whether a cell of the whole box, if there's one there, is like the one that stands for it.
pub spec fn Fold.agrees(self, whole: World, folded: World, x: Int, y: Int, z: Int) -> Bool {
  (a, b) = (@x(x, y), @y(x, y))
  not whole.contents.has(x, y, z)
    or (folded.contents.has(a, b, z)
      and folded.contents.cell_at(a, b, z) == whole.contents.cell_at(x, y, z)
      and folded.heat(a, b, z) == whole.heat(x, y, z)
      and folded.temperature(a, b, z) == whole.temperature(x, y, z))
}

// After any steps, each cell has exactly the heat of the one that stands for it.
pub proof fn folding_is_exact(fold: Fold, whole: World, folded: World, x: Int, y: Int, z: Int) {
  require fold.follows(whole, folded)
  decreases whole.steps.size
  claim fold.agrees(whole, folded, x, y, z)

  if not whole.contents.has(x, y, z) { return }
  (a, b) = (fold.x(x, y), fold.y(x, y))
  if whole.steps.last() is some(weather) {
    (was, was_folded) = (whole.earlier(), folded.earlier())
    folding_is_exact(fold, was, was_folded, x, y, z)
    folding_is_exact(fold, was, was_folded, x - 1, y, z)
    folding_is_exact(fold, was, was_folded, x + 1, y, z)
    folding_is_exact(fold, was, was_folded, x, y - 1, z)
    folding_is_exact(fold, was, was_folded, x, y + 1, z)
    folding_is_exact(fold, was, was_folded, x, y, z - 1)
    folding_is_exact(fold, was, was_folded, x, y, z + 1)
    flows_across_agree(fold, was, was_folded, x - 1, y, z)
    flows_across_agree(fold, was, was_folded, x, y, z)
    flows_along_agree(fold, was, was_folded, x, y - 1, z)
    flows_along_agree(fold, was, was_folded, x, y, z)
    inflows_agree(fold, was, was_folded, weather, x, y, z)
    prove was_folded.upward(a, b, z - 1) == was.upward(x, y, z - 1)
    prove was_folded.upward(a, b, z) == was.upward(x, y, z)
    prove was_folded.gain(weather, a, b, z) == was.gain(weather, x, y, z)
  }
}

// So it has been through the same temperatures too.
pub proof fn folding_keeps_extremes(
  fold: Fold,
  whole: World,
  folded: World,
  x: Int,
  y: Int,
  z: Int,
) {
  spec (a, b) = (fold.x(x, y), fold.y(x, y))

  require fold.follows(whole, folded)
  require whole.contents.has(x, y, z)
  decreases whole.steps.size

  claim fold.agrees(whole, folded, x, y, z)
  claim folded.lowest(a, b, z) == whole.lowest(x, y, z)
  claim folded.highest(a, b, z) == whole.highest(x, y, z)

  folding_is_exact(fold, whole, folded, x, y, z)
  if whole.steps.size > 0 {
    folding_keeps_extremes(fold, whole.earlier(), folded.earlier(), x, y, z)
  }
}

// In the half that's left out, heat flows the opposite way. None crosses the mirror.
proof fn flows_across_agree(fold: Fold, whole: World, folded: World, x: Int, y: Int, z: Int) {
  spec face = if x < fold.kept.width { x } else { fold.whole.width - 2 - x }
  spec b = halved(y, fold.kept.depth, fold.whole.depth)
  spec flow = if fold.is_turned {
    folded.backward(b, face, z)
  } else {
    folded.rightward(face, b, z)
  }

  require fold.frames(whole.contents, folded.contents), -1 <= x < fold.whole.width
  require whole.contents.has(0, y, z)
  require fold.agrees(whole, folded, x, y, z), fold.agrees(whole, folded, x + 1, y, z)

  claim whole.rightward(x, y, z) == if x < fold.kept.width { flow } else { -flow } by {
    sides_are_alike(substance(whole.contents, x, y, z), substance(whole.contents, x + 1, y, z))
    unfold folded.backward(b, face, z)
    unfold folded.rightward(face, b, z)
    cases fold.is_turned, x < fold.kept.width, x + 1 < fold.kept.width
  }
}

proof fn flows_along_agree(fold: Fold, whole: World, folded: World, x: Int, y: Int, z: Int) {
  spec face = if y < fold.kept.depth { y } else { fold.whole.depth - 2 - y }
  spec a = halved(x, fold.kept.width, fold.whole.width)
  spec flow = if fold.is_turned {
    folded.rightward(face, a, z)
  } else {
    folded.backward(a, face, z)
  }

  require fold.frames(whole.contents, folded.contents), -1 <= y < fold.whole.depth
  require whole.contents.has(x, 0, z)
  require fold.agrees(whole, folded, x, y, z), fold.agrees(whole, folded, x, y + 1, z)

  claim whole.backward(x, y, z) == if y < fold.kept.depth { flow } else { -flow } by {
    sides_are_alike(substance(whole.contents, x, y, z), substance(whole.contents, x, y + 1, z))
  }
}

proof fn inflows_agree(
  fold: Fold,
  whole: World,
  folded: World,
  weather: Minute,
  x: Int,
  y: Int,
  z: Int,
) {
  spec (a, b) = (fold.x(x, y), fold.y(x, y))

  require fold.maps(whole.contents, folded.contents), whole.contents.has(x, y, z)
  require fold.agrees(whole, folded, x, y, z)

  claim folded.inflow(weather, a, b, z) == whole.inflow(weather, x, y, z)

  prove every above in 0..whole.contents.inside.top() {
    substance(folded.contents, a, b, above) == substance(whole.contents, x, y, above)
  }

  prove is_under_lid(folded.contents, a, b, z) == is_under_lid(whole.contents, x, y, z)
  prove open_faces(folded.contents, weather.is_open, a, b, z)
    == open_faces(whole.contents, weather.is_open, x, y, z)
}
