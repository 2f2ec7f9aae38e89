import sim
import ./blocks { any_block_by }
import ./geometry { Extent }
import ./packing { Piece }
import ./plan { Plan }

fn packed(cell: Int) -> Plan {
  plan.read("""
    box 50x30x40 wall 10 polystyrene at 5 cell {cell}
    ice pack 10x30x40 10 g at 0
    spacer pad 40x30x10 cardboard at 5
    carton measles 20x20x20 5 g at 5 freezes 0 warm 8
    carton polio 10x10x20 1 g at 5 freezes 0 warm 8
    air 00:00 20
    air 00:01 20
    layout only
    put pack at 0,0,0
    put pad at 10,0,0
    put measles at 20,0,10
    put polio at 40,0,10
    """)
}

test "both views pass through the mark, the right way up" {
  described = packed(10)
  Plan { box, layouts, .. } = described
  mark = Point { x: 3, y: 0, z: 2 }
  expect from_above(box, layouts[0], mark).lines() == [
    "  +----------+",
    "  |##........|",
    "  |##..MMMM..|",
    "  |##..MM()mm|",
    "  +----------+",
  ]
  expect from_front(box, layouts[0], mark).lines() == [
    "  +----------+",
    "  |##........|",
    "  |##..MM()mm|",
    "  |##..MMMMmm|",
    "  |##////////|",
    "  +----------+",
  ]
}

test "a drawing of small cells still fits a terminal, and still shows the mark" {
  described = packed(1)
  Plan { box, layouts, .. } = described
  mark = Point { x: each(20, 39), y: each(0, 19), z: each(10, 29) }
  for view in [from_above(box, layouts[0], mark), from_front(box, layouts[0], mark)] {
    expect view.count("()") == 1 and view.lines().all(line => line.size <= 80)
  }
}

test "a pad that's thinner than a square still shows between a carton and the ice" {
  described = plan.read("""
    box 20x400x70 wall 10 polystyrene at 5 cell 10
    carton insulin 20x20x30 5 g at 5 freezes 0 warm 8
    spacer pad 20x20x10 bubblewrap at 5
    ice hard 20x20x30 10 g at -20
    air 00:00 20
    air 00:01 20
    layout padded
    put insulin at 0,0,0
    put pad at 0,0,30
    put hard at 0,0,40
    """)
  expect from_front(described.box, described.layouts[0], Point { x: 0, y: 0, z: 2 }).lines()
    == ["  +----+", "  |####|", "  |####|", "  |////|", "  |()MM|", "  |MMMM|", "  +----+"]
}

fn any_length(most: Length) -> Length { min(sim.one_of([1, 2, most, most]), most) }

fn squares_of(view: Str) -> List<List<Text>> {
  view.lines().filter_map(line => line.split('|').get(1)).map(row => {
    List.filled_by(row.size / 2, at => copy row[2 * at..2 * at + 2])
  })
}

// What lies next to what, whatever its size: a row or a column that repeats is only listed once.
fn arrangement(take rows: List<List<Text>>) -> List<List<Text>> {
  rows.dedup()
  var columns = columns_of(rows)
  columns.dedup()
  columns
}

// A box of a few blocks, and a cell of one of them.
fn any_scene(is_large: Bool) -> (CoolBox, Layout, Point) {
  most = if is_large { 150 } else { 50 }
  inside = Extent {
    width: 1 + Sim.below(most),
    depth: 1 + Sim.below(most),
    height: 1 + Sim.below(most),
  }

  sample = packed(10)
  var layout = Layout("any", inside)
  for _ in 0..20 {
    piece = sim.one_of(sample.layouts[0].pieces)
    layout.add(Piece {
      ..piece,
      block: any_block_by(inside.block(), any_length),
    }) catch :overlaps(_) {}
  }

  block = sim.one_of(layout.pieces).block
  mark = block.point_at(sim.one_of([0, Sim.below(block.size.volume())]))
  (CoolBox { ..sample.box, inside }, layout, mark)
}

// The squares of each view, and those that it would have with one for each cell.
fn views(box: CoolBox, layout: Layout, mark: Point) -> List<(List<List<Text>>, List<List<Text>>)> {
  level = List.filled_by(box.inside.depth, y => Point { ..mark, y })
  upright = List.filled_by(box.inside.height, z => Point { ..mark, z })
  both = [(from_above(box, layout, mark), level), (from_front(box, layout, mark), upright)]
  both.map(((view, rows)) => {
    cells = rows.reversed().map(row => {
      List.filled_by(box.inside.width, x => square(layout, mark, Point { ..row, x }))
    })

    (squares_of(view), cells)
  })
}

test "at any scale, a drawing is arranged just as the cells of its slice are" (is_large: Bool) {
  (box, layout, mark) = any_scene(is_large)
  for (squares, cells) in views(box, layout, mark) {
    expect arrangement(squares) == arrangement(cells)
  }
}

fn columns_of(rows: [List<Text>]) -> List<List<Text>> {
  List.filled_by(rows[0].size, x => rows.map(row => copy row[x]))
}

// How many times each line repeats.
fn runs(lines: [List<Text>]) -> List<Int> {
  var counts = List<Int>()
  for at, line in lines {
    if at > 0 and line == lines[at - 1] { counts[counts.size - 1] += 1 } else { counts.push(1) }
  }

  counts
}

test "no square stands for more than its legend says" (is_large: Bool) {
  (box, layout, mark) = any_scene(is_large)
  for (squares, cells) in views(box, layout, mark) {
    drawn = runs(squares) + runs(columns_of(squares))
    real = runs(cells) + runs(columns_of(cells))
    expect drawn.size == real.size
    for at, count in drawn { expect count <= real[at] <= count * scale(box) }
  }
}
