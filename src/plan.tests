import ./geometry { Point }

// Twelve lines, so that a line that's added to it is line 13.
const sample = """
  box 100x60x80 wall 20 polystyrene at 21.5 cell 10  # inside measurements
  ice pack 60x40x20 40 g at -18
  spacer pad 60x40x10 cardboard at 20
  carton measles 40x30x20 12 g at 5 freezes -0.5 warm 8

  air 06:00 14
  air 07:00 20
  open 06:10 for 2 min every 20 min until 06:50
  layout ice   at the side
    put pad at 20,0,0
    put pack at 0,0,0 as 20x60x40
    put measles at 30,10,10
  """

test "a plan with every kind of line" {
  plan = read(each(sample, "\u{feff}" + sample.replace("\n", "\r\n")))
  expect plan.box == CoolBox {
    inside: Extent { width: 10, depth: 6, height: 8 },
    wall: 2,
    cell_size: 10,
    material: :polystyrene,
    temperature: 2150,
  }

  expect (plan.day.start, plan.day.end()) == (360, 420)
  for at, minute in plan.day.minutes { expect minute.is_open == [10, 11, 30, 31, 50, 51].has(at) }

  expect plan.layouts.map(layout => layout.name) == ["ice at the side"]
  pieces = plan.layouts[0].pieces
  expect pieces.map(piece => Int(piece.item.temperature)) == [2000, -1800, 500]
  expect pieces[1].block.size == Extent { width: 2, depth: 6, height: 4 }
  expect pieces[2].block.corner == Point { x: 3, y: 1, z: 1 }
  expect pieces[2].item.kind == :carton(Limits { freezes: -50, warm: 800 })
}

test "each item is made of what its line says" {
  material = each(heat.Material.all)
  pieces = read(sample.replace("cardboard", material.name)).layouts[0].pieces
  expect pieces[0].item.substance == material.substance()
  expect pieces[1].item.substance == heat.ice_pack(40, 60 * 40 * 20)
  expect pieces[2].item.substance == heat.carton(12, 40 * 30 * 20)
}

fn complaint(text: Str) -> Text {
  _ = read(text) catch Mistake(mistake) { return "{mistake.line else 0}: {mistake.message}" }
  "accepted"
}

fn after_sample(lines: Str) -> Text { complaint("{sample}\n{lines}") }

test after_sample {
  "layout"                                        => "13: expected a line such as: layout NAME"
  "open 07:00 for 90 min"                         => "accepted"
  "ice pack 10x10x10 1 g at 0"                    => "13: something else is already called pack"
  "ice big 10x10x10 2 g at 0"                     => "13: the water has to fit in the pack, and fill at least a quarter of it"
  "ice big 10x10x10 at 0"                         => "13: expected a line such as: ice NAME 190x120x30 600 g at -18"
  "carton a 10x10x10 3 g at 5 freezes 0 warm 8"   => "13: a carton has to weigh from 50 to 2,500 g for each liter of its size"
  "carton a 10x10x10 1 g at 9 freezes 0 warm 8"   => "13: a is already frozen or too warm when it's packed"
  "carton a 10x10x10 1 g at 5 freezes 8 warm 0"   => "13: a is already frozen or too warm when it's packed"
  "carton a 10x10x10 1 g at -1 freezes 0 warm 8"  => "13: a is already frozen or too warm when it's packed"
  "carton a 10x10x10 1 g at 0 freezes 0 warm 0"   => "accepted"
  "box 10x10x10 wall 10 cardboard at 0 cell 10"   => "13: the plan already has a box"
  "air 07:00 21"                                  => "13: air lines have to be in order of time; write 06:00 the next day as 30:00"
  "open 05:59 for 2 min"                          => "13: the lid opens at 05:59, which the air lines don't cover"
  "open 06:30 for 2 min every 40 min until 08:00" => "13: the lid opens at 07:10, which the air lines don't cover"
  "open 06:30 for 2 min every 5 min until 06:00"  => "13: the openings end before they begin"
  "layout ice at the side"                        => "13: another layout is already called ice at the side"
  "layout \u{1b}[2J"                              => "13: the line has a control character in it"
  "lid 06:30"                                     => "13: a line can't begin with \"lid\", only with one of: box, ice, spacer, carton, air, open, layout, put"
  "put polio at 0,0,0"                            => "13: no ice, spacer or carton above is called polio"
  "put pad at 0,0,40 as 60x40x20"                 => "13: the size after \"as\" has to be pad's own three lengths, in any order"
  "put pad at 50,0,30"                            => "13: pad doesn't fit in the box there"
  "put pad at 20,0,20"                            => "13: pad overlaps measles"
  "put pad at 20,0,50"                            => "13: nothing is under pad to hold it up"
  "layout b\nput pack at 0,0,0"                   => "13: this layout has no cartons"
  "layout b\nput measles at 0,0,0\nput measles at 0,0,20" => "13: this layout doesn't have the same cartons as the first"
}

test "a plan that lacks a part says which" {
  box = "box 10x10x10 wall 10 cardboard at 0 cell 10\n"
  expect complaint("") == "0: the plan has no box line"
  expect complaint("layout a") == "1: the box line has to come before this one"
  expect complaint(box + "put a at 0,0,0") == "2: a layout line has to come before this one"
  expect complaint(box + "air 06:00 5") == "0: the plan needs air lines for the start and the end"
  expect complaint(box + "air 06:00 5\nair 06:01 5") == "0: the plan has no layouts"
  expect complaint("box 2000x2000x2000 wall 2000 cardboard at 0 cell 1")
    == "1: the box would have more than 16,000,000 cells; use larger ones"
}

test "the walls count toward the most cells" {
  expect complaint("box 248x248x254 wall 1 cardboard at 0 cell 1")
    == "0: the plan needs air lines for the start and the end"
  expect complaint("box 248x248x255 wall 1 cardboard at 0 cell 1")
    == "1: the box would have more than 16,000,000 cells; use larger ones"
}

test "a damaged plan is read or refused, without a panic" (position: u16, byte: u8?) {
  var bytes = copy sample.bytes
  at = Int(position) % bytes.size
  if byte is some(new_byte) { bytes[at] = new_byte } else { bytes.truncate(at) }
  expect not complaint(bytes.utf8_lossy()).is_empty()
}
