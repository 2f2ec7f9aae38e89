import ./geometry { Point }

// Twelve lines, so that a line that's added to it is line 13.
const sample = """
  box 100x60x80 wall 20 polystyrene at 21.5 cell 10  # inside measurements
  ice pack 60x40x20 40 g at -18
  spacer pad 60x40x10 cardboard at 20
  carton measles 40x30x20 12 g at 5 freezes -0.5 warm 8

  air 06:00 14
  air 07:00 20
  open 06:10 for 2 min every 20 min until 06:50
  layout ice   at the side
    put pad at 20,0,0
    put pack at 0,0,0 as 20x60x40
    put measles at 30,10,10
  """

test "a plan with every kind of line" {
  plan = read(each(sample, "\u{feff}" + sample.replace("\n", "\r\n")))
  expect plan.box == CoolBox {
    inside: Extent { width: 10, depth: 6, height: 8 },
    wall: 2,
    cell_size: 10,
    material: :polystyrene,
    temperature: 2150,
  }

  expect (plan.day.start, plan.day.end()) == (360, 420)
  for at, minute in plan.day.minutes { expect minute.is_open == [10, 11, 30, 31, 50, 51].has(at) }

  expect plan.layouts.map(layout => layout.name) == ["ice at the side"]
  pieces = plan.layouts[0].pieces
  expect pieces.map(piece => Int(piece.item.temperature)) == [2000, -1800, 500]
  expect pieces[1].block.size == Extent { width: 2, depth: 6, height: 4 }
  expect pieces[2].block.corner == Point { x: 3, y: 1, z: 1 }
  expect pieces[2].item.kind == :carton(Limits { freezes: -50, warm: 800 })
}

test "a medicine is found by its exact name, and only if it's carried" {
  plan = read(sample + "\ncarton polio 40x30x20 12 g at 5 freezes -20 warm 8")
  expect plan.medicine("measles")
    == Medicine { name: "measles", limits: Limits { freezes: -50, warm: 800 } }
  expect plan.medicine(each("polio", "pack", "pad", "Measles", "meas", "")) is none
}

test "each item is made of what its line says" {
  material = each(heat.Material.all)
  pieces = read(sample.replace("cardboard", material.name)).layouts[0].pieces
  expect pieces[0].item.substance == material.substance()
  expect pieces[1].item.substance == heat.ice_pack(40, 60 * 40 * 20)
  expect pieces[2].item.substance == heat.carton(12, 40 * 30 * 20)
}

fn complaint(text: Str) -> Text {
  _ = read(text) catch Mistake(mistake) { return "{mistake.line else 0}: {mistake.message}" }
  "accepted"
}

fn after_sample(lines: Str) -> Text { complaint("{sample}\n{lines}") }

test after_sample {
  "layout"                                        => "13: expected a line such as: layout NAME"
  "open 07:00 for 90 min"                         => "accepted"
  "ice pack 10x10x10 1 g at 0"                    => "13: something else is already called pack"
  "ice big 10x10x10 2 g at 0"                     => "13: the water has to fit in the pack, and fill at least a quarter of it"
  "ice big 10x10x10 at 0"                         => "13: expected a line such as: ice NAME 190x120x30 600 g at -18"
  "carton a 10x10x10 3 g at 5 freezes 0 warm 8"   => "13: a carton has to weigh from 50 to 2,500 g for each liter of its size"
  "carton a 10x10x10 1 g at 9 freezes 0 warm 8"   => "13: a is already frozen or too warm when it's packed"
  "carton a 10x10x10 1 g at 5 freezes 8 warm 0"   => "13: a is already frozen or too warm when it's packed"
  "carton a 10x10x10 1 g at -1 freezes 0 warm 8"  => "13: a is already frozen or too warm when it's packed"
  "carton a 10x10x10 1 g at 0 freezes 0 warm 0"   => "accepted"
  "box 10x10x10 wall 10 cardboard at 0 cell 10"   => "13: the plan already has a box"
  "air 07:00 21"                                  => "13: air lines have to be in order of time; write 06:00 the next day as 30:00"
  "open 05:59 for 2 min"                          => "13: the lid opens at 05:59, which the air lines don't cover"
  "open 06:30 for 2 min every 40 min until 08:00" => "13: the lid opens at 07:10, which the air lines don't cover"
  "open 06:30 for 2 min every 5 min until 06:00"  => "13: the openings end before they begin"
  "layout ice at the side"                        => "13: another layout is already called ice at the side"
  "layout \u{1b}[2J"                              => "13: the line has a control character in it"
  "lid 06:30"                                     => "13: a line can't begin with \"lid\", only with one of: box, ice, spacer, carton, air, open, layout, put, take, swap"
  "put polio at 0,0,0"                            => "13: no ice, spacer or carton above is called polio"
  "put pad at 0,0,40 as 60x40x20"                 => "13: the size after \"as\" has to be pad's own three lengths, in any order"
  "put pad at 50,0,30"                            => "13: pad doesn't fit in the box there"
  "put pad at 20,0,20"                            => "13: pad overlaps measles"
  "put pad at 20,0,50"                            => "13: nothing is under pad to hold it up"
  "layout b\nput pack at 0,0,0"                   => "13: this layout has no cartons"
  "layout b\nput measles at 0,0,0\nput measles at 0,0,20" => "13: this layout doesn't have the same cartons as the first"
}

// Twenty lines. A pack lies across hexa and insulin, and polio stands by itself.
const round = """
  box 60x20x30 wall 10 polystyrene at 5 cell 10
  ice soft 40x20x10 6 g at 0
  ice hard 10x40x20 6 g at -18
  ice small 20x20x10 3 g at 0
  spacer pad 10x20x20 cardboard at 20
  spacer slab 40x20x10 cardboard at 20
  carton hexa 20x20x10 2 g at 5 freezes 0 warm 8
  carton insulin 20x20x10 2 g at 5 freezes 0 warm 8
  carton polio 20x20x10 2 g at 5 freezes 0 warm 8
  carton spare 20x20x10 2 g at 5 freezes 0 warm 8
  air 06:00 10
  air 07:00 16
  open 06:00 for 30 min
  open 06:59 for 2 min

  layout row
  put hexa at 0,0,0
  put insulin at 20,0,0
  put polio at 40,0,0
  put soft at 0,0,10
  """

const stacked = "layout stack\nput hexa at 0,0,0\nput polio at 0,0,10\nput insulin at 20,0,0"

test "a take is for every layout, wherever it stands, and a swap is for the one above it" {
  text = round.replace("layout row", "take 06:20 polio\nlayout row")
  layouts = read("{text}\nswap 06:05 soft for hard\n{stacked}\ntake 06:10 hexa fill pad").layouts
  stops = layouts.map(layout => layout.stops.map(it => "{it.minute} {it.name} {it.fresh.name}"))
  expect stops == [["20 polio ", "5 soft hard", "10 hexa pad"], ["20 polio ", "10 hexa pad"]]

  gap = layouts[1].stops[0].fresh
  expect gap.kind == :air and gap.substance == heat.air and gap.temperature == 1200
}

fn after_round(lines: Str) -> Text { complaint("{round}\n{lines}") }

test after_round {
  "take 06:01 hexa\nswap 06:59 soft for soft"          => "accepted"
  "take 06:10"                                         => "21: expected a line such as: take 11:00 CARTON [fill SPACER]"
  "take 06:10 hexa with pad"                           => "21: expected a line such as: take 11:00 CARTON [fill SPACER]"
  "swap 06:10 soft"                                    => "21: expected a line such as: swap 25:00 ICE for ICE"
  "take 06:00 hexa"                                    => "21: a stop has to be after 06:00 and before 07:00"
  "swap 07:00 soft for hard"                           => "21: a stop has to be after 06:00 and before 07:00"
  "take 06:30 hexa"                                    => "21: the lid is shut at 06:30; a stop needs an open line that covers it"
  "take 06:30 hexa\nopen 06:30 for 1 min"              => "accepted"
  "take 06:10 soft"                                    => "21: no carton above is called soft"
  "take 06:10 hexa fill small"                         => "21: no spacer above is called small"
  "take 06:10 hexa fill late\nspacer late 20x20x10 cardboard at 5" => "21: no spacer above is called late"
  "swap 06:10 hexa for small"                          => "21: no ice pack above is called hexa"
  "swap 06:10 soft for slab"                           => "21: no ice pack above is called slab"
  "swap 06:10 soft for small"                          => "21: small has to have soft's three lengths, in any order"
  "take 06:10 hexa fill slab"                          => "21: slab has to have hexa's three lengths, in any order"
  "take 06:10 spare"                                   => "21: \"row\" has no spare at 06:10"
  "take 06:20 hexa\ntake 06:10 hexa"                   => "21: \"row\" has no hexa at 06:20"
  "swap 06:20 hard for soft\nswap 06:10 soft for hard" => "accepted"
  "swap 06:10 soft for hard\nswap 06:10 hard for soft" => "22: \"row\" has no hard at 06:10"
  "take 06:10 hexa\ntake 06:10 hexa fill pad"          => "22: an earlier line removes hexa at 06:10"
  "swap 06:10 soft for soft\nswap 06:10 soft for hard" => "22: an earlier line removes soft at 06:10"
  "take 06:20 polio\ntake 06:10 hexa fill pad\ntake 06:10 insulin" => "21: this leaves no carton in the box"
  "take 06:10 hexa\ntake 06:10 insulin fill pad"       => "accepted"
  "take 06:20 hexa\ntake 06:10 insulin"                => "21: this leaves nothing under soft in \"row\"; use fill to put a spacer there"
  "take 06:10 hexa\ntake 06:10 insulin\nswap 06:10 soft for hard" => "22: this leaves nothing under hard in \"row\"; use fill to put a spacer there"
}

test "a carton may go with the one that it rests on, but a spacer can't be left there" {
  expect after_round("{stacked}\ntake 06:10 hexa\ntake 06:10 polio") == "accepted"
  expect after_round("{stacked}\ntake 06:10 hexa\ntake 06:10 polio fill pad")
    == "25: this leaves nothing under pad in \"stack\"; use fill to put a spacer there"
}

test "a swap needs a layout above it" {
  expect complaint(round.replace("layout row", "swap 06:10 soft for hard\nlayout row"))
    == "16: a layout line has to come before this one"
}

test "a plan that lacks a part says which" {
  box = "box 10x10x10 wall 10 cardboard at 0 cell 10\n"
  expect complaint("") == "0: the plan has no box line"
  expect complaint("layout a") == "1: the box line has to come before this one"
  expect complaint(box + "put a at 0,0,0") == "2: a layout line has to come before this one"
  expect complaint(box + "air 06:00 5") == "0: the plan needs air lines for the start and the end"
  expect complaint(box + "air 06:00 5\nair 06:01 5") == "0: the plan has no layouts"
  expect complaint("box 2000x2000x2000 wall 2000 cardboard at 0 cell 1")
    == "1: the box would have more than 16,000,000 cells; use larger ones"
}

test "the walls count toward the most cells" {
  expect complaint("box 248x248x254 wall 1 cardboard at 0 cell 1")
    == "0: the plan needs air lines for the start and the end"
  expect complaint("box 248x248x255 wall 1 cardboard at 0 cell 1")
    == "1: the box would have more than 16,000,000 cells; use larger ones"
}

test "a damaged plan is read or refused, without a panic" (position: u16, byte: u8?) {
  stops = "\nswap 06:20 soft for hard\ntake 06:10 hexa fill pad\ntake 06:20 insulin"
  var bytes = copy each(sample, round + stops).bytes
  at = Int(position) % bytes.size
  if byte is some(new_byte) { bytes[at] = new_byte } else { bytes.truncate(at) }
  expect not complaint(bytes.utf8_lossy()).is_empty()
}
