// Reads a plan, which describes a box, what goes in it, the day, and the layouts to compare.
part stops

import ./contents { Limits, max_cells }
import ./day { Day, Opening, Reading, Time, time_text }
import ./fields { Problem, problem }
import ./geometry { Block, Extent }
import ./heat
import ./packing { CoolBox, Item, Kind, Layout, Medicine, Misfit, Piece }

pub type Plan {
  pub readonly box: CoolBox,
  pub readonly names: List<Text>,  // of its items, in the order of their lines
  pub day: Day,
  pub readonly layouts: List<Layout>,
}
  // Every layout is for this box, and each of its pieces rests on something.
  claim every layout in @layouts { layout.room == @box.inside and layout.is_supported() }

  // Air needs no support, but only a stop puts it in a piece's place.
  claim every layout in @layouts {
    every piece in layout.pieces { piece.item.kind is not :air }
  }

  // Every layout has a carton, and has as many of each name as any other layout.
  claim every layout in @layouts {
    any piece in layout.pieces { piece.item.kind is :carton(_) }
  }
  claim every layout in @layouts {
    every name: Text { layout.carried(name) == @layouts[0].carried(name) }
  }

  // A name means the same thing in every layout, and a piece has its item's size.
  claim every one in @layouts {
    every other in @layouts { agree_on_items(one, other) }
  }
  claim every layout in @layouts {
    every piece in layout.pieces { piece.block.size.is_turned(piece.item.size) }
  }

  // Every stop removes something, and leaves a carton in the box and each piece resting on
  // something.
  claim every layout in @layouts {
    every stop in layout.stops { can_be_made(layout, stop) }
  }

  // Every carton is packed within its limits, though what it touches may freeze a face at once.
  claim every layout in @layouts {
    every piece in layout.pieces { starts_unharmed(piece.item) }
  }

spec fn starts_unharmed(item: Item) -> Bool {
  :carton(limits) = item.kind else return true
  limits.freezes <= item.temperature <= limits.warm
}

spec fn agree_on_items(one: Layout, other: Layout) -> Bool {
  every a in one.pieces {
    every b in other.pieces { a.item.name != b.item.name or a.item == b.item }
  }
}

// It's none unless the layouts carry a carton of that name, and they all carry the same ones.
pub fn Plan.medicine(self, name: Str) -> Medicine? {
  claim every layout in @layouts { (result is none) == (layout.carried(name) == 0) }

  // It stands for every carton of that name, in every layout, and for no other.
  claim if result is some(medicine) {
    medicine.name == name and every layout in @layouts {
      every piece in layout.pieces { piece.item.holds(medicine) == (piece.item.name == name) }
    }
  }

  medicines = @layouts[0].medicines()
  prove every piece in @layouts[0].pieces {
    if piece.item.kind is :carton(_) { medicines.any(medicine => piece.item.holds(medicine)) }
  } by {
    :carton(limits) = piece.item.kind else never
    prove medicines.count_of(Medicine { name: piece.item.name, limits }) == 1
  }

  medicines.first_where(medicine => medicine.name == name)
}

// `line` is none if the mistake is that something is missing.
pub data Mistake { line: Size?, message: Text }

table Keyword | form: Str {
  box         | "box 300x200x200 wall 40 polyurethane at 20 cell 10"
  ice         | "ice NAME 190x120x30 600 g at -18"
  spacer      | "spacer NAME 190x120x10 polystyrene at 20"
  carton      | "carton NAME 100x60x50 150 g at 5 freezes 0 warm 8"
  air         | "air 06:00 14.5"
  open        | "open 09:00 for 2 min [every 30 min until 14:00]"
  layout      | "layout NAME"
  put         | "put NAME at 0,0,0 [as 30x190x120]"
  take        | "take 11:00 CARTON [fill SPACER]"
  swap        | "swap 25:00 ICE for ICE"
}

fn Keyword.misused(self) -> Problem { problem("expected a line such as: {@form}") }

// The line numbers are for mistakes that only show once everything has been read.
type DraftLayout {
  layout: Layout,
  line: Size,
  piece_lines: List<Size> = [],
  stop_lines: List<Size> = [],
}

type Draft {
  box: CoolBox? = none,
  items: Map<Text, Item> = Map(),
  readings: List<Reading> = [],
  openings: List<(Opening, Size)> = [],
  layouts: List<DraftLayout> = [],
  stops: List<DraftStop> = [],
}
  claim every name, item in @items { item.name == name and starts_unharmed(item) }
  claim every _, item in @items { item.kind is not :air }
  claim every draft in @layouts { @box is some(box) and draft.layout.room == box.inside }
  claim every draft in @layouts {
    every piece in draft.layout.pieces {
      @items.get(piece.item.name) == piece.item and piece.block.size.is_turned(piece.item.size)
    }
  }

pub fn read(text: Str) -> Plan {
  // Every stop is strictly inside the trip, while the lid is open.
  claim if succeeds {
    every layout in result.layouts {
      every stop in layout.stops { is_made_on(stop, result.day) }
    }
  }

  var draft = Draft {}
  for index, line in text.trim_prefix("\u{feff}").lines() {
    (content, _) = line.cut('#')
    draft.add(content.words().list(), index + 1) catch Problem(found) {
      fail Mistake { line: index + 1, message: found.message }
    }
  }

  box = draft.box else fail missing("the plan has no box line")
  day = draft.day()
  draft.share_stops(day)
  Plan { box, names: draft.items.keys(), layouts: draft.checked_layouts(day.start), day }
}

fn missing(message: Str) -> Mistake { Mistake { line: none, message } }

fn Draft.add(edit self, words: [Str], line: Size) {
  first = words.first() else return
  if words.any(word => word.char_list().any(char => char.is_unsafe_to_print())) {
    fail problem("the line has a control character in it")
  }

  keyword = Keyword.from_name(first) else {
    known = Keyword.all.map(known => known.name).join(", ")
    fail problem("a line can't begin with \"{first}\", only with one of: {known}")
  }

  rest = words[1..]
  match keyword {
    :box => @add_box(rest)
    :ice => @add_item(read_ice(rest, @known_box()))
    :spacer => @add_item(read_spacer(rest, @known_box()))
    :carton => @add_item(read_carton(rest, @known_box()))
    :air => @add_reading(rest)
    :open => for opening in read_openings(rest) { @openings.push((opening, line)) }
    :layout => @add_layout(rest.join(" "), line)
    :put => @add_piece(rest, line)
    :take => @add_take(rest, line)
    :swap => @add_swap(rest, line)
  }
}

fn Draft.known_box(self) -> CoolBox {
  @box else fail problem("the box line has to come before this one")
}

fn Draft.add_box(edit self, words: [Str]) {
  [inside, "wall", wall, material, "at", temperature, "cell", cell] =
    words else fail Keyword.box.misused()
  if @box is not none { fail problem("the plan already has a box") }

  cell_size = fields.cell_size(cell)
  box = CoolBox {
    inside: fields.extent(inside, cell_size),
    wall: fields.thickness(wall, cell_size),
    cell_size,
    material: fields.material(material),
    temperature: fields.temperature(temperature),
  }

  if box.outside().volume() > max_cells {
    fail problem("the box would have more than {max_cells.with_commas()} cells; use larger ones")
  }

  @box = box
}

fn cubic_mm(size: Extent, box: CoolBox) -> Size { size.volume() * box.cell_size.pow(3) }

fn read_ice(words: [Str], box: CoolBox) -> Item {
  [name, lengths, grams, "g", "at", temperature] = words else fail Keyword.ice.misused()
  size = fields.extent(lengths, box.cell_size)
  substance = heat.ice_pack(fields.grams(grams), cubic_mm(size, box))
    else fail problem("the water has to fit in the pack, and fill at least a quarter of it")
  Item { name, kind: :ice, size, substance, temperature: fields.temperature(temperature) }
}

fn read_spacer(words: [Str], box: CoolBox) -> Item {
  [name, lengths, material, "at", temperature] = words else fail Keyword.spacer.misused()
  Item {
    name,
    kind: :spacer,
    size: fields.extent(lengths, box.cell_size),
    substance: fields.material(material).substance(),
    temperature: fields.temperature(temperature),
  }
}

fn read_carton(words: [Str], box: CoolBox) -> Item {
  [name, lengths, grams, "g", "at", start, "freezes", freezes, "warm", warm] =
    words else fail Keyword.carton.misused()
  size = fields.extent(lengths, box.cell_size)
  substance = heat.carton(fields.grams(grams), cubic_mm(size, box))
    else fail problem("a carton has to weigh from 50 to 2,500 g for each liter of its size")
  temperature = fields.temperature(start)
  limits = Limits { freezes: fields.temperature(freezes), warm: fields.temperature(warm) }
  if not (limits.freezes <= temperature <= limits.warm) {
    fail problem("{name} is already frozen or too warm when it's packed")
  }

  Item { name, kind: :carton(limits), size, substance, temperature }
}

fn Draft.add_item(edit self, item: Item) {
  proved require starts_unharmed(item), item.kind is not :air

  if @items.has(item.name) { fail problem("something else is already called {item.name}") }
  @items[item.name] = item
}

fn Draft.add_reading(edit self, words: [Str]) {
  [time, temperature] = words else fail Keyword.air.misused()
  reading = Reading { time: fields.time(time), temperature: fields.temperature(temperature) }
  if @readings.last() is some(last) and reading.time <= last.time {
    fail problem("air lines have to be in order of time; write 06:00 the next day as 30:00")
  }

  @readings.push(reading)
}

fn read_openings(words: [Str]) -> List<Opening> {
  [start, "for", length, "min", ..] = words else fail Keyword.open.misused()
  first = fields.time(start)
  minutes = fields.minutes(length)
  (interval, last) = match words[4..] {
    [] => (Time(1), first)
    ["every", gap, "min", "until", end] => (fields.minutes(gap), fields.time(end))
    else => fail Keyword.open.misused()
  }

  if last < first { fail problem("the openings end before they begin") }
  List.filled_by((last - first) / interval + 1, count => {
    from = first + count * interval
    Opening { from, until: from + minutes }
  })
}

fn Draft.add_layout(edit self, name: Str, line: Size) {
  if name.is_empty() { fail Keyword.layout.misused() }
  if @layouts.any(draft => draft.layout.name == name) {
    fail problem("another layout is already called {name}")
  }

  @layouts.push(DraftLayout { layout: Layout(name, @known_box().inside), line })
}

fn Draft.add_piece(edit self, words: [Str], line: Size) {
  [name, "at", place, ..] = words else fail Keyword.put.misused()
  if @layouts.is_empty() { fail problem("a layout line has to come before this one") }
  item = @items.get(name) else fail problem("no ice, spacer or carton above is called {name}")
  cell_size = @known_box().cell_size
  size = match words[3..] {
    [] => item.size
    ["as", lengths] => fields.extent(lengths, cell_size)
    else => fail Keyword.put.misused()
  }

  if not size.is_turned(item.size) {
    fail problem("the size after \"as\" has to be {name}'s own three lengths, in any order")
  }

  piece = Piece { item, block: Block { corner: fields.point(place, cell_size), size } }
  edit draft = @layouts[@layouts.size - 1]
  draft.layout.add(piece) catch misfit {
    fail match misfit {
      :sticks_out => problem("{name} doesn't fit in the box there")
      :overlaps(other) => problem("{name} overlaps {other}")
    }
  }

  draft.piece_lines.push(line)
}

fn Draft.day(self) -> Day {
  if @readings.size < 2 {
    fail missing("the plan needs air lines for the start and the end")
  }

  // allow(slow-guard): add_reading keeps them in order, and this is only called once
  trip = Day(@readings, @openings.map(((opening, _)) => opening))
  for (opening, line) in @openings {
    if not (trip.start <= opening.from <= trip.end()) {
      fail Mistake {
        line,
        message: "the lid opens at {time_text(opening.from)}, which the air lines don't cover",
      }
    }
  }

  trip
}

fn Draft.checked_layouts(self, start: Time) -> List<Layout> {
  claim if succeeds { result == @layouts.map(draft => draft.layout) }
  claim if succeeds {
    every layout in result {
      layout.is_supported()
        and not layout.cartons().is_empty()
        and layout.cartons() == result[0].cartons()
        and every stop in layout.stops { can_be_made(layout, stop) }
    }
  }

  first = @layouts.first() else fail missing("the plan has no layouts")
  for DraftLayout { layout, line, piece_lines, .. } in @layouts {
    if layout.find_floating() is some(at) {
      message = "nothing is under {layout.pieces[at].item.name} to hold it up"
      fail Mistake { line: piece_lines[at], message }
    }

    // Otherwise a layout could win by leaving a medicine behind.
    if layout.cartons().is_empty() { fail Mistake { line, message: "this layout has no cartons" } }
    if layout.cartons() != first.layout.cartons() {
      fail Mistake { line, message: "this layout doesn't have the same cartons as the first" }
    }
  }

  for draft in @layouts { check_stops(draft.layout, draft.stop_lines, start) }
  @layouts.map(draft => draft.layout)
}
