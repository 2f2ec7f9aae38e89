// Reads a plan's `take` and `swap` lines, and checks that each stop can really be made.
part of plan

import ./packing { Stop }

// A stop as its line gives it. A `take` is for every layout, and only has a fresh item with `fill`.
data DraftStop { line: Size, time: Time, name: Text, fresh: Item?, layout: Size? = none }
  where fresh?.kind is not :air

fn Draft.add_take(edit self, words: [Str], line: Size) {
  filling: Str? = match words {
    [_, _] => none
    [_, _, "fill", spacer] => spacer
    else => fail Keyword.take.misused()
  }

  time = fields.time(words[0])
  carton = @item_called(words[1], "carton", kind => kind is :carton(_))
  var fresh: Item? = none
  if filling is some(name) {
    fresh = in_place_of(carton, @item_called(name, "spacer", kind => kind is :spacer))
  }

  @stops.push(DraftStop { line, time, name: carton.name, fresh })
}

fn Draft.add_swap(edit self, words: [Str], line: Size) {
  [clock, name, "for", fresh_name] = words else fail Keyword.swap.misused()
  if @layouts.is_empty() { fail problem("a layout line has to come before this one") }
  time = fields.time(clock)
  pack = @item_called(name, "ice pack", kind => kind is :ice)
  fresh = in_place_of(pack, @item_called(fresh_name, "ice pack", kind => kind is :ice))
  @stops.push(DraftStop { line, time, name, fresh, layout: @layouts.size - 1 })
}

fn Draft.item_called(self, name: Str, what: Str, is_wanted: fn(Kind) -> Bool) -> Item {
  if @items.get(name) is some(item) and is_wanted(item.kind) { return item }
  fail problem("no {what} above is called {name}")
}

fn in_place_of(item: Item, take fresh: Item) -> Item {
  if fresh.size.is_turned(item.size) { return fresh }
  fail problem("{fresh.name} has to have {item.name}'s three lengths, in any order")
}

// Gives each layout its stops, now that the day and all of the layouts are known.
fn Draft.share_stops(edit self, day: Day) {
  claim if succeeds {
    every draft in @layouts {
      every stop in draft.layout.stops { is_made_on(stop, day) }
    }
  }

  stops = @stops.map(given => given.on(day))
  for at, edit draft in @layouts {
    var its = List<Stop>()
    for index, given in @stops {
      if (given.layout else at) != at { continue }
      its.push(stops[index])
      draft.stop_lines.push(given.line)
    }

    draft.layout.stops = its
  }
}

fn DraftStop.on(self, day: Day) -> Stop {
  claim if succeeds {
    result.minute == @time - day.start and is_made_on(result, day)
  }

  if not (day.start < @time < day.end()) {
    (start, end) = (time_text(day.start), time_text(day.end()))
    fail Mistake { line: @line, message: "a stop has to be after {start} and before {end}" }
  }

  minute = @time - day.start
  if not day.minutes[minute].is_open {
    message = "the lid is shut at {time_text(@time)}; a stop needs an open line that covers it"
    fail Mistake { line: @line, message }
  }

  Stop { minute, name: @name, fresh: @fresh else gap(day.minutes[minute].air) }
}

// Whether it's strictly inside the trip with the lid open, and any air that it lets in is the
// day's.
spec fn is_made_on(stop: Stop, day: Day) -> Bool {
  stop.minute > 0
    and day.minutes.get(stop.minute) is some(weather)
    and weather.is_open
    and (stop.fresh.kind is not :air or stop.fresh.temperature == weather.air)
}

// The air in a carton's place. It has no size of its own, and no line can name it.
fn gap(temperature: heat.Temperature) -> Item {
  size = Extent { width: 0, depth: 0, height: 0 }
  Item { name: "", kind: :air, size, substance: heat.air, temperature }
}

// Whether it removes something, and its minute leaves a carton in the box and nothing on air.
spec fn can_be_made(layout: Layout, stop: Stop) -> Bool {
  opaque

  after = layout.during(stop.minute)
  (any piece in layout.during(stop.minute - 1).pieces { stop.removes(piece) })
    and after.is_supported()
    and any piece in after.pieces { piece.item.kind is :carton(_) }
}

// `lines` has the line of each of the layout's stops.
fn check_stops(layout: Layout, lines: [Size], start: Time) {
  claim if succeeds {
    every stop in layout.stops { can_be_made(layout, stop) }
  }

  last = layout.stops.map(stop => stop.minute).max() else return
  var now = copy layout
  for minute in 1..last + 1 {
    invariant now == layout.during(minute - 1)
    invariant every stop in layout.stops { stop.minute >= minute or can_be_made(layout, stop) }

    stops = layout.stops_in(minute)
    if stops.is_empty() { continue }
    now = checked_after(now, stops, lines_in(layout, lines, minute), time_text(start + minute))
    prove now == layout.during(minute)
  }
}

fn lines_in(layout: Layout, lines: [Size], minute: Size) -> List<Size> {
  var found = List<Size>()
  for at, stop in layout.stops {
    if stop.minute == minute { found.push(lines[at]) }
  }

  found
}

// Makes the stops of one minute. If several share the blame for a mistake, it names the last.
fn checked_after(layout: Layout, stops: [Stop], lines: [Size], time: Str) -> Layout {
  claim if succeeds {
    result == layout.changed(stops)
      and result.is_supported()
      and (any piece in result.pieces { piece.item.kind is :carton(_) })
      and every stop in stops {
        any piece in layout.pieces { stop.removes(piece) }
      }
  }

  for at, stop in stops {
    if not layout.pieces.any(piece => stop.removes(piece)) {
      fail Mistake { line: lines[at], message: "\"{layout.name}\" has no {stop.name} at {time}" }
    }

    if stops[..at].any(earlier => earlier.name == stop.name) {
      fail Mistake { line: lines[at], message: "an earlier line removes {stop.name} at {time}" }
    }
  }

  after = layout.after(stops)
  if after.cartons().is_empty() {
    at = stops.find_last_where(stop => stop.fresh.kind is not :ice) else panic("one is a take")
    fail Mistake { line: lines[at], message: "this leaves no carton in the box" }
  }

  if after.find_floating() is some(floating) {
    Piece { item, block } = after.pieces[floating]
    at = stops.find_last_where(stop => {
      layout.pieces.any(piece => stop.removes(piece) and block.rests_on(piece.block))
    }) else panic("it was resting on something")

    message =
      "this leaves nothing under {item.name} in \"{layout.name}\"; use fill to put a spacer there"
    fail Mistake { line: lines[at], message }
  }

  after
}
