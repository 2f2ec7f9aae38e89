// The innermost loops, which take one sheet of a band through a step.
import ./heat { Temperature, coldest, warmest }
import ./lanes { Extremes, Face, Narrow, Neighborhood, Wide, lanes, load, store, wide }
import ./lanes { is_temperature, through, wraps_to }
import ./patterns { Pattern, Tables, conductances, item_at }
import ./route { Mark, Offset, Route, Run, are_marks, past }
import ./shape { Shape }

// The temperatures that a vector's heat gives.
pub spec fn read(tables: Tables, pattern: Pattern, heat: Wide, outside: Temperature) -> Narrow {
  matter = tables.matters.get(pattern.matter) else return [0; lanes]
  if pattern.has_ice {
    matter.temperatures(heat, outside)
  } else {
    matter.dry_temperatures(heat, outside)
  }
}

// A vector's heat after a sweep.
pub spec fn swept(tables: Tables, pattern: Pattern, heat: Wide, near: Neighborhood) -> Wide {
  faces = tables.faces.get(pattern.faces) else return heat
  if pattern.is_even { faces.conduct_evenly(heat, near) } else { faces.conduct(heat, near) }
}

// What's around a slot, given the temperatures of its sheet and of those in front and behind.
pub spec fn around(
  shape: Shape,
  slot: Int,
  here: [i16],
  front: Narrow,
  back: Narrow,
) -> Neighborhood {
  require 0 <= slot < shape.slots(), here.size == shape.sheet_size()

  at = shape.at(slot)
  Neighborhood {
    here: load(here, at),
    left: load(here, at - 1),
    right: load(here, at + 1),
    front,
    back,
    below: load(here, at - shape.pitch()),
    above: load(here, at + shape.pitch()),
  }
}

// Passes heat across the faces of a sheet's cells, whose temperatures are `here`, with `pitch` from
// one row to the next. `behind` is the heat of the next sheet. `other` starts with the temperatures
// of the sheet in front, and ends with those of the one behind, which `seen` also takes in.
pub simd fn sweep(
  route: Route,
  tables: Tables,
  outside: Temperature,
  pitch: Offset,
  edit heat: [Wide],
  behind: [Wide],
  here: [i16],
  edit other: [i16],
  edit seen: Extremes,
) {
  spec shape = route.shape
  require behind.size == heat.size, other.size == here.size, pitch >= lanes
  require here.size <= 1 << 30
  proved require pitch == shape.pitch(), heat.size == shape.slots(), here.size == shape.sheet_size()
  claim every slot in 0..heat.size {
    back = read(tables, route.behind[slot], behind[slot], outside)
    near = around(shape, slot, here, load(old other, shape.at(slot)), back)
    load(other, shape.at(slot)) == back
      and heat[slot] == swept(tables, route.patterns[slot], (old heat)[slot], near)
  }

  // Widening `seen` itself, or a copy of it, would store it to memory for every vector.
  var extremes = Extremes { lowest: [outside; lanes], highest: [outside; lanes] }
  last = here.size - lanes - pitch
  for index, run in route.runs {
    spec done = if index == 0 { 0 } else { route.runs[index - 1].end }

    invariant every slot in 0..heat.size {
      front = load(old other, shape.at(slot))
      back = read(tables, route.behind[slot], behind[slot], outside)
      near = around(shape, slot, here, front, back)
      if slot < done {
        load(other, shape.at(slot)) == back
          and heat[slot] == swept(tables, route.patterns[slot], (old heat)[slot], near)
      } else {
        load(other, shape.at(slot)) == front and heat[slot] == (old heat)[slot]
      }
    }

    faces = tables.faces[run.faces]
    matter = tables.matters[run.back_matter]
    if run.end > heat.size or run.at < pitch or run.at > last { panic("a run stays in its sheet") }
    match run.kind {
      :even => climb(
        proof_only(shape),
        run,
        pitch,
        last,
        edit heat,
        behind,
        here,
        edit other,
        edit extremes,
        held => matter.dry_temperatures(held, outside),
        (held, near) => faces.conduct_evenly(held, near),
      )
      :even_ice => climb(
        proof_only(shape),
        run,
        pitch,
        last,
        edit heat,
        behind,
        here,
        edit other,
        edit extremes,
        held => matter.temperatures(held, outside),
        (held, near) => faces.conduct_evenly(held, near),
      )
      :uneven => climb(
        proof_only(shape),
        run,
        pitch,
        last,
        edit heat,
        behind,
        here,
        edit other,
        edit extremes,
        held => matter.dry_temperatures(held, outside),
        (held, near) => faces.conduct(held, near),
      )
      :uneven_ice => climb(
        proof_only(shape),
        run,
        pitch,
        last,
        edit heat,
        behind,
        here,
        edit other,
        edit extremes,
        held => matter.temperatures(held, outside),
        (held, near) => faces.conduct(held, near),
      )
    }
  }

  seen.widen(extremes.lowest)
  seen.widen(extremes.highest)
}

// Goes up one run. It's inlined for each kind, so that the run's constants stay in registers.
inline fn climb(
  shape: ProofOnly<Shape>,
  run: Run,
  pitch: Offset,
  last: Int,
  edit heat: [Wide],
  behind: [Wide],
  here: [i16],
  edit other: [i16],
  edit seen: Extremes,
  temperatures: fn(Wide) -> Narrow,
  conduct: fn(Wide, Neighborhood) -> Wide,
) {
  proved require pitch == shape.pitch(), run.climbs(shape), run.end <= heat.size
  proved require heat.size == shape.slots(), behind.size == heat.size
  proved require here.size == shape.sheet_size(), other.size == here.size
  claim every slot in 0..heat.size {
    front = load(old other, shape.at(slot))
    if run.first <= slot < run.end {
      back = temperatures(behind[slot])
      load(other, shape.at(slot)) == back
        and heat[slot] == conduct((old heat)[slot], around(shape, slot, here, front, back))
    } else {
      load(other, shape.at(slot)) == front and heat[slot] == (old heat)[slot]
    }
  }

  var at: Int = run.at
  var below = load(here, at - pitch)
  var middle = load(here, at)
  var slot: Int = run.first
  loop {
    invariant run.first <= slot < run.end and at == shape.at(slot)
    invariant middle == load(here, at) and below == load(here, at - pitch)
    invariant every each in 0..heat.size {
      front = load(old other, shape.at(each))
      if run.first <= each < slot {
        back = temperatures(behind[each])
        load(other, shape.at(each)) == back
          and heat[each] == conduct((old heat)[each], around(shape, each, here, front, back))
      } else {
        load(other, shape.at(each)) == front and heat[each] == (old heat)[each]
      }
    }

    back = temperatures(behind[slot])
    above = load(here, at + pitch)
    near = Neighborhood {
      here: middle,
      left: load(here, at - 1),
      right: load(here, at + 1),
      front: load(other, at),
      back,
      below,
      above,
    }

    heat[slot] = conduct(heat[slot], near)
    store(edit other, at, back)
    seen.widen(back)
    slot += 1
    if slot >= run.end { break }
    at += pitch
    if at > last { panic("a run stays in its sheet") }
    (below, middle) = (middle, above)
  }
}

// Whether each lane has gained what comes through one face, apart from wrapping at 32 bits.
pub spec fn passes(face: Face?, here: Narrow, there: Narrow, before: Wide, after: Wide) -> Bool {
  opaque

  every k in 0..lanes {
    (outward, inward) = conductances(face, k)
    not (is_temperature(here[k]) and is_temperature(there[k]))
      or wraps_to(before.at(k) + through(outward, inward, there[k] - here[k]), after.at(k))
  }
}

proof fn no_face_passes_nothing(here: Narrow, there: Narrow, heat: Wide) {
  about passes(none, here, there, heat, heat)
  claim passes(none, here, there, heat, heat)
}

// Adds what `sweep` leaves out where one block meets another, whose temperatures are `shift` away.
pub inline fn cross_seams(
  shape: ProofOnly<Shape>,
  items: ProofOnly<List<u32?>>,
  seams: [Mark],
  faces: [Face],
  shift: Int,
  edit heat: [Wide],
  here: [i16],
) {
  proved require are_marks(seams, shape, items), shift.abs() == shape.pitch()
  proved require items.size == shape.slots(),
    heat.size == items.size,
    here.size == shape.sheet_size()
  claim every slot in 0..heat.size {
    (now, there) = (load(here, shape.at(slot)), load(here, shape.at(slot) + shift))
    passes(item_at(faces, items[slot]), now, there, (old heat)[slot], heat[slot])
  }

  for index, mark in seams {
    invariant every slot in past(seams, index)..heat.size { heat[slot] == (old heat)[slot] }
    invariant every slot in 0..past(seams, index) {
      (now, there) = (load(here, shape.at(slot)), load(here, shape.at(slot) + shift))
      passes(item_at(faces, items[slot]), now, there, (old heat)[slot], heat[slot])
    }

    edit held = heat[mark.slot]
    held = faces[mark.item].conduct(held, load(here, mark.at), load(here, mark.at + shift))
  }
}

// Adds what comes from the air outside, other than at the left and right, and counts it in
// `gained`.
pub inline fn expose(
  shape: ProofOnly<Shape>,
  items: ProofOnly<List<u32?>>,
  exposed: [Mark],
  faces: [Face],
  outside: Temperature,
  edit heat: [Wide],
  here: [i16],
  edit gained: [Int; 16],
  earlier: ProofOnly<Int>,  // how many vectors the step has been through
) {
  proved require are_marks(exposed, shape, items)
  proved require items.size == shape.slots(),
    heat.size == items.size,
    here.size == shape.sheet_size()
  proved require 0 <= earlier <= (1 << 38) - heat.size, is_count_of(gained, earlier)
  proved require every slot in 0..heat.size {
    is_gentle(item_at(faces, items[slot]), load(here, shape.at(slot)))
  }

  claim is_count_of(gained, earlier + heat.size)
  claim every slot in 0..heat.size {
    now = load(here, shape.at(slot))
    passes(item_at(faces, items[slot]), now, [outside; lanes], (old heat)[slot], heat[slot])
  }

  for index, mark in exposed {
    invariant is_count_of(gained, earlier + past(exposed, index))
    invariant every slot in past(exposed, index)..heat.size { heat[slot] == (old heat)[slot] }
    invariant every slot in 0..past(exposed, index) {
      now = load(here, shape.at(slot))
      passes(item_at(faces, items[slot]), now, [outside; lanes], (old heat)[slot], heat[slot])
    }

    inflow = faces[mark.item].conduct(wide(_ => 0), load(here, mark.at), [outside; lanes])
    edit held = heat[mark.slot]
    held = wide(k => held.at(k) +% inflow.at(k))
    prove every k in 0..lanes { Int(inflow.at(k)).abs() <= most_inflow } by {
      (face, warmer) = (faces[mark.item], outside - load(here, mark.at)[k])
      prove is_gentle(face, load(here, mark.at))
      prove through(face.outward(k), face.inward(k), warmer).abs() <= most_inflow
    }

    count(edit gained, inflow)
  }
}

// The most that a lane takes from the air in a step, through as many as five faces.
pub const most_inflow = 5 * 200 * (warmest - coldest)

// Whether no lane can take more than `most_inflow`.
pub spec fn is_gentle(face: Face?, now: Narrow) -> Bool {
  every k in 0..lanes {
    (outward, inward) = conductances(face, k)
    is_temperature(now[k]) and outward == inward and 0 <= outward <= 5 * 200
  }
}

// Whether the counts are small enough to have come from this many vectors.
pub spec fn is_count_of(gained: [Int; 16], vectors: Int) -> Bool {
  every k in 0..16 {
    -2 * most_inflow * vectors <= gained[k] <= 2 * most_inflow * vectors
  }
}

inline fn count(edit gained: [Int; 16], inflow: Wide) {
  proved require is_count_of(gained, 1 << 38)
  proved require every k in 0..lanes { Int(inflow.at(k)).abs() <= most_inflow }

  claim every k in 0..16 { (gained[k] - (old gained)[k]).abs() <= 2 * most_inflow }

  // Nothing wraps.
  claim every k in 0..16 {
    gained[k] == (old gained)[k] + inflow.low[k] + inflow.high[k]
  }

  prove every k in 0..16 {
    inflow.low[k] == inflow.at(k / 4 * 8 + k % 4)
      and inflow.high[k] == inflow.at(k / 4 * 8 + k % 4 + 4)
  }

  for k in 0..16 { gained[k] = gained[k] +% (inflow.low[k] +% inflow.high[k]) }
}
