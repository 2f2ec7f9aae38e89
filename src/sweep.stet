// The innermost loops, which take one sheet of a band through a step.
import ./heat { Temperature }
import ./lanes { Extremes, Face, Narrow, Neighborhood, Wide, lanes, load, store, wide }
import ./patterns { Tables }
import ./route { Mark, Offset, Run }

// Passes heat across the faces of a sheet's cells, whose temperatures are `here`, with `pitch` from
// one row to the next. `behind` is the heat of the next sheet. `other` starts with the temperatures
// of the sheet in front, and ends with those of the one behind, which `seen` also takes in.
pub simd fn sweep(
  runs: [Run],
  tables: Tables,
  outside: Temperature,
  pitch: Offset,
  edit heat: [Wide],
  behind: [Wide],
  here: [i16],
  edit other: [i16],
  edit seen: Extremes,
) {
  require behind.size == heat.size, other.size == here.size, pitch >= lanes
  require here.size <= 1 << 30

  // Widening `seen` itself, or a copy of it, would store it to memory for every vector.
  var extremes = Extremes { lowest: [outside; lanes], highest: [outside; lanes] }
  last = here.size - lanes - pitch
  for run in runs {
    faces = tables.faces[run.faces]
    matter = tables.matters[run.back_matter]
    if run.end > heat.size or run.at < pitch or run.at > last { panic("a run stays in its sheet") }
    match run.kind {
      :even => climb(
        run,
        pitch,
        last,
        edit heat,
        behind,
        here,
        edit other,
        edit extremes,
        held => matter.dry_temperatures(held, outside),
        (held, near) => faces.conduct_evenly(held, near),
      )
      :even_ice => climb(
        run,
        pitch,
        last,
        edit heat,
        behind,
        here,
        edit other,
        edit extremes,
        held => matter.temperatures(held, outside),
        (held, near) => faces.conduct_evenly(held, near),
      )
      :uneven => climb(
        run,
        pitch,
        last,
        edit heat,
        behind,
        here,
        edit other,
        edit extremes,
        held => matter.dry_temperatures(held, outside),
        (held, near) => faces.conduct(held, near),
      )
      :uneven_ice => climb(
        run,
        pitch,
        last,
        edit heat,
        behind,
        here,
        edit other,
        edit extremes,
        held => matter.temperatures(held, outside),
        (held, near) => faces.conduct(held, near),
      )
    }
  }

  seen.widen(extremes.lowest)
  seen.widen(extremes.highest)
}

// Goes up one run. It's inlined for each kind, so that the run's constants stay in registers.
inline fn climb(
  run: Run,
  pitch: Offset,
  last: Int,
  edit heat: [Wide],
  behind: [Wide],
  here: [i16],
  edit other: [i16],
  edit seen: Extremes,
  temperatures: fn(Wide) -> Narrow,
  conduct: fn(Wide, Neighborhood) -> Wide,
) {
  var at: Int = run.at
  var below = load(here, at - pitch)
  var middle = load(here, at)
  var slot: Int = run.first
  loop {
    back = temperatures(behind[slot])
    above = load(here, at + pitch)
    near = Neighborhood {
      here: middle,
      left: load(here, at - 1),
      right: load(here, at + 1),
      front: load(other, at),
      back,
      below,
      above,
    }

    heat[slot] = conduct(heat[slot], near)
    store(edit other, at, back)
    seen.widen(back)
    slot += 1
    if slot >= run.end { break }
    at += pitch
    if at > last { panic("a run stays in its sheet") }
    (below, middle) = (middle, above)
  }
}

// Adds what `sweep` leaves out where one block meets another, whose temperatures are `shift` away.
pub inline fn cross_seams(
  seams: [Mark],
  faces: [Face],
  shift: Int,
  edit heat: [Wide],
  here: [i16],
) {
  for mark in seams {
    edit held = heat[mark.slot]
    held = faces[mark.item].conduct(held, load(here, mark.at), load(here, mark.at + shift))
  }
}

// Adds what comes from the air outside, other than at the left and right, and counts it in
// `gained`.
pub inline fn expose(
  exposed: [Mark],
  faces: [Face],
  outside: Temperature,
  edit heat: [Wide],
  here: [i16],
  edit gained: [Int; 16],
) {
  for mark in exposed {
    inflow = faces[mark.item].conduct(wide(_ => 0), load(here, mark.at), [outside; lanes])
    edit held = heat[mark.slot]
    held = wide(k => held.at(k) +% inflow.at(k))

    // It stays under 2^47.
    for k in 0..16 { gained[k] = gained[k] +% (inflow.low[k] +% inflow.high[k]) }
  }
}
