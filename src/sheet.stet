// Takes one sheet of a band through a step, and proves that it then has the physics' heat.
part exact

import ./day { Minute }
import ./heat { Temperature }
import ./lanes { Extremes, Narrow, Wide, lanes, load }
import ./patterns { Place, Tables }
import ./physics { World }
import ./route { Offset, Route }
import ./shape { Shape, slot_of }
import ./sweep { around, cross_seams, expose, is_count_of, is_gentle, read, sweep }

// One sheet of a band, at one moment. The lanes that stand for the outside were last emptied
// `steps` ago.
pub spec data Scene { world: World, shape: Shape, y: Int, steps: Int }

pub spec fn Scene.place(self, slot: Int) -> Place { @shape.place(@world.contents, @y, slot) }

pub spec fn Scene.vector(self, column: Int, z: Int) -> Place {
  Place { contents: @world.contents, column, y: @y, z }
}

pub spec fn Scene.at(self, y: Int) -> Scene { Scene { ..self, y } }

// At the front and back of the box, a sheet is its own neighbor.
pub spec fn Scene.front(self) -> Scene { Scene { ..self, y: max(@y - 1, 0) } }

pub spec fn Scene.behind(self) -> Scene {
  Scene { ..self, y: min(@y + 1, @world.contents.extent.depth - 1) }
}

pub spec fn Scene.after(self, weather: Minute) -> Scene {
  Scene { ..self, world: @world.after(weather), steps: @steps + 1 }
}

pub spec fn Scene.is_real(self) -> Bool {
  @shape.fits(@world.contents) and 0 <= @y < @world.contents.extent.depth
}

pub spec fn Scene.is_served(self, route: Route, tables: Tables) -> Bool {
  @is_real() and route.shape == @shape and route.serves(tables, @world.contents, @y)
}

pub spec fn Scene.has_heat(self, heat: [Wide]) -> Bool {
  heat.size == @shape.slots()
    and every slot in 0..heat.size { holds(@place(slot), @world, @steps, heat[slot]) }
}

// Whether a band's list of heat has this sheet's.
pub spec fn Scene.is_in(self, heat: [Wide]) -> Bool {
  first = @y * @shape.slots()
  0 <= first <= heat.size - @shape.slots()
    and every slot in 0..@shape.slots() { holds(@place(slot), @world, @steps, heat[first + slot]) }
}

pub spec fn Scene.are_in(self, heat: [Wide], from: Int, to: Int) -> Bool {
  every y in from..to { @at(y).is_in(heat) }
}

// Whether the list has every sheet of the band, and room for a spare one.
pub spec fn Scene.fills(self, heat: [Wide]) -> Bool {
  depth = @world.contents.extent.depth
  heat.size == (depth + 1) * @shape.slots() and @are_in(heat, 0, depth)
}

pub spec fn Scene.has_temperatures(self, sheet: [i16], air: Temperature) -> Bool {
  @shows_up_to(sheet, air, @shape.slots())
}

pub spec fn Scene.shows_up_to(self, sheet: [i16], air: Temperature, end: Int) -> Bool {
  sheet.size == @shape.sheet_size() and end <= @shape.slots() and every slot in 0..end {
    shows(@place(slot), @world, air, load(sheet, @shape.at(slot)))
  }
}

// Whether a row of temperatures, which goes a sheet at a time, has this sheet's at the height `z`.
pub spec fn Scene.has_row(self, row: [Narrow], z: Int) -> Bool {
  @starts_row(row, z, @shape.columns)
}

pub spec fn Scene.starts_row(self, row: [Narrow], z: Int, columns: Int) -> Bool {
  first = @y * @shape.columns
  0 <= first <= row.size - columns
    and every column in 0..columns { shows(@vector(column, z), @world, 0, row[first + column]) }
}

// Whether a column has its neighbors' temperatures in the two spare rows.
pub spec fn Scene.has_spare_rows(self, sheet: [i16], air: Temperature, column: Int) -> Bool {
  (contents, at) = (@world.contents, column * lanes)
  below = Place { contents, column, y: @y, z: max(@shape.bottom - 1, 0) }
  above = Place { contents, column, y: @y, z: min(@shape.top(), contents.extent.height - 1) }
  sheet.size == @shape.sheet_size()
    and 0 <= column < @shape.columns
    and shows_cells(below, @world, air, load(sheet, at))
    and shows_cells(above, @world, air, load(sheet, at + (@shape.rows + 1) * @shape.pitch()))
}

// `here` has the sheet's temperatures, and `behind` the next sheet's heat. `other` starts with the
// temperatures of the sheet in front, and ends with those of the one behind.
pub inline fn step_sheet(
  scene: ProofOnly<Scene>,
  route: Route,
  tables: Tables,
  weather: Minute,
  pitch: Offset,
  edit heat: [Wide],
  behind: [Wide],
  here: [i16],
  edit other: [i16],
  edit seen: Extremes,
  edit gained: [Int; 16],
) {
  spec shape = scene.shape
  proved require scene.is_served(route, tables), pitch == shape.pitch()
  proved require 0 <= scene.steps < steps_between_counts
  proved require scene.has_heat(heat), scene.behind().has_heat(behind)
  proved require scene.has_temperatures(here, weather.air)
  proved require every column in 0..shape.columns {
    scene.has_spare_rows(here, weather.air, column)
  }

  proved require scene.front().has_temperatures(other, weather.air)
  proved require is_count_of(gained, scene.y * shape.slots())
  claim is_count_of(gained, (scene.y + 1) * shape.slots())
  claim scene.after(weather).has_heat(heat)
  claim scene.behind().has_temperatures(other, weather.air)

  Minute { air, is_open } = weather
  sweep(route, tables, air, pitch, edit heat, behind, here, edit other, edit seen)
  prove every slot in 0..heat.size {
    shows(scene.behind().place(slot), scene.world, air, load(other, shape.at(slot)))
  } by {
    reading_is_exact(
      scene.behind().place(slot),
      scene.world,
      scene.steps,
      tables,
      route.behind[slot],
      behind[slot],
      air,
    )
  }

  spec conducted = heat
  spec lower = route.patterns.map(pattern => pattern.seam_below)
  cross_seams(
    proof_only(shape),
    proof_only(lower),
    route.seams_below,
    tables.seams,
    -pitch,
    edit heat,
    here,
  )

  spec joined_below = heat
  spec upper = route.patterns.map(pattern => pattern.seam_above)
  cross_seams(
    proof_only(shape),
    proof_only(upper),
    route.seams_above,
    tables.seams,
    pitch,
    edit heat,
    here,
  )

  spec joined = heat
  exposed = if is_open { route.exposed_open[..] } else { route.exposed_shut[..] }
  spec items = if is_open {
    route.patterns.map(pattern => pattern.open_exposure)
  } else {
    route.patterns.map(pattern => pattern.shut_exposure)
  }

  prove every slot in 0..heat.size {
    is_gentle(item_at(tables.exposures, items[slot]), load(here, shape.at(slot)))
  } by {
    exposure_is_gentle(
      scene.place(slot),
      scene.world,
      weather,
      tables,
      route.patterns[slot],
      load(here, shape.at(slot)),
    )
  }

  expose(
    proof_only(shape),
    proof_only(items),
    exposed,
    tables.exposures,
    air,
    edit heat,
    here,
    edit gained,
    proof_only(scene.y * shape.slots()),
  )

  prove every slot in 0..heat.size {
    holds(scene.place(slot), scene.world.after(weather), scene.steps + 1, heat[slot])
  } by {
    (front, back) = (load(old other, shape.at(slot)), load(other, shape.at(slot)))
    near = around(shape, slot, here, front, back)
    finds_neighbors(scene, slot, here, air, front, back)
    stages = [(old heat)[slot], conducted[slot], joined_below[slot], joined[slot], heat[slot]]
    vector_is_exact(
      scene.place(slot),
      scene.world,
      scene.steps,
      weather,
      tables,
      route.patterns[slot],
      near,
      stages,
    )
  }
}

proof fn finds_neighbors(
  scene: Scene,
  slot: Int,
  here: [i16],
  air: Temperature,
  front: Narrow,
  back: Narrow,
) {
  spec shape = scene.shape

  require scene.is_real(), 0 <= slot < shape.slots(), scene.has_temperatures(here, air)
  require scene.has_spare_rows(here, air, slot / shape.rows)
  require shows(scene.front().place(slot), scene.world, air, front)
  require shows(scene.behind().place(slot), scene.world, air, back)

  claim surrounds(scene.place(slot), scene.world, air, around(shape, slot, here, front, back))

  (column, row) = (slot / shape.rows, slot % shape.rows)
  (place, near) = (scene.place(slot), around(shape, slot, here, front, back))
  slot_of(shape, column, row)
  prove shows(place, scene.world, air, near.here)
  prove shows_cells(Place { ..place, z: max(place.z - 1, 0) }, scene.world, air, near.below) by {
    if row > 0 {
      slot_of(shape, column, row - 1)
      prove shows(scene.place(slot - 1), scene.world, air, load(here, shape.at(slot - 1)))
    }
  }

  top = scene.world.contents.extent.height - 1
  prove shows_cells(Place { ..place, z: min(place.z + 1, top) }, scene.world, air, near.above) by {
    if row + 1 < shape.rows {
      slot_of(shape, column, row + 1)
      prove shows(scene.place(slot + 1), scene.world, air, load(here, shape.at(slot + 1)))
    }
  }

  prove every k in 0..lanes {
    place.x(k) < 0 or near.left[k] == seen_at(place, scene.world, air, k - 1)
  } by {
    if k > 0 {} else if column > 0 {
      slot_of(shape, column - 1, row)
      beside = load(here, shape.at(slot - shape.rows))
      prove shows(scene.place(slot - shape.rows), scene.world, air, beside)
      prove near.left[0] == beside[lanes - 1]
    }
  }

  prove every k in 0..lanes {
    place.x(k) >= place.contents.extent.width
      or near.right[k] == seen_at(place, scene.world, air, k + 1)
  } by {
    if k < lanes - 1 {
      prove near.right[k] == near.here[k + 1]
    } else if column + 1 < shape.columns {
      slot_of(shape, column + 1, row)
      beside = load(here, shape.at(slot + shape.rows))
      prove shows(scene.place(slot + shape.rows), scene.world, air, beside)
      prove near.right[lanes - 1] == beside[0]
    }
  }
}
