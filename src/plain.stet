// One step of the simulation, written the obvious way.
// src/agreement.stet ties the vector step to it.
import ./heat { Conductance, Temperature, exact_temperature, temperature_of }
import ./mesh { Mesh }

// Moves heat across every face once, from the temperatures in `before`, and puts the new ones in
// `after`. `exposure` is each cell's conductance to the outside air. Returns the heat that came in.
pub fn step(
  mesh: Mesh,
  exposure: [Conductance],
  outside: Temperature,
  before: [Temperature],
  edit heat: [i32],
  edit after: [Temperature],
) -> Int {
  require exposure.size == mesh.size(), before.size == mesh.size()
  require heat.size == mesh.size(), after.size == mesh.size()

  // The box gains exactly what crosses its outside.
  claim heat.sum() == (old heat).sum() + result
  claim result == crossing(mesh, exposure, outside, before, mesh.end())

  // Each cell gains what crosses its own faces, and then has the temperature of that heat.
  claim every at in mesh.layer..mesh.end() {
    heat[at] == (old heat)[at] + gain(mesh, exposure, outside, before, at, mesh.end())
      and after[at] == exact_temperature(heat[at], mesh.latent[at], mesh.slope[at])
  }

  var gained = 0
  for at in mesh.layer..mesh.end() {
    // The flows between cells cancel, so only the outside changes the total.
    invariant heat.sum() == (old heat).sum() + gained
    invariant gained == crossing(mesh, exposure, outside, before, at)
    invariant every cell in mesh.layer..mesh.end() {
      heat[cell] == (old heat)[cell] + gain(mesh, exposure, outside, before, cell, at)
    }

    inflow = i32(exposure[at]) * (i32(outside) - before[at])
    heat[at] += inflow
    gained += inflow

    above = at + mesh.layer
    vertical = if before[at] > before[above] { mesh.upward[at] } else { mesh.downward[at] }
    prove to_right(mesh, before, at) == mesh.right[at] * (Int(before[at]) - before[at + 1])
    prove to_back(mesh, before, at) == mesh.back[at] * (Int(before[at]) - before[at + mesh.row])
    prove to_top(mesh, before, at) == vertical * (Int(before[at]) - before[above])
    conduct(edit heat, before, at, at + 1, mesh.right[at])
    conduct(edit heat, before, at, at + mesh.row, mesh.back[at])
    conduct(edit heat, before, at, above, vertical)
  }

  for at in mesh.layer..mesh.end() {
    after[at] = Temperature(temperature_of(heat[at], mesh.latent[at], mesh.slope[at]))
  }

  gained
}

// What a cell has gained once the loop has been through those before `end`.
pub spec fn gain(
  mesh: Mesh,
  exposure: [Conductance],
  outside: Temperature,
  before: [Temperature],
  at: Int,
  end: Int,
) -> Int {
  require exposure.size == mesh.size(), before.size == mesh.size(), mesh.layer <= at < mesh.end()

  own = exposure[at] * (Int(outside) - before[at])
    - to_right(mesh, before, at)
    - to_back(mesh, before, at)
    - to_top(mesh, before, at)
  (if at < end { own } else { 0 })
    + (if at - 1 < end { to_right(mesh, before, at - 1) } else { 0 })
    + (if at - mesh.row < end { to_back(mesh, before, at - mesh.row) } else { 0 })
    + if at - mesh.layer < end { to_top(mesh, before, at - mesh.layer) } else { 0 }
}

spec fn is_cell(mesh: Mesh, before: [Temperature], at: Int) -> Bool {
  before.size == mesh.size() and mesh.layer <= at < mesh.end()
}

pub spec fn to_right(mesh: Mesh, before: [Temperature], at: Int) -> Int {
  opaque

  if is_cell(mesh, before, at) { mesh.right[at] * (Int(before[at]) - before[at + 1]) } else { 0 }
}

pub spec fn to_back(mesh: Mesh, before: [Temperature], at: Int) -> Int {
  opaque

  if is_cell(mesh, before, at) {
    mesh.back[at] * (Int(before[at]) - before[at + mesh.row])
  } else {
    0
  }
}

pub spec fn to_top(mesh: Mesh, before: [Temperature], at: Int) -> Int {
  opaque

  if not is_cell(mesh, before, at) { return 0 }
  lift = Int(before[at]) - before[at + mesh.layer]
  if lift > 0 { mesh.upward[at] * lift } else { mesh.downward[at] * lift }
}

// What the outside air gives to the cells before `end`.
spec fn crossing(
  mesh: Mesh,
  exposure: [Conductance],
  outside: Temperature,
  before: [Temperature],
  end: Int,
) -> Int {
  require end <= exposure.size, end <= before.size

  if end <= mesh.layer { return 0 }
  inflow = Int(exposure[end - 1]) * (Int(outside) - before[end - 1])
  crossing(mesh, exposure, outside, before, end - 1) + inflow
}

fn conduct(
  edit heat: [i32],
  before: [Temperature],
  from: Size,
  to: Size,
  conductance: Conductance,
) {
  claim heat.sum() == (old heat).sum()
  claim every at in 0..heat.size {
    passed = conductance * (Int(before[from]) - before[to])
    heat[at]
      == (old heat)[at] + (if at == to { passed } else { 0 }) - if at == from { passed } else { 0 }
  }

  flow = i32(conductance) * (i32(before[from]) - before[to])
  heat[from] -= flow
  heat[to] += flow
}
