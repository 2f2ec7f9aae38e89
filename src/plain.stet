// One step of the simulation, written the obvious way. The tests compare src/band.stet with it.
import ./heat { Conductance, Temperature, temperature_of }
import ./mesh { Mesh }

// Moves heat across every face once, from the temperatures in `before`, and puts the new ones in
// `after`. `exposure` is each cell's conductance to the outside air. Returns the heat that came in.
pub fn step(
  mesh: Mesh,
  exposure: [Conductance],
  outside: Temperature,
  before: [Temperature],
  edit heat: [i32],
  edit after: [Temperature],
) -> Int {
  require exposure.size == mesh.size(), before.size == mesh.size()
  require heat.size == mesh.size(), after.size == mesh.size()

  // The box gains exactly what crosses its outside.
  claim heat.sum() == (old heat).sum() + result
  claim result == crossing(mesh, exposure, outside, before, mesh.end())

  var gained = 0
  for at in mesh.layer..mesh.end() {
    // The flows between cells cancel, so only the outside changes the total.
    invariant heat.sum() == (old heat).sum() + gained
    invariant gained == crossing(mesh, exposure, outside, before, at)

    inflow = i32(exposure[at]) * (i32(outside) - before[at])
    heat[at] += inflow
    gained += inflow

    above = at + mesh.layer
    vertical = if before[at] > before[above] { mesh.upward[at] } else { mesh.downward[at] }
    conduct(edit heat, before, at, at + 1, mesh.right[at])
    conduct(edit heat, before, at, at + mesh.row, mesh.back[at])
    conduct(edit heat, before, at, above, vertical)
  }

  for at in mesh.layer..mesh.end() {
    after[at] = Temperature(temperature_of(heat[at], mesh.latent[at], mesh.slope[at]))
  }

  gained
}

// What the outside air gives to the cells before `end`.
spec fn crossing(
  mesh: Mesh,
  exposure: [Conductance],
  outside: Temperature,
  before: [Temperature],
  end: Int,
) -> Int {
  require end <= exposure.size, end <= before.size

  if end <= mesh.layer { return 0 }
  inflow = Int(exposure[end - 1]) * (Int(outside) - before[end - 1])
  crossing(mesh, exposure, outside, before, end - 1) + inflow
}

fn conduct(
  edit heat: [i32],
  before: [Temperature],
  from: Size,
  to: Size,
  conductance: Conductance,
) {
  claim heat.sum() == (old heat).sum()

  flow = i32(conductance) * (i32(before[from]) - before[to])
  heat[from] -= flow
  heat[to] += flow
}
