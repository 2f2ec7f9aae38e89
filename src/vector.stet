// One step of the simulation, a vector of cells at a time.
import ./heat { Conductance, Temperature, coldest, temperature_of, warmest }
import ./mesh { Mesh, lanes }
import ./plain

// Does what `plain.step` does. Each cell adds up its own six faces, so that no lane writes to a
// neighbor. A face's flow is therefore worked out twice, once for the cell on each side of it.
pub simd fn step(
  mesh: Mesh,
  exposure: [Conductance],
  outside: Temperature,
  before: [Temperature],
  edit heat: [i32],
  edit after: [Temperature],
) -> Int {
  require exposure.size == mesh.size(), before.size == mesh.size()
  require heat.size == mesh.size(), after.size == mesh.size()
  tested claim same as plain.step

  var gained = [0; lanes], strayed = [i32(0); lanes], at: Size = mesh.layer
  while at + lanes <= mesh.end() {
    var inflow = [i32(0); lanes], held = [i32(0); lanes]
    var found = [i32(0); lanes], kept = [Temperature(0); lanes]
    for k in 0..lanes { inflow[k] = flow(exposure[at + k], outside, before[at + k]) }
    for k in 0..lanes { gained[k] = gained[k] +% inflow[k] }  // It stays under 2^47.

    // A guard in these loops would make them ten times slower. A cell's heat can't wrap unless its
    // temperature has first left its range, and that's tested once, after the last cell.
    for k in 0..lanes {
      held[k] = heat[at + k] +% inflow[k] +% from_neighbors(mesh, before, at + k)
    }

    for k in 0..lanes {
      found[k] = temperature_of(held[k], mesh.latent[at + k], mesh.slope[at + k])
    }

    for k in 0..lanes {
      in_range = found[k].clamp(coldest, warmest)
      strayed[k] |= found[k] ^ in_range
      kept[k] = Temperature(in_range)
    }

    for k in 0..lanes { heat[at + k] = held[k] }
    for k in 0..lanes { after[at + k] = kept[k] }
    at += lanes
  }

  if strayed.any(bits => bits != 0) { panic("a cell overshot its neighbors' temperatures") }
  gained.sum()
}

inline fn from_neighbors(mesh: Mesh, before: [Temperature], at: Size) -> i32 {
  require before.size == mesh.size(), mesh.layer <= at < mesh.end()

  here = before[at]
  flow(mesh.right[at - 1], before[at - 1], here)
    + flow(mesh.right[at], before[at + 1], here)
    + flow(mesh.back[at - mesh.row], before[at - mesh.row], here)
    + flow(mesh.back[at], before[at + mesh.row], here)
    + rise(mesh, at - mesh.layer, before[at - mesh.layer], here)
    - rise(mesh, at, here, before[at + mesh.layer])
}

// The heat that goes up through the top of the cell at `at`.
inline fn rise(mesh: Mesh, at: Size, lower: Temperature, upper: Temperature) -> i32 {
  require at < mesh.size()

  // Both are loaded first, so that the `if` only chooses between them.
  upward = mesh.upward[at]
  downward = mesh.downward[at]
  flow(if lower > upper { upward } else { downward }, lower, upper)
}

inline fn flow(conductance: Conductance, from: Temperature, to: Temperature) -> i32 {
  difference: i16 = from - to
  i32(conductance) * i32(difference)
}
