// Splits a grid into bands that take about equally long to step.
import ./patterns { Patterns }

// Returns the height at which each of `count` bands starts, and then the top of the last.
pub fn band_bounds(patterns: Patterns, count: Size) -> List<Size> {
  require 1 <= count <= patterns.height

  // The bands cover every row, and none is empty.
  claim result.size == count + 1 and result[0] == 0 and result[count] == patterns.height
  claim every band in 0..count { result[band] < result[band + 1] <= patterns.height }

  costs = List.filled_by(patterns.height, z => row_cost(patterns, z))
  var bounds: List<Size> = [0], z: Size = 0, left = costs.sum()
  for later in reverse 1..count {
    invariant z <= patterns.height - later
    invariant every band in 0..bounds.size - 1 { bounds[band] < bounds[band + 1] <= z }

    share = left / (later + 1)
    var taken = 0
    while z < patterns.height - later and (taken == 0 or taken + costs[z] / 2 <= share) {
      taken += costs[z]
      z += 1
    }

    left -= taken
    bounds.push(z)
  }

  bounds.push(patterns.height)
  bounds
}

// Roughly the processor cycles that a step spends at one height. It only affects speed.
fn row_cost(patterns: Patterns, z: Size) -> Int {
  var cost = 0
  for stretch in patterns.stretches {
    for column in stretch.patterns.chunks(patterns.height) {
      pattern = column[z]
      starts_run = z == 0 or column[z - 1].faces != pattern.faces
      cost += stretch.sheets * (
        9 + 4 * Int(not pattern.is_even) + 3 * Int(pattern.has_ice) + 10 * Int(pattern.has_carton)
          + 6 * Int(pattern.seam_below is not none) + 6 * Int(pattern.seam_above is not none)
          + 10 * Int(pattern.shut_exposure is not none) + 15 * Int(starts_run)
      )
    }
  }

  cost
}
