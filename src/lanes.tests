import ./heat { Conductance, Material, Substance, Temperature, air, carton, ice_pack }
import ./heat { coldest, warmest }

test "a Wide keeps each cell's number" {
  numbers = wide(k => i32(100_000 * k))
  for k in 0..lanes { expect numbers.at(k) == 100_000 * k }
}

data Side { temperature: Temperature, conductance: Conductance, upward: Conductance }
data Sample { heat: i16, temperature: Temperature, sides: [Side; 6] }
type Samples = List<Sample> where it.size > 0

fn neighborhood(cells: [Sample]) -> Neighborhood {
  sides = List.filled_by(6, side => narrow(k => cells[k].sides[side].temperature))
  Neighborhood {
    here: narrow(k => cells[k].temperature),
    left: sides[0],
    right: sides[1],
    front: sides[2],
    back: sides[3],
    below: sides[4],
    above: sides[5],
  }
}

test "each cell gains what crosses its six faces" (samples: Samples) {
  cells = List.filled_by(lanes, k => samples[k % samples.size])
  conductances = List.filled_by(6, side => narrow(k => cells[k].sides[side].conductance))
  extra =
    List.filled_by(6, side => narrow(k => cells[k].sides[side].upward - conductances[side][k]))
  faces = Faces {
    across: pairs(conductances[0], conductances[1]),
    along: pairs(conductances[2], conductances[3]),
    vertical: pairs(conductances[4], narrow(k => -conductances[5][k])),
    rising: pairs(extra[4], narrow(k => -extra[5][k])),
    around: pairs([0; lanes], [0; lanes]),
  }

  after = faces.conduct(wide(k => cells[k].heat), neighborhood(cells))
  for k, cell in cells {
    var heat = Int(cell.heat)
    for at, side in cell.sides {
      difference = Int(side.temperature) - cell.temperature
      rises = (at == 4 and difference > 0) or (at == 5 and difference < 0)
      heat += difference * if rises { side.upward } else { side.conductance }
    }

    expect after.at(k) == heat
  }
}

test "with even faces, the quick way gives the same heat" (samples: Samples) {
  cells = List.filled_by(lanes, k => samples[k % samples.size])
  [left, right, even] = List.filled_by(3, side => narrow(k => cells[k].sides[side].conductance))
    else panic("there are three")
  faces = Faces {
    across: pairs(left, right),
    along: pairs(even, even),
    vertical: pairs(even, narrow(k => -even[k])),
    rising: pairs([0; lanes], [0; lanes]),
    around: pairs(even, narrow(k => -(left[k] + right[k] + 4 * even[k]))),
  }

  heat = wide(k => cells[k].heat)
  expect faces.conduct_evenly(heat, neighborhood(cells)) == faces.conduct(heat, neighborhood(cells))
}

test "a single face can pass heat more readily one way" {
  face = Face(outward: [50; lanes], inward: [250; lanes])
  after = face.conduct(wide(_ => 7), [1000; lanes], narrow(k => if k < 9 { 900 } else { 1100 }))
  expect after == wide(k => if k < 9 { 7 - 5000 } else { 7 + 25_000 })
}

test "one lane that's out of range is noticed" {
  lane = each(0..lanes)
  var seen = Extremes { lowest: [coldest; lanes], highest: [warmest; lanes] }
  expect seen.is_within(coldest, warmest)

  stray = each(i16(coldest - 1), i16(warmest + 1))
  seen.widen(narrow(k => if k == lane { stray } else { 0 }))
  expect not seen.is_within(coldest, warmest)
}

fn matter_of(substance: Substance) -> Matter {
  Matter {
    slope: wide(_ => substance.slope()),
    latent: wide(_ => substance.latent),
    is_outside: narrow(_ => 0),
  }
}

// Every material, and the lightest and heaviest packs and cartons.
fn substances() -> List<Substance> {
  liter = 1_000_000
  [ice_pack(250, liter), ice_pack(1000, liter), carton(50, liter), carton(2500, liter)].filter_map(
    substance => substance
  )
    + Material.all.map(material => material.substance())
    + [air]
}

test "the vectors give each heat the temperature that the plain function does" {
  for substance in substances() {
    matter = matter_of(substance)
    for hundredths in [coldest, -1800, -1, 0, 1, 3750, warmest] {
      // The lanes go from a hundredth below to a hundredth above.
      middle = substance.heat_at(Temperature(hundredths))
      heat = wide(k => i32(middle + (k - 16) * substance.capacity / 16))
      expect matter.temperatures(heat, 1234)
        == narrow(k => i16(temperature_of(heat.at(k), substance.latent, substance.slope())))
      expect substance.latent > 0
        or matter.dry_temperatures(heat, 1234) == matter.temperatures(heat, 1234)
    }
  }
}

test "a temperature that's far out of range doesn't wrap back into it" {
  heat = wide(k => i32((k - 16) * 65_536 * air.capacity))
  found = matter_of(air).temperatures(heat, 0)
  expect found[15] < coldest and found[16] == 0 and found[17] > warmest
}

test "a lane that stands for the outside has its temperature, whatever heat it holds" (heat: i32) {
  outside = Matter { slope: wide(_ => 0), latent: wide(_ => 0), is_outside: narrow(_ => -1) }
  expect outside.temperatures(wide(_ => heat), -250) == narrow(_ => -250)
}
