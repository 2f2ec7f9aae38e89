const liter = 1_000_000

fn ice(grams: u32) -> Substance { ice_pack(grams, liter) else panic("that much water fits") }
fn medicine(grams: u32) -> Substance { carton(grams, liter) else panic("that weight is allowed") }

// Every material, and the lightest and heaviest packs and cartons.
fn substances() -> List<Substance> {
  Material.all.map(material => material.substance())
    + [air, ice(250), ice(1000), medicine(50), medicine(2500)]
}

test "a cell starts at the temperature that it was given" {
  for substance in substances() {
    for hundredths in coldest..=warmest {
      heat = substance.heat_at(Temperature(hundredths))
      expect temperature_of(heat, substance.latent, substance.slope()) == hundredths
    }
  }
}

// The grid stores only heat, so this has to hold for every weight, and not just for those above.
test "a pack or a carton of any weight starts at the temperature that it was given" {
  for substance in List.filled_by(751, extra => ice(u32(250 + extra)))
      + List.filled_by(2451, extra => medicine(u32(50 + extra))) {
    for hundredths in [coldest, -1, 0, 1, warmest] {
      heat = substance.heat_at(Temperature(hundredths))
      expect temperature_of(heat, substance.latent, substance.slope()) == hundredths
      expect heat >= -1_000_000_000 and (substance.latent == 0 or heat >= -substance.latent)
    }
  }
}

test "a gram of water takes the handbook's joules to warm and to melt" {
  water = ice(1000)  // A 10 mm cell of it is one gram.
  between = joules(water.heat_at(-1000) - water.heat_at(-2000), 10)
  expect between.to_fixed(1) == "20.9"
  expect joules(water.latent, 10).to_fixed(1) == "334.0"
  expect joules(water.heat_at(2000) - water.heat_at(1000), 10).to_fixed(1) == "41.8"
}

test "ice at 0 °C has all of its melting still to do, and warms once that's done" {
  water = ice(800)
  expect water.heat_at(0) == 0
  expect temperature_of(water.latent, water.latent, water.slope()) == 0
  expect temperature_of(i32(water.latent + water.capacity), water.latent, water.slope()) == 1
}

test "packs and cartons of an impossible weight are refused" {
  expect ice_pack(each(0, 249, 1001, 4_000_000_000), liter) is none
  expect carton(each(0, 49, 2501), liter) is none
}

// If a cell could pass on more heat than it takes to match its neighbors, it would overshoot them,
// and the simulation could freeze a carton with nothing cold nearby.
test "no cell can overshoot its neighbors in one step" {
  for substance in substances() {
    var side = 0, vertical = 0
    for other in substances() {
      side = max(side, side_conductance(substance, other))
      vertical = max(vertical, upward_conductance(substance, other))
      vertical = max(vertical, downward_conductance(substance, other))
    }

    // Air is never open to the outside, and nothing else has more than three faces that are.
    outside = if substance.is_air { 0 } else { 3 * Int(surface_conductance(substance, 20)) }
    rate = Int(substance.slope()) * if substance.latent > 0 { 2 } else { 1 }
    expect (4 * side + 2 * vertical + outside) * rate <= 1 << 32
  }
}
