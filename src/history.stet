// What one cell of a carton has been through.
import ./heat { Temperature }

// `lowest` and `highest` are the cell's own, which a thermometer shows. `coldest` is its lowest
// anywhere that's counted, which for a spot includes its faces, its edges and the lid.
pub data History { lowest: Temperature, highest: Temperature, coldest: Temperature }

pub fn History.joined(self, later: History) -> History {
  History {
    lowest: min(@lowest, later.lowest),
    highest: max(@highest, later.highest),
    coldest: min(@coldest, later.coldest),
  }
}
