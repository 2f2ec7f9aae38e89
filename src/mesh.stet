// How the cells are joined, as flat lists that the plain step can run straight through.
import ./contents { max_cells }
import ./heat { Conductance, Latent, Slope }

pub type Stride = Int where 1 <= it <= max_cells

// Each list has an item for each cell, and a margin of `layer` unused items at each end, so that
// every cell has six neighbors to read. A face at the edge of the box has no conductance.
pub data Mesh {
  row: Stride,    // from a cell to the one behind it
  layer: Stride,  // from a cell to the one above it
  right: List<Conductance>,
  back: List<Conductance>,
  upward: List<Conductance>,    // to the cell above, if that's the colder one
  downward: List<Conductance>,  // from the cell above, if that's the warmer one
  latent: List<Latent>,
  slope: List<Slope>,
}
  where row <= layer
    and 2 * layer <= right.size <= 4 * max_cells
    and back.size == right.size
    and upward.size == right.size
    and downward.size == right.size
    and latent.size == right.size
    and slope.size == right.size
    and avoids_margins(right, 1, layer)
    and avoids_margins(back, row, layer)
    and avoids_margins(upward, layer, layer)
    and avoids_margins(downward, layer, layer)

// Whether no face that conducts has a margin on either side of it.
fn avoids_margins(faces: [Conductance], stride: Stride, margin: Stride) -> Bool {
  every at in 0..faces.size {
    faces[at] == 0 or margin <= at < faces.size - margin - stride
  }
}

pub fn Mesh.size(self) -> Size { @right.size }

// The cells are at `@layer..@end()`.
pub fn Mesh.end(self) -> Size { @right.size - @layer }
