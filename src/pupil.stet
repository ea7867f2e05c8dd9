// The telescope's opening, cut into square cells.
//
// Positions are in meters from its center. x and the columns run east, and y and the rows run
// south.
import math
import ./night { Telescope }

pub data Cell {
  row: Size,
  column: Size,
  lit: F64,  // the share of its area that light reaches
}

// A square grid that just covers the opening.
pub data Grid {
  spacing: F64,
  centers: List<F64>,  // the x of each column's center, which is also the y of that row's
  cells: List<Cell>,   // those that are at least half lit, row by row
}

// How many points along each side of a cell are tried, to find how much of it is lit.
const probes = 16

fn is_open(telescope: Telescope, x: F64, y: F64) -> Bool {
  telescope.obstruction_m <= 2.0 * (x * x + y * y).sqrt() <= telescope.diameter_m
}

// Returns the centers of `count` equal parts of a line that's centered on 0.
pub fn midpoints(length: F64, count: Size) -> List<F64> {
  List.filled_by(count, i => length * ((F64(i) + 0.5) / F64(count) - 0.5))
}

pub fn Grid.new(telescope: Telescope, across: Size) -> Grid {
  spacing = telescope.diameter_m / F64(across)
  centers = midpoints(telescope.diameter_m, across)
  offsets = midpoints(spacing, probes)
  var cells = List<Cell>()
  for row, y in centers {
    for column, x in centers {
      open = offsets.sum(dy => offsets.count(dx => is_open(telescope, x + dx, y + dy)))
      lit = F64(open) / F64(probes * probes)
      if lit >= 0.5 { cells.push(Cell { row, column, lit }) }
    }
  }

  Grid { spacing, centers, cells }
}

// Returns the mean square of the heights about their mean. Raising the whole wavefront doesn't blur
// an image, so this is the measure of blur.
pub fn variance(heights: [F64]) -> F64 {
  require not heights.is_empty()

  mean = math.sum(heights) / F64(heights.size)
  math.sum_of(heights, height => (height - mean) * (height - mean)) / F64(heights.size)
}
