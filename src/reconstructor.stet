// Turns a frame's slopes into the actuator positions that would cancel them.
//
// It finds the shape whose own slopes are closest to the measured ones, by least squares, with a
// small cost for bending. That cost settles what the sensor can't see: ripples that are too fine
// for it, and the actuators outside the opening.
import ./banded { Matrix, Solver, Term }
import ./pupil { Grid }
import ./sheet { Sheet, Span, nm_per_um }

// The cost of bending, against that of a misfit. More smooths away real detail, and less lets more
// noise through.
const stiffness = 0.003

pub type Reconstructor {
  actuator_count: Size,
  slopes: List<List<Term>>,  // each slope of the face, as a weighted sum of the positions
  level: List<Term>,         // the face's mean height over the lenslets, in the same way
  solver: Solver,
}

// Combines weights for rows and for columns into weights for actuators.
fn terms(sheet: Sheet, rows: Span, columns: Span) -> List<Term> {
  var all = List<Term>()
  for i, row_weight in rows.weights {
    for j, column_weight in columns.weights {
      index = (rows.first + i) * sheet.across + columns.first + j
      all.push(Term { index, weight: row_weight * column_weight })
    }
  }

  all
}

// Returns the differences whose squares add up to a thin plate's bending energy.
fn bends(sheet: Sheet) -> List<List<Term>> {
  curve: List<F64> = [1.0, -2.0, 1.0]
  step: List<F64> = [1.0, -1.0].map(sign => sign * (2.0).pow(0.25))  // A twist counts twice.
  same: List<F64> = [1.0]
  var all = List<List<Term>>()
  for (down, along) in [(same, curve), (curve, same), (step, step)] {
    for row in 0..=sheet.across - down.size {
      for column in 0..=sheet.across - along.size {
        rows = Span { first: row, weights: down }
        all.push(terms(sheet, rows, Span { first: column, weights: along }))
      }
    }
  }

  all
}

fn reach(sums: [List<Term>]) -> Size {
  sums.filter_map(sum => (try sum.last()).index - (try sum.first()).index).max() else 0
}

pub fn Reconstructor.new(sheet: Sheet, lenslets: Grid) -> Reconstructor {
  require not lenslets.cells.is_empty()

  means = lenslets.centers.map(x => sheet.mean_height(x, lenslets.spacing))
  rises = lenslets.centers.map(x => sheet.rise(x, lenslets.spacing))
  slopes = lenslets.cells.map(cell => terms(sheet, means[cell.row], rises[cell.column]))
    + lenslets.cells.map(cell => terms(sheet, rises[cell.row], means[cell.column]))
  level = lenslets.cells
    .flat_map(cell => terms(sheet, means[cell.row], means[cell.column]))
    .map(term => Term { ..term, weight: term.weight / F64(lenslets.cells.size) })

  // Bending is measured over the coarser of the two grids, which is the finest detail in the loop.
  bend_cost = stiffness * max(lenslets.spacing / sheet.pitch(), 1.0).powi(2)
  bending = bends(sheet)
  actuator_count = sheet.across * sheet.across
  var matrix = Matrix.zero(actuator_count, max(reach(slopes), reach(bending)))
  for slope in slopes { matrix.add_square(slope, 1.0) }
  for bend in bending { matrix.add_square(bend, bend_cost) }

  // Nothing above depends on the mirror's overall height, so pin one actuator to fix it.
  matrix.add_square([Term { index: 0, weight: 1.0 }], 1.0)
  Reconstructor { actuator_count, slopes, level, solver: Solver.new(matrix) }
}

// Returns positions in micrometers. They're centered on flat, to make the most of the travel.
pub fn Reconstructor.positions(self, slopes: [F64]) -> List<F64> {
  require slopes.size == @slopes.size

  var positions = List.filled(@actuator_count, 0.0)
  for i, slope in slopes {
    surface_um = slope / nm_per_um
    for term in @slopes[i] { positions[term.index] += term.weight * surface_um }
  }

  @solver.solve(edit positions)
  level = @level.sum(term => term.weight * positions[term.index])
  positions.map(position => position - level)
}
