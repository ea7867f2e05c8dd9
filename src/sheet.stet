// How the actuators bend the mirror's face, and so the wavefront.
//
// The face is a cubic B-spline of the actuators' positions. Pushing one actuator makes a bump
// that's a quarter as high at its neighbors, and is gone at theirs. Past the outer actuators the
// face runs on straight, so it can take any tilt exactly. A bump is a curve along x times the same
// curve along y, so most of the work here is along one axis.
import ./night { ActuatorCount, Diameter }
import ./pupil { Grid, midpoints }

// Light goes to the mirror and back, so a micrometer of surface is 2,000 nm of wavefront.
pub const nm_per_um = 2000.0

pub data Sheet { width: Diameter, across: ActuatorCount }

// The weights of some neighboring actuators along one axis. The other actuators' weights are 0.
pub data Span { first: Size, weights: List<F64> }

fn Span.of(weights: [F64]) -> Span {
  first = weights.find_where(weight => weight != 0.0) else return Span { first: 0, weights: [] }
  last = weights.find_last_where(weight => weight != 0.0) else panic("the first was found")
  Span { first, weights: copy weights[first..last + 1] }
}

pub fn Sheet.pitch(self) -> F64 { @width / F64(@across - 1) }

// Returns each actuator's weight in the face's height at x.
fn Sheet.weights_at(self, x: F64) -> List<F64> {
  place = (x + @width / 2.0) / @pitch()
  left = place.floor().to_int_clamped(0, @across - 2)  // The rim belongs to the gap inside it.
  t = place - F64(left)
  s = 1.0 - t
  (far_left, far_right) = (s * s * s / 6.0, t * t * t / 6.0)
  var weights = List.filled(@across, 0.0)
  weights[left] = 2.0 / 3.0 - t * t + 3.0 * far_right
  weights[left + 1] = 2.0 / 3.0 - s * s + 3.0 * far_left

  // A neighbor that would be off the grid is taken to be in line with the last two actuators.
  for (far, near, other, weight) in [
    (left - 1, left, left + 1, far_left),
    (left + 2, left + 1, left, far_right),
  ] {
    if 0 <= far < @across {
      weights[far] += weight
    } else {
      weights[near] += 2.0 * weight
      weights[other] -= weight
    }
  }

  weights
}

pub fn Sheet.height_at(self, x: F64) -> Span { Span.of(@weights_at(x)) }

// Returns the weights in the face's mean height, over a length that's centered on x.
pub fn Sheet.mean_height(self, x: F64, length: F64) -> Span {
  count = 16 * ((length / @pitch()).ceil().to_int(1, @across) else panic("it lies on the mirror"))
  samples = midpoints(length, count).map(offset => @weights_at(x + offset))
  Span.of(List.filled_by(@across, i => samples.sum(weights => weights[i]) / F64(count)))
}

// Returns the weights in how much the face rises, over a length that's centered on x.
pub fn Sheet.rise(self, x: F64, length: F64) -> Span {
  (start, end) = (@weights_at(x - length / 2.0), @weights_at(x + length / 2.0))
  Span.of(List.filled_by(@across, i => end[i] - start[i]))
}

// A sheet that's ready to be evaluated quickly at a grid's cells.
pub type Face { across: ActuatorCount, grid: Grid, spans: List<Span> }

pub fn Face.new(sheet: Sheet, take grid: Grid) -> Face {
  spans = grid.centers.map(x => sheet.height_at(x))
  Face { across: sheet.across, grid, spans }
}

// Returns how much of the wavefront the mirror removes at the center of each cell, in nanometers.
pub simd fn Face.wavefront(self, positions: [F64]) -> List<F64> {
  require positions.size == @across * @across

  var heights = List<F64>(), profile = List.filled(@across, 0.0)
  for cells in @grid.cells.chunks_by(cell => cell.row) {
    // Blend the nearest rows of actuators into one, which then serves this whole row of cells.
    rows = @spans[cells[0].row]
    profile.fill(0.0)
    for i, weight in rows.weights {
      row = positions[(rows.first + i) * @across..][..@across]
      for column in 0..@across { profile[column] += weight * row[column] }
    }

    for cell in cells {
      columns = @spans[cell.column]
      var height = 0.0
      for i, weight in columns.weights { height += weight * profile[columns.first + i] }
      heights.push(nm_per_um * height)
    }
  }

  heights
}
