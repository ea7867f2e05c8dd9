// Seeded turbulence, blown past the telescope.
//
// Each layer is a sum of plane waves with von Kármán's spectrum, which its wind carries along
// unchanged. Unlike a stored picture of the layer, that never repeats and is exact at any place and
// time, so every loop speed can be tried on the same air.
import math { pi, tau }
import random
import ./night { Atmosphere, Bearing, Layer, Offset }
import ./pupil { Grid }

// At (x, y) and time t, this adds amplitude * cos(kx * x + ky * y + phase - rate * t).
pub data Wave {
  amplitude: F64,
  kx: F64,
  ky: F64,
  phase: F64,
  rate: F64,
  layer_height_m: F64 = 0.0,  // along the line of sight
}

pub const radians_per_arcsec = pi / 648_000.0

// The wavelength at which seeing and the Fried parameter are stated.
pub const seeing_wavelength_nm = 500.0

// A layer has a wave for each of these narrow bands of frequency, which are in cycles a meter.
const band_count = 320
const lowest_frequency = 0.002
const highest_frequency = 200.0

// Turning each wave this far from the last spreads any run of them evenly over all directions.
const golden_turn = 0.6180339887498949 * pi

// Returns r0, the width over which the wavefront is good to about a radian, in meters.
pub fn fried_parameter(atmosphere: Atmosphere) -> F64 {
  0.98 * seeing_wavelength_nm * 1e-9 / (atmosphere.seeing_arcsec * radians_per_arcsec)
}

// Returns the wavefront's variance from all higher frequencies, in nm².
fn variance_above(atmosphere: Atmosphere, frequency: F64) -> F64 {
  flattened = frequency.hypot(1.0 / atmosphere.outer_scale_m)
  square_radians = 0.0863 * (fried_parameter(atmosphere) * flattened).pow(-5.0 / 3.0)
  square_radians * (seeing_wavelength_nm / tau).powi(2)
}

fn band_frequency(band: F64) -> F64 {
  lowest_frequency * (highest_frequency / lowest_frequency).pow(band / F64(band_count))
}

// Returns the x and y of a length that points along a bearing.
fn components(length: F64, toward_deg: Bearing) -> (F64, F64) {
  (length * toward_deg.to_radians().sin(), -length * toward_deg.to_radians().cos())
}

fn layer_waves(atmosphere: Atmosphere, layer: Layer, edit rng: random.Rng) -> List<Wave> {
  share = layer.weight / atmosphere.layers.sum(each => each.weight)
  (wind_x, wind_y) = components(layer.wind_m_s, layer.toward_deg)
  layer_height_m = layer.height_m else 0.0  // It's only left out if the star is on the target.
  first_direction = tau * rng.float()
  List.filled_by(band_count, band => {
    variance = variance_above(atmosphere, band_frequency(F64(band)))
      - variance_above(atmosphere, band_frequency(F64(band + 1)))
    wavenumber = tau * band_frequency(F64(band) + rng.float())
    direction = first_direction + golden_turn * F64(band)
    (kx, ky) = (wavenumber * direction.cos(), wavenumber * direction.sin())
    amplitude = (2.0 * share * variance).sqrt()
    rate = kx * wind_x + ky * wind_y
    Wave { amplitude, kx, ky, phase: tau * rng.float(), rate, layer_height_m }
  })
}

// Returns the waves of all the layers, with their amplitudes in nanometers.
pub fn turbulence(atmosphere: Atmosphere, edit rng: random.Rng) -> List<Wave> {
  var waves = List<Wave>()
  for layer in atmosphere.layers { waves.append(layer_waves(atmosphere, layer, edit rng)) }
  waves
}

// Returns the air that a star's light crosses, given the waves that the target's does. Each layer
// is met at a place that's displaced toward the star, by its height times the star's offset.
pub fn toward_star(waves: [Wave], offset_arcsec: Offset, toward_deg: Bearing) -> List<Wave> {
  if offset_arcsec == 0.0 { return copy waves }
  (x, y) = components(offset_arcsec * radians_per_arcsec, toward_deg)
  waves.map(wave => {
    Wave { ..wave, phase: wave.phase + wave.layer_height_m * (wave.kx * x + wave.ky * y) }
  })
}

// Waves that are ready to be added up quickly at a grid's cells.
pub type Field {
  waves: List<Wave>,
  grid: Grid,
  by_column: List<List<F64>>,  // each wave's cos(kx * x), and then each one's sin(kx * x)
  by_row: List<List<F64>>,     // the same for ky * y
}

fn cosines_and_sines(angles: [F64]) -> List<F64> {
  angles.map(angle => angle.cos()) + angles.map(angle => angle.sin())
}

pub fn Field.new(take waves: List<Wave>, take grid: Grid) -> Field {
  by_column = grid.centers.map(x => cosines_and_sines(waves.map(wave => wave.kx * x)))
  by_row = grid.centers.map(y => cosines_and_sines(waves.map(wave => wave.ky * y)))
  Field { waves, grid, by_column, by_row }
}

// Returns the sum of the waves at the center of each of the grid's cells.
//
// The rules for the cosine of a sum split each wave into a part for the time, one for the row and
// one for the column, so that a cell costs just a dot product.
pub simd fn Field.at(self, seconds: F64) -> List<F64> {
  count = @waves.size
  by_time = cosines_and_sines(@waves.map(wave => wave.phase - wave.rate * seconds))
  var heights = List<F64>(), weights = List.filled(2 * count, 0.0)
  for cells in @grid.cells.chunks_by(cell => cell.row) {
    by_row = @by_row[cells[0].row]
    for i, wave in @waves {
      (cos, sin) = (wave.amplitude * by_time[i], wave.amplitude * by_time[count + i])
      weights[i] = cos * by_row[i] - sin * by_row[count + i]
      weights[count + i] = -(sin * by_row[i] + cos * by_row[count + i])
    }

    for cell in cells { heights.push(math.dot(weights, @by_column[cell.column])) }
  }

  heights
}
