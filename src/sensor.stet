// A Shack-Hartmann sensor. Each lenslet focuses its square of the opening into a spot, which moves
// with the wavefront's mean slope there.
//
// A slope is kept as a rise: how many nanometers the wavefront climbs across one lenslet. A frame's
// slopes are each lenslet's along x, and then each one's along y.
import math { pi }
import random
import ./air { Field, Wave, radians_per_arcsec, seeing_wavelength_nm }
import ./night { Magnitude, MinPhotons, Night, max_speed }
import ./pupil { Grid }

// The R band's middle, and the photons that a star of magnitude 0 sends in it, per m² and second.
const wavelength_nm = 650.0
const zero_magnitude_flux = 1e10

// A Gaussian's full width at half its height, in standard deviations.
const full_width = 2.3548

// The spot is found on 4 by 4 pixels, each half its width. This adds up their squared distances
// from the center along one axis, in spot widths.
const pixel_leverage = 5.0

pub type Sensor {
  pub readonly lenslets: Grid,
  throughput: F64,
  spot_width: F64,  // as the rise that would move the spot by its own width
  read_noise: F64,
}

// The opening is so narrow a ring that no lenslet is half lit.
pub type NoLenslets {}

pub fn Sensor.new(night: Night) -> Sensor {
  lenslets = Grid.new(night.telescope, night.sensor.lenslets_across)
  if lenslets.cells.is_empty() { fail NoLenslets {} }

  side = lenslets.spacing
  seeing = night.atmosphere.seeing_arcsec * radians_per_arcsec
    * (wavelength_nm / seeing_wavelength_nm).pow(-0.2)
  Sensor {
    lenslets,
    throughput: night.sensor.throughput,
    spot_width: wavelength_nm.hypot(seeing * side * 1e9),  // diffraction and seeing together
    read_noise: night.sensor.read_noise_e,
  }
}

// Returns the mean count for one frame, behind a lenslet that's fully lit.
pub fn Sensor.photons(self, magnitude: Magnitude, exposure_s: F64) -> F64 {
  flux = zero_magnitude_flux * (10.0).pow(-0.4 * magnitude)
  flux * @throughput * @lenslets.spacing * @lenslets.spacing * exposure_s
}

// Whether a lenslet that detects `photon_rate` in a second gets the least that it needs in a frame.
pub fn has_enough_photons(photon_rate: F64, speed: Int, least: MinPhotons) -> Bool {
  photon_rate / F64(speed) >= least
}

// Returns the highest speed that has enough photons, of those that the file allows, or 0 if none
// has. It searches, since `photon_rate / least` can round to the wrong side of a whole number.
pub fn top_speed(photon_rate: F64, least: MinPhotons) -> Int {
  claim result == 0 or photon_rate / F64(result) >= least
  claim every speed in 1..=max_speed {
    if photon_rate / F64(speed) >= least { speed <= result }
  }

  for speed in reverse 1..=max_speed {
    if has_enough_photons(photon_rate, speed, least) { return speed }
  }

  0
}

// Returns the standard deviation of a slope that's measured from this many photons.
fn Sensor.slope_error(self, photons: F64) -> F64 {
  from_photons = 1.0 / (full_width * full_width * photons)
  from_reading = pixel_leverage * (@read_noise / photons).powi(2)
  @spot_width * (from_photons + from_reading).sqrt()
}

// Returns what noise adds to one frame's slopes.
pub fn Sensor.noise(
  self,
  magnitude: Magnitude,
  exposure_s: F64,
  edit rng: random.Rng,
) -> List<F64> {
  photons = @photons(magnitude, exposure_s)
  errors = @lenslets.cells.map(cell => @slope_error(cell.lit * photons))
  (errors + errors).map(error => error * rng.normal())
}

// The air as the sensor sees it, in exposures of one length.
pub type View { along_x: Field, along_y: Field }

// Returns how much of a wave is left when it's averaged over this many radians of its phase.
fn smoothing(radians: F64) -> F64 {
  half = radians / 2.0  // Half of the smallest float is 0 too.
  if half == 0.0 { 1.0 } else { half.sin() / half }
}

// A wave's slope, averaged over a lenslet and an exposure, is a weaker wave a quarter turn ahead.
fn slope_wave(wave: Wave, wavenumber: F64, side: F64, exposure_s: F64) -> Wave {
  kept = smoothing(wave.kx * side) * smoothing(wave.ky * side) * smoothing(wave.rate * exposure_s)
  amplitude = wave.amplitude * wavenumber * side * kept
  Wave { ..wave, amplitude, phase: wave.phase + pi / 2.0 }
}

pub fn Sensor.view(self, waves: [Wave], exposure_s: F64) -> View {
  side = @lenslets.spacing
  View {
    along_x: Field.new(waves.map(wave => slope_wave(wave, wave.kx, side, exposure_s)), @lenslets),
    along_y: Field.new(waves.map(wave => slope_wave(wave, wave.ky, side, exposure_s)), @lenslets),
  }
}

// Returns the slopes, without noise, from the exposure whose middle is at this time.
pub fn View.slopes(self, seconds: F64) -> List<F64> { @along_x.at(seconds) + @along_y.at(seconds) }
