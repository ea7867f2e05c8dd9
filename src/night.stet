// What the operator enters, as it's written in the night's JSON file.
//
// The ranges are far wider than any real telescope needs. They catch a wrong unit, and keep every
// number in the simulation finite.
import json { Json }
import ./mirror { Travel }
import ./stability { Delay, Gain }

pub data Night {
  telescope: Telescope,
  atmosphere: Atmosphere,
  guide_star: GuideStar? = none,
  guide_stars: Stars? = none,
  sensor: SensorLayout,
  mirror: MirrorLayout,
  control: Control,
}
  where (guide_star is none) != (guide_stars is none),
    "needs either guide_star or guide_stars, and not both",
    guide_stars is none or atmosphere.layers.all(layer => layer.height_m is not none),
    "with guide_stars, each of atmosphere.layers needs a height_m",
    guide_star is none or control.current?.star is none,
    "with guide_star, loop.current can't have a star",
    names_a_listed_star(control.current, guide_stars),
    "with guide_stars, loop.current needs a star that's exactly the name of one of them"

// Whether the current setting names one of the stars, if the file has both.
fn names_a_listed_star(current: CurrentSetting?, stars: Stars?) -> Bool {
  setting = current else return true
  listed = stars else return true
  listed.any(star => setting.star == star.name)
}

pub Night is Json {
  control as "loop"
  null_is_none = false
}

pub fn Night.has_star_list(self) -> Bool { @guide_stars is not none }

// Returns the stars to choose among. A `guide_star` is on the target.
pub fn Night.stars(self) -> List<Star> {
  claim if @guide_stars is some(listed) { identical(result[..], listed[..]) }
  claim if @guide_star is some(lone) {
    result.size == 1 and result[0].magnitude == lone.magnitude and result[0].offset_arcsec == 0.0
  }

  if @guide_stars is some(listed) { return copy listed }
  lone = @guide_star else panic("a night has one or the other")

  // A Star needs a name, but this one is never printed or looked up.
  [Star { name: "unnamed", magnitude: lone.magnitude, offset_arcsec: 0.0, toward_deg: 0.0 }]
}

// Returns the position among `stars()` of the one that the loop is guiding on now.
pub fn Night.current_star(self) -> Size {
  require @control.current is not none
  claim result < @stars().size
  claim if @guide_stars is some(listed) { @control.current?.star == listed[result].name }

  listed = @guide_stars else return 0
  listed.find_where(star => @control.current?.star == star.name) else panic("its star is listed")
}

pub data Telescope {
  diameter_m: Diameter,
  obstruction_m: Obstruction = 0.0,  // the diameter of the secondary mirror's shadow
  science_wavelength_nm: Wavelength = 2200.0,
} where obstruction_m <= 0.9 * diameter_m, "obstruction_m can be at most 90% of diameter_m"

pub type Diameter = F64 where 0.1 <= it <= 100.0
pub type Obstruction = F64 where 0.0 <= it <= 90.0
pub type Wavelength = F64 where 300.0 <= it <= 30_000.0

pub data Atmosphere {
  seeing_arcsec: Seeing,  // at 500 nm, along the line of sight
  outer_scale_m: OuterScale = 25.0,
  layers: List<Layer>,
} where layers.any(layer => layer.weight > 0.0), "needs a layer whose weight is above 0"

pub type Seeing = F64 where 0.01 <= it <= 20.0
pub type OuterScale = F64 where 1.0 <= it <= 1000.0

pub data Layer {
  weight: Weight,  // its part of the turbulence, relative to the other layers' weights
  wind_m_s: WindSpeed,
  toward_deg: Bearing,       // clockwise from the mirror's first row, which is north
  height_m: Height? = none,  // its distance along the line of sight
}

pub Layer is Json { null_is_none = false }

pub type Weight = F64 where 0.0 <= it <= 1e9
pub type WindSpeed = F64 where 0.0 <= it <= 500.0
pub type Bearing = F64 where -360.0 <= it <= 360.0
pub type Height = F64 where 0.0 <= it <= 100_000.0

pub data GuideStar { magnitude: Magnitude }  // in the R band

// A star that the loop could guide on.
pub data Star {
  name: Name,
  magnitude: Magnitude,
  offset_arcsec: Offset,  // from the target
  toward_deg: Bearing,    // from the target to the star
}

pub type Stars = List<Star>
  where 1 <= it.size <= 20, "needs 1 to 20 stars",
    it.all(star => it.count(other => other.name == star.name) == 1),
    "each star needs a name of its own"

pub type Name = Text
  where 1 <= it.size <= 40 and it.bytes.all(byte => byte is ' '..='~'),
    "must be 1 to 40 printable ASCII characters"

pub type Magnitude = F64 where -5.0 <= it <= 30.0
pub type Offset = F64 where 0.0 <= it <= 600.0

// A square grid of lenslets that just covers the opening.
pub data SensorLayout {
  lenslets_across: LensletCount,
  throughput: Throughput = 0.3,   // the share of the star's light that ends up detected
  read_noise_e: ReadNoise = 0.0,  // in electrons for each pixel and frame
  min_photons: MinPhotons = 1.0,  // the least that a fully lit lenslet must detect in a frame
}

pub type LensletCount = Int where 1 <= it <= 128
pub type Throughput = F64 where 0.0001 <= it <= 1.0
pub type ReadNoise = F64 where 0.0 <= it <= 1000.0
pub type MinPhotons = F64 where 0.0 <= it <= 1000.0

// A square grid of actuators, whose outer rows and columns touch the opening's rim.
pub data MirrorLayout {
  actuators_across: ActuatorCount,
  travel_um: Travel,
  dead: List<Actuator> = [],
}
  where dead.all(actuator => max(actuator.row, actuator.column) <= actuators_across),
    "a dead actuator's row and column can be at most actuators_across"

pub type ActuatorCount = Int where 2 <= it <= 129

// Rows are counted from 1 at the north, and columns from 1 at the west.
pub data Actuator { row: GridLine, column: GridLine }

pub type GridLine = Int where 1 <= it <= 129

// The loop's delay, the settings to try, and the one that's running now.
pub data Control {
  delay_frames: Delay,
  speeds_hz: Speeds,
  gains: Gains = usual_gains,
  current: CurrentSetting? = none,
}

pub Control is Json { null_is_none = false }

// Its speed and gain needn't be among those to try.
pub data CurrentSetting { star: Name? = none, speed_hz: Speed, gain: Gain }

pub CurrentSetting is Json { null_is_none = false }

pub const max_speed = 100_000

pub type Speed = Int where 1 <= it <= max_speed
pub type Speeds = List<Speed> where not it.is_empty(), "needs at least one speed"
pub type Gains = List<Gain> where not it.is_empty(), "needs at least one gain"

const usual_gains: List<Gain> = [
  0.01, 0.015, 0.02, 0.03, 0.05, 0.07, 0.1, 0.15, 0.2, 0.25, 0.3, 0.35, 0.4, 0.45, 0.5, 0.6, 0.7,
  0.8, 0.9, 1.0, 1.2, 1.4, 1.6,
]

// Rejects unknown names, so that a misspelled "dead" can't go unnoticed.
pub fn parse(source: [u8]) -> Night { json.decode_strict<Night>(source, accepts_non_finite: false) }

// Returns whether each actuator is dead, row by row.
pub fn MirrorLayout.dead_map(self) -> List<Bool> {
  claim result.size == @actuators_across * @actuators_across

  // The listed actuators are dead, and all the others are live.
  claim every row in 1..=@actuators_across {
    every column in 1..=@actuators_across {
      result[(row - 1) * @actuators_across + column - 1]
        == any actuator in @dead { actuator.row == row and actuator.column == column }
    }
  }

  across = @actuators_across
  var is_dead = List.filled(across * across, false)
  for actuator in @dead {
    is_dead[(actuator.row - 1) * across + actuator.column - 1] = true
  }

  is_dead
}
