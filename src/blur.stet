// The blur that a loop leaves, divided among its causes.
import math { tau }

// The mean square of the wavefront's error, in nm². Whole numbers make the parts add up exactly.
pub type Variance = Int where 0 <= it <= 1_000_000_000_000_000

pub fn round_variance(square_nm: F64) -> Variance {
  square_nm.round().to_int(0, 1_000_000_000_000_000) else panic("the night's ranges limit the blur")
}

pub data Blur { lag: Variance, noise: Variance, offset: Variance, detail: Variance }

pub fn Blur.total(self) -> Int {
  claim result == @lag + @noise + @offset + @detail

  @lag + @noise + @offset + @detail
}

// Divides a loop's blur. `quiet` is what it would leave without noise, and `on_target` is what it
// would leave if it were also guided on the target itself. `instant` is what the same mirror and
// sensor would leave on the target with neither noise nor lag.
//
// Any cause may help a little, and then costs nothing. A slow loop can average away false slopes
// that an instant one would follow, noise can nudge an actuator off the end of its travel, and an
// upwind star sees the air before the target does.
pub fn Blur.divide(
  total: Variance,
  quiet: Variance,
  on_target: Variance,
  instant: Variance,
) -> Blur {
  claim result.total() == total and result.noise == max(total - quiet, 0)
  claim result.offset == max(total - result.noise - on_target, 0)
  claim result.lag == max(total - result.noise - result.offset - instant, 0)

  // However much noise there is, none of it is blamed on lag, the offset or the mirror.
  claim result.lag + result.offset + result.detail <= quiet and result.detail <= instant

  // However far off the star is, none of that is blamed on lag or the mirror.
  claim result.lag + result.detail <= on_target

  // An offset that makes no difference gets no blame.
  claim if quiet <= on_target { result.offset == 0 }

  apart_from_noise = min(quiet, total)
  apart_from_star = min(on_target, apart_from_noise)
  detail = min(instant, apart_from_star)
  Blur {
    lag: apart_from_star - detail,
    noise: total - apart_from_noise,
    offset: apart_from_noise - apart_from_star,
    detail,
  }
}

// Returns the shares of lag, noise, offset and detail, in whole percents that add up to 100.
pub fn Blur.percents(self) -> (Int, Int, Int, Int)? {
  claim (result is none) == (@total() == 0)
  claim if result is some((lag, noise, offset, detail)) {
    lag + noise + offset + detail == 100
      and is_share(lag, @lag, @total())
      and is_share(noise, @noise, @total())
      and is_share(offset, @offset, @total())
      and is_share(detail, @detail, @total())
  }

  // Round the boundaries between the parts, and not the parts themselves.
  total = @total()
  if total == 0 { return none }
  after_lag = (100 * @lag + total / 2) / total
  after_noise = (100 * (@lag + @noise) + total / 2) / total
  after_offset = (100 * (@lag + @noise + @offset) + total / 2) / total
  (after_lag, after_noise - after_lag, after_offset - after_noise, 100 - after_offset)
}

// Whether `percent` is less than one point from the exact share.
spec fn is_share(percent: Int, part: Int, total: Int) -> Bool {
  (percent - 1) * total < 100 * part < (percent + 1) * total
}

// Returns the star's peak brightness as a share of a perfect image's, by Maréchal's approximation.
pub fn strehl_ratio(variance: Int, wavelength_nm: F64) -> F64 {
  (-F64(variance) * (tau / wavelength_nm).powi(2)).exp()
}
