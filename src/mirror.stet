// The mirror's actuators. Only this module can move one, so their limits hold everywhere.

// How far an actuator can move the surface to either side of flat, in micrometers.
pub type Travel = F64 where 0.0 <= it <= 1000.0

pub type Mirror {
  pub readonly travel: Travel,
  pub readonly is_dead: List<Bool>,
  pub readonly positions: List<F64>,  // in micrometers from flat
}
  claim @positions.size == @is_dead.size

  // A dead actuator never moves.
  claim every i in 0..@positions.size {
    if @is_dead[i] { @positions[i] == 0.0 }
  }

  // No actuator goes beyond its travel.
  claim every i in 0..@positions.size { -@travel <= @positions[i] <= @travel }

pub fn Mirror.flat(travel: Travel, take is_dead: List<Bool>) -> Mirror {
  claim result.travel == travel and result.is_dead == old is_dead
  claim every position in result.positions { position == 0.0 }

  positions = List.filled(is_dead.size, 0.0)
  Mirror { travel, is_dead, positions }
}

// Whether `after` is `before` with each live actuator moved by `gain` times its error, or as far
// that way as it can go.
pub spec fn is_corrected(before: Mirror, after: Mirror, gain: F64, errors: [F64]) -> Bool {
  identical(after.travel, before.travel)
    and after.is_dead == before.is_dead
    and errors.size == before.positions.size
    and every i in 0..errors.size {
      wanted = before.positions[i] + gain * errors[i]
      reached = wanted.clamp(-before.travel, before.travel)
      identical(after.positions[i], if before.is_dead[i] { before.positions[i] } else { reached })
    }
}

pub fn Mirror.correct(edit self, gain: F64, errors: [F64]) {
  require errors.size == @positions.size
  claim is_corrected(old self, self, gain, errors)

  for i, error in errors {
    if @is_dead[i] { continue }
    wanted = @positions[i] + gain * error
    if wanted.is_nan() { panic("a correction isn't a number") }
    @positions[i] = wanted.clamp(-@travel, @travel)
  }
}
