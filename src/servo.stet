// The delayed feedback loop, which measures what the mirror has left and later corrects it.
import ./mirror { Mirror, is_corrected }
import ./plain_loop { PlainLoop }
import ./stability { Delay, Gain }

pub type Servo {
  pub readonly mirror: Mirror,
  pub readonly gain: Gain,
  pub readonly delay: Delay,

  // The measurements that are still too new to use, oldest first.
  waiting: List<List<F64>>,

  // The measurement from each frame so far, so its size is the next frame's number.
  measured: ProofOnly<List<List<F64>>>,
}
  claim @waiting.size == min(@measured.size, @delay)
  claim every i in 0..@waiting.size {
    identical(@waiting[i], @measured[@measured.size - @waiting.size + i])
  }

// Whether this servo is just where the plain loop is after its first `count` frames.
pub spec fn Servo.follows(self, plain: PlainLoop, count: Int) -> Bool {
  size = @mirror.positions.size
  @measured.size == count
    and @delay == plain.delay
    and identical(@gain, plain.gain)
    and identical(@mirror.travel, plain.start.travel)
    and @mirror.is_dead == plain.start.is_dead
    and every i in 0..size {
      identical(@mirror.positions[i], plain.position(count - 1, i))
    }
    and every frame, errors in @measured {
      errors.size == size and every i in 0..size {
        identical(errors[i], plain.reading(frame, i) - plain.position(frame, i))
      }
    }
}

pub fn Servo.new(take mirror: Mirror, gain: Gain, delay: Delay) -> Servo {
  claim result.measured.size == 0 and identical(result.mirror, old mirror)
  claim result.gain == gain and result.delay == delay

  Servo { mirror, gain, delay, waiting: [], measured: proof_only([]) }
}

// Moves the mirror to the shape that it holds during the next frame, and then measures that frame.
//
// `reading` is the shape that the sensor would ask for if the mirror were flat. The sensor is
// linear, so what it asks for with the mirror bent is that shape less the mirror's own.
pub fn Servo.run_frame(edit self, reading: [F64]) {
  require reading.size == @mirror.positions.size

  // The mirror waits until a measurement is old enough, and then uses exactly that one.
  spec frame = (old @measured).size
  claim if frame < @delay {
    identical(@mirror, old @mirror)
  } else {
    is_corrected(old @mirror, @mirror, @gain, (old @measured)[frame - @delay])
  }

  // Each frame adds one measurement, of its own reading, and changes none of the earlier ones.
  claim @measured.size == frame + 1 and identical(@measured[..frame], (old @measured)[..])
  claim every i in 0..reading.size {
    identical(@measured[frame][i], reading[i] - @mirror.positions[i])
  }

  claim @delay == old @delay and @gain == old @gain

  // For as long as it's given a plain loop's readings in order, it moves just as that loop does.
  claim every plain: PlainLoop {
    if (old self).follows(plain, frame) and identical(plain.readings.get(frame), reading) {
      @follows(plain, frame + 1)
    }
  }

  if @waiting.size == @delay { @mirror.correct(@gain, @waiting.remove(0)) }

  errors = List.filled_by(reading.size, i => reading[i] - @mirror.positions[i])
  @measured = proof_only(@measured + [errors])
  @waiting.push(errors)
}
