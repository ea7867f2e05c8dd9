// Says whether a run sees enough of the high air, which is what tells one star from another.
//
// The arithmetic is exact, on the numbers as the operator wrote them. In floats, a mean of winds
// that are all 15 m/s can come to just under 15, and a tiny weight times a height can come to 0.
import big { Nat }
import ./night { Layer }
import ./simulation { Seconds }

// How far the high air has to move.
const enough_m = 30.0

// The mean of the layers' wind speeds, each counted by its weight times its height, as a fraction.
pub type HighWind { counted_speeds: Nat, count: Nat }

pub fn HighWind.new(layers: [Layer]) -> HighWind {
  var counted_speeds = Nat.zero(), count = Nat.zero()
  for layer in layers {
    height_m = layer.height_m else panic("with a choice of stars, each layer has a height")
    share = exact(layer.weight).mul(exact(height_m))
    counted_speeds = counted_speeds.add(share.mul(exact(layer.wind_m_s)))
    count = count.add(share)
  }

  // Each factor brings its decimal places, so the count needs a third one too.
  HighWind { counted_speeds, count: count.mul(exact(1.0)) }
}

// Whether it moves far enough in this time. If no layer counts, any time is enough.
pub fn HighWind.is_enough(self, seconds: Seconds) -> Bool {
  @counted_speeds.mul(exact(seconds)).compare(@count.mul(exact(enough_m))) >= 0
}

// Returns the fewest whole seconds that are enough, or none if no run is that long.
pub fn HighWind.seconds_needed(self) -> Int? {
  claim if result is some(needed) { 1 <= needed <= 3600 and @is_enough(F64(needed)) }
  claim every seconds in 1..=3600 {
    if @is_enough(F64(seconds)) { result is some(needed) and needed <= seconds }
  }

  var whole = 1
  while Seconds.of(F64(whole)) is some(seconds) {
    if @is_enough(seconds) { return whole }
    whole += 1
  }

  none
}

// No float is printed with more decimal places than this.
const places = 324

// Returns the decimal that a float is printed as, such as 0.3 or 1.5e-7, in units of the last
// place.
fn exact(number: F64) -> Nat {
  require number >= 0.0

  printed = "{number}"
  (decimal, exponent) = printed.cut('e')
  (whole, after_point) = decimal.cut('.')
  fraction = after_point else ""
  digits = Nat.parse_decimal(whole + fraction) else panic("it has only digits")
  power = (exponent else "0").to_int() else panic("an exponent is a whole number")
  digits.mul(Nat.from_u64(10).pow(places + power - fraction.size))
}
