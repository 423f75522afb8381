// The extra delay that makes the link wobble. It looks random, but the same traffic always gets the
// same, in any call and live.
import random
import ./call { Side }

pub type JitterMs = Int where 0 <= it <= 1000

// No two packets start to be transmitted at the same microsecond in one direction, so each has a
// draw of its own.
pub fn extra_ms(most: JitterMs, sender: Side, start_us: Int) -> JitterMs {
  claim result <= most

  var rng = random.stream(Int(sender), start_us)
  rng.below(most + 1)
}
