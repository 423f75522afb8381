// The extra delay that makes the link wobble. It looks random, but the same traffic always gets the
// same, in any call and live.
import random
import ./call { Side }
import ./link { PayloadSize }
import ./route { Ms }

pub type JitterMs = Int where 0 <= it <= 1000

// No two packets start to be transmitted at the same microsecond in one direction, so each has a
// draw of its own.
pub fn extra_ms(most: JitterMs, sender: Side, start_us: Int) -> JitterMs {
  claim result <= most

  var rng = random.stream(Int(sender), start_us)
  rng.below(most + 1)
}

// Packets that wait for a late one would all arrive with it, and could overflow the receiver's
// socket. So once it has this much to read, at a kilobyte a millisecond, the rest are spread out.
const max_bunch_kb = 32

// That's a full bunch and the largest packet. A receiver that keeps up with more reads faster.
const max_unread_kb = 100

type UnreadKb = Int where 0 <= it <= max_unread_kb

// As of the latest packet to arrive. `steady` is when its satellite alone would have brought it.
pub type Bunch { pub readonly steady: Ms, pub readonly unread_kb: UnreadKb }

pub const no_bunch: Bunch = Bunch { steady: 0, unread_kb: 0 }

// Returns the extra delay of the next packet: the one that's `drawn`, or more if it has to keep
// its distance from the one that arrives at `ahead`. Three quarters of their steady gap is always
// enough, so that even a heavy stream can catch up, and goes on wobbling.
pub fn Bunch.spread(self, most: JitterMs, drawn: JitterMs, steady: Ms, ahead: Ms) -> JitterMs {
  claim drawn <= result <= max(drawn, most)

  // A packet that's sent alone, or that finds no crowd, is held no longer than order requires.
  claim if steady - @steady >= most or @unread_kb <= max_bunch_kb {
    max(steady + result, ahead) == max(steady + drawn, ahead)
  }

  if steady - @steady >= most { return drawn }
  gap_ms = min(@unread_kb - max_bunch_kb, steady * 3 / 4 - @steady * 3 / 4)
  max(drawn, min(ahead + gap_ms - steady, most))
}

// Adds a packet that arrives `gap_ms` after the one ahead. Even an empty one takes up room.
pub fn Bunch.after(self, steady: Ms, gap_ms: Ms, size: PayloadSize) -> Bunch {
  unread_kb = max(@unread_kb - gap_ms, 0) + size / 1000 + 1
  Bunch { steady, unread_kb: min(unread_kb, max_unread_kb) }
}
