// The extra delay that makes the link wobble. It looks random, but the same traffic always gets the
// same, in any call and live. It's found in two steps.
//
// First `draw_ms` draws a delay for the packet. But packets stay in order, so those that wait for a
// late one would all arrive with it, and could overflow the receiver's socket. So `Bunch.spread`
// may then lengthen the drawn delay, to keep them apart.
import random
import ./call { Side }
import ./link { PayloadSize }
import ./route { Ms }

pub type JitterMs = Int where 0 <= it <= 1000

// No two packets start to be transmitted at the same microsecond in one direction, so each has a
// draw of its own.
pub fn draw_ms(most: JitterMs, sender: Side, start_us: Int) -> JitterMs {
  claim result <= most

  var rng = random.stream(Int(sender), start_us)
  rng.below(most + 1)
}

// The link can't see the receiver's socket, so it supposes that it's read this fast.
const read_kb_per_ms = 1

// Packets may arrive together until the receiver has this much to read.
const max_bunch_kb = 32

// The count of what's unread stops here, with room for a full bunch and the largest packet. Only a
// stream that's faster than `read_kb_per_ms` gets so far, and software that expects such a stream
// must read faster too. Counting on would spread its packets long after it had caught up.
const max_unread_kb = 100

type UnreadKb = Int where 0 <= it <= max_unread_kb

// What the receiver has to read when the latest packet arrives. `steady` is when that packet would
// have arrived with no extra delay, and none ahead of it to wait for.
pub type Bunch { pub readonly steady: Ms, pub readonly unread_kb: UnreadKb }

pub const no_bunch: Bunch = Bunch { steady: 0, unread_kb: 0 }

// Returns how long after the latest packet the next should arrive. That's when the receiver is down
// to a full bunch, so it's 0 or less if there's no crowd. But three quarters of their steady gap is
// always enough, so that even a heavy stream can catch up, and goes on wobbling.
fn Bunch.wanted_gap_ms(self, steady: Ms) -> Int {
  reading_ms = (@unread_kb - max_bunch_kb) / read_kb_per_ms

  // Each time is rounded, and not the gap, so that a stream's gaps add up to three quarters of its
  // length. Otherwise every gap of 1 ms would become 0, and a fast stream wouldn't be spread at
  // all.
  shortened_gap_ms = steady * 3 / 4 - @steady * 3 / 4
  min(reading_ms, shortened_gap_ms)
}

// Returns the extra delay of the next packet: the one that's `drawn`, or up to `most` if it has to
// keep its distance from the latest, which arrives at `ahead`.
pub fn Bunch.spread(self, most: JitterMs, drawn: JitterMs, steady: Ms, ahead: Ms) -> JitterMs {
  claim drawn <= result <= max(drawn, most)

  // A packet that's sent alone, or that finds no crowd, is held no longer than order requires.
  claim if steady - @steady >= most or @unread_kb <= max_bunch_kb {
    max(steady + result, ahead) == max(steady + drawn, ahead)
  }

  if steady - @steady >= most { return drawn }
  max(drawn, min(ahead + @wanted_gap_ms(steady) - steady, most))
}

// Adds a packet that arrives `gap_ms` after the one ahead. Even an empty one takes up room.
pub fn Bunch.after(self, steady: Ms, gap_ms: Ms, size: PayloadSize) -> Bunch {
  unread_kb = max(@unread_kb - gap_ms * read_kb_per_ms, 0) + size / 1000 + 1
  Bunch { steady, unread_kb: min(unread_kb, max_unread_kb) }
}
