// The proof that jitter does no harm: it loses no packet, and delays none by more than its most.
// Calls and the live relay both give their packets the fates in `replay`, so it covers them all.
import ./call { Side }
import ./forecast { Forecast }
import ./history { Sending, replay }
import ./link { Fate, Link, PayloadSize, is_in_sight_throughout }
import ./route { Ms }

// Whether `steady` is the same link, but without the jitter.
spec fn is_steadied(jittery: Forecast, steady: Forecast) -> Bool {
  identical(jittery.voyage, steady.voyage) and steady.jitter_ms == 0
}

// Whether both are lost, or both arrive and the first is no earlier, and at most so much later.
spec fn is_only_delayed(fate: Fate, without: Fate, most_ms: Int) -> Bool {
  :arrives(due) = without else return fate is :lost(_)
  fate is :arrives(at) and due <= at <= due + most_ms
}

// Whether the jittery link's transmitter is just as busy, and its latest packet lands at most its
// jitter later, with sight until then.
spec fn is_in_step(link: Link, without: Link, jittery: Forecast, now: Int) -> Bool {
  link.busy_until_us == without.busy_until_us
    and without.last_arrival <= link.last_arrival <= without.last_arrival + jittery.jitter_ms
    and is_in_sight_throughout(jittery, now + 1, link.last_arrival)
}

pub proof fn jitter_only_delays(
  jittery: Forecast,
  steady: Forecast,
  packets: [Sending],
  twins: [Sending],
) {
  require is_steadied(jittery, steady)
  require every i in 1..packets.size { packets[i - 1].at <= packets[i].at }
  require packets.size == twins.size and every i, packet in packets {
    identical(packet.forecast, jittery)
      and identical(twins[i], Sending { ..packet, forecast: steady })
  }

  spec (jittered, without) = (replay(packets), replay(twins))
  claim jittered.fates.size == packets.size == without.fates.size
    and every i, fate in jittered.fates {
      is_only_delayed(fate, without.fates[i], jittery.jitter_ms)
    }

  claim is_in_step(jittered.link, without.link, jittery, packets.last()?.at else 0)

  if packets.last() is some(last) {
    (earlier, earlier_twins) = (packets[..packets.size - 1], twins[..twins.size - 1])
    jitter_only_delays(jittery, steady, earlier, earlier_twins)
    packet_is_only_delayed(
      replay(earlier).link,
      replay(earlier_twins).link,
      jittery,
      steady,
      last.sender,
      last.at,
      last.payload.size,
    )
  }
}

proof fn packet_is_only_delayed(
  link: Link,
  without: Link,
  jittery: Forecast,
  steady: Forecast,
  sender: Side,
  sent: Ms,
  size: PayloadSize,
) {
  require is_steadied(jittery, steady) and is_in_step(link, without, jittery, sent)
  claim link.after_carrying(jittery, sender, sent, size) is some((after, fate))
    and without.after_carrying(steady, sender, sent, size) is some((twin_after, twin_fate))
    and is_only_delayed(fate, twin_fate, jittery.jitter_ms)
    and is_in_step(after, twin_after, jittery, sent)
}
