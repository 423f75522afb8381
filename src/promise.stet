// The proof that a promised call gets through. Calls and the live relay both give their packets the
// fates in `replay`, in each direction, so it covers them all.
import ./call { Side }
import ./forecast { Forecast }
import ./history { Sending, replay }
import ./link { Link, PayloadSize, is_in_sight_throughout }
import ./route { Ms }
import ./windows { Plan, fits, is_good }

// Whether each packet is sent no sooner than the one before would finish at the plan's rate, with
// its headers, and they all lie between `start` and `end`.
spec fn keeps_pace(packets: [Sending], plan: Plan, start: Int, end: Int) -> Bool {
  every i, packet in packets {
    next = if i + 1 < packets.size { Int(packets[i + 1].at) } else { end }
    start <= packet.at and (packet.payload.size + 28) * 8 <= (next - packet.at) * plan.kbps
  }
}

// Whether none of the packets is lost, when they follow the earlier ones.
spec fn all_arrive(earlier: [Sending], packets: [Sending]) -> Bool {
  fates = replay(earlier + packets).fates
  every i in replay(earlier).fates.size..fates.size { fates[i] is :arrives(_) }
}

pub proof fn promised_call_gets_through(
  forecast: Forecast,
  plan: Plan,
  start: Int,
  earlier: [Sending],
  packets: [Sending],
) {
  require fits(forecast, plan, start, plan.length_ms, 0)
  require replay(earlier).link.idle_from() <= start
  require every packet in packets { identical(packet.forecast, forecast) }
  require keeps_pace(packets, plan, start, start + plan.length_ms)
  claim all_arrive(earlier, packets)

  link_keeps_up(forecast, plan, start, start + plan.length_ms, earlier, packets)
}

spec fn is_good_throughout(forecast: Forecast, plan: Plan, from_ms: Int, to_ms: Int) -> Bool {
  every second in from_ms / 1000..=to_ms / 1000 { is_good(forecast, plan, second) }
}

// Whether the link has transmitted everything by `end`, and it all lands within the plan's delay
// and the jitter. That can be after the window, but sight lasts until then, so waiting for it is
// safe.
spec fn has_kept_up(link: Link, forecast: Forecast, plan: Plan, end: Int) -> Bool {
  link.busy_until_us <= end * 1000
    and link.last_arrival <= end + plan.delay_ms + forecast.jitter_ms
    and is_in_sight_throughout(forecast, end + 1, link.last_arrival)
}

proof fn link_keeps_up(
  forecast: Forecast,
  plan: Plan,
  start: Int,
  end: Int,
  earlier: [Sending],
  packets: [Sending],
) {
  require is_good_throughout(forecast, plan, start, end + plan.delay_ms)
  require replay(earlier).link.idle_from() <= start <= end
  require every packet in packets { identical(packet.forecast, forecast) }
  require keeps_pace(packets, plan, start, end)
  claim all_arrive(earlier, packets)
    and has_kept_up(replay(earlier + packets).link, forecast, plan, end)

  if packets.last() is some(last) {
    rest = packets[..packets.size - 1]
    link_keeps_up(forecast, plan, start, last.at, earlier, rest)
    packet_keeps_up(
      replay(earlier + rest).link,
      forecast,
      plan,
      last.sender,
      last.at,
      last.payload.size,
      end,
    )
  }
}

// Times of sending are whole milliseconds, so rounding a packet's time up to a microsecond never
// makes the next one wait.
proof fn packet_keeps_up(
  link: Link,
  forecast: Forecast,
  plan: Plan,
  sender: Side,
  sent: Ms,
  size: PayloadSize,
  end: Int,
) {
  require is_good_throughout(forecast, plan, sent, end + plan.delay_ms)
  require has_kept_up(link, forecast, plan, sent) and (size + 28) * 8 <= (end - sent) * plan.kbps
  claim if link.after_carrying(forecast, sender, sent, size) is some((after, fate)) {
    fate is :arrives(_) and has_kept_up(after, forecast, plan, end)
  }
}
