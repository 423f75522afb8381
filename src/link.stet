// One direction of the link. A packet's fate depends only on the forecast, on which side sends it,
// and on the times and sizes of the packets sent so far. Nothing here reads a clock.
import ./call { Side }
import ./forecast { Forecast, has_sight }
import ./jitter { Bunch, JitterMs }
import ./route { Ms }
import ./sky { Service }

pub const max_payload_size = 65_507  // the most that a UDP datagram holds
const header_size = 28  // IP and UDP add this to each packet, and it takes time to send too.
const max_queue_us = 2_000_000  // A packet that would wait longer for the transmitter is dropped.

pub type PayloadSize = Int where 0 <= it <= max_payload_size
pub type Loss = outage | congestion | voyage_over
pub type Fate = arrives(at: Ms) | lost(Loss)

// The transmitter's time is in microseconds, since a fast link sends many packets a millisecond.
pub type Link {
  pub readonly busy_until_us: Size = 0,
  pub readonly last_arrival: Ms = 0,
  pub readonly bunch: Bunch = jitter.no_bunch,
}

// The millisecond from which nothing is being transmitted, and nothing is on its way.
pub spec fn Link.idle_from(self) -> Int { max(@busy_until_us.ceil_div(1000), @last_arrival) }

pub fn Link.new() -> Link {
  claim result.idle_from() == 0

  Link {}
}

// Whether a satellite is in sight at every millisecond from `from` to `to`, including both.
pub spec fn is_in_sight_throughout(forecast: Forecast, from: Int, to: Int) -> Bool {
  every ms in from..=to { has_sight(forecast.voyage, ms / 1000) }
}

// Whether this is the least number of microseconds in which the packet and its headers can be sent.
spec fn is_time_to_send(us: Int, size: Int, service: Service) -> Bool {
  (us - 1) * service.kbps < (size + 28) * 8000 <= us * service.kbps
}

// Whether the link's next packet arrives when it's due, once its `drawn` delay has been spread, or
// else as late as sight lasts, but no earlier than with no extra delay. It's only lost if sight
// doesn't last until then.
spec fn Link.is_on_time(
  self,
  fate: Fate,
  forecast: Forecast,
  sent: Int,
  steady: Int,
  drawn: JitterMs,
) -> Bool {
  earliest = max(steady, @last_arrival)
  :arrives(at) = fate else return not is_in_sight_throughout(forecast, sent, earliest)
  if not earliest <= at { return false }

  due = max(steady + @bunch.spread(forecast.jitter_ms, drawn, steady, @last_arrival), @last_arrival)
  at <= due and (at == due or not has_sight(forecast.voyage, (at + 1) / 1000))
}

// Returns what first breaks the link between two times, including both.
fn first_break(forecast: Forecast, from_ms: Size, to_ms: Size) -> Loss? {
  claim (result is none)
    == every second in from_ms / 1000..=to_ms / 1000 { has_sight(forecast.voyage, second) }
  claim if from_ms <= to_ms {
    (result is none) == is_in_sight_throughout(forecast, from_ms, to_ms)
  }

  for second in from_ms / 1000..to_ms / 1000 + 1 {
    prove if from_ms <= to_ms and is_in_sight_throughout(forecast, from_ms, to_ms) {
      has_sight(forecast.voyage, max(second * 1000, from_ms) / 1000)
    }

    if second >= forecast.services.size { return :voyage_over }
    if forecast.services[second] is none { return :outage }
  }

  none
}

// Returns when a packet arrives that's `extra_ms` later than `steady`. That delay is cut short
// where sight ends, since losing the packet could break a promised call. It's a second at most, so
// sight can then only end with the second that `steady` is in.
fn arrival_within_sight(forecast: Forecast, steady: Ms, extra_ms: JitterMs) -> Int {
  if first_break(forecast, steady, steady + extra_ms) is none { return steady + extra_ms }
  steady / 1000 * 1000 + 999
}

pub fn Link.carry(
  edit self,
  forecast: Forecast,
  sender: Side,
  sent: Ms,
  size: PayloadSize,
) -> Fate {
  // Every packet is given a fate.
  claim never panics
  claim terminates

  // No packet crosses while every satellite is hidden.
  claim if result is :arrives(at) { is_in_sight_throughout(forecast, sent, at) }

  // Packets take time to cross, and arrive in the order that they were sent.
  claim if result is :arrives(at) { sent < at and old @last_arrival <= at == @last_arrival }
  claim if result is :lost(_) { @last_arrival == old @last_arrival }

  // An idle link doesn't lose a packet without a reason. Nothing takes ten minutes to cross.
  claim if (old self).idle_from() <= sent
      and every second in sent / 1000..=sent / 1000 + 600 { has_sight(forecast.voyage, second) } {
    result is :arrives(_)
  }

  // Whatever it has carried or lost, a link is idle again ten minutes after its latest packet.
  claim @idle_from() <= max((old self).idle_from(), sent + 600_000)

  // A packet is transmitted if its turn comes within two seconds, and the link stays up until then.
  // Any other takes none of the transmitter's time.
  spec turn_us = max(sent * 1000, old @busy_until_us)
  spec is_congested = turn_us > (sent + 2000) * 1000
  spec is_transmitted = not is_congested and is_in_sight_throughout(forecast, sent, turn_us / 1000)
  claim (result is :lost(:congestion)) == (is_congested and has_sight(forecast.voyage, sent / 1000))
  claim if not is_transmitted { result is :lost(_) and self == old self }

  // It takes just as long as its bits need, whatever the jitter. Then it arrives after the
  // satellite's delay and its own extra one, or with the packet ahead if that's later. The extra
  // delay is the drawn one, lengthened to spread out a bunch, and cut short where sight ends.
  spec drawn = jitter.draw_ms(forecast.jitter_ms, sender, turn_us)
  claim if is_transmitted {
    forecast.services[turn_us / 1_000_000] is some(service)
      and is_time_to_send(@busy_until_us - turn_us, size, service)
      and (old self).is_on_time(
        result,
        forecast,
        sent,
        @busy_until_us.ceil_div(1000) + service.delay_ms,
        drawn,
      )
  }

  // The next packet is spread from the latest that arrived, and never from one that was lost.
  claim if result is :lost(_) { @bunch == old @bunch }
  claim if result is :arrives(_) {
    forecast.services[turn_us / 1_000_000] is some(service)
      and @bunch.steady == @busy_until_us.ceil_div(1000) + service.delay_ms
  }

  start_us = max(sent * 1000, @busy_until_us)
  if first_break(forecast, sent, sent) is some(loss) { return :lost(loss) }
  if start_us - sent * 1000 > max_queue_us { return :lost(:congestion) }
  if first_break(forecast, sent, start_us / 1000) is some(loss) { return :lost(loss) }

  // A kilobit a second is a bit a millisecond.
  service = forecast.services[start_us / 1_000_000] else panic("the link is up at the start")
  @busy_until_us = start_us + ((size + header_size) * 8 * 1000).ceil_div(service.kbps)

  // A packet waits for those ahead of it, which may have had more jitter or a further satellite.
  steady = @busy_until_us.ceil_div(1000) + service.delay_ms
  if first_break(forecast, sent, max(steady, @last_arrival)) is some(loss) { return :lost(loss) }

  drawn_ms = jitter.draw_ms(forecast.jitter_ms, sender, start_us)
  extra_ms = @bunch.spread(forecast.jitter_ms, drawn_ms, steady, @last_arrival)
  arrival = max(arrival_within_sight(forecast, steady, extra_ms), @last_arrival)
  @bunch = @bunch.after(steady, arrival - @last_arrival, size)
  @last_arrival = arrival
  :arrives(arrival)
}

// This is `carry` in a form that a claim can call. To a proof, it's none if `carry` doesn't return.
pub fn Link.after_carrying(
  self,
  forecast: Forecast,
  sender: Side,
  sent: Ms,
  size: PayloadSize,
) -> (Link, Fate)? {
  var after = copy self
  fate = after.carry(forecast, sender, sent, size)
  (after, fate)
}
