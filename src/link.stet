// One direction of the link. A packet's fate depends only on the forecast, and on the times and
// sizes of the packets sent so far. Nothing here reads a clock or a random number.
import ./forecast { Forecast, has_sight }
import ./route { Ms }

pub const max_payload_size = 65_507  // the most that a UDP datagram holds
const header_size = 28  // IP and UDP add this to each packet, and it takes time to send too.
const max_queue_us = 2_000_000  // A packet that would wait longer for the transmitter is dropped.

pub type PayloadSize = Int where 0 <= it <= max_payload_size
pub type Loss = outage | congestion | voyage_over
pub type Fate = arrives(at: Ms) | lost(Loss)

// The transmitter's time is in microseconds, since a fast link sends many packets a millisecond.
pub type Link { busy_until_us: Size = 0, pub readonly last_arrival: Ms = 0 }

pub fn Link.new() -> Link { Link {} }

// Whether a satellite is in sight at every millisecond from `from` to `to`, including both.
pub spec fn is_in_sight_throughout(forecast: Forecast, from: Int, to: Int) -> Bool {
  every ms in from..=to { has_sight(forecast.voyage, ms / 1000) }
}

// Returns what first breaks the link between two times, including both.
fn first_break(forecast: Forecast, from_ms: Size, to_ms: Size) -> Loss? {
  claim (result is none)
    == every second in from_ms / 1000..=to_ms / 1000 { has_sight(forecast.voyage, second) }

  for second in from_ms / 1000..to_ms / 1000 + 1 {
    if second >= forecast.services.size { return :voyage_over }
    if forecast.services[second] is none { return :outage }
  }

  none
}

pub fn Link.carry(edit self, forecast: Forecast, sent: Ms, size: PayloadSize) -> Fate {
  // No packet crosses while every satellite is hidden.
  claim if result is :arrives(at) { is_in_sight_throughout(forecast, sent, at) }

  // Packets take time to cross, and arrive in the order that they were sent.
  claim if result is :arrives(at) { sent < at and old @last_arrival <= at == @last_arrival }
  claim if result is :lost(_) { @last_arrival == old @last_arrival }

  // An idle link doesn't lose a packet without a reason. Nothing takes ten minutes to cross.
  claim if old @busy_until_us <= sent * 1000
      and old @last_arrival <= sent
      and every second in sent / 1000..=sent / 1000 + 600 { has_sight(forecast.voyage, second) } {
    result is :arrives(_)
  }

  start_us = max(sent * 1000, @busy_until_us)
  if first_break(forecast, sent, sent) is some(loss) { return :lost(loss) }
  if start_us - sent * 1000 > max_queue_us { return :lost(:congestion) }
  if first_break(forecast, sent, start_us / 1000) is some(loss) { return :lost(loss) }

  // A kilobit a second is a bit a millisecond.
  service = forecast.services[start_us / 1_000_000] else panic("the link is up at the start")
  @busy_until_us = start_us + ((size + header_size) * 8 * 1000).ceil_div(service.kbps)

  // After a change to a nearer satellite, a packet waits for those that are ahead of it.
  arrival = max(@busy_until_us.ceil_div(1000) + service.delay_ms, @last_arrival)
  if first_break(forecast, sent, arrival) is some(loss) { return :lost(loss) }

  @last_arrival = arrival
  :arrives(arrival)
}
