// What a caller has said and been told, and what it should have been told. Only proofs use this, so
// none of it is stored or worked out when the relay runs.
import ./call { Packet, Payload, Side }
import ./forecast { Forecast }
import ./link { Fate, Link, is_in_sight_throughout }
import ./route { Ms }

pub data Sending { forecast: Forecast, sender: Side, at: Ms, payload: Payload }

// `sendings` and `waits` are the caller's timed traffic. A wait is the time until which it asked
// for a packet. `fates` and `answers` are what it was told for each.
pub spec data History {
  sendings: List<Sending> = [],
  fates: List<Fate> = [],
  waits: List<Ms> = [],
  answers: List<Packet?> = [],
}

pub spec fn History.after_sending(self, sending: Sending, fate: Fate) -> History {
  History { ..self, sendings: @sendings + [sending], fates: @fates + [fate] }
}

pub spec fn History.after_waiting(self, until: Ms, answer: Packet?) -> History {
  History { ..self, waits: @waits + [until], answers: @answers + [answer] }
}

pub spec fn History.handed(self) -> [Packet] { @answers.filter_map(answer => answer) }

// `crossed` has a packet for each sending that was given an arrival time.
pub spec data Replay { link: Link, fates: List<Fate>, crossed: List<Packet> }

// Whether it was sent at that time with those bytes, and had a satellite in sight until it arrived.
pub spec fn has_crossed_in_sight(packet: Packet, sendings: [Sending]) -> Bool {
  any sending in sendings {
    sending.at == packet.sent
      and sending.payload == packet.payload
      and packet.sent < packet.arrives
      and is_in_sight_throughout(sending.forecast, packet.sent, packet.arrives)
  }
}

pub spec fn is_in_order(packets: [Packet]) -> Bool {
  every later in 0..packets.size {
    every earlier in 0..later { packets[earlier].arrives <= packets[later].arrives }
  }
}

// Sends each packet in turn over a new link.
pub spec fn replay(sendings: [Sending]) -> Replay {
  claim every packet in result.crossed { has_crossed_in_sight(packet, sendings) }
  claim is_in_order(result.crossed)
    and every packet in result.crossed { packet.arrives <= result.link.last_arrival }

  last = sendings.last() else return Replay { link: Link(), fates: [], crossed: [] }
  before = replay(sendings[..sendings.size - 1])
  (link, fate) = before.link.after_carrying(last.forecast, last.sender, last.at, last.payload.size)
    else return before
  crossed = match fate {
    :arrives(arrives) => before.crossed + [Packet { sent: last.at, arrives, payload: last.payload }]
    :lost(_) => before.crossed
  }

  Replay { link, fates: before.fates + [fate], crossed }
}

// `quiet_until` is the end of the latest wait that found no packet even on its way.
pub spec data Hindsight { answers: List<Packet?>, unread: List<Packet>, quiet_until: Int }

// Answers each wait with the oldest unread packet, if that's due. `crossed` has all of the
// partner's packets, including those that it had yet to send when the real answer was given.
pub spec fn hindsight(crossed: [Packet], waits: [Ms]) -> Hindsight {
  until = waits.last() else return Hindsight { answers: [], unread: crossed, quiet_until: 0 }
  before = hindsight(crossed, waits[..waits.size - 1])
  if before.unread.size == 0 {
    Hindsight {
      ..before,
      answers: before.answers + [none],
      quiet_until: max(before.quiet_until, until),
    }
  } else if before.unread[0].arrives > until {
    Hindsight { ..before, answers: before.answers + [none] }
  } else {
    Hindsight { ..before, answers: before.answers + [before.unread[0]], unread: before.unread[1..] }
  }
}

// One more packet changes no answer, so long as it arrives after the quiet.
pub proof fn later_packet_changes_no_answer(crossed: [Packet], packet: Packet, waits: [Ms]) {
  require packet.arrives > hindsight(crossed, waits).quiet_until

  spec before = hindsight(crossed, waits)
  claim hindsight(crossed + [packet], waits)
    == Hindsight { ..before, unread: before.unread + [packet], quiet_until: 0 }

  if waits.size > 0 {
    later_packet_changes_no_answer(crossed, packet, waits[..waits.size - 1])
  }
}
