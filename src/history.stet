// What a caller has said and been told, and what it should have been told. Only proofs use this, so
// none of it is stored or worked out when the relay runs.
import ./call { Packet, Payload }
import ./forecast { Forecast }
import ./link { Fate, Link, is_in_sight_throughout }
import ./route { Ms }

pub data Sending { forecast: Forecast, at: Ms, payload: Payload }

// `fates` has the answer to each sending, and `answers` has the answer to each wait for a packet.
pub spec data History {
  sendings: List<Sending> = [],
  fates: List<Fate> = [],
  answers: List<Packet?> = [],
}

pub spec fn History.after_sending(self, sending: Sending, fate: Fate) -> History {
  History { ..self, sendings: @sendings + [sending], fates: @fates + [fate] }
}

pub spec fn History.after_waiting(self, answer: Packet?) -> History {
  History { ..self, answers: @answers + [answer] }
}

pub spec fn History.handed(self) -> [Packet] { @answers.filter_map(answer => answer) }

// `crossed` has a packet for each sending that was given an arrival time.
pub spec data Replay { link: Link, fates: List<Fate>, crossed: List<Packet> }

// Whether it was sent at that time with those bytes, and had a satellite in sight until it arrived.
pub spec fn has_crossed_in_sight(packet: Packet, sendings: [Sending]) -> Bool {
  any sending in sendings {
    sending.at == packet.sent
      and sending.payload == packet.payload
      and packet.sent < packet.arrives
      and is_in_sight_throughout(sending.forecast, packet.sent, packet.arrives)
  }
}

pub spec fn is_in_order(packets: [Packet]) -> Bool {
  every later in 0..packets.size {
    every earlier in 0..later { packets[earlier].arrives <= packets[later].arrives }
  }
}

// Sends each packet in turn over a new link.
pub spec fn replay(sendings: [Sending]) -> Replay {
  claim every packet in result.crossed { has_crossed_in_sight(packet, sendings) }
  claim is_in_order(result.crossed)
    and every packet in result.crossed { packet.arrives <= result.link.last_arrival }

  last = sendings.last() else return Replay { link: Link(), fates: [], crossed: [] }
  before = replay(sendings[..sendings.size - 1])
  (link, fate) =
    before.link.after_carrying(last.forecast, last.at, last.payload.size) else return before
  crossed = match fate {
    :arrives(arrives) => before.crossed + [Packet { sent: last.at, arrives, payload: last.payload }]
    :lost(_) => before.crossed
  }

  Replay { link, fates: before.fates + [fate], crossed }
}
