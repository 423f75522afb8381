// One direction of the live link, with the packets that are on their way.
import net
import ./call { Packet, Payload, Side }
import ./forecast { Forecast }
import ./history { Sending, has_crossed_in_sight, replay }
import ./link { Fate, Link }
import ./route { Ms }

// `ship_address` is the ship's end of the packet's way, whether it's from there or for there.
pub data Parcel { packet: Packet, ship_address: net.Peer }

pub type Lane {
  link: Link = Link(),
  in_flight: Deque<Parcel> = Deque(),
  sendings: ProofOnly<List<Sending>> = proof_only([]),
  handed: ProofOnly<List<Packet>> = proof_only([]),
}
  // It carries just what a call would, and hands that over once, unchanged and in order.
  claim @link == replay(@sendings).link
  claim @handed + @in_flight.items().map(parcel => parcel.packet) == replay(@sendings).crossed

pub fn Lane.new() -> Lane {
  claim result.sendings.size == 0

  Lane {}
}

pub fn Lane.send(
  edit self,
  forecast: Forecast,
  sender: Side,
  sent: Ms,
  ship_address: net.Peer,
  take payload: Payload,
) -> Fate {
  claim identical(
    @sendings,
    old @sendings + [Sending { forecast, sender, at: sent, payload: old payload }],
  )
  claim result == replay(@sendings).fates.last() and @handed == old @handed

  // A packet that's given an arrival time keeps its address, and so do those ahead of it.
  claim @in_flight.items()
    == old @in_flight.items() + match result {
      :arrives(arrives) => [
        Parcel { packet: Packet { sent, arrives, payload: old payload }, ship_address },
      ]
      :lost(_) => []
    }

  fate = @link.carry(forecast, sender, sent, payload.size)
  @sendings = proof_only(@sendings + [Sending { forecast, sender, at: sent, payload }])
  if fate is :arrives(arrives) {
    @in_flight.push_back(Parcel { packet: Packet { sent, arrives, payload }, ship_address })
  }

  fate
}

pub fn Lane.next_arrival(self) -> Ms? { @in_flight.first()?.packet.arrives }

// Returns the next packet, if it has arrived by `now`.
pub fn Lane.take_due(edit self, now: Int) -> Parcel? {
  claim identical(@sendings, old @sendings)
  claim old @in_flight.items()
    == if result is some(parcel) { [parcel] + @in_flight.items() } else { @in_flight.items() }
  claim if result is some(Parcel { packet, .. }) {
    @handed == old @handed + [packet]
      and packet.arrives <= now
      and has_crossed_in_sight(packet, @sendings)
  } else {
    @handed == old @handed and every parcel in @in_flight.items() { parcel.packet.arrives > now }
  }

  if (try @next_arrival()) > now { return none }
  parcel = @in_flight.pop_front() else panic("the lane has a first packet")
  @handed = proof_only(@handed + [parcel.packet])
  parcel
}
