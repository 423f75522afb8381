// Carries real UDP datagrams over the link in real time, for software that knows nothing of the
// relay's protocol. Each is stamped as it's received, and from there it's treated as SEND treats
// it.
import error
import net
import queue { Queue }
import settings
import tasks
import ./call { Payload, Side }
import ./datagram { receive }
import ./forecast { Forecast }
import ./journal
import ./lane { Lane }
import ./protocol
import ./route { Ms }
import ./senders { Opened, Replies, Reply, Sender, Senders }

// With room for only one, a burst from the shore is read too slowly, and more of it overflows.
const max_waiting_replies = 64

// The ship's software sends to `ship` as if it were the server at `shore`.
pub type Ends { ship: net.Socket, shore: settings.Peer }

pub fn open(address: net.Address, shore: settings.Peer) -> Ends {
  ship = net.listen_udp(address.host, address.port)
  if senders.connect(shore) is none {
    fail error.other("the address in --live-shore can't be reached")
  }

  Ends { ship, shore }
}

// `departure` is when the voyage would have had to begin, for it to be where it is now.
type Passage { departure: MonotonicTime, senders: Senders, lanes: [Lane; 2] = [Lane(), Lane()] }

fn Passage.now_ms(self) -> Int { (Clock.monotonic() - @departure).ms() }

fn Passage.accept(
  edit self,
  forecast: Forecast,
  sender: Side,
  ship_address: net.Peer,
  take payload: Payload,
) {
  claim before Lane.send(_, _, side, _, address, bytes) {
    side == sender and address == ship_address and bytes == old payload
  }

  sent: Ms = min(@now_ms(), forecast.length_ms())
  size = payload.size
  fate = @lanes[Int(sender)].send(forecast, sender, sent, ship_address, payload)
  journal.add("{sender.name} at={sent} size={size} {protocol.fate_text(fate)}")
}

fn Passage.hand_over(
  edit self,
  ship: net.Socket,
  receiver: Side,
  ship_address: net.Peer,
  payload: [u8],
) {
  claim never uses Udp except [Udp.connect, Udp.reply, Udp.write]
  claim before Udp.reply(_, address, bytes) {
    receiver is :ship and address == ship_address and bytes == payload
  }

  claim before Udp.write(_, bytes) { receiver is :shore and bytes == payload }
  claim before Senders.send(_, address, _) { address == ship_address }

  is_sent = match receiver {
    :ship => Udp.reply(ship, ship_address, payload) is :sent
    :shore => @senders.send(ship_address, payload)
  }

  if not is_sent {
    Log.line("a datagram crossed, but couldn't be handed to the {receiver.name}")
  }
}

fn Passage.deliver_due(edit self, ship: net.Socket) {
  now = @now_ms()
  for sender in Side.all {
    while @lanes[Int(sender)].take_due(now) is some(parcel) {
      @hand_over(ship, sender.other(), parcel.ship_address, parcel.packet.payload)
    }
  }
}

fn Passage.time_to_next_arrival(self) -> Duration {
  next = @lanes.filter_map(each => each.next_arrival()).min() else return forever
  @departure + next * 1ms - Clock.monotonic()
}

fn carry_datagrams(ends: Ends, forecast: Forecast, start: Ms) {
  shore_side = Senders(ends.shore)
  :datagram(first, first_address) = receive(ends.ship) else return
  var passage = Passage { departure: Clock.monotonic() - start * 1ms, senders: shore_side }
  passage.accept(forecast, :ship, first_address, first)

  while not tasks.is_canceled() {
    passage.deliver_due(ends.ship)
    (from_ship, from_shore) = tasks.limit_waits(
      passage.time_to_next_arrival(),
      () => tasks.race(() => receive(ends.ship), () => passage.senders.next_reply()),
    )

    if from_ship is :broken or from_shore is :broken { return }
    if from_ship is :datagram(payload, ship_address) {
      passage.accept(forecast, :ship, ship_address, payload)
    }

    if from_shore is :datagram(payload, ship_address) {
      passage.accept(forecast, :shore, ship_address, payload)
    }
  }
}

// The ship's first datagram sets the clock going, at `start`. Returns when it's canceled, or when a
// socket breaks.
pub fn relay(ends: Ends, forecast: Forecast, start: Ms) {
  // All that it sends is the payload of a packet that a lane gave up, once the clock said it was
  // due, and under the ship address that the lane had for it.
  claim never uses Udp except [Udp.connect, Udp.receive, Passage.hand_over]
  claim before Passage.hand_over(_, _, _, ship_address, payload) {
    last Lane.take_due returned some(parcel)
      and last Passage.now_ms returned now
      and ship_address == parcel.ship_address
      and payload == parcel.packet.payload
      and parcel.packet.arrives <= now
  }

  // Nothing here writes to standard output, whose reader could hold the datagrams up.
  claim never uses Console
  claim never uses Stdout

  with Opened = Queue<Sender>.new(1), Replies = Queue<Reply>.new(max_waiting_replies) {
    tasks.cancel_when(() => carry_datagrams(ends, forecast, start), senders.read_replies)
  }
}
