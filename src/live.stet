// Carries real UDP datagrams over the link in real time, for software that knows nothing of the
// relay's protocol. Each is stamped as it's received, and from there it's treated as SEND treats
// it.
import error
import net
import settings
import tasks
import ./call { Payload, Side }
import ./forecast { Forecast }
import ./journal
import ./lane { Lane }
import ./link
import ./protocol
import ./route { Ms }

// The ship's software sends to `ship` as if it were the shore's server, which `shore` reaches.
pub type Sockets { ship: net.Socket, shore: net.Socket }

pub fn open(address: net.Address, server: settings.Peer) -> Sockets {
  ship = net.listen_udp(address.host, address.port)
  :ok(shore) = Udp.connect(server.host, server.port)
    else fail error.other("the address in --live-shore can't be reached")
  Sockets { ship, shore }
}

// `departure` is when the voyage would have had to begin, for it to be where it is now.
type Passage {
  departure: MonotonicTime,
  ship_address: net.Peer,
  lanes: [Lane; 2] = [Lane(), Lane()],
}

fn Passage.now_ms(self) -> Int { (Clock.monotonic() - @departure).ms() }

fn Passage.accept(edit self, forecast: Forecast, sender: Side, take payload: Payload) {
  claim before Lane.send(_, _, _, bytes) { bytes == old payload }

  sent: Ms = min(@now_ms(), forecast.length_ms())
  size = payload.size
  fate = @lanes[Int(sender)].send(forecast, sent, payload)
  journal.add("{sender.name} at={sent} size={size} {protocol.fate_text(fate)}")
}

fn Passage.hand_over(self, sockets: Sockets, receiver: Side, payload: [u8]) {
  claim never uses Udp except [Udp.reply, Udp.write]
  claim before Udp.reply(_, _, bytes) { receiver is :ship and bytes == payload }
  claim before Udp.write(_, bytes) { receiver is :shore and bytes == payload }

  is_sent = match receiver {
    :ship => Udp.reply(sockets.ship, @ship_address, payload) is :sent

    // The first write may only report that an earlier datagram found nobody listening.
    :shore =>
      Udp.write(sockets.shore, payload) is :sent or Udp.write(sockets.shore, payload) is :sent
  }

  if not is_sent {
    Log.line("a datagram crossed, but couldn't be handed to the {receiver.name}")
  }
}

fn Passage.deliver_due(edit self, sockets: Sockets) {
  now = @now_ms()
  for sender in Side.all {
    while @lanes[Int(sender)].take_due(now) is some(packet) {
      @hand_over(sockets, sender.other(), packet.payload)
    }
  }
}

fn Passage.time_to_next_arrival(self) -> Duration {
  next = @lanes.filter_map(each => each.next_arrival()).min() else return forever
  @departure + next * 1ms - Clock.monotonic()
}

type Received = datagram(Payload, net.Peer) | nothing | broken

fn receive(socket: net.Socket) -> Received {
  var bytes = List<u8>()
  match Udp.receive(socket, edit bytes, link.max_payload_size) {
    :ok(_, sender) => :datagram(bytes, sender)
    :refused | :timed_out | :canceled => :nothing
    :closed | :malformed => :broken
  }
}

// The ship's first datagram sets the clock going, at `start`. Replies go to wherever the ship last
// sent from. Returns when it's canceled, or when a socket breaks.
pub fn relay(sockets: Sockets, forecast: Forecast, start: Ms) {
  // All that it sends is the payload of a packet that a lane gave up, once the clock said it was
  // due.
  claim never uses Udp except [Udp.receive, Passage.hand_over]
  claim before Passage.hand_over(_, _, _, payload) {
    last Lane.take_due returned some(packet)
      and last Passage.now_ms returned now
      and payload == packet.payload
      and packet.arrives <= now
  }

  // Nothing here writes to standard output, whose reader could hold the datagrams up.
  claim never uses Console
  claim never uses Stdout

  :datagram(first, ship_address) = receive(sockets.ship) else return
  var passage = Passage { departure: Clock.monotonic() - start * 1ms, ship_address }
  passage.accept(forecast, :ship, first)

  while not tasks.is_canceled() {
    passage.deliver_due(sockets)
    (from_ship, from_shore) = tasks.limit_waits(
      passage.time_to_next_arrival(),
      () => tasks.race(() => receive(sockets.ship), () => receive(sockets.shore)),
    )

    if from_ship is :broken or from_shore is :broken { return }
    if from_ship is :datagram(payload, sender) {
      passage.ship_address = sender
      passage.accept(forecast, :ship, payload)
    }

    if from_shore is :datagram(payload, _) { passage.accept(forecast, :shore, payload) }
  }
}
