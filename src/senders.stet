// The shore sees each ship address as a sender of its own, because each has its own socket toward
// the shore. Whatever comes back to that socket is a reply for that address.
import lru { Lru }
import net
import queue { Queue, Request, Response }
import settings
import tasks
import ./datagram { Received, receive }

const max_senders = 500

// An address that's forgotten this soon after its latest datagram may well have a reply coming.
const reply_time = 1s

// The system picks each socket's port, and may pick one that a forgotten address had. A late reply
// to that address would then go to the new one. So a port rests until this many more have been
// forgotten. Linux has about 28,000, so it takes under four draws on average to find one.
const full_rest = 20_000
const max_draws = 64

pub type Sender { ship_address: net.Peer, socket: net.SocketId }
pub type Reply { to: Sender, received: Received }

// Each socket that's opened is read by a task of its own, which waits its turn to pass a reply on.
pub shared port Opened = Queue<Sender> { handle }
pub shared port Replies = Queue<Reply> { handle }

fn opened(take request: Request<Sender>) -> Response<Sender> { Opened.handle(request) }

fn replies(take request: Request<Reply>) -> Response<Reply> { Replies.handle(request) }

// `heard_at` is when the address's latest datagram reached the shore.
type Remembered { socket: net.Socket, heard_at: MonotonicTime }

// `spare` is opened ahead, so that the first datagram doesn't wait for a name to be looked up.
// `forgotten` counts addresses, and `freed_at` has that count for when each port was last given up.
pub type Senders {
  shore: settings.Peer,
  spare: net.Socket?,
  sockets: Lru<net.Peer, Remembered>,
  forgotten: Size = 0,
  freed_at: Map<Int, Size> = Map(),
  has_warned: Bool = false,
}

pub fn connect(shore: settings.Peer) -> net.Socket? {
  :ok(socket) = Udp.connect(shore.host, shore.port) else return none
  socket
}

pub fn Senders.new(shore: settings.Peer) -> Senders {
  Senders { shore, spare: connect(shore), sockets: Lru.new(max_senders, max_weight: max_senders) }
}

fn port_of(socket: net.Socket) -> Int {
  LocalPort.of_socket(socket) else panic("an open socket has a port")
}

fn Senders.rest_of(self, socket: net.Socket) -> Int {
  @forgotten - (@freed_at.get(port_of(socket)) else return full_rest)
}

// If no port that it draws has had its full rest, it takes the one that has rested longest.
fn Senders.open_socket(edit self) -> net.Socket? {
  var best = try (@spare.take() else connect(@shore))
  for _ in 1..max_draws {
    if @rest_of(best) >= full_rest { break }
    other = connect(@shore) else break
    if @rest_of(other) > @rest_of(best) { best = other }
  }

  best
}

fn Senders.forget_oldest(edit self) {
  (_, oldest) = @sockets.pop_oldest() else panic("it remembers an address")
  @forgotten += 1
  @freed_at[port_of(oldest.socket)] = @forgotten
  if not @has_warned and Clock.monotonic() - oldest.heard_at < reply_time {
    @has_warned = true
    Log.line("warning: over {max_senders} ship addresses within a second; replies may be dropped")
  }
}

// The first write may only report that an earlier datagram found nobody listening.
fn write(socket: net.Socket, payload: [u8]) -> Bool {
  Udp.write(socket, payload) is :sent or Udp.write(socket, payload) is :sent
}

// Hands a datagram to the shore. A new address takes the place of the one that's been silent
// longest.
pub fn Senders.send(edit self, ship_address: net.Peer, payload: [u8]) -> Bool {
  if edit @sockets.lookup(ship_address) is some(known) {
    known.heard_at = Clock.monotonic()
    return write(known.socket, payload)
  }

  socket = @open_socket() else return false
  if not write(socket, payload) { return false }

  if @sockets.size() == max_senders { @forget_oldest() }
  sender = Sender { ship_address, socket: socket.id() }
  _ = @sockets.put(ship_address, Remembered { socket, heard_at: Clock.monotonic() }, weight: 1)
  _ = queue.put(opened, sender)
  true
}

// Ends when the socket is closed, as it is when its address is forgotten.
fn Sender.pass_replies_on(self) {
  // A reply is passed on unchanged, and only for the sender whose socket it came to.
  claim before receive(socket) { socket.id() == @socket }
  claim before queue.put<Reply>(_, reply) {
    reply.to == self and last receive returned received and reply.received == received
  }

  while not tasks.is_canceled() {
    received = receive(@socket)
    is_last = received is :broken
    _ = queue.put(replies, Reply { to: self, received })
    if is_last { return }
  }
}

// Runs until it's canceled. Its tasks wait for the relay, so the relay mustn't have to wait for one
// of them to end.
pub fn read_replies() {
  tasks.workers(
    max_tasks: tasks.unlimited,
    () => queue.pop(opened),
    sender => sender.pass_replies_on(),
  )
}

fn Senders.remembers(self, sender: Sender) -> Bool {
  index = @sockets.peek_index(sender.ship_address) else return false
  @sockets.value(index).socket.id() == sender.socket
}

// Waits for a datagram from the shore, and returns it with the ship address that it's for. One for
// a sender that's been forgotten since is dropped, or it could follow a later one to that address.
pub fn Senders.next_reply(self) -> Received {
  while queue.pop(replies) is :ok(Reply { to, received }) {
    if not @remembers(to) { continue }
    match received {
      :datagram(payload, _) => return :datagram(payload, to.ship_address)
      :nothing => {}
      :broken => return :broken
    }
  }

  :nothing
}
