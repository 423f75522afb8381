// A call between a ship and a shore, in voyage time. Each caller has its own clock, which only its
// commands move. A command is begun, waits until its answer is certain whatever the partner does
// next, and is then finished. So real time decides when a caller is answered, but never what with.
import shared_state { Visitor }
import ./forecast { Forecast }
import ./inbox { Inbox }
import ./link { Fate, Link }
import ./route { Ms }

pub type Side = ship | shore

pub fn Side.other(self) -> Side {
  if self is :ship { :shore } else { :ship }
}

pub type Payload = List<u8> where it.size <= link.max_payload_size
pub data Packet { sent: Ms, arrives: Ms, payload: Payload }

pub type CallError = seat_taken | time_has_passed | jammed | partner_lost

type Activity =
  | absent
  | joining
  | thinking  // between commands
  | sending
  | listening(until: Ms)
  | finished  // It said goodbye, so it's known to send nothing more.
  | lost      // It left without that, so what it would have sent is unknown.

type Seat {
  activity: Activity = :absent,
  clock: Ms = 0,
  outgoing: Link = Link(),
  inbox: Inbox = Inbox(),
}

fn Seat.has_left(self) -> Bool { @activity is :finished | :lost }

// Returns the earliest time at which this caller could send, unless it's sent something new.
fn Seat.earliest_send(self) -> Ms {
  :listening(until) = @activity else return @clock
  max(@clock, min(until, @inbox.first()?.arrives else until))
}

// A sender waits while its partner's inbox takes `max_inbox_memory` or more. Dropping the packet
// instead would make the deliveries depend on how fast the partner reads.
pub type Call { max_inbox_memory: Size, seats: [Seat; 2], is_jammed: Bool = false }

pub fn Call.new(max_inbox_memory: Size) -> Call {
  Call { max_inbox_memory, seats: [Seat {}, Seat {}] }
}

pub fn Call.visit_tables(edit self, edit visitor: Visitor) {
  for edit seat in @seats { seat.inbox.visit(edit visitor) }
}

fn Call.seat(self, side: Side) -> edit Seat { @seats[Int(side)] }

fn Call.is_full(self, side: Side) -> Bool { @seat(side).inbox.memory >= @max_inbox_memory }

pub fn Call.is_over(self) -> Bool {
  @seats.all(seat => seat.activity is :absent or seat.has_left())
}

pub fn Call.begin_join(edit self, side: Side) fails CallError {
  if @seat(side).activity is not :absent { fail :seat_taken }
  @seat(side).activity = :joining
}

pub fn Call.begin_send(edit self, side: Side, at: Ms) fails CallError {
  if at < @seat(side).clock { fail :time_has_passed }
  @seat(side).clock = at
  @seat(side).activity = :sending

  // Each waits for the other to read. This is remembered so that both are refused, and not just
  // the first to look, whose leaving would free the other.
  if Side.all.all(each => @seat(each).activity is :sending and @is_full(each)) { @is_jammed = true }
}

pub fn Call.begin_listen(edit self, side: Side, until: Ms) fails CallError {
  if until < @seat(side).clock { fail :time_has_passed }
  @seat(side).activity = :listening(until)
}

// Whether it's settled which packet, if any, is the next to reach `side` by `until`. Packets arrive
// in order, and later than they're sent.
fn Call.is_settled(self, side: Side, until: Ms) -> Bool {
  partner = @seat(side.other())
  @seat(side).inbox.first() is not none
    or partner.activity is :finished
    or partner.earliest_send() >= until
}

// Whether the command that `side` has begun can be finished. Once it can, it stays so.
pub fn Call.is_ready(self, side: Side) -> Bool {
  partner = @seat(side.other())
  match @seat(side).activity {
    :joining => partner.activity is not :absent
    :sending => @is_jammed or not @is_full(side.other())
    :listening(until) => @is_settled(side, until) or partner.activity is :lost
    :absent | :thinking | :finished | :lost => false
  }
}

pub fn Call.finish_join(edit self, side: Side) {
  require @is_ready(side)

  @seat(side).activity = :thinking
}

pub fn Call.finish_send(edit self, side: Side, forecast: Forecast, take payload: Payload) -> Fate
    fails CallError {
  require @is_ready(side)

  if @is_jammed { fail :jammed }
  sent = @seat(side).clock
  @seat(side).activity = :thinking
  fate = @seat(side).outgoing.carry(forecast, sent, payload.size)

  edit receiver = @seat(side.other())
  if fate is :arrives(arrives) and not receiver.has_left() {
    receiver.inbox.push(Packet { sent, arrives, payload })
  }

  fate
}

// Returns the next packet, and moves the clock up to its arrival. If none arrives in time, the
// clock moves to the end of the wait.
pub fn Call.finish_listen(edit self, side: Side) -> Packet? fails CallError {
  require @is_ready(side)

  :listening(until) = @seat(side).activity else panic("the caller has begun to listen")
  if not @is_settled(side, until) { fail :partner_lost }

  edit seat = @seat(side)
  seat.clock = seat.earliest_send()
  seat.activity = :thinking
  if (try seat.inbox.first()).arrives > until { return none }
  seat.inbox.pop()
}

pub fn Call.leave(edit self, side: Side, said_goodbye: Bool) {
  @seat(side) = Seat {
    activity: if said_goodbye { :finished } else { :lost },
    clock: @seat(side).clock,
  }
}
