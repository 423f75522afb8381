// A call between a ship and a shore, in voyage time. Each caller has its own clock, which only its
// commands move. A command is begun, waits until its answer is certain whatever the partner does
// next, and is then finished. So real time decides when a caller is answered, but never what with.
import shared_state { Visitor }
import ./forecast { Forecast }
import ./history { History, Sending, has_crossed_in_sight, hindsight, replay }
import ./inbox { Inbox }
import ./link { Fate, Link }
import ./route { Ms }

pub type Side = ship | shore

pub fn Side.other(self) -> Side {
  claim result != self

  if self is :ship { :shore } else { :ship }
}

pub type Payload = List<u8> where it.size <= link.max_payload_size
pub data Packet { sent: Ms, arrives: Ms, payload: Payload }

pub type CallError = seat_taken | time_has_passed | jammed | partner_lost

type Activity =
  | absent
  | joining
  | thinking  // between commands
  | sending
  | listening(until: Ms)
  | finished  // It said goodbye, so it's known to send nothing more.
  | lost      // It left without that, so what it would have sent is unknown.

type Seat {
  activity: Activity = :absent,
  clock: Ms = 0,
  outgoing: Link = Link(),
  inbox: Inbox = Inbox(),
  history: ProofOnly<History> = proof_only(History {}),
}

fn Seat.has_left(self) -> Bool { @activity is :finished | :lost }

fn Seat.is_full(self, room: Size) -> Bool { @inbox.memory >= room }

// Returns the earliest time at which this caller could send, unless it's sent something new.
fn Seat.earliest_send(self) -> Ms {
  :listening(until) = @activity else return @clock
  max(@clock, min(until, @inbox.first()?.arrives else until))
}

// Its packets have had the fates that a new link would give them.
spec fn Seat.has_sent_in_turn(self) -> Bool {
  replayed = replay(@history.sendings)
  @history.fates == replayed.fates and (@has_left() or @outgoing == replayed.link)
}

// It has been handed the first of the packets that crossed, and its inbox holds all the rest.
spec fn Seat.has_packets_of(self, sender: Seat) -> Bool {
  crossed = replay(sender.history.sendings).crossed
  if @has_left() {
    @history.handed().is_prefix_of(crossed) and @inbox.packets.size == 0
  } else {
    @history.handed() + @inbox.packets == crossed
  }
}

// Every answer that it has had is still the right one, and it's too late for the sender to spoil
// any.
spec fn Seat.has_final_answers(self, sender: Seat) -> Bool {
  right = hindsight(replay(sender.history.sendings).crossed, @history.waits)
  @history.answers == right.answers
    and (@has_left() or @inbox.packets == right.unread)
    and right.quiet_until <= @clock
    and (sender.has_left() or right.quiet_until <= sender.earliest_send())
}

// All that a caller's command may change of its partner's is the inbox.
spec fn Seat.is_undisturbed(self, before: Seat) -> Bool {
  identical(self, Seat { ..before, inbox: @inbox })
}

// A sender waits while its partner's inbox takes `max_inbox_memory` or more. Dropping the packet
// instead would make the deliveries depend on how fast the partner reads.
pub type Call { max_inbox_memory: Size, seats: [Seat; 2], is_jammed: Bool = false }
  claim @seats[0].has_sent_in_turn() and @seats[1].has_sent_in_turn()
  claim @seats[0].has_packets_of(@seats[1]) and @seats[1].has_packets_of(@seats[0])
  claim @seats[0].has_final_answers(@seats[1]) and @seats[1].has_final_answers(@seats[0])
  // A call is jammed as soon as each caller waits for the other to read, and never before.
  claim if @is_gridlocked() { @is_jammed }
  claim every method except [seat] { @is_jammed == (old @is_jammed or @is_gridlocked()) }
  // A history holds just what the two methods that give answers say that it does.
  claim every method except [finish_send, finish_listen, seat] {
    every side: Side {
      identical(@seat(side).history, (old self).seat(side).history)
    }
  }

spec fn Call.is_gridlocked(self) -> Bool {
  every seat in @seats {
    seat.activity is :sending and seat.inbox.memory >= @max_inbox_memory
  }
}

pub fn Call.new(max_inbox_memory: Size) -> Call {
  claim every seat in result.seats { identical(seat.history, History {}) }
  claim not result.is_jammed

  Call { max_inbox_memory, seats: [Seat {}, Seat {}] }
}

pub fn Call.visit_tables(edit self, edit visitor: Visitor) {
  for edit seat in @seats { seat.inbox.visit(edit visitor) }
}

fn Call.seat(self, side: Side) -> edit Seat { @seats[Int(side)] }

pub fn Call.is_over(self) -> Bool {
  @seats.all(seat => seat.activity is :absent or seat.has_left())
}

pub fn Call.begin_join(edit self, side: Side) fails CallError {
  claim succeeds == ((old self).seat(side).activity is :absent)
  claim @seat(side.other()).is_undisturbed((old self).seat(side.other()))

  if @seat(side).activity is not :absent { fail :seat_taken }
  @seat(side).activity = :joining
}

pub fn Call.begin_send(edit self, side: Side, at: Ms) fails CallError {
  require @seat(side).activity is :thinking
  claim fails == (at < (old self).seat(side).clock)
  claim if succeeds { @seat(side).activity is :sending and @seat(side).clock == at }
  claim @seat(side.other()).is_undisturbed((old self).seat(side.other()))

  if at < @seat(side).clock { fail :time_has_passed }
  @seat(side).clock = at
  @seat(side).activity = :sending

  // Each waits for the other to read. This is remembered so that both are refused, and not just
  // the first to look, whose leaving would free the other.
  room = @max_inbox_memory
  if @seats.all(seat => seat.activity is :sending and seat.is_full(room)) { @is_jammed = true }
}

pub fn Call.begin_listen(edit self, side: Side, until: Ms) fails CallError {
  require @seat(side).activity is :thinking
  claim fails == (until < (old self).seat(side).clock)
  claim if succeeds { @seat(side).activity == :listening(until) }
  claim @seat(side).clock == (old self).seat(side).clock
  claim @seat(side.other()).is_undisturbed((old self).seat(side.other()))

  if until < @seat(side).clock { fail :time_has_passed }
  @seat(side).activity = :listening(until)
}

// Whether it's settled which packet, if any, is the next to reach `side` by `until`. Packets arrive
// in order, and later than they're sent.
fn Call.is_settled(self, side: Side, until: Ms) -> Bool {
  partner = @seat(side.other())
  @seat(side).inbox.first() is not none
    or partner.activity is :finished
    or partner.earliest_send() >= until
}

// Whether the command that `side` has begun can be finished. Once it can, it stays so.
pub fn Call.is_ready(self, side: Side) -> Bool {
  partner = @seat(side.other())
  match @seat(side).activity {
    :joining => partner.activity is not :absent
    :sending => @is_jammed or not partner.is_full(@max_inbox_memory)
    :listening(until) => @is_settled(side, until) or partner.activity is :lost
    :absent | :thinking | :finished | :lost => false
  }
}

pub fn Call.finish_join(edit self, side: Side) {
  require @seat(side).activity is :joining and @is_ready(side)
  claim @seat(side.other()).is_undisturbed((old self).seat(side.other()))

  @seat(side).activity = :thinking
}

pub fn Call.finish_send(edit self, side: Side, forecast: Forecast, take payload: Payload) -> Fate
    fails CallError {
  require @seat(side).activity is :sending and @is_ready(side)
  claim fails == old @is_jammed
  claim if fails { identical(self, old self) }
  claim @seat(side.other()).is_undisturbed((old self).seat(side.other()))

  spec before = (old self).seat(side)
  claim if succeeds {
    @seat(side).clock == before.clock
      and identical(
        @seat(side).history,
        before.history.after_sending(
          Sending { forecast, sender: side, at: before.clock, payload: old payload },
          result,
        ),
      )
  }

  if @is_jammed { fail :jammed }
  match side {
    :ship => @seats[0].send_to(edit @seats[1], forecast, side, payload)
    :shore => @seats[1].send_to(edit @seats[0], forecast, side, payload)
  }
}

fn Seat.send_to(
  edit self,
  edit receiver: Seat,
  forecast: Forecast,
  sender: Side,
  take payload: Payload,
) -> Fate {
  @activity = :thinking
  fate = @outgoing.carry(forecast, sender, @clock, payload.size)
  spec crossed = replay(@history.sendings).crossed
  proof if fate is :arrives(arrives)
      and arrives > hindsight(crossed, receiver.history.waits).quiet_until {
    history.later_packet_changes_no_answer(
      crossed,
      Packet { sent: @clock, arrives, payload },
      receiver.history.waits,
    )
  }

  @history =
    proof_only(@history.after_sending(Sending { forecast, sender, at: @clock, payload }, fate))

  if fate is :arrives(arrives) and not receiver.has_left() {
    receiver.inbox.push(Packet { sent: @clock, arrives, payload })
  }

  fate
}

// Returns the next packet, and moves the clock up to its arrival. If none arrives in time, the
// clock moves to the end of the wait.
pub fn Call.finish_listen(edit self, side: Side) -> Packet? fails CallError {
  require @is_ready(side)
  claim if fails {
    identical(self, old self) and @seat(side.other()).activity is :lost
  }

  claim if fails { @seat(side).inbox.packets.size == 0 }
  claim @seat(side.other()).is_undisturbed((old self).seat(side.other()))

  spec before = (old self).seat(side)
  claim if succeeds {
    before.activity is :listening(until)
      and identical(@seat(side).history, before.history.after_waiting(until, result))
      and @seat(side).clock == max(before.clock, result?.arrives else until)
  }

  // A caller is only handed the next of its partner's packets to have crossed, and never early.
  claim if succeeds and result is some(packet) {
    sendings = @seat(side.other()).history.sendings
    packet == replay(sendings).crossed[before.history.handed().size]
      and has_crossed_in_sight(packet, sendings)
      and packet.arrives <= @seat(side).clock
  }

  // It's never told that nothing came while a packet is due.
  claim if succeeds and result is none and before.activity is :listening(until) {
    every packet in @seat(side).inbox.packets { packet.arrives > until }
  }

  :listening(until) = @seat(side).activity else panic("the caller has begun to listen")
  if not @is_settled(side, until) { fail :partner_lost }

  // The inbox begins with the next packet that crossed. Saying so keeps the proof quick.
  prove @seat(side).has_packets_of(@seat(side.other()))
  prove @seat(side).inbox.packets.first()
    == replay(@seat(side.other()).history.sendings).crossed.get(before.history.handed().size)

  edit seat = @seat(side)
  seat.clock = seat.earliest_send()
  seat.activity = :thinking
  is_due = seat.inbox.first() is some(first) and first.arrives <= until
  answer: Packet? = if is_due { seat.inbox.pop() } else { none }
  seat.history = proof_only(seat.history.after_waiting(until, answer))
  answer
}

pub fn Call.leave(edit self, side: Side, said_goodbye: Bool) {
  claim @seat(side.other()).is_undisturbed((old self).seat(side.other()))

  @seat(side) = Seat {
    activity: if said_goodbye { :finished } else { :lost },
    clock: @seat(side).clock,
    history: @seat(side).history,
  }
}

// The same timed traffic gets the same fates and deliveries, in whatever order the two callers'
// commands reached the relay, and however much room their inboxes had.
pub proof fn same_traffic_gets_same_deliveries(a: Call, b: Call) {
  require identical(a.seats[0].history.sendings, b.seats[0].history.sendings)
  require identical(a.seats[1].history.sendings, b.seats[1].history.sendings)

  claim every i in 0..2 { a.seats[i].history.fates == b.seats[i].history.fates }
  claim every i in 0..2 {
    (first, second) = (a.seats[i].history, b.seats[i].history)
    if first.waits == second.waits { first.answers == second.answers }
  }
}

// Nobody waits for a partner that's waiting too, or that has left.
pub proof fn no_call_is_stuck(call: Call, side: Side) {
  require call.max_inbox_memory > 0
  require call.seat(side).activity is :joining | :sending | :listening(_)

  claim match call.seat(side.other()).activity {
    :joining | :sending | :listening(_) => call.is_ready(side) or call.is_ready(side.other())
    :finished | :lost => call.is_ready(side)
    :absent | :thinking => true
  }
}
