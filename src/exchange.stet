// The calls that are in progress, by name, and a connection's place in one of them.
import shared_state { SharedState, Table, Visitor }
import tasks
import server/listener { Connection, EndReason }
import ./call { Call, Packet, Payload, Side }
import ./forecast { Forecast }
import ./link { Fate }
import ./outbox { Outbox }
import ./route { Ms }

pub const max_inbox_memory = 16 << 20
const join_timeout = 10m
const shutdown_poll = 1s
const call_changed = tasks.Notify.new()

pub shared port Calls = SharedState<Exchange>
pub type Exchange { calls: Table<Text, Call> = Table() }

fn Exchange.visit_tables(edit self, edit visitor: Visitor) {
  @calls.visit_with_rows(edit visitor, Call.visit_tables)
}

pub fn new() -> SharedState<Exchange> { shared_state.new(Exchange {}, Exchange.visit_tables) }

pub data NoPartner {}

// However its connection ends, a caller gives up its seat.
pub unique type Caller { name: Text, side: Side } cleanup leave(name, side, false)

fn leave(name: Str, side: Side, said_goodbye: Bool) {
  shared_state.change(Calls, (exchange, tx) => {
    edit current = exchange.calls.get_to_edit(name) else return
    current.leave(side, said_goodbye)
    if current.is_over() { exchange.calls.remove(name) }
    tx.wake_all(call_changed.derive_from_text(name))
  })
}

fn Caller.change<R: Owned, E>(self, step: pure fn(edit Call) -> R fails E) -> R fails E {
  shared_state.change(Calls, (exchange, tx) => {
    tx.wake_all(call_changed.derive_from_text(@name))
    step(edit exchange.calls.at_to_edit(@name))
  })
}

fn Caller.is_ready(self) -> Bool {
  shared_state.read(Calls, exchange => exchange.calls.at(@name).is_ready(@side))
}

// A caller may close its side of the connection as soon as it has sent its script, and still read
// the answers. So a close doesn't end the wait, unless `give_up` says so.
fn Caller.wait_until_ready(
  self,
  edit connection: Connection,
  edit answers: Outbox,
  give_up: fn(Bool) -> Bool,
) {
  while not @is_ready() {
    if listener.is_draining() { fail EndReason.draining }
    answers.flush(edit connection)
    result =
      connection.wait_for(call_changed.derive_from_text(@name), shutdown_poll, () => @is_ready())
    if give_up(result is :peer_closed and connection.buffered_size() == 0) { fail NoPartner {} }
  }
}

// Takes a seat, and waits for a partner to take the other. Once there is one, no wait needs a time
// limit of its own, since a partner that falls silent is disconnected.
pub fn join(edit connection: Connection, edit answers: Outbox, name: Str, side: Side) -> Caller {
  shared_state.change(Calls, (exchange, tx) => {
    exchange.calls.get_or_insert(name, Call(max_inbox_memory)).begin_join(side)
    tx.wake_all(call_changed.derive_from_text(name))
  })

  caller = Caller { name, side }
  deadline = Clock.monotonic() + join_timeout
  caller.wait_until_ready(
    edit connection,
    edit answers,
    has_hung_up => has_hung_up or Clock.monotonic() >= deadline,
  )
  caller.change(current => current.finish_join(side))
  caller
}

pub fn Caller.send(
  self,
  edit connection: Connection,
  edit answers: Outbox,
  forecast: Forecast,
  at: Ms,
  payload: Payload,
) -> Fate {
  claim before Call.begin_send(_, side, time) { side == @side and time == at }
  claim before Call.finish_send(_, side, _, bytes) { side == @side and bytes == payload }
  claim if succeeds { last Call.finish_send returned fate and fate == result }

  @change(current => current.begin_send(@side, at))
  @wait_until_ready(edit connection, edit answers, _ => false)
  @change(current => current.finish_send(@side, forecast, payload))
}

pub fn Caller.listen(
  self,
  edit connection: Connection,
  edit answers: Outbox,
  until: Ms,
) -> Packet? {
  claim before Call.begin_listen(_, side, time) { side == @side and time == until }
  claim if succeeds {
    last Call.finish_listen(side: @side) returned answer and answer == result
  }

  @change(current => current.begin_listen(@side, until))
  @wait_until_ready(edit connection, edit answers, _ => false)
  @change(current => current.finish_listen(@side))
}

pub fn Caller.say_goodbye(take self) {
  leave(@name, @side, true)
  @cancel_cleanup()
}
