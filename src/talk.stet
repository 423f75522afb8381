// Serves one connection: reads each command, and sends its answer.
import cores
import net
import tasks
import server/config
import server/listener { Connection, EndReason }
import ./call { CallError }
import ./exchange { Caller, NoPartner }
import ./forecast { Forecast }
import ./outbox { Outbox }
import ./protocol { Refusal }
import ./route { Ms, Second }
import ./windows { Plan }

// How long a caller may go without sending a command, or without reading its answers.
const patience = 10m

// A voyage can have millions of windows, so a connection holds only this many at a time.
const windows_per_batch = 10_000

// Reading ahead can take three times its size. Few callers need any, so that memory isn't set aside
// for each connection. If it runs short, reading ahead stops early and new callers are refused.
pub const options: listener.Options = listener.Options {
  idle_timeout: patience,
  write_timeout: patience,
  shutdown_timeout: 4s,
  max_connections: 64,
  files_per_connection: 0,
  memory_per_connection: exchange.max_inbox_memory + (1 << 20),
  limits: tasks.Limits {
    cpu: :per_slice(10s),
    memory: 4 * exchange.max_inbox_memory + 3 * outbox.max_read_ahead,
  },
}

// What all connections read. `outage_lines` is worked out once, since a long voyage's takes
// seconds.
pub data Briefing { forecast: Forecast, outage_lines: Text }

pub fn handle_connection(edit connection: Connection, briefing: Briefing) {
  var answers = Outbox()
  answer_commands(edit connection, edit answers, briefing) catch e {
    refusal: Refusal = match e {
      Refusal(refusal) => refusal
      CallError(error) => protocol.refusal_for(error)
      NoPartner(_) => :no_partner
      EndReason(reason) => {
        answers.flush(edit connection)
        connection.mark_idle()
        fail reason
      }
    }

    answers.send(edit connection, protocol.refusal_line(refusal))
  }

  answers.flush(edit connection)
}

fn answer_commands(edit connection: Connection, edit answers: Outbox, briefing: Briefing) {
  forecast = briefing.forecast
  var caller: Caller? = none
  loop {
    if not connection.buffered().has('\n') { answers.flush(edit connection) }
    connection.mark_idle()
    line = connection.read_line(protocol.max_line_size)
    match protocol.parse(line, forecast.length_ms()) {
      :outages => answers.send(edit connection, briefing.outage_lines)
      :look(at) => answers.send(edit connection, protocol.look_lines(forecast, at))
      :windows(plan) => list_windows(edit connection, edit answers, forecast, plan)
      :daily(plan, hours) => {
        answers.send(edit connection, search(() => protocol.daily_lines(forecast, plan, hours)))
      }
      :join(name, side) => {
        if caller is not none { fail Refusal.already_joined }
        caller = exchange.join(edit connection, edit answers, name, side)
        answers.send(edit connection, "READY voyage_ms={forecast.length_ms()}\n")
      }
      :send(at, payload) => {
        if not config.has_memory_for_growth() { fail Refusal.server_full }
        fate = joined(caller).send(edit connection, edit answers, forecast, at, payload)
        answers.send(edit connection, "{protocol.fate_text(fate)}\n")
      }
      :next(until) => _ = pass_on_next(edit connection, edit answers, joined(caller), until)
      :wait(until) => while pass_on_next(edit connection, edit answers, joined(caller), until) {}
      :bye => {
        if take caller is some(leaving) { leaving.say_goodbye() }
        return answers.send(edit connection, "BYE\n")
      }
    }
  }
}

// A search of a long voyage runs on another thread, or it would hold up calls and live datagrams.
fn search<R: Copy + Owned>(work: pure fn() -> R) -> R {
  cores.compute(work) else fail EndReason.aborted
}

fn list_windows(edit connection: Connection, edit answers: Outbox, forecast: Forecast, plan: Plan) {
  var count = 0, after: Second = 0
  loop {
    batch = search(() => windows.fitting(forecast, plan, after, windows_per_batch))
    for window in batch {
      count += 1
      after = window.until
      answers.send(edit connection, protocol.window_line(forecast, count, window))
    }

    if batch.size < windows_per_batch { break }
  }

  answers.send(edit connection, "END windows={count}\n")
}

fn joined(caller: Caller?) -> read Caller { caller else fail Refusal.not_joined }

// Returns whether a packet arrived in time.
fn pass_on_next(
  edit connection: Connection,
  edit answers: Outbox,
  caller: Caller,
  until: Ms,
) -> Bool {
  // The packet that's taken from the call is written, once, and no other is.
  claim Caller.listen.calls.size <= 1
  claim if succeeds { Outbox.send.calls.size == 1 }
  claim before Outbox.send(_, _, line) {
    last Caller.listen(until: until) returned answer
      and if answer is some(packet) {
        line == protocol.packet_line(packet).bytes
      } else {
        line == "TIME {until}\n".bytes
      }
  }

  packet = caller.listen(edit connection, edit answers, until) else {
    answers.send(edit connection, "TIME {until}\n")
    return false
  }

  answers.send(edit connection, protocol.packet_line(packet))
  true
}

pub fn send_goodbye(socket: net.Conn, reason: EndReason) {
  refusal: Refusal = match reason {
    :full => :server_full
    :too_long => :line_too_long
    :draining | :idle | :stopped(_) | :closed | :aborted => return
  }

  _ = Net.write(socket, protocol.refusal_line(refusal))
}
