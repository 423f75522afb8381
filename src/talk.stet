// Serves one connection: reads each command, and sends its answer.
import net
import tasks
import server/config
import server/listener { Connection, EndReason }
import ./call { CallError }
import ./exchange { Caller, NoPartner }
import ./forecast { Forecast }
import ./protocol { Refusal }
import ./route { Ms }

pub const options: listener.Options = listener.Options {
  idle_timeout: 10m,
  shutdown_timeout: 4s,
  max_connections: 64,
  files_per_connection: 0,
  memory_per_connection: exchange.max_inbox_memory + (1 << 20),
  limits: tasks.Limits { cpu: :per_slice(10s), memory: 4 * exchange.max_inbox_memory },
}

// What all connections read. `outage_lines` is worked out once, since a long voyage's takes
// seconds.
pub data Briefing { forecast: Forecast, outage_lines: Text }

pub fn handle_connection(edit connection: Connection, briefing: Briefing) {
  answer_commands(edit connection, briefing) catch e {
    refusal: Refusal = match e {
      Refusal(refusal) => refusal
      CallError(error) => protocol.refusal_for(error)
      NoPartner(_) => :no_partner
      EndReason(reason) => fail reason
    }

    connection.send(protocol.refusal_line(refusal))
  }
}

fn answer_commands(edit connection: Connection, briefing: Briefing) {
  forecast = briefing.forecast
  var caller: Caller? = none
  loop {
    connection.mark_idle()
    line = connection.read_line(protocol.max_line_size)
    match protocol.parse(line, forecast.length_ms()) {
      :outages => connection.send(briefing.outage_lines)
      :look(at) => connection.send(protocol.look_lines(forecast, at))
      :join(name, side) => {
        if caller is not none { fail Refusal.already_joined }
        caller = exchange.join(edit connection, name, side)
        connection.send("READY voyage_ms={forecast.length_ms()}\n")
      }
      :send(at, payload) => {
        if not config.has_memory_for_growth() { fail Refusal.server_full }
        fate = joined(caller).send(edit connection, forecast, at, payload)
        connection.send("{protocol.fate_text(fate)}\n")
      }
      :next(until) => _ = pass_on_next(edit connection, joined(caller), until)
      :wait(until) => while pass_on_next(edit connection, joined(caller), until) {}
      :bye => {
        if take caller is some(leaving) { leaving.say_goodbye() }
        return connection.send("BYE\n")
      }
    }
  }
}

fn joined(caller: Caller?) -> read Caller { caller else fail Refusal.not_joined }

// Returns whether a packet arrived in time.
fn pass_on_next(edit connection: Connection, caller: Caller, until: Ms) -> Bool {
  // The packet that's taken from the call is written, once, and no other is.
  claim Caller.listen.calls.size <= 1
  claim if succeeds { Connection.send.calls.size == 1 }
  claim before Connection.send(_, line) {
    last Caller.listen(until: until) returned answer
      and if answer is some(packet) {
        line == protocol.packet_line(packet).bytes
      } else {
        line == "TIME {until}\n".bytes
      }
  }

  packet = caller.listen(edit connection, until) else {
    connection.send("TIME {until}\n")
    return false
  }

  connection.send(protocol.packet_line(packet))
  true
}

pub fn send_goodbye(socket: net.Conn, reason: EndReason) {
  refusal: Refusal = match reason {
    :full => :server_full
    :too_long => :line_too_long
    :draining | :idle | :stopped(_) | :closed | :aborted => return
  }

  _ = Net.write(socket, protocol.refusal_line(refusal))
}
