// Serves one connection: reads each command, and sends its answer.
import net
import tasks
import server/listener { Connection, EndReason }
import ./forecast { Forecast }
import ./protocol { Refusal }

pub const options: listener.Options = listener.Options {
  idle_timeout: 10m,
  shutdown_timeout: 4s,
  files_per_connection: 0,
  limits: tasks.Limits { cpu: :per_slice(10s), memory: 8 << 20 },
}

// What all connections read. `outage_lines` is worked out once, since a long voyage's takes
// seconds.
pub data Briefing { forecast: Forecast, outage_lines: Text }

pub fn handle_connection(edit connection: Connection, briefing: Briefing) {
  answer_commands(edit connection, briefing) catch Refusal(refusal) {
    connection.send(protocol.refusal_line(refusal))
  }
}

fn answer_commands(edit connection: Connection, briefing: Briefing) {
  forecast = briefing.forecast
  loop {
    connection.mark_idle()
    line = connection.read_line(protocol.max_line_size)
    match protocol.parse(line, forecast.length_ms()) {
      :outages => connection.send(briefing.outage_lines)
      :look(at) => connection.send(protocol.look_lines(forecast, at))
    }
  }
}

pub fn send_goodbye(socket: net.Conn, reason: EndReason) {
  refusal: Refusal = match reason {
    :full => :server_full
    :too_long => :line_too_long
    :draining | :idle | :stopped(_) | :closed | :aborted => return
  }

  _ = Net.write(socket, protocol.refusal_line(refusal))
}
