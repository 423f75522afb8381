// Serves one connection: reads each command, and sends its answer.
import net
import tasks
import server/listener { Connection, EndReason }
import ./forecast { Forecast }
import ./protocol { Refusal }

pub const options: listener.Options = listener.Options {
  idle_timeout: 10m,
  shutdown_timeout: 4s,
  files_per_connection: 0,
  limits: tasks.Limits { cpu: :per_slice(10s), memory: 8 << 20 },
}

pub fn handle_connection(edit connection: Connection, forecast: Forecast) {
  answer_commands(edit connection, forecast) catch Refusal(refusal) {
    connection.send(protocol.refusal_line(refusal))
  }
}

fn answer_commands(edit connection: Connection, forecast: Forecast) {
  loop {
    connection.mark_idle()
    line = connection.read_line(protocol.max_line_size)
    match protocol.parse(line, forecast.length_ms()) {
      :look(at) => connection.send(protocol.look_lines(forecast, at))
    }
  }
}

pub fn send_goodbye(socket: net.Conn, reason: EndReason) {
  refusal: Refusal = match reason {
    :full => :server_full
    :too_long => :line_too_long
    :draining | :idle | :stopped(_) | :closed | :aborted => return
  }

  _ = Net.write(socket, protocol.refusal_line(refusal))
}
