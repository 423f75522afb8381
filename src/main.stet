// The exit code is 2 for a bad option or a bad voyage, and 1 for any other failure.
import cli
import net
import tasks
import server/listener
import ./exchange { Calls }
import ./forecast { Forecast }
import ./protocol
import ./talk
import ./voyage

// Gives two callers the satellite link that a ship would have along its route.
data Options is cli.Cli {
  voyage: cli.File,         // the folder that describes the voyage
  listen: net.Address,      // where callers connect, over TCP
  max_gap: Duration = 10m,  // a satellite is absent between rows that are further apart than this
}

fn main() {
  options = cli.read<Options>("fjordlink")
  forecast = Forecast(voyage.load(options.voyage.path(), options.max_gap))
  briefing = talk.Briefing { outage_lines: protocol.outage_lines(forecast), forecast }
  with Calls = exchange.new() {
    has_listened = listener.serve(
      options.listen.host,
      options.listen.port,
      talk.options,
      port => Console.line("listening on {options.listen.line_with_port(port)}"),
      connection => talk.handle_connection(edit connection, briefing),
      talk.send_goodbye,
    )
    if not has_listened { tasks.quit(1) }
  }
}
