// The exit code is 2 for a bad option or a bad voyage, and 1 for any other failure.
import cli
import net
import settings
import tasks
import server/config
import server/listener
import ./exchange { Calls }
import ./forecast { Forecast }
import ./jitter { JitterMs }
import ./journal
import ./live
import ./protocol
import ./route { Ms }
import ./talk
import ./voyage { Voyage }

// Gives two callers the satellite link that a ship would have along its route.
data Options is cli.Cli {
  voyage: cli.File,  // the folder that describes the voyage
  listen: net.Address,  // where callers connect, over TCP
  max_gap: Duration = 10m,  // a satellite is absent between rows that are further apart than this
  jitter_ms: JitterMs = 0,  // the most extra delay that a packet gets, in milliseconds
  live_listen: net.Address?,  // where the ship's own software sends its UDP datagrams
  live_shore: settings.Peer?,  // the UDP server on shore that those are meant for
  live_from: Ms = 0,  // the millisecond of the voyage at which the first of them is sent
}

fn warn_if_off_grid(planned: Voyage) {
  off = planned.off_grid() else return
  Log.line(
    "warning: off the terrain grid for {off.seconds} of {planned.route.seconds} seconds, first at {off.first * 1000}; that is taken as open sea"
  )
}

fn open_live_ends(options: Options) -> live.Ends? {
  if options.live_listen is some(address) and options.live_shore is some(server) {
    return live.open(address, server)
  }

  if options.live_listen is none and options.live_shore is none { return none }
  fail config.exit_error(2, "--live-listen and --live-shore have to be given together")
}

fn relay_live(ends: live.Ends, forecast: Forecast, start: Ms) {
  live.relay(ends, forecast, start)
  if not tasks.is_canceled() {
    Log.line("a UDP socket failed")
    tasks.quit(1)
  }
}

fn main() {
  options = cli.read<Options>("fjordlink")
  forecast = Forecast(voyage.load(options.voyage.path(), options.max_gap), options.jitter_ms)
  if options.live_from >= forecast.length_ms() {
    fail config.exit_error(2, "--live-from has to be before the end of the voyage")
  }

  warn_if_off_grid(forecast.voyage)
  briefing = talk.Briefing { outage_lines: protocol.outage_lines(forecast), forecast }
  live_ends = open_live_ends(options)
  with Calls = exchange.new() {
    has_listened = listener.serve(
      options.listen.host,
      options.listen.port,
      talk.options,
      port => Console.line("listening on {options.listen.line_with_port(port)}"),
      connection => talk.handle_connection(edit connection, briefing),
      talk.send_goodbye,
      background: () => if live_ends is some(ends) {
        _ = tasks.all(
          () => relay_live(ends, briefing.forecast, options.live_from),
          journal.print_lines,
        )
      },
    )
    if not has_listened { tasks.quit(1) }
  }
}
