// How the relay starts and stops. These are scenes, which run the real main on a simulated network
// and clock. scenes/ has those of each other subject.
import server/scenarios { checkpoint, send_sigterm }
import ./scenes/clients { join_both, send }
import ./scenes/relay { with_relay }
import ./scenes/voyages { Folder, sample }

with scenarios

test "a bad file is named, and the relay doesn't start" {
  route = "time,latitude,longitude,heading\n2027-06-14T08:00:00Z,95,0,\n"
  with_relay(Folder { ..sample, route }, autostart: false, () => {
    outcome = scenarios.run_command("--voyage trip --listen 127.0.0.1:8090")
    expect outcome.exit_code == 2 and outcome.stderr.contains("route.csv")
  })
}

test "live options that make no sense are refused" {
  flags = each("--live-listen 127.0.0.1:8091", "--live-shore 127.0.0.1:9000", "--live-from 100000")
  with_relay(autostart: false, () => {
    expect scenarios.run_command("--voyage trip --listen 127.0.0.1:8090 {flags}").exit_code == 2
  })
}

test "a jitter that isn't a whole number from 0 to 1,000 is refused" {
  value = each("-1", "1001", "2.5", "lots")
  with_relay(autostart: false, () => {
    outcome = scenarios.run_command("--voyage trip --listen 127.0.0.1:8090 --jitter-ms {value}")
    expect outcome.exit_code == 2 and outcome.stderr.contains("--jitter-ms")
    expect outcome.stdout.is_empty()
  })
}

test "a shutdown doesn't wait for an idle caller" {
  with_relay(() => {
    _ = send("planner", "LOOK 0\n")
    since = checkpoint()
    send_sigterm()
    expect since.exit_codes() == [0] and checkpoint().at - since.at < 1000
  })
}

test "a shutdown doesn't wait long for a caller that's waiting for its partner" {
  with_relay(() => {
    join_both("a")
    expect send("a-shore", "WAIT 5000\n") == ""
    expect send("lonely", "JOIN b ship\n") == ""
    since = checkpoint()
    send_sigterm()
    expect since.exit_codes() == [0] and checkpoint().at - since.at < 2000
  })
}
