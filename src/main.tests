// These tests run the real main on a simulated network and clock.
import server/scenarios { checkpoint, send_sigterm, start, write_bytes }
import ./samples

with scenarios

fn with_relay(route: Str = samples.route_csv, autostart: Bool = true, scene: fn()) {
  scenarios.run(
    main,
    autostart: autostart,
    settings: ["--voyage", "trip", "--listen", "127.0.0.1:8090"],
    files: [
      ("trip/route.csv", route),
      ("trip/satellites.csv", samples.satellites_csv),
      ("trip/ship.json", samples.ship_json),
      ("trip/terrain.asc", samples.terrain_asc),
    ],
    scene,
  )
}

// Sends text on the named connection, which stays open, and returns what arrives within a second.
fn send(connection: Str, text: Str) -> Text {
  write_bytes(connection, text, 1s).bytes().utf8_lossy()
}

test "LOOK says where the ship and the satellites are, and what hides them" {
  with_relay(() => {
    expect send("planner", "LOOK 5999\n").lines() == [
      "POSITION at=0.00050,0.00000 heading=0",
      "SATELLITE east azimuth=90 elevation=20 sight=clear",
      "SATELLITE south azimuth=180 elevation=40 sight=clear",
      "LINK up kbps=80 delay_ms=100",
    ]
    expect send("planner", "LOOK 20000\n").ends_with("sight=terrain:0.00245,0.00550\nLINK down\n")
    expect send("planner", "LOOK 30000\n")
      .ends_with("sight=grazing\nLINK up kbps=20 delay_ms=100\n")
    expect send("planner", "LOOK 69999\n").ends_with("sight=ship:funnel\nLINK down\n")
  })
}

test "OUTAGES lists each outage with its cause and the headings that clear it" {
  with_relay(() => {
    expect send("planner", "OUTAGES\n") == """
      OUTAGE 1 from=20000 until=30000 utc=2027-06-14T08:00:20.000Z at=0.00200,0.00000 cause=terrain
      OUTAGE 2 from=60000 until=70000 utc=2027-06-14T08:01:00.000Z at=0.00600,0.00000 cause=ship:funnel steer=286 any_of=0-249,286-359
      END outages=2 down_ms=20000 voyage_ms=100000

      """
  })
}

test "the parts of an unbroken outage share a number" {
  with_relay(route: samples.route_csv.replace("08:01:00Z,0.006", "08:00:30Z,0.003"), () => {
    [cliff, funnel, end] = send("planner", "OUTAGES\n").lines()[..] else panic("not three lines")
    expect cliff.starts_with("OUTAGE 1 from=20000 until=30000 ")
    expect funnel.starts_with("OUTAGE 1 from=30000 until=70000 ")
    expect end == "END outages=1 down_ms=50000 voyage_ms=100000"
  })
}

test "a line that can't be obeyed is refused, and ends the connection" {
  (line, refusal) = each(
    ("HELLO", "bad_command"),
    ("", "bad_command"),
    ("LOOK -1", "bad_time"),
    ("LOOK 100000", "bad_time"),
    ("LOOK 99999999999999999999", "bad_time"),
  )
  with_relay(() => {
    reply = write_bytes("planner", "{line}\nLOOK 0\n", 1s)
    expect reply.bytes().starts_with("ERROR {refusal}: ")
    expect reply.bytes().utf8_lossy().lines().size == 1 and reply.is_closed()
  })
}

test "a bad file is named, and the relay doesn't start" {
  with_relay(
    route: "time,latitude,longitude,heading\n2027-06-14T08:00:00Z,95,0,\n",
    autostart: false,
    () => {
      outcome = scenarios.run_command("--voyage trip --listen 127.0.0.1:8090")
      expect outcome.exit_code == 2 and outcome.stderr.contains("route.csv")
    },
  )
}

test "a shutdown doesn't wait for an idle caller" {
  with_relay(() => {
    _ = send("planner", "LOOK 0\n")
    since = checkpoint()
    send_sigterm()
    expect since.exit_codes() == [0] and checkpoint().at - since.at < 1000
  })
}
