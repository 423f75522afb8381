// These tests run the real main on a simulated network and clock.
import random
import tasks
import server/scenarios { checkpoint, close, send_sigterm, wait, write_bytes }
import ./scenes/clients { answers_to, hear, join_both, receive, send, write }
import ./scenes/relay { warnings, with_live_relay, with_relay }
import ./scenes/voyages { Folder, anchorage, example, sample, sample_under }

with scenarios

test "LOOK says where the ship and the satellites are, and what hides them" {
  with_relay(() => {
    expect send("planner", "LOOK 5999\n").lines() == [
      "POSITION at=0.00050,0.00000 heading=0",
      "SATELLITE east azimuth=90 elevation=20 sight=clear",
      "SATELLITE south azimuth=180 elevation=40 sight=clear",
      "LINK up kbps=80 delay_ms=100",
    ]
    expect send("planner", "LOOK 20000\n").ends_with("sight=terrain:0.00245,0.00550\nLINK down\n")
    expect send("planner", "LOOK 30000\n")
      .ends_with("sight=grazing\nLINK up kbps=20 delay_ms=100\n")
    expect send("planner", "LOOK 69999\n").ends_with("sight=ship:funnel\nLINK down\n")
  })
}

test "OUTAGES lists each outage with its cause and the headings that clear it" {
  with_relay(() => {
    expect send("planner", "OUTAGES\n") == """
      OUTAGE 1 from=20000 until=30000 utc=2027-06-14T08:00:20.000Z at=0.00200,0.00000 cause=terrain
      OUTAGE 2 from=60000 until=70000 utc=2027-06-14T08:01:00.000Z at=0.00600,0.00000 cause=ship:funnel steer=286 any_of=0-249,286-359
      END outages=2 down_ms=20000 voyage_ms=100000

      """
  })
}

test "the parts of an unbroken outage share a number" {
  route = sample.route.replace("08:01:00Z,0.006", "08:00:30Z,0.003")
  with_relay(Folder { ..sample, route }, () => {
    [cliff, funnel, end] = send("planner", "OUTAGES\n").lines()[..] else panic("not three lines")
    expect cliff.starts_with("OUTAGE 1 from=20000 until=30000 ")
    expect funnel.starts_with("OUTAGE 1 from=30000 until=70000 ")
    expect end == "END outages=1 down_ms=50000 voyage_ms=100000"
  })
}

test "a line that can't be obeyed is refused, and ends the connection" {
  (line, refusal) = each(
    ("HELLO", "bad_command"),
    ("", "bad_command"),
    ("LOOK -1", "bad_time"),
    ("LOOK 100000", "bad_time"),
    ("LOOK 99999999999999999999", "bad_time"),
    ("NEXT 100001", "bad_time"),
    ("WINDOWS 300000 256", "bad_command"),
    ("WINDOWS 300000 256 150 1", "bad_command"),
    ("WINDOWS 0 256 150", "bad_plan"),
    ("DAILY 300000 256 150 10:00 11:00", "bad_command"),
    ("DAILY 0 256 150 10:00 11:00 +02:00", "bad_plan"),
    ("DAILY 300000 256 150 10:00 24:00 +02:00", "bad_plan"),
    ("DAILY 300000 256 150 9:00 11:00 +02:00", "bad_plan"),
    ("DAILY 300000 256 150 10:00 11:00 02:00", "bad_plan"),
    ("DAILY 300000 256 150 10:00 11:00 +14:01", "bad_plan"),
    ("JOIN a/b ship", "bad_name"),
    ("JOIN a boat", "bad_command"),
    ("SEND 0 100%", "bad_payload"),
    ("SEND 0 hello", "not_joined"),
    ("WAIT 0", "not_joined"),
  )
  with_relay(() => {
    reply = write_bytes("planner", "{line}\nLOOK 0\n", 1s)
    expect reply.bytes().starts_with("ERROR {refusal}: ")
    expect reply.bytes().utf8_lossy().lines().size == 1 and reply.is_closed()
  })
}

test "what came before a refused line is still answered" {
  (line, refusal) = each(("HELLO", "bad_command"), ("x".repeat(200_000), "line_too_long"))
  with_relay(() => {
    expect send("planner", "LOOK 20000\n{line}\n").contains("LINK down\nERROR {refusal}: ")
  })
}

test "a bad file is named, and the relay doesn't start" {
  route = "time,latitude,longitude,heading\n2027-06-14T08:00:00Z,95,0,\n"
  with_relay(Folder { ..sample, route }, autostart: false, () => {
    outcome = scenarios.run_command("--voyage trip --listen 127.0.0.1:8090")
    expect outcome.exit_code == 2 and outcome.stderr.contains("route.csv")
  })
}

fn off_grid_warning(counts: Str) -> Text {
  "warning: off the terrain grid for {counts}; that is taken as open sea"
}

test "the example gives no warning, however its grid's longitude is written" {
  corner = each("xllcorner 15.0", "xllcorner -345.0")
  terrain = example.terrain.replace("xllcorner 15.0", corner)
  with_relay(Folder { ..example, terrain }, () => {
    expect warnings().is_empty()
    expect send("planner", "OUTAGES\n").contains(" down_ms=1527000 ")
  })
}

test "a route with its latitudes and longitudes swapped gives a warning, and is open sea" {
  route = example.route.replace("latitude,longitude", "longitude,latitude")
  with_relay(Folder { ..example, route }, () => {
    expect warnings() == [off_grid_warning("3600 of 3600 seconds, first at 0")]
    expect send("planner", "OUTAGES\n")
      .ends_with("END outages=3 down_ms=497000 voyage_ms=3600000\n")
  })
}

test "a route that's off the grid once or twice gives one warning" {
  (first_latitude, counts) = each(
    ("78.002", "946 of 3600 seconds, first at 2654000"),
    ("77.993", "1057 of 3600 seconds, first at 0"),
  )
  route = example.route.replace("78.13", "78.21").replace("78.002", first_latitude)
  with_relay(Folder { ..example, route }, () => { expect warnings() == [off_grid_warning(counts)] })
}

fn degrees(hundredths: Int) -> Text { (F64(hundredths) / 100.0).to_fixed(2) }

// Places are in hundredths of a degree. The route has a waypoint at each second, which is a whole
// number of half cells from the grid's corner. So many are on an edge, which is part of the grid.
test "the planner is told of exactly the seconds that begin off the grid" (seed: u32) {
  var rng = random.new(seed)
  (columns, rows) = (1 + rng.below(4), 1 + rng.below(4))
  (half_width, half_height) = (1 + rng.below(9), 1 + rng.below(9))
  south = rng.below(17_000) - 8500
  west = [17_990, -18_010, -10, 35_990, -35_990, rng.below(72_000) - 36_000][rng.below(6)]
  terrain = "ncols {columns}\nnrows {rows}\nxllcorner {degrees(west)}\nyllcorner {degrees(south)}\n"
    + "dx {degrees(2 * half_width)}\ndy {degrees(2 * half_height)}\nnodata_value -1\n"
    + List.filled_by(columns * rows, _ => ["-1 ", "0 ", "50 "][rng.below(3)]).join("")

  seconds = 1 + rng.below(20)
  margin = rng.below(3)
  var route = "time,latitude,longitude,heading\n", off = List<Int>()
  for second in 0..=seconds {
    east = rng.below(2 * (columns + margin) + 1) - margin
    north = rng.below(2 * (rows + margin) + 1) - margin
    latitude = south + north * half_height
    longitude = (west + east * half_width + 18_000).floor_mod(36_000) - 18_000
    route.add("2027-06-14T08:00:{second.zero_pad(2)}Z,{degrees(latitude)},{degrees(longitude)},0\n")
    is_on = 0 <= east <= 2 * columns and 0 <= north <= 2 * rows
    if second < seconds and not is_on { off.push(second) }
  }

  with_relay(Folder { ..sample, route, terrain }, () => {
    expect warnings() == off.first_items(1)
      .map(first => off_grid_warning("{off.size} of {seconds} seconds, first at {first * 1000}"))
  })
}

test "a shutdown doesn't wait for an idle caller" {
  with_relay(() => {
    _ = send("planner", "LOOK 0\n")
    since = checkpoint()
    send_sigterm()
    expect since.exit_codes() == [0] and checkpoint().at - since.at < 1000
  })
}

test "a shutdown doesn't wait long for a caller that's waiting for its partner" {
  with_relay(() => {
    join_both("a")
    expect send("a-shore", "WAIT 5000\n") == ""
    expect send("lonely", "JOIN b ship\n") == ""
    since = checkpoint()
    send_sigterm()
    expect since.exit_codes() == [0] and checkpoint().at - since.at < 2000
  })
}

test "live options that make no sense are refused" {
  flags = each("--live-listen 127.0.0.1:8091", "--live-shore 127.0.0.1:9000", "--live-from 100000")
  with_relay(autostart: false, () => {
    expect scenarios.run_command("--voyage trip --listen 127.0.0.1:8090 {flags}").exit_code == 2
  })
}

test "WINDOWS lists the example's windows that a call fits in" {
  with_relay(example, () => {
    expect send("planner", "WINDOWS 300000 256 150\n").lines() == [
      "WINDOW 1 from=188000 until=900000 utc=2027-06-14T08:03:08.000Z kbps=704 delay_ms=40 then=slow",
      "WINDOW 2 from=1703000 until=2100000 utc=2027-06-14T08:28:23.000Z kbps=704 delay_ms=40 then=outage",
      "WINDOW 3 from=2987000 until=3600000 utc=2027-06-14T08:49:47.000Z kbps=704 delay_ms=40 then=voyage_over",
      "END windows=3",
    ]
    expect send("planner", "WINDOWS 768959 176 40\n").lines() == [
      "WINDOW 1 from=158000 until=927000 utc=2027-06-14T08:02:38.000Z kbps=176 delay_ms=40 then=outage",
      "END windows=1",
    ]
    for plan in ["768960 176 40", "1 705 40", "1 1 39"] {
      expect send("planner", "WINDOWS {plan}\n") == "END windows=0\n"
    }
  })
}

test "a faster satellite ends a window, unless the call can bear its delay" {
  with_relay(anchorage, ["--max-gap", "1h"], () => {
    for (delay, second) in [
      (150, "until=117900000 utc=2027-06-15T16:20:00.000Z kbps=704 delay_ms=40 then=slow"),
      (600, "until=118800000 utc=2027-06-15T16:20:00.000Z kbps=704 delay_ms=600 then=outage"),
    ] {
      answer = send("planner", "WINDOWS 900000 256 {delay}\n")
      lines = answer.lines()
      expect lines.size == 5 and lines[4] == "END windows=4"
      expect lines[1] == "WINDOW 2 from=116400000 {second}"
    }
  })
}

test "DAILY finds a time on the example, and lists no date whose hours miss the voyage" {
  with_relay(example, () => {
    expect send("planner", "DAILY 300000 256 150 10:00 11:00 +02:00\n").lines() == [
      "DAY 2027-06-14 usual time=10:07 from=420000 spare_ms=179849",
      "END time=10:07 usual=1 moved=0 none=0",
    ]
    expect send("planner", "DAILY 300000 256 150 11:00 12:00 +02:00\n")
      == "END time=none usual=0 moved=0 none=0\n"
  })
}

test "DAILY keeps the usual time where it can, and otherwise moves the call or gives it up" {
  with_relay(anchorage, ["--max-gap", "1h"], () => {
    expect send("planner", "DAILY 900000 256 150 17:00 21:00 +02:00\n").lines() == [
      "DAY 2027-06-14 usual time=18:22 from=30120000 spare_ms=179849",
      "DAY 2027-06-15 usual time=18:22 from=116520000 spare_ms=120000",
      "DAY 2027-06-16 moved time=20:02 from=208920000 spare_ms=120000",
      "END time=18:22 usual=2 moved=1 none=0",
    ]
    expect send("planner", "DAILY 1200000 256 150 17:00 21:00 +02:00\n").lines() == [
      "DAY 2027-06-14 usual time=18:10 from=29400000 spare_ms=599849",
      "DAY 2027-06-15 moved time=18:22 from=116520000 spare_ms=120000",
      "DAY 2027-06-16 none longest_ms=1199849",
      "END time=18:10 usual=1 moved=1 none=1",
    ]
    expect send("planner", "DAILY 900000 256 150 07:00 07:30 +00:00\n").lines() == [
      "DAY 2027-06-15 none longest_ms=0",
      "DAY 2027-06-16 none longest_ms=0",
      "DAY 2027-06-17 none longest_ms=0",
      "END time=none usual=0 moved=0 none=3",
    ]
  })
}

test "a call is moved even to a start that has no time to spare" {
  with_relay(anchorage, ["--max-gap", "1h"], () => {
    expect send("planner", "DAILY 1199849 256 150 17:00 21:00 +02:00\n")
      .contains("DAY 2027-06-16 moved time=20:00 from=208800000 spare_ms=0\n")
  })
}

test "hours that run past midnight belong to the date on which they begin" {
  with_relay(anchorage, ["--max-gap", "1h"], () => {
    for (hours, time) in [("23:00 01:00 +00:00", "00:02"), ("20:00 21:00 -03:30", "20:32")] {
      expect send("planner", "DAILY 900000 256 150 {hours}\n").lines() == [
        "DAY 2027-06-14 none longest_ms=0",
        "DAY 2027-06-15 none longest_ms=0",
        "DAY 2027-06-16 usual time={time} from=230520000 spare_ms=720000",
        "END time={time} usual=1 moved=0 none=2",
      ]
    }
  })
}

test "WINDOWS and DAILY answer the same during a call, and move no clock" {
  questions = "WINDOWS 5000 80 100\nDAILY 5000 80 100 08:00 08:01 +00:00\n"
  with_relay(() => {
    before = send("planner", questions)
    expect before.contains("END windows=3\n") and before.ends_with(" usual=1 moved=0 none=0\n")

    join_both("a")
    expect send("a-shore", "NEXT 9000\n") == ""
    expect send("a-ship", questions) == before and receive("a-shore") == ""
    expect send("a-ship", "SEND 0 hi\n") == "SENT arrives=103\n"
    expect send("a-shore", "{questions}SEND 103 ho\n")
      == "PACKET sent=0 arrives=103 hi\n{before}SENT arrives=206\n"
  })
}

test "LOOK gives the jitter, if there's any and the link is up" {
  (jitter_ms, at, line) = each(
    ("30", 300_000, "LINK up kbps=704 delay_ms=40 jitter_ms=30"),
    ("30", 160_000, "LINK up kbps=176 delay_ms=40 jitter_ms=30"),
    ("30", 1_300_000, "LINK down"),
    ("0", 300_000, "LINK up kbps=704 delay_ms=40"),
    ("1", 300_000, "LINK up kbps=704 delay_ms=40 jitter_ms=1"),
    ("1000", 300_000, "LINK up kbps=704 delay_ms=40 jitter_ms=1000"),
  )
  with_relay(example, ["--jitter-ms", jitter_ms], () => {
    expect send("planner", "LOOK {at}\n").ends_with("\n{line}\n")
  })
}

test "a jitter that isn't a whole number from 0 to 1,000 is refused" {
  value = each("-1", "1001", "2.5", "lots")
  with_relay(autostart: false, () => {
    outcome = scenarios.run_command("--voyage trip --listen 127.0.0.1:8090 --jitter-ms {value}")
    expect outcome.exit_code == 2 and outcome.stderr.contains("--jitter-ms")
    expect outcome.stdout.is_empty()
  })
}

// Returns the time that each line gives, which has to be its arrival's.
fn arrival_times(lines: [Str]) -> List<Int> {
  lines.map(line => line.cut_text("arrives=").1?.cut(' ').0.to_int() else panic("it didn't arrive"))
}

// Both sides of one call send hello at these times. Returns when the ship's packets arrive, and
// then the shore's. Each has to reach the partner at the time that its sender was told.
fn hellos_both_ways(times: [Int]) -> List<List<Int>> {
  sends = times.map(at => "SEND {at} hello\n").join("")
  answers = tasks.map(
    ["ship", "shore"],
    side => answers_to("JOIN a {side}\n{sends}WAIT 3600000\nBYE\n", none),
  )
  List.filled_by(2, sender => {
    arrivals = arrival_times(answers[sender].lines()[1..1 + times.size])
    packets =
      List.filled_by(times.size, i => "PACKET sent={times[i]} arrives={arrivals[i]} hello\n")
    expect answers[1 - sender].count("PACKET") == times.size
    expect answers[1 - sender].ends_with("{packets.join("")}TIME 3600000\nBYE\n")
    arrivals
  })
}

test "both callers are told the same jittered arrival, whether or not the link is slowed" {
  with_relay(example, ["--jitter-ms", "30"], () => {
    expect hellos_both_ways([160_000, 300_000])[0][..] is [160_042..=160_072, 300_041..=300_071]
  })
}

const hello_times: List<Int> = List.filled_by(3100, i => 300_000 + 100 * i)

// Returns how long each of those takes, from the ship and then from the shore.
fn hello_delays() -> List<List<Int>> {
  hellos_both_ways(hello_times)
    .map(arrivals => List.filled_by(arrivals.size, i => arrivals[i] - hello_times[i]))
}

fn count_same(these: [Int], those: [Int]) -> Int {
  List.filled_by(those.size, i => these[i] == those[i]).count(is_same => is_same)
}

test "each extra delay is about as likely as any other, and the directions vary separately" {
  with_relay(example, ["--jitter-ms", "30"], () => {
    both = hello_delays()
    for delays in both {
      expect delays.all(delay => 41 <= delay <= 71)
      for ms in 41..=71 { expect 50 <= delays.count(delay => delay == ms) <= 150 }
      expect count_same(delays, delays[1..]) < 310
    }

    expect count_same(both[0], both[1]) < 310
  })
}

test "a jitter of 1 ms gives two delays" {
  with_relay(example, ["--jitter-ms", "1"], () => {
    for delays in hello_delays() {
      expect delays.all(delay => 41 <= delay <= 42)
      for ms in [41, 42] { expect delays.count(delay => delay == ms) >= 1400 }
    }
  })
}

test "a jitter of 0 leaves the link steady" {
  with_relay(example, ["--jitter-ms", "0"], () => {
    expect hello_delays() == List.filled(2, List.filled(3100, 41))
  })
}

test "live datagrams jitter just as a call's packets do" {
  with_live_relay(flags: ["--jitter-ms", "30"], (ships, shore) => {
    since = checkpoint()
    for _ in 0..50 {
      write(ships[0], "hello")
      _ = tasks.sleep(100ms)
    }

    expect hear(shore).map(((text, _)) => text) == List<Text>.filled(50, "hello")
    arrivals = hellos_both_ways(hello_times[..50])[0]
    lines = List.filled_by(50, i => "ship at={hello_times[i]} size=5 SENT arrives={arrivals[i]}\n")
    expect since.output() == lines.join("")
    delays = List.filled_by(50, i => arrivals[i] - hello_times[i])
    expect delays.all(delay => 41 <= delay <= 71) and Set.of(delays).size >= 10
  })
}

test "jitter changes no outage, window or daily time" {
  questions = "OUTAGES\nWINDOWS 300000 256 40\nDAILY 300000 256 40 10:00 11:00 +02:00\n"
  var answers = List<Text>()
  for jitter_ms in ["0", "1000"] {
    with_relay(example, ["--jitter-ms", jitter_ms], () => answers.push(send("planner", questions)))
  }

  expect answers[0] == answers[1] and answers[0].contains("END windows=3\n")
}

test "the example has five outages along the edge of a cell, as it does just east of it" {
  route = example.route.replace(",15.2,", each(",15.16,", ",15.160001,"))
  with_relay(Folder { ..example, route }, () => {
    answer = send("planner", "OUTAGES\n")
    var outages = Map<Text, (Text, Text)>()
    for line in answer.lines() {
      ["OUTAGE", number, from, until, ..] = line.words().list()[..] else continue
      outages.get_or_insert(number, (from, until)).1 = until
    }

    expect outages.map((_, (from, until)) => "{from} {until}") == [
      "from=0 until=158000",
      "from=900000 until=1003000",
      "from=1200000 until=1646000",
      "from=2100000 until=2378000",
      "from=2455000 until=2943000",
    ]
    expect answer.ends_with("END outages=5 down_ms=1473000 voyage_ms=3600000\n")
    expect send("planner", "LOOK 409000\n").contains(" sight=clear\n")
    expect send("planner", "DAILY 300000 256 150 10:00 10:15 +02:00\n")
      .starts_with("DAY 2027-06-14 usual time=10:07 from=420000 spare_ms=179849\n")
  })
}

test "2 cm west of that edge, the ship is in the western cell" {
  route = example.route.replace(",15.2,", ",15.159999,")
  with_relay(Folder { ..example, route }, () => {
    expect send("planner", "OUTAGES\n").contains("END outages=5 down_ms=2185000 ")
  })
}

// They meet at 78,15, and the two northern ones are sea.
fn four_cells(southern_row: Str) -> Text {
  "ncols 2\nnrows 2\nxllcorner 14.9\nyllcorner 77.9\ncellsize 0.1\n0 0\n{southern_row}"
}

fn expect_land_to_hide_all_or_nothing(is_hidden: Bool) {
  answer = send("planner", "OUTAGES\n")
  if is_hidden {
    expect answer.starts_with("OUTAGE 1 from=0 until=600000 ")
    expect answer.ends_with(" cause=terrain\nEND outages=1 down_ms=600000 voyage_ms=600000\n")
  } else {
    expect answer == "END outages=0 down_ms=0 voyage_ms=600000\n"
  }

  expect warnings().is_empty()
}

test "a sight line along an edge is in the eastern cell, or the one that's there" {
  (row, longitude, is_hidden) = each(
    ("0 900", "15", true),
    ("0 900", "15.1", true),
    ("900 0", "15", false),
    ("900 0", "14.9", true),
  )
  folder = voyages.small("78.01,{longitude}", "78.03,{longitude}", "180,5,20000", four_cells(row))
  with_relay(folder, () => expect_land_to_hide_all_or_nothing(is_hidden))
}

// A great circle that sets out due west bends toward the equator.
test "a ship on a corner is in the north-eastern cell" {
  azimuth = each(0, 45, 180, 270)
  with_relay(voyages.small(satellite: "{azimuth},5,20000", terrain: four_cells("900 0")), () => {
    expect_land_to_hide_all_or_nothing(azimuth == 270)
  })
}

fn expect_sight(is_grazing: Bool) {
  (sight, kbps) = if is_grazing { ("grazing", 176) } else { ("clear", 704) }
  expect send("planner", "LOOK 0\n").ends_with(" sight={sight}\nLINK up kbps={kbps} delay_ms=40\n")
  expect send("planner", "WINDOWS 300000 256 150\n")
    .ends_with("END windows={Int(not is_grazing)}\n")
}

// It's about 900 m to the east. At 1.8°, only its far part is within 2°.
test "an island that's lower than the antenna slows the link, and open sea doesn't" {
  (elevation, height) = (each("0.1", "1", "1.8", "1.9"), each(20, 0))
  island = "ncols 3\nnrows 1\nxllcorner 14.98\nyllcorner 77.99\ndx 0.03\ndy 0.02\n0 0 {height}"
  with_relay(voyages.small(satellite: "90,{elevation},704", terrain: island), () => {
    expect_sight(is_grazing: height > 0 and elevation != "1.9")
  })
}

test "land that's 23 km away slows the link only if it shows above the horizon" {
  height = each(5, 1)
  coast = "ncols 3\nnrows 1\nxllcorner 14\nyllcorner 77\ndx 1\ndy 2\n0 0 {height}"
  with_relay(voyages.small(satellite: "90,1,704", terrain: coast), () => {
    expect_sight(is_grazing: height == 5)
  })
}
