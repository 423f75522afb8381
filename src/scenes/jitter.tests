// What --jitter-ms does to the answers, to scripted calls and to live datagrams.
import tasks
import server/scenarios { checkpoint }
import ./clients { answers_to, hear, send, write }
import ./relay { with_live_relay, with_relay }
import ./voyages { example }

with scenarios

test "LOOK gives the jitter, if there's any and the link is up" {
  (jitter_ms, at, line) = each(
    ("30", 300_000, "LINK up kbps=704 delay_ms=40 jitter_ms=30"),
    ("30", 160_000, "LINK up kbps=176 delay_ms=40 jitter_ms=30"),
    ("30", 1_300_000, "LINK down"),
    ("0", 300_000, "LINK up kbps=704 delay_ms=40"),
    ("1", 300_000, "LINK up kbps=704 delay_ms=40 jitter_ms=1"),
    ("1000", 300_000, "LINK up kbps=704 delay_ms=40 jitter_ms=1000"),
  )
  with_relay(example, ["--jitter-ms", jitter_ms], () => {
    expect send("planner", "LOOK {at}\n").ends_with("\n{line}\n")
  })
}

test "jitter changes no outage, window or daily time" {
  questions = "OUTAGES\nWINDOWS 300000 256 40\nDAILY 300000 256 40 10:00 11:00 +02:00\n"
  var answers = List<Text>()
  for jitter_ms in ["0", "1000"] {
    with_relay(example, ["--jitter-ms", jitter_ms], () => answers.push(send("planner", questions)))
  }

  expect answers[0] == answers[1] and answers[0].contains("END windows=3\n")
}

// Returns the time that each line gives, which has to be its arrival's.
fn arrival_times(lines: [Str]) -> List<Int> {
  lines.map(line => line.cut_text("arrives=").1?.cut(' ').0.to_int() else panic("it didn't arrive"))
}

// Both sides of one call send hello at these times. Returns when the ship's packets arrive, and
// then the shore's. Each has to reach the partner at the time that its sender was told.
fn hellos_both_ways(times: [Int]) -> List<List<Int>> {
  sends = times.map(at => "SEND {at} hello\n").join("")
  answers = tasks.map(
    ["ship", "shore"],
    side => answers_to("JOIN a {side}\n{sends}WAIT 3600000\nBYE\n", none),
  )
  List.filled_by(2, sender => {
    arrivals = arrival_times(answers[sender].lines()[1..1 + times.size])
    packets =
      List.filled_by(times.size, i => "PACKET sent={times[i]} arrives={arrivals[i]} hello\n")
    expect answers[1 - sender].count("PACKET") == times.size
    expect answers[1 - sender].ends_with("{packets.join("")}TIME 3600000\nBYE\n")
    arrivals
  })
}

test "both callers are told the same jittered arrival, whether or not the link is slowed" {
  with_relay(example, ["--jitter-ms", "30"], () => {
    expect hellos_both_ways([160_000, 300_000])[0][..] is [160_042..=160_072, 300_041..=300_071]
  })
}

const hello_times: List<Int> = List.filled_by(3100, i => 300_000 + 100 * i)

// Returns how long each of those takes, from the ship and then from the shore.
fn hello_delays() -> List<List<Int>> {
  hellos_both_ways(hello_times)
    .map(arrivals => List.filled_by(arrivals.size, i => arrivals[i] - hello_times[i]))
}

fn count_same(these: [Int], those: [Int]) -> Int {
  List.filled_by(those.size, i => these[i] == those[i]).count(is_same => is_same)
}

test "each extra delay is about as likely as any other, and the directions vary separately" {
  with_relay(example, ["--jitter-ms", "30"], () => {
    both = hello_delays()
    for delays in both {
      expect delays.all(delay => 41 <= delay <= 71)
      for ms in 41..=71 { expect 50 <= delays.count(delay => delay == ms) <= 150 }
      expect count_same(delays, delays[1..]) < 310
    }

    expect count_same(both[0], both[1]) < 310
  })
}

test "a jitter of 1 ms gives two delays" {
  with_relay(example, ["--jitter-ms", "1"], () => {
    for delays in hello_delays() {
      expect delays.all(delay => 41 <= delay <= 42)
      for ms in [41, 42] { expect delays.count(delay => delay == ms) >= 1400 }
    }
  })
}

test "a jitter of 0 leaves the link steady" {
  with_relay(example, ["--jitter-ms", "0"], () => {
    expect hello_delays() == List.filled(2, List.filled(3100, 41))
  })
}

// A planner's saved run has to repeat, so neither the draws nor the spreading may change.
test "a heavy call with the most jitter gets the arrival times that it always has" {
  payload = "x".repeat(16_000)
  sends = List.filled_by(800, i => "SEND {10 * i} {payload}\n").join("")
  with_relay(voyages.small(), ["--jitter-ms", "1000"], () => {
    [ship, shore] = tasks.map(["ship", "shore"], side => {
      answers = answers_to("JOIN a {side}\n{sends}WAIT 9000\nBYE\n", none)
      expect answers.count("PACKET") == 800
      arrival_times(answers.lines()[1..801])
    })[..] else panic("a call has two sides")

    expect ship[..] is [648, 1032, 1032, .., 8958] and ship.sum() == 3_970_321
    expect shore[..] is [750, 750, 831, .., 8955] and shore.sum() == 3_984_767
  })
}

test "live datagrams jitter just as a call's packets do" {
  with_live_relay(flags: ["--jitter-ms", "30"], (ships, shore) => {
    since = checkpoint()
    for _ in 0..50 {
      write(ships[0], "hello")
      _ = tasks.sleep(100ms)
    }

    expect hear(shore).map(((text, _)) => text) == List<Text>.filled(50, "hello")
    arrivals = hellos_both_ways(hello_times[..50])[0]
    lines = List.filled_by(50, i => "ship at={hello_times[i]} size=5 SENT arrives={arrivals[i]}\n")
    expect since.output() == lines.join("")
    delays = List.filled_by(50, i => arrivals[i] - hello_times[i])
    expect delays.all(delay => 41 <= delay <= 71) and Set.of(delays).size >= 10
  })
}
