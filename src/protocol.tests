import random
import ./samples

fn field(line: Str, name: Str) -> Text? {
  try line.words().filter_map(word => word.strip_prefix("{name}=")).first()
}

fn number(text: Str?) -> Int { text?.to_int() else panic("that isn't a number") }

// Two satellites wander about the sky, and three parts of the ship stand anywhere.
fn random_forecast(seed: Int) -> Forecast {
  var rng = random.new(seed), rows = List<Text>()
  for name in ["a", "b"] {
    for time in ["00:0{rng.below(4)}", "00:50", "01:{37 + rng.below(4)}"] {
      rows.push("2027-06-14T08:{time}Z,{name},{rng.below(360)},{3 + rng.below(20)},80,100")
    }
  }

  parts = List.filled_by(3, i => {
    "\{\"name\": \"part{i}\", \"from\": {rng.below(360)}, \"to\": {rng.below(360)}, \"top\": 40}"
  })

  Forecast(samples.fjord(samples.satellite_table(rows), samples.ship_with(parts.join(","))))
}

test "OUTAGES has the seconds when LOOK says the link is down, and numbers each unbroken run" {
  forecast = random_forecast(each(0..20))

  // Each second gets the number of its outage, or 0.
  var looked = List<Int>(), runs = 0
  for second in 0..100 {
    is_down = look_lines(forecast, second * 1000).ends_with("LINK down\n")
    if is_down and (looked.last() else 0) == 0 { runs += 1 }
    looked.push(if is_down { runs } else { 0 })
  }

  answer = outage_lines(forecast)
  var listed = List.filled(100, 0)
  for line in answer.lines().filter(line => line.starts_with("OUTAGE ")) {
    for second in number(field(line, "from")) / 1000..number(field(line, "until")) / 1000 {
      listed[second] += number(line.words().get(1))
    }
  }

  down_ms = 1000 * looked.count(run => run != 0)
  expect listed == looked
  expect answer.lines().last() == "END outages={runs} down_ms={down_ms} voyage_ms=100000"
}

test "every byte of a payload is read back from its PACKET line, even a space at either end" {
  byte = u8(each(0..256))
  payload: Payload = [byte, 'x', byte]
  escaped = packet_line(Packet { sent: 1, arrives: 2, payload })
    .trim_prefix("PACKET sent=1 arrives=2 ")
    .trim_suffix("\n")
  expect escaped.bytes.all(c => c is ' '..='~')
  expect parse("SEND 1 {escaped}", 10) == :send(1, payload)
}

test "a plan is read up to its limits, and refused beyond them" {
  expect parse("WINDOWS 1 1 1", 10) == :windows(Plan { length_ms: 1, kbps: 1, delay_ms: 1 })
  expect parse("WINDOWS 86400000 1000000 60000", 10)
    == :windows(Plan { length_ms: 86_400_000, kbps: 1_000_000, delay_ms: 60_000 })
  for plan in [
    "0 1 1",
    "1 0 1",
    "1 1 0",
    "86400001 1 1",
    "1 1000001 1",
    "1 1 60001",
    "1 4294967297 1",
    "1 1 65537",
    "99999999999999999999 1 1",
    "-1 1 1",
    "1 +1 1",
    "1 1 1.5",
    "5m 1 1",
  ] {
    expect parse("WINDOWS {plan}", 10) fails :bad_plan
  }
}

test "the hours are read up to their limits, and refused in any other form" {
  for (words, hours) in [
    ("00:00 23:59 +14:00", Hours { first: 0, last: 1439, zone: 840 }),
    ("23:59 00:00 -14:00", Hours { first: 1439, last: 0, zone: -840 }),
    ("09:05 09:05 -00:00", Hours { first: 545, last: 545, zone: 0 }),
  ] {
    expect parse("DAILY 1 1 1 {words}", 10) is :daily(_, read_hours) and read_hours == hours
  }

  for time in ["24:00", "9:00", "09:0", "009:0", "09:60", "09.00", "+9:00", "09:-1", "09:00:00"] {
    for words in ["{time} 10:00 +00:00", "10:00 {time} +00:00", "10:00 10:00 +{time}"] {
      expect parse("DAILY 1 1 1 {words}", 10) fails :bad_plan
    }
  }

  for zone in ["02:00", "+14:01", "-14:01", "+-02:00", "+0200", "Z", "+"] {
    expect parse("DAILY 1 1 1 10:00 11:00 {zone}", 10) fails :bad_plan
  }
}
