import random
import ./samples { satellite_table }

const day_at_sea = """
  time,latitude,longitude,heading
  2027-06-14T08:00:00Z,0,0,
  2027-06-15T08:00:00Z,1,0,
  """

// Each row is the time of day, and then the rest of a row of the table.
fn sky_of(rows: [Str], max_gap: Duration = 10m) -> Sky {
  parse(satellite_table(rows.map(row => "2027-06-14T{row}")), route.parse(day_at_sea), max_gap)
}

fn Sky.described(self, second: Second) -> Text {
  @satellites_at(second)
    .map(each => "{each.name} {each.direction.azimuth} {each.direction.elevation}")
    .join(", ")
}

test "a satellite moves steadily between its rows, over north and through the zenith" {
  sky = sky_of([
    "08:00:00Z,low,350,0,100,40",
    "08:01:40Z,low,10,0,100,40",
    "08:00:00Z,high,90,80,100,40",
    "08:01:40Z,high,270,80,100,40",
  ])
  expect sky.described(25) == "high 9000 8500, low 35500 0"
  expect sky.described(75) == "high 27000 8500, low 500 0"
}

test "a satellite is only there from its first row until its last, in whatever order they come" {
  sky = sky_of(["08:03:00Z,a,90,30,100,40", "08:00:59Z,a,90,30,100,40"])
  for second in 0..300 {
    expect sky.satellites_at(second).size == Int(59 <= second < 180)
  }
}

test "a row's service lasts until the next row" {
  sky = sky_of(["07:59:00Z,a,0,30,100,40", "08:00:10Z,a,0,30,7,9", "08:00:20Z,a,0,30,1,1"])
  expect sky.satellites_at(9).map(each => each.service) == [Service { kbps: 100, delay_ms: 40 }]
  expect sky.satellites_at(10).map(each => each.service) == [Service { kbps: 7, delay_ms: 9 }]
}

test "two passes aren't joined across the gap between them" {
  rows = ["08:00:00Z,a,0,10,100,40", "08:10:00Z,a,0,10,100,40", "08:20:01Z,a,0,10,100,40"]
  expect sky_of(rows).described(599) == "a 0 1000"
  expect sky_of(rows).described(600) == ""
  expect sky_of(rows, max_gap: 1h).described(600) == "a 0 1000"
}

test "a table that contradicts itself or is out of range is refused" {
  second_row = each(
    "08:00:00Z,a,5,10,100,40",
    "08:01:00Z,a,180,-10,100,40",
    "08:01:00Z,a,0,91,100,40",
    "08:01:00Z,a,0,10,0,40",
    "08:01:00Z,a,0,10,100,0",
    "08:01:00Z,two words,0,10,100,40",
  )
  expect sky_of(["08:00:00Z,a,0,10,100,40", second_row]) fails Invalid { .. }
}

// A row's rate is different from every other's, so it shows which row placed a satellite.
data PlainRow { name: Text, ms: Int, kbps: Int }

test "the satellites at each second are those that a plain search of the table finds" (seed: u32) {
  planned = route.parse(day_at_sea.replace("15T08:00:00", "14T08:04:30"))

  // The table begins before the voyage, ends after it, and is in no order.
  var rng = random.new(seed), rows = List<PlainRow>()
  for name in ["a", "b"] {
    var ms = -200_000 + 500 * rng.below(600)
    while ms < 450_000 {
      rows.push(PlainRow { name, ms, kbps: rows.size + 1 })
      ms += [500, 1000, 59_000, 60_000, 130_000, 130_500][rng.below(6)]
    }
  }

  var lines =
    rows.map(row => "{planned.departure + row.ms * 1ms}, {row.name}, 0, 30, {row.kbps}, 40")
  rng.shuffle(edit lines)
  sky = parse(satellite_table(lines), planned, 130s)
  for second in 0..planned.seconds {
    var expected = List<Int>()
    for i in 1..rows.size {
      (from, to) = (rows[i - 1], rows[i])
      if from.name == to.name and from.ms <= second * 1000 < to.ms <= from.ms + 130_000 {
        expected.push(from.kbps)
      }
    }

    expect sky.satellites_at(second).map(each => Int(each.service.kbps)) == expected
  }
}
