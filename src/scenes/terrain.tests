// A ship that's off the terrain grid, on the edge of a cell, or looking over low land.
import random
import server/scenarios
import ./clients { send }
import ./relay { warnings, with_relay }
import ./voyages { Folder, example, sample }

with scenarios

fn off_grid_warning(counts: Str) -> Text {
  "warning: off the terrain grid for {counts}; that is taken as open sea"
}

test "the example gives no warning, however its grid's longitude is written" {
  corner = each("xllcorner 15.0", "xllcorner -345.0")
  terrain = example.terrain.replace("xllcorner 15.0", corner)
  with_relay(Folder { ..example, terrain }, () => {
    expect warnings().is_empty()
    expect send("planner", "OUTAGES\n").contains(" down_ms=1527000 ")
  })
}

test "a route with its latitudes and longitudes swapped gives a warning, and is open sea" {
  route = example.route.replace("latitude,longitude", "longitude,latitude")
  with_relay(Folder { ..example, route }, () => {
    expect warnings() == [off_grid_warning("3600 of 3600 seconds, first at 0")]
    expect send("planner", "OUTAGES\n")
      .ends_with("END outages=3 down_ms=497000 voyage_ms=3600000\n")
  })
}

test "a route that's off the grid once or twice gives one warning" {
  (first_latitude, counts) = each(
    ("78.002", "946 of 3600 seconds, first at 2654000"),
    ("77.993", "1057 of 3600 seconds, first at 0"),
  )
  route = example.route.replace("78.13", "78.21").replace("78.002", first_latitude)
  with_relay(Folder { ..example, route }, () => { expect warnings() == [off_grid_warning(counts)] })
}

fn degrees(hundredths: Int) -> Text { (F64(hundredths) / 100.0).to_fixed(2) }

// Places are in hundredths of a degree. The route has a waypoint at each second, which is a whole
// number of half cells from the grid's corner. So many are on an edge, which is part of the grid.
test "the planner is told of exactly the seconds that begin off the grid" (seed: u32) {
  var rng = random.new(seed)
  (columns, rows) = (1 + rng.below(4), 1 + rng.below(4))
  (half_width, half_height) = (1 + rng.below(9), 1 + rng.below(9))
  south = rng.below(17_000) - 8500
  west = [17_990, -18_010, -10, 35_990, -35_990, rng.below(72_000) - 36_000][rng.below(6)]
  terrain = "ncols {columns}\nnrows {rows}\nxllcorner {degrees(west)}\nyllcorner {degrees(south)}\n"
    + "dx {degrees(2 * half_width)}\ndy {degrees(2 * half_height)}\nnodata_value -1\n"
    + List.filled_by(columns * rows, _ => ["-1 ", "0 ", "50 "][rng.below(3)]).join("")

  seconds = 1 + rng.below(20)
  margin = rng.below(3)
  var route = "time,latitude,longitude,heading\n", off = List<Int>()
  for second in 0..=seconds {
    east = rng.below(2 * (columns + margin) + 1) - margin
    north = rng.below(2 * (rows + margin) + 1) - margin
    latitude = south + north * half_height
    longitude = (west + east * half_width + 18_000).floor_mod(36_000) - 18_000
    route.add("2027-06-14T08:00:{second.zero_pad(2)}Z,{degrees(latitude)},{degrees(longitude)},0\n")
    is_on = 0 <= east <= 2 * columns and 0 <= north <= 2 * rows
    if second < seconds and not is_on { off.push(second) }
  }

  with_relay(Folder { ..sample, route, terrain }, () => {
    expect warnings() == off.first_items(1)
      .map(first => off_grid_warning("{off.size} of {seconds} seconds, first at {first * 1000}"))
  })
}

test "the example has five outages along the edge of a cell, as it does just east of it" {
  route = example.route.replace(",15.2,", each(",15.16,", ",15.160001,"))
  with_relay(Folder { ..example, route }, () => {
    answer = send("planner", "OUTAGES\n")
    var outages = Map<Text, (Text, Text)>()
    for line in answer.lines() {
      ["OUTAGE", number, from, until, ..] = line.words().list()[..] else continue
      outages.get_or_insert(number, (from, until)).1 = until
    }

    expect outages.map((_, (from, until)) => "{from} {until}") == [
      "from=0 until=158000",
      "from=900000 until=1003000",
      "from=1200000 until=1646000",
      "from=2100000 until=2378000",
      "from=2455000 until=2943000",
    ]
    expect answer.ends_with("END outages=5 down_ms=1473000 voyage_ms=3600000\n")
    expect send("planner", "LOOK 409000\n").contains(" sight=clear\n")
    expect send("planner", "DAILY 300000 256 150 10:00 10:15 +02:00\n")
      .starts_with("DAY 2027-06-14 usual time=10:07 from=420000 spare_ms=179849\n")
  })
}

test "2 cm west of that edge, the ship is in the western cell" {
  route = example.route.replace(",15.2,", ",15.159999,")
  with_relay(Folder { ..example, route }, () => {
    expect send("planner", "OUTAGES\n").contains("END outages=5 down_ms=2185000 ")
  })
}

// They meet at 78,15, and the two northern ones are sea.
fn four_cells(southern_row: Str) -> Text {
  "ncols 2\nnrows 2\nxllcorner 14.9\nyllcorner 77.9\ncellsize 0.1\n0 0\n{southern_row}"
}

fn expect_land_to_hide_all_or_nothing(is_hidden: Bool) {
  answer = send("planner", "OUTAGES\n")
  if is_hidden {
    expect answer.starts_with("OUTAGE 1 from=0 until=600000 ")
    expect answer.ends_with(" cause=terrain\nEND outages=1 down_ms=600000 voyage_ms=600000\n")
  } else {
    expect answer == "END outages=0 down_ms=0 voyage_ms=600000\n"
  }

  expect warnings().is_empty()
}

test "a sight line along an edge is in the eastern cell, or the one that's there" {
  (row, longitude, is_hidden) = each(
    ("0 900", "15", true),
    ("0 900", "15.1", true),
    ("900 0", "15", false),
    ("900 0", "14.9", true),
  )
  folder = voyages.small("78.01,{longitude}", "78.03,{longitude}", "180,5,20000", four_cells(row))
  with_relay(folder, () => expect_land_to_hide_all_or_nothing(is_hidden))
}

// A great circle that sets out due west bends toward the equator.
test "a ship on a corner is in the north-eastern cell" {
  azimuth = each(0, 45, 180, 270)
  with_relay(voyages.small(satellite: "{azimuth},5,20000", terrain: four_cells("900 0")), () => {
    expect_land_to_hide_all_or_nothing(azimuth == 270)
  })
}

fn expect_sight(is_grazing: Bool) {
  (sight, kbps) = if is_grazing { ("grazing", 176) } else { ("clear", 704) }
  expect send("planner", "LOOK 0\n").ends_with(" sight={sight}\nLINK up kbps={kbps} delay_ms=40\n")
  expect send("planner", "WINDOWS 300000 256 150\n")
    .ends_with("END windows={Int(not is_grazing)}\n")
}

// It's about 900 m to the east. At 1.8°, only its far part is within 2°.
test "an island that's lower than the antenna slows the link, and open sea doesn't" {
  (elevation, height) = (each("0.1", "1", "1.8", "1.9"), each(20, 0))
  island = "ncols 3\nnrows 1\nxllcorner 14.98\nyllcorner 77.99\ndx 0.03\ndy 0.02\n0 0 {height}"
  with_relay(voyages.small(satellite: "90,{elevation},704", terrain: island), () => {
    expect_sight(is_grazing: height > 0 and elevation != "1.9")
  })
}

test "land that's 23 km away slows the link only if it shows above the horizon" {
  height = each(5, 1)
  coast = "ncols 3\nnrows 1\nxllcorner 14\nyllcorner 77\ndx 1\ndy 2\n0 0 {height}"
  with_relay(voyages.small(satellite: "90,1,704", terrain: coast), () => {
    expect_sight(is_grazing: height == 5)
  })
}
