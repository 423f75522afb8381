import ./samples { ship_with }

// All in degrees.
fn Ship.view(self, heading: F64, azimuth: F64, elevation: F64) -> Text {
  direction = Direction {
    azimuth: angles.bearing(azimuth),
    elevation: angles.hundredths(elevation),
  }

  if @blocker(angles.bearing(heading), direction) is some(obstruction) { return obstruction.name }
  if @is_grazed(angles.bearing(heading), direction) { "grazing" } else { "clear" }
}

test "the funnel turns with the ship, and its edges are part of it" {
  ship = parse(ship_with(`{"name": "funnel", "from": 160, "to": 200, "top": 30}`))
  expect [157.99, 158.0, 159.99, 160.0, 200.0, 200.01, 202.0, 202.01]
      .map(azimuth => ship.view(0.0, azimuth, 10.0))
      .join(" ")
    == "clear grazing grazing funnel funnel grazing grazing clear"
  expect [30.0, 30.01, 32.0, 32.01].map(elevation => ship.view(0.0, 180.0, elevation)).join(" ")
    == "funnel grazing grazing clear"
  expect ship.view(90.0, 180.0, 10.0) == "clear" and ship.view(90.0, 270.0, 10.0) == "funnel"
  expect ship.view(190.0, 355.0, 10.0) == "funnel" and ship.view(190.0, 25.0, 10.0) == "funnel"
}

test "an obstruction may straddle the bow, or go all the way round" {
  mast = parse(ship_with(`{"name": "mast", "from": 350, "to": 10, "top": 60}`))
  expect [340.0, 355.0, 0.0, 5.0, 180.0].map(azimuth => mast.view(0.0, azimuth, 10.0)).join(" ")
    == "clear mast mast mast clear"

  rail = parse(ship_with(`{"name": "rail", "from": 0, "to": 360, "top": 8}`))
  for azimuth in 0..360 { expect rail.view(77.0, F64(azimuth), 8.0) == "rail" }
}

test "any one of several obstructions can be grazed, and of two that overlap the first is named" {
  ship = parse(
    ship_with(
      `{"name": "mast", "from": 10, "to": 10, "top": 90}, {"name": "bridge", "from": 0, "to": 40, "top": 20}`
    )
  )
  expect [10.0, 11.0, 41.0, 43.0].map(azimuth => ship.view(0.0, azimuth, 10.0)).join(" ")
    == "mast bridge grazing clear"
  expect ship.view(0.0, 11.0, 50.0) == "grazing"
  expect parse(ship_with("")).view(0.0, 0.0, 10.0) == "clear"
}

test "an obstruction that's out of range or misspelled is refused" {
  obstruction = each(
    `{"name": "funnel", "from": -20, "to": 20, "top": 30}`,
    `{"name": "funnel", "from": 160, "to": 200, "top": 91}`,
    `{"name": "funnel", "from": 160, "to": 200, "top": 30, "botom": 3}`,
    `{"name": "", "from": 160, "to": 200, "top": 30}`,
  )
  expect parse(ship_with(obstruction)) fails Invalid { .. }
}
