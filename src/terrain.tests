import random

fn grid_of(south: F64, west: F64, cell: F64, columns: Int, heights: [Int]) -> Grid {
  size = "ncols {columns}\nnrows {heights.size / columns}\ncellsize {cell}\n"
  grid.parse("{size}xllcorner {west}\nyllcorner {south}\n{heights.map(h => "{h}").join(" ")}")
}

fn look(land: Grid, latitude: F64, longitude: F64, azimuth: F64, elevation: F64) -> Cover {
  direction = Direction {
    azimuth: angles.bearing(azimuth),
    elevation: angles.hundredths(elevation),
  }

  cover_from(land, Point { latitude, longitude }, 20.0, direction)
}

test "a cliff hides what's behind it, and is grazed by what's just above it" {
  // Its top is 1,112 m from the ship and 1,112 m above the antenna.
  cliff = grid_of(-0.005, 0.01, 0.01, 1, [1132])
  expect look(cliff, 0.0, 0.0, 90.0, 44.9) is :hidden(by) and by.longitude.is_near(0.015, 1e-6)
  expect look(cliff, 0.0, 0.0, 90.0, 45.1) == :grazing
  expect look(cliff, 0.0, 0.0, 90.0, 46.9) == :grazing
  expect look(cliff, 0.0, 0.0, 90.0, 47.1) == :clear
  for azimuth in [0.0, 60.0, 120.0, 180.0, 270.0] {
    expect look(cliff, 0.0, 0.0, azimuth, 5.0) == :clear
  }
}

test "a far mountain sinks behind the curve of the Earth" {
  // At 111 km, the sea has fallen away by 970 m.
  expect look(grid_of(1.0, -0.05, 0.1, 1, [1000]), 0.0, 0.0, 0.0, 0.0) is :hidden(_)
  expect look(grid_of(1.0, -0.05, 0.1, 1, [980]), 0.0, 0.0, 0.0, 0.0) == :clear
}

test "a cliff is seen across the date line, and across the seam of a grid of the whole Earth" {
  expect look(grid_of(-77.01, -179.99, 0.02, 1, [900]), -77.0, 179.99, 90.0, 20.0) is :hidden(_)
  expect look(grid_of(-77.01, 179.97, 0.02, 1, [900]), -77.0, -179.99, 270.0, 20.0) is :hidden(_)
  expect look(grid_of(-45.0, -180.0, 90.0, 4, [100, 0, 0, 0]), 0.0, 179.999, 90.0, 20.0)
    is :hidden(_)
  expect look(grid_of(-45.0, -180.0, 90.0, 4, [0, 0, 0, 100]), 0.0, -179.999, 270.0, 20.0)
    is :hidden(_)
}

test "a ship that the grid puts inside a hill sees nothing, even overhead" {
  expect look(grid_of(0.0, 0.0, 1.0, 1, [21]), 0.5, 0.5, 0.0, 90.0) is :hidden(_)
  expect look(grid_of(0.0, 0.0, 1.0, 1, [19]), 0.5, 0.5, 0.0, 0.0) == :clear
}

// The reference uses the navigator's formulas and an exact sphere, and none of the code's geometry.
const radius = 6_371_000.0

fn cell_along(land: Grid, eye: Point, azimuth: F64, metres: F64) -> (Int, Int) {
  (latitude, course, angle) = (eye.latitude.to_radians(), azimuth.to_radians(), metres / radius)
  sine = latitude.sin() * angle.cos() + latitude.cos() * angle.sin() * course.cos()
  east = (course.sin() * angle.sin() * latitude.cos()).atan2(angle.cos() - latitude.sin() * sine)
  row = (sine.asin().to_degrees() - land.south_west.latitude) / land.cell_height
  column = (eye.longitude + east.to_degrees() - land.south_west.longitude) / land.cell_width
  (column.floor().to_int_clamped(), row.floor().to_int_clamped())
}

// Returns the skyline's elevation in degrees, by sampling the land at every metre.
fn sampled_skyline(land: Grid, eye: Point, azimuth: F64) -> F64 {
  var skyline = -90.0, metres = 0.0, step = 1.0, previous = cell_along(land, eye, azimuth, 0.0)
  while metres < 6000.0 {
    (column, row) = cell_along(land, eye, azimuth, metres + step)

    // A diagonal step has jumped over the corner of a cell, so it's taken again in smaller ones.
    if column != previous.0 and row != previous.1 and step > 1e-6 {
      step /= 2.0
      continue
    }

    metres += step
    step = 1.0
    previous = (column, row)
    if not (0 <= row < land.rows and 0 <= column < land.columns) { continue }

    (top, angle) = (radius + land.height_m(column, row), metres / radius)
    elevation = (top * angle.cos() - (radius + 20.0)).atan2(top * angle.sin()).to_degrees()
    skyline = skyline.max_ignoring_nan(elevation)
  }

  skyline
}

test "sight lines agree with a skyline that's sampled metre by metre" {
  var rng = random.new(each(0..4)), ridges = 0
  south = each(-77.0, 0.0, 80.0)
  heights = List.filled_by(144, _ => if rng.below(3) == 0 { rng.below(150) } else { 0 })
  land = grid_of(south, 15.0, 0.002, 12, heights)
  for _ in 0..25 {
    // The ship may be off the grid.
    eye = Point {
      latitude: south - 0.004 + 0.032 * rng.float(),
      longitude: 14.996 + 0.032 * rng.float(),
    }

    azimuth = F64(rng.below(360))
    skyline = sampled_skyline(land, eye, azimuth)
    if skyline > 45.0 { continue }  // So close to a cliff, a metre is too coarse a step.

    above = skyline.max_ignoring_nan(0.0) + 2.5
    expect look(land, eye.latitude, eye.longitude, azimuth, above) == :clear
    if skyline > 1.0 {
      ridges += 1
      expect look(land, eye.latitude, eye.longitude, azimuth, skyline - 0.02) is :hidden(_)
      expect look(land, eye.latitude, eye.longitude, azimuth, skyline + 0.5) == :grazing
    }
  }

  expect ridges > 0
}
