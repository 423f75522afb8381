import random
import ./layout { Layout }

// A cell is `cell` degrees from south to north, and `stretch` times that from west to east.
fn grid_of(
  south: F64,
  west: F64,
  cell: F64,
  columns: Int,
  heights: [Int],
  stretch: F64 = 1.0,
) -> Grid {
  size = "ncols {columns}\nnrows {heights.size / columns}\ndx {cell * stretch}\ndy {cell}\n"
  grid.parse("{size}xllcorner {west}\nyllcorner {south}\n{heights.map(h => "{h}").join(" ")}")
}

fn look(land: Grid, latitude: F64, longitude: F64, azimuth: F64, elevation: F64) -> Cover {
  direction = Direction {
    azimuth: angles.bearing(azimuth),
    elevation: angles.hundredths(elevation),
  }

  cover_from(land, Point { latitude, longitude }, 20.0, direction)
}

test "a cliff hides what's behind it, and is grazed by what's just above it" {
  // Its top is 1,112 m from the ship and 1,112 m above the antenna.
  cliff = grid_of(-0.005, 0.01, 0.01, 1, [1132])
  expect look(cliff, 0.0, 0.0, 90.0, 44.9) is :hidden(by) and by.longitude.is_near(0.015, 1e-6)
  expect look(cliff, 0.0, 0.0, 90.0, 45.1) == :grazing
  expect look(cliff, 0.0, 0.0, 90.0, 46.9) == :grazing
  expect look(cliff, 0.0, 0.0, 90.0, 47.1) == :clear
  for azimuth in [0.0, 60.0, 120.0, 180.0, 270.0] {
    expect look(cliff, 0.0, 0.0, azimuth, 5.0) == :clear
  }
}

test "a distant ridge is grazed, long after the sight line has risen above the highest land" {
  // It's 22 km away, and its top is 2.42° up. A line at 4.4° is above that height after 13 km.
  ridge = grid_of(0.2, -0.005, 0.01, 1, [1000])
  expect look(ridge, 0.0, 0.0, 0.0, 2.4) is :hidden(_)
  for elevation in [2.45, 3.0, 4.4] { expect look(ridge, 0.0, 0.0, 0.0, elevation) == :grazing }
  expect look(ridge, 0.0, 0.0, 0.0, 4.45) == :clear
}

test "a line that grazes a near hill can still be hidden by one behind it" {
  // The hill is 111 m away, and its top is 10° up. The next is in the same stride, or a later one.
  gap = each(0, 20)
  land = grid_of(-0.0005, 0.001, 0.001, gap + 2, [40] + List.filled(gap, 0) + [900])
  expect look(land, 0.0, 0.0, 90.0, 11.0) is :hidden(by)
    and by.longitude.is_near(0.0025 + 0.001 * F64(gap), 1e-6)
}

test "a line due north or south visits each cell of its column" {
  (latitude, azimuth) = each((0.0, 0.0), (0.0025, 180.0))
  wall = grid_of(0.0, -0.00025, 0.0005, 1, [0, 0, 900, 0, 0])
  expect look(wall, latitude, 0.0, azimuth, 20.0) is :hidden(by)
    and by.latitude.is_near(0.00125, 1e-9)
}

test "a far mountain sinks behind the curve of the Earth" {
  // At 111 km, the sea has fallen away by 970 m.
  expect look(grid_of(1.0, -0.05, 0.1, 1, [1000]), 0.0, 0.0, 0.0, 0.0) is :hidden(_)
  expect look(grid_of(1.0, -0.05, 0.1, 1, [980]), 0.0, 0.0, 0.0, 0.0) == :grazing

  // The sea's horizon, 16 km away, hides all that's below 712 m there.
  expect look(grid_of(1.0, -0.05, 0.1, 1, [715]), 0.0, 0.0, 0.0, 0.0) == :grazing
  expect look(grid_of(1.0, -0.05, 0.1, 1, [709]), 0.0, 0.0, 0.0, 0.0) == :clear
}

test "a cliff is seen across the date line, and across the seam of a grid of the whole Earth" {
  expect look(grid_of(-77.01, -179.99, 0.02, 1, [900]), -77.0, 179.99, 90.0, 20.0) is :hidden(_)
  expect look(grid_of(-77.01, 179.97, 0.02, 1, [900]), -77.0, -179.99, 270.0, 20.0) is :hidden(_)
  expect look(grid_of(-45.0, -180.0, 90.0, 4, [100, 0, 0, 0]), 0.0, 179.999, 90.0, 20.0)
    is :hidden(_)
  expect look(grid_of(-45.0, -180.0, 90.0, 4, [0, 0, 0, 100]), 0.0, -179.999, 270.0, 20.0)
    is :hidden(_)
}

test "oblong cells are placed by their width, on either side of the date line" {
  // Each cliff is 0.05° of longitude away, which here is 1,251 m, and its top is 45° up.
  (west, longitude, azimuth) = each((-179.96, 179.99, 90.0), (179.86, -179.99, 270.0))
  cliff = grid_of(-77.01, west, 0.02, 1, [1271], stretch: 5.0)
  expect look(cliff, -77.0, longitude, azimuth, 44.9) is :hidden(_)
  expect look(cliff, -77.0, longitude, azimuth, 45.1) == :grazing
}

test "a ship that the grid puts inside a hill sees nothing, even overhead" {
  expect look(grid_of(0.0, 0.0, 1.0, 1, [21]), 0.5, 0.5, 0.0, 90.0) is :hidden(_)
  expect look(grid_of(0.0, 0.0, 1.0, 1, [19]), 0.5, 0.5, 0.0, 0.0) == :grazing
  expect look(grid_of(0.0, 0.0, 1.0, 1, [19]), 0.5, 0.5, 0.0, 2.0) == :clear
}

// A route's geometry leaves the ship this far from where the planner put it.
fn rounding_error(edit rng: random.Rng) -> F64 { F64(rng.below(21) - 10) * 1e-13 }

// The grid has four cells each way. The ship is on one of its ten lines, though perhaps past the
// grid's end. Just inside is a millimetre or so.
test "a ship on an edge sees what it would just inside the cell that owns the edge" (seed: u32) {
  var rng = random.new(seed)
  (south, west) = ([78.0, -77.3, 45.1][rng.below(3)], [15.1, -0.02, 179.98, -345.0][rng.below(4)])
  (cell, stretch) = ([0.001, 0.004, 0.01][rng.below(3)], [1.0, 2.5, 5.0][rng.below(3)])
  heights = List.filled_by(16, _ => if rng.below(3) == 0 { 9000 } else { 0 })
  land = grid_of(south, west, cell, 4, heights, stretch)
  for _ in 0..100 {
    (line, along) = (rng.below(5), 6.0 * rng.float() - 1.0)
    inward = if line == 4 { -1e-8 } else { 1e-8 }
    is_meridian = rng.below(2) == 0
    (row, column) = if is_meridian { (along, F64(line)) } else { (F64(line), along) }
    latitude = south + row * cell
    longitude = sphere.within_half_turn(west + column * cell * stretch)

    // Due east or west is left to the tests of corners. From just inside, such a line takes many
    // metres to bend across its parallel, and may pass a cell by.
    step = if is_meridian { 90 } else { 180 }
    azimuth =
      F64(if rng.below(2) == 0 { step * rng.below(360 / step) } else { 5 + 10 * rng.below(36) })
    elevation = [0.0, 5.0, 30.0, 90.0][rng.below(4)]
    inside = if is_meridian {
      look(land, latitude, longitude + inward, azimuth, elevation)
    } else {
      look(land, latitude + inward, longitude, azimuth, elevation)
    }

    (north, east) = (rounding_error(edit rng), rounding_error(edit rng))
    expect look(land, latitude + north, longitude + east, azimuth, elevation) == inside
  }
}

// The western cell's top is 10 cm above the antenna.
test "even a low cliff across the ship's edge hides all of its side, but not the sky overhead" {
  cliff = grid.parse("ncols 2\nnrows 1\nxllcorner 0\nyllcorner 0\ncellsize 0.1\n20.1 0")
  expect look(cliff, 0.05, 0.1, 270.0, 89.99) is :hidden(_)
  expect look(cliff, 0.05, 0.1, 270.0, 90.0) == :grazing
}

// On the equator, a line due east or west keeps to its edge too.
test "from a corner, a line is hidden by just the ship's cell and the one that it enters" (
  seed: u32,
) {
  var rng = random.new(seed)
  (north_west, north_east, south_west, south_east) = (0, 1, 2, 3)
  for hill in 0..4 {
    land = grid_of(-0.1, 14.9, 0.1, 2, List.filled_by(4, i => if i == hill { 900 } else { 0 }))
    for azimuth in 0..360 by 15 {
      entered = match azimuth {
        0..=90 => north_east
        91..=180 => south_east
        181..=269 => south_west
        else => north_west
      }

      (north, east) = (rounding_error(edit rng), rounding_error(edit rng))
      cover = look(land, north, 15.0 + east, F64(azimuth), 5.0)
      if hill == north_east or hill == entered {
        expect cover is :hidden(_)
      } else {
        expect cover == :clear
      }
    }
  }
}

test "the seam of a grid of the whole Earth belongs to the cell east of it" {
  longitude = each(-180.0, 180.0, 180.0 - 1e-12, -180.0 + 1e-12)
  azimuth = each(0.0, 90.0, 180.0, 270.0)
  expect look(grid_of(-45.0, -180.0, 90.0, 4, [900, 0, 0, 0]), 1.0, longitude, azimuth, 5.0)
    is :hidden(_)
  cover = look(grid_of(-45.0, -180.0, 90.0, 4, [0, 0, 0, 900]), 1.0, longitude, azimuth, 5.0)
  expect (cover is :hidden(_)) == (azimuth == 270.0)
}

// The reference uses the navigator's formulas and an exact sphere, and none of the code's geometry.
const radius = 6_371_000.0

fn cell_along(cells: Layout, eye: Point, azimuth: F64, metres: F64) -> (Int, Int) {
  (latitude, course, angle) = (eye.latitude.to_radians(), azimuth.to_radians(), metres / radius)
  sine = latitude.sin() * angle.cos() + latitude.cos() * angle.sin() * course.cos()
  east = (course.sin() * angle.sin() * latitude.cos()).atan2(angle.cos() - latitude.sin() * sine)
  row = (sine.asin().to_degrees() - cells.south_west.latitude) / cells.cell_height
  column = (eye.longitude + east.to_degrees() - cells.south_west.longitude) / cells.cell_width
  (column.floor().to_int_clamped(), row.floor().to_int_clamped())
}

// Returns the skyline's elevation in degrees, by sampling the land at every metre. It leaves out
// the sea, and land that's behind the sea's horizon.
fn sampled_skyline(land: Grid, eye: Point, azimuth: F64, reach_m: F64) -> F64 {
  dip = (radius / (radius + 20.0)).acos()
  var skyline = -90.0
  var metres = 0.0
  var step = 1.0
  var previous = cell_along(land.layout, eye, azimuth, 0.0)
  while metres < reach_m {
    (column, row) = cell_along(land.layout, eye, azimuth, metres + step)

    // A diagonal step has jumped over the corner of a cell, so it's taken again in smaller ones.
    if column != previous.0 and row != previous.1 and step > 1e-6 {
      step /= 2.0
      continue
    }

    metres += step
    step = 1.0
    previous = (column, row)
    if not (0 <= row < land.layout.rows and 0 <= column < land.layout.columns) { continue }

    (top, angle) = (radius + land.heights.cell_m(column, row), metres / radius)
    elevation = (top * angle.cos() - (radius + 20.0)).atan2(top * angle.sin()).to_degrees()
    is_in_sight = angle <= dip or elevation > -dip.to_degrees()
    if top > radius and is_in_sight { skyline = skyline.max_ignoring_nan(elevation) }
  }

  skyline
}

// The grid has 12 cells each way, and its land is lower than `top_m`.
fn compare_with_skyline(seed: Int, south: F64, cell: F64, stretch: F64, top_m: Int) {
  var rng = random.new(seed), ridges = 0
  heights = List.filled_by(144, _ => if rng.below(3) == 0 { rng.below(top_m) } else { 0 })
  land = grid_of(south, 15.0, cell, 12, heights, stretch)

  // This reaches well past the far corner. A degree is at most 112 km.
  longer_side = cell * (stretch * south.to_radians().cos()).max_ignoring_nan(1.0)
  reach_m = 27.0 * longer_side * 112_000.0
  for _ in 0..25 {
    // The ship may be off the grid.
    eye = Point {
      latitude: south + cell * (16.0 * rng.float() - 2.0),
      longitude: 15.0 + cell * stretch * (16.0 * rng.float() - 2.0),
    }

    azimuth = F64(rng.below(360))
    skyline = sampled_skyline(land, eye, azimuth, reach_m)
    if skyline > 45.0 { continue }  // So close to a cliff, a metre is too coarse a step.

    above = skyline.max_ignoring_nan(0.0) + 2.5
    expect look(land, eye.latitude, eye.longitude, azimuth, above) == :clear
    if skyline > 1.0 {
      ridges += 1
      expect look(land, eye.latitude, eye.longitude, azimuth, skyline - 0.02) is :hidden(_)
      for margin in [0.5, 1.98] {
        expect look(land, eye.latitude, eye.longitude, azimuth, skyline + margin) == :grazing
      }
    }
  }

  expect ridges > 0
}

test "sight lines agree with a skyline that's sampled metre by metre" {
  compare_with_skyline(
    each(0..4),
    south: each(-77.0, 0.0, 80.0),
    cell: 0.002,
    stretch: 1.0,
    top_m: 150,
  )
}

test "sight lines agree with that skyline over oblong cells" {
  compare_with_skyline(
    each(0..3),
    south: each(-77.0, 80.0),
    cell: 0.002,
    stretch: each(0.5, 5.0),
    top_m: 150,
  )
}

test "sight lines agree with that skyline over distant mountains" {
  compare_with_skyline(each(0..2), south: each(-77.0, 80.0), cell: 0.01, stretch: 5.0, top_m: 1500)
}

// The antenna is 20 m up, so the horizon is 16 km away. There are islets nearby, low coasts on
// either side of the horizon, or hills that sink behind it.
test "a low line is grazed just if it's within 2° of the land that can be seen" {
  var rng = random.new(each(0..4)), grazed = 0
  (cell, rarity, top_m) = each((0.002, 6, 15), (0.03, 12, 15), (0.06, 20, 120))
  south = each(-77.0, 80.0)
  heights = List.filled_by(144, _ => if rng.below(rarity) == 0 { 1 + rng.below(top_m) } else { 0 })
  land = grid_of(south, 15.0, cell, 12, heights, stretch: 5.0)
  for _ in 0..25 {
    eye = Point {
      latitude: south + cell * 12.0 * rng.float(),
      longitude: 15.0 + cell * 60.0 * rng.float(),
    }

    azimuth = F64(rng.below(360))
    skyline = sampled_skyline(land, eye, azimuth, 20.0 * cell * 112_000.0)
    if skyline > 1.0 { continue }  // The tests above have those.

    above = (skyline + 2.03).max_ignoring_nan(0.0)
    expect look(land, eye.latitude, eye.longitude, azimuth, above) == :clear
    if skyline > -1.97 {
      grazed += 1
      for elevation in [(skyline + 0.03).max_ignoring_nan(0.0), skyline + 1.97] {
        expect look(land, eye.latitude, eye.longitude, azimuth, elevation) == :grazing
      }
    }
  }

  expect grazed > 0
}

// Visits every stride, as far as any land on the Earth could matter.
fn cover_without_skipping(land: Grid, eye: Point, direction: Direction) -> Cover {
  beam = Beam(20.0, direction.elevation)
  track = eye.track_toward(angles.to_degrees(direction.azimuth))
  var cover = Cover.clear, from = Stop { strides: 0, point: eye }
  for strides in 1..=800 {
    to = Stop(track, strides)
    match cover_of_stride(land, beam, from, to) {
      :hidden(by) => return :hidden(by)
      :grazing => cover = :grazing
      :clear => {}
    }

    from = to
  }

  cover
}

// A few peaks stand in open sea. Half of the lines run nearly along a parallel, where they bend
// most.
test "skipping low land changes no answer, near a pole or the date line or anywhere else" (
  seed: u32,
) {
  var rng = random.new(seed)
  (south, west, cell, stretch) = [
    (77.0, 14.0, 0.01, 5.0),
    (-78.0, 178.0, 0.002, 40.0),
    (84.0, -3.0, 0.001, 200.0),
    (-0.3, -0.3, 0.01, 1.0),
    (89.4, -180.0, 0.01, 600.0),
    (-90.0, 0.0, 0.01, 600.0),
  ][rng.below(6)]
  (columns, rows) = ([60, 1 + rng.below(60)][rng.below(2)], [60, 1 + rng.below(60)][rng.below(2)])
  (rarity, top_m) = ([10, 100, 500][rng.below(3)], [15, 300, 9000][rng.below(3)])
  heights = List.filled_by(columns * rows, _ => Int(rng.below(rarity) == 0) * rng.below(top_m))
  land = grid_of(south, west, cell, columns, heights, stretch)
  for _ in 0..40 {
    eye = Point {
      latitude: south + cell * F64(rng.below(4 * rows + 1)) / 4.0,
      longitude: west + cell * stretch * F64(rng.below(4 * columns + 1) - 4) / 4.0,
    }

    off_axis = [0, rng.below(600) - 300, rng.below(9000)][rng.below(3)]
    direction = Direction {
      azimuth: (9000 * rng.below(4) + off_axis).floor_mod(angles.full_turn),
      elevation: rng.below([200, 1000][rng.below(2)]),
    }

    cover = cover_from(land, eye, 20.0, direction)
    if land.layout.cell_under(eye) is some((column, row))
        and land.heights.cell_m(column, row) > 20.0 {
      expect cover is :hidden(_)
    } else {
      expect cover == cover_without_skipping(land, eye, direction)
    }
  }
}
