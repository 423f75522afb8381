// Follows a sight line over the terrain. Each cell is a block with a flat top, and the line visits
// every cell that it passes over, so even a ridge that's one cell thick can't be missed.
import ./angles { Direction }
import ./grid { Grid }
import ./sphere { Point, earth_radius_m }

// A great circle curves across the grid, so it's followed in straight strides. At 80° north, a
// stride of this length strays from it by 3 cm.
const stride_m = 500.0

pub type Cover = clear | grazing | hidden(by: Point)

type Ray { start_m: F64, slope: F64 }

fn Ray.new(start_m: F64, elevation: Int) -> Ray {
  Ray { start_m, slope: angles.to_degrees(elevation).to_radians().tan() }
}

// The Earth curves away under the ray, which adds to its height above the sea.
fn Ray.height_m(self, distance_m: F64) -> F64 {
  @start_m + distance_m * (@slope + distance_m * (0.5 / earth_radius_m))
}

// A stride as seen along the grid's columns or its rows, measured in cells. It's at `start` when
// its progress is 0, and `change` further on when its progress is 1.
type Axis { start: F64, change: F64, cells: Size }

// Returns the progress at which the stride enters the grid, and at which it leaves.
fn Axis.overlap(self) -> (F64, F64) {
  if @change == 0.0 {
    return if 0.0 <= @start < F64(@cells) { (0.0, 1.0) } else { (1.0, 0.0) }
  }

  (low, high) = (-@start / @change, (F64(@cells) - @start) / @change)
  if @change > 0.0 { (low, high) } else { (high, low) }
}

// On the grid's edge, rounding may put the stride just outside it.
fn Axis.cell_at(self, progress: F64) -> Int {
  (@start + @change * progress).floor().to_int_clamped(0, @cells - 1)
}

// Returns the progress at which the stride leaves a cell.
fn Axis.exit_from(self, cell: Int) -> F64 {
  if @change == 0.0 { return F64.infinity() }
  (F64(if @change > 0.0 { cell + 1 } else { cell }) - @start) / @change
}

fn Axis.next_cell(self, cell: Int) -> Int {
  if @change > 0.0 { cell + 1 } else { cell - 1 }
}

// `line` is the sight line, and land that rises above `lower` is grazed.
type Beam { line: Ray, lower: Ray }

// Both rays only rise, so each is lowest over a cell where it enters it.
fn cover_of_stride(land: Grid, beam: Beam, start_m: F64, across: Axis, up: Axis) -> Cover {
  ((across_in, across_out), (up_in, up_out)) = (across.overlap(), up.overlap())
  var progress = across_in.max_ignoring_nan(up_in).max_ignoring_nan(0.0)
  end = across_out.min_ignoring_nan(up_out).min_ignoring_nan(1.0)
  var column = across.cell_at(progress), row = up.cell_at(progress), cover = Cover.clear
  while progress < end and 0 <= column < land.columns and 0 <= row < land.rows {
    distance_m = start_m + progress * stride_m
    height_m = land.height_m(column, row)
    if height_m > beam.lower.height_m(distance_m) {
      if height_m > beam.line.height_m(distance_m) { return :hidden(land.middle_of(column, row)) }
      cover = :grazing
    }

    (column_exit, row_exit) = (across.exit_from(column), up.exit_from(row))
    if column_exit < row_exit { column = across.next_cell(column) } else { row = up.next_cell(row) }
    progress = column_exit.min_ignoring_nan(row_exit)
  }

  cover
}

pub fn cover_from(land: Grid, eye: Point, eye_height_m: F64, direction: Direction) -> Cover {
  require direction.elevation >= 0

  beam = Beam {
    line: Ray(eye_height_m, direction.elevation),
    lower: Ray(eye_height_m, max(direction.elevation - angles.grazing_margin, 0)),
  }

  track = eye.track_toward(angles.to_degrees(direction.azimuth))
  var cover = Cover.clear, from = eye, start_m = 0.0
  while beam.lower.height_m(start_m) < land.peak_m {
    to = track.point_at((start_m + stride_m) / earth_radius_m)
    up = Axis {
      start: (from.latitude - land.south_west.latitude) / land.cell_height,
      change: (to.latitude - from.latitude) / land.cell_height,
      cells: land.rows,
    }

    // Longitudes repeat, so the stride may meet the grid a whole turn to either side.
    east = (from.longitude - land.south_west.longitude).floor_mod(360.0)
    change = sphere.within_half_turn(to.longitude - from.longitude) / land.cell_width
    for turn in [0.0, -360.0, 360.0] {
      across = Axis { start: (east + turn) / land.cell_width, change, cells: land.columns }
      match cover_of_stride(land, beam, start_m, across, up) {
        :hidden(by) => return :hidden(by)
        :grazing => cover = :grazing
        :clear => {}
      }
    }

    from = to
    start_m += stride_m
  }

  cover
}
