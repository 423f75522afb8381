// Follows a sight line over the terrain. Each cell is a block with a flat top, and the line visits
// every cell that it passes over, so even a ridge that's one cell thick can't be missed.
import ./angles { Direction }
import ./grid { Grid }
import ./sphere { Point, earth_radius_m }

// A great circle curves across the grid, so it's followed in straight strides. At 80° north, a
// stride of this length strays from it by 3 cm.
const stride_m = 500.0

// A ship on an edge is just inside its own cell, so any other is at least this far away.
const hair_m = 1e-6

pub type Cover = clear | grazing | hidden(by: Point)

type Ray { start_m: F64, slope: F64 }

fn Ray.new(start_m: F64, elevation: Int) -> Ray {
  Ray { start_m, slope: angles.to_degrees(elevation).to_radians().tan() }
}

// The Earth curves away under the ray, which adds to its height above the sea.
fn Ray.height_m(self, distance_m: F64) -> F64 {
  @start_m + distance_m * (@slope + distance_m * (0.5 / earth_radius_m))
}

// A stride as seen along the grid's columns or its rows, measured in cells. It's at `start` when
// its progress is 0, and `change` further on when its progress is 1.
type Axis { start: F64, change: F64, cells: Size }

fn Axis.new(start: F64, end: F64, cells: Size) -> Axis {
  Axis { start, change: end - start, cells }
}

// Returns the progress at which the stride enters the grid, and at which it leaves.
fn Axis.overlap(self) -> (F64, F64) {
  if @change == 0.0 {
    return if 0.0 <= @start <= F64(@cells) { (0.0, 1.0) } else { (1.0, 0.0) }
  }

  (low, high) = (-@start / @change, (F64(@cells) - @start) / @change)
  if @change > 0.0 { (low, high) } else { (high, low) }
}

// On the grid's edge, rounding may put the stride just outside it.
fn Axis.cell_at(self, progress: F64) -> Int { grid.cell_at(@start + @change * progress, @cells) }

// Returns the progress at which the stride leaves a cell.
fn Axis.exit_from(self, cell: Int) -> F64 {
  if @change == 0.0 { return F64.infinity() }
  (F64(if @change > 0.0 { cell + 1 } else { cell }) - @start) / @change
}

fn Axis.next_cell(self, cell: Int) -> Int {
  if @change > 0.0 { cell + 1 } else { cell - 1 }
}

// `line` is the sight line, and land that rises above `lower` is grazed.
type Beam { line: Ray, lower: Ray }

// Both rays only rise, so each is lowest over a cell where it enters it.
fn cover_of_stride(land: Grid, beam: Beam, start_m: F64, across: Axis, up: Axis) -> Cover {
  ((across_in, across_out), (up_in, up_out)) = (across.overlap(), up.overlap())
  var progress = across_in.max_ignoring_nan(up_in).max_ignoring_nan(0.0)
  end = across_out.min_ignoring_nan(up_out).min_ignoring_nan(1.0)
  var column = across.cell_at(progress), row = up.cell_at(progress), cover = Cover.clear
  while progress < end and 0 <= column < land.columns and 0 <= row < land.rows {
    distance_m = (start_m + progress * stride_m).max_ignoring_nan(hair_m)
    height_m = land.height_m(column, row)
    if height_m > beam.lower.height_m(distance_m) {
      if height_m > beam.line.height_m(distance_m) { return :hidden(land.middle_of(column, row)) }
      cover = :grazing
    }

    // A line through a corner doesn't pass over the cells to either side.
    (column_exit, row_exit) = (across.exit_from(column), up.exit_from(row))
    if not row_exit < column_exit { column = across.next_cell(column) }
    if not column_exit < row_exit { row = up.next_cell(row) }
    progress = column_exit.min_ignoring_nan(row_exit)
  }

  cover
}

pub fn cover_from(land: Grid, eye: Point, eye_height_m: F64, direction: Direction) -> Cover {
  require direction.elevation >= 0

  if land.cell_under(eye) is some((column, row)) and land.height_m(column, row) > eye_height_m {
    return :hidden(land.middle_of(column, row))
  }

  beam = Beam {
    line: Ray(eye_height_m, direction.elevation),
    lower: Ray(eye_height_m, max(direction.elevation - angles.grazing_margin, 0)),
  }

  track = eye.track_toward(angles.to_degrees(direction.azimuth))
  var cover = Cover.clear, from = eye, start_m = 0.0
  while beam.lower.height_m(start_m) < land.peak_m {
    to = track.point_at((start_m + stride_m) / earth_radius_m)
    up = Axis(land.rows_to(from.latitude), land.rows_to(to.latitude), land.rows)

    // Longitudes repeat, so the stride may meet the grid a whole turn to either side.
    east = land.degrees_to(from.longitude)
    change = sphere.within_half_turn(to.longitude - from.longitude)
    for turn in [0.0, -360.0, 360.0] {
      across =
        Axis(land.columns_in(east + turn), land.columns_in(east + turn + change), land.columns)

      // Where a grid goes right round the Earth, its eastern edge belongs to its first column.
      if turn > 0.0 and across.start == F64(land.columns) and across.change == 0.0 { continue }
      match cover_of_stride(land, beam, start_m, across, up) {
        :hidden(by) => return :hidden(by)
        :grazing => cover = :grazing
        :clear => {}
      }
    }

    from = to
    start_m += stride_m
  }

  cover
}
