// Follows a sight line over the terrain. Each cell is a block with a flat top, and the line visits
// every cell that it passes over, so even a ridge that's one cell thick can't be missed. It only
// skips a stretch where all the land nearby is too low to matter.
import ./angles { Direction }
import ./grid { Grid }
import ./layout { Span, nearest_cell_m }
import ./sphere { Point, Region, Track, earth_radius_m }

// A great circle curves across the grid, so it's followed in straight strides. At 80° north, a
// stride of this length strays from it by 3 cm.
const stride_m = 500.0

// A line is followed in stretches, each of which ends some times further out than it begins. Land
// that's near is the likeliest to hide the line, so they grow slowly at first.
const near_strides = 16
const near_growth = 2
const far_growth = 16

pub type Cover = clear | grazing | hidden(by: Point)

type Ray { start_m: F64, slope: F64 }

fn Ray.new(start_m: F64, elevation: Int) -> Ray {
  Ray { start_m, slope: angles.to_degrees(elevation).to_radians().tan() }
}

// The Earth curves away under the ray, which adds to its height above the sea.
fn Ray.height_m(self, distance_m: F64) -> F64 {
  @start_m + distance_m * (@slope + distance_m * (0.5 / earth_radius_m))
}

// One that points down is nearest to the sea at this distance.
fn Ray.lowest_at_m(self) -> F64 { (-@slope * earth_radius_m).max_ignoring_nan(0.0) }

// Returns the distance beyond which the ray stays above this height.
fn Ray.reach_m(self, height_m: F64) -> F64 {
  if height_m <= @height_m(@lowest_at_m()) { return 0.0 }
  rise_m = height_m - @start_m
  earth_radius_m * ((@slope * @slope + 2.0 * rise_m / earth_radius_m).sqrt() - @slope)
}

// Land matters if it rises above the ray, above the sea, and above the sea's horizon.
type Floor { ray: Ray, horizon_m: F64 }

fn Floor.new(eye_height_m: F64, elevation: Int) -> Floor {
  Floor {
    ray: Ray(eye_height_m, elevation),
    horizon_m: (2.0 * earth_radius_m * eye_height_m).sqrt(),
  }
}

// Returns the floor's least height between two distances. It falls, if at all, and then rises.
fn Floor.lowest_m(self, from_m: F64, to_m: F64) -> F64 {
  bottom_m = @ray.lowest_at_m().min_ignoring_nan(@horizon_m)
  distance_m = bottom_m.min_ignoring_nan(to_m).max_ignoring_nan(from_m)
  beyond_m = (distance_m - @horizon_m).max_ignoring_nan(0.0)
  @ray.height_m(distance_m).max_ignoring_nan(beyond_m * beyond_m * (0.5 / earth_radius_m))
}

// Returns the distance beyond which no land of this height rises above the floor.
fn Floor.reach_m(self, height_m: F64) -> F64 {
  if height_m <= 0.0 { return 0.0 }
  @ray.reach_m(height_m).min_ignoring_nan(@horizon_m + (2.0 * earth_radius_m * height_m).sqrt())
}

// Land that rises above `line` hides the satellite, and land that rises above `lower` is grazed.
type Beam { line: Floor, lower: Floor }

fn Beam.new(eye_height_m: F64, elevation: Int) -> Beam {
  Beam {
    line: Floor(eye_height_m, elevation),
    lower: Floor(eye_height_m, elevation - angles.grazing_margin),
  }
}

// Returns what land has to rise above to matter. A line that has grazed can only be hidden.
fn Beam.floor_after(self, cover: Cover) -> Floor {
  if cover is :clear { @lower } else { @line }
}

fn cover_of_cells(land: Grid, beam: Beam, start_m: F64, across: Span, up: Span) -> Cover {
  ((across_in, across_out), (up_in, up_out)) = (across.overlap(), up.overlap())
  var progress = across_in.max_ignoring_nan(up_in).max_ignoring_nan(0.0)
  end = across_out.min_ignoring_nan(up_out).min_ignoring_nan(1.0)
  var column = across.cell_at(progress), row = up.cell_at(progress), cover = Cover.clear
  while progress < end and across.is_on_grid(column) and up.is_on_grid(row) {
    (column_exit, row_exit) = (across.exit_from(column), up.exit_from(row))
    exit = column_exit.min_ignoring_nan(row_exit)
    from_m = (start_m + progress * stride_m).max_ignoring_nan(nearest_cell_m)
    to_m = start_m + exit.min_ignoring_nan(end) * stride_m
    height_m = land.heights.cell_m(column, row)
    if height_m > beam.lower.lowest_m(from_m, to_m) {
      if height_m > beam.line.lowest_m(from_m, to_m) {
        return :hidden(land.layout.middle_of(column, row))
      }

      cover = :grazing
    }

    // A line through a corner doesn't pass over the cells to either side.
    if not row_exit < column_exit { column = across.next_cell(column) }
    if not column_exit < row_exit { row = up.next_cell(row) }
    progress = exit
  }

  cover
}

// Where the line is after so many strides.
type Stop { strides: Int, point: Point }

fn Stop.new(track: Track, strides: Int) -> Stop {
  Stop { strides, point: track.point_at(F64(strides) * stride_m / earth_radius_m) }
}

fn Stop.distance_m(self) -> F64 { F64(@strides) * stride_m }

fn cover_of_stride(land: Grid, beam: Beam, from: Stop, to: Stop) -> Cover {
  up = land.layout.row_span(from.point.latitude, to.point.latitude) else return :clear
  change = sphere.within_half_turn(to.point.longitude - from.point.longitude)
  var cover = Cover.clear
  land.layout.each_column_span(from.point.longitude, change, across => {
    if cover is :hidden(_) { return }
    found = cover_of_cells(land, beam, from.distance_m(), across, up)
    if found is not :clear { cover = found }
  })

  cover
}

// No land in the region is higher than this.
fn bound_m(land: Grid, region: Region) -> F64 {
  up = land.layout.row_span(region.south, region.north) else return 0.0
  var highest_m = 0.0
  land.layout.each_column_span(region.west, region.width, across => {
    highest_m = highest_m.max_ignoring_nan(land.heights.bound_m(across.end_cells(), up.end_cells()))
  })

  highest_m
}

// Follows the line on from a stop that it has reached with `before`, which isn't hidden.
fn follow(land: Grid, beam: Beam, track: Track, before: Cover, from: Stop, to: Stop) -> Cover {
  if to.strides - from.strides == 1 {
    cover = cover_of_stride(land, beam, from, to)
    return if cover is :clear { before } else { cover }
  }

  length = (to.distance_m() - from.distance_m()) / earth_radius_m
  highest_m = bound_m(land, sphere.region_between(from.point, to.point, length))
  if highest_m <= beam.floor_after(before).lowest_m(from.distance_m(), to.distance_m()) {
    return before
  }

  middle = Stop(track, (from.strides + to.strides) / 2)

  // allow(may-not-terminate): each call has half of the strides, and a single one returns above.
  halfway = follow(land, beam, track, before, from, middle)
  if halfway is :hidden(_) { halfway } else { follow(land, beam, track, halfway, middle, to) }
}

// Returns the stride at which a stretch ends.
fn stretch_end(start: Int) -> Int {
  max(start * if start < near_strides { near_growth } else { far_growth }, 1)
}

pub fn cover_from(land: Grid, eye: Point, eye_height_m: F64, direction: Direction) -> Cover {
  require direction.elevation >= 0

  if land.layout.cell_under(eye) is some((column, row))
      and land.heights.cell_m(column, row) > eye_height_m {
    return :hidden(land.layout.middle_of(column, row))
  }

  beam = Beam(eye_height_m, direction.elevation)
  track = eye.track_toward(angles.to_degrees(direction.azimuth))
  var cover = Cover.clear, from = Stop { strides: 0, point: eye }
  while cover is not :hidden(_) {
    reach = (beam.floor_after(cover).reach_m(land.heights.peak_m) / stride_m).ceil().to_int()
      else panic("no land is over 9 km high")
    if from.strides >= reach { break }

    to = Stop(track, min(stretch_end(from.strides), reach))
    cover = follow(land, beam, track, cover, from, to)
    from = to
  }

  cover
}
