// Great circles. The ship follows them over the Earth and satellites follow them across the sky,
// so neither a pole, the date line nor the zenith is a special case.

pub const earth_radius_m = 6_371_000.0

pub type Latitude = F64 where -90.0 <= it <= 90.0
pub type Longitude = F64 where -180.0 <= it <= 180.0

// Degrees clockwise, from true north or from the bow.
pub type Azimuth = F64 where 0.0 <= it <= 360.0

// In degrees. In the sky, the latitude is an elevation and the longitude is an azimuth.
pub data Point { latitude: F64, longitude: F64 }

// Returns the same angle, from 0 to 360 degrees. It usually is already, and `floor_mod` is slow.
pub fn within_turn(degrees: F64) -> F64 {
  if 0.0 <= degrees < 360.0 { degrees } else { degrees.floor_mod(360.0) }
}

// Returns the same angle, from -180 to 180 degrees.
pub fn within_half_turn(degrees: F64) -> F64 { within_turn(degrees + 180.0) - 180.0 }

type Vector { x: F64, y: F64, z: F64 }

fn Vector.dot(self, other: Vector) -> F64 { @x * other.x + @y * other.y + @z * other.z }

// Returns a * weight_a + b * weight_b.
fn mix(a: Vector, weight_a: F64, b: Vector, weight_b: F64) -> Vector {
  Vector {
    x: a.x * weight_a + b.x * weight_b,
    y: a.y * weight_a + b.y * weight_b,
    z: a.z * weight_a + b.z * weight_b,
  }
}

// The unit vectors of someone who stands at a point.
type Frame { up: Vector, north: Vector, east: Vector }

fn Point.frame(self) -> Frame {
  (latitude, longitude) = (@latitude.to_radians(), @longitude.to_radians())
  (sin_lat, cos_lat) = (latitude.sin(), latitude.cos())
  (sin_lon, cos_lon) = (longitude.sin(), longitude.cos())
  Frame {
    up: Vector { x: cos_lat * cos_lon, y: cos_lat * sin_lon, z: sin_lat },
    north: Vector { x: -sin_lat * cos_lon, y: -sin_lat * sin_lon, z: cos_lat },
    east: Vector { x: -sin_lon, y: cos_lon, z: 0.0 },
  }
}

// A great circle, with a place to start and a way to go. Distances along it are in radians.
pub type Track { start: Vector, forward: Vector }

pub fn Point.track_toward(self, azimuth: F64) -> Track {
  (frame, angle) = (@frame(), azimuth.to_radians())
  Track { start: frame.up, forward: mix(frame.north, angle.cos(), frame.east, angle.sin()) }
}

pub fn Track.point_at(self, distance: F64) -> Point {
  Vector { x, y, z } = mix(@start, distance.cos(), @forward, distance.sin())
  Point {
    latitude: z.atan2((x * x + y * y).sqrt()).to_degrees(),
    longitude: y.atan2(x).to_degrees(),
  }
}

// Returns degrees clockwise from north, from -180 to 180.
pub fn Track.course_at(self, distance: F64) -> F64 {
  forward = mix(@start, -distance.sin(), @forward, distance.cos())
  frame = @point_at(distance).frame()
  forward.dot(frame.east).atan2(forward.dot(frame.north)).to_degrees()
}

// In degrees. It lies between two latitudes, and runs eastward from a longitude.
pub data Region { south: F64, north: F64, west: F64, width: F64 }

// Returns a region that holds the shortest way between two points, which are `length` radians
// apart.
pub fn region_between(from: Point, to: Point, length: F64) -> Region {
  south = from.latitude.min_ignoring_nan(to.latitude)
  north = from.latitude.max_ignoring_nan(to.latitude)

  // The way bulges toward the pole. It bends no more sharply than a circle around the pole would,
  // and it can't stray by more than half its length.
  degrees = length.to_degrees()
  to_pole = 90.0 - north.max_ignoring_nan(-south) - degrees / 2.0
  bulge = degrees * degrees / (8.0 * to_pole.max_ignoring_nan(degrees / 4.0))

  // Its longitude only goes one way, but right over the pole that could be either.
  change = within_half_turn(to.longitude - from.longitude)
  Region {
    south: south - bulge,
    north: north + bulge,
    west: if change < 0.0 { to.longitude } else { from.longitude },
    width: if change.abs() < 179.0 { change.abs() } else { 360.0 },
  }
}

pub data Arc { track: Track, length: F64 }

// Points that are closer than this, which is 6 mm on the Earth, count as the same.
const resolution = 1e-9

// Returns the shortest way between two points, or none if they're opposite and every way is as
// short. Between a point and itself, the length is exactly 0.
pub fn Arc.between(from: Point, to: Point) -> Arc? {
  (frame, end) = (from.frame(), to.frame().up)
  cosine = frame.up.dot(end)
  sideways = mix(end, 1.0, frame.up, -cosine)
  sine = sideways.dot(sideways).sqrt()
  if sine < resolution {
    if cosine < 0.0 { return none }
    return Arc { track: Track { start: frame.up, forward: frame.north }, length: 0.0 }
  }

  forward = mix(end, 1.0 / sine, frame.up, -cosine / sine)
  Arc { track: Track { start: frame.up, forward }, length: sine.atan2(cosine) }
}

// Returns how far along the arc something is at `now`, if it travels at a steady pace.
pub fn Arc.progress(self, from: Moment, until: Moment, now: Moment) -> F64 {
  @length * (now - from).float_seconds() / (until - from).float_seconds()
}
