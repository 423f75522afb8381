import random

test "a region holds every point of the way between its ends" (seed: u32) {
  var rng = random.new(seed)
  latitude = [90.0, -90.0][rng.below(2)] * (1.0 - rng.float().powi(4))
  from = Point { latitude, longitude: 360.0 * rng.float() - 180.0 }
  track = from.track_toward(F64([90 * rng.below(4), rng.below(360)][rng.below(2)]))
  length = 0.06 * rng.float().powi(2)
  region = region_between(from, track.point_at(length), length)
  for step in 1..50 {
    point = track.point_at(length * F64(step) / 50.0)
    expect region.south - 1e-10 <= point.latitude <= region.north + 1e-10
    expect (point.longitude - region.west + 1e-6).floor_mod(360.0) <= region.width + 2e-6
  }
}
