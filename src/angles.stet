// Angles in whole hundredths of a degree. The geometry is done in floats and rounded once, so
// that the rules about what hides a satellite are exact.

pub const degree = 100
pub const full_turn = 360 * degree

// A sight line grazes whatever it passes this closely, which slows the link.
pub const grazing_margin = 2 * degree

// Clockwise, from true north or from the bow.
pub type Bearing = Int where 0 <= it < full_turn

// A line of sight. Its azimuth is from true north, and its elevation is above the horizontal.
pub data Direction { azimuth: Bearing, elevation: Int }

pub fn hundredths(degrees: F64) -> Int {
  (degrees * F64(degree)).round().to_int() else panic("an angle is a small number")
}

pub fn bearing(degrees: F64) -> Bearing { hundredths(degrees).floor_mod(full_turn) }

pub fn to_degrees(angle: Int) -> F64 { F64(angle) / F64(degree) }

test bearing {
  0.0     => 0
  -90.0   => 27_000
  359.996 => 0
  12.345  => 1235
}
