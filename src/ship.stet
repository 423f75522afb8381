// The antenna, and the parts of the ship that stand in its way. They turn with the ship.
import json { Json }
import ./angles { Bearing, Direction, full_turn }
import ./input { Invalid, Name }
import ./sphere { Azimuth }

type Elevation = F64 where 0.0 <= it <= 90.0
type Height = F64 where 0.0 <= it <= 1000.0

data ObstructionEntry is Json { name: Name, from: Azimuth, to: Azimuth, top: Elevation }

data ShipFile is Json {
  antenna_height_m: Height,
  min_elevation: Elevation,
  obstructions: List<ObstructionEntry>,
}

// Clockwise from the bow. A whole turn is allowed, so that 0 to 360 goes all the way round.
pub type Edge = Int where 0 <= it <= full_turn

// It runs clockwise from `from` to `to`, and up to the elevation `top`. Its edges are part of it.
pub data Obstruction { name: Text, from: Edge, to: Edge, top: Int }

pub data Ship { antenna_height_m: F64, min_elevation: Int, obstructions: List<Obstruction> }

pub fn parse(text: Str) -> Ship fails Invalid {
  file = json.decode_strict<ShipFile>(text) catch e { fail Invalid { reason: "{e}" } }
  Ship {
    antenna_height_m: file.antenna_height_m,
    min_elevation: angles.hundredths(file.min_elevation),
    obstructions: file.obstructions.map(entry => Obstruction {
      name: entry.name,
      from: angles.hundredths(entry.from),
      to: angles.hundredths(entry.to),
      top: angles.hundredths(entry.top),
    }),
  }
}

// What it means to be hidden, said without the code's modular arithmetic.
pub spec fn Obstruction.hides(self, heading: Bearing, direction: Direction) -> Bool {
  turned = direction.azimuth - heading
  off_bow = if turned < 0 { turned + full_turn } else { turned }
  is_between_edges = if @from <= @to {
    @from <= off_bow <= @to or (off_bow == 0 and @to == full_turn)
  } else {
    off_bow >= @from or off_bow <= @to
  }

  is_between_edges and direction.elevation <= @top
}

pub spec fn Ship.is_clear(self, heading: Bearing, direction: Direction) -> Bool {
  every obstruction in @obstructions { not obstruction.hides(heading, direction) }
}

// How far apart two angles are, the shorter way round.
spec fn gap(a: Int, b: Int) -> Int {
  min((a - b).floor_mod(full_turn), (b - a).floor_mod(full_turn))
}

// Whether the line is no more than 2° above it, and either between its edges or within 2° of one.
pub spec fn Obstruction.is_near(self, heading: Bearing, direction: Direction) -> Bool {
  off_bow = direction.azimuth - heading
  is_between_edges = @hides(heading, Direction { ..direction, elevation: @top })
  direction.elevation <= @top + 200
    and (is_between_edges or gap(off_bow, @from) <= 200 or gap(off_bow, @to) <= 200)
}

type Margin = Int where 0 <= it <= angles.grazing_margin

fn Obstruction.is_within(self, margin: Margin, heading: Bearing, direction: Direction) -> Bool {
  claim if margin == 0 { result == @hides(heading, direction) }
  claim if margin == angles.grazing_margin { result == @is_near(heading, direction) }

  width = if @from <= @to { @to - @from } else { @to + full_turn - @from }
  past_edge = (direction.azimuth - heading - @from + margin).floor_mod(full_turn)
  past_edge <= width + 2 * margin and direction.elevation <= @top + margin
}

// Returns the first obstruction that's in the way.
pub fn Ship.blocker(self, heading: Bearing, direction: Direction) -> read Obstruction? {
  claim (result is none) == @is_clear(heading, direction)
  claim if result is some(part) { @obstructions.has(part) and part.hides(heading, direction) }

  @obstructions.first_where(each => each.is_within(0, heading, direction))
}

pub fn Ship.is_grazed(self, heading: Bearing, direction: Direction) -> Bool {
  claim result == any part in @obstructions { part.is_near(heading, direction) }

  @obstructions.any(each => each.is_within(angles.grazing_margin, heading, direction))
}
