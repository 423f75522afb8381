// Where the ship is, and which way it points, at each second of the voyage.
import csv
import ./angles { Bearing }
import ./input { Invalid }
import ./sphere { Arc, Azimuth, Latitude, Longitude, Point }

const max_days = 100  // The forecast has an entry in memory for each second.
const max_seconds = max_days * 24 * 3600

// Both are counted from the departure.
pub type Second = Int where 0 <= it <= max_seconds
pub type Ms = Int where 0 <= it <= max_seconds * 1000

// A heading applies to the leg that starts here. Without one, the ship points along its course.
data Waypoint is csv.Csv {
  time: Moment,
  latitude: Latitude,
  longitude: Longitude,
  heading: Azimuth?,
}

type Leg { from: Moment, until: Moment, arc: Arc, heading: Azimuth? }

pub type Route { pub readonly departure: Moment, pub readonly seconds: Second, legs: List<Leg> }

pub data Fix { position: Point, heading: Bearing }

fn Waypoint.point(self) -> Point { Point { latitude: @latitude, longitude: @longitude } }

fn leg_between(from: Waypoint, to: Waypoint) -> Leg {
  if to.time <= from.time {
    fail Invalid { reason: "the waypoint at {to.time} isn't later than the one before it" }
  }

  arc = Arc.between(from.point(), to.point())
    else fail Invalid { reason: "the leg at {from.time} ends on the opposite side of the Earth" }
  if arc.length == 0.0 and from.heading is none {
    fail Invalid { reason: "the ship lies still at {from.time}, so it needs a heading there" }
  }

  Leg { from: from.time, until: to.time, arc, heading: from.heading }
}

pub fn parse(text: Str) -> Route fails Invalid {
  waypoints = input.rows<Waypoint>(text)
  if waypoints.size < 2 {
    fail Invalid { reason: "a route needs two waypoints or more" }
  }

  var legs = List<Leg>()
  for i in 1..waypoints.size { legs.push(leg_between(waypoints[i - 1], waypoints[i])) }

  departure = waypoints[0].time
  seconds = (waypoints[waypoints.size - 1].time - departure).seconds()
  if not 1 <= seconds <= max_seconds {
    fail Invalid { reason: "a voyage has to last from one second to {max_days} days" }
  }

  Route { departure, seconds, legs }
}

pub fn Route.time_at(self, second: Second) -> Moment { @departure + second * 1s }

pub fn Route.fix_at(self, second: Second) -> Fix {
  require second < @seconds

  now = @time_at(second)
  leg = @legs[@legs.partition_point(each => each.until <= now)]
  distance = leg.arc.progress(leg.from, leg.until, now)
  Fix {
    position: leg.arc.track.point_at(distance),
    heading: angles.bearing(leg.heading else leg.arc.track.course_at(distance)),
  }
}
