// Where each satellite is in the ship's sky, between the rows of the planner's table.
import csv
import ./angles { Direction }
import ./input { Invalid }
import ./route { Route, Second }
import ./sphere { Arc, Azimuth, Latitude, Point }

pub type Kbps = u32 where 1 <= it <= 1_000_000
pub type DelayMs = u16 where 1 <= it <= 60_000

// What a satellite carries in each direction, and how long a packet takes to get across.
pub data Service { kbps: Kbps, delay_ms: DelayMs }

data Row is csv.Csv {
  time: Moment,
  satellite: input.Name,
  azimuth: Azimuth,
  elevation: Latitude,
  kbps: Kbps,
  delay_ms: DelayMs,
}

// One satellite's movement from one of its rows to the next.
type Step { satellite: Text, from: Moment, until: Moment, arc: Arc, service: Service }

// `by_minute` has the indexes of the steps that overlap each minute of the voyage.
pub type Sky { departure: Moment, steps: List<Step>, by_minute: List<List<Size>> }

pub data Satellite { name: Str, direction: Direction, service: Service }

fn Row.point(self) -> Point { Point { latitude: @elevation, longitude: @azimuth } }

// A table usually leaves out the time between a satellite's passes. Joining rows across that gap
// would promise a link that isn't there.
fn step_between(from: Row, to: Row, max_gap: Duration) -> Step? {
  if from.satellite != to.satellite or to.time - from.time > max_gap { return none }
  if from.time == to.time {
    fail Invalid { reason: "{to.satellite} has two rows at {to.time}" }
  }

  arc = Arc.between(from.point(), to.point()) else fail Invalid {
    reason: "{to.satellite} jumps to the opposite side of the sky at {to.time}",
  }

  service = Service { kbps: from.kbps, delay_ms: from.delay_ms }
  Step { satellite: from.satellite, from: from.time, until: to.time, arc, service }
}

pub fn parse(text: Str, planned: Route, max_gap: Duration) -> Sky fails Invalid {
  var rows = input.rows<Row>(text)
  rows.sort_by(row => (row.satellite[..], row.time))

  var steps = List<Step>()
  var by_minute = List.filled(planned.seconds.ceil_div(60), List<Size>())
  for i in 1..rows.size {
    step = step_between(rows[i - 1], rows[i], max_gap) else continue
    first = max((step.from - planned.departure) / 1m, 0)
    last = min((step.until - planned.departure) / 1m, by_minute.size - 1)
    for minute in first..=last { by_minute[minute].push(steps.size) }
    steps.push(step)
  }

  Sky { departure: planned.departure, steps, by_minute }
}

// Returns the satellites that the table places at this second, in order of name.
pub fn Sky.satellites_at(self, second: Second) -> List<Satellite> {
  now = @departure + second * 1s
  var satellites = List<Satellite>()
  for index in @by_minute[second / 60] {
    step = @steps[index]
    if not step.from <= now < step.until { continue }

    point = step.arc.track.point_at(step.arc.progress(step.from, step.until, now))
    direction = Direction {
      azimuth: angles.bearing(point.longitude),
      elevation: angles.hundredths(point.latitude),
    }

    satellites.push(Satellite { name: step.satellite, direction, service: step.service })
  }

  satellites
}
