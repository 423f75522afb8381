// Lists the times when the link is down, with the cause and the headings that would bring it back.
import ./angles { Bearing, degree, full_turn }
import ./forecast { Forecast, has_sight }
import ./route { Fix, Second }
import ./ship { Ship }
import ./view { View }
import ./voyage { Voyage }

// Where the land hides some satellites and the ship hides the rest, the ship is the cause, since
// that's the one that the crew can do something about.
pub type Cause = no_satellite | terrain | ship(part: Text)

// An outage, or a part of one. A new part begins where the cause changes, or where no one heading
// would serve for any longer. `fix` is where it begins, and `headings` are whole degrees, in order.
pub data Outage { from: Second, until: Second, fix: Fix, cause: Cause, headings: List<Bearing> }

// Whether the heading gives sight of a satellite, past the land and the ship, at every second.
pub spec fn clears(planned: Voyage, heading: Bearing, from: Second, until: Second) -> Bool {
  every second in from..until { view.at(planned, second).is_open(planned.ship, heading) }
}

pub spec fn can_be_cleared(seen: View, vessel: Ship) -> Bool {
  any heading: Bearing { heading % degree == 0 and seen.is_open(vessel, heading) }
}

// It has just the whole degrees that clear all of it. If it has none, then none clears even a
// second of it.
pub spec fn Outage.has_every_heading(self, planned: Voyage) -> Bool {
  every heading: Bearing {
    @headings.has(heading) == (heading % degree == 0 and clears(planned, heading, @from, @until))
  }
    and every second in @from..@until {
      @headings.size > 0 or not can_be_cleared(view.at(planned, second), planned.ship)
    }
}

// Whether this is why no satellite can be seen. A part of the ship is named only if it hides the
// highest satellite that the land doesn't.
pub spec fn Cause.explains(self, seen: View, vessel: Ship) -> Bool {
  match self {
    :no_satellite => seen.sights.size == 0
    :terrain => seen.sights.size > 0 and every sight in seen.sights { sight.land is :hidden(_) }
    :ship(name) => any highest in seen.sights {
      direction = highest.satellite.direction
      highest.land is not :hidden(_)
        and every other in seen.sights {
          other.land is :hidden(_) or other.satellite.direction.elevation <= direction.elevation
        }
        and any part in vessel.obstructions {
          part.name == name and part.hides(seen.fix.heading, direction)
        }
    }
  }
}

pub spec fn Outage.has_right_cause(self, planned: Voyage) -> Bool {
  every second in @from..@until { @cause.explains(view.at(planned, second), planned.ship) }
}

// If the link is still down when it ends, then the cause changes there, or its headings all stop
// serving, or a turn begins to help.
spec fn Outage.ends_for_a_reason(self, planned: Voyage) -> Bool {
  if @until >= planned.route.seconds or has_sight(planned, @until) { return true }

  next = view.at(planned, @until)
  cause_of(next, planned.ship) != @cause
    or if @headings.size == 0 {
      can_be_cleared(next, planned.ship)
    } else {
      every heading in @headings { not next.is_open(planned.ship, heading) }
    }
}

fn cause_of(seen: View, vessel: Ship) -> Cause {
  claim result.explains(seen, vessel)

  if seen.sights.is_empty() { return :no_satellite }

  highest = seen.sights
      .filter(sight => sight.land is not :hidden(_))
      .max_by(sight => sight.satellite.direction.elevation)
    else return :terrain
  part = vessel.blocker(seen.fix.heading, highest.satellite.direction)
    else panic("in an outage, the ship hides whatever the land doesn't")
  :ship(part.name)
}

const every_heading: List<Bearing> = List.filled_by(360, degrees => degrees * degree)

// Returns those of the headings that give sight of a satellite.
fn clearing(headings: [Bearing], seen: View, vessel: Ship) -> List<Bearing> {
  claim every heading in result { headings.has(heading) and seen.is_open(vessel, heading) }
  claim every heading in headings {
    if seen.is_open(vessel, heading) { result.has(heading) }
  }

  if seen.sights.all(sight => sight.land is :hidden(_)) { return [] }
  headings.filter(heading => seen.sights.any(sight => sight.is_visible(vessel, heading)))
}

fn all_clearing(seen: View, vessel: Ship) -> List<Bearing> {
  claim every heading: Bearing {
    result.has(heading) == (heading % degree == 0 and seen.is_open(vessel, heading))
  }

  claim (result.size > 0) == can_be_cleared(seen, vessel)

  prove every i in 0..360 { every_heading[i] == i * degree }
  prove every heading: Bearing {
    if heading % degree == 0 { every_heading[heading / degree] == heading }
  }

  clearing(every_heading, seen, vessel)
}

// Returns the headings that an outage has left if it goes on for a second with this view. Returns
// none if it has to end instead, because its headings all stop serving or a turn begins to help.
fn headings_left(headings: [Bearing], seen: View, vessel: Ship) -> List<Bearing>? {
  claim if result is some(left) {
    every heading: Bearing {
      left.has(heading) == (headings.has(heading) and seen.is_open(vessel, heading))
    }
  }

  claim if result is some(left) { left.is_empty() == headings.is_empty() }
  claim (result is none)
    == if headings.is_empty() {
      can_be_cleared(seen, vessel)
    } else {
      every heading in headings { not seen.is_open(vessel, heading) }
    }

  if headings.is_empty() {
    return if all_clearing(seen, vessel).is_empty() { [] } else { none }
  }

  left = clearing(headings, seen, vessel)
  if left.is_empty() { none } else { left }
}

// If the same satellites are in the same places, behind the same land, the same headings serve.
fn have_same_sights(seen: View, earlier: View) -> Bool {
  claim every vessel: Ship {
    every heading: Bearing {
      if result {
        seen.is_open(vessel, heading) == earlier.is_open(vessel, heading)
      }
    }
  }

  seen.sights == earlier.sights
}

fn outage_from(forecast: Forecast, from: Second) -> Outage {
  require from < forecast.services.size and forecast.services[from] is none
  claim result.from == from and from < result.until <= forecast.services.size
  claim every second in from..result.until { forecast.services[second] is none }
  claim result.has_every_heading(forecast.voyage)
  claim result.has_right_cause(forecast.voyage)
  claim result.ends_for_a_reason(forecast.voyage)
  claim identical(result.fix, forecast.voyage.route.fix_at(from))

  planned = forecast.voyage
  first = view.at(planned, from)
  cause = cause_of(first, planned.ship)
  var headings = all_clearing(first, planned.ship), until = from + 1, latest = first
  while until < forecast.services.size and forecast.services[until] is none {
    invariant every heading: Bearing {
      headings.has(heading) == (heading % degree == 0 and clears(planned, heading, from, until))
    }

    invariant identical(latest, view.at(planned, until - 1))
    invariant every second in from..until {
      headings.size > 0 or not can_be_cleared(view.at(planned, second), planned.ship)
    }

    seen = view.at(planned, until)
    if cause_of(seen, planned.ship) != cause { break }

    // Trying every heading is slow, and satellites that stand still give the same answer.
    if not have_same_sights(seen, latest) {
      headings = headings_left(headings, seen, planned.ship) else break
    }

    latest = seen
    until += 1
  }

  Outage { from, until, fix: first.fix, cause, headings }
}

pub fn list(forecast: Forecast) -> List<Outage> {
  // A second is listed exactly if no satellite can be seen then.
  claim every second in 0..forecast.voyage.route.seconds {
    has_sight(forecast.voyage, second)
      != any outage in result { outage.from <= second < outage.until }
  }

  // They're in order and within the voyage, and none is empty or overlaps another.
  claim every outage in result { outage.from < outage.until <= forecast.voyage.route.seconds }
  claim every later in 0..result.size {
    every earlier in 0..later { result[earlier].until <= result[later].from }
  }

  // So their lengths add up to the time that the link is down.
  claim result.sum(outage => outage.until - outage.from)
    == forecast.services.count(service => service is none)

  // A suggested heading always clears the ship's own obstructions, at that place and time.
  claim every outage in result {
    if outage.suggestion() is some(heading) {
      clears(forecast.voyage, heading, outage.from, outage.until)
    }
  }

  claim every outage in result { outage.has_every_heading(forecast.voyage) }
  claim every outage in result { outage.has_right_cause(forecast.voyage) }
  claim every outage in result { outage.ends_for_a_reason(forecast.voyage) }
  claim every outage in result {
    identical(outage.fix, forecast.voyage.route.fix_at(outage.from))
  }

  var outages = List<Outage>(), second = 0
  while second < forecast.services.size {
    invariant every outage in outages { outage.until <= second }
    invariant outages.sum(outage => outage.until - outage.from)
      == forecast.services[..second].count(service => service is none)

    if forecast.services[second] is none {
      outage = outage_from(forecast, second)
      second = outage.until
      outages.push(outage)
    } else {
      second += 1
    }
  }

  outages
}

// The shorter way round, to port or to starboard.
spec fn turn_between(from: Bearing, to: Bearing) -> Int {
  min((from - to).floor_mod(full_turn), (to - from).floor_mod(full_turn))
}

// Returns the heading that takes the smallest turn from the planned one.
pub fn Outage.suggestion(self) -> Bearing? {
  claim (result is none) == @headings.is_empty()
  claim if result is some(heading) { @headings.has(heading) }
  claim if result is some(heading) {
    every other in @headings {
      turn_between(@fix.heading, heading) <= turn_between(@fix.heading, other)
    }
  }

  @headings.min_by(heading => {
    apart = (heading - @fix.heading).abs()
    min(apart, full_turn - apart)
  })
}
