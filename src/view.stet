// What the antenna can see during one second, and the service that it gets.
import ./angles { Bearing }
import ./route { Fix, Second }
import ./ship { Ship }
import ./sky { Kbps, Satellite, Service }
import ./terrain { Cover }
import ./voyage { Voyage }

const grazing_slowdown = 4

pub data Sight { satellite: Satellite, land: Cover }

// `sights` has the satellites that are high enough for the antenna to point at.
pub data View { fix: Fix, sights: List<Sight> }

pub fn at(planned: Voyage, second: Second) -> View {
  // No satellite is made up, and none that's high enough is left out.
  claim result.sights.map(sight => sight.satellite) == planned.sky.satellites_at(second)
    .filter(satellite => satellite.direction.elevation >= planned.ship.min_elevation)

  // Each is looked for from where the ship is at that second.
  claim identical(result.fix, planned.route.fix_at(second))
  claim every sight in result.sights {
    identical(
      sight.land,
      terrain.cover_from(
        planned.terrain, result.fix.position, planned.ship.antenna_height_m,
        sight.satellite.direction,
      ),
    )
  }

  fix = planned.route.fix_at(second)
  sights = planned.sky.satellites_at(second)
    .filter(satellite => satellite.direction.elevation >= planned.ship.min_elevation)
    .map(satellite => Sight {
      satellite,
      land: terrain.cover_from(
        planned.terrain, fix.position, planned.ship.antenna_height_m, satellite.direction,
      ),
    })

  View { fix, sights }
}

// Whether some satellite is hidden by neither the land nor the ship, if the bow points this way.
pub spec fn View.is_open(self, vessel: Ship, heading: Bearing) -> Bool {
  any sight in @sights {
    sight.land is not :hidden(_) and vessel.is_clear(heading, sight.satellite.direction)
  }
}

pub fn Sight.is_visible(self, vessel: Ship, heading: Bearing) -> Bool {
  claim result == (@land is not :hidden(_) and vessel.is_clear(heading, @satellite.direction))

  @land is not :hidden(_) and vessel.blocker(heading, @satellite.direction) is none
}

pub fn Sight.is_grazing(self, vessel: Ship, heading: Bearing) -> Bool {
  claim result
    == (@land is :grazing
      or any part in vessel.obstructions { part.is_near(heading, @satellite.direction) })

  @land is :grazing or vessel.is_grazed(heading, @satellite.direction)
}

fn Sight.service(self, vessel: Ship, heading: Bearing) -> Service {
  claim result.delay_ms == @satellite.service.delay_ms
  claim if @is_grazing(vessel, heading) {
    4 * (result.kbps - 1) < @satellite.service.kbps <= 4 * result.kbps
  } else {
    result.kbps == @satellite.service.kbps
  }

  full = @satellite.service
  if not @is_grazing(vessel, heading) { return full }
  Service { ..full, kbps: full.kbps.ceil_div(grazing_slowdown) }
}

// The antenna takes the fastest visible satellite, and of those the one with the least delay.
pub fn View.service(self, vessel: Ship) -> Service? {
  claim (result is not none) == @is_open(vessel, @fix.heading)

  // A hidden satellite never lends its service, and no visible one has a better.
  claim if result is some(best) {
    any sight in @sights {
      sight.is_visible(vessel, @fix.heading) and sight.service(vessel, @fix.heading) == best
    }
  }

  claim every sight in @sights {
    if result is some(best) and sight.is_visible(vessel, @fix.heading) {
      other = sight.service(vessel, @fix.heading)
      other.kbps < best.kbps or (other.kbps == best.kbps and other.delay_ms >= best.delay_ms)
    }
  }

  @sights
    .filter(sight => sight.is_visible(vessel, @fix.heading))
    .map(sight => sight.service(vessel, @fix.heading))
    .max_by(service => (service.kbps, -Int(service.delay_ms)))
}
