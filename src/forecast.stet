// The link at every second of the voyage, worked out once before any caller connects.
import parallel
import ./jitter { JitterMs }
import ./sky { Service }
import ./view
import ./voyage { Voyage }

// Whether the ship, on its planned heading, can see a satellite during this second.
pub spec fn has_sight(planned: Voyage, second: Int) -> Bool {
  0 <= second < planned.route.seconds
    and view.at(planned, second).is_open(planned.ship, view.at(planned, second).fix.heading)
}

// `services` has none for each second of an outage. `jitter_ms` is the most that a packet is
// delayed on top of its satellite's delay.
pub type Forecast {
  pub readonly voyage: Voyage,
  pub readonly services: List<Service?>,
  pub readonly jitter_ms: JitterMs,
}
  claim @services.size == @voyage.route.seconds
  claim every second, service in @services { (service is not none) == has_sight(@voyage, second) }
  // It depends on the voyage alone, however the work was shared among the cores.
  claim every second, service in @services {
    service == view.at(@voyage, second).service(@voyage.ship)
  }

pub fn Forecast.new(take planned: Voyage, jitter_ms: JitterMs = 0) -> Forecast {
  services = parallel.filled_by(
    planned.route.seconds,
    second => view.at(planned, second).service(planned.ship),
  )
  Forecast { voyage: planned, services, jitter_ms }
}

pub fn Forecast.length_ms(self) -> Int { @voyage.route.seconds * 1000 }
