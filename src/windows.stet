// Finds the stretches of the voyage in which the link is good enough for a planned call.
import ./forecast { Forecast }
import ./route { Second }
import ./sky { DelayMs, Kbps, Service }

pub type LengthMs = Int where 1 <= it <= 86_400_000

// How long a call lasts, the rate that it needs and the delay that it can bear.
pub data Plan { length_ms: LengthMs, kbps: Kbps, delay_ms: DelayMs }

pub type Ending = outage | slow | voyage_over

// A whole run of good seconds, with its lowest rate and its greatest delay.
pub data Window { from: Second, until: Second, kbps: Kbps, delay_ms: DelayMs, then: Ending }

fn Plan.accepts(self, service: Service) -> Bool {
  service.kbps >= @kbps and service.delay_ms <= @delay_ms
}

// Returns the link's service at this second, if that's good enough for the call.
fn good_service(forecast: Forecast, plan: Plan, second: Int) -> Service? {
  service = try try forecast.services.get(second)
  if plan.accepts(service) { service } else { none }
}

fn ending_at(forecast: Forecast, second: Second) -> Ending {
  service = forecast.services.get(second) else return :voyage_over
  if service is none { :outage } else { :slow }
}

// Returns the window that this second is in.
pub fn around(forecast: Forecast, plan: Plan, second: Int) -> Window? {
  Service { kbps: first_kbps, delay_ms: first_delay_ms } = try good_service(forecast, plan, second)
  var from = second
  while good_service(forecast, plan, from - 1) is not none { from -= 1 }

  var until = from, kbps = first_kbps, delay_ms = first_delay_ms
  while good_service(forecast, plan, until) is some(service) {
    kbps = min(kbps, service.kbps)
    delay_ms = max(delay_ms, service.delay_ms)
    until += 1
  }

  Window { from, until, kbps, delay_ms, then: ending_at(forecast, until) }
}

// Returns the greatest length from `start` whose last packet would land before the window ends.
pub fn Window.longest_ms(self, plan: Plan, start: Int) -> Int {
  @until * 1000 - 1 - plan.delay_ms - start
}

// Returns the first `limit` windows that the call fits in, of those that end later than `after`.
pub fn fitting(forecast: Forecast, plan: Plan, after: Second, limit: Size) -> List<Window> {
  var found = List<Window>(), second = after
  while second < forecast.services.size and found.size < limit {
    if around(forecast, plan, second) is some(window) {
      if window.longest_ms(plan, window.from * 1000) >= plan.length_ms { found.push(window) }
      second = window.until
    } else {
      second += 1
    }
  }

  found
}
