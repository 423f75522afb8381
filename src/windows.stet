// Finds the stretches of the voyage in which the link is good enough for a planned call.
import ./forecast { Forecast }
import ./route { Second }
import ./sky { DelayMs, Kbps, Service }

pub type LengthMs = Int where 1 <= it <= 86_400_000

// How long a call lasts, the rate that it needs and the delay that it can bear.
pub data Plan { length_ms: LengthMs, kbps: Kbps, delay_ms: DelayMs }

pub type Ending = outage | slow | voyage_over

// A whole run of good seconds, with its lowest rate and its greatest delay.
pub data Window { from: Second, until: Second, kbps: Kbps, delay_ms: DelayMs, then: Ending }

pub spec fn is_good(forecast: Forecast, plan: Plan, second: Int) -> Bool {
  0 <= second < forecast.services.size
    and forecast.services[second] is some(service)
    and service.kbps >= plan.kbps
    and service.delay_ms <= plan.delay_ms
}

// Whether these seconds are an unbroken run of good ones, taken whole.
pub spec fn is_window(forecast: Forecast, plan: Plan, from: Int, until: Int) -> Bool {
  from < until
    and every second in from..until { is_good(forecast, plan, second) }
    and not is_good(forecast, plan, from - 1)
    and not is_good(forecast, plan, until)
}

// Whether a call of this length fits at `start`, and still would if it were moved by `spare`,
// earlier or later.
pub spec fn fits(forecast: Forecast, plan: Plan, start: Int, length: Int, spare: Int) -> Bool {
  any from: Int, until: Int {
    is_window(forecast, plan, from, until)
      and from * 1000 <= start - spare
      and start + spare + length + plan.delay_ms < until * 1000
  }
}

// Whether its rate, its delay and what follows it are as it says.
spec fn Window.is_described(self, forecast: Forecast) -> Bool {
  services = forecast.services
  @until <= services.size
    and every second in @from..@until {
      services[second] is some(service) and service.kbps >= @kbps and service.delay_ms <= @delay_ms
    }
    and any second in @from..@until { services[second] is some(service) and service.kbps == @kbps }
    and any second in @from..@until {
      services[second] is some(service) and service.delay_ms == @delay_ms
    }
    and match @then {
      :voyage_over => @until == services.size
      :outage => @until < services.size and services[@until] is none
      :slow => @until < services.size and services[@until] is not none
    }
}

// Whether a call at the very beginning of these seconds would land its last packet within them.
spec fn has_room(plan: Plan, from: Int, until: Int) -> Bool {
  from * 1000 + plan.length_ms + plan.delay_ms < until * 1000
}

fn Plan.accepts(self, service: Service) -> Bool {
  service.kbps >= @kbps and service.delay_ms <= @delay_ms
}

// Returns the link's service at this second, if that's good enough for the call.
fn good_service(forecast: Forecast, plan: Plan, second: Int) -> Service? {
  service = try try forecast.services.get(second)
  if plan.accepts(service) { service } else { none }
}

fn ending_at(forecast: Forecast, second: Second) -> Ending {
  service = forecast.services.get(second) else return :voyage_over
  if service is none { :outage } else { :slow }
}

// Returns the window that this second is in.
pub fn around(forecast: Forecast, plan: Plan, second: Int) -> Window? {
  claim (result is not none) == is_good(forecast, plan, second)
  claim if result is some(window) {
    window.from <= second < window.until
      and is_window(forecast, plan, window.from, window.until)
      and window.is_described(forecast)
  }

  Service { kbps: first_kbps, delay_ms: first_delay_ms } = try good_service(forecast, plan, second)
  var from = second
  while good_service(forecast, plan, from - 1) is not none { from -= 1 }

  var until = from, kbps = first_kbps, delay_ms = first_delay_ms
  while good_service(forecast, plan, until) is some(service) {
    invariant any at in from..max(until, second + 1) {
      forecast.services[at] is some(seen) and seen.kbps == kbps
    }

    invariant any at in from..max(until, second + 1) {
      forecast.services[at] is some(seen) and seen.delay_ms == delay_ms
    }

    kbps = min(kbps, service.kbps)
    delay_ms = max(delay_ms, service.delay_ms)
    until += 1
  }

  Window { from, until, kbps, delay_ms, then: ending_at(forecast, until) }
}

// Returns the greatest length from `start` whose last packet would land before the window ends.
pub fn Window.longest_ms(self, plan: Plan, start: Int) -> Int {
  @until * 1000 - 1 - plan.delay_ms - start
}

// Returns the first `limit` windows that the call fits in, of those that end later than `after`.
pub fn fitting(forecast: Forecast, plan: Plan, after: Second, limit: Size) -> List<Window> {
  // Only windows that fit are listed, in order and once each.
  claim every window in result {
    is_window(forecast, plan, window.from, window.until)
      and has_room(plan, window.from, window.until)
      and window.is_described(forecast)
      and window.until > after
  }

  claim every later in 0..result.size {
    every earlier in 0..later { result[earlier].until < result[later].from }
  }

  // None is left out, unless the list is full and it comes after all that are there.
  claim result.size <= limit
  claim every from: Int, until: Int {
    if is_window(forecast, plan, from, until) and has_room(plan, from, until) and until > after {
      any window in result { window.from == from and window.until == until }
        or (result.size == limit and every window in result { window.until < from })
    }
  }

  var found = List<Window>(), second = after
  while second < forecast.services.size and found.size < limit {
    invariant every window in found { window.until <= second }
    invariant every from: Int, until: Int {
      if is_window(forecast, plan, from, until)
          and has_room(plan, from, until)
          and after < until <= second {
        any window in found { window.from == from and window.until == until }
      }
    }

    if around(forecast, plan, second) is some(window) {
      if window.longest_ms(plan, window.from * 1000) >= plan.length_ms { found.push(window) }
      second = window.until
    } else {
      second += 1
    }
  }

  found
}
