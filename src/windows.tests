import random
import ./jitter { JitterMs }
import ./link { Link }
import ./protocol
import ./samples

fn drawn_forecast(edit rng: random.Rng, jitter_ms: JitterMs = 0) -> Forecast {
  Forecast(samples.drawn_anchorage(edit rng, Moment.epoch(), 60s, 1 + rng.below(12)), jitter_ms)
}

// Its rate and delay are often just what a satellite gives, and it often only just fits or misses.
fn drawn_plan(edit rng: random.Rng) -> Plan {
  delay_ms = samples.delays[rng.below(4)]
  Plan {
    length_ms: max(1000 * (1 + rng.below(8)) - delay_ms - rng.below(3), 1),
    kbps: Kbps(samples.rates[rng.below(4)]),
    delay_ms: DelayMs(delay_ms),
  }
}

fn all_fitting(forecast: Forecast, plan: Plan, batch_size: Size = 60) -> List<Window> {
  var found = List<Window>()
  loop {
    batch = fitting(forecast, plan, found.last()?.until else 0, batch_size)
    found.extend(batch)
    if batch.size < batch_size { return found }
  }
}

// Returns the rate and the delay that LOOK shows.
fn look(forecast: Forecast, second: Int) -> (Int, Int)? {
  answer = protocol.look_lines(forecast, second * 1000)
  (kbps, delay) = (try answer.cut_text("LINK up kbps=").1).trim().cut_text(" delay_ms=")
  (try kbps.to_int(), try delay?.to_int())
}

test "the windows are the whole runs of seconds that LOOK shows to be good" (seed: u32) {
  var rng = random.new(seed)
  forecast = drawn_forecast(edit rng)
  plan = drawn_plan(edit rng)
  looks = List.filled_by(60, second => look(forecast, second))
  good =
    looks.map(seen => seen is some((kbps, delay)) and kbps >= plan.kbps and delay <= plan.delay_ms)

  var expected = List<Window>()
  for from in 0..60 {
    for until in from + 1..=60 {
      is_whole = good.get(from - 1) != true and good.get(until) != true
      is_long_enough = from * 1000 + plan.length_ms + plan.delay_ms < until * 1000
      if not (is_whole and is_long_enough and good[from..until].all(each => each)) { continue }

      seen = looks[from..until].filter_map(each => each)
      expected.push(Window {
        from,
        until,
        kbps: Kbps(seen.map(each => each.0).min() else panic("it has a second")),
        delay_ms: DelayMs(seen.map(each => each.1).max() else panic("it has a second")),
        then: if until == 60 {
          :voyage_over
        } else if looks[until] is none {
          :outage
        } else {
          :slow
        },
      })
    }
  }

  for batch_size in [1, 2, 60] { expect all_fitting(forecast, plan, batch_size) == expected }
}

test "packets that keep to the plan all arrive, from a window's first start or its last" (
  seed: u32,
) {
  var rng = random.new(seed)
  forecast = drawn_forecast(edit rng, each(samples.jitters))
  plan = drawn_plan(edit rng)
  for window in all_fitting(forecast, plan) {
    for start in [window.from * 1000, window.until * 1000 - 1 - plan.delay_ms - plan.length_ms] {
      end = start + plan.length_ms
      var link = Link(), sent = start
      while (end - sent) * plan.kbps >= 28 * 8 {
        size = min(rng.below([1, 1500, 65_508][rng.below(3)]), (end - sent) * plan.kbps / 8 - 28)
        expect link.carry(forecast, :ship, sent, size) is :arrives(at)
          and at <= end + plan.delay_ms + forecast.jitter_ms
        sent += ((size + 28) * 8).ceil_div(plan.kbps)
      }
    }
  }
}
