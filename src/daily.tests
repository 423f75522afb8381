// DAILY is compared with a slow model, which tries every start against every window.
import random
import time
import ./protocol
import ./samples
import ./sky { DelayMs, Kbps }

// Returns each run of good seconds, in milliseconds.
fn plain_windows(forecast: Forecast, plan: Plan) -> List<(Int, Int)> {
  var runs = List<(Int, Int)>()
  for second, service in forecast.services {
    up = service else continue
    if up.kbps < plan.kbps or up.delay_ms > plan.delay_ms { continue }
    if edit runs.last() is some(run) and run.1 == second * 1000 {
      run.1 += 1000
    } else {
      runs.push((second * 1000, second * 1000 + 1000))
    }
  }

  runs
}

data Start { clock: Text, from: Int, spare: Int?, longest: Int }

fn Start.text(self) -> Text {
  "time={@clock} from={@from} spare_ms={@spare else panic("it fits")}"
}

// Walks the planner's clock from `first` until it shows `last`.
fn plain_starts(
  forecast: Forecast,
  runs: [(Int, Int)],
  plan: Plan,
  hours: Hours,
  date: time.Date,
) -> List<Start> {
  var starts = List<Start>(), local = date.start_of_day() + hours.first * 1m
  loop {
    from = (local - hours.zone * 1m - forecast.voyage.route.departure).micros().floor_div(1000)
    shown = time.time_of_day(local)
    var start = Start { clock: shown.text().first_bytes(5), from, spare: none, longest: 0 }
    for (opens, closes) in runs {
      if opens > from { continue }
      landing = from + plan.length_ms + plan.delay_ms
      if landing < closes { start.spare = min(from - opens, closes - landing - 1) }
      start.longest = max(start.longest, closes - from - plan.delay_ms - 1)
    }

    starts.push(start)
    if shown.hour * 60 + shown.minute == hours.last { return starts }
    local += 1m
  }
}

fn plain_lines(forecast: Forecast, plan: Plan, hours: Hours) -> Text {
  runs = plain_windows(forecast, plan)
  dates = List
    .filled_by(9, days => time.date(forecast.voyage.route.departure + (days - 4) * 24h))
    .map(date => (date, plain_starts(forecast, runs, plan, hours, date)))
    .filter(((_, starts)) => starts.any(start => 0 <= start.from < forecast.length_ms()))

  var usual: Int? = none, most = 0, roomiest = 0
  for turn in 0..(dates.first()?.1.size else 0) {
    spares = dates.filter_map(((_, starts)) => starts[turn].spare)
    least = spares.min() else continue
    if spares.size > most or (spares.size == most and least > roomiest) {
      usual = turn
      most = spares.size
      roomiest = least
    }
  }

  var lines = ""
  for (date, starts) in dates {
    fitting =
      starts.filter(start => start.spare is not none).sorted_by(start => -(start.spare else 0))
    if usual is some(turn) and starts[turn].spare is not none {
      lines.add("DAY {date} usual {starts[turn].text()}\n")
    } else if fitting.first() is some(best) {
      lines.add("DAY {date} moved {best.text()}\n")
    } else {
      lines.add("DAY {date} none longest_ms={starts.map(start => start.longest).max() else 0}\n")
    }
  }

  clock = if usual is some(turn) { dates[0].1[turn].clock } else { "none" }
  totals = [" usual", " moved", " none"].map(word => "{word}={lines.count(word)}")
  "{lines}END time={clock}{totals.join("")}\n"
}

// It often only just fits, or only just misses, a window of whole minutes.
fn drawn_plan(edit rng: random.Rng) -> Plan {
  delay_ms = samples.delays[rng.below(4)]
  minutes = 1 + rng.below([3, 60, 1440][rng.below(3)])
  Plan {
    length_ms: minutes * 60_000 - delay_ms - rng.below(3),
    kbps: Kbps(samples.rates[rng.below(4)]),
    delay_ms: DelayMs(delay_ms),
  }
}

fn drawn_hours(edit rng: random.Rng) -> Hours {
  first = [0, 1439, rng.below(1440), rng.below(1440)][rng.below(4)]
  span = [0, 1439, rng.below(90), rng.below(1440)][rng.below(4)]
  zone = [-840, 840, rng.below(1681) - 840][rng.below(3)]
  Hours { first, last: (first + span) % 1440, zone }
}

test "DAILY agrees with the model, on voyages that begin on a minute, or just off one" {
  seed = each(0..60)
  var rng = random.new(seed)
  midnight = Moment.epoch() + [-1, 20_983, 21_242][rng.below(3)] * 24h
  minute = [0, 1439, rng.below(1440)][rng.below(3)]
  offset = [0s, 0s, 0s, 1us, -1us, 1ms, rng.below(60_000_000) * 1us][rng.below(7)]
  length = [30s, 1m, 60.5s, 24h, 50h, 72h][seed % 6]
  grain = min([1s, 1m, 1h][rng.below(3)], length / 6)
  departure = midnight + minute * 1m + offset
  forecast =
    Forecast(samples.drawn_anchorage(edit rng, departure, length, 1 + rng.below(30), grain))
  for _ in 0..20 {
    (plan, hours) = (drawn_plan(edit rng), drawn_hours(edit rng))
    expect protocol.daily_lines(forecast, plan, hours) == plain_lines(forecast, plan, hours)
  }
}
