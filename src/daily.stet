// Chooses the time of day for a daily call, and says what becomes of it on each date.
part daily_rules

import ./forecast { Forecast }
import ./windows { Plan, Window, fits, is_window }

const minutes_per_day = 24 * 60
const minute_ms = 60_000
const day_ms = minutes_per_day * minute_ms

pub type MinuteOfDay = Int where 0 <= it < minutes_per_day
pub type Zone = Int where -14 * 60 <= it <= 14 * 60  // minutes ahead of UTC

// When the call may start, on the planner's clock.
pub data Hours { first: MinuteOfDay, last: MinuteOfDay, zone: Zone }

// A start is named by its date, in days since 1970, and its turn, in minutes since `first`.
pub type Turn = Int where 0 <= it < minutes_per_day

// A start that fits. `from` is in milliseconds since the departure.
pub data Booking { turn: Turn, from: Int, spare_ms: Size }

pub type Verdict = usual(Booking) | moved(Booking) | no_start(longest_ms: Size)
pub data Day { date: Int, verdict: Verdict }
pub data Timetable { usual: Turn?, days: List<Day> }

// What one start offers. It has spare time only if it fits.
data Slot { spare_ms: Size?, longest_ms: Size }

// A date that counts, with a slot for each turn.
data Row { date: Int, slots: List<Slot> }

// How many dates a turn fits on, and its least spare time on those.
data Score { dates: Size, least_spare_ms: Size }

// Hours that end before they begin run past midnight.
fn Hours.turns(self) -> Int {
  claim @first + result - 1 == if @last < @first { @last + 1440 } else { @last }

  (@last - @first).floor_mod(minutes_per_day) + 1
}

pub fn Hours.time_of(self, turn: Turn) -> MinuteOfDay { (@first + turn) % minutes_per_day }

// Returns the start in whole milliseconds since the departure, which may fall between two.
fn Hours.start(self, forecast: Forecast, date: Int, turn: Int) -> Int {
  claim result == start_of(forecast, self, date, turn)

  utc_ms = date * day_ms + (@first + turn - @zone) * minute_ms
  utc_ms - forecast.voyage.route.departure.micros().ceil_div(1000)
}

fn counts(forecast: Forecast, hours: Hours, date: Int) -> Bool {
  claim result == has_start_in_voyage(forecast, hours, date)

  for turn in 0..hours.turns() {
    if 0 <= hours.start(forecast, date, turn) < forecast.length_ms() { return true }
  }

  false
}

// Returns the dates that count, in order. A date's starts are within three days of its midnight in
// UTC, whatever the zone.
fn dates_of(forecast: Forecast, hours: Hours) -> List<Int> {
  claim every date: Int {
    result.has(date) == has_start_in_voyage(forecast, hours, date)
  }

  claim every i in 1..result.size { result[i - 1] < result[i] }

  departure_ms = forecast.voyage.route.departure.micros().ceil_div(1000)
  earliest = departure_ms.floor_div(day_ms) - 3
  latest = (departure_ms + forecast.length_ms()).floor_div(day_ms) + 1
  var dates = List<Int>()
  for date in earliest..latest + 1 {
    if counts(forecast, hours, date) { dates.push(date) }
  }

  dates
}

// `known` is the latest window that was found. One can last the whole voyage, so measuring it again
// for each start would be too slow.
fn slot_at(forecast: Forecast, plan: Plan, start: Int, edit known: Window?) -> Slot {
  proved require if known is some(window) { is_window(forecast, plan, window.from, window.until) }
  claim if known is some(window) { is_window(forecast, plan, window.from, window.until) }
  claim result.is_right(forecast, plan, start)

  second = start.floor_div(1000)
  if not (known is some(latest) and latest.from <= second < latest.until) {
    known = windows.around(forecast, plan, second)
  }

  window = known else return Slot { spare_ms: none, longest_ms: 0 }
  longest_ms = window.longest_ms(plan, start)
  Slot {
    spare_ms: Size.of(min(start - window.from * 1000, longest_ms - plan.length_ms)),
    longest_ms: max(longest_ms, 0),
  }
}

fn rows_of(forecast: Forecast, plan: Plan, hours: Hours) -> List<Row> {
  claim result.map(row => row.date) == dates_of(forecast, hours)
  claim every row in result { row.is_right(forecast, plan, hours) }

  var rows = List<Row>(), known: Window? = none
  for date in dates_of(forecast, hours) {
    var slots = List<Slot>()
    for turn in 0..hours.turns() {
      slots.push(slot_at(forecast, plan, hours.start(forecast, date, turn), edit known))
    }

    rows.push(Row { date, slots })
  }

  rows
}

fn scores_of(rows: [Row], hours: Hours) -> List<Score> {
  claim every forecast: Forecast, plan: Plan {
    if every row in rows { row.is_right(forecast, plan, hours) } {
      are_scores(forecast, plan, hours, rows.map(row => row.date), result)
    }
  }

  List.filled_by(hours.turns(), turn => score_of(rows, hours, turn))
}

fn score_of(rows: [Row], hours: Hours, turn: Turn) -> Score {
  require turn < hours.turns()
  claim every forecast: Forecast, plan: Plan {
    if every row in rows { row.is_right(forecast, plan, hours) } {
      is_score(forecast, plan, hours, rows.map(row => row.date), turn, result)
    }
  }

  var score = Score { dates: 0, least_spare_ms: 0 }
  for i, row in rows {
    invariant score.dates <= i
    invariant every forecast: Forecast, plan: Plan {
      if every each in rows { each.is_right(forecast, plan, hours) } {
        is_score(forecast, plan, hours, rows.map(each => each.date)[..i], turn, score)
      }
    }

    spare_ms = row.slots[turn].spare_ms else continue
    if score.dates == 0 or spare_ms < score.least_spare_ms { score.least_spare_ms = spare_ms }
    score.dates += 1
  }

  score
}

fn usual_turn(scores: [Score]) -> Turn? {
  claim is_best(result, scores)

  best = try scores.find_max_by(score => (score.dates, score.least_spare_ms))
  if scores[best].dates > 0 { best } else { none }
}

fn Row.booking(self, forecast: Forecast, hours: Hours, turn: Turn) -> Booking? {
  Booking { turn, from: hours.start(forecast, @date, turn), spare_ms: try @slots[turn].spare_ms }
}

fn Row.verdict(self, forecast: Forecast, hours: Hours, usual: Turn?) -> Verdict {
  claim every plan: Plan {
    if @is_right(forecast, plan, hours) { result.is_right(forecast, plan, hours, @date, usual) }
  }

  if usual is some(turn) and @booking(forecast, hours, turn) is some(kept) { return :usual(kept) }

  roomiest = @slots.find_max_by(slot => Int(slot.spare_ms else -1)) else panic("a date has a start")
  if @booking(forecast, hours, roomiest) is some(other) { return :moved(other) }

  :no_start(@slots.map(slot => slot.longest_ms).max() else panic("a date has a start"))
}

pub fn timetable(forecast: Forecast, plan: Plan, hours: Hours) -> Timetable {
  // The dates that count are listed, in order and once each.
  claim every date: Int {
    has_start_in_voyage(forecast, hours, date) == any day in result.days { day.date == date }
  }

  claim every i in 1..result.days.size { result.days[i - 1].date < result.days[i].date }

  claim every day in result.days {
    day.verdict.is_right(forecast, plan, hours, day.date, result.usual)
  }

  // The usual time is the best by its true score.
  spec dates = result.days.map(day => day.date)
  claim any scores: List<Score> {
    are_scores(forecast, plan, hours, dates, scores) and is_best(result.usual, scores)
  }

  // So no time fits more dates than the usual one.
  claim every turn in 0..hours.turns() {
    dates.count(date => fits_on(forecast, plan, hours, date, turn, 0))
      <= if result.usual is some(best) {
        dates.count(date => fits_on(forecast, plan, hours, date, best, 0))
      } else {
        0
      }
  }

  rows = rows_of(forecast, plan, hours)
  usual = usual_turn(scores_of(rows, hours))
  Timetable {
    usual,
    days: rows.map(row => Day { date: row.date, verdict: row.verdict(forecast, hours, usual) }),
  }
}
