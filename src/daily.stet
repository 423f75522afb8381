// Chooses the time of day for a daily call, and says what becomes of it on each date.
import ./forecast { Forecast }
import ./windows { Plan, Window }

pub const minutes_per_day = 24 * 60
const minute_ms = 60_000
const day_ms = minutes_per_day * minute_ms

pub type MinuteOfDay = Int where 0 <= it < minutes_per_day
pub type Zone = Int where -14 * 60 <= it <= 14 * 60  // minutes ahead of UTC

// When the call may start, on the planner's clock.
pub data Hours { first: MinuteOfDay, last: MinuteOfDay, zone: Zone }

// A start is named by its date, in days since 1970, and its turn, in minutes since `first`.
pub type Turn = Int where 0 <= it < minutes_per_day

// A start that fits. `from` is in milliseconds since the departure.
pub data Booking { turn: Turn, from: Int, spare_ms: Size }

pub type Verdict = usual(Booking) | moved(Booking) | no_start(longest_ms: Size)
pub data Day { date: Int, verdict: Verdict }
pub data Timetable { usual: Turn?, days: List<Day> }

// What one start offers. It has spare time only if it fits.
data Slot { spare_ms: Size?, longest_ms: Size }

// A date that counts, with a slot for each turn.
data Row { date: Int, slots: List<Slot> }

// Hours that end before they begin run past midnight.
fn Hours.turns(self) -> Int { (@last - @first).floor_mod(minutes_per_day) + 1 }

pub fn Hours.time_of(self, turn: Turn) -> MinuteOfDay { (@first + turn) % minutes_per_day }

// Returns the start in whole milliseconds since the departure, which may fall between two.
fn Hours.start(self, forecast: Forecast, date: Int, turn: Int) -> Int {
  utc_ms = date * day_ms + (@first + turn - @zone) * minute_ms
  utc_ms - forecast.voyage.route.departure.micros().ceil_div(1000)
}

fn counts(forecast: Forecast, hours: Hours, date: Int) -> Bool {
  for turn in 0..hours.turns() {
    if 0 <= hours.start(forecast, date, turn) < forecast.length_ms() { return true }
  }

  false
}

// Returns the dates that count, in order. A date's starts are within three days of its midnight in
// UTC, whatever the zone.
fn dates_of(forecast: Forecast, hours: Hours) -> List<Int> {
  departure_ms = forecast.voyage.route.departure.micros().ceil_div(1000)
  earliest = departure_ms.floor_div(day_ms) - 3
  latest = (departure_ms + forecast.length_ms()).floor_div(day_ms) + 1
  var dates = List<Int>()
  for date in earliest..latest + 1 {
    if counts(forecast, hours, date) { dates.push(date) }
  }

  dates
}

// `known` is the latest window that was found. One can last the whole voyage, so measuring it again
// for each start would be too slow.
fn slot_at(forecast: Forecast, plan: Plan, start: Int, edit known: Window?) -> Slot {
  second = start.floor_div(1000)
  if not (known is some(latest) and latest.from <= second < latest.until) {
    known = windows.around(forecast, plan, second)
  }

  window = known else return Slot { spare_ms: none, longest_ms: 0 }
  longest_ms = window.longest_ms(plan, start)
  Slot {
    spare_ms: Size.of(min(start - window.from * 1000, longest_ms - plan.length_ms)),
    longest_ms: max(longest_ms, 0),
  }
}

fn rows_of(forecast: Forecast, plan: Plan, hours: Hours) -> List<Row> {
  var rows = List<Row>(), known: Window? = none
  for date in dates_of(forecast, hours) {
    var slots = List<Slot>()
    for turn in 0..hours.turns() {
      slots.push(slot_at(forecast, plan, hours.start(forecast, date, turn), edit known))
    }

    rows.push(Row { date, slots })
  }

  rows
}

// Returns how many dates this turn fits on, and its least spare time on those.
fn score(rows: [Row], turn: Turn) -> (Int, Int)? {
  spares = rows.filter_map(row => row.slots[turn].spare_ms)
  (spares.size, try spares.min())
}

fn usual_turn(rows: [Row], hours: Hours) -> Turn? {
  scores = List.filled_by(hours.turns(), turn => score(rows, turn))
  best = try scores.find_max_by(each => each else (0, 0))
  if scores[best] is none { none } else { best }
}

fn Row.booking(self, forecast: Forecast, hours: Hours, turn: Turn) -> Booking? {
  Booking { turn, from: hours.start(forecast, @date, turn), spare_ms: try @slots[turn].spare_ms }
}

fn Row.verdict(self, forecast: Forecast, hours: Hours, usual: Turn?) -> Verdict {
  if usual is some(turn) and @booking(forecast, hours, turn) is some(kept) { return :usual(kept) }

  roomiest = @slots.find_max_by(slot => Int(slot.spare_ms else -1)) else panic("a date has a start")
  if @booking(forecast, hours, roomiest) is some(other) { return :moved(other) }

  :no_start(@slots.map(slot => slot.longest_ms).max() else panic("a date has a start"))
}

pub fn timetable(forecast: Forecast, plan: Plan, hours: Hours) -> Timetable {
  rows = rows_of(forecast, plan, hours)
  usual = usual_turn(rows, hours)
  Timetable {
    usual,
    days: rows.map(row => Day { date: row.date, verdict: row.verdict(forecast, hours, usual) }),
  }
}
