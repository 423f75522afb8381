// The lines that callers send, and the lines that they get back. README.md describes them.
import time { Date }
import ./angles { Bearing, Direction, degree, to_degrees }
import ./call { CallError, Packet, Payload, Side }
import ./daily { Booking, Hours, MinuteOfDay, Turn, Zone }
import ./forecast { Forecast }
import ./input
import ./link { Fate }
import ./outages { Cause }
import ./route { Ms }
import ./ship { Ship }
import ./sky { DelayMs, Kbps }
import ./sphere { Point }
import ./view { Sight, View }
import ./windows { LengthMs, Plan, Window }

// There's room for the largest payload with every byte escaped.
pub const max_line_size = 3 * link.max_payload_size + 64

const unescaped = ascii_set_where(c => c is ' '..='~' and c != '%')

pub type Command =
  | outages
  | look(at: Ms)
  | windows(plan: Plan)
  | daily(plan: Plan, hours: Hours)
  | join(name: Text, side: Side)
  | send(at: Ms, payload: Payload)
  | next(until: Ms)
  | wait(until: Ms)
  | bye

// Each of these ends the connection.
pub table Refusal | message: Str {
  bad_command     | "that isn't a command"
  bad_time        | "a time is a whole number of milliseconds, within the voyage"
  bad_name        | "a call's name is letters, digits, dots, dashes or underscores"
  bad_payload     | "a payload is at most 65507 bytes, and each % in it begins an escape"
  bad_plan        | "a length, rate, delay, time of day or zone is malformed or out of range"
  line_too_long   | "the line is too long"
  server_full     | "the relay is full"
  not_joined      | "join a call first"
  already_joined  | "a connection joins one call"
  no_partner      | "nobody took the other side of the call"
  seat_taken      | "that side of the call is taken"
  time_has_passed | "your clock is already past that time"
  jammed          | "both callers are sending, and have too much unread"
  partner_lost    | "your partner left without BYE, so what it would have sent is unknown"
}

pub table refusal_for(error: CallError) -> Refusal {
  :seat_taken      => :seat_taken
  :time_has_passed => :time_has_passed
  :jammed          => :jammed
  :partner_lost    => :partner_lost
}

fn parse_time(word: [u8], latest: Int) -> Ms fails Refusal {
  number = word.parse_digits(10) else fail :bad_time
  if number > latest { fail :bad_time }
  Ms.of(number) else fail :bad_time
}

fn parse_join(name: [u8], side: [u8]) -> Command fails Refusal {
  text = name.utf8_lossy()
  if not input.is_name(text) { fail :bad_name }
  :join(text, Side.from_name(side.utf8_lossy()) else fail :bad_command)
}

// The payload is all that follows the time and one space.
fn parse_send(arguments: [u8], end: Ms) -> Command fails Refusal {
  (at, escaped) = arguments.cut(' ')
  bytes = (escaped else []).percent_decode() else fail :bad_payload
  :send(parse_time(at, end), Payload.of(bytes) else fail :bad_payload)
}

fn parse_plan(length: [u8], kbps: [u8], delay: [u8]) -> Plan? {
  Plan {
    length_ms: try LengthMs.of(try length.parse_digits(10)),
    kbps: try Kbps.of(try kbps.parse_digits(10)),
    delay_ms: try DelayMs.of(try delay.parse_digits(10)),
  }
}

// Reads exactly HH:MM.
fn parse_clock(word: [u8]) -> MinuteOfDay? {
  if word.size != 5 or word[2] != ':' { return none }
  (hour, minute) = (try word[..2].parse_digits(10), try word[3..].parse_digits(10))
  if minute < 60 { MinuteOfDay.of(hour * 60 + minute) } else { none }
}

fn parse_zone(word: [u8]) -> Zone? {
  if word.strip_prefix("+") is some(ahead) { return Zone.of(try parse_clock(ahead)) }
  Zone.of(-(try parse_clock(try word.strip_prefix("-"))))
}

fn parse_hours(first: [u8], last: [u8], zone: [u8]) -> Hours? {
  Hours { first: try parse_clock(first), last: try parse_clock(last), zone: try parse_zone(zone) }
}

// `end` is when the voyage is over.
pub fn parse(line: [u8], end: Ms) -> Command fails Refusal {
  if line.strip_prefix("SEND ") is some(arguments) { return parse_send(arguments, end) }

  match line.words().list() {
    ["OUTAGES"] => :outages
    ["LOOK", at] => :look(parse_time(at, end - 1))
    ["WINDOWS", length, kbps, delay] =>
      :windows(parse_plan(length, kbps, delay) else fail :bad_plan)
    ["DAILY", length, kbps, delay, first, last, zone] => :daily(
      parse_plan(length, kbps, delay) else fail :bad_plan,
      parse_hours(first, last, zone) else fail :bad_plan,
    )
    ["JOIN", name, side] => parse_join(name, side)
    ["NEXT", until] => :next(parse_time(until, end))
    ["WAIT", until] => :wait(parse_time(until, end))
    ["BYE"] => :bye
    else => fail :bad_command
  }
}

pub fn fate_text(fate: Fate) -> Text {
  match fate {
    :arrives(at) => "SENT arrives={at}"
    :lost(loss) => "LOST {loss.name}"
  }
}

pub fn packet_line(packet: Packet) -> Text {
  "PACKET sent={packet.sent} arrives={packet.arrives} {packet.payload.percent_encode(unescaped)}\n"
}

pub fn refusal_line(refusal: Refusal) -> Text { "ERROR {refusal.name}: {refusal.message}\n" }

fn point_text(point: Point) -> Text { "{point.latitude.to_fixed(5)},{point.longitude.to_fixed(5)}" }

fn sight_text(sight: Sight, vessel: Ship, heading: Bearing) -> Text {
  if sight.land is :hidden(by) { return "terrain:{point_text(by)}" }
  if vessel.blocker(heading, sight.satellite.direction) is some(part) { return "ship:{part.name}" }
  if sight.is_grazing(vessel, heading) { "grazing" } else { "clear" }
}

pub fn look_lines(forecast: Forecast, at: Ms) -> Text {
  View { fix, sights } = view.at(forecast.voyage, at / 1000)
  var lines = "POSITION at={point_text(fix.position)} heading={to_degrees(fix.heading)}\n"
  for sight in sights {
    Direction { azimuth, elevation } = sight.satellite.direction
    lines.add("SATELLITE {sight.satellite.name} azimuth={to_degrees(azimuth)}")
    lines.add(" elevation={to_degrees(elevation)}")
    lines.add(" sight={sight_text(sight, forecast.voyage.ship, fix.heading)}\n")
  }

  service = forecast.services[at / 1000] else return lines + "LINK down\n"
  lines.add("LINK up kbps={service.kbps} delay_ms={service.delay_ms}")
  if forecast.jitter_ms > 0 { lines.add(" jitter_ms={forecast.jitter_ms}") }
  lines + "\n"
}

fn cause_text(cause: Cause) -> Text {
  match cause {
    :no_satellite => "no_satellite"
    :terrain => "terrain"
    :ship(part) => "ship:{part}"
  }
}

spec fn is_in_a_run(runs: [(Int, Int)], degrees: Int) -> Bool {
  any run in runs { run.0 <= degrees <= run.1 }
}

// Returns the first and the last of each run of consecutive whole degrees.
fn runs_of(headings: [Bearing]) -> List<(Int, Int)> {
  // No heading is left out, and no run takes in a heading that wasn't given.
  claim every degrees: Int {
    is_in_a_run(result, degrees) == any heading in headings { heading / degree == degrees }
  }

  var runs = List<(Int, Int)>()
  for heading in headings {
    invariant every run in runs { run.0 <= run.1 }

    degrees = heading / degree
    if edit runs.last() is some(run) and run.1 + 1 == degrees {
      run.1 = degrees
    } else {
      runs.push((degrees, degrees))
    }
  }

  runs
}

// Writes a list of whole degrees as runs, such as "0-249,286-359".
fn ranges_text(headings: [Bearing]) -> Text {
  runs_of(headings).map(((first, last)) => "{first}-{last}").join(",")
}

expect ranges_text([0, 200, 300, 35_900]) == "0-0,2-3,359-359"

// The whole answer to OUTAGES. The parts of one unbroken outage share a number.
pub fn outage_lines(forecast: Forecast) -> Text {
  var lines = "", number = 0, previous_end: Int? = none, down_seconds = 0
  for outage in outages.list(forecast) {
    if previous_end != outage.from { number += 1 }
    previous_end = outage.until
    down_seconds += outage.until - outage.from

    lines.add("OUTAGE {number} from={outage.from * 1000} until={outage.until * 1000}")
    lines.add(" utc={forecast.voyage.route.time_at(outage.from)}")
    lines.add(" at={point_text(outage.fix.position)} cause={cause_text(outage.cause)}")
    if outage.suggestion() is some(heading) {
      lines.add(" steer={heading / degree} any_of={ranges_text(outage.headings)}")
    }

    lines.add("\n")
  }

  lines + "END outages={number} down_ms={down_seconds * 1000} voyage_ms={forecast.length_ms()}\n"
}

pub fn window_line(forecast: Forecast, number: Int, window: Window) -> Text {
  Window { from, until, kbps, delay_ms, then } = window
  utc = forecast.voyage.route.time_at(from)
  "WINDOW {number} from={from * 1000} until={until * 1000} utc={utc} kbps={kbps} delay_ms={delay_ms} then={then.name}\n"
}

// A zone can put a date outside the years that a Date holds. The calendar repeats every 400 years.
fn date_text(days_since_1970: Int) -> Text {
  cycle_days = 146_097
  date = Date.from_day_number(days_since_1970.floor_mod(cycle_days))
  year = date.year + 400 * days_since_1970.floor_div(cycle_days)
  "{year.zero_pad(if year < 0 { 5 } else { 4 })}-{date.month.zero_pad(2)}-{date.day.zero_pad(2)}"
}

expect [-719_529, -719_528, -1, 0, 11_016, 2_932_897].map(date_text)
  == ["-0001-12-31", "0000-01-01", "1969-12-31", "1970-01-01", "2000-02-29", "10000-01-01"]

fn clock_text(hours: Hours, turn: Turn) -> Text {
  minute = hours.time_of(turn)
  "{(minute / 60).zero_pad(2)}:{(minute % 60).zero_pad(2)}"
}

fn booking_text(hours: Hours, booking: Booking) -> Text {
  "time={clock_text(hours, booking.turn)} from={booking.from} spare_ms={booking.spare_ms}"
}

// The whole answer to DAILY.
pub fn daily_lines(forecast: Forecast, plan: Plan, hours: Hours) -> Text {
  timetable = daily.timetable(forecast, plan, hours)
  var lines = "", usual = 0, moved = 0, missed = 0
  for day in timetable.days {
    lines.add("DAY {date_text(day.date)} ")
    match day.verdict {
      :usual(booking) => {
        usual += 1
        lines.add("usual {booking_text(hours, booking)}\n")
      }
      :moved(booking) => {
        moved += 1
        lines.add("moved {booking_text(hours, booking)}\n")
      }
      :no_start(longest_ms) => {
        missed += 1
        lines.add("none longest_ms={longest_ms}\n")
      }
    }
  }

  usual_time = timetable.usual.map(turn => clock_text(hours, turn)) else "none"
  lines + "END time={usual_time} usual={usual} moved={moved} none={missed}\n"
}
