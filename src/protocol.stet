// The lines that callers send, and the lines that they get back. README.md describes them.
import ./angles { Direction, to_degrees }
import ./route
import ./sphere { Point }
import ./voyage { Voyage }

pub const max_line_size = 256

// Milliseconds since the departure.
pub type Ms = Int where 0 <= it <= route.max_seconds * 1000

pub type Command = look(at: Ms)

// Each of these ends the connection.
pub table Refusal | message: Str {
  bad_command     | "that isn't a command"
  bad_time        | "a time is a whole number of milliseconds, within the voyage"
  line_too_long   | "the line is too long"
  server_full     | "the relay is full"
}

fn parse_time(word: [u8], latest: Int) -> Ms fails Refusal {
  number = word.parse_digits(10) else fail :bad_time
  if number > latest { fail :bad_time }
  Ms.of(number) else fail :bad_time
}

// `end` is when the voyage is over.
pub fn parse(line: [u8], end: Ms) -> Command fails Refusal {
  match line.words().list() {
    ["LOOK", at] => :look(parse_time(at, end - 1))
    else => fail :bad_command
  }
}

pub fn refusal_line(refusal: Refusal) -> Text { "ERROR {refusal.name}: {refusal.message}\n" }

fn point_text(point: Point) -> Text { "{point.latitude.to_fixed(5)},{point.longitude.to_fixed(5)}" }

pub fn look_lines(planned: Voyage, at: Ms) -> Text {
  fix = planned.route.fix_at(at / 1000)
  var lines = "POSITION at={point_text(fix.position)} heading={to_degrees(fix.heading)}\n"
  for satellite in planned.sky.satellites_at(at / 1000) {
    Direction { azimuth, elevation } = satellite.direction
    lines.add("SATELLITE {satellite.name} azimuth={to_degrees(azimuth)}")
    lines.add(" elevation={to_degrees(elevation)}\n")
  }

  lines
}
