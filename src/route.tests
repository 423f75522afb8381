// Each row is the time of day, and then the rest of a waypoint.
fn route_of(rows: [Str]) -> Route {
  parse("time,latitude,longitude,heading\n{rows.map(row => "2027-06-14T{row}\n").join("")}")
}

fn Fix.is_at(self, latitude: F64, longitude: F64) -> Bool {
  (@position.latitude - latitude).abs() < 1e-4 and (@position.longitude - longitude).abs() < 1e-4
}

test "the ship sails each leg at a steady pace, and turns at the waypoint" {
  route = route_of(["08:00:00Z,0,0,", "09:00:00Z,1,0,", "10:00:00Z,1,-0.01,"])
  expect route.seconds == 7200
  expect route.fix_at(900).is_at(0.25, 0.0)
  expect route.fix_at(3599).heading == 0
  expect route.fix_at(3600).is_at(1.0, 0.0) and route.fix_at(3600).heading == 27_000
}

test "a leg takes the short way over the date line or the pole" {
  ross_sea = route_of(["08:00:00Z,-77,179.5,", "09:00:00Z,-77,-179.5,"]).fix_at(2700)
  expect ross_sea.is_at(-77.0004, -179.75) and ross_sea.heading == 8976

  pole = route_of(["08:00:00Z,89,0,", "09:00:00Z,89,180,"])
  expect pole.fix_at(900).is_at(89.5, 0.0) and pole.fix_at(900).heading == 0
  expect pole.fix_at(2700).is_at(89.5, 180.0) and pole.fix_at(2700).heading == 18_000
}

test "a ship at anchor keeps the heading that it's given, and has to be given one" {
  fix = route_of(["08:00:00Z,78,15,123.4", "09:00:00Z,78,15,"]).fix_at(100)
  expect fix.is_at(78.0, 15.0) and fix.heading == 12_340
  expect route_of(["08:00:00Z,78,15,", "09:00:00Z,78,15,"]) fails Invalid { .. }
}

test "a route that can't be sailed is refused" {
  second_row = each(
    "",
    "08:00:00Z,1,0,",
    "07:00:00Z,1,0,",
    "08:00:00.5Z,1,0,",
    "09:00:00Z,91,0,",
    "09:00:00Z,nan,0,",
    "09:00:00Z,0,180,",
    "09:00:00Z,1,0,361",
  )
  expect route_of(["08:00:00Z,0,0,", second_row]) fails Invalid { .. }
  expect route_of(["08:00:00Z,0,0,"]) fails Invalid { .. }
}

test "a ship can't be in two places at once, or go back in time, partway along its route" {
  time = each("09:00:00Z", "08:59:59Z")
  expect route_of([
    "08:00:00Z,0,0,",
    "09:00:00Z,1,0,",
    "{time},2,0,",
    "10:00:00Z,3,0,",
  ]) fails Invalid { .. }
}

test "a voyage may last 100 days, and no longer" {
  start = "time,latitude,longitude,heading\n2027-01-01T00:00:00Z,0,0,\n"
  expect parse("{start}2027-04-11T00:00:00Z,1,1,\n").seconds == max_seconds
  expect parse("{start}2027-04-11T00:00:01Z,1,1,\n") fails Invalid { .. }
}
