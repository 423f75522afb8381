// LOOK and OUTAGES.
import server/scenarios
import ./clients { send }
import ./relay { warnings, with_relay }
import ./voyages { Folder, example, sample }

with scenarios

test "LOOK says where the ship and the satellites are, and what hides them" {
  with_relay(() => {
    expect send("planner", "LOOK 5999\n").lines() == [
      "POSITION at=0.00050,0.00000 heading=0",
      "SATELLITE east azimuth=90 elevation=20 sight=clear",
      "SATELLITE south azimuth=180 elevation=40 sight=clear",
      "LINK up kbps=80 delay_ms=100",
    ]
    expect send("planner", "LOOK 20000\n").ends_with("sight=terrain:0.00245,0.00550\nLINK down\n")
    expect send("planner", "LOOK 30000\n")
      .ends_with("sight=grazing\nLINK up kbps=20 delay_ms=100\n")
    expect send("planner", "LOOK 69999\n").ends_with("sight=ship:funnel\nLINK down\n")
  })
}

test "OUTAGES lists each outage with its cause and the headings that clear it" {
  with_relay(() => {
    expect send("planner", "OUTAGES\n") == """
      OUTAGE 1 from=20000 until=30000 utc=2027-06-14T08:00:20.000Z at=0.00200,0.00000 cause=terrain
      OUTAGE 2 from=60000 until=70000 utc=2027-06-14T08:01:00.000Z at=0.00600,0.00000 cause=ship:funnel steer=286 any_of=0-249,286-359
      END outages=2 down_ms=20000 voyage_ms=100000

      """
  })
}

test "the parts of an unbroken outage share a number" {
  route = sample.route.replace("08:01:00Z,0.006", "08:00:30Z,0.003")
  with_relay(Folder { ..sample, route }, () => {
    [cliff, funnel, end] = send("planner", "OUTAGES\n").lines()[..] else panic("not three lines")
    expect cliff.starts_with("OUTAGE 1 from=20000 until=30000 ")
    expect funnel.starts_with("OUTAGE 1 from=30000 until=70000 ")
    expect end == "END outages=1 down_ms=50000 voyage_ms=100000"
  })
}

test "a table with hourly rows, or the wrong year, gives one outage and no warning" {
  hourly = voyages.small(until: "09:00:00")
  last_year = Folder { ..example, satellites: example.satellites.replace("2027", "2026") }
  for (folder, place) in [(hourly, "78.00000,15.00000"), (last_year, "78.00200,15.20000")] {
    with_relay(folder, () => {
      expect warnings().is_empty()
      expect send("planner", "OUTAGES\n").lines() == [
        "OUTAGE 1 from=0 until=3600000 utc=2027-06-14T08:00:00.000Z at={place} cause=no_satellite",
        "END outages=1 down_ms=3600000 voyage_ms=3600000",
      ]
    })
  }
}

test "hourly rows are used if --max-gap allows them" {
  with_relay(voyages.small(until: "09:00:00"), ["--max-gap", "1h"], () => {
    expect send("planner", "OUTAGES\n") == "END outages=0 down_ms=0 voyage_ms=3600000\n"
  })
}
