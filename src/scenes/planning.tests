// WINDOWS and DAILY.
import server/scenarios
import ./clients { join_both, receive, send }
import ./relay { with_relay }
import ./voyages { anchorage, example }

with scenarios

test "WINDOWS lists the example's windows that a call fits in" {
  with_relay(example, () => {
    expect send("planner", "WINDOWS 300000 256 150\n").lines() == [
      "WINDOW 1 from=188000 until=900000 utc=2027-06-14T08:03:08.000Z kbps=704 delay_ms=40 then=slow",
      "WINDOW 2 from=1703000 until=2100000 utc=2027-06-14T08:28:23.000Z kbps=704 delay_ms=40 then=outage",
      "WINDOW 3 from=2987000 until=3600000 utc=2027-06-14T08:49:47.000Z kbps=704 delay_ms=40 then=voyage_over",
      "END windows=3",
    ]
    expect send("planner", "WINDOWS 768959 176 40\n").lines() == [
      "WINDOW 1 from=158000 until=927000 utc=2027-06-14T08:02:38.000Z kbps=176 delay_ms=40 then=outage",
      "END windows=1",
    ]
    for plan in ["768960 176 40", "1 705 40", "1 1 39"] {
      expect send("planner", "WINDOWS {plan}\n") == "END windows=0\n"
    }
  })
}

test "a voyage ends with its last whole second, for a plan and for the call" {
  with_relay(voyages.small(until: "08:09:59.900"), () => {
    expect send("planner", "OUTAGES\n") == "END outages=0 down_ms=0 voyage_ms=599000\n"
    expect send("planner", "WINDOWS 598959 1 40\n").lines() == [
      "WINDOW 1 from=0 until=599000 utc=2027-06-14T08:00:00.000Z kbps=20000 delay_ms=40 then=voyage_over",
      "END windows=1",
    ]
    expect send("planner", "WINDOWS 598960 1 40\n") == "END windows=0\n"
    expect send("planner", "LOOK 598999\n").ends_with("\nLINK up kbps=20000 delay_ms=40\n")
    expect send("planner", "LOOK 599000\n").starts_with("ERROR bad_time: ")

    _ = send("shore", "JOIN a shore\n")
    expect send("ship", "JOIN a ship\nSEND 598958 x\nSEND 598959 x\n")
      == "READY voyage_ms=599000\nSENT arrives=598999\nLOST voyage_over\n"
  })
}

test "a faster satellite ends a window, unless the call can bear its delay" {
  with_relay(anchorage, ["--max-gap", "1h"], () => {
    for (delay, second) in [
      (150, "until=117900000 utc=2027-06-15T16:20:00.000Z kbps=704 delay_ms=40 then=slow"),
      (600, "until=118800000 utc=2027-06-15T16:20:00.000Z kbps=704 delay_ms=600 then=outage"),
    ] {
      answer = send("planner", "WINDOWS 900000 256 {delay}\n")
      lines = answer.lines()
      expect lines.size == 5 and lines[4] == "END windows=4"
      expect lines[1] == "WINDOW 2 from=116400000 {second}"
    }
  })
}

test "DAILY finds a time on the example, and lists no date whose hours miss the voyage" {
  with_relay(example, () => {
    expect send("planner", "DAILY 300000 256 150 10:00 11:00 +02:00\n").lines() == [
      "DAY 2027-06-14 usual time=10:07 from=420000 spare_ms=179849",
      "END time=10:07 usual=1 moved=0 none=0",
    ]
    expect send("planner", "DAILY 300000 256 150 11:00 12:00 +02:00\n")
      == "END time=none usual=0 moved=0 none=0\n"
  })
}

test "DAILY keeps the usual time where it can, and otherwise moves the call or gives it up" {
  with_relay(anchorage, ["--max-gap", "1h"], () => {
    expect send("planner", "DAILY 900000 256 150 17:00 21:00 +02:00\n").lines() == [
      "DAY 2027-06-14 usual time=18:22 from=30120000 spare_ms=179849",
      "DAY 2027-06-15 usual time=18:22 from=116520000 spare_ms=120000",
      "DAY 2027-06-16 moved time=20:02 from=208920000 spare_ms=120000",
      "END time=18:22 usual=2 moved=1 none=0",
    ]
    expect send("planner", "DAILY 1200000 256 150 17:00 21:00 +02:00\n").lines() == [
      "DAY 2027-06-14 usual time=18:10 from=29400000 spare_ms=599849",
      "DAY 2027-06-15 moved time=18:22 from=116520000 spare_ms=120000",
      "DAY 2027-06-16 none longest_ms=1199849",
      "END time=18:10 usual=1 moved=1 none=1",
    ]
    expect send("planner", "DAILY 900000 256 150 07:00 07:30 +00:00\n").lines() == [
      "DAY 2027-06-15 none longest_ms=0",
      "DAY 2027-06-16 none longest_ms=0",
      "DAY 2027-06-17 none longest_ms=0",
      "END time=none usual=0 moved=0 none=3",
    ]
  })
}

test "a call is moved even to a start that has no time to spare" {
  with_relay(anchorage, ["--max-gap", "1h"], () => {
    expect send("planner", "DAILY 1199849 256 150 17:00 21:00 +02:00\n")
      .contains("DAY 2027-06-16 moved time=20:00 from=208800000 spare_ms=0\n")
  })
}

test "hours that run past midnight belong to the date on which they begin" {
  with_relay(anchorage, ["--max-gap", "1h"], () => {
    for (hours, time) in [("23:00 01:00 +00:00", "00:02"), ("20:00 21:00 -03:30", "20:32")] {
      expect send("planner", "DAILY 900000 256 150 {hours}\n").lines() == [
        "DAY 2027-06-14 none longest_ms=0",
        "DAY 2027-06-15 none longest_ms=0",
        "DAY 2027-06-16 usual time={time} from=230520000 spare_ms=720000",
        "END time={time} usual=1 moved=0 none=2",
      ]
    }
  })
}

test "WINDOWS and DAILY answer the same during a call, and move no clock" {
  questions = "WINDOWS 5000 80 100\nDAILY 5000 80 100 08:00 08:01 +00:00\n"
  with_relay(() => {
    before = send("planner", questions)
    expect before.contains("END windows=3\n") and before.ends_with(" usual=1 moved=0 none=0\n")

    join_both("a")
    expect send("a-shore", "NEXT 9000\n") == ""
    expect send("a-ship", questions) == before and receive("a-shore") == ""
    expect send("a-ship", "SEND 0 hi\n") == "SENT arrives=103\n"
    expect send("a-shore", "{questions}SEND 103 ho\n")
      == "PACKET sent=0 arrives=103 hi\n{before}SENT arrives=206\n"
  })
}
