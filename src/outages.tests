import random
import ./samples { ship_with }

fn Outage.summary(self) -> (Int, Int, Cause, Int?) { (@from, @until, @cause, @suggestion()) }

// One satellite, which is placed by rows of the seconds since the departure, azimuth and elevation.
fn moving_sky(rows: [(Int, Int, Int)]) -> Text {
  samples.satellite_table(rows.map(((second, azimuth, elevation)) => {
    time = "08:{(second / 60).zero_pad(2)}:{(second % 60).zero_pad(2)}"
    "2027-06-14T{time}Z,a,{azimuth},{elevation},80,100"
  }))
}

test "no heading clears a cliff, and the smallest turn is suggested for the funnel" {
  outages = list(Forecast(samples.fjord()))
  expect outages.map(each => each.summary())
    == [(20, 30, :terrain, none), (60, 70, :ship("funnel"), 28_600)]
  expect outages[1].headings == every_heading.filter(heading => not 25_000 <= heading <= 28_500)
}

test "an empty sky is one outage, to the end of the voyage" {
  outages = list(Forecast(samples.fjord(samples.fixed_sky([]))))
  expect outages.map(each => each.summary()) == [(0, 100, :no_satellite, none)]
}

test "a heading isn't suggested for a satellite that the land hides anyway" {
  sky = samples.fixed_sky(["east,90,20,80,100", "south,180,20,80,100"])
  outage = list(Forecast(samples.fjord(sky)))[0]
  expect outage.summary() == (20, 30, :ship("funnel"), 1600)
  expect not outage.headings.has(0) and not outage.headings.has(1500)
}

test "the cause is the part that hides the highest of the satellites that the land doesn't" {
  vessel = ship_with(
    `{"name": "mast", "from": 350, "to": 10, "top": 60}, {"name": "funnel", "from": 165, "to": 200, "top": 60}`
  )

  // The one behind the cliff is higher than both.
  (ahead, astern, part) = each((15, 10, "mast"), (10, 15, "funnel"))
  sky = samples.fixed_sky(["east,90,20,80,100", "a,0,{ahead},80,100", "b,180,{astern},80,100"])
  outage = list(Forecast(samples.fjord(sky, vessel)))[0]
  expect (outage.from, outage.until, outage.cause) == (20, 30, :ship(part))
}

test "an outage is split where no one heading would serve any longer" {
  // The only gap is 10° wide, and the satellite moves by about 1° a second.
  vessel = ship_with(`{"name": "hangar", "from": 10, "to": 360, "top": 80}`)
  sky = moving_sky([(0, 200, 6), (20, 220, 6)])
  outages = list(Forecast(samples.fjord(sky, vessel)))
  expect outages.map(each => each.cause)
    == [:ship("hangar"), :ship("hangar"), :ship("hangar"), :no_satellite]
  expect outages[..3].all(each => each.suggestion() is not none)
}

test "a time when a turn would help is split from one when it wouldn't" {
  vessel = ship_with(
    `{"name": "deck", "from": 0, "to": 360, "top": 10}, {"name": "deck", "from": 170, "to": 190, "top": 40}`
  )
  outages = list(Forecast(samples.fjord(moving_sky([(0, 180, 5), (20, 180, 25)]), vessel)))
  expect outages[..2].map(each => each.summary())
    == [(0, 6, :ship("deck"), none), (6, 20, :ship("deck"), 1100)]
}

test "sailing an outage again brings the link back on its headings, and on no others" {
  var rng = random.new(each(0..6))
  parts = List.filled_by(3, i => {
    `{"name": "part", `
      + "\"from\": {rng.below(360)}, \"to\": {rng.below(360)}, \"top\": {30 + 10 * i}}"
  })

  vessel = ship_with(parts.join(","))
  sky = moving_sky([0, 50, 100].map(second => (second, rng.below(360), 5 + rng.below(20))))
  outages = list(Forecast(samples.fjord(sky, vessel)))
  expect not outages.is_empty()

  for degrees in 0..360 by 7 {
    steady = samples.route_csv.replace(",270", ",").replace("0,\n", "0,{degrees}\n")
    again = Forecast(Voyage { ..samples.fjord(sky, vessel), route: route.parse(steady) })
    for outage in outages {
      is_cleared = again.services[outage.from..outage.until].all(service => service is not none)
      expect is_cleared == outage.headings.has(degrees * degree)
    }
  }
}
