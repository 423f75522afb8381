import ./samples

fn Forecast.kbps_at(self, second: Int) -> Int { Int(@services[second]?.kbps else 0) }

test "the link is blocked by the cliff and the funnel, and slowed by the lower cliff" {
  forecast = Forecast(samples.fjord())
  for second in 0..100 {
    expect forecast.kbps_at(second) == match second {
      20..=29 | 60..=69 => 0
      30..=39 => 20
      else => 80
    }
  }
}

test "the antenna takes the fastest satellite after slowing, and then the one with least delay" {
  forecast = Forecast(samples.fjord(samples.fixed_sky([
    "east,90,20,80,100", "b,0,50,30,70", "c,0,60,30,60",
  ])))
  expect forecast.services[0] == Service { kbps: 80, delay_ms: 100 }
  for second in [25, 35, 65] {
    expect forecast.services[second] == Service { kbps: 30, delay_ms: 60 }
  }
}

test "a satellite that the antenna can't point down to gives no link" {
  expect Forecast(samples.fjord(samples.fixed_sky(["a,0,5,80,100"]))).kbps_at(0) == 80
  expect Forecast(samples.fjord(samples.fixed_sky(["a,0,4.99,80,100"]))).kbps_at(0) == 0
  expect Forecast(samples.fjord(samples.fixed_sky(["a,0,-30,80,100"]))).kbps_at(0) == 0
}

test "grazing the ship slows the link, but never to nothing" {
  expect Forecast(samples.fjord(samples.fixed_sky(["a,180,31,80,100"]))).kbps_at(0) == 20
  expect Forecast(samples.fjord(samples.fixed_sky(["a,180,31,1,100"]))).kbps_at(0) == 1
}
