import random
import ./samples
import ./voyage { Voyage }

// Returns the fates of the ship's packets on the sample voyage.
fn fates(
  packets: [(Int, Int)],
  satellites: Str = samples.satellites_csv,
  jitter_ms: JitterMs = 0,
) -> List<Fate> {
  samples.send_over_new_link(Forecast(samples.fjord(satellites), jitter_ms), :ship, packets)
}

// With its headers, a packet of 72 bytes takes 10 ms to send at the sample's 80 kbps.
test "a packet takes its turn to be sent, and then the satellite's delay" {
  expect fates([(0, 72), (0, 72), (15, 72), (1000, 0)])
    == [:arrives(110), :arrives(120), :arrives(130), :arrives(1103)]
}

test "a packet takes four times as long to send past a cliff's edge" {
  expect fates([(30_000, 72)]) == [:arrives(30_140)]
}

test "a packet is lost if any of its crossing is in an outage or after the voyage" {
  expect fates([(19_889, 72)]) == [:arrives(19_999)]
  for sent in [19_890, 20_000, 29_999, 60_000] { expect fates([(sent, 72)]) == [:lost(:outage)] }
  expect fates([(99_889, 72)]) == [:arrives(99_999)]
  for sent in [99_890, 100_000] { expect fates([(sent, 72)]) == [:lost(:voyage_over)] }
}

test "a slow packet can't leap over an outage" {
  expect fates([(19_000, 72)], samples.fixed_sky(["east,90,20,80,15000"])) == [:lost(:outage)]
}

test "a packet that's queued when an outage begins is lost" {
  expect fates([(19_000, 14_972), (19_000, 72)]) == [:lost(:outage), :lost(:outage)]
}

test "a packet may wait two seconds for the transmitter, and no longer" {
  expect fates([(0, 19_972), (0, 72), (0, 72), (10, 72)])
    == [:arrives(2100), :arrives(2110), :lost(:congestion), :arrives(2120)]
}

test "a fast link sends many packets in a millisecond" {
  all = fates(List.filled(1000, (0, 972)), samples.fixed_sky(["a,0,50,1000000,20"]))
  expect all[0] == :arrives(21) and all[999] == :arrives(28)
}

test "a packet doesn't overtake when the link changes to a nearer satellite" {
  sky = samples.fixed_sky(["east,90,20,80,100", "far,0,50,8,900"])
  expect fates([(29_900, 72), (30_000, 72)], sky) == [:arrives(30_900), :arrives(30_900)]
}

test "the slowest link carries the largest packet, and is idle again within ten minutes" {
  long_route = samples.route_csv.replace("08:01:40Z", "09:00:00Z")
  slowest = samples.fixed_sky(["a,0,80,1,60000"]).replace("08:01:40Z", "09:00:00Z")
  planned = route.parse(long_route)
  forecast =
    Forecast(Voyage { ..samples.fjord(), sky: sky.parse(slowest, planned, 1h), route: planned })
  var link = Link()
  expect link.carry(forecast, :ship, 0, max_payload_size) == :arrives(584_280)
  expect link.carry(forecast, :ship, 500_000, 0) == :lost(:congestion)
  expect link.carry(forecast, :ship, 600_000, 0) == :arrives(660_224)
}

test "a packet that's lost on the way takes the transmitter's time, and one that never sets out doesn't" {
  sky = samples.fixed_sky(["east,90,20,32,100"])
  expect fates([(59_000, 47_972), (70_000, 72)], sky) == [:lost(:outage), :arrives(71_125)]
  expect fates([(69_000, 47_972), (70_000, 72)], sky) == [:lost(:outage), :arrives(70_125)]
}

test "jitter doesn't carry a packet into an outage, or past the voyage's end" {
  (end, loss) = each((20_000, Loss.outage), (100_000, Loss.voyage_over))
  expect fates([(end - 111, 72), (end - 110, 72)], jitter_ms: 1000)
    == [:arrives(end - 1), :lost(loss)]
}

// The sample's satellites come and go, and a nearer one takes over from a further one.
test "jitter keeps packets in order and in sight, loses none, and adds no more than its most" (
  seed: u32,
) {
  var rng = random.new(seed), packets = List<(Int, Int)>(), sent = 0
  while sent <= 100_000 {
    packets.push((sent, [0, 0, 72, 9000][rng.below(4)]))
    sent += [0, 1, 20, 100, 999, 2000][rng.below(6)]
  }

  has_far_satellite = rng.below(2) == 0
  sky = samples.fixed_sky(["east,90,20,80,100", "far,90,25,8,900"][..1 + Int(has_far_satellite)])
  jitter_ms = [1, 30, 999, 1000][rng.below(4)]
  services = Forecast(samples.fjord(sky)).services
  steady = fates(packets, sky)
  var latest = 0
  for i, fate in fates(packets, sky, jitter_ms) {
    :arrives(without) = steady[i] else {
      expect fate == steady[i]
      continue
    }

    :arrives(at) = fate else panic("jitter lost a packet")
    expect max(without, latest) <= at <= without + jitter_ms
    expect services[packets[i].0 / 1000..at / 1000 + 1].all(service => service is not none)
    latest = at
  }
}

// Sends packets of one size at these times, and returns when they arrive.
fn arrivals(forecast: Forecast, sender: Side, times: [Int], size: PayloadSize) -> List<Int> {
  samples.send_over_new_link(forecast, sender, times.map(sent => (sent, Int(size)))).map(fate => {
    :arrives(at) = fate else panic("the link lost a packet")
    at
  })
}

// Whether a socket with Linux's usual buffer drops none, if one is read from it every `read_us`.
// The system charges each datagram for a power of two that holds it and its headers, and a bit
// more.
fn fit_in_socket(times: [Int], size: Int, read_us: Int) -> Bool {
  var charge = 512
  while charge < size + 400 { charge *= 2 }
  room = 212_992 / (min(charge, max(size + 1000, 16_384)) + 320)

  var all_read_us = 0
  for at in times {
    all_read_us = max(all_read_us, at * 1000) + read_us
    if (all_read_us - at * 1000).ceil_div(read_us) > room { return false }
  }

  true
}

// The ship sends evenly, and the shore answers each as it comes. Both read only twice as fast as
// the ship sends, or 2 MB or 2,000 packets a second if that's faster.
test "jitter never bunches an even stream, or its echo, into more than a socket holds" (seed: u32) {
  var rng = random.new(seed)
  kbps = [704, 20_000, 200_000, 1_000_000][rng.below(4)]
  jitter_ms = [1, 30, 300, 1000, 1 + rng.below(1000)][rng.below(5)]
  size = [0, 32, 1200, 16_000, max_payload_size, rng.below(20_000)][rng.below(6)]

  // Times are whole milliseconds, so a faster stream could fill a socket even without jitter.
  least_gap_us = max(((size + 28) * 8000).ceil_div(kbps), max(size / 16, 100))
  gap_us = least_gap_us * [1, 1, 2, 10][rng.below(4)]

  forecast = Forecast(samples.fjord(samples.fixed_sky(["a,0,80,{kbps},40"])), jitter_ms)
  start = rng.below(50_000)
  sent = List.filled_by(min(8_000_000 / gap_us, 8000), i => start + i * gap_us / 1000)
  there = arrivals(forecast, :ship, sent, size)
  read_us = min(gap_us, max(size, 1000)) / 2
  expect fit_in_socket(there, size, read_us)
  expect fit_in_socket(arrivals(forecast, :shore, there, size), size, read_us)
}

test "voice keeps the delays that are drawn for it, and a heavy stream still wobbles" {
  jitter_ms = each(30, 300, 1000)
  forecast = Forecast(samples.fjord(samples.fixed_sky(["a,0,80,20000,40"])), jitter_ms)
  sent = List.filled_by(4000, i => 20 * i)
  var ahead = 0
  for i, at in arrivals(forecast, :ship, sent, 612) {
    expect at == max(sent[i] + 41 + jitter.draw_ms(jitter_ms, :ship, sent[i] * 1000), ahead)
    ahead = at
  }

  heavy = arrivals(forecast, :ship, sent, 40_000)
  expect Set.of(List.filled_by(sent.size, i => heavy[i] - sent[i])).size >= 25
}
