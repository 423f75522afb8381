// These run the live relay on a network that takes no time, so each hand-over is timed exactly.
import fake_net
import random
import sim
import ./samples

// `at` is the millisecond of the voyage at which it's sent, or at which it's heard. On the ship,
// `socket` is the one that sends or hears it. On shore, it's the sender that it's from or for, and
// those are numbered in the order that the shore first heard them.
data Datagram { at: Int, socket: Int = 0, payload: List<u8> }

// Both sides send their datagrams at once. Returns what the ship hears, socket by socket, and then
// what the shore does. The voyage's clock begins with the ship's first.
fn play(forecast: Forecast, scripts: [List<Datagram>]) -> List<List<Datagram>> {
  fake_net.Network.set_faults(fake_net.no_faults)
  sim.set_max_delay(0ms)
  shore = net.listen_udp("127.0.0.1", 9000)
  ends = Ends {
    ship: net.listen_udp("127.0.0.1", 8091),
    shore: settings.parse_peer("127.0.0.1:9000") else panic("that's an address"),
  }

  ships = List.filled_by(1 + (scripts[0].map(each => each.socket).max() else 0), _ => connect(8091))

  start = scripts[0][0].at
  departure = Clock.monotonic() - start * 1ms
  (_, _, on_ship, on_shore) = tasks.limit_waits(
    30s,
    () => tasks.all(
      () => tasks.cancel_when(() => tasks.sleep(29s), () => relay(ends, forecast, start)),
      () => for next in scripts[0] {
        _ = tasks.sleep(departure + next.at * 1ms - Clock.monotonic())
        expect Udp.write(ships[next.socket], next.payload) is :sent
      },
      () => tasks.map_index(ships.size, i => listen_on_ship(ships[i], i, departure)),
      () => play_shore(shore, scripts[1], departure),
    ),
  )

  [on_ship.join([]), on_shore]
}

fn connect(port: net.Port) -> net.Socket {
  :ok(socket) = Udp.connect("127.0.0.1", port) else panic("no route to that port")
  socket
}

fn listen_on_ship(socket: net.Socket, number: Int, departure: MonotonicTime) -> List<Datagram> {
  var heard = List<Datagram>()
  while receive(socket) is :datagram(payload, _) {
    heard.push(Datagram { at: (Clock.monotonic() - departure).ms(), socket: number, payload })
  }

  heard
}

fn play_shore(shore: net.Socket, script: [Datagram], departure: MonotonicTime) -> List<Datagram> {
  var heard = List<Datagram>(), senders = List<net.Peer>()
  for turn in 0..=script.size {
    next = script.get(turn)
    quiet = next.map(each => departure + each.at * 1ms - Clock.monotonic()) else forever
    tasks.limit_waits(
      quiet,
      () => while receive(shore) is :datagram(payload, sender) {
        senders.push_unique(sender)
        socket = senders.find(sender) else panic("it was just added")
        heard.push(Datagram { at: (Clock.monotonic() - departure).ms(), socket, payload })
      },
    )

    if next is some(reply) {
      expect reply.socket < senders.size
      expect Udp.reply(shore, senders[reply.socket], reply.payload) is :sent
    }
  }

  heard
}

fn datagrams(texts: [(Int, Str)]) -> List<Datagram> {
  texts.map(((at, text)) => Datagram { at, payload: copy text.bytes })
}

// The shore can't send until it has heard from the ship, so the ship begins with a greeting.
test "a datagram isn't handed over early when another wakes the relay" with fake_net {
  woken_at = 1103 - each(1, 2, 30)
  scripts = [datagrams([(0, "yo"), (1000, "hi")]), datagrams([(woken_at, "ho")])]
  expect play(Forecast(samples.fjord()), scripts)
    == [datagrams([(woken_at + 103, "ho")]), datagrams([(103, "yo"), (1103, "hi")])]
}

// It begins two seconds before the cliff, and many of its gaps are near the link's delay.
fn random_script(edit rng: random.Rng, side: Side) -> List<Datagram> {
  var script = List<Datagram>(), at = 18_000 + Int(side)
  while at < 33_000 {
    size = [0, 2, 72, 9000][rng.below(4)]
    script.push(Datagram { at, payload: List.filled(size, u8.wrap(2 * script.size + Int(side))) })
    at += [0, 0, 1, 50, 102, 103, 104, 500, 3000][rng.below(9)]
  }

  script
}

test "datagrams that cross both ways at once are each heard once, at their arrival times" (
  seed: u32,
) with fake_net {
  forecast = Forecast(samples.fjord(), each(samples.jitters))
  var rng = random.new(seed)
  scripts = [
    datagrams([(17_000, "yo")]) + random_script(edit rng, :ship),
    random_script(edit rng, :shore),
  ]
  heard = play(forecast, scripts)
  for sender in Side.all {
    expect heard[Int(sender.other())] == crossings(forecast, sender, scripts[Int(sender)])
    expect heard[Int(sender.other())].all(each => not 20_000 <= each.at < 30_000)
  }
}

// Returns those that would cross a new link, with their arrival times.
fn crossings(forecast: Forecast, sender: Side, script: [Datagram]) -> List<Datagram> {
  packets = script.map(sent => (sent.at, Int(sent.payload.size)))
  var crossed = List<Datagram>()
  for i, fate in samples.send_over_new_link(forecast, sender, packets) {
    if fate is :arrives(at) { crossed.push(Datagram { ..script[i], at }) }
  }

  crossed
}

// What the shore should hear of the ship's crossings. `owners` has the ship socket behind each
// sender, and `forgotten_at` the time at which a sender drops out of the latest 500.
data Shore {
  heard: List<Datagram> = [],
  owners: List<Int> = [],
  forgotten_at: Map<Int, Int> = Map(),
  is_crowded: Bool = false,
}

fn shore_after(crossed: [Datagram]) -> Shore {
  // `latest` has the last datagram of each sender that's remembered, oldest first.
  var shore = Shore {}, latest = List<Datagram>()
  for each in crossed {
    known = latest.find_where(other => shore.owners[other.socket] == each.socket)
    socket = if known is some(i) { latest.remove(i).socket } else { shore.owners.size }
    if known is none { shore.owners.push(each.socket) }
    shore.heard.push(Datagram { ..each, socket })
    latest.push(Datagram { ..each, socket })
    if latest.size > 500 {
      oldest = latest.remove(0)
      shore.forgotten_at[oldest.socket] = each.at
      if each.at - oldest.at < 1000 { shore.is_crowded = true }
    }
  }

  shore
}

// No two have the same payload. A few are large enough to fill the link's queue.
fn numbered(edit rng: random.Rng, at: Int, socket: Int, number: Int) -> Datagram {
  size = if rng.below(150) == 0 { 22_000 } else { rng.below(20) }
  Datagram { at, socket, payload: concat(["{number}", " ".repeat(size)]) }
}

// Both sides send before the cliff, behind it and after it. The shore answers any sender that it
// has ever heard, so some are forgotten by then, and some while the answer is on its way.
test "each reply reaches just its own socket, while that's among the latest 500, or there's a warning" (
  seed: u32,
) with fake_net {
  var rng = random.new(seed), from_ship = List<Datagram>(), from_shore = List<Datagram>()
  sky = samples.fixed_sky(["east,90,20,{[80, 20_000, 20_000][rng.below(3)]},100"])

  // More jitter would land hundreds in the last millisecond of sight. The simulated clock moves on
  // by itself during so much work, so a scene tries that, without timing each datagram.
  forecast = Forecast(samples.fjord(sky), [0, 30][rng.below(2)])
  sockets = [2, 500, 501, 560, 1000][rng.below(5)]

  // The sockets take turns, but now and then one sends out of turn. The pace is slow or fast at
  // first, and then may change.
  var at = 15_000, turn = 0
  for _ in 0..2 {
    gaps = [[0, 0, 1, 5, 30, 150], [0, 1, 1, 2, 2, 5], [0, 1, 1, 2, 2, 2]][rng.below(3)]
    for _ in 0..700 {
      if at >= 33_000 { break }
      is_in_turn = rng.below(10) > 0
      socket = if is_in_turn { turn % sockets } else { rng.below(sockets) }
      from_ship.push(numbered(edit rng, at, socket, from_ship.size))
      turn += Int(is_in_turn)
      at += gaps[rng.below(6)]
    }

    at = max(at, [0, 19_500, 29_900][rng.below(3)])
  }

  shore = shore_after(crossings(forecast, :ship, from_ship))
  var accepted = List<Datagram>()
  for time in 15_000..34_000 by 61 {
    heard = shore.heard[..shore.heard.partition_point(each => each.at < time)]
    reply = numbered(edit rng, time, (rng.choice(heard) else continue).socket, from_shore.size)
    forgotten_at: Int = shore.forgotten_at.get(reply.socket) else Int.max_value()

    // At a tie, the relay may either forget the sender or take the reply first.
    if time == forgotten_at { continue }
    if time < forgotten_at {
      accepted.push(Datagram { ..reply, socket: shore.owners[reply.socket] })
    }

    from_shore.push(reply)
  }

  on_ship = crossings(forecast, :shore, accepted).sorted_by(each => each.socket)
  expect play(forecast, [from_ship, from_shore]) == [on_ship, shore.heard]
  expect Log.line.calls.size == Int(shore.is_crowded)
}
