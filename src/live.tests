// These run the live relay on a network that takes no time, so each hand-over is timed exactly.
import fake_net
import random
import sim
import ./samples

// `at` is the millisecond of the voyage at which it's sent, or at which it's heard.
data Datagram { at: Int, payload: List<u8> }

// Both sides send their datagrams at once. Returns what the ship hears, and then what the shore
// does. The voyage's clock begins with the ship's first.
fn play(forecast: Forecast, scripts: [List<Datagram>]) -> List<List<Datagram>> {
  fake_net.Network.set_faults(fake_net.no_faults)
  sim.set_max_delay(0ms)
  shore = net.listen_udp("127.0.0.1", 9000)
  :ok(toward_shore) = Udp.connect("127.0.0.1", 9000) else panic("no route to the shore")
  sockets = Sockets { ship: net.listen_udp("127.0.0.1", 8091), shore: toward_shore }
  :ok(ship) = Udp.connect("127.0.0.1", 8091) else panic("no route to the relay")

  // The shore has to know the relay's address before it can send.
  _ = Udp.write(sockets.shore, "hello")
  :datagram(_, relay_address) = receive(shore) else panic("the shore heard nothing")

  start = scripts[0][0].at
  departure = Clock.monotonic() - start * 1ms
  (_, _, heard) = tasks.limit_waits(
    30s,
    () => tasks.all(
      () => tasks.cancel_when(() => tasks.sleep(29s), () => relay(sockets, forecast, start)),
      () => tasks.map(
        Side.all,
        side => for next in scripts[Int(side)] {
          _ = tasks.sleep(departure + next.at * 1ms - Clock.monotonic())
          match side {
            :ship => expect Udp.write(ship, next.payload) is :sent
            :shore => expect Udp.reply(shore, relay_address, next.payload) is :sent
          }
        },
      ),
      () => tasks.all(() => listen(ship, departure), () => listen(shore, departure)),
    ),
  )

  [heard.0, heard.1]
}

fn listen(socket: net.Socket, departure: MonotonicTime) -> List<Datagram> {
  var heard = List<Datagram>()
  while receive(socket) is :datagram(payload, _) {
    heard.push(Datagram { at: (Clock.monotonic() - departure).ms(), payload })
  }

  heard
}

fn datagrams(texts: [(Int, Str)]) -> List<Datagram> {
  texts.map(((at, text)) => Datagram { at, payload: copy text.bytes })
}

test "a datagram isn't handed over early when another wakes the relay" with fake_net {
  woken_at = 103 - each(1, 2, 30)
  heard = play(Forecast(samples.fjord()), [datagrams([(0, "hi")]), datagrams([(woken_at, "ho")])])
  expect heard == [datagrams([(woken_at + 103, "ho")]), datagrams([(103, "hi")])]
}

// It begins two seconds before the cliff, and many of its gaps are near the link's delay.
fn random_script(edit rng: random.Rng, side: Side) -> List<Datagram> {
  var script = List<Datagram>(), at = 18_000 + Int(side)
  while at < 33_000 {
    size = [0, 2, 72, 9000][rng.below(4)]
    script.push(Datagram { at, payload: List.filled(size, u8.wrap(2 * script.size + Int(side))) })
    at += [0, 0, 1, 50, 102, 103, 104, 500, 3000][rng.below(9)]
  }

  script
}

test "datagrams that cross both ways at once are each heard once, at their arrival times" (
  seed: u32,
) with fake_net {
  forecast = Forecast(samples.fjord())
  var rng = random.new(seed)
  scripts = Side.all.map(side => random_script(edit rng, side))
  heard = play(forecast, scripts)
  for sender in Side.all {
    var alone = link.Link(), expected = List<Datagram>()
    for sent in scripts[Int(sender)] {
      :arrives(at) = alone.carry(forecast, sent.at, sent.payload.size) else continue
      expected.push(Datagram { at, payload: sent.payload })
    }

    expect heard[Int(sender.other())] == expected
    expect heard[Int(sender.other())].all(each => not 20_000 <= each.at < 30_000)
  }
}
