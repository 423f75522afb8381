// Live software, which sends UDP from the ship's sockets to a server on shore.
import net
import tasks
import server/scenarios { checkpoint, send_sigterm, wait }
import ./clients { hear, join_both, send, write }
import ./relay { warnings, with_live_relay }
import ./voyages { sample, sample_under }

with scenarios

fn texts_heard(sockets: [net.Socket], limit: Duration = 1s) -> List<List<Text>> {
  tasks.map(sockets, socket => hear(socket, limit).map(((text, _)) => text))
}

fn echo(shore: net.Socket, heard: [(Text, net.Peer)]) {
  for (text, sender) in heard { expect Udp.reply(shore, sender, text) is :sent }
}

// Waits for one datagram, and returns it with its sender.
fn next_datagram(socket: net.Socket) -> (Text, net.Peer) {
  var bytes = List<u8>()
  :ok(_, sender) = tasks.limit_waits(5s, () => Udp.receive(socket, edit bytes, 1 << 16))
    else panic("no datagram came")
  (bytes.utf8_lossy(), sender)
}

test "a live datagram crosses in each direction, after the link's delay" {
  with_live_relay(sample_under("far,0,50,80,3000"), from_ms: 0, (ships, shore) => {
    wait(1h)  // The voyage doesn't begin until the ship sends.
    sent_at = checkpoint().at
    write(ships[0], "hi")
    expect hear(ships[0]).is_empty()
    heard = next_datagram(shore)
    expect heard.0 == "hi" and checkpoint().at - sent_at == 3003

    echo(shore, [heard])
    expect hear(shore).is_empty()
    expect next_datagram(ships[0]).0 == "hi" and checkpoint().at - sent_at == 2 * 3003
  })
}

test "live datagrams are lost during an outage, and a call at the same times has the same fates" {
  with_live_relay(sample, from_ms: 17_500, (ships, shore) => {
    since = checkpoint()
    var heard = List<Text>()
    for i in 0..16 {
      write(ships[0], i.zero_pad(2))
      heard.append(hear(shore, 400ms).map(((text, _)) => text))
      _ = tasks.sleep(600ms)
    }

    expect heard == ["00", "01", "02", "13", "14", "15"]

    // Each line of the journal is like "ship at=17500 size=2 SENT arrives=17603".
    journal =
      since.output().lines().map(line => line.replace("ship at=", "").replace(" size=2 ", ","))
    script = journal.map(line => "SEND {line.cut(',').0} xx\n").join("")
    fates = journal.map(line => "{line.cut(',').1 else ""}\n").join("")
    join_both("replay")
    expect journal.size == 16 and send("replay-ship", script) == fates
  })
}

test "the ship's software is a new caller on a new port, and is answered until the voyage is over" {
  with_live_relay(sample, from_ms: 95_000, sockets: 2, (ships, shore) => {
    write(ships[0], "old")
    expect hear(shore, 200ms)[..] is [("old", _)]
    write(ships[1], "new")
    [("new", restarted)] = hear(shore, 200ms)[..] else panic("the shore didn't hear the new port")
    expect Udp.reply(shore, restarted, "welcome") is :sent
    expect texts_heard(ships, 200ms) == [[], ["welcome"]]

    wait(5s)
    since = checkpoint()
    write(ships[1], "late")
    expect hear(shore, 2s).is_empty()
    expect since.output() == "ship at=100000 size=4 LOST voyage_over\n"
    send_sigterm()
    expect since.exit_codes() == [0]
  })
}

test "each ship socket is a sender of its own, and gets its own replies" {
  with_live_relay(sockets: 2, (ships, shore) => {
    for (i, text) in [(0, "a1"), (1, "b1"), (0, "a2")] { write(ships[i], text) }
    heard = hear(shore)
    echo(shore, heard)
    expect texts_heard(ships) == [["a1", "a2"], ["b1"]]
    expect heard[..] is [("a1", a), ("b1", b), ("a2", again)] and a == again and a != b
  })
}

test "a stranger's datagram doesn't draw a reply away" {
  with_live_relay(sockets: 2, (ships, shore) => {
    write(ships[0], "hello")
    [("hello", caller)] = hear(shore)[..] else panic("the shore didn't hear the caller")
    write(ships[1], "x")
    expect hear(shore)[..] is [("x", _)]
    expect Udp.reply(shore, caller, "secret") is :sent
    expect texts_heard(ships) == [["secret"], []]
  })
}

test "a ship address is still remembered after fifty minutes of silence" {
  with_live_relay((ships, shore) => {
    write(ships[0], "hello")
    heard = hear(shore)
    wait(50m)
    echo(shore, heard)
    expect texts_heard(ships) == [["hello"]]
  })
}

test "the ship's sockets share one link" {
  sockets = each(1, 4)
  with_live_relay(sockets: sockets, (ships, _) => {
    since = checkpoint()
    for i in 0..4 {
      write(ships[i % sockets], "x".repeat(60_000))
      _ = tasks.sleep(5ms)
    }

    expect since.output().lines() == [
      "ship at=300000 size=60000 SENT arrives=300723",
      "ship at=300005 size=60000 SENT arrives=301405",
      "ship at=300010 size=60000 SENT arrives=302087",
      "ship at=300015 size=60000 LOST congestion",
    ]
  })
}

// The relay's socket holds 256 datagrams, and would lose the rest of a larger burst.
test "a burst from many sockets reaches the shore in order, and each gets its reply" {
  with_live_relay(sockets: 200, (ships, shore) => {
    for i, socket in ships { write(socket, "{i}") }
    heard = hear(shore)
    expect heard.map(((text, _)) => text) == List.filled_by(ships.size, i => "{i}")
    echo(shore, heard)
    for i, texts in texts_heard(ships) { expect texts == ["{i}"] }
  })
}

// Answers each datagram as it comes, until the time is up.
fn serve_echoes(shore: net.Socket, limit: Duration) {
  var bytes = List<u8>()
  tasks.limit_waits(
    limit,
    () => while Udp.receive(shore, edit bytes, 1 << 16) is :ok(_, sender) {
      expect Udp.reply(shore, sender, replace(edit bytes, [])) is :sent
    },
  )
}

test "up to 500 sockets that send in turn get every reply, with the most jitter" {
  count = each(100, 500)
  flags: [Str] = ["--jitter-ms", "1000"]
  with_live_relay(from_ms: 420_000, sockets: count, flags: flags, (ships, shore) => {
    (_, _, heard) = tasks.all(
      () => serve_echoes(shore, 11s),
      () => for i in 0..8000 {
        write(ships[i % count], i.zero_pad(32))
        _ = tasks.sleep(1ms)
      },
      () => texts_heard(ships, 11s),
    )

    for i, texts in heard {
      expect texts == List.filled_by(8000 / count, turn => (turn * count + i).zero_pad(32))
    }

    expect warnings().is_empty()
  })
}

const crowd_warning = "warning: over 500 ship addresses within a second; replies may be dropped"

// At 2 ms apart, each address is forgotten just a second after its datagram reached the shore.
test "the latest 500 sockets get late replies, and forgetting one within a second warns once" {
  (count, gap, expected_warnings) =
    each((500, 1ms, 0), (501, 1ms, 1), (600, 1ms, 1), (600, 2ms, 0), (600, 5ms, 0))
  with_live_relay(from_ms: 420_000, sockets: count, (ships, shore) => {
    (_, heard) = tasks.all(
      () => for socket in ships {
        write(socket, "x")
        _ = tasks.sleep(gap)
      },
      () => hear(shore, gap * count + 2s),
    )

    expect heard.size == count
    for i in 0..count {
      echo(shore, heard[i..i + 1])
      _ = tasks.sleep(1ms)
    }

    for i, texts in texts_heard(ships) { expect texts.size == Int(i >= count - 500) }
    expect warnings() == List<Text>.filled(expected_warnings, crowd_warning)
  })
}

test "the warning's second counts from an address's latest datagram, and not its first" {
  with_live_relay(sockets: 501, (ships, _) => {
    write(ships[0], "x")
    wait(5s)
    for socket in ships {
      write(socket, "x")
      _ = tasks.sleep(1ms)
    }

    wait(1s)
    expect warnings() == [crowd_warning]
  })
}
