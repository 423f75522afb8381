// Scripted calls between a ship and the shore.
import random
import tasks
import server/scenarios { close, wait, write_bytes }
import ./clients { answers_to, join_both, ready, receive, send }
import ./relay { with_relay }
import ./voyages { sample_under }

with scenarios

test "a caller can answer a packet at the moment that it arrives" {
  with_relay(() => {
    join_both("a")
    expect send("a-shore", "NEXT 9000\n") == ""
    expect send("a-ship", "SEND 1000 hi\nNEXT 9000\n") == "SENT arrives=1103\n"
    expect receive("a-shore") == "PACKET sent=1000 arrives=1103 hi\n"
    expect send("a-shore", "SEND 1103 ho\nNEXT 9000\n") == "SENT arrives=1206\n"
    expect send("a-ship", "NEXT 9000\n") == "PACKET sent=1103 arrives=1206 ho\nTIME 9000\n"
    expect receive("a-shore") == "TIME 9000\n"
    expect send("a-shore", "SEND 8999 late\n").starts_with("ERROR time_has_passed: ")
  })
}

test "calls that run at once each get exactly their own deliveries, in any order of events" {
  with_relay(() => {
    replies = simulate(only: [], () => tasks.map_index(4, i => {
      (name, side) = (i / 2, ["ship", "shore"][i % 2])
      sends = [0, 25_000, 35_000, 65_000].map(at => "SEND {at} {i}!\n").join("")
      script = "JOIN {name} {side}\n{sends}WAIT 100000\nBYE\n"
      scenarios
        .write_bytes_until("{i}", script, 1m, reply => reply.is_closed())
        .bytes()
        .utf8_lossy()
    }))

    for i, reply in replies {
      expect reply == """
        {ready}SENT arrives=103
        LOST outage
        SENT arrives=35112
        LOST outage
        PACKET sent=0 arrives=103 {i ^ 1}!
        PACKET sent=35000 arrives=35112 {i ^ 1}!
        TIME 100000
        BYE

        """
    }
  })
}

test "any bytes cross unchanged" (payload: List<u8>) {
  with_relay(() => {
    join_both("a")
    _ = send("a-ship", "SEND 0 {payload.percent_encode()}\nBYE\n")
    line = send("a-shore", "NEXT 19000\n").trim_suffix("\n").split(' ').list()[3..].join(" ")
    expect line.bytes.percent_decode() == payload and not line.contains("\n")
  })
}

test "of callers that want the same seat at once, one gets it" {
  with_relay(() => {
    replies = simulate(only: [], () => tasks.map_index(3, i => send("{i}", "JOIN a ship\n")))
    expect replies.count(reply => reply.starts_with("ERROR seat_taken: ")) == 2
    expect send("shore", "JOIN a shore\nJOIN b shore\n")
      .starts_with("{ready}ERROR already_joined: ")
  })
}

test "a caller is told if its partner hangs up or falls silent, and the name can be used again" {
  hangs_up = each(true, false)
  with_relay(() => {
    join_both("a")
    expect send("a-shore", "WAIT 5000\n") == ""
    if hangs_up { close("a-ship") } else { wait(10m) }
    expect receive("a-shore").starts_with("ERROR partner_lost: ")

    expect send("new-ship", "JOIN a ship\n") == ""
    expect send("new-shore", "JOIN a shore\nSEND 0 hi\n") == "{ready}SENT arrives=103\n"
  })
}

test "after its partner's BYE, a caller gets what was sent, and can wait out the voyage" {
  with_relay(() => {
    join_both("a")
    expect send("a-ship", "SEND 0 hi\nBYE\n") == "SENT arrives=103\nBYE\n"
    expect send("a-shore", "SEND 0 ho\nWAIT 100000\n")
      == "SENT arrives=103\nPACKET sent=0 arrives=103 hi\nTIME 100000\n"
  })
}

test "a new call gets nothing from an earlier one of the same name" {
  with_relay(() => {
    join_both("a")
    expect send("a-ship", "SEND 0 hi\nBYE\n") == "SENT arrives=103\nBYE\n"
    expect send("too-soon", "JOIN a ship\n").starts_with("ERROR seat_taken: ")
    expect send("a-shore", "BYE\n") == "BYE\n"

    expect send("new-shore", "JOIN a shore\nWAIT 5000\n") == ""
    expect send("new-ship", "JOIN a ship\nSEND 0 ho\nBYE\n") == "{ready}SENT arrives=103\nBYE\n"
    expect receive("new-shore") == "{ready}PACKET sent=0 arrives=103 ho\nTIME 5000\n"
  })
}

// A wait also looks again each second, which would hide a missed wake from a more patient test.
test "a waiting caller is answered as soon as its partner joins, sends or leaves" {
  with_relay(() => {
    expect write_bytes("shore", "JOIN a shore\nWAIT 5000\n", 50ms).bytes().is_empty()
    for (command, answer) in [
      ("JOIN a ship", ready),
      ("SEND 0 hi", "PACKET sent=0 arrives=103 hi\n"),
      ("BYE", "TIME 5000\n"),
    ] {
      _ = write_bytes("ship", "{command}\n", 50ms)
      expect write_bytes("shore", "", 50ms).bytes() == answer.bytes
    }
  })
}

test "SEND waits while the partner has 16 MB unread, until it's read or both are jammed" {
  is_read = each(true, false)
  with_relay(sample_under("fast,0,50,1000000,20"), () => {
    join_both("a")
    flood = "SEND 0 {"x".repeat(65_507)}\n".repeat(257)
    expect send("a-ship", flood).count("SENT") == 256
    if is_read {
      expect send("a-shore", "NEXT 5000\n").starts_with("PACKET sent=0 arrives=21 xxx")
      expect receive("a-ship") == "SENT arrives=155\n"
    } else {
      expect send("a-shore", flood).contains("ERROR jammed: ")
      expect receive("a-ship").starts_with("ERROR jammed: ")
    }
  })
}

test "a caller that stops reading for nine minutes still gets all its packets" {
  with_relay(sample_under("fast,0,50,1000000,20"), () => {
    join_both("a")
    expect send("a-shore", "WAIT 5000\n") == ""
    _ = send("a-ship", "SEND 0 {"x".repeat(65_507)}\n".repeat(4) + "BYE\n")
    wait(9m)
    heard = receive("a-shore")
    expect heard.count("PACKET") == 4 and heard.ends_with("TIME 5000\n")
  })
}

// Both the script and its answers are far more than the network holds.
fn long_script(edit rng: random.Rng, side: Str) -> Text {
  var script = "JOIN a {side}\n"
  for at in 0..100_000 by 500 {
    script.add(match rng.below(6) {
      0 => "LOOK {at}\nOUTAGES\n"
      1 => "NEXT {at}\n"
      2 => "WAIT {at}\n"
      else => "SEND {at} {"x".repeat(rng.below(8000))}\n"
    })
  }

  script + "BYE\n"
}

test "callers get the same answers however late they read them, within ten minutes" {
  var rng = random.new(each(0..6))
  scripts = ["ship", "shore"].map(side => long_script(edit rng, side))
  pauses: List<Duration?> = [0s, rng.below(590) * 1s, none]
  late = [pauses[rng.below(2)], pauses[rng.below(3)]]
  with_relay(sample_under("fast,90,20,1000000,20"), () => {
    promptly = tasks.map(scripts, script => answers_to(script, none))
    expect promptly.all(answers => answers.size > 200_000 and answers.ends_with("\nBYE\n"))
    expect tasks.map_index(2, i => answers_to(scripts[i], late[i])) == promptly
  })
}

test "a caller may wait for an hour for a partner that's slow but not silent" {
  with_relay(() => {
    join_both("a")
    expect send("a-shore", "NEXT 9000\n") == ""
    for at in 0..7 {
      wait(9m)
      expect send("a-ship", "WAIT {at}\n") == "TIME {at}\n"
    }

    _ = send("a-ship", "BYE\n")
    expect receive("a-shore") == "TIME 9000\n" and send("a-shore", "BYE\n") == "BYE\n"
  })
}

test "a caller that nobody joins gives up its seat, when it hangs up or after ten minutes" {
  hangs_up = each(true, false)
  with_relay(() => {
    expect send("early", "JOIN a ship\n") == ""
    if hangs_up {
      close("early")
      wait(1s)
    } else {
      wait(10m)
      expect receive("early").starts_with("ERROR no_partner: ")
    }

    join_both("a")
  })
}
