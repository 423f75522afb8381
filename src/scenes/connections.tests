// How a connection's lines are read, and when it's refused.
import server/scenarios { close, wait, write_bytes }
import ./clients { send }
import ./relay { with_relay }
import ./voyages { example }

with scenarios

test "a line that can't be obeyed is refused, and ends the connection" {
  (line, refusal) = each(
    ("HELLO", "bad_command"),
    ("", "bad_command"),
    ("LOOK -1", "bad_time"),
    ("LOOK 100000", "bad_time"),
    ("LOOK 99999999999999999999", "bad_time"),
    ("NEXT 100001", "bad_time"),
    ("WINDOWS 300000 256", "bad_command"),
    ("WINDOWS 300000 256 150 1", "bad_command"),
    ("WINDOWS 0 256 150", "bad_plan"),
    ("DAILY 300000 256 150 10:00 11:00", "bad_command"),
    ("DAILY 0 256 150 10:00 11:00 +02:00", "bad_plan"),
    ("DAILY 300000 256 150 10:00 24:00 +02:00", "bad_plan"),
    ("DAILY 300000 256 150 9:00 11:00 +02:00", "bad_plan"),
    ("DAILY 300000 256 150 10:00 11:00 02:00", "bad_plan"),
    ("DAILY 300000 256 150 10:00 11:00 +14:01", "bad_plan"),
    ("JOIN a/b ship", "bad_name"),
    ("JOIN a boat", "bad_command"),
    ("SEND 0 100%", "bad_payload"),
    ("SEND 0 hello", "not_joined"),
    ("WAIT 0", "not_joined"),
  )
  with_relay(() => {
    reply = write_bytes("planner", "{line}\nLOOK 0\n", 1s)
    expect reply.bytes().starts_with("ERROR {refusal}: ")
    expect reply.bytes().utf8_lossy().lines().size == 1 and reply.is_closed()
  })
}

test "what came before a refused line is still answered" {
  (line, refusal) = each(("HELLO", "bad_command"), ("x".repeat(200_000), "line_too_long"))
  with_relay(() => {
    expect send("planner", "LOOK 20000\n{line}\n").contains("LINK down\nERROR {refusal}: ")
  })
}

test "a command may end in a carriage return, which isn't part of its payload" {
  with_relay(example, () => {
    _ = send("ship", "JOIN a ship\r\nSEND 300000 hello\r\nSEND 301000 hello%0D\r\nBYE\r\n")
    expect send("shore", "JOIN a shore\r\nWAIT 302000\r\n") == """
      READY voyage_ms=3600000
      PACKET sent=300000 arrives=300041 hello
      PACKET sent=301000 arrives=301041 hello%0D
      TIME 302000

      """
  })
}

test "a 65th connection is refused, until one of the others closes" {
  with_relay(example, () => {
    for i in 0..64 { expect send("{i}", "LOOK 0\n").starts_with("POSITION ") }
    refusal = write_bytes("65th", "LOOK 0\n", 1s)
    expect refusal.bytes().utf8_lossy() == "ERROR server_full: the relay is full\n"
    expect refusal.is_closed()

    close("0")
    wait(1s)
    expect send("next", "LOOK 300000\n").ends_with("\nLINK up kbps=704 delay_ms=40\n")
  })
}
