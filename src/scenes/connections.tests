// How a connection's lines are read, and when it's refused.
import server/scenarios { write_bytes }
import ./clients { send }
import ./relay { with_relay }

with scenarios

test "a line that can't be obeyed is refused, and ends the connection" {
  (line, refusal) = each(
    ("HELLO", "bad_command"),
    ("", "bad_command"),
    ("LOOK -1", "bad_time"),
    ("LOOK 100000", "bad_time"),
    ("LOOK 99999999999999999999", "bad_time"),
    ("NEXT 100001", "bad_time"),
    ("WINDOWS 300000 256", "bad_command"),
    ("WINDOWS 300000 256 150 1", "bad_command"),
    ("WINDOWS 0 256 150", "bad_plan"),
    ("DAILY 300000 256 150 10:00 11:00", "bad_command"),
    ("DAILY 0 256 150 10:00 11:00 +02:00", "bad_plan"),
    ("DAILY 300000 256 150 10:00 24:00 +02:00", "bad_plan"),
    ("DAILY 300000 256 150 9:00 11:00 +02:00", "bad_plan"),
    ("DAILY 300000 256 150 10:00 11:00 02:00", "bad_plan"),
    ("DAILY 300000 256 150 10:00 11:00 +14:01", "bad_plan"),
    ("JOIN a/b ship", "bad_name"),
    ("JOIN a boat", "bad_command"),
    ("SEND 0 100%", "bad_payload"),
    ("SEND 0 hello", "not_joined"),
    ("WAIT 0", "not_joined"),
  )
  with_relay(() => {
    reply = write_bytes("planner", "{line}\nLOOK 0\n", 1s)
    expect reply.bytes().starts_with("ERROR {refusal}: ")
    expect reply.bytes().utf8_lossy().lines().size == 1 and reply.is_closed()
  })
}

test "what came before a refused line is still answered" {
  (line, refusal) = each(("HELLO", "bad_command"), ("x".repeat(200_000), "line_too_long"))
  with_relay(() => {
    expect send("planner", "LOOK 20000\n{line}\n").contains("LINK down\nERROR {refusal}: ")
  })
}
