// What a scene does as one of the relay's callers, over TCP, or as live software, over UDP.
import net
import tasks
import server/scenarios { write_bytes }

// Sends text on the named connection, which stays open, and returns what arrives within a second.
pub fn send(connection: Str, text: Str) -> Text {
  write_bytes(connection, text, 1s).bytes().utf8_lossy()
}

pub fn receive(connection: Str) -> Text { send(connection, "") }

// What JOIN is answered with on the sample voyage.
pub const ready = "READY voyage_ms=100000\n"

// Joins a call on the connections "NAME-ship" and "NAME-shore".
pub fn join_both(name: Str) {
  expect send("{name}-ship", "JOIN {name} ship\n") == ""
  expect send("{name}-shore", "JOIN {name} shore\n") == ready
  expect receive("{name}-ship") == ready
}

// Plays a script on a connection of its own. With a `pause`, it reads nothing until that long after
// it has sent the whole script.
pub fn answers_to(script: Str, pause: Duration?) -> Text {
  socket = net.connect("127.0.0.1", 8090)
  if pause is some(time) {
    expect Net.write_counted(socket, script, 1h) == :sent(script.size)
    _ = tasks.sleep(time)
  }

  var answers = List<u8>()
  _ = tasks.all(
    () => while Net.read(socket, edit answers, 1 << 16) is :ok(_) {},
    () => if pause is none {
      expect Net.write_counted(socket, script, 1h) == :sent(script.size)
    },
  )
  answers.utf8_lossy()
}

pub fn write(socket: net.Socket, text: Str) { expect Udp.write(socket, text) is :sent }

// Returns each datagram that arrives within the time limit, with its sender.
pub fn hear(socket: net.Socket, limit: Duration = 1s) -> List<(Text, net.Peer)> {
  var heard = List<(Text, net.Peer)>(), bytes = List<u8>()
  tasks.limit_waits(
    limit,
    () => while Udp.receive(socket, edit bytes, 1 << 16) is :ok(_, sender) {
      heard.push((replace(edit bytes, []).utf8_lossy(), sender))
    },
  )

  heard
}
