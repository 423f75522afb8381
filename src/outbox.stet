// The answers that a connection has yet to write. A caller may send its whole script before it
// reads any of them, so the relay has to go on reading while it writes, or each would wait for the
// other. `Connection.send` doesn't do that.
import server/listener { Connection }

// How much of such a script is taken in. A caller with more has to read as it goes.
pub const max_read_ahead = 64 << 20

// Answers are gathered up to this size, since a write for each would be slow.
const max_batch_size = 64 << 10

pub type Outbox { batch: List<u8> = [] }

pub fn Outbox.new() -> Outbox { Outbox {} }

pub fn Outbox.send(edit self, edit connection: Connection, answer: [u8]) {
  if @batch.size + answer.size <= max_batch_size { return @batch.extend(answer) }

  @flush(edit connection)
  connection.send_while_reading(answer, max_read_ahead)
}

// This has to come before any wait, and before the connection ends.
pub fn Outbox.flush(edit self, edit connection: Connection) {
  if @batch.is_empty() { return }
  connection.send_while_reading(replace(edit @batch, []), max_read_ahead)
}
