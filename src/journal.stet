// The lines that the live relay prints. A task of their own writes them, so that datagrams keep to
// their times however slowly the output is read.
import io
import tasks

const max_backlog_size = 16 << 20
const last_chance = 1s  // how long a shutdown waits for the reader
const line_added = tasks.Notify.new()

shared port Journal = Backlog { add, take_text, is_empty }
default Journal = Backlog { max_size: max_backlog_size }

// `skipped` counts the lines that came after `text` was full.
type Backlog { max_size: Size, text: Text = "", skipped: Size = 0 }

fn Backlog.is_empty(self) -> Bool { @text.is_empty() }

fn Backlog.add(edit self, line: Str) {
  if @text.size < @max_size { @text.add("{line}\n") } else { @skipped += 1 }
}

fn Backlog.take_text(edit self) -> Text {
  if @skipped > 0 { @text.add("skipped lines={replace(edit @skipped, 0)}\n") }
  replace(edit @text, "")
}

pub fn add(line: Str) {
  Journal.add(line)
  line_added.wake_all()
}

// Returns when it's canceled, or when the output can't be written.
pub fn print_lines() {
  var unwritten = ""
  while line_added.wait_until(test: () => not Journal.is_empty()) {
    unwritten = Journal.take_text()
    match Stdout.write_unbuffered(unwritten, last_chance.ms()) {
      :done => unwritten.clear()
      :canceled | :timed_out => break
      else => return Log.line("the datagrams' fates can't all be printed")
    }
  }

  // A harness may only begin to read once it has stopped the relay.
  unwritten.add(Journal.take_text())
  tasks.uncanceled(last_chance, () => io.write_stdout(unwritten)) catch e {
    Log.line("the datagrams' fates can't all be printed: {e}")
  }
}

test "a full backlog says how many lines it skipped, in their place" {
  var backlog = Backlog { max_size: 4 }
  for line in ["a", "b", "c", "d", "e"] { backlog.add(line) }
  expect backlog.take_text() == "a\nb\nskipped lines=3\n" and backlog.is_empty()
  backlog.add("f")
  expect backlog.take_text() == "f\n"
}
