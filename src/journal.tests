import system { FakeStdout }

// Standard output, with a reader that only begins at `from`.
type LateReader { from: MonotonicTime }

LateReader is Stdout {
  forward write, flush

  fn write_unbuffered(self, bytes: [u8], more_ms: Int) -> Stdout.write_unbuffered {
    wait = @from - Clock.monotonic()
    if wait > 0s and tasks.sleep(wait) is not :woke { return :canceled }
    Stdout.write_unbuffered(bytes, more_ms)
  }
}

// Unless the reader keeps up, the first line is being written when the others are added.
test "the lines that are waiting at a shutdown are printed, once each and in order"
    with Stdout = FakeStdout.new() {
  lines = List.filled_by(each(0, 1, 2, 5), i => "line {i}")
  with Stdout = LateReader { from: Clock.monotonic() + each(0ms, 25ms, 300ms, 900ms) } {
    tasks.cancel_when(
      () => for line in lines {
        _ = tasks.sleep(10ms)
        add(line)
      },
      print_lines,
    )
  }

  expect Stdout.out.utf8_lossy() == lines.map(line => "{line}\n").join("")
}
