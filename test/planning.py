#!/usr/bin/env python3
"""Times WINDOWS and DAILY on the built relay, on voyages of 100 days."""
import contextlib, datetime, os, pathlib, shutil, socket, subprocess, time

PORT = int(os.environ["PORT"])
EXAMPLE = pathlib.Path(__file__).resolve().parent.parent / "example" / "fjord"
SECONDS = 100 * 24 * 3600


def utc(second):
    return f"{datetime.datetime(2027, 1, 1) + datetime.timedelta(seconds=second):%Y-%m-%dT%H:%M:%S}Z"


@contextlib.contextmanager
def relay(rates):
    """One satellite is always up. `rates` has each second at which its rate changes."""
    voyage = pathlib.Path("voyage")
    shutil.copytree(EXAMPLE, voyage, dirs_exist_ok=True)
    (voyage / "route.csv").write_text(
        f"time,latitude,longitude,heading\n{utc(0)},60,0,0\n{utc(SECONDS)},60,0,0\n"
    )
    rows = (f"{utc(second)},a,90,60,{kbps},40\n" for second, kbps in [*rates, (SECONDS, 1)])
    (voyage / "satellites.csv").write_text(
        "time,satellite,azimuth,elevation,kbps,delay_ms\n" + "".join(rows)
    )

    command = [os.environ["PROGRAM"], "--voyage", voyage, "--listen", f"127.0.0.1:{PORT}"]
    process = subprocess.Popen([*command, "--max-gap", "2400h"], stdout=subprocess.PIPE, text=True)
    try:
        assert process.stdout.readline().startswith("listening on")
        yield
    finally:
        process.kill()
        process.wait()


def begin(script):
    connection = socket.create_connection(("127.0.0.1", PORT), timeout=60)
    connection.sendall(f"{script}BYE\n".encode())
    return connection


def ask(command):
    """Returns the lines of the answer, which has to come within two seconds."""
    start = time.monotonic()
    with begin(f"{command}\n") as connection:
        answer = connection.makefile("rb").read()
    took = time.monotonic() - start
    assert took < 2, f"{command} took {took:.1f} s"
    return answer.decode().splitlines()[:-1]


def one_window():
    with relay([(0, 704)]):
        assert ask("WINDOWS 86400000 704 60000") == [
            "WINDOW 1 from=0 until=8640000000 utc=2027-01-01T00:00:00.000Z"
            " kbps=704 delay_ms=40 then=voyage_over",
            "END windows=1",
        ]
        # On the last date, no start has a whole day ahead of it.
        assert ask("DAILY 86400000 704 40 00:00 23:59 +00:00")[-2:] == [
            "DAY 2027-04-10 none longest_ms=86399959",
            "END time=12:00 usual=99 moved=0 none=1",
        ]
        assert ask("DAILY 1 705 40 00:01 00:00 -14:00")[-1] == "END time=none usual=0 moved=0 none=101"


def a_window_each_minute():
    with relay((second, 100 if second % 60 else 704) for second in range(0, SECONDS, 30)):
        lines = ask("WINDOWS 1 704 40")
        assert [line.split()[1:4] for line in lines[:-1]] == [
            [f"{i + 1}", f"from={i * 60_000}", f"until={i * 60_000 + 30_000}"] for i in range(144_000)
        ]
        assert lines[-1] == "END windows=144000"
        assert ask("DAILY 1 704 40 00:00 23:59 +00:00")[-1] == "END time=00:00 usual=100 moved=0 none=0"


def every_connection_at_once():
    """Each searches the whole voyage, and gets what it would get alone."""
    commands = ["DAILY 1 704 40 00:00 23:59 +00:00", "WINDOWS 1 704 40", "WINDOWS 1 705 40"]
    with relay([(0, 704)]), contextlib.ExitStack() as stack:
        alone = [ask(command) for command in commands]
        planners = [stack.enter_context(begin(f"{commands[i % 3]}\n")) for i in range(60)]
        for i, planner in enumerate(planners):
            assert planner.makefile().read().splitlines()[:-1] == alone[i % 3]


one_window()
a_window_each_minute()
every_connection_at_once()
