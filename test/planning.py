#!/usr/bin/env python3
"""Times WINDOWS and DAILY on the built relay, on voyages of 100 days."""
import datetime, time
from harness import ask, play, relay, write_voyage

SECONDS = 100 * 24 * 3600


def utc(second):
    return f"{datetime.datetime(2027, 1, 1) + datetime.timedelta(seconds=second):%Y-%m-%dT%H:%M:%S}Z"


def long_relay(rates):
    """One satellite is always up. `rates` has each second at which its rate changes."""
    voyage = write_voyage(
        route=[f"{utc(0)},60,0,0", f"{utc(SECONDS)},60,0,0"],
        satellites=(f"{utc(second)},a,90,60,{kbps},40" for second, kbps in [*rates, (SECONDS, 1)]),
    )
    return relay(voyage, "--max-gap", "2400h")


def timed(command):
    """Returns the lines of the answer, which has to come within two seconds."""
    start = time.monotonic()
    lines = ask(command)
    took = time.monotonic() - start
    assert took < 2, f"{command} took {took:.1f} s"
    return lines


def one_window():
    with long_relay([(0, 704)]):
        assert timed("WINDOWS 86400000 704 60000") == [
            "WINDOW 1 from=0 until=8640000000 utc=2027-01-01T00:00:00.000Z"
            " kbps=704 delay_ms=40 then=voyage_over",
            "END windows=1",
        ]
        # On the last date, no start has a whole day ahead of it.
        assert timed("DAILY 86400000 704 40 00:00 23:59 +00:00")[-2:] == [
            "DAY 2027-04-10 none longest_ms=86399959",
            "END time=12:00 usual=99 moved=0 none=1",
        ]
        assert timed("DAILY 1 705 40 00:01 00:00 -14:00")[-1] == "END time=none usual=0 moved=0 none=101"


def a_window_each_minute():
    with long_relay((second, 100 if second % 60 else 704) for second in range(0, SECONDS, 30)):
        lines = timed("WINDOWS 1 704 40")
        assert [line.split()[1:4] for line in lines[:-1]] == [
            [f"{i + 1}", f"from={i * 60_000}", f"until={i * 60_000 + 30_000}"] for i in range(144_000)
        ]
        assert lines[-1] == "END windows=144000"
        assert timed("DAILY 1 704 40 00:00 23:59 +00:00")[-1] == "END time=00:00 usual=100 moved=0 none=0"


def every_connection_at_once():
    """Each searches the whole voyage, and gets what it would get alone."""
    commands = ["DAILY 1 704 40 00:00 23:59 +00:00", "WINDOWS 1 704 40", "WINDOWS 1 705 40"]
    with long_relay([(0, 704)]):
        alone = [timed(command) for command in commands]
        together = play(*(f"{command}\nBYE\n" for command in commands * 20))
    assert [answer[:-1] for answer in together] == alone * 20


one_window()
a_window_each_minute()
every_connection_at_once()
