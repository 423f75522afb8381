#!/usr/bin/env python3
"""Plays scripted calls on the built relay, with the most callers and the largest inputs."""
import pathlib, socket, threading
from harness import EXAMPLE, HOST, LARGEST, PORT, fields, play, relay, write_voyage


def full_relay_on_the_example():
    with relay(EXAMPLE):
        sends = "".join(f"SEND {at} ping {at}\n" for at in range(0, 3_600_000, 997))
        scripts = [
            f"JOIN {name} {side}\n{sends}WAIT 3600000\nOUTAGES\nBYE\n"
            for name in range(32)
            for side in ("ship", "shore")
        ]
        answers = play(*scripts)

    assert all(answer == answers[0] for answer in answers)
    outages = [fields(line) for line in answers[0] if line.startswith("OUTAGE")]
    packets = [fields(line) for line in answers[0] if line.startswith("PACKET")]
    assert {o["cause"] for o in outages} == {"ship:funnel", "ship:mast", "terrain", "no_satellite"}
    assert len(packets) == sum(line.startswith("SENT") for line in answers[0]) > 2000
    for outage in outages:
        start, end = int(outage["from"]), int(outage["until"])
        assert all(int(p["arrives"]) < start or int(p["sent"]) >= end for p in packets)


def longest_voyage_and_largest_packets():
    first, last = "2027-01-01T00:00:00Z", "2027-04-11T00:00:00Z"
    voyage = write_voyage(
        route=[f"{first},60,0,", f"{last},70,0,"],
        satellites=[f"{at},a,90,60,1000000,1" for at in (first, last)],
    )

    # That's 26 MB, which is more than an inbox holds.
    payload = "x" * LARGEST
    flood = "".join(f"SEND {at} {payload}\n" for at in range(400))
    escaped = "%00" * LARGEST
    log = pathlib.Path("log")
    with log.open("w") as stderr, relay(voyage, "--max-gap", "2400h", stderr=stderr):
        assert log.read_text().splitlines()[0] == (
            "warning: off the terrain grid for 8640000 of 8640000 seconds, first at 0;"
            " that is taken as open sea"
        )

        _, shore = play(
            f"JOIN a ship\n{flood}SEND 8639999990 {escaped}\nBYE\n",
            "JOIN a shore\nWAIT 8640000000\nBYE\n",
        )
        assert shore[1:-3] == [f"PACKET sent={at} arrives={at + 2} {payload}" for at in range(400)]
        assert shore[-3] == f"PACKET sent=8639999990 arrives=8639999992 {escaped}"

        ship, shore = play(f"JOIN b ship\n{flood}", f"JOIN b shore\n{flood}")
        assert ship == shore and ship[-1].startswith("ERROR jammed")

        too_large, too_long = play(f"SEND 0 x{payload}\n", f"SEND 0 {payload * 4}\n")
        assert too_large[0].startswith("ERROR bad_payload")
        assert too_long[0].startswith("ERROR line_too_long")


def promised_call(*flags):
    """It takes just 256 kbps, from the last start that fits in the example's second window.

    Returns the arrival times of the ship's packets, and then of the shore's.
    """
    sends = "".join(f"SEND {1_799_849 + 20 * i} {'x' * 612}\n" for i in range(15_000))
    with relay(EXAMPLE, *flags):
        answers = play(*(f"JOIN a {side}\n{sends}WAIT 2099999\nBYE\n" for side in ("ship", "shore")))

    for answer in answers:
        assert [line.split()[0] for line in answer[1:-2]] == ["SENT"] * 15_000 + ["PACKET"] * 15_000
    return [[int(fields(line)["arrives"]) for line in answer[1:15_001]] for answer in answers]


def promised_call_with_and_without_jitter():
    """With the most jitter, its last packets would land in the outage that begins at 2100000."""
    steady, jittered = promised_call(), promised_call("--jitter-ms", "1000")
    for without, arrivals in zip(steady, jittered):
        assert without[-1] == 2_099_877 and arrivals[-1] == 2_099_999
        assert arrivals == sorted(arrivals)
        assert all(0 <= late - early <= 1000 for early, late in zip(without, arrivals))

    assert promised_call("--jitter-ms", "1000") == jittered


def script_sent_before_any_reading():
    """README.md's `talk` does this. The script is the longest that a caller may send that way."""
    lines = [f"SEND {at} {'x' * 240}\n" for at in range(0, 3_600_000, 14)]
    script = f"JOIN a ship\n{''.join(lines)}BYE\n"
    assert 62 << 20 < len(script) <= 64 << 20
    with relay(EXAMPLE), socket.create_connection((HOST, PORT), timeout=30) as ship:
        heard = []
        listen = "JOIN a shore\nWAIT 3600000\nBYE\n"
        shore = threading.Thread(target=lambda: heard.extend(play(listen)[0]))
        shore.start()
        ship.sendall(script.encode())
        answers = ship.makefile().read().splitlines()
        shore.join()

    assert len(answers) == len(lines) + 2 and answers[-1] == heard[-1] == "BYE"
    assert len(heard) - 3 == sum(line.startswith("SENT") for line in answers) > 100_000


full_relay_on_the_example()
longest_voyage_and_largest_packets()
promised_call_with_and_without_jitter()
script_sent_before_any_reading()
