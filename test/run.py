#!/usr/bin/env python3
"""Tries the built relay on real sockets, with the example voyage and the largest inputs."""
import contextlib, os, pathlib, random, socket, subprocess, threading, time
from harness import EXAMPLE, HOST, PORT, fields, play, relay, write_voyage

LARGEST = 65507
LIVE = ["--live-listen", f"127.0.0.1:{PORT + 1}", "--live-shore", f"127.0.0.1:{PORT + 2}"]


def full_relay_on_the_example():
    with relay(EXAMPLE):
        sends = "".join(f"SEND {at} ping {at}\n" for at in range(0, 3_600_000, 997))
        scripts = [
            f"JOIN {name} {side}\n{sends}WAIT 3600000\nOUTAGES\nBYE\n"
            for name in range(32)
            for side in ("ship", "shore")
        ]
        answers = play(*scripts)

    assert all(answer == answers[0] for answer in answers)
    outages = [fields(line) for line in answers[0] if line.startswith("OUTAGE")]
    packets = [fields(line) for line in answers[0] if line.startswith("PACKET")]
    assert {o["cause"] for o in outages} == {"ship:funnel", "ship:mast", "terrain", "no_satellite"}
    assert len(packets) == sum(line.startswith("SENT") for line in answers[0]) > 2000
    for outage in outages:
        start, end = int(outage["from"]), int(outage["until"])
        assert all(int(p["arrives"]) < start or int(p["sent"]) >= end for p in packets)


def longest_voyage_and_largest_packets():
    first, last = "2027-01-01T00:00:00Z", "2027-04-11T00:00:00Z"
    voyage = write_voyage(
        route=[f"{first},60,0,", f"{last},70,0,"],
        satellites=[f"{at},a,90,60,1000000,1" for at in (first, last)],
    )

    # That's 26 MB, which is more than an inbox holds.
    payload = "x" * LARGEST
    flood = "".join(f"SEND {at} {payload}\n" for at in range(400))
    escaped = "%00" * LARGEST
    log = pathlib.Path("log")
    with log.open("w") as stderr, relay(voyage, "--max-gap", "2400h", stderr=stderr):
        assert log.read_text().splitlines()[0] == (
            "warning: off the terrain grid for 8640000 of 8640000 seconds, first at 0;"
            " that is taken as open sea"
        )

        _, shore = play(
            f"JOIN a ship\n{flood}SEND 8639999990 {escaped}\nBYE\n",
            "JOIN a shore\nWAIT 8640000000\nBYE\n",
        )
        assert shore[1:-3] == [f"PACKET sent={at} arrives={at + 2} {payload}" for at in range(400)]
        assert shore[-3] == f"PACKET sent=8639999990 arrives=8639999992 {escaped}"

        ship, shore = play(f"JOIN b ship\n{flood}", f"JOIN b shore\n{flood}")
        assert ship == shore and ship[-1].startswith("ERROR jammed")

        too_large, too_long = play(f"SEND 0 x{payload}\n", f"SEND 0 {payload * 4}\n")
        assert too_large[0].startswith("ERROR bad_payload")
        assert too_long[0].startswith("ERROR line_too_long")


def promised_call(*flags):
    """It takes just 256 kbps, from the last start that fits in the example's second window.

    Returns the arrival times of the ship's packets, and then of the shore's.
    """
    sends = "".join(f"SEND {1_799_849 + 20 * i} {'x' * 612}\n" for i in range(15_000))
    with relay(EXAMPLE, *flags):
        answers = play(*(f"JOIN a {side}\n{sends}WAIT 2099999\nBYE\n" for side in ("ship", "shore")))

    for answer in answers:
        assert [line.split()[0] for line in answer[1:-2]] == ["SENT"] * 15_000 + ["PACKET"] * 15_000
    return [[int(fields(line)["arrives"]) for line in answer[1:15_001]] for answer in answers]


def promised_call_with_and_without_jitter():
    """With the most jitter, its last packets would land in the outage that begins at 2100000."""
    steady, jittered = promised_call(), promised_call("--jitter-ms", "1000")
    for without, arrivals in zip(steady, jittered):
        assert without[-1] == 2_099_877 and arrivals[-1] == 2_099_999
        assert arrivals == sorted(arrivals)
        assert all(0 <= late - early <= 1000 for early, late in zip(without, arrivals))

    assert promised_call("--jitter-ms", "1000") == jittered


def script_sent_before_any_reading():
    """README.md's `talk` does this. The script is the longest that a caller may send that way."""
    lines = [f"SEND {at} {'x' * 240}\n" for at in range(0, 3_600_000, 14)]
    script = f"JOIN a ship\n{''.join(lines)}BYE\n"
    assert 62 << 20 < len(script) <= 64 << 20
    with relay(EXAMPLE), socket.create_connection((HOST, PORT), timeout=30) as ship:
        heard = []
        listen = "JOIN a shore\nWAIT 3600000\nBYE\n"
        shore = threading.Thread(target=lambda: heard.extend(play(listen)[0]))
        shore.start()
        ship.sendall(script.encode())
        answers = ship.makefile().read().splitlines()
        shore.join()

    assert len(answers) == len(lines) + 2 and answers[-1] == heard[-1] == "BYE"
    assert len(heard) - 3 == sum(line.startswith("SENT") for line in answers) > 100_000


def live_datagrams():
    ship, shore = (socket.socket(type=socket.SOCK_DGRAM) for _ in range(2))
    with ship, shore, relay(EXAMPLE, *LIVE, "--live-from", "300000") as process:
        ship.connect(("127.0.0.1", PORT + 1))
        ship.send(b"The shore isn't listening yet, and the relay has to outlast that.")
        assert process.stdout.readline().startswith("ship at=3000")
        time.sleep(2)

        shore.bind(("127.0.0.1", PORT + 2))
        ship.settimeout(20)
        shore.settimeout(20)
        for payload, least_seconds in ((b"", 0.08), (os.urandom(LARGEST), 1.56)):
            start = time.monotonic()
            ship.send(payload)
            received, sender = shore.recvfrom(1 << 16)
            shore.sendto(received, sender)
            assert ship.recv(1 << 16) == payload
            assert time.monotonic() - start >= least_seconds


def live_datagrams_with_jitter():
    ship, shore = (socket.socket(type=socket.SOCK_DGRAM) for _ in range(2))
    flags = [*LIVE, "--live-from", "300000", "--jitter-ms", "30"]
    with ship, shore, relay(EXAMPLE, *flags) as process:
        ship.connect(("127.0.0.1", PORT + 1))
        shore.bind(("127.0.0.1", PORT + 2))
        shore.settimeout(20)
        delays = set()
        for _ in range(50):
            ship.send(b"hello")
            assert shore.recv(9) == b"hello"
            printed = fields(process.stdout.readline())
            delays.add(int(printed["arrives"]) - int(printed["at"]))
            time.sleep(0.1)

    assert len(delays) >= 10 and delays <= set(range(41, 72))


def live_datagrams_while_nobody_reads_the_journal():
    ship, shore = (socket.socket(type=socket.SOCK_DGRAM) for _ in range(2))
    with ship, shore, relay(EXAMPLE, *LIVE, "--live-from", "300000") as process:
        ship.connect(("127.0.0.1", PORT + 1))
        shore.bind(("127.0.0.1", PORT + 2))
        shore.settimeout(3)  # Each round crosses in 0.1 s.

        # Their lines are more than a pipe holds.
        for _ in range(40):
            for _ in range(100):
                ship.send(b"x")
            assert all(shore.recv(9) == b"x" for _ in range(100))

        process.terminate()
        assert process.stdout.read().count(" size=1 SENT ") == 4000
        process.wait(20)


def late_replies_to_forgotten_addresses():
    """The real system hands a closed socket's port out again, which the simulated one doesn't."""
    with contextlib.ExitStack() as stack:
        shore, *ships = (
            stack.enter_context(socket.socket(type=socket.SOCK_DGRAM)) for _ in range(901)
        )
        shore.bind(("127.0.0.1", PORT + 2))
        shore.settimeout(20)
        stack.enter_context(relay(EXAMPLE, *LIVE, "--live-from", "300000"))
        for ship in ships:
            ship.connect(("127.0.0.1", PORT + 1))
            ship.settimeout(20)

        heard = []
        for first in range(0, 900, 100):
            for number in range(first, first + 100):
                ships[number].send(b"%d" % number)
            heard += [shore.recvfrom(9) for _ in range(100)]

        for payload, sender in heard:
            shore.sendto(payload, sender)
        assert [ship.recv(9) for ship in ships[-500:]] == [payload for payload, _ in heard[-500:]]
        assert [int(payload) for payload, _ in heard] == list(range(900))
        assert len({sender for _, sender in heard}) == 900


def crowd(sockets, gap_seconds):
    """Each sends a byte, and the shore answers later. Returns who hears that, and the warnings."""
    with contextlib.ExitStack() as stack:
        shore, *ships = (
            stack.enter_context(socket.socket(type=socket.SOCK_DGRAM)) for _ in range(1 + sockets)
        )
        shore.bind(("127.0.0.1", PORT + 2))
        shore.settimeout(20)
        process = stack.enter_context(
            relay(EXAMPLE, *LIVE, "--live-from", "420000", stderr=subprocess.PIPE)
        )
        senders = []
        for first in range(0, sockets, 100):
            for ship in ships[first : first + 100]:
                ship.sendto(b"x", ("127.0.0.1", PORT + 1))
                time.sleep(gap_seconds)
            senders += [shore.recvfrom(9)[1] for _ in ships[first : first + 100]]

        for sender in senders:
            shore.sendto(b"y", sender)
        time.sleep(2)
        answered = [number for number, ship in enumerate(ships) if list(waiting_at(ship))]
        process.terminate()
        return answered, [line for line in process.stderr if "warning" in line]


def crowds_of_ship_sockets():
    warning = "warning: over 500 ship addresses within a second; replies may be dropped\n"
    assert crowd(500, 0) == (list(range(500)), [])
    assert crowd(600, 0) == (list(range(100, 600)), [warning])
    assert crowd(600, 0.005) == (list(range(100, 600)), [])


def fast_voyage():
    times = "2027-06-14T08:00:00Z", "2027-06-14T08:10:00Z"
    return write_voyage(satellites=[f"{at},a,90,80,1000000,1" for at in times])


def more_ship_addresses_than_ports():
    """None is turned away, and the shore doesn't soon see one under another's old port."""
    low, high = map(int, pathlib.Path("/proc/sys/net/ipv4/ip_local_port_range").read_text().split())
    least_gap = 20_000 if high - low >= 28_000 else (high - low) // 2

    last_seen = {}
    with socket.socket(type=socket.SOCK_DGRAM) as shore, relay(fast_voyage(), *LIVE) as process:
        shore.bind(("127.0.0.1", PORT + 2))
        shore.settimeout(20)
        for first in range(0, 60_000, 100):
            for number in range(first, first + 100):
                with socket.socket(type=socket.SOCK_DGRAM) as ship:
                    ship.bind((f"127.1.{number >> 8}.{number & 255}", 0))
                    ship.sendto(b"%d" % number, ("127.0.0.1", PORT + 1))

            for number in range(first, first + 100):
                payload, sender = shore.recvfrom(9)
                assert int(payload) == number and " SENT " in process.stdout.readline()
                assert sender not in last_seen or number - last_seen[sender] > least_gap
                last_seen[sender] = number


def waiting_at(receiver):
    with contextlib.suppress(BlockingIOError):
        while True:
            yield receiver.recvfrom(99, socket.MSG_DONTWAIT)


def replies_while_overloaded():
    """Addresses are forgotten and come back, while both sides send more than the relay can read."""
    rng = random.Random(1)
    with contextlib.ExitStack() as stack:
        shore, *ships = (
            stack.enter_context(socket.socket(type=socket.SOCK_DGRAM)) for _ in range(781)
        )
        shore.bind(("127.0.0.1", PORT + 2))
        process = stack.enter_context(relay(fast_voyage(), *LIVE))
        threading.Thread(target=process.stdout.read, daemon=True).start()
        for ship in ships:
            ship.connect(("127.0.0.1", PORT + 1))

        heard, replies = [], [[] for _ in ships]
        for first in range(0, 300_000, 100):
            for number in rng.choices(range(len(ships)), k=100):
                ships[number].send(b"%d" % number)
            heard = (heard + list(waiting_at(shore)))[-1500:]
            for serial, (payload, sender) in enumerate(rng.choices(heard, k=100) if heard else []):
                shore.sendto(b"%s %d" % (payload, first + serial), sender)
            for ship, got in zip(ships, replies):
                got += [tuple(map(int, payload.split())) for payload, _ in waiting_at(ship)]

    for number, got in enumerate(replies):
        assert {owner for owner, _ in got} == {number} and got == sorted(set(got))


def last_lines_at_shutdown():
    ship = socket.socket(type=socket.SOCK_DGRAM)
    with ship, relay(EXAMPLE, *LIVE, "--live-from", "1300000") as process:
        ship.connect(("127.0.0.1", PORT + 1))
        for _ in range(5000):
            ship.send(b"x")
            time.sleep(0.0005)

        time.sleep(0.5)
        process.terminate()
        time.sleep(0.2)  # By now the relay has stopped, with most of its lines still to print.
        lines = process.stdout.read().splitlines()
        process.wait(20)

    assert len(lines) == 5000 and all(line.endswith(" LOST outage") for line in lines)


full_relay_on_the_example()
longest_voyage_and_largest_packets()
promised_call_with_and_without_jitter()
script_sent_before_any_reading()
live_datagrams()
live_datagrams_with_jitter()
live_datagrams_while_nobody_reads_the_journal()
late_replies_to_forgotten_addresses()
crowds_of_ship_sockets()
more_ship_addresses_than_ports()
replies_while_overloaded()
last_lines_at_shutdown()
