#!/usr/bin/env python3
"""Sends live datagrams through the built relay, on real UDP sockets."""
import contextlib, os, pathlib, random, socket, subprocess, threading, time
from harness import EXAMPLE, LARGEST, LIVE_LISTEN, LIVE_SHORE
from harness import fields, live_relay, udp_socket, write_voyage


def fast_voyage():
    times = "2027-06-14T08:00:00Z", "2027-06-14T08:10:00Z"
    return write_voyage(satellites=[f"{at},a,90,80,1000000,1" for at in times])


def waiting_at(receiver):
    with contextlib.suppress(BlockingIOError):
        while True:
            yield receiver.recvfrom(99, socket.MSG_DONTWAIT)


def live_datagrams():
    with live_relay(EXAMPLE, 300_000) as (process, [ship], shore):
        shore.close()
        ship.send(b"The shore isn't listening yet, and the relay has to outlast that.")
        assert process.stdout.readline().startswith("ship at=3000")
        time.sleep(2)

        with udp_socket() as shore:
            shore.bind(LIVE_SHORE)
            for payload, least_seconds in ((b"", 0.08), (os.urandom(LARGEST), 1.56)):
                start = time.monotonic()
                ship.send(payload)
                received, sender = shore.recvfrom(1 << 16)
                shore.sendto(received, sender)
                assert ship.recv(1 << 16) == payload
                assert time.monotonic() - start >= least_seconds


def live_datagrams_with_jitter():
    with live_relay(EXAMPLE, 300_000, "--jitter-ms", "30") as (process, [ship], shore):
        delays = set()
        for _ in range(50):
            ship.send(b"hello")
            assert shore.recv(9) == b"hello"
            printed = fields(process.stdout.readline())
            delays.add(int(printed["arrives"]) - int(printed["at"]))
            time.sleep(0.1)

    assert len(delays) >= 10 and delays <= set(range(41, 72))


def live_datagrams_while_nobody_reads_the_journal():
    with live_relay(EXAMPLE, 300_000) as (process, [ship], shore):
        shore.settimeout(3)  # Each round crosses in 0.1 s.

        # Their lines are more than a pipe holds.
        for _ in range(40):
            for _ in range(100):
                ship.send(b"x")
            assert all(shore.recv(9) == b"x" for _ in range(100))

        process.terminate()
        assert process.stdout.read().count(" size=1 SENT ") == 4000
        process.wait(20)


def late_replies_to_forgotten_addresses():
    """The real system hands a closed socket's port out again, which the simulated one doesn't."""
    with live_relay(EXAMPLE, 300_000, sockets=900) as (_, ships, shore):
        heard = []
        for first in range(0, 900, 100):
            for number in range(first, first + 100):
                ships[number].send(b"%d" % number)
            heard += [shore.recvfrom(9) for _ in range(100)]

        for payload, sender in heard:
            shore.sendto(payload, sender)
        assert [ship.recv(9) for ship in ships[-500:]] == [payload for payload, _ in heard[-500:]]
        assert [int(payload) for payload, _ in heard] == list(range(900))
        assert len({sender for _, sender in heard}) == 900


def crowd(sockets, gap_seconds):
    """Each sends a byte, and the shore answers later. Returns who hears that, and the warnings."""
    running = live_relay(EXAMPLE, 420_000, sockets=sockets, stderr=subprocess.PIPE)
    with running as (process, ships, shore):
        senders = []
        for first in range(0, sockets, 100):
            for ship in ships[first : first + 100]:
                ship.send(b"x")
                time.sleep(gap_seconds)
            senders += [shore.recvfrom(9)[1] for _ in ships[first : first + 100]]

        for sender in senders:
            shore.sendto(b"y", sender)
        time.sleep(2)
        answered = [number for number, ship in enumerate(ships) if list(waiting_at(ship))]
        process.terminate()
        return answered, [line for line in process.stderr if "warning" in line]


def crowds_of_ship_sockets():
    warning = "warning: over 500 ship addresses within a second; replies may be dropped\n"
    assert crowd(500, 0) == (list(range(500)), [])
    assert crowd(600, 0) == (list(range(100, 600)), [warning])
    assert crowd(600, 0.005) == (list(range(100, 600)), [])


def more_ship_addresses_than_ports():
    """None is turned away, and the shore doesn't soon see one under another's old port."""
    low, high = map(int, pathlib.Path("/proc/sys/net/ipv4/ip_local_port_range").read_text().split())
    least_gap = 20_000 if high - low >= 28_000 else (high - low) // 2

    last_seen = {}
    with live_relay(fast_voyage(), 0, sockets=0) as (process, _, shore):
        for first in range(0, 60_000, 100):
            for number in range(first, first + 100):
                with socket.socket(type=socket.SOCK_DGRAM) as ship:
                    ship.bind((f"127.1.{number >> 8}.{number & 255}", 0))
                    ship.sendto(b"%d" % number, LIVE_LISTEN)

            for number in range(first, first + 100):
                payload, sender = shore.recvfrom(9)
                assert int(payload) == number and " SENT " in process.stdout.readline()
                assert sender not in last_seen or number - last_seen[sender] > least_gap
                last_seen[sender] = number


def replies_while_overloaded():
    """Addresses are forgotten and come back, while both sides send more than the relay can read."""
    rng = random.Random(1)
    with live_relay(fast_voyage(), 0, sockets=780) as (process, ships, shore):
        threading.Thread(target=process.stdout.read, daemon=True).start()
        heard, replies = [], [[] for _ in ships]
        for first in range(0, 300_000, 100):
            for number in rng.choices(range(len(ships)), k=100):
                ships[number].send(b"%d" % number)
            heard = (heard + list(waiting_at(shore)))[-1500:]
            for serial, (payload, sender) in enumerate(rng.choices(heard, k=100) if heard else []):
                shore.sendto(b"%s %d" % (payload, first + serial), sender)
            for ship, got in zip(ships, replies):
                got += [tuple(map(int, payload.split())) for payload, _ in waiting_at(ship)]

    for number, got in enumerate(replies):
        assert {owner for owner, _ in got} == {number} and got == sorted(set(got))


def last_lines_at_shutdown():
    with live_relay(EXAMPLE, 1_300_000) as (process, [ship], _):
        for _ in range(5000):
            ship.send(b"x")
            time.sleep(0.0005)

        time.sleep(0.5)
        process.terminate()
        time.sleep(0.2)  # By now the relay has stopped, with most of its lines still to print.
        lines = process.stdout.read().splitlines()
        process.wait(20)

    assert len(lines) == 5000 and all(line.endswith(" LOST outage") for line in lines)


live_datagrams()
live_datagrams_with_jitter()
live_datagrams_while_nobody_reads_the_journal()
late_replies_to_forgotten_addresses()
crowds_of_ship_sockets()
more_ship_addresses_than_ports()
replies_while_overloaded()
last_lines_at_shutdown()
