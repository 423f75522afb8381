#!/usr/bin/env python3
"""Plays promised calls live against an echo server, with the most jitter and the usual buffers.

It needs an idle machine, so the gate doesn't run it. Run `stet build`, and then this.
"""
import contextlib, multiprocessing, pathlib, selectors, socket, subprocess, sys, tempfile, time

sys.path.append(str(pathlib.Path(__file__).resolve().parent.parent / "test"))
from harness import EXAMPLE, fields, live_relay, play, small_voyage

SECONDS = 8


def echo(shore):
    shore.settimeout(SECONDS)
    with contextlib.suppress(socket.timeout):
        while True:
            shore.sendto(*shore.recvfrom(1 << 16))


def exchange(ships, size, per_second):
    """Sends evenly from each socket in turn. Returns the number, socket and time of each reply."""
    count, sent, replies = SECONDS * per_second, 0, []
    with selectors.DefaultSelector() as selector:
        for i, ship in enumerate(ships):
            selector.register(ship, selectors.EVENT_READ, i)
        start = time.monotonic()
        while (now := time.monotonic() - start) < SECONDS + 2.5:
            if sent < count and now >= sent / per_second:
                payload = (b"%08d" % sent).rjust(size)
                ships[sent % len(ships)].send(payload)
                sent += 1
            for key, _ in selector.select(0):
                number = int(key.fileobj.recv(1 << 16)[-8:])
                replies.append((number, key.data, (time.monotonic() - start) * 1000))
    return replies


def scripted_arrivals(side, packets):
    sends = "".join(f"SEND {each['at']} {'x' * each['size']}\n" for each in packets)
    other = "shore" if side == "ship" else "ship"
    answers, _ = play(f"JOIN {side} {side}\n{sends}BYE\n", f"JOIN {side} {other}\nBYE\n")
    return [int(fields(line)["arrives"]) for line in answers if line.startswith("SENT")]


def promised_call(voyage, start_ms, sockets, size, per_second):
    with contextlib.ExitStack() as stack:
        out, err = (stack.enter_context(tempfile.NamedTemporaryFile("r")) for _ in range(2))
        process, ships, shore = stack.enter_context(
            live_relay(voyage, start_ms, "--jitter-ms", "1000", sockets=sockets, stderr=err)
        )

        # These are processes, since threads would make `exchange` late.
        journal = subprocess.Popen("cat", stdin=process.stdout, stdout=out)
        stack.callback(journal.wait)
        stack.callback(journal.kill)
        server = multiprocessing.get_context("fork").Process(target=echo, args=(shore,))
        server.start()
        stack.callback(server.join)
        stack.callback(server.kill)

        replies = exchange(ships, size, per_second)
        count = SECONDS * per_second
        print(f"{sockets} sockets, {size} bytes, {per_second} a second: {len(replies)} of {count}")
        assert len(replies) == count and pathlib.Path(err.name).read_text() == ""
        for i in range(sockets):
            assert [number for number, at, _ in replies if at == i] == list(range(i, count, sockets))

        printed = {"ship": [], "shore": []}
        for line in pathlib.Path(out.name).read_text().splitlines():
            assert " SENT " in line
            printed[line.split()[0]].append({name: int(value) for name, value in fields(line).items()})
        for side, packets in printed.items():
            assert scripted_arrivals(side, packets) == [each["arrives"] for each in packets]

        # The shore's answer is stamped after the hand-over that caused it.
        there = [reply["at"] - each["arrives"] for each, reply in zip(*printed.values())]
        back = [start_ms + got[2] - each["arrives"] for got, each in zip(replies, printed["shore"])]
        for lateness in (there, back):
            assert sum(ms <= 20 for ms in lateness) >= 0.99 * count


for kbps in (20_000, 1_000_000):
    for size, per_second in ((16_000, 100), (1200, 2000), (65_507, 30)):
        promised_call(small_voyage(kbps), 0, 1, size, per_second)

for sockets in (100, 500):
    promised_call(EXAMPLE, 420_000, sockets, 32, 1000)
