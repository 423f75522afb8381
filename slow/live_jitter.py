#!/usr/bin/env python3
"""Plays promised calls live against an echo server, with the most jitter and the usual buffers.

It needs an idle machine, so the gate doesn't run it. Run `stet build`, and then this.
"""
import contextlib, multiprocessing, os, pathlib, selectors, socket, subprocess, tempfile, time

PROJECT = pathlib.Path(__file__).resolve().parent.parent
PROGRAM = os.environ.get("PROGRAM", PROJECT / "tmp" / "main")
PORT = int(os.environ.get("PORT", 7400))
SECONDS = 8


def small_voyage(folder, kbps):
    first, last = "2027-06-14T08:00:00Z", "2027-06-14T08:10:00Z"
    for name, text in {
        "route.csv": f"time,latitude,longitude,heading\n{first},78,15,0\n{last},78,15,\n",
        "ship.json": '{"antenna_height_m": 24, "min_elevation": 0, "obstructions": []}',
        "satellites.csv": "time,satellite,azimuth,elevation,kbps,delay_ms\n"
        f"{first},s,90,50,{kbps},40\n{last},s,90,50,{kbps},40\n",
        "terrain.asc": "ncols 1\nnrows 1\nxllcorner 10\nyllcorner 73\ncellsize 10\n0\n",
    }.items():
        (folder / name).write_text(text)
    return folder


def echo(shore):
    shore.settimeout(SECONDS)
    with contextlib.suppress(socket.timeout):
        while True:
            shore.sendto(*shore.recvfrom(1 << 16))


def exchange(ships, size, per_second):
    """Sends evenly from each socket in turn. Returns the number, socket and time of each reply."""
    count, sent, replies = SECONDS * per_second, 0, []
    with selectors.DefaultSelector() as selector:
        for i, ship in enumerate(ships):
            selector.register(ship, selectors.EVENT_READ, i)
        start = time.monotonic()
        while (now := time.monotonic() - start) < SECONDS + 2.5:
            if sent < count and now >= sent / per_second:
                payload = (b"%08d" % sent).rjust(size)
                ships[sent % len(ships)].sendto(payload, ("127.0.0.1", PORT + 1))
                sent += 1
            for key, _ in selector.select(0):
                number = int(key.fileobj.recv(1 << 16)[-8:])
                replies.append((number, key.data, (time.monotonic() - start) * 1000))
    return replies


def scripted_arrivals(side, packets):
    sends = "".join(f"SEND {each['at']} {'x' * each['size']}\n" for each in packets)
    other = "shore" if side == "ship" else "ship"
    with contextlib.ExitStack() as stack:
        sender, receiver = (
            stack.enter_context(socket.create_connection(("127.0.0.1", PORT), 20)) for _ in range(2)
        )
        receiver.sendall(f"JOIN {side} {other}\nBYE\n".encode())
        sender.sendall(f"JOIN {side} {side}\n{sends}BYE\n".encode())
        return [int(line.split("=")[1]) for line in sender.makefile() if line.startswith("SENT")]


def promised_call(voyage, start_ms, sockets, size, per_second):
    with contextlib.ExitStack() as stack:
        shore, *ships = (
            stack.enter_context(socket.socket(type=socket.SOCK_DGRAM)) for _ in range(1 + sockets)
        )
        shore.bind(("127.0.0.1", PORT + 2))
        server = multiprocessing.get_context("fork").Process(target=echo, args=(shore,))
        server.start()
        stack.callback(server.join)
        stack.callback(server.kill)

        out, err = (stack.enter_context(tempfile.NamedTemporaryFile("r")) for _ in range(2))
        flags = f"--listen 127.0.0.1:{PORT} --jitter-ms 1000 --live-from {start_ms}"
        flags += f" --live-listen 127.0.0.1:{PORT + 1} --live-shore 127.0.0.1:{PORT + 2}"
        relay = subprocess.Popen([PROGRAM, "--voyage", voyage, *flags.split()], stdout=out, stderr=err)
        stack.callback(relay.wait)
        stack.callback(relay.kill)
        time.sleep(1)

        replies = exchange(ships, size, per_second)
        count = SECONDS * per_second
        print(f"{sockets} sockets, {size} bytes, {per_second} a second: {len(replies)} of {count}")
        assert len(replies) == count and pathlib.Path(err.name).read_text() == ""
        for i in range(sockets):
            assert [number for number, at, _ in replies if at == i] == list(range(i, count, sockets))

        printed = {"ship": [], "shore": []}
        for line in pathlib.Path(out.name).read_text().splitlines()[1:]:
            side, *words = line.split()
            pairs = (word.split("=") for word in words if word != "SENT")
            printed[side].append({name: int(value) for name, value in pairs})
        for side, packets in printed.items():
            assert scripted_arrivals(side, packets) == [each["arrives"] for each in packets]

        # The shore's answer is stamped after the hand-over that caused it.
        there = [reply["at"] - each["arrives"] for each, reply in zip(*printed.values())]
        back = [start_ms + got[2] - each["arrives"] for got, each in zip(replies, printed["shore"])]
        for lateness in (there, back):
            assert sum(ms <= 20 for ms in lateness) >= 0.99 * count


with tempfile.TemporaryDirectory() as folder:
    for kbps in (20_000, 1_000_000):
        voyage = small_voyage(pathlib.Path(folder), kbps)
        for size, per_second in ((16_000, 100), (1200, 2000), (65_507, 30)):
            promised_call(voyage, 0, 1, size, per_second)

for sockets in (100, 500):
    promised_call(PROJECT / "example" / "fjord", 420_000, sockets, 32, 1000)
