"""Writes voyages, runs the built relay and talks to it, for the scripts here and in slow/."""
import contextlib, json, os, pathlib, shutil, socket, struct, subprocess, tempfile, threading

PROJECT = pathlib.Path(__file__).resolve().parent.parent
EXAMPLE = PROJECT / "example" / "fjord"
PROGRAM = os.environ.get("PROGRAM", PROJECT / "tmp" / "main")
HOST, PORT = "127.0.0.1", int(os.environ.get("PORT", 7400))
LIVE_LISTEN, LIVE_SHORE = (HOST, PORT + 1), (HOST, PORT + 2)

LARGEST = 65507  # bytes in a payload
BARE_SHIP = {"antenna_height_m": 24, "min_elevation": 0, "obstructions": []}

_scratch = tempfile.TemporaryDirectory()


def write_voyage(route=None, satellites=None, ship=None, terrain=None):
    """Returns a new folder. The two tables are given as rows, and any file that isn't given is the
    example's."""
    folder = pathlib.Path(tempfile.mkdtemp(dir=_scratch.name))
    shutil.copytree(EXAMPLE, folder, dirs_exist_ok=True)

    def write_table(name, header, rows):
        (folder / name).write_text("".join(f"{row}\n" for row in (header, *rows)))

    if route is not None:
        write_table("route.csv", "time,latitude,longitude,heading", route)
    if satellites is not None:
        write_table("satellites.csv", "time,satellite,azimuth,elevation,kbps,delay_ms", satellites)
    if ship is not None:
        (folder / "ship.json").write_text(json.dumps(ship))
    if terrain is not None:
        (folder / "terrain.asc").write_text(terrain)
    return folder


def small_voyage(kbps=20_000):
    """For ten minutes, the ship lies still in open sea, under one satellite."""
    times = "2027-06-14T08:00:00Z", "2027-06-14T08:10:00Z"
    return write_voyage(
        route=[f"{at},78,15,0" for at in times],
        satellites=[f"{at},s,90,50,{kbps},40" for at in times],
        ship=BARE_SHIP,
        terrain="ncols 1\nnrows 1\nxllcorner 10\nyllcorner 73\ncellsize 10\n0\n",
    )


def command(voyage, *flags):
    return [PROGRAM, "--voyage", voyage, "--listen", f"{HOST}:{PORT}", *flags]


@contextlib.contextmanager
def relay(voyage, *flags, stderr=None):
    """Yields the process once it's listening. Afterward it has to stop cleanly."""
    with subprocess.Popen(
        command(voyage, *flags), stdout=subprocess.PIPE, stderr=stderr, text=True
    ) as process:
        try:
            assert process.stdout.readline().startswith("listening on")
            yield process
            process.terminate()
            assert process.wait(20) == 0
        finally:
            process.kill()


def udp_socket():
    """A read fails after 20 s. With `settimeout`, one with MSG_DONTWAIT would wait that long too."""
    opened = socket.socket(type=socket.SOCK_DGRAM)
    opened.setsockopt(socket.SOL_SOCKET, socket.SO_RCVTIMEO, struct.pack("ll", 20, 0))
    return opened


@contextlib.contextmanager
def live_relay(voyage, from_ms, *flags, sockets=1, stderr=None):
    """Yields the process, a list of so many UDP sockets on the ship, and the one on shore."""
    ends = "--live-listen", "%s:%d" % LIVE_LISTEN, "--live-shore", "%s:%d" % LIVE_SHORE
    flags = *ends, "--live-from", str(from_ms), *flags
    with contextlib.ExitStack() as stack:
        shore, *ships = (stack.enter_context(udp_socket()) for _ in range(1 + sockets))
        shore.bind(LIVE_SHORE)
        process = stack.enter_context(relay(voyage, *flags, stderr=stderr))
        for ship in ships:
            ship.connect(LIVE_LISTEN)
        yield process, ships, shore


def play(*scripts):
    """Sends each script on its own connection, all at once, and returns the lines that each gets."""
    answers = [None] * len(scripts)

    def write(connection, script):
        with contextlib.suppress(OSError):  # The relay may refuse a script part of the way through.
            connection.sendall(script.encode())
            connection.shutdown(socket.SHUT_WR)

    def call(i):
        with socket.create_connection((HOST, PORT), timeout=60) as connection:
            threading.Thread(target=write, args=(connection, scripts[i]), daemon=True).start()
            answers[i] = connection.makefile().read().splitlines()

    callers = [threading.Thread(target=call, args=(i,)) for i in range(len(scripts))]
    for caller in callers:
        caller.start()
    for caller in callers:
        caller.join()
    return answers


def ask(question):
    """Returns the lines of the answer to one command."""
    return play(f"{question}\nBYE\n")[0][:-1]


def fields(line):
    return dict(word.split("=") for word in line.split() if "=" in word)
