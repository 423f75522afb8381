"""Writes voyages, runs the built relay and talks to it, for the scripts here and in slow/."""
import contextlib, json, os, pathlib, shutil, socket, subprocess, tempfile, threading

PROJECT = pathlib.Path(__file__).resolve().parent.parent
EXAMPLE = PROJECT / "example" / "fjord"
PROGRAM = os.environ.get("PROGRAM", PROJECT / "tmp" / "main")
HOST, PORT = "127.0.0.1", int(os.environ.get("PORT", 7400))

BARE_SHIP = {"antenna_height_m": 24, "min_elevation": 0, "obstructions": []}

_scratch = tempfile.TemporaryDirectory()


def write_voyage(route=None, satellites=None, ship=None, terrain=None):
    """Returns a new folder. The two tables are given as rows, and any file that isn't given is the
    example's."""
    folder = pathlib.Path(tempfile.mkdtemp(dir=_scratch.name))
    shutil.copytree(EXAMPLE, folder, dirs_exist_ok=True)

    def write_table(name, header, rows):
        (folder / name).write_text("".join(f"{row}\n" for row in (header, *rows)))

    if route is not None:
        write_table("route.csv", "time,latitude,longitude,heading", route)
    if satellites is not None:
        write_table("satellites.csv", "time,satellite,azimuth,elevation,kbps,delay_ms", satellites)
    if ship is not None:
        (folder / "ship.json").write_text(json.dumps(ship))
    if terrain is not None:
        (folder / "terrain.asc").write_text(terrain)
    return folder


def command(voyage, *flags):
    return [PROGRAM, "--voyage", voyage, "--listen", f"{HOST}:{PORT}", *flags]


@contextlib.contextmanager
def relay(voyage, *flags, stderr=None):
    """Yields the process once it's listening. Afterward it has to stop cleanly."""
    with subprocess.Popen(
        command(voyage, *flags), stdout=subprocess.PIPE, stderr=stderr, text=True
    ) as process:
        try:
            assert process.stdout.readline().startswith("listening on")
            yield process
            process.terminate()
            assert process.wait(20) == 0
        finally:
            process.kill()


def play(*scripts):
    """Sends each script on its own connection, all at once, and returns the lines that each gets."""
    answers = [None] * len(scripts)

    def write(connection, script):
        with contextlib.suppress(OSError):  # The relay may refuse a script part of the way through.
            connection.sendall(script.encode())
            connection.shutdown(socket.SHUT_WR)

    def call(i):
        with socket.create_connection((HOST, PORT), timeout=60) as connection:
            threading.Thread(target=write, args=(connection, scripts[i]), daemon=True).start()
            answers[i] = connection.makefile().read().splitlines()

    callers = [threading.Thread(target=call, args=(i,)) for i in range(len(scripts))]
    for caller in callers:
        caller.start()
    for caller in callers:
        caller.join()
    return answers


def ask(question):
    """Returns the lines of the answer to one command."""
    return play(f"{question}\nBYE\n")[0][:-1]


def fields(line):
    return dict(word.split("=") for word in line.split() if "=" in word)
