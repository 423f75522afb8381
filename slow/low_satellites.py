#!/usr/bin/env python3
"""Times the start of a fortnight with three low satellites, and a mountain that's never in the way.

It needs an idle machine with four cores, so the gate doesn't run it. Run `stet build`, and then this.
"""
import json, os, pathlib, socket, subprocess, tempfile, time

PROJECT = pathlib.Path(__file__).resolve().parent.parent
PROGRAM = os.environ.get("PROGRAM", PROJECT / "tmp" / "main")
PORT = int(os.environ.get("PORT", 7400))
FIRST, LAST = "2027-06-14T08:00:00Z", "2027-06-28T08:00:00Z"
CORNER = "xllcorner 14\nyllcorner 77\n"
COARSE = f"ncols 3\nnrows 1\n{CORNER}dx 1\ndy 2\n0 0 1700\n"
FINE = f"ncols 300\nnrows 200\n{CORNER}cellsize 0.01\n" + f"{'0 ' * 200}{'1700 ' * 100}\n" * 200


def outages(voyage, heading, terrain):
    ship = json.loads((PROJECT / "example" / "fjord" / "ship.json").read_text())
    rows = (f"{at},s{az},{az},3,704,40\n" for az in (170, 180, 190) for at in (FIRST, LAST))
    for name, text in {
        "route.csv": f"time,latitude,longitude,heading\n{FIRST},78,15,{heading}\n{LAST},77.9,15.1,\n",
        "ship.json": json.dumps({**ship, "min_elevation": 0}),
        "satellites.csv": "time,satellite,azimuth,elevation,kbps,delay_ms\n" + "".join(rows),
        "terrain.asc": terrain,
    }.items():
        (voyage / name).write_text(text)

    start = time.monotonic()
    command = [PROGRAM, "--voyage", voyage, "--listen", f"127.0.0.1:{PORT}", "--max-gap", "100d"]
    with subprocess.Popen(command, stdout=subprocess.PIPE, text=True) as relay:
        try:
            assert relay.stdout.readline().startswith("listening on")
            took = time.monotonic() - start
            print(f"heading {heading}, {terrain.split()[1]} columns: {took:.1f} s")
            assert took < 10
            with socket.create_connection(("127.0.0.1", PORT), 20) as planner:
                planner.sendall(b"OUTAGES\nBYE\n")
                return planner.makefile().read().splitlines()[:-1]
        finally:
            relay.kill()


with tempfile.TemporaryDirectory() as folder:
    for terrain in (COARSE, FINE):
        assert outages(pathlib.Path(folder), 90, terrain) == [
            "END outages=0 down_ms=0 voyage_ms=1209600000"
        ]
        assert outages(pathlib.Path(folder), 0, terrain) == [
            "OUTAGE 1 from=0 until=1209600000 utc=2027-06-14T08:00:00.000Z at=78.00000,15.00000"
            " cause=ship:funnel steer=11 any_of=11-349",
            "END outages=1 down_ms=1209600000 voyage_ms=1209600000",
        ]
