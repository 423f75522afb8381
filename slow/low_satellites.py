#!/usr/bin/env python3
"""Times the start of a fortnight with three low satellites, and a mountain that's never in the way.

It needs an idle machine with four cores, so the gate doesn't run it. Run `stet build`, and then this.
"""
import json, pathlib, sys, time

sys.path.append(str(pathlib.Path(__file__).resolve().parent.parent / "test"))
from harness import EXAMPLE, ask, relay, write_voyage

FIRST, LAST = "2027-06-14T08:00:00Z", "2027-06-28T08:00:00Z"
CORNER = "xllcorner 14\nyllcorner 77\n"
COARSE = f"ncols 3\nnrows 1\n{CORNER}dx 1\ndy 2\n0 0 1700\n"
FINE = f"ncols 300\nnrows 200\n{CORNER}cellsize 0.01\n" + f"{'0 ' * 200}{'1700 ' * 100}\n" * 200


def outages(heading, terrain):
    voyage = write_voyage(
        route=[f"{FIRST},78,15,{heading}", f"{LAST},77.9,15.1,"],
        satellites=[f"{at},s{az},{az},3,704,40" for az in (170, 180, 190) for at in (FIRST, LAST)],
        ship={**json.loads((EXAMPLE / "ship.json").read_text()), "min_elevation": 0},
        terrain=terrain,
    )

    start = time.monotonic()
    with relay(voyage, "--max-gap", "100d"):
        took = time.monotonic() - start
        print(f"heading {heading}, {terrain.split()[1]} columns: {took:.1f} s")
        assert took < 10
        return ask("OUTAGES")


for terrain in (COARSE, FINE):
    assert outages(90, terrain) == ["END outages=0 down_ms=0 voyage_ms=1209600000"]
    assert outages(0, terrain) == [
        "OUTAGE 1 from=0 until=1209600000 utc=2027-06-14T08:00:00.000Z at=78.00000,15.00000"
        " cause=ship:funnel steer=11 any_of=11-349",
        "END outages=1 down_ms=1209600000 voyage_ms=1209600000",
    ]
