#!/usr/bin/env python3
"""Checks which voyages the built relay starts on, and how soon it listens."""
import os, pathlib, random, subprocess
from harness import BARE_SHIP, command, relay, small_voyage, write_voyage

FIRST, LAST = "2027-06-14T08:00:00Z", "2027-06-17T08:00:00Z"


def assert_terrain_is_refused(voyage):
    ended = subprocess.run(command(voyage), capture_output=True, text=True, timeout=20)
    assert ended.returncode == 2 and ended.stdout == "" and "terrain.asc" in ended.stderr


def missing_files_and_symbolic_links():
    voyage = small_voyage()
    grid = voyage / "terrain.asc"
    grid.rename(voyage / "grid.asc")
    assert_terrain_is_refused(voyage)

    grid.symlink_to(small_voyage() / "terrain.asc")
    assert_terrain_is_refused(voyage)

    grid.unlink()
    grid.symlink_to("grid.asc")
    with relay(voyage):
        pass

    linked_folder = pathlib.Path("linked")
    linked_folder.symlink_to(small_voyage())
    with relay(linked_folder):
        pass


def seconds_to_listen(voyage):
    """It counts the processor's time, so that a slow or busy machine makes no difference."""
    before = os.times()
    with relay(voyage, "--max-gap", "100d"):
        pass
    return os.times().children_user - before.children_user


def terrain(south, cells, height_at):
    """It's 2° each way. `height_at` is given the column and row of a 5 by 5 grid, from the south."""
    rows = (
        " ".join(str(height_at(5 * column // cells, 5 * row // cells)) for column in range(cells))
        for row in reversed(range(cells))
    )
    header = f"ncols {cells}\nnrows {cells}\nxllcorner 14\nyllcorner {south}\ncellsize {2 / cells}\n"
    return header + "\n".join(rows)


def land_that_no_sight_line_goes_near():
    """It mustn't make the relay much slower to listen than the same voyage over open sea."""
    rng = random.Random(1)
    for _ in range(10):
        # The ship is in the middle. Mountains fill the side of the grid that it has its back to,
        # and the rest is sea or flat land.
        south, cells, flat = rng.choice((-78, 0, 77)), rng.choice((5, 40, 300)), rng.choice((0, 5))
        side, peak = rng.randrange(4), rng.choice((1700, 8000))
        is_mountain = lambda column, row: (row == 0, column == 0, row == 4, column == 4)[side]
        azimuth, elevation = (90 * side + rng.randrange(-70, 70)) % 360, rng.choice((0.5, 2, 3, 5))
        route = [f"{FIRST},{south + 1},15,0", f"{LAST},{south + 1.05},15.05,"]
        satellites = [f"{at},s,{azimuth},{elevation},704,40" for at in (FIRST, LAST)]

        sea = terrain(south, cells, lambda *_: 0)
        land = terrain(south, cells, lambda *cell: peak if is_mountain(*cell) else flat)
        at_sea = seconds_to_listen(write_voyage(route, satellites, BARE_SHIP, sea))
        by_land = seconds_to_listen(write_voyage(route, satellites, BARE_SHIP, land))
        print(f"{cells} cells, {peak} m, elevation {elevation}: {at_sea:.2f} s and {by_land:.2f} s")
        assert by_land < 12 * max(at_sea, 0.05)


missing_files_and_symbolic_links()
land_that_no_sight_line_goes_near()
