// The voyages that the scenes are played on.
import ../samples

// The text of a voyage's four files.
pub data Folder { route: Text, satellites: Text, ship: Text, terrain: Text }

// The 100 seconds that samples.tests describes.
pub const sample: Folder = Folder {
  route: samples.route_csv,
  satellites: samples.satellites_csv,
  ship: samples.ship_json,
  terrain: samples.terrain_asc,
}

// The sample, with just one satellite, which stands still. It's given as a row without its time.
pub fn sample_under(satellite: Str) -> Folder {
  Folder { ..sample, satellites: samples.fixed_sky([satellite]) }
}

const example_route: Str = embed "../../example/fjord/route.csv"
const example_satellites: Str = embed "../../example/fjord/satellites.csv"
const example_ship: Str = embed "../../example/fjord/ship.json"
const example_terrain: Str = embed "../../example/fjord/terrain.asc"

// The hour in README.md. From 188000 to 900000, its link has 704 kbps and a delay of 40 ms.
pub const example: Folder = Folder {
  route: example_route,
  satellites: example_satellites,
  ship: example_ship,
  terrain: example_terrain,
}

// Three days at anchor, with a satellite overhead now and then. It needs `--max-gap 1h`.
pub const anchorage: Folder = Folder {
  ..example,
  route: """
    time,latitude,longitude,heading
    2027-06-14T08:00:00Z,78.002,15.2,0
    2027-06-17T08:00:00Z,78.002,15.2,0
    """,
  satellites: samples.satellite_table([
    "2027-06-14T16:00:00Z,a,90,80,704,40",
    "2027-06-14T16:40:00Z,a,90,80,704,40",
    "2027-06-15T16:20:00Z,b,90,80,704,40",
    "2027-06-15T17:00:00Z,b,90,80,704,40",
    "2027-06-16T18:00:00Z,c,90,80,704,40",
    "2027-06-16T18:20:00Z,c,90,80,704,40",
    "2027-06-16T23:50:00Z,d,90,80,704,40",
    "2027-06-17T00:30:00Z,d,90,80,704,40",
    "2027-06-15T16:45:00Z,e,90,80,4000,600",
    "2027-06-15T16:50:00Z,e,90,80,4000,600",
  ]),
}

const open_sea = "ncols 1\nnrows 1\nxllcorner 10\nyllcorner 73\ncellsize 10\n0\n"

// From 08:00 to `until`, the ship goes from one place to another on heading 0. Its one satellite
// has this azimuth, elevation and rate, in a row at either end.
pub fn small(
  from: Str = "78,15",
  to: Str = "78,15",
  satellite: Str = "90,50,20000",
  terrain: Str = open_sea,
  until: Str = "08:10:00",
) -> Folder {
  (start, end) = ("2027-06-14T08:00:00Z", "2027-06-14T{until}Z")
  Folder {
    route: "time,latitude,longitude,heading\n{start},{from},0\n{end},{to},\n",
    satellites: samples.satellite_table(["{start},s,{satellite},40", "{end},s,{satellite},40"]),
    ship: `{"antenna_height_m": 24, "min_elevation": 0, "obstructions": []}`,
    terrain,
  }
}
