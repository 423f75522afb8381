// The voyages and helpers that several modules' tests share.
import random
import ./call { Side }
import ./forecast { Forecast }
import ./grid
import ./link { Fate, Link }
import ./route
import ./ship
import ./sky
import ./voyage { Voyage }

// This voyage is small enough to work out by hand. For 100 seconds, the ship sails north from the
// equator at 0.0001° a second, which is 11 m.
pub const route_csv = """
  time,latitude,longitude,heading
  2027-06-14T08:00:00Z,0,0,
  2027-06-14T08:01:00Z,0.006,0,270
  2027-06-14T08:01:10Z,0.007,0,
  2027-06-14T08:01:40Z,0.01,0,
  """

// One satellite stands in the east throughout, and a slower one in the south for the first 10 s.
pub const satellites_csv: Text = satellite_table([
  "2027-06-14T08:00:00Z,east,90,20,80,100",
  "2027-06-14T08:01:40Z,east,90,20,80,100",
  "2027-06-14T08:00:00Z,south,180,40,8,300",
  "2027-06-14T08:00:10Z,south,180,40,8,300",
])

// Half a kilometre east of the route, a cliff hides that satellite from 20 s to 30 s. Beside it
// is a lower one, which comes within a degree of the sight line until 40 s.
pub const terrain_asc = """
  ncols 1
  nrows 2
  xllcorner 0.005
  yllcorner 0.00195
  cellsize 0.001
  210
  900
  """

// From 60 s to 70 s the bow points west, which puts the funnel in the way.
pub const ship_json: Text = ship_with(`{"name": "funnel", "from": 165, "to": 200, "top": 30}`)

// Returns a ship.json. The obstructions are JSON objects, with commas between them.
pub fn ship_with(obstructions: Str) -> Text {
  `{"antenna_height_m": 20, "min_elevation": 5, "obstructions": [` + obstructions + "]}"
}

pub fn satellite_table(rows: [Text]) -> Text {
  "time,satellite,azimuth,elevation,kbps,delay_ms\n{rows.map(row => "{row}\n").join("")}"
}

// Returns a table of satellites that stand still. Each is a row without its time.
pub fn fixed_sky(satellites: [Str]) -> Text {
  satellite_table(satellites.flat_map(row => [
    "2027-06-14T08:00:00Z,{row}",
    "2027-06-14T08:01:40Z,{row}",
  ]))
}

pub fn fjord(satellites: Str = satellites_csv, vessel: Str = ship_json) -> Voyage {
  planned = route.parse(route_csv)
  Voyage {
    ship: ship.parse(vessel),
    sky: sky.parse(satellites, planned, 10m),
    terrain: grid.parse(terrain_asc),
    route: planned,
  }
}

// The ship lies still in open water, and `passes` satellites stand overhead, each for a drawn time.
// Those begin and end on multiples of `grain` from the departure, so a coarse one gives many ties.
pub fn drawn_anchorage(
  edit rng: random.Rng,
  departure: Moment,
  length: Duration,
  passes: Int,
  grain: Duration = 1s,
) -> Voyage {
  var rows = List<Text>()
  grains = length / grain + 1
  for name in 0..passes {
    from = departure + grain * rng.below(grains)
    until = from + grain * (1 + rng.below(2 * grains / passes + 1))
    service = "{rates[rng.below(rates.size)]},{delays[rng.below(delays.size)]}"
    for time in [from, until] { rows.push("{timestamp(time)},s{name},0,80,{service}") }
  }

  planned = route.parse(
    "time,latitude,longitude,heading\n{timestamp(departure)},9,9,0\n{timestamp(departure + length)},9,9,0\n"
  )
  Voyage { ..fjord(), sky: sky.parse(satellite_table(rows), planned, 2400h), route: planned }
}

pub const rates = [7, 256, 257, 704]
pub const delays = [1, 40, 41, 999]
pub const jitters = [0, 30, 1000]

// A Moment's own text leaves out the microseconds.
fn timestamp(time: Moment) -> Text {
  "{"{time}".trim_suffix("Z")}{time.micros().floor_mod(1000).zero_pad(3)}Z"
}

// Each packet is the time that it's sent, and its size.
pub fn send_over_new_link(forecast: Forecast, sender: Side, packets: [(Int, Int)]) -> List<Fate> {
  var link = Link()
  packets.map(((sent, size)) => link.carry(forecast, sender, sent, size))
}
