// All that the planner supplies, read from one folder.
import io
import parallel
import server/config
import ./grid { Grid }
import ./input { Invalid }
import ./route { Route, Second }
import ./ship { Ship }
import ./sky { Sky }

pub data Voyage { route: Route, ship: Ship, sky: Sky, terrain: Grid }

// How many seconds begin with the ship outside the terrain grid, and which is the first of them.
pub data OffGrid { seconds: Size, first: Second }

pub fn Voyage.off_grid(self) -> OffGrid? {
  is_off = parallel.filled_by(
    @route.seconds,
    second => @terrain.layout.cell_under(@route.fix_at(second).position) is none,
  )
  OffGrid { seconds: is_off.count(each => each), first: try is_off.find(true) }
}

fn read_file<T: Owned>(file: Path, parse: fn(Str) -> T fails Invalid) -> T {
  text = io.read_text(file) catch e { fail config.exit_error(2, "{e}") }
  parse(text) catch e { fail config.exit_error(2, "{file.display()}: {e.reason}") }
}

pub fn load(folder: Path, max_gap: Duration) -> Voyage {
  planned = read_file("{folder}/route.csv", route.parse)
  Voyage {
    ship: read_file("{folder}/ship.json", ship.parse),
    sky: read_file("{folder}/satellites.csv", text => sky.parse(text, planned, max_gap)),
    terrain: read_file("{folder}/terrain.asc", grid.parse),
    route: planned,
  }
}
