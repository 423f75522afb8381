// All that the planner supplies, read from one folder.
import io
import server/config
import ./grid { Grid }
import ./input { Invalid }
import ./route { Route }
import ./ship { Ship }
import ./sky { Sky }

pub data Voyage { route: Route, ship: Ship, sky: Sky, terrain: Grid }

fn read_file<T: Owned>(file: Path, parse: fn(Str) -> T fails Invalid) -> T {
  text = io.read_text(file) catch e { fail config.exit_error(2, "{e}") }
  parse(text) catch e { fail config.exit_error(2, "{file.display()}: {e.reason}") }
}

pub fn load(folder: Path, max_gap: Duration) -> Voyage {
  planned = read_file("{folder}/route.csv", route.parse)
  Voyage {
    ship: read_file("{folder}/ship.json", ship.parse),
    sky: read_file("{folder}/satellites.csv", text => sky.parse(text, planned, max_gap)),
    terrain: read_file("{folder}/terrain.asc", grid.parse),
    route: planned,
  }
}
