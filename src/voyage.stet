// All that the planner supplies, read from one folder.
import io
import server/config
import ./input { Invalid }
import ./route { Route }

pub data Voyage { route: Route }

fn read_file<T: Owned>(file: Path, parse: fn(Str) -> T fails Invalid) -> T {
  text = io.read_text(file) catch e { fail config.exit_error(2, "{e}") }
  parse(text) catch e { fail config.exit_error(2, "{file.display()}: {e.reason}") }
}

pub fn load(folder: Path) -> Voyage {
  Voyage { route: read_file("{folder}/route.csv", route.parse) }
}
