// What the readers of a voyage's files have in common.
import csv

// What's wrong with a file, in words for the planner who wrote it.
pub data Invalid { reason: LogLine }

pub fn rows<T: csv.Csv + Owned>(text: Str) -> List<T> fails Invalid {
  csv.decode<T>(text, ',', csv.RecordOptions { trim_cells: true }) catch e {
    fail Invalid { reason: "{e}" }
  }
}
