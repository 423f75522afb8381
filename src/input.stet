// What the readers of a voyage's files have in common.
import csv

// What's wrong with a file, in words for the planner who wrote it.
pub data Invalid { reason: LogLine }

// A name goes into the relay's answers as one word.
pub type Name = Text where is_name(it), "has to be letters, digits, dots, dashes or underscores"

pub fn is_name(text: Str) -> Bool {
  not text.is_empty() and text.bytes.all(c => c.is_letter() or c.is_digit() or c is '.' | '-' | '_')
}

pub fn rows<T: csv.Csv + Owned>(text: Str) -> List<T> fails Invalid {
  csv.decode<T>(text, ',', csv.RecordOptions { trim_cells: true }) catch e {
    fail Invalid { reason: "{e}" }
  }
}
