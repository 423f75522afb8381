// Where the terrain's cells lie on the Earth, and which of them a place or a line is in.
//
// The rule about their edges is all here. An edge belongs to the cell east or north of it. Where
// the grid has no such cell, it belongs to the one that's there.
import ./sphere { Point }

// A place that's this close to an edge is on it. That's about 0.1 mm, and more than rounding moves
// a ship.
const edge_width_degrees = 1e-9

// A ship on an edge stands just inside its own cell, so that a cliff across the edge doesn't hide
// the sky overhead. This is how far it is from that cliff, and not a second tolerance. At the
// edge's whole width, a steep line would pass over a low cliff that now hides it.
pub const nearest_cell_m = 1e-6

// Longitudes repeat, so a way may meet the grid where it is, or a whole turn to either side.
const turns = [0.0, -360.0, 360.0]

// Columns are counted from the west, and rows from the south. A cell's size is in degrees.
pub data Layout { south_west: Point, cell_width: F64, cell_height: F64, columns: Size, rows: Size }

// A grid whose cells are centred on a pole or the date line sticks out by part of a cell.
pub fn Layout.fits_on_earth(self) -> Bool {
  Point { latitude: south, longitude: west } = @south_west
  west.abs() <= 360.0
    and F64(@columns - 2) * @cell_width <= 360.0
    and south + @cell_height >= -90.0
    and south + F64(@rows - 1) * @cell_height <= 90.0
}

pub fn Layout.middle_of(self, column: Int, row: Int) -> Point {
  longitude = @south_west.longitude + (F64(column) + 0.5) * @cell_width
  Point {
    latitude: @south_west.latitude + (F64(row) + 0.5) * @cell_height,
    longitude: sphere.within_half_turn(longitude),
  }
}

// Returns so many degrees as a position in cells, which is whole if they end on an edge.
fn in_cells(degrees: F64, cell_size: F64) -> F64 {
  cells = degrees / cell_size
  edge = (cells + 0.5).floor()
  if (cells - edge).abs() * cell_size <= edge_width_degrees { edge } else { cells }
}

// Returns the cell that owns a position, by rounding down. One on the grid's outer edge, or beyond
// it, gets the nearest.
fn owner_of(position: F64, cells: Size) -> Int { position.to_int_clamped(0, cells - 1) }

fn Layout.rows_to(self, latitude: F64) -> F64 {
  in_cells(latitude - @south_west.latitude, @cell_height)
}

// Returns degrees east of the western edge, which are less than a whole turn.
fn Layout.degrees_to(self, longitude: F64) -> F64 {
  sphere.within_turn(longitude - @south_west.longitude + edge_width_degrees) - edge_width_degrees
}

// Returns the column and the row, or none if the point is off the grid.
pub fn Layout.cell_under(self, point: Point) -> (Int, Int)? {
  (across, up) = (in_cells(@degrees_to(point.longitude), @cell_width), @rows_to(point.latitude))
  if not (across <= F64(@columns) and 0.0 <= up <= F64(@rows)) { return none }
  (owner_of(across, @columns), owner_of(up, @rows))
}

// A straight way across the grid's columns or its rows, of which there are `cells`. It's at the
// position `start` when its progress is 0, and at `end` when its progress is 1.
pub type Span { start: F64, end: F64, cells: Size }

fn misses(from: F64, to: F64, low: F64, high: F64) -> Bool {
  (from < low and to < low) or (from > high and to > high)
}

// Returns none if the way between the two latitudes misses the grid.
pub fn Layout.row_span(self, from: F64, to: F64) -> Span? {
  (start, end) = (@rows_to(from), @rows_to(to))
  if misses(start, end, 0.0, F64(@rows)) { return none }
  Span { start, end, cells: @rows }
}

// Visits a span for each time that a way meets the grid, as it goes `change` degrees east.
pub fn Layout.each_column_span(self, longitude: F64, change: F64, visit: fn(Span)) {
  (east, width) = (@degrees_to(longitude), F64(@columns) * @cell_width)
  for turn in turns {
    (from, to) = (east + turn, east + turn + change)
    if misses(from, to, -edge_width_degrees, width + edge_width_degrees) { continue }
    (start, end) = (in_cells(from, @cell_width), in_cells(to, @cell_width))

    // A grid that goes right round the Earth has a column east of its eastern edge. That owns a way
    // along the edge, and has met it a turn earlier.
    if turn > 0.0 and start == F64(@columns) and end == start { continue }
    visit(Span { start, end, cells: @columns })
  }
}

fn Span.change(self) -> F64 { @end - @start }

// Returns the cells that it begins and ends in.
pub fn Span.end_cells(self) -> (Int, Int) { (owner_of(@start, @cells), owner_of(@end, @cells)) }

// Returns the progress at which it enters the grid, and at which it leaves.
pub fn Span.overlap(self) -> (F64, F64) {
  if @change() == 0.0 {
    return if 0.0 <= @start <= F64(@cells) { (0.0, 1.0) } else { (1.0, 0.0) }
  }

  (low, high) = (-@start / @change(), (F64(@cells) - @start) / @change())
  if @change() > 0.0 { (low, high) } else { (high, low) }
}

pub fn Span.cell_at(self, progress: F64) -> Int { owner_of(@start + @change() * progress, @cells) }

pub fn Span.is_on_grid(self, cell: Int) -> Bool { 0 <= cell < @cells }

// Returns the progress at which it leaves a cell.
pub fn Span.exit_from(self, cell: Int) -> F64 {
  if @change() == 0.0 { return F64.infinity() }
  (F64(if @change() > 0.0 { cell + 1 } else { cell }) - @start) / @change()
}

pub fn Span.next_cell(self, cell: Int) -> Int {
  if @change() > 0.0 { cell + 1 } else { cell - 1 }
}
