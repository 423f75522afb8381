// Terrain heights, read from an Esri ASCII grid whose coordinates are degrees.
import ./input { Invalid }
import ./heights as peaks { Heights }
import ./sphere { Point, Region }

const max_height_m = 9000.0  // Nothing on the Earth is higher, so such a grid isn't in metres.
const byte_order_mark = "\u{feff}"

// In degrees, and about 0.1 mm. Rounding moves a ship that's on a cell's edge by less than this.
const edge_width = 1e-9

// Longitudes repeat, so a stretch of them may meet the grid a whole turn to either side.
pub const turns = [0.0, -360.0, 360.0]

const header_keys: List<Text> = [
  "ncols", "nrows", "xllcorner", "yllcorner", "xllcenter", "yllcenter", "cellsize", "dx", "dy",
  "nodata_value",
]

// Columns are counted from the west, and rows from the south. A cell's size is in degrees.
pub type Grid {
  pub readonly south_west: Point,
  pub readonly cell_width: F64,
  pub readonly cell_height: F64,
  pub readonly columns: Size,
  pub readonly rows: Size,
  pub readonly heights: Heights,
}

pub fn Grid.middle_of(self, column: Int, row: Int) -> Point {
  longitude = @south_west.longitude + (F64(column) + 0.5) * @cell_width
  Point {
    latitude: @south_west.latitude + (F64(row) + 0.5) * @cell_height,
    longitude: sphere.within_half_turn(longitude),
  }
}

// Returns so many degrees as a number of cells, which is whole if they end on an edge.
fn in_cells(degrees: F64, cell_size: F64) -> F64 {
  cells = degrees / cell_size
  edge = (cells + 0.5).floor()
  if (cells - edge).abs() * cell_size <= edge_width { edge } else { cells }
}

pub fn Grid.rows_to(self, latitude: F64) -> F64 {
  in_cells(latitude - @south_west.latitude, @cell_height)
}

pub fn Grid.columns_in(self, degrees: F64) -> F64 { in_cells(degrees, @cell_width) }

// Returns degrees east of the western edge. Longitudes repeat, so that may be a whole turn away.
pub fn Grid.degrees_to(self, longitude: F64) -> F64 {
  sphere.within_turn(longitude - @south_west.longitude + edge_width) - edge_width
}

// Whether any of the grid lies between two places, which are so many degrees east of its corner.
pub fn Grid.meets(self, one: F64, other: F64) -> Bool {
  east_edge = F64(@columns) * @cell_width + edge_width
  (one >= -edge_width or other >= -edge_width) and (one <= east_edge or other <= east_edge)
}

// An edge belongs to the cell east or north of it, and the grid's own to the cell that's there.
pub fn cell_at(position: F64, cells: Size) -> Int { position.floor().to_int_clamped(0, cells - 1) }

// Returns the column and the row, or none if the point is off the grid.
pub fn Grid.cell_under(self, point: Point) -> (Int, Int)? {
  (across, up) = (@columns_in(@degrees_to(point.longitude)), @rows_to(point.latitude))
  if not (across <= F64(@columns) and 0.0 <= up <= F64(@rows)) { return none }
  (cell_at(across, @columns), cell_at(up, @rows))
}

// No land in the region is higher than this.
pub fn Grid.bound_m(self, region: Region) -> F64 {
  Region { south, north, west, width } = region
  (bottom, top) = (@rows_to(south), @rows_to(north))
  if top < 0.0 or bottom > F64(@rows) { return 0.0 }

  rows = (cell_at(bottom, @rows), cell_at(top, @rows))
  east = @degrees_to(west)
  var highest_m = 0.0
  for turn in turns {
    if not @meets(east + turn, east + turn + width) { continue }
    (left, right) = (@columns_in(east + turn), @columns_in(east + turn + width))
    columns = (cell_at(left, @columns), cell_at(right, @columns))
    highest_m = highest_m.max_ignoring_nan(@heights.bound_m(columns, rows))
  }

  highest_m
}

type Header { values: Map<Text, F64> = Map() }

fn Header.number(self, key: Str) -> F64 {
  value = @values.get(key) else fail Invalid { reason: "the header has no {key}" }
  if not value.is_finite() { fail Invalid { reason: "{key} has to be a number" } }
  value
}

fn Header.count(self, key: Str) -> Size {
  value = @number(key)
  if value.to_int(1, 1 << 30) is some(count) and F64(count) == value { return count }
  fail Invalid { reason: "{key} has to be a count of cells" }
}

fn Header.cell_size(self, key: Str) -> F64 {
  size = @number(if @values.has(key) { key } else { "cellsize" })
  if size <= 0.0 { fail Invalid { reason: "a cell's size has to be above 0" } }
  size
}

// A header gives either the outer corner of the south-western cell, or its middle.
fn Header.edge(self, axis: Str, cell_size: F64) -> F64 {
  if @values.has("{axis}llcenter") { return @number("{axis}llcenter") - cell_size / 2.0 }
  @number("{axis}llcorner")
}

fn split_header(text: Str) -> (Header, Str) {
  var header = Header {}, body = text
  loop {
    (line, rest) = body.cut('\n')
    key = (line.words().first() else break).lower_ascii()
    if not header_keys.has(key) { break }
    if header.values.has(key) { fail Invalid { reason: "the header has {key} twice" } }

    [_, value] = line.words().list()[..] else fail Invalid { reason: "{key} needs one value" }
    header.values[key] = parse_number(value)
    body = rest else ""
  }

  (header, body)
}

fn parse_number(word: Str) -> F64 {
  if word.equals_no_case_ascii("nan") { return F64.nan() }
  word.to_float() else fail Invalid { reason: "{word} isn't a number" }
}

// Coastal grids mark the sea as having no data, or give its depth. Either way it's at sea level.
fn parse_height(word: Str, no_data: F64?) -> F32 {
  height = parse_number(word)
  if no_data is some(mark) and (height == mark or (height.is_nan() and mark.is_nan())) {
    return 0.0
  }

  if not height <= max_height_m { fail Invalid { reason: "{word} isn't a height in metres" } }
  if height > 0.0 { F32(height) } else { 0.0 }
}

fn parse_heights(body: Str, columns: Size, rows: Size, no_data: F64?) -> Heights {
  var heights = List<F32>()
  for word in body.words() { heights.push(parse_height(word, no_data)) }
  if heights.size != columns * rows {
    fail Invalid {
      reason: "the header promises {columns * rows} heights, and there are {heights.size}",
    }
  }

  // The file begins with the northern row, but rows are counted from the south.
  for row in 0..rows / 2 {
    (one, other) = (row * columns, (rows - 1 - row) * columns)
    for column in 0..columns { heights.swap(one + column, other + column) }
  }

  Heights(columns, rows, heights)
}

// A grid whose cells are centred on a pole or the date line sticks out by part of a cell.
fn Grid.fits_on_earth(self) -> Bool {
  Point { latitude: south, longitude: west } = @south_west
  west.abs() <= 360.0
    and F64(@columns - 2) * @cell_width <= 360.0
    and south + @cell_height >= -90.0
    and south + F64(@rows - 1) * @cell_height <= 90.0
}

pub fn parse(text: Str) -> Grid fails Invalid {
  (header, body) = split_header(text.trim_prefix(byte_order_mark))
  (columns, rows) = (header.count("ncols"), header.count("nrows"))
  (cell_width, cell_height) = (header.cell_size("dx"), header.cell_size("dy"))
  south_west = Point {
    latitude: header.edge("y", cell_height),
    longitude: header.edge("x", cell_width),
  }

  heights = parse_heights(body, columns, rows, header.values.get("nodata_value"))
  grid = Grid { south_west, cell_width, cell_height, columns, rows, heights }

  if not grid.fits_on_earth() {
    fail Invalid { reason: "the corner and the cell size have to be in degrees" }
  }

  grid
}
