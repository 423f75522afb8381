// Reads the terrain from an Esri ASCII grid whose coordinates are degrees.
import ./heights { Heights }
import ./input { Invalid }
import ./layout { Layout }
import ./sphere { Point }

const max_height_m = 9000.0  // Nothing on the Earth is higher, so such a grid isn't in metres.
const byte_order_mark = "\u{feff}"

const header_keys: List<Text> = [
  "ncols", "nrows", "xllcorner", "yllcorner", "xllcenter", "yllcenter", "cellsize", "dx", "dy",
  "nodata_value",
]

pub data Grid { layout: Layout, heights: Heights }

type Header { values: Map<Text, F64> = Map() }

fn Header.number(self, key: Str) -> F64 {
  value = @values.get(key) else fail Invalid { reason: "the header has no {key}" }
  if not value.is_finite() { fail Invalid { reason: "{key} has to be a number" } }
  value
}

fn Header.count(self, key: Str) -> Size {
  value = @number(key)
  if value.to_int(1, 1 << 30) is some(count) and F64(count) == value { return count }
  fail Invalid { reason: "{key} has to be a count of cells" }
}

fn Header.cell_size(self, key: Str) -> F64 {
  size = @number(if @values.has(key) { key } else { "cellsize" })
  if size <= 0.0 { fail Invalid { reason: "a cell's size has to be above 0" } }
  size
}

// A header gives either the outer corner of the south-western cell, or its middle.
fn Header.edge(self, axis: Str, cell_size: F64) -> F64 {
  if @values.has("{axis}llcenter") { return @number("{axis}llcenter") - cell_size / 2.0 }
  @number("{axis}llcorner")
}

fn split_header(text: Str) -> (Header, Str) {
  var header = Header {}, body = text
  loop {
    (line, rest) = body.cut('\n')
    key = (line.words().first() else break).lower_ascii()
    if not header_keys.has(key) { break }
    if header.values.has(key) { fail Invalid { reason: "the header has {key} twice" } }

    [_, value] = line.words().list()[..] else fail Invalid { reason: "{key} needs one value" }
    header.values[key] = parse_number(value)
    body = rest else ""
  }

  (header, body)
}

fn parse_number(word: Str) -> F64 {
  if word.equals_no_case_ascii("nan") { return F64.nan() }
  word.to_float() else fail Invalid { reason: "{word} isn't a number" }
}

// Coastal grids mark the sea as having no data, or give its depth. Either way it's at sea level.
fn parse_height(word: Str, no_data: F64?) -> F32 {
  height = parse_number(word)
  if no_data is some(mark) and (height == mark or (height.is_nan() and mark.is_nan())) {
    return 0.0
  }

  if not height <= max_height_m { fail Invalid { reason: "{word} isn't a height in metres" } }
  if height > 0.0 { F32(height) } else { 0.0 }
}

fn parse_heights(body: Str, columns: Size, rows: Size, no_data: F64?) -> Heights {
  var heights = List<F32>()
  for word in body.words() { heights.push(parse_height(word, no_data)) }
  if heights.size != columns * rows {
    fail Invalid {
      reason: "the header promises {columns * rows} heights, and there are {heights.size}",
    }
  }

  // The file begins with the northern row, but rows are counted from the south.
  for row in 0..rows / 2 {
    (one, other) = (row * columns, (rows - 1 - row) * columns)
    for column in 0..columns { heights.swap(one + column, other + column) }
  }

  Heights(columns, rows, heights)
}

pub fn parse(text: Str) -> Grid fails Invalid {
  (header, body) = split_header(text.trim_prefix(byte_order_mark))
  (columns, rows) = (header.count("ncols"), header.count("nrows"))
  (cell_width, cell_height) = (header.cell_size("dx"), header.cell_size("dy"))
  south_west = Point {
    latitude: header.edge("y", cell_height),
    longitude: header.edge("x", cell_width),
  }

  heights = parse_heights(body, columns, rows, header.values.get("nodata_value"))
  layout = Layout { south_west, cell_width, cell_height, columns, rows }
  if not layout.fits_on_earth() {
    fail Invalid { reason: "the corner and the cell size have to be in degrees" }
  }

  Grid { layout, heights }
}
