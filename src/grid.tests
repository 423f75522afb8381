const three_by_two = """
  ncols 3
  nrows 2
  xllcorner 15
  yllcorner 78
  cellsize 0.5
  NODATA_value 32767
  10 20 30.5
  40 32767 -200
  """

test "the file's first row is the northern one, and the sea is at sea level" {
  grid = parse(three_by_two.replace("\n", each("\n", "\r\n")))
  expect [0, 1, 2].map(column => grid.heights.cell_m(column, 1)) == [10.0, 20.0, 30.5]
  expect [0, 1, 2].map(column => grid.heights.cell_m(column, 0)) == [40.0, 0.0, 0.0]
  expect grid.heights.peak_m == 40.0
  expect grid.layout.middle_of(2, 1) == Point { latitude: 78.75, longitude: 16.25 }
}

test "a grid may give its first cell's middle, have oblong cells, and mark the sea with nan" {
  grid =
    parse("ncols 2\nnrows 1\nxllcenter 180\nyllcenter -77\ndx 2\ndy 1\nnodata_value nan\nnan 5")
  expect grid.layout.middle_of(1, 0) == Point { latitude: -77.0, longitude: -178.0 }
  expect grid.heights.cell_m(0, 0) == 0.0 and grid.heights.cell_m(1, 0) == 5.0
}

test "a grid may begin with a byte-order mark" {
  expect parse("\u{feff}{three_by_two}").heights.peak_m == 40.0
}

test "a damaged grid, or one that isn't in degrees and metres, is refused" {
  (good, bad) = each(
    ("ncols 3\n", ""),
    ("ncols 3", "ncols 3.5"),
    ("ncols 3", "ncols 1000000000"),
    ("ncols 3", "ncols 3\nncols 3"),
    ("cellsize 0.5", "cellsize 0"),
    ("xllcorner 15", "xllcorner 500000"),
    ("yllcorner 78", "yllcorner 8650000"),
    ("30.5", "30.5 1"),
    ("30.5", "high"),
    ("30.5", "nan"),
    ("30.5", "9001"),
  )
  expect parse(three_by_two.replace(good, bad)) fails Invalid { .. }
}

test "a grid of oblong cells may reach a pole or go round the Earth, and no further" {
  (layout, fits) = each(
    ("yllcorner 87\ndx 120\ndy 1", true),
    ("yllcorner -90\ndx 120\ndy 1", true),
    ("yllcorner 89\ndx 0.1\ndy 1", false),
    ("yllcorner -92\ndx 120\ndy 1", false),
    ("yllcorner 0\ndx 400\ndy 1", false),
    ("yllcorner 0\ndx nan\ndy 1", false),
  )
  text = "ncols 3\nnrows 3\nxllcorner 0\n{layout}\n{"0 ".repeat(9)}"
  if fits { expect parse(text) succeeds } else { expect parse(text) fails Invalid { .. } }
}
