// Says quickly how high the land can be in any rectangle of cells.

// A query looks at no more than this many blocks each way.
const max_blocks = 4

// The highest land in each block, row by row.
type Level { columns: Size, rows: Size, heights: List<F32> }

// The first level's blocks are single cells, and each of the rest has blocks twice as wide.
pub type Peaks { levels: List<Level> }

fn Level.coarser(self) -> Level {
  (columns, rows) = (@columns.ceil_div(2), @rows.ceil_div(2))
  var heights = List.filled(columns * rows, F32(0.0))
  for row in 0..@rows {
    for column, height in @heights[row * @columns..(row + 1) * @columns] {
      edit highest = heights[row / 2 * columns + column / 2]
      if height > highest { highest = height }
    }
  }

  Level { columns, rows, heights }
}

pub fn Peaks.new(columns: Size, rows: Size, take heights: List<F32>) -> Peaks {
  var levels: List<Level> = [Level { columns, rows, heights }]
  while levels.last() is some(level) and max(level.columns, level.rows) > max_blocks {
    coarser = level.coarser()
    levels.push(coarser)
  }

  Peaks { levels }
}

pub fn Peaks.height_m(self, column: Int, row: Int) -> F64 {
  cells = @levels[0]
  F64(cells.heights[row * cells.columns + column])
}

// No cell is higher than this, from the first column and row to the last. It may take in cells
// around them, but none that's further away than the rectangle is long.
pub fn Peaks.bound_m(self, columns: (Int, Int), rows: (Int, Int)) -> F64 {
  var (first_column, last_column) = columns, (first_row, last_row) = rows, depth = 0
  while max(last_column - first_column, last_row - first_row) >= max_blocks {
    (first_column, last_column) = (first_column / 2, last_column / 2)
    (first_row, last_row) = (first_row / 2, last_row / 2)
    depth += 1
  }

  level = @levels[depth]
  var highest: F32 = 0.0
  for row in first_row..=last_row {
    for column in first_column..=last_column {
      height = level.heights[row * level.columns + column]
      if height > highest { highest = height }
    }
  }

  F64(highest)
}
