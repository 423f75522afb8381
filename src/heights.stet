// The height of each cell of the terrain, and a quick bound on the highest in any rectangle of
// them.

// A query looks at no more than this many blocks each way.
const max_blocks = 4

// The highest land in each block, row by row.
type Level { columns: Size, rows: Size, heights: List<F32> }

// The first level's blocks are single cells, and each of the rest has blocks twice as wide.
// `peak_m` is the highest of all.
pub type Heights { levels: List<Level>, pub readonly peak_m: F64 }

fn Level.coarser(self) -> Level {
  (columns, rows) = (@columns.ceil_div(2), @rows.ceil_div(2))
  var heights = List.filled(columns * rows, F32(0.0))
  for row in 0..@rows {
    for column, height in @heights[row * @columns..(row + 1) * @columns] {
      edit highest = heights[row / 2 * columns + column / 2]
      if height > highest { highest = height }
    }
  }

  Level { columns, rows, heights }
}

fn Level.highest_m(self, columns: (Int, Int), rows: (Int, Int)) -> F64 {
  var highest: F32 = 0.0
  for row in rows.0..=rows.1 {
    for column in columns.0..=columns.1 {
      height = @heights[row * @columns + column]
      if height > highest { highest = height }
    }
  }

  F64(highest)
}

pub fn Heights.new(columns: Size, rows: Size, take heights: List<F32>) -> Heights {
  var levels: List<Level> = [Level { columns, rows, heights }]
  while levels.last() is some(level) and max(level.columns, level.rows) > max_blocks {
    coarser = level.coarser()
    levels.push(coarser)
  }

  coarsest = levels[levels.size - 1]
  peak_m = coarsest.highest_m((0, coarsest.columns - 1), (0, coarsest.rows - 1))
  Heights { levels, peak_m }
}

pub fn Heights.cell_m(self, column: Int, row: Int) -> F64 {
  cells = @levels[0]
  F64(cells.heights[row * cells.columns + column])
}

// No cell is higher than this, from the first column and row to the last. It may take in cells
// around them, but none that's further away than the rectangle is long.
pub fn Heights.bound_m(self, columns: (Int, Int), rows: (Int, Int)) -> F64 {
  var (first_column, last_column) = columns, (first_row, last_row) = rows, depth = 0
  while max(last_column - first_column, last_row - first_row) >= max_blocks {
    (first_column, last_column) = (first_column / 2, last_column / 2)
    (first_row, last_row) = (first_row / 2, last_row / 2)
    depth += 1
  }

  @levels[depth].highest_m((first_column, last_column), (first_row, last_row))
}
