import random

test "a bound is as high as every cell in its rectangle, and no higher than those around it" (
  seed: u32,
) {
  var rng = random.new(seed)
  (columns, rows) = (1 + rng.below(70), 1 + rng.below(70))
  heights = List.filled_by(columns * rows, _ => F32(rng.below(100_000)))
  land = Heights(columns, rows, heights)
  expect heights.all(height => F64(height) <= land.peak_m) and heights.has(F32(land.peak_m))
  for _ in 0..20 {
    (left, top) = (rng.below(columns), rng.below(rows))
    (right, bottom) = (left + rng.below(columns - left), top + rng.below(rows - top))
    length = max(right - left, bottom - top)
    var inside = 0.0, around = 0.0
    for i, height in heights {
      (column, row) = (i % columns, i / columns)
      away = max(max(left - column, column - right), max(top - row, row - bottom))
      if away <= 0 { inside = inside.max_ignoring_nan(F64(height)) }
      if away <= length { around = around.max_ignoring_nan(F64(height)) }
    }

    expect inside <= land.bound_m((left, right), (top, bottom)) <= around
  }
}
