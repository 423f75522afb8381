// Returns the drawn delays of 64,000 packets that start `gap_us` apart. Each is from 0 to 7.
fn draws(sender: Side, gap_us: Int) -> List<Int> {
  List.filled_by(64_000, i => draw_ms(7, sender, i * gap_us))
}

// Whether each of the 64 pairs of values comes up about 1,000 times, give or take five deviations.
fn are_unrelated(these: [Int], those: [Int]) -> Bool {
  var counts = List.filled(64, 0)
  for i, value in those { counts[these[i] * 8 + value] += 1 }
  counts.all(count => 840 <= count <= 1160)
}

test "an extra delay says nothing about the next few, in either direction, at any pace" {
  gap_us = each(1, 1000, 20_000, 65_536, 100_000_000)
  (ship, shore) = (draws(:ship, gap_us), draws(:shore, gap_us))
  expect are_unrelated(ship, shore)
  for lag in 1..=4 {
    for (these, those) in [(ship, ship), (shore, shore), (ship, shore), (shore, ship)] {
      expect are_unrelated(these, those[lag..])
    }
  }
}

test "every extra delay up to the most comes up" {
  most = each(0, 1, 30, 1000)
  drawn = Set.of(List.filled_by(20_000, i => draw_ms(most, :ship, i * 20_000)))
  expect drawn.keys().sorted() == List.filled_by(most + 1, ms => ms)
}
