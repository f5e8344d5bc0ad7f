import random

fn random_bounds(edit rng: random.Rng) -> Bounds {
  low = point(rng.below(20), rng.below(20), rng.below(20))
  Bounds { low, high: point(low.x + rng.below(6), low.y + rng.below(6), low.z + rng.below(6)) }
}

fn have_common_point(a: Bounds, b: Bounds) -> Bool {
  Axis.all.all(
    axis => max(a.low.along(axis), b.low.along(axis)) <= min(a.high.along(axis), b.high.along(axis))
  )
}

test "finds each box that touches the target, once" (seed: Int, count: u8) {
  var rng = random.new(seed)
  entries = List.filled_by(count, id => Entry { id, bounds: random_bounds(edit rng) })
  target = random_bounds(edit rng)
  expected = entries.filter(entry => have_common_point(entry.bounds, target)).map(entry => entry.id)
  expect Tree.new(entries).touching(target).sorted() == expected
}

test "copes with many copies of the largest box" {
  (low, high) = (Int.min_value(), Int.max_value())
  bounds = Bounds { low: point(low, low, low), high: point(high, high, high) }
  tree = Tree.new(List.filled_by(1000, id => Entry { id, bounds }))
  expect tree.touching(Bounds.at(bounds.high)).size == 1000
}

test "copes with boxes at every scale" {
  var spots: List<Point> = [point(Int.min_value(), 0, 0), point(Int.max_value(), 0, 0)]
  for bits in 0..63 {
    spots.extend([point(1 << bits, 0, 0), point(0, 1 << bits, 0), point(0, 0, 1 << bits)])
  }

  tree = Tree.new(List.filled_by(spots.size, id => Entry { id, bounds: Bounds.at(spots[id]) }))
  for id, spot in spots { expect tree.touching(Bounds.at(spot)) == [id] }
}
