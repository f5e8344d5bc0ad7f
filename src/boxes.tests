import random

fn random_bounds(edit rng: random.Rng) -> Bounds {
  low = point(rng.below(20), rng.below(20), rng.below(20))
  Bounds { low, high: point(low.x + rng.below(6), low.y + rng.below(6), low.z + rng.below(6)) }
}

fn have_common_point(a: Bounds, b: Bounds) -> Bool {
  Axis.all.all(
    axis => max(a.low.along(axis), b.low.along(axis)) <= min(a.high.along(axis), b.high.along(axis))
  )
}

test "finds each box that touches the target, once" (seed: Int, count: u8) {
  var rng = random.new(seed)
  entries = List.filled_by(count, id => Entry { id, bounds: random_bounds(edit rng) })
  target = random_bounds(edit rng)
  expected = entries.filter(entry => have_common_point(entry.bounds, target)).map(entry => entry.id)
  tree = Tree.new(entries)
  expect tree.touching(target).sorted() == expected
  for limit in 0..=expected.size + 1 {
    expect tree.count_touching(target, limit) == min(expected.size, limit)
  }
}

test "copes with many copies of the largest box" {
  (low, high) = (Int.min_value(), Int.max_value())
  bounds = Bounds { low: point(low, low, low), high: point(high, high, high) }
  tree = Tree.new(List.filled_by(1000, id => Entry { id, bounds }))
  expect tree.touching(Bounds.at(bounds.high)).size == 1000
}

test "copes with boxes at every scale" {
  var spots: List<Point> = [point(Int.min_value(), 0, 0), point(Int.max_value(), 0, 0)]
  for bits in 0..63 {
    spots.extend([point(1 << bits, 0, 0), point(0, 1 << bits, 0), point(0, 0, 1 << bits)])
  }

  tree = Tree.new(List.filled_by(spots.size, id => Entry { id, bounds: Bounds.at(spots[id]) }))
  for id, spot in spots { expect tree.touching(Bounds.at(spot)) == [id] }
}

// The mean number of boxes that are tried in a search for one of these.
fn search_cost(boxes: [Bounds]) -> Int {
  tree = Tree.new(List.filled_by(boxes.size, id => Entry { id, bounds: boxes[id] }))
  boxes.sum(target => tree.boxes_tried(target, Int.max_value())) / boxes.size
}

// The tests below have 4,096 boxes that don't touch. A perfect tree would try 24 for each search.
const max_search_cost = 48

test "pins of uneven height are quick to search" {
  var rng = random.new(1)
  pins = List.filled_by(4096, i => {
    (x, y) = (2 * (i % 64), 2 * (i / 64))
    Bounds { low: point(x, y, 0), high: point(x + 1, y + 1, 1 + rng.below(1_000_000)) }
  })

  expect search_cost(pins) <= max_search_cost
}

// Returns a random stretch of the `index`th cell in a row of cells of this size.
fn random_span(index: Int, size: Int, edit rng: random.Rng) -> (Int, Int) {
  (a, b) = (rng.below(size), rng.below(size))
  (index * size + min(a, b), index * size + max(a, b))
}

fn spanning(x: (Int, Int), y: (Int, Int), z: (Int, Int)) -> Bounds {
  Bounds { low: point(x.0, y.0, z.0), high: point(x.1, y.1, z.1) }
}

test "a grid of boxes is quick to search, whatever its proportions and theirs" (seed: Int) {
  var rng = random.new(seed)
  (x_bits, xy_bits) = random_span(0, 13, edit rng)
  sizes = List.filled_by(3, _ => 1 << rng.below(50))
  boxes = List.filled_by(4096, i => {
    x = random_span(i % (1 << x_bits), sizes[0], edit rng)
    y = random_span((i % (1 << xy_bits)) >> x_bits, sizes[1], edit rng)
    spanning(x, y, random_span(i >> xy_bits, sizes[2], edit rng))
  })

  expect search_cost(boxes) <= max_search_cost
}
