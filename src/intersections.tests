import random
import ./clipping
import ./geometry { point }

fn random_triangle(edit rng: random.Rng) -> Triangle {
  (x, y, z) = (rng.below(5), rng.below(5), rng.below(3))
  corners = List.filled_by(3, _ => point(x + rng.below(3), y + rng.below(3), z + rng.below(3)))
  Triangle { a: corners[0], b: corners[1], c: corners[2] }
}

test "finds the same pairs as clipping every triangle to every other" {
  var rng = random.new(each(0..40))
  triangles = List.filled_by(rng.below(60), _ => random_triangle(edit rng))
  found = find(triangles)
  for i, first in triangles {
    var expected = List<Int>()
    for j, second in triangles {
      is_pair = j > i and clipping.has_area(first) and clipping.has_area(second)
      if is_pair and clipping.intersect(first, second) { expected.push(j) }
    }

    expect found[i] == expected
  }
}
