part of nesting

// `order` has each number below its size once.
spec fn is_order(order: [Int]) -> Bool {
  (every shell in order { 0 <= shell < order.size })
    and (every k in 0..order.size {
      every j in 0..k { order[j] != order[k] }
    })
    and every shell in 0..order.size { order.has(shell) }
}

// The first place after k and before `end` in the order whose shell is around the one at k, or
// `end`.
spec fn first_around(shells: [Enclosure], order: [Int], k: Int, end: Int) -> Int {
  require 0 <= k < order.size and end <= order.size
  decreases max(end, 0)

  claim result <= end
    and (result == end or (k < result and is_around(shells, order[result], order[k])))
  claim every j in k + 1..result { not is_around(shells, order[j], order[k]) }

  if end <= k + 1 { return end }
  earlier = first_around(shells, order, k, end - 1)
  if earlier < end - 1 or is_around(shells, order[end - 1], order[k]) { earlier } else { end }
}

// The first `end` shells in the order have adopted those that they should.
spec fn are_adopted(parents: [Int?], shells: [Enclosure], order: [Int], end: Int) -> Bool {
  parents.size == order.size and 0 <= end <= order.size and every k, shell in order {
    parents.get(shell) is some(parent)
      and if first_around(shells, order, k, end) < end {
        parent == order[first_around(shells, order, k, end)]
      } else {
        parent is none
      }
  }
}

proof fn ray_stays_in_box(triangles: [Triangle], bounds: Bounds, p: Point) {
  require is_box_of(bounds, triangles)

  claim surrounds(triangles, p) == (Bounds.at(p).touches(bounds) and is_crossed_oddly(triangles, p))

  prove every t in triangles {
    if crosses(p, t) { bounds.touches(ray_from(p)) }
  } by {
    crossed_box_is_on_ray(p, t)
  }
}

spec fn is_box_of(bounds: Bounds, triangles: [Triangle]) -> Bool {
  (every t in triangles { bounds.covers(Bounds.of(t)) })
    and any t in triangles { Bounds.of(t).low.x == bounds.low.x }
}

spec fn has_probes(tree: Tree, shells: [Enclosure]) -> Bool {
  tree.is_sound() and every entry: Entry {
    tree.holds(entry)
      == (shells.get(entry.id) is some(shell)
        and shell.triangles.first() is some(first)
        and entry.bounds == Bounds.at(first.a))
  }
}

proof fn search_finds_probe(tree: Tree, shells: [Enclosure], bounds: Bounds, inner: Int) {
  require has_probes(tree, shells)

  claim boxes.ids_touching(tree.entries(), bounds).has(inner)
    == (shells.get(inner) is some(shell)
      and shell.triangles.first() is some(first)
      and Bounds.at(first.a).touches(bounds))

  if shells.get(inner) is some(shell) and shell.triangles.first() is some(first) {
    prove tree.entries().has(Entry { id: inner, bounds: Bounds.at(first.a) })
  }
}

spec fn is_smallest_first(order: [Int], shells: [Enclosure]) -> Bool {
  every k in 0..order.size {
    every j in 0..k { size_of(shells, order[j]) <= size_of(shells, order[k]) }
  }
}
