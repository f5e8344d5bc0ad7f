part of nesting

// `order` has each number below its size once.
spec fn is_order(order: [Int]) -> Bool {
  (every shell in order { 0 <= shell < order.size })
    and (every k in 0..order.size {
      every j in 0..k { order[j] != order[k] }
    })
    and every shell in 0..order.size { order.has(shell) }
}

// The shells after k in the order, and before `end`, are all apart from the one at k.
spec fn are_apart(shells: [Enclosure], order: [Int], k: Int, end: Int) -> Bool {
  0 <= k < order.size
    and end <= order.size
    and every j in k + 1..end { is_apart(shells, order[j], order[k]) }
}

// The first `end` shells in the order have adopted those that they should.
spec fn are_adopted(parents: [Int?], shells: [Enclosure], order: [Int], end: Int) -> Bool {
  parents.size == order.size and 0 <= end <= order.size and every k, shell in order {
    parents.get(shell) is some(parent)
      and if parent is some(outer) {
        is_around(shells, outer, shell)
          and any j in k + 1..end { order[j] == outer and are_apart(shells, order, k, j) }
      } else {
        are_apart(shells, order, k, end)
      }
  }
}

spec fn has_probes(tree: Tree, shells: [Enclosure]) -> Bool {
  tree.is_sound() and (every shell in shells { shell.triangles.size > 0 }) and every entry: Entry {
    tree.holds(entry)
      == (shells.get(entry.id) is some(shell)
        and shell.triangles.first() is some(first)
        and entry.bounds == Bounds.at(first.a))
  }
}

spec fn probe_entry(shells: [Enclosure], shell: Int) -> Entry {
  require 0 <= shell < shells.size and shells[shell].triangles.size > 0

  Entry { id: shell, bounds: Bounds.at(shells[shell].triangles[0].a) }
}

spec fn has_all_inside(suspects: [Int], shells: [Enclosure], outer: Int) -> Bool {
  every inner in 0..shells.size { suspects.has(inner) or is_apart(shells, outer, inner) }
}

proof fn box_has_all_inside(
  tree: Tree,
  shells: [Enclosure],
  outer: Int,
  bounds: Bounds,
  found: [Int],
) {
  require has_probes(tree, shells),
    0 <= outer < shells.size,
    is_box_of(bounds, shells[outer].triangles)
  require every entry: Entry {
    if tree.holds(entry) and entry.bounds.touches(bounds) { found.has(entry.id) }
  }

  claim has_all_inside(found, shells, outer)

  prove every inner in 0..shells.size { found.has(inner) or is_apart(shells, outer, inner) } by {
    prove tree.holds(probe_entry(shells, inner))
    rays.box_has_inside(shells[outer].triangles, bounds, shells[inner].triangles[0].a)
  }
}

spec fn is_smallest_first(order: [Int], shells: [Enclosure]) -> Bool {
  every k in 0..order.size {
    every j in 0..k { size_of(shells, order[j]) <= size_of(shells, order[k]) }
  }
}
