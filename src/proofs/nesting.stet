part of nesting

// `order` has each number below its size once.
spec fn is_order(order: [Int]) -> Bool {
  (every shell in order { 0 <= shell < order.size })
    and (every k in 0..order.size {
      every j in 0..k { order[j] != order[k] }
    })
    and every shell in 0..order.size { order.has(shell) }
}

// The shells after k in the order, and before `end`, are all apart from the one at k.
spec fn are_apart(shells: [Enclosure], order: [Int], k: Int, end: Int) -> Bool {
  0 <= k < order.size
    and end <= order.size
    and every j in k + 1..end { is_apart(shells, order[j], order[k]) }
}

// The first `end` shells in the order have adopted those that they should.
spec fn are_adopted(parents: [Int?], shells: [Enclosure], order: [Int], end: Int) -> Bool {
  parents.size == order.size and 0 <= end <= order.size and every k, shell in order {
    parents.get(shell) is some(parent)
      and if parent is some(outer) {
        is_around(shells, outer, shell)
          and any j in k + 1..end { order[j] == outer and are_apart(shells, order, k, j) }
      } else {
        are_apart(shells, order, k, end)
      }
  }
}

// A point that's beyond the box on one axis has a ray along another that misses everything.
proof fn box_has_inside(triangles: [Triangle], bounds: Bounds, p: Point) {
  require is_box_of(bounds, triangles)

  claim Bounds.at(p).touches(bounds) or is_shown(false, triangles, p)

  if not Bounds.at(p).touches(bounds) {
    ray = Ray { start: p, axis: if bounds.low.x <= p.x <= bounds.high.x { :x } else { :y } }
    prove every t in triangles { not crosses(ray, t) } by { crossed_box_is_on_ray(ray, t) }
    prove not is_crossed_oddly(triangles, ray)
  }
}

spec fn is_box_of(bounds: Bounds, triangles: [Triangle]) -> Bool {
  every t in triangles { bounds.covers(Bounds.of(t)) }
}

spec fn has_probes(tree: Tree, shells: [Enclosure]) -> Bool {
  tree.is_sound() and (every shell in shells { shell.triangles.size > 0 }) and every entry: Entry {
    tree.holds(entry)
      == (shells.get(entry.id) is some(shell)
        and shell.triangles.first() is some(first)
        and entry.bounds == Bounds.at(first.a))
  }
}

proof fn search_finds_probe(tree: Tree, shells: [Enclosure], bounds: Bounds, inner: Int) {
  require has_probes(tree, shells)

  claim boxes.ids_touching(tree.entries(), bounds).has(inner)
    == (shells.get(inner) is some(shell)
      and shell.triangles.first() is some(first)
      and Bounds.at(first.a).touches(bounds))

  if shells.get(inner) is some(shell) and shell.triangles.first() is some(first) {
    prove tree.entries().has(Entry { id: inner, bounds: Bounds.at(first.a) })
  }
}

spec fn is_smallest_first(order: [Int], shells: [Enclosure]) -> Bool {
  every k in 0..order.size {
    every j in 0..k { size_of(shells, order[j]) <= size_of(shells, order[k]) }
  }
}
