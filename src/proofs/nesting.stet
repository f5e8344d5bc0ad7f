part of nesting

// `order` has each number below its size once.
spec fn is_order(order: [Int]) -> Bool {
  (every shell in order { 0 <= shell < order.size })
    and (every k in 0..order.size {
      every j in 0..k { order[j] != order[k] }
    })
    and every shell in 0..order.size { order.has(shell) }
}

// The shells after k in the order, and before `end`, are all apart from the one at k.
spec fn are_apart(shells: [Enclosure], order: [Int], k: Int, end: Int) -> Bool {
  0 <= k < order.size
    and end <= order.size
    and every j in k + 1..end { is_apart(shells, order[j], order[k]) }
}

// The first `end` shells in the order have adopted those that they should.
spec fn are_adopted(parents: [Int?], shells: [Enclosure], order: [Int], end: Int) -> Bool {
  parents.size == order.size and 0 <= end <= order.size and every k, shell in order {
    parents.get(shell) is some(parent)
      and if parent is some(outer) {
        is_around(shells, outer, shell)
          and any j in k + 1..end { order[j] == outer and are_apart(shells, order, k, j) }
      } else {
        are_apart(shells, order, k, end)
      }
  }
}

// The tree has each shell's probe, and nothing else.
spec fn has_probes(probes: Tree, shells: [Enclosure]) -> Bool {
  probes.is_sound()
    and (every shell in shells { shell.triangles.size > 0 })
    and every entry: Entry {
      probes.holds(entry)
        == (probe_of(shells, entry.id) is some(probe) and entry.bounds == Bounds.at(probe))
    }
}

// The entry is an orphan's probe, and is in the tree.
spec fn is_orphan_in(probes: Tree, entry: Entry, is_orphan: [Bool]) -> Bool {
  probes.holds(entry)
    and is_orphan.get(entry.id) == true
    and entry.bounds == Bounds.at(entry.bounds.low)
}

// Each orphan in the tree is a suspect, unless it's shown to be outside the triangles.
spec fn has_orphans_inside(
  suspects: [Int],
  probes: Tree,
  triangles: [Triangle],
  is_orphan: [Bool],
) -> Bool {
  every entry: Entry {
    if is_orphan_in(probes, entry, is_orphan) {
      suspects.has(entry.id) or is_shown_outside(entry.bounds.low, triangles)
    }
  }
}

proof fn others_are_apart(
  shells: [Enclosure],
  outer: Int,
  probes: Tree,
  is_orphan: [Bool],
  suspects: [Int],
) {
  require has_probes(probes, shells), is_orphan.size == shells.size, 0 <= outer < shells.size
  require has_orphans_inside(suspects, probes, shells[outer].triangles, is_orphan)

  claim every inner in 0..shells.size {
    if is_orphan[inner] { suspects.has(inner) or is_apart(shells, outer, inner) }
  } by {
    if probe_of(shells, inner) is some(probe) {
      prove probes.holds(Entry { id: inner, bounds: Bounds.at(probe) })
    }
  }
}

spec fn is_smallest_first(order: [Int], shells: [Enclosure]) -> Bool {
  every k in 0..order.size {
    every j in 0..k { size_of(shells, order[j]) <= size_of(shells, order[k]) }
  }
}
