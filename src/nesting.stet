// Works out which shells are inside which. They have to be closed, and mustn't meet each other or
// themselves. Then a shell is wholly inside another or wholly outside, and any one corner tells.
// The corner that's used is called the shell's probe.
import big { Integer }
import parallel
import ./boxes { Bounds, Entry, Tree, box_of }
import ./geometry { Point, Triangle }
import ./rays { Walls, is_shown_inside, is_shown_outside }

part proofs/nesting

// The triangles may face any way. `six_volume` is positive, and ignores what's inside.
pub data Enclosure { triangles: List<Triangle>, six_volume: Integer }

fn Enclosure.probe(self) -> Point { @triangles[0].a }

// The parent is the smallest shell around this one.
pub data Place { parent: Int?, is_cavity: Bool }

// A ray shows that the inner shell's probe is inside the outer shell.
pub spec fn is_around(shells: [Enclosure], outer: Int, inner: Int) -> Bool {
  opaque

  shells.get(outer) is some(around)
    and probe_of(shells, inner) is some(probe)
    and is_shown_inside(probe, around.triangles)
}

// A ray shows that it's outside.
pub spec fn is_apart(shells: [Enclosure], outer: Int, inner: Int) -> Bool {
  opaque

  shells.get(outer) is some(around)
    and probe_of(shells, inner) is some(probe)
    and is_shown_outside(probe, around.triangles)
}

spec fn probe_of(shells: [Enclosure], shell: Int) -> Point? {
  shells.get(shell)?.triangles.first()?.a
}

pub spec fn size_of(shells: [Enclosure], shell: Int) -> Int {
  if shells.get(shell) is some(enclosure) { enclosure.six_volume.value() } else { 0 }
}

// A parent is another shell that's around this one and no smaller. Any larger shell is apart from
// this one, unless there is a parent that's no larger than that.
pub spec fn is_parent(parent: Int?, shells: [Enclosure], inner: Int) -> Bool {
  (if parent is some(outer) {
    outer != inner
      and is_around(shells, outer, inner)
      and size_of(shells, outer) >= size_of(shells, inner)
  } else {
    true
  })
    and every outer in 0..shells.size {
      if not is_apart(shells, outer, inner) and size_of(shells, outer) > size_of(shells, inner) {
        parent is some(nearest) and size_of(shells, nearest) <= size_of(shells, outer)
      }
    }
}

// A shell in a body is a cavity, and a shell in a cavity or in nothing is a body.
pub spec fn alternates(place: Place, places: [Place]) -> Bool {
  parent = place.parent else return not place.is_cavity
  places.get(parent) is some(around) and place.is_cavity == not around.is_cavity
}

pub spec fn are_places_of(places: [Place], shells: [Enclosure]) -> Bool {
  places.size == shells.size and every shell, place in places {
    is_parent(place.parent, shells, shell) and alternates(place, places)
  }
}

pub fn arrange(shells: [Enclosure]) -> List<Place> {
  claim are_places_of(result, shells)

  smallest_first = by_size(shells)
  parents = find_parents(shells, smallest_first)
  prove every shell in 0..shells.size { is_parent(parents[shell], shells, shell) }

  var places = List.filled(shells.size, Place { parent: none, is_cavity: false })
  for k, shell in reverse smallest_first {
    invariant every j in 0..k {
      places[smallest_first[j]] == Place { parent: none, is_cavity: false }
    }

    invariant every j in k..shells.size {
      places[smallest_first[j]].parent == parents[smallest_first[j]]
        and alternates(places[smallest_first[j]], places)
    }

    if parents[shell] is some(parent) {
      places[shell] = Place { parent, is_cavity: not places[parent].is_cavity }
    }
  }

  places
}

fn by_size(shells: [Enclosure]) -> List<Int> {
  claim result.size == shells.size and is_order(result) and is_smallest_first(result, shells)

  var order = List.filled_by(shells.size, i => i)
  order.sort_with((i, j) => shells[i].six_volume.compare(shells[j].six_volume) < 0)
  order
}

// Each shell in turn adopts the orphans that are inside it. An orphan is a shell that has had its
// turn, so is no larger, and has no parent yet.
fn find_parents(shells: [Enclosure], smallest_first: [Int]) -> List<Int?> {
  proved require smallest_first.size == shells.size and is_order(smallest_first)

  claim are_adopted(result, shells, smallest_first, shells.size)

  probes = tree_of_probes(shells)
  var parents = List<Int?>(), is_orphan = List.filled(shells.size, false)
  parents.grow_to(shells.size, none)
  for done, outer in smallest_first {
    invariant is_orphan.size == shells.size and are_adopted(parents, shells, smallest_first, done)
    invariant every k, shell in smallest_first {
      is_orphan[shell] == (k < done and parents[shell] is none)
    }

    spec earlier_parents = parents
    spec earlier_orphans = is_orphan
    adopted = orphans_inside(shells, outer, probes, is_orphan)
    for count, inner in adopted {
      invariant every shell in 0..shells.size {
        if adopted[..count].has(shell) {
          parents[shell] == outer and not is_orphan[shell]
        } else {
          parents[shell] == earlier_parents[shell] and is_orphan[shell] == earlier_orphans[shell]
        }
      }

      parents[inner] = outer
      is_orphan[inner] = false
    }

    is_orphan[outer] = true
  }

  parents
}

// The tree's ids are positions in `shells`.
fn tree_of_probes(shells: [Enclosure]) -> Tree {
  claim has_probes(result, shells)

  Tree.new(List.filled_by(shells.size, id => Entry { id, bounds: Bounds.at(shells[id].probe()) }))
}

// Narrows the orphans down by the outer shell's box, then by a ray for each group of probes, and
// then by a ray for each probe that's left.
fn orphans_inside(shells: [Enclosure], outer: Int, probes: Tree, is_orphan: [Bool]) -> List<Int> {
  proved require has_probes(probes, shells), is_orphan.size == shells.size

  claim every inner in result {
    is_orphan.get(inner) == true and is_around(shells, outer, inner)
  }

  claim every inner in 0..shells.size {
    if is_orphan[inner] { result.has(inner) or is_apart(shells, outer, inner) }
  }

  triangles = shells[outer].triangles
  bounds = box_of(triangles)
  proof rays.box_has_inside(triangles, bounds)
  if not may_hold_orphan(bounds, probes, is_orphan) {
    proof others_are_apart(shells, outer, probes, is_orphan, [])
    return []
  }

  walls = Walls(triangles, bounds)
  suspects = sift(probes, walls, is_orphan)
  proof others_are_apart(shells, outer, probes, is_orphan, suspects)
  answers = parallel.filled_by(suspects.size, k => walls.surround(shells[suspects[k]].probe()))
  var inside = List<Int>()
  for k, inner in suspects {
    if answers[k] { inside.push(inner) }
  }

  inside
}

// A box with more probes than this isn't searched for an orphan, since it's quicker to sift them.
const few_probes = 64

// Most shells have no orphan in their box, and so needn't have their walls built.
fn may_hold_orphan(bounds: Bounds, probes: Tree, is_orphan: [Bool]) -> Bool {
  proved require probes.is_sound()

  claim result or every entry: Entry {
    if is_orphan_in(probes, entry, is_orphan) { not entry.bounds.touches(bounds) }
  }

  probes.count_touching(bounds, limit: few_probes + 1) > few_probes
    or probes.touching(bounds).any(shell => is_orphan[shell])
}

// Returns the orphans that may be inside the walls. The box of a shell that curves around others
// can hold any number of probes that are outside it, so they're ruled out a branch at a time.
fn sift(probes: Tree, walls: Walls, is_orphan: [Bool]) -> List<Int> {
  proved require probes.is_sound()

  claim every shell in result { is_orphan.get(shell) == true }
  claim has_orphans_inside(result, probes, walls.triangles, is_orphan)

  proof rays.box_has_inside(walls.triangles, walls.bounds)
  if probes is :branch(group, left, right) {
    match walls.locate(group) {
      :outside => return []
      :near_wall => return sift(left, walls, is_orphan) + sift(right, walls, is_orphan)
      :inside => {}
    }
  }

  probes.touching(walls.bounds).filter(shell => is_orphan[shell])
}
