// Works out which shells are inside which. They have to be closed, and mustn't meet each other or
// themselves. Then a shell is wholly inside another or wholly outside, and any one corner tells.
import big { Integer }
import ./boxes { Bounds, Entry, Tree }
import ./geometry { Triangle }
import ./intersections
import ./rays { is_inside }

// The triangles may face any way. `six_volume` is positive, and ignores what's inside.
pub data Enclosure { triangles: List<Triangle>, six_volume: Integer }

// The parent is the smallest shell around this one.
pub data Place { parent: Int?, is_cavity: Bool }

pub fn arrange(shells: [Enclosure]) -> List<Place> {
  claim result.size == shells.size

  var smallest_first = List.filled_by(shells.size, i => i)
  smallest_first.sort_with((i, j) => shells[i].six_volume.compare(shells[j].six_volume) < 0)
  parents = find_parents(shells, smallest_first)

  // A shell in a body is a cavity, and a shell in a cavity is a body again.
  var places = List.filled(shells.size, Place { parent: none, is_cavity: false })
  for shell in reverse smallest_first {
    if parents[shell] is some(parent) {
      places[shell] = Place { parent, is_cavity: not places[parent].is_cavity }
    }
  }

  places
}

// Each shell in turn adopts the smaller ones that are inside it and have no parent yet.
fn find_parents(shells: [Enclosure], smallest_first: [Int]) -> List<Int?> {
  probes = shells.map(shell => shell.triangles[0].a)
  probe_tree =
    Tree.new(List.filled_by(probes.size, id => Entry { id, bounds: Bounds.at(probes[id]) }))
  var parents = List<Int?>(), is_orphan = List.filled(shells.size, false)
  parents.grow_to(shells.size, none)
  for outer in smallest_first {
    triangles = shells[outer].triangles
    var bounds = Bounds.at(probes[outer])
    for triangle in triangles { bounds = bounds.joined(Bounds.of(triangle)) }
    candidates = probe_tree.touching(bounds).filter(inner => is_orphan[inner])
    is_orphan[outer] = true
    if candidates.is_empty() { continue }

    tree = intersections.tree_of(triangles)
    for inner in candidates {
      if not is_inside(probes[inner], triangles, tree) { continue }
      parents[inner] = outer
      is_orphan[inner] = false
    }
  }

  parents
}
