// Finds every pair of triangles in a model that intersect.
import parallel
import ./boxes { Bounds, Entry, Tree }
import ./contact
import ./geometry { Axis, Triangle }
import ./overlap {
  Meeting, Weights, are_intersecting, are_later_collisions, collide, meet_elsewhere,
}

part proofs/intersections

// Testing the boxes changes no answer, because triangles that meet have boxes that touch.
fn clash(first: Triangle, second: Triangle) -> Bool {
  claim result == collide(first, second)

  proof meeting_boxes_touch(first, second)
  first.has_area()
    and second.has_area()
    and Bounds.of(second).touches(Bounds.of(first))
    and contact.intersect(first, second)
}

// For each triangle, returns the later ones that it intersects, in order.
pub fn find(triangles: [Triangle]) -> List<List<Int>> {
  claim result.size == triangles.size
  claim every i in 0..triangles.size { are_later_collisions(result[i], triangles, i) }

  tree = tree_of(triangles)
  parallel.filled_by(triangles.size, i => later_clashes(triangles, tree, i))
}

pub spec fn entries_of(triangles: [Triangle]) -> [Entry] {
  opaque

  claim result.size == triangles.size
  claim every id, entry in result { entry.id == id and entry.bounds == Bounds.of(triangles[id]) }

  range_list(0, triangles.size).map(id => Entry { id, bounds: Bounds.of(triangles[id]) })
}

pub spec fn indexes(tree: Tree, triangles: [Triangle]) -> Bool {
  tree.is_sound()
    and (every id in 0..triangles.size {
      tree.holds(Entry { id, bounds: Bounds.of(triangles[id]) })
    })
    and is_permutation(tree.entries(), entries_of(triangles))
}

// Returns a tree whose ids are positions in `triangles`.
pub fn tree_of(triangles: [Triangle]) -> Tree {
  claim indexes(result, triangles)

  entries = List.filled_by(triangles.size, id => Entry { id, bounds: Bounds.of(triangles[id]) })
  Tree.new(entries)
}

fn later_clashes(triangles: [Triangle], tree: Tree, i: Int) -> List<Int> {
  require 0 <= i < triangles.size
  proved require indexes(tree, triangles)

  claim are_later_collisions(result, triangles, i)

  // A coarse grid can pile a whole model on one point, where each search would find all of it.
  if not triangles[i].has_area() { return [] }

  prove every j in 0..triangles.size {
    if collide(triangles[i], triangles[j]) {
      Bounds.of(triangles[j]).touches(Bounds.of(triangles[i]))
    }
  } by {
    meeting_boxes_touch(triangles[i], triangles[j])
  }

  nearby = tree.touching(Bounds.of(triangles[i]))
  nearby.filter(j => j > i and clash(triangles[i], triangles[j])).sorted()
}
