// Finds every pair of triangles in a model that intersect.
import parallel
import ./boxes { Bounds, Entry, Tree }
import ./contact
import ./geometry { Axis, Triangle }
import ./overlap {
  Meeting, Weights, are_intersecting, are_later_collisions, collide, meet_elsewhere,
}

part proofs/intersections

// Testing the boxes changes no answer, because triangles that meet have boxes that touch.
fn clash(first: Triangle, second: Triangle) -> Bool {
  claim result == collide(first, second)

  proof meeting_boxes_touch(first, second)
  first.has_area()
    and second.has_area()
    and Bounds.of(second).touches(Bounds.of(first))
    and contact.intersect(first, second)
}

// For each triangle, returns the later ones that it intersects, in order.
pub fn find(triangles: [Triangle]) -> List<List<Int>> {
  claim result.size == triangles.size
  claim every i in 0..triangles.size { are_later_collisions(result[i], triangles, i) }

  tree = tree_of(triangles)
  parallel.filled_by(triangles.size, i => later_clashes(triangles, tree, i))
}

spec fn indexes(tree: Tree, triangles: [Triangle]) -> Bool {
  tree.is_sound()
    and every id in 0..triangles.size { tree.holds(Entry { id, bounds: Bounds.of(triangles[id]) }) }
}

// Returns a tree whose ids are positions in `triangles`.
pub fn tree_of(triangles: [Triangle]) -> Tree {
  claim indexes(result, triangles)

  Tree.new(List.filled_by(triangles.size, id => Entry { id, bounds: Bounds.of(triangles[id]) }))
}

fn later_clashes(triangles: [Triangle], tree: Tree, i: Int) -> List<Int> {
  require 0 <= i < triangles.size
  proved require indexes(tree, triangles)

  claim are_later_collisions(result, triangles, i)

  prove every j in 0..triangles.size {
    if collide(triangles[i], triangles[j]) {
      Bounds.of(triangles[j]).touches(Bounds.of(triangles[i]))
    }
  } by {
    meeting_boxes_touch(triangles[i], triangles[j])
  }

  nearby = tree.touching(Bounds.of(triangles[i]))
  nearby.filter(j => j > i and clash(triangles[i], triangles[j])).sorted()
}
