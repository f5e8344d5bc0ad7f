// Finds every pair of triangles in a model that intersect.
import parallel
import ./boxes { Bounds, Entry, Tree }
import ./contact
import ./geometry { Triangle }

// Triangles without area are left out, since they're faults already. Testing the boxes changes no
// answer, because triangles that meet have boxes that touch.
pub fn clash(first: Triangle, second: Triangle) -> Bool {
  first.has_area()
    and second.has_area()
    and Bounds.of(second).touches(Bounds.of(first))
    and contact.intersect(first, second)
}

// For each triangle, returns the later ones that it intersects, in order.
pub fn find(triangles: [Triangle]) -> List<List<Int>> {
  claim result.size == triangles.size
  claim every i in 0..triangles.size {
    every j in i + 1..triangles.size { result[i].has(j) == clash(triangles[i], triangles[j]) }
  }

  tree = tree_of(triangles)
  parallel.filled_by(triangles.size, i => later_clashes(triangles, tree, i))
}

spec fn indexes(tree: Tree, triangles: [Triangle]) -> Bool {
  tree.is_sound()
    and every id in 0..triangles.size { tree.holds(Entry { id, bounds: Bounds.of(triangles[id]) }) }
}

// Returns a tree whose ids are positions in `triangles`.
pub fn tree_of(triangles: [Triangle]) -> Tree {
  claim indexes(result, triangles)

  Tree.new(List.filled_by(triangles.size, id => Entry { id, bounds: Bounds.of(triangles[id]) }))
}

fn later_clashes(triangles: [Triangle], tree: Tree, i: Int) -> List<Int> {
  require 0 <= i < triangles.size
  proved require indexes(tree, triangles)

  claim every j in i + 1..triangles.size { result.has(j) == clash(triangles[i], triangles[j]) }

  nearby = tree.touching(Bounds.of(triangles[i]))
  nearby.filter(j => j > i and clash(triangles[i], triangles[j])).sorted()
}
