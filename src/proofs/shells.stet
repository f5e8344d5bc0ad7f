// Sides that are joined do run on into each other, and the sides across each edge are joined.
part of shells

spec fn opposite(side: Int) -> Int {
  if side % 2 == 0 { side + 1 } else { side - 1 }
}

spec fn are_linked(triangles: [Triangle], j: Int, k: Int) -> Bool {
  opaque

  are_one_side(triangles, j, k) and in_one_shell(triangles, j / 2, k / 2)
}

proof fn links_chain(triangles: [Triangle], i: Int, j: Int, k: Int) {
  claim are_linked(triangles, i, i)
  claim if are_linked(triangles, i, j) { are_linked(triangles, j, i) }
  claim if are_linked(triangles, i, j) and are_linked(triangles, j, k) {
    are_linked(triangles, i, k)
  }
}

spec fn only_links(sides: UnionFind, triangles: [Triangle]) -> Bool {
  every k in 0..2 * triangles.size {
    0 <= sides.smallest_in_set(k) <= k
      and are_linked(triangles, k, sides.smallest_in_set(k))
      and sides.smallest_in_set(sides.smallest_in_set(k)) == sides.smallest_in_set(k)
  }
}

spec fn are_joined(sides: UnionFind, j: Int, k: Int) -> Bool {
  sides.smallest_in_set(j) == sides.smallest_in_set(k)
}

spec fn keeps_sets(sides: UnionFind, earlier: UnionFind) -> Bool {
  every j: Int {
    every k: Int {
      if are_joined(earlier, j, k) { are_joined(sides, j, k) }
    }
  }
}

// If two sides are joined, so are their opposites.
spec fn is_symmetric(sides: UnionFind, count: Int) -> Bool {
  every j in 0..count {
    every k in 0..count {
      if are_joined(sides, j, k) { are_joined(sides, opposite(j), opposite(k)) }
    }
  }
}

// The side of the second face that the first one's front runs on into.
spec fn side_across(mesh: Mesh, edge: Edge, first: Int, second: Int) -> Int {
  (some(s), some(t)) = (mesh.faces.get(first), mesh.faces.get(second)) else return 0
  2 * second + Int(runs_upward(s, edge) == runs_upward(t, edge))
}

spec fn joins_edge(sides: UnionFind, mesh: Mesh, edge: Edge, faces: [Int]) -> Bool {
  faces.size != 2 or are_joined(sides, 2 * faces[0], side_across(mesh, edge, faces[0], faces[1]))
}

proof fn crossing_is_right(mesh: Mesh, edge: Edge, first: Int, second: Int, p: Point, q: Point) {
  require edge.is_in(mesh), are_neighbors(mesh.triangles, first, second, p, q)
  require (mesh.points[edge.low], mesh.points[edge.high]) == (p, q)
    or (mesh.points[edge.low], mesh.points[edge.high]) == (q, p)

  claim side_across(mesh, edge, first, second)
    == 2 * second + Int(disagree(mesh.triangles, first, second, p, q))

  prove along(mesh.triangles, p, q).has(first) and along(mesh.triangles, p, q).has(second)

  runs_match(mesh, edge, first)
  runs_match(mesh, edge, second)
}

proof fn runs_match(mesh: Mesh, edge: Edge, index: Int) {
  require edge.is_in(mesh), 0 <= index < mesh.faces.size

  claim runs_upward(mesh.faces[index], edge)
    == runs(mesh.triangles[index], mesh.points[edge.low], mesh.points[edge.high])
}

proof fn edge_links(mesh: Mesh, edges: Edges, edge: Edge, first: Int, second: Int) {
  require are_edges_of(edges, mesh), listed(edges, edge) == [first, second]

  spec across = side_across(mesh, edge, first, second)
  claim 0 <= first < mesh.faces.size and 0 <= second < mesh.faces.size
  claim are_linked(mesh.triangles, 2 * first, across)
  claim are_linked(mesh.triangles, 2 * first + 1, opposite(across))

  (p, q) = (mesh.points[edge.low], mesh.points[edge.high])
  crossing_is_right(mesh, edge, first, second, p, q)
}

// What the label of a face's two sides says about it.
spec fn is_labeled(labels: [Size], triangles: [Triangle], index: Int) -> Bool {
  if not (0 <= index < triangles.size and labels.size == 2 * triangles.size) { return false }
  (front, back) = (labels[2 * index], labels[2 * index + 1])
  first = front / 2
  first <= index
    and back / 2 == first
    and labels[2 * first] == 2 * first
    and (front == back) == (labels[2 * first + 1] == 2 * first)
    and in_one_shell(triangles, first, index)
    and (front != back or are_one_side(triangles, 2 * index, 2 * index + 1))
}

spec fn are_labels_of(labels: [Size], sides: UnionFind) -> Bool {
  every k, label in labels { label == sides.smallest_in_set(k) }
}

proof fn labels_are_right(labels: [Size], sides: UnionFind, triangles: [Triangle], index: Int) {
  require only_links(sides, triangles), is_symmetric(sides, 2 * triangles.size)
  require labels.size == 2 * triangles.size,
    are_labels_of(labels, sides),
    0 <= index < triangles.size

  claim is_labeled(labels, triangles, index)
}

spec fn labels_neighbors(labels: [Size], triangles: [Triangle]) -> Bool {
  every p: Point {
    every q: Point {
      every i in 0..triangles.size {
        every j in 0..triangles.size {
          if are_neighbors(triangles, i, j, p, q) {
            labels.get(2 * i) == labels.get(2 * j + Int(disagree(triangles, i, j, p, q)))
          }
        }
      }
    }
  }
}

proof fn neighbors_are_joined(
  sides: UnionFind,
  mesh: Mesh,
  edges: Edges,
  i: Int,
  j: Int,
  p: Point,
  q: Point,
) {
  require are_edges_of(edges, mesh), are_neighbors(mesh.triangles, i, j, p, q)
  require every edge, faces in edges { joins_edge(sides, mesh, edge, faces) }

  claim are_joined(sides, 2 * i, 2 * j + Int(disagree(mesh.triangles, i, j, p, q)))

  edge_is_listed(mesh, edges, i, p, q)
  crossing_is_right(mesh, edge_of(mesh, i, p, q), i, j, p, q)
}
