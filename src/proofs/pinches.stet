// Tips that are joined have to be in one fan, and tips on one edge have to be joined. So the sets
// of tips are exactly the fans.
part of pinches

spec fn is_tip(mesh: Mesh, k: Int) -> Bool {
  0 <= k < 3 * mesh.faces.size and not mesh.faces[k / 3].is_collapsed()
}

spec fn tip_of(mesh: Mesh, index: Int, corner: Int) -> Int {
  face = mesh.faces.get(index) else return 0
  3 * index + if corner == face.a { 0 } else if corner == face.b { 1 } else { 2 }
}

spec fn corner_of(mesh: Mesh, k: Int) -> Int {
  face = mesh.faces.get(k / 3) else return 0
  if k % 3 == 0 { face.a } else if k % 3 == 1 { face.b } else { face.c }
}

spec fn has_tip(mesh: Mesh, index: Int, corner: Int) -> Bool {
  mesh.faces.get(index) is some(face) and not face.is_collapsed() and face.has(corner)
}

spec fn are_linked(mesh: Mesh, j: Int, k: Int) -> Bool {
  opaque

  is_tip(mesh, j)
    and is_tip(mesh, k)
    and corner_of(mesh, j) == corner_of(mesh, k)
    and mesh.points.get(corner_of(mesh, j)) is some(p)
    and in_one_fan(mesh.triangles, p, j / 3, k / 3)
}

proof fn links_chain(mesh: Mesh, i: Int, j: Int, k: Int) {
  claim if are_linked(mesh, i, j) { are_linked(mesh, j, i) }
  claim if are_linked(mesh, i, j) and are_linked(mesh, j, k) { are_linked(mesh, i, k) }
}

spec fn only_links(fans: UnionFind, mesh: Mesh) -> Bool {
  every k: Int {
    if is_tip(mesh, k) {
      are_linked(mesh, k, fans.smallest_in_set(k))
        and fans.smallest_in_set(fans.smallest_in_set(k)) == fans.smallest_in_set(k)
    }
  }
}

proof fn link_reaches(fans: UnionFind, mesh: Mesh, a: Int, b: Int, k: Int) {
  require only_links(fans, mesh), are_linked(mesh, a, b), is_tip(mesh, k)

  claim if fans.smallest_in_set(k) == fans.smallest_in_set(a) {
    are_linked(mesh, k, fans.smallest_in_set(b))
  }

  unfold are_linked(mesh, a, b)
}

spec fn keeps_sets(fans: UnionFind, earlier: UnionFind) -> Bool {
  every j: Int {
    every k: Int {
      if earlier.smallest_in_set(j) == earlier.smallest_in_set(k) {
        fans.smallest_in_set(j) == fans.smallest_in_set(k)
      }
    }
  }
}

// All of these faces are in one set at this corner.
spec fn are_joined(fans: UnionFind, mesh: Mesh, faces: [Int], corner: Int) -> Bool {
  every face in faces {
    fans.smallest_in_set(tip_of(mesh, face, corner))
      == fans.smallest_in_set(tip_of(mesh, faces[0], corner))
  }
}

spec fn share_edge(mesh: Mesh, faces: [Int], corner: Int, other_end: Int) -> Bool {
  corner != other_end and every face in faces {
    has_tip(mesh, face, corner) and has_tip(mesh, face, other_end)
  }
}

proof fn listed_share_edge(mesh: Mesh, edges: Edges, edge: Edge) {
  require are_edges_of(edges, mesh), edges.has(edge)

  claim share_edge(mesh, listed(edges, edge), edge.low, edge.high)
}

proof fn edge_links(mesh: Mesh, first: Int, second: Int, corner: Int, other_end: Int) {
  require corner != other_end, has_tip(mesh, first, corner) and has_tip(mesh, first, other_end)
  require has_tip(mesh, second, corner) and has_tip(mesh, second, other_end)

  claim are_linked(mesh, tip_of(mesh, first, corner), tip_of(mesh, second, corner))

  (p, q) = (mesh.points[corner], mesh.points[other_end])
  prove has_edge(mesh.triangles[first], p, q) and has_edge(mesh.triangles[second], p, q)
}

spec fn joins_edges(fans: UnionFind, mesh: Mesh, edges: Edges) -> Bool {
  every edge, faces in edges {
    are_joined(fans, mesh, faces, edge.low) and are_joined(fans, mesh, faces, edge.high)
  }
}

spec fn fan_of(fans: UnionFind, mesh: Mesh, index: Int, corner: Int) -> Int {
  fans.smallest_in_set(tip_of(mesh, index, corner))
}

proof fn neighbors_are_joined(
  fans: UnionFind,
  mesh: Mesh,
  edges: Edges,
  corner: Int,
  q: Point,
  i: Int,
  j: Int,
) {
  require are_edges_of(edges, mesh), joins_edges(fans, mesh, edges), 0 <= corner < mesh.points.size
  require 0 <= i < mesh.faces.size and 0 <= j < mesh.faces.size
  require has_edge(mesh.triangles[i], mesh.points[corner], q)
  require has_edge(mesh.triangles[j], mesh.points[corner], q)

  claim fan_of(fans, mesh, i, corner) == fan_of(fans, mesh, j, corner)

  p = mesh.points[corner]
  edge_is_listed(mesh, edges, i, p, q)
  edge = edge_of(mesh, i, p, q)
  prove corner == edge.low or corner == edge.high
  prove along(mesh.triangles, p, q).has(i) and along(mesh.triangles, p, q).has(j)
}

// The sets are themselves a grouping that parts no neighbors.
proof fn sets_are_apart(fans: UnionFind, mesh: Mesh, edges: Edges, corner: Int, i: Int, j: Int) {
  require are_edges_of(edges, mesh), joins_edges(fans, mesh, edges), 0 <= corner < mesh.points.size
  require 0 <= i < mesh.faces.size and 0 <= j < mesh.faces.size

  claim if in_one_fan(mesh.triangles, mesh.points[corner], i, j) {
    fan_of(fans, mesh, i, corner) == fan_of(fans, mesh, j, corner)
  }

  p = mesh.points[corner]
  grouping = Labels {
    values: range_list(0, mesh.faces.size).map(k => fan_of(fans, mesh, k, corner)),
  }

  prove every q: Point {
    every m in 0..mesh.triangles.size {
      every n in 0..mesh.triangles.size {
        if has_edge(mesh.triangles[m], p, q) and has_edge(mesh.triangles[n], p, q) {
          grouping.of(m) == grouping.of(n)
        }
      }
    }
  } by {
    neighbors_are_joined(fans, mesh, edges, corner, q, m, n)
  }
}

spec fn leads_fan(fans: UnionFind, mesh: Mesh, index: Int, corner: Int) -> Bool {
  has_tip(mesh, index, corner) and fan_of(fans, mesh, index, corner) == tip_of(mesh, index, corner)
}

// Of the first `count` faces, these are the ones that lead a fan at this corner, in order.
spec fn are_leaders(faces: [Int], fans: UnionFind, mesh: Mesh, corner: Int, count: Int) -> Bool {
  (every i: Int {
    faces.has(i) == (i < count and leads_fan(fans, mesh, i, corner))
  })
    and every k in 0..faces.size {
      every j in 0..k { faces[j] < faces[k] }
    }
}

proof fn leaders_stand_for_fans(
  faces: [Int],
  fans: UnionFind,
  mesh: Mesh,
  edges: Edges,
  corner: Int,
) {
  require are_edges_of(edges, mesh), joins_edges(fans, mesh, edges), only_links(fans, mesh)
  require 0 <= corner < mesh.points.size, are_leaders(faces, fans, mesh, corner, mesh.faces.size)

  claim stand_for_fans(faces, mesh.triangles, mesh.points[corner])

  p = mesh.points[corner]
  prove every k in 0..faces.size {
    every j in 0..k { not in_one_fan(mesh.triangles, p, faces[j], faces[k]) }
  } by {
    sets_are_apart(fans, mesh, edges, corner, faces[j], faces[k])
  }
}

proof fn single_fans_are_unpinched(mesh: Mesh, firsts: [List<Int>]) {
  require firsts.size == mesh.points.size
  require every corner, faces in firsts {
    faces.size < 2 and stand_for_fans(faces, mesh.triangles, mesh.points[corner])
  }

  claim has_no_pinched_corner(mesh.triangles)

  prove every p: Point {
    every i in 0..mesh.triangles.size {
      every j in 0..mesh.triangles.size {
        if is_at_corner(mesh.triangles, p, i) and is_at_corner(mesh.triangles, p, j) {
          in_one_fan(mesh.triangles, p, i, j)
        }
      }
    }
  } by {
    corner = mesh.corner_id(i, p)
    prove 0 <= corner < firsts.size and mesh.points[corner] == p
  }
}
