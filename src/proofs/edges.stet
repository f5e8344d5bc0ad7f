part of edges

spec fn is_step(mesh: Mesh, index: Int, edge: Edge) -> Bool {
  if not (edge.is_in(mesh) and 0 <= index < mesh.faces.size) { return true }
  (p, q) = (mesh.points[edge.low], mesh.points[edge.high])
  earlier = along(mesh.triangles[..index], p, q)
  along(mesh.triangles[..index + 1], p, q)
    == if is_side_of(edge, mesh.faces[index]) { earlier + [index] } else { earlier }
}

proof fn next_face(mesh: Mesh, index: Int, edge: Edge) { claim is_step(mesh, index, edge) }

// The edge of the mesh that stands for one of a triangle's.
pub spec fn edge_of(mesh: Mesh, index: Int, p: Point, q: Point) -> Edge {
  between(mesh.corner_id(index, p), mesh.corner_id(index, q))
}

pub proof fn edge_is_listed(mesh: Mesh, edges: Edges, index: Int, p: Point, q: Point) {
  require are_edges_of(edges, mesh), along(mesh.triangles, p, q).has(index)

  spec edge = edge_of(mesh, index, p, q)
  claim edges.get(edge) is some(faces) and faces == along(mesh.triangles, p, q)
  claim edge.is_in(mesh)
  claim (mesh.points[edge.low], mesh.points[edge.high]) == (p, q)
    or (mesh.points[edge.low], mesh.points[edge.high]) == (q, p)

  prove 0 <= index < mesh.triangles.size and surface.has_edge(mesh.triangles[index], p, q)
  prove edge.is_in(mesh)
  surface.edges_have_no_direction(mesh.triangles, p, q)
}

proof fn pairs_close(mesh: Mesh, edges: Edges) {
  require are_edges_of(edges, mesh), every _, faces in edges { faces.size == 2 }

  claim is_closed(mesh.triangles)

  prove every p: Point {
    every q: Point { along(mesh.triangles, p, q).size is 0 | 2 }
  } by {
    if along(mesh.triangles, p, q).first() is some(index) {
      edge_is_listed(mesh, edges, index, p, q)
    }
  }
}
