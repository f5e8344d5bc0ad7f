// Finds the faces along each edge of a mesh. A closed surface has exactly two.
import ./faults { Fault, are_real }
import ./geometry { Point }
import ./mesh { Face, Mesh }
import ./surface { along, is_closed }

part proofs/edges

pub data Edge { low: Int, high: Int }

// The faces that have each edge, in order.
pub type Edges = Map<Edge, List<Int>>

pub spec fn Edge.is_in(self, mesh: Mesh) -> Bool { 0 <= @low < @high < mesh.points.size }

pub spec fn listed(edges: Edges, edge: Edge) -> [Int] {
  if edges.get(edge) is some(faces) { faces } else { [] }
}

// The edges of the first `count` faces are listed, and nothing else is.
spec fn lists_first(edges: Edges, mesh: Mesh, count: Int) -> Bool {
  0 <= count <= mesh.triangles.size
    and (every edge, faces in edges { edge.is_in(mesh) and faces.size > 0 })
    and every edge: Edge {
      if edge.is_in(mesh) {
        listed(edges, edge)
          == along(mesh.triangles[..count], mesh.points[edge.low], mesh.points[edge.high])
      }
    }
}

pub spec fn are_edges_of(edges: Edges, mesh: Mesh) -> Bool {
  (every edge, faces in edges { edge.is_in(mesh) and faces.size > 0 }) and every edge: Edge {
    if edge.is_in(mesh) {
      listed(edges, edge) == along(mesh.triangles, mesh.points[edge.low], mesh.points[edge.high])
    }
  }
}

pub fn collect(mesh: Mesh) -> Edges {
  claim are_edges_of(result, mesh)

  var edges = Edges()
  for index, face in mesh.faces {
    invariant lists_first(edges, mesh, index)

    add_face(edit edges, face, index)
    prove every edge: Edge { is_step(mesh, index, edge) } by { next_face(mesh, index, edge) }
  }

  edges
}

spec fn is_side_of(edge: Edge, face: Face) -> Bool {
  not face.is_collapsed() and edge.low < edge.high and face.has(edge.low) and face.has(edge.high)
}

fn add_face(edit edges: Edges, face: Face, index: Int) {
  claim every edge: Edge {
    listed(edges, edge)
      == if is_side_of(edge, face) {
        listed(old edges, edge) + [index]
      } else {
        listed(old edges, edge)
      }
  }

  claim every edge: Edge {
    edges.has(edge) == ((old edges).has(edge) or is_side_of(edge, face))
  }

  if face.is_collapsed() { return }
  edges.get_or_insert(between(face.a, face.b), []).push(index)
  edges.get_or_insert(between(face.b, face.c), []).push(index)
  edges.get_or_insert(between(face.c, face.a), []).push(index)
}

pub fn between(a: Int, b: Int) -> Edge { Edge { low: min(a, b), high: max(a, b) } }

// Reports the edges that have one face, or more than two.
pub fn find_faults(mesh: Mesh, edges: Edges) -> List<Fault> {
  proved require are_edges_of(edges, mesh)

  claim result.is_empty() == is_closed(mesh.triangles)
  claim are_real(result, mesh.triangles)

  var faults = List<Fault>()
  for edge, faces in edges {
    invariant faults.is_empty()
      == every done, _ in edges { _rest.has(done) or listed(edges, done).size == 2 }

    if faces.size == 2 { continue }
    (p, q) = (mesh.points[edge.low], mesh.points[edge.high])
    faults.push(Fault {
      triangle: faces[0],
      problem: if faces.size == 1 {
        :open_edge(p, q)
      } else {
        :pinched_edge(p, q, copy faces[1..])
      },
    })
  }

  proof if faults.is_empty() { pairs_close(mesh, edges) }
  faults
}
