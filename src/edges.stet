// Finds the faces along each edge of a mesh. A closed surface has exactly two.
import ./faults { Fault }
import ./mesh { Face, Mesh }

pub data Edge { low: Int, high: Int }

// The faces that have each edge, in order.
pub type Edges = Map<Edge, List<Int>>

// A face with a repeated corner has no edges. Otherwise it would make its neighbors look pinched.
pub spec fn has_edge(face: Face, edge: Edge) -> Bool {
  not face.is_collapsed() and edge.low < edge.high and face.has(edge.low) and face.has(edge.high)
}

pub spec fn is_closed(faces: [Face]) -> Bool {
  every edge: Edge { faces.count(face => has_edge(face, edge)) is 0 | 2 }
}

spec fn listed(edges: Edges, edge: Edge) -> Int {
  if edges.get(edge) is some(faces) { faces.size } else { 0 }
}

pub spec fn are_edges_of(edges: Edges, faces: [Face]) -> Bool {
  (every _, along in edges { along.size > 0 }) and every edge: Edge {
    listed(edges, edge) == faces.count(face => has_edge(face, edge))
  }
}

pub fn collect(faces: [Face]) -> Edges {
  claim are_edges_of(result, faces)

  var edges = Edges()
  for index, face in faces { add_face(edit edges, face, index) }

  edges
}

fn add_face(edit edges: Edges, face: Face, index: Int) {
  claim every edge: Edge {
    listed(edges, edge) == listed(old edges, edge) + Int(has_edge(face, edge))
  }

  claim if every _, along in old edges { along.size > 0 } {
    every _, along in edges { along.size > 0 }
  }

  if face.is_collapsed() { return }
  edges.get_or_insert(between(face.a, face.b), []).push(index)
  edges.get_or_insert(between(face.b, face.c), []).push(index)
  edges.get_or_insert(between(face.c, face.a), []).push(index)
}

fn between(a: Int, b: Int) -> Edge { Edge { low: min(a, b), high: max(a, b) } }

// Reports the edges that have one face, or more than two.
pub fn find_faults(mesh: Mesh, edges: Edges) -> List<Fault> {
  claim if are_edges_of(edges, mesh.faces) { result.is_empty() == is_closed(mesh.faces) }

  var faults = List<Fault>()
  for edge, along in edges {
    invariant faults.is_empty() == every done, faces in edges { _rest.has(done) or faces.size == 2 }

    if along.size == 2 { continue }
    (p, q) = (mesh.points[edge.low], mesh.points[edge.high])
    faults.push(Fault {
      triangle: along[0],
      problem: if along.size == 1 {
        :open_edge(p, q)
      } else {
        :pinched_edge(p, q, copy along[1..])
      },
    })
  }

  faults
}
