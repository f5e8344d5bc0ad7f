// Finds the corners where a surface is pinched. Around a sound corner, the faces form a single fan,
// in which each is joined to the next by an edge.
import graph { UnionFind }
import ./edges { Edge, Edges, are_edges_of, edge_is_listed, edge_of, listed }
import ./faults { Fault, are_real }
import ./geometry { Point }
import ./mesh { Mesh }
import ./surface {
  Labels, along, has_edge, has_no_pinched_corner, in_one_fan, is_at_corner, stand_for_fans,
}

part proofs/pinches

pub fn find_faults(mesh: Mesh, edges: Edges) -> List<Fault> {
  proved require are_edges_of(edges, mesh)

  claim if result.is_empty() { has_no_pinched_corner(mesh.triangles) }
  claim are_real(result, mesh.triangles)

  var fans = join_fans(mesh, edges)
  spec joined = fans
  firsts = first_faces(mesh, edit fans)
  prove every corner, faces in firsts {
    stand_for_fans(faces, mesh.triangles, mesh.points[corner])
  } by {
    leaders_stand_for_fans(faces, joined, mesh, edges, corner)
  }

  var faults = List<Fault>()
  for corner, faces in firsts {
    invariant are_real(faults, mesh.triangles)
    invariant if faults.is_empty() {
      every done in 0..corner { firsts[done].size < 2 }
    }

    if faces.size < 2 { continue }
    faults.push(Fault {
      triangle: faces[0],
      problem: :pinched_corner(mesh.points[corner], copy faces[1..]),
    })
  }

  proof if faults.is_empty() { single_fans_are_unpinched(mesh, firsts) }
  faults
}

// A pinched edge joins all of its faces, so that its ends aren't reported as well.
fn join_fans(mesh: Mesh, edges: Edges) -> UnionFind {
  proved require are_edges_of(edges, mesh)

  claim only_links(result, mesh) and joins_edges(result, mesh, edges)

  var fans = UnionFind.new()
  for edge, faces in edges {
    invariant every done, its_faces in edges {
      _rest.has(done)
        or (are_joined(fans, mesh, its_faces, done.low)
          and are_joined(fans, mesh, its_faces, done.high))
    }

    proof listed_share_edge(mesh, edges, edge)
    join_at(edit fans, mesh, faces, edge.low, proof_only(edge.high))
    join_at(edit fans, mesh, faces, edge.high, proof_only(edge.low))
  }

  fans
}

// Joins the faces along an edge at one of its ends.
fn join_at(edit fans: UnionFind, mesh: Mesh, faces: [Int], end: Int, other_end: ProofOnly<Int>) {
  proved require only_links(fans, mesh), share_edge(mesh, faces, end, other_end)

  claim only_links(fans, mesh) and keeps_sets(fans, old fans)
  claim are_joined(fans, mesh, faces, end)

  for next in 1..faces.size {
    proof edge_links(mesh, faces[0], faces[next], end, other_end)
    link(edit fans, mesh, tip(mesh, faces[0], end), tip(mesh, faces[next], end))
  }
}

fn link(edit fans: UnionFind, mesh: Mesh, a: Size, b: Size) {
  proved require only_links(fans, mesh), are_linked(mesh, a, b)

  claim only_links(fans, mesh) and keeps_sets(fans, old fans)
  claim fans.smallest_in_set(a) == fans.smallest_in_set(b)

  proof links_chain(mesh, a, b, a)
  prove is_tip(mesh, a) and is_tip(mesh, b)
  prove every k: Int {
    if is_tip(mesh, k) {
      (fans.smallest_in_set(k) != fans.smallest_in_set(a)
          or are_linked(mesh, k, fans.smallest_in_set(b)))
        and (fans.smallest_in_set(k) != fans.smallest_in_set(b)
          or are_linked(mesh, k, fans.smallest_in_set(a)))
    }
  } by {
    link_reaches(fans, mesh, a, b, k)
    link_reaches(fans, mesh, b, a, k)  // Either set may be the one that gets a new root.
  }

  _ = fans.union(a, b)
}

// For each point, returns the first face of each of its fans.
fn first_faces(mesh: Mesh, edit fans: UnionFind) -> List<List<Int>> {
  claim result.size == mesh.points.size
  claim every corner, faces in result {
    are_leaders(faces, old fans, mesh, corner, mesh.faces.size)
  }

  var firsts = List.filled(mesh.points.size, List<Int>())
  for index, face in mesh.faces {
    invariant firsts.size == mesh.points.size and fans.has_same_roots(old fans)
    invariant every corner, faces in firsts { are_leaders(faces, old fans, mesh, corner, index) }

    if face.is_collapsed() { continue }
    for slot, corner in face.corners() {
      invariant every other, faces in firsts {
        are_leaders(
          faces,
          old fans,
          mesh,
          other,
          index + Int(face.has(other) and tip_of(mesh, index, other) < 3 * index + slot),
        )
      }

      here = tip(mesh, index, corner)
      if fans.find(here) == here { firsts[corner].push(index) }
    }
  }

  firsts
}

// Gives each corner of each face its own number.
fn tip(mesh: Mesh, face: Int, corner: Int) -> Size {
  claim result == tip_of(mesh, face, corner)

  slot = mesh.faces[face].corners().find(corner) else panic("a face has both ends of its edges")
  3 * face + slot
}
