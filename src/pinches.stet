// Finds the corners where a surface is pinched. Around a sound corner, the faces form a single fan,
// in which each is joined to the next by an edge.
import graph { UnionFind }
import ./edges { Edges }
import ./faults { Fault }
import ./mesh { Mesh }

// A pinched edge joins all of its faces, so that its ends aren't reported as well.
pub fn find_faults(mesh: Mesh, edges: Edges) -> List<Fault> {
  var fans = UnionFind.new()
  for edge, along in edges {
    for face in along[1..] {
      for end in [edge.low, edge.high] {
        _ = fans.union(tip(mesh, along[0], end), tip(mesh, face, end))
      }
    }
  }

  // For each point, this has the first face of each of its fans.
  var firsts = List.filled(mesh.points.size, List<Int>())
  for index, face in mesh.faces {
    if face.is_collapsed() { continue }
    for corner in face.corners() {
      here = tip(mesh, index, corner)
      if fans.find(here) == here { firsts[corner].push(index) }
    }
  }

  var faults = List<Fault>()
  for corner, faces in firsts {
    if faces.size < 2 { continue }
    faults.push(Fault {
      triangle: faces[0],
      problem: :pinched_corner(mesh.points[corner], copy faces[1..]),
    })
  }

  faults
}

// Gives each corner of each face its own number.
fn tip(mesh: Mesh, face: Int, corner: Int) -> Size {
  slot = mesh.faces[face].corners().find(corner) else panic("a face has both ends of its edges")
  3 * face + slot
}
