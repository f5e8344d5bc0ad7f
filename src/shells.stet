// Follows the edges of a mesh to find its separate shells, and makes each shell's faces agree.
import graph { UnionFind }
import ./edges { Edge, Edges }
import ./faults { Fault }
import ./mesh { Face }

// A face of a shell, and whether it has to be turned over to agree with the shell's first face.
pub data Member { index: Int, is_reversed: Bool }

// Both lists are in order of each shell's first face. A one-sided shell is only in `faults`.
pub data Found { shells: List<List<Member>>, faults: List<Fault> }

// Each face has two sides, which are numbered 2 * index for its front and one more for its back.
// Joining the sides that run on into each other leaves a shell with two sets, one for each of its
// own sides. A set's label is its lowest number, which is a side of the shell's first face.
pub fn find(faces: [Face], edges: Edges) -> Found {
  var sides = UnionFind.new()
  for edge, along in edges {
    [first, second] = along[..] else continue

    // Neighbors that face the same way run along their edge in opposite directions.
    crossing = Int(runs_upward(faces[first], edge) == runs_upward(faces[second], edge))
    _ = sides.union(2 * first, 2 * second + crossing)
    _ = sides.union(2 * first + 1, 2 * second + 1 - crossing)
  }

  labels = sides.labels(2 * faces.size)
  var shells = Map<Int, List<Member>>(), faults = List<Fault>()
  for index in 0..faces.size {
    (front, back) = (labels[2 * index], labels[2 * index + 1])
    if front != back {
      shells.get_or_insert(front / 2, []).push(Member { index, is_reversed: front % 2 == 1 })
    } else if front == 2 * index {
      faults.push(Fault { triangle: index, problem: :one_sided })
    }
  }

  Found { shells: shells.values(), faults }
}

fn runs_upward(face: Face, edge: Edge) -> Bool {
  [(face.a, face.b), (face.b, face.c), (face.c, face.a)].has((edge.low, edge.high))
}
