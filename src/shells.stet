// Follows the edges of a mesh to find its separate shells, and makes each shell's faces agree.
import graph { UnionFind }
import ./edges { Edge, Edges, are_edges_of, edge_is_listed, edge_of, listed }
import ./faults { Fault, are_real }
import ./geometry { Point, Triangle }
import ./mesh { Face, Mesh }
import ./surface { along, are_neighbors, are_one_side, disagree, in_one_shell, runs }

part proofs/shells

// A face of a shell, and whether it has to be turned over to agree with the shell's first face.
pub data Member { index: Int, is_reversed: Bool }

// Both lists are in order of each shell's first face. A one-sided shell is only in `faults`.
pub data Found { shells: List<List<Member>>, faults: List<Fault> }

pub fn find(mesh: Mesh, edges: Edges) -> Found {
  proved require are_edges_of(edges, mesh)

  claim are_real(result.faults, mesh.triangles)

  labels = label_sides(mesh, edges)
  var shells = Map<Int, List<Member>>(), faults = List<Fault>()
  for index in 0..mesh.faces.size {
    invariant are_real(faults, mesh.triangles)

    prove is_labeled(labels, mesh.triangles, index)
    (front, back) = (labels[2 * index], labels[2 * index + 1])
    if front != back {
      shells.get_or_insert(front / 2, []).push(Member { index, is_reversed: front % 2 == 1 })
    } else if front == 2 * index {
      faults.push(Fault { triangle: index, problem: :one_sided })
    }
  }

  Found { shells: shells.values(), faults }
}

// Each face has two sides, which are numbered 2 * index for its front and one more for its back.
// Joining the sides that run on into each other leaves a shell with two sets, one for each of its
// own sides. A set's label is its lowest number, which is a side of the shell's first face.
fn label_sides(mesh: Mesh, edges: Edges) -> List<Size> {
  proved require are_edges_of(edges, mesh)

  claim result.size == 2 * mesh.faces.size and labels_neighbors(result, mesh.triangles)
  claim every index in 0..mesh.faces.size { is_labeled(result, mesh.triangles, index) }

  var sides = UnionFind.new()
  prove every k in 0..2 * mesh.faces.size { are_linked(mesh.triangles, k, k) } by {
    links_chain(mesh.triangles, k, k, k)
  }

  for edge, faces in edges {
    invariant only_links(sides, mesh.triangles) and is_symmetric(sides, 2 * mesh.faces.size)
    invariant every done, its_faces in edges {
      _rest.has(done) or joins_edge(sides, mesh, done, its_faces)
    }

    [first, second] = faces[..] else continue

    // Neighbors that face the same way run along their edge in opposite directions.
    crossing = Int(runs_upward(mesh.faces[first], edge) == runs_upward(mesh.faces[second], edge))
    proof edge_links(mesh, edges, edge, first, second)
    join_faces(edit sides, mesh.triangles, first, second, crossing)
  }

  labels = sides.labels(2 * mesh.faces.size)
  prove every index in 0..mesh.faces.size { is_labeled(labels, mesh.triangles, index) } by {
    labels_are_right(labels, sides, mesh.triangles, index)
  }

  prove every p: Point {
    every q: Point {
      every i in 0..mesh.triangles.size {
        every j in 0..mesh.triangles.size {
          if are_neighbors(mesh.triangles, i, j, p, q) {
            labels.get(2 * i) == labels.get(2 * j + Int(disagree(mesh.triangles, i, j, p, q)))
          }
        }
      }
    }
  } by {
    neighbors_are_joined(sides, mesh, edges, i, j, p, q)
  }

  labels
}

// Joins front to front and back to back, or each to the other if `crossing` is 1.
fn join_faces(
  edit sides: UnionFind,
  triangles: ProofOnly<List<Triangle>>,
  first: Int,
  second: Int,
  crossing: Int,
) {
  spec a = 2 * first
  spec b = 2 * second + crossing
  proved require 0 <= first < triangles.size and 0 <= second < triangles.size and crossing is 0 | 1
  proved require only_links(sides, triangles) and is_symmetric(sides, 2 * triangles.size)
  proved require are_linked(triangles, a, b) and are_linked(triangles, opposite(a), opposite(b))

  claim only_links(sides, triangles) and is_symmetric(sides, 2 * triangles.size)
  claim keeps_sets(sides, old sides) and are_joined(sides, a, b)

  link(edit sides, triangles, 2 * first, 2 * second + crossing)
  link(edit sides, triangles, 2 * first + 1, 2 * second + 1 - crossing)
}

fn link(edit sides: UnionFind, triangles: ProofOnly<List<Triangle>>, a: Size, b: Size) {
  proved require a < 2 * triangles.size and b < 2 * triangles.size
  proved require only_links(sides, triangles) and are_linked(triangles, a, b)

  spec of_a = (old sides).smallest_in_set(a)
  spec of_b = (old sides).smallest_in_set(b)
  claim only_links(sides, triangles)
  claim every k: Int {
    sides.smallest_in_set(k)
      == if (old sides).smallest_in_set(k) == max(of_a, of_b) {
        min(of_a, of_b)
      } else {
        (old sides).smallest_in_set(k)
      }
  }

  proof links_chain(triangles, a, b, a)
  prove every k in 0..2 * triangles.size {
    (not are_joined(sides, k, a) or are_linked(triangles, k, of_b))
      and (not are_joined(sides, k, b) or are_linked(triangles, k, of_a))
  } by {
    link_reaches(sides, triangles, a, b, k)
    link_reaches(sides, triangles, b, a, k)
  }

  _ = sides.union(a, b)
}

fn runs_upward(face: Face, edge: Edge) -> Bool {
  [(face.a, face.b), (face.b, face.c), (face.c, face.a)].has((edge.low, edge.high))
}
