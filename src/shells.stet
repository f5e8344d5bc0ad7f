// Follows the edges of a mesh to find its separate shells, and makes each shell's faces agree.
import graph { UnionFind }
import ./edges { Edge, Edges, are_edges_of, edge_is_listed, edge_of, listed }
import ./faults { Fault, are_real }
import ./geometry { Point, Triangle }
import ./mesh { Face, Mesh }
import ./surface {
  Labels, along, are_neighbors, are_one_side, disagree, in_one_shell, is_two_sided, numbers_shells,
  positions, runs,
}

part proofs/members, proofs/shells

// A face of a shell, and whether it has to be turned over to agree with the shell's first face.
pub data Member { index: Int, is_reversed: Bool }

// Both lists are in order of each shell's first face. A one-sided shell is only in `faults`.
pub data Found { shells: List<List<Member>>, faults: List<Fault>, plan: ProofOnly<Plan> }

// The same as `Found.shells`, but by face.
pub spec data Plan { shell_of: List<Int>, is_reversed: List<Bool> }

// Neighbors are in one shell, and agree once those that are marked have been turned over.
pub spec fn mends_shells(is_reversed: [Bool], shell_of: [Int], triangles: [Triangle]) -> Bool {
  is_reversed.size == triangles.size and shell_of.size == triangles.size and every p: Point {
    every q: Point {
      every i in 0..triangles.size {
        every j in 0..triangles.size {
          if are_neighbors(triangles, i, j, p, q) {
            shell_of[i] == shell_of[j]
              and (is_reversed[i] != is_reversed[j]) == disagree(triangles, i, j, p, q)
          }
        }
      }
    }
  }
}

pub spec fn are_members(members: [Member], shell: Int, plan: Plan) -> Bool {
  members.size == positions(plan.shell_of, shell).size and every k, member in members {
    member.index == positions(plan.shell_of, shell)[k]
      and plan.is_reversed.get(member.index) == member.is_reversed
  }
}

pub spec fn lists_members(shells: [List<Member>], plan: Plan) -> Bool {
  (every shell in plan.shell_of { 0 <= shell < shells.size })
    and every shell, members in shells { members.size > 0 and are_members(members, shell, plan) }
}

pub spec fn are_shells_of(shells: [List<Member>], plan: Plan, triangles: [Triangle]) -> Bool {
  lists_members(shells, plan)
    and numbers_shells(plan.shell_of, triangles)
    and mends_shells(plan.is_reversed, plan.shell_of, triangles)
}

pub fn find(mesh: Mesh, edges: Edges) -> Found {
  proved require are_edges_of(edges, mesh)

  claim are_real(result.faults, mesh.triangles)
  claim if result.faults.is_empty() { are_shells_of(result.shells, result.plan, mesh.triangles) }
  claim if result.faults.is_empty() { is_two_sided(mesh.triangles) }

  labels = label_sides(mesh, edges)
  var shells = List<List<Member>>(), shell_of = List<Int>()
  for index in 0..mesh.faces.size {
    invariant shell_of.size == index and follows_labels(shell_of, labels, shells.size)
    invariant lists_members(shells, Plan { shell_of, is_reversed: reversals(labels) })

    prove is_labeled(labels, mesh.triangles, index)
    front = labels[2 * index]
    is_first = front / 2 == index
    shell = if is_first { shells.size } else { shell_of[front / 2] }
    proof positions_grow(shell_of, shell)
    prove if is_first { positions(shell_of, shell) == [] } by {
      prove positions(shell_of, shell).first() is none
    }

    if is_first { shells.push([]) }
    shells[shell].push(Member { index, is_reversed: front % 2 == 1 })
    shell_of.push(shell)
  }

  faults = one_sided_faults(labels, mesh.triangles)
  proof if faults.is_empty() {
    labels_give_shells(labels, shell_of, shells.size, mesh.triangles)
    labels_part_sides(labels, mesh.triangles)
  }

  if not faults.is_empty() {
    shells.retain(members => labels[2 * members[0].index + 1] != 2 * members[0].index)
  }

  Found { shells, faults, plan: proof_only(Plan { shell_of, is_reversed: reversals(labels) }) }
}

// A shell is one-sided if its first face's back has the same label as its front.
fn one_sided_faults(labels: [Size], triangles: ProofOnly<List<Triangle>>) -> List<Fault> {
  proved require labels.size == 2 * triangles.size
  proved require every index in 0..triangles.size { is_labeled(labels, triangles, index) }

  claim are_real(result, triangles)
  claim if result.is_empty() { are_two_sided(labels) }

  var faults = List<Fault>()
  for index in 0..labels.size / 2 {
    if labels[2 * index + 1] == 2 * index {
      faults.push(Fault { triangle: index, problem: :one_sided })
    }
  }

  faults
}

// Each face has two sides, which are numbered 2 * index for its front and one more for its back.
// Joining the sides that run on into each other leaves a shell with two sets, one for each of its
// own sides. A set's label is its lowest number, which is a side of the shell's first face.
fn label_sides(mesh: Mesh, edges: Edges) -> List<Size> {
  proved require are_edges_of(edges, mesh)

  claim result.size == 2 * mesh.faces.size and labels_neighbors(result, mesh.triangles)
  claim every index in 0..mesh.faces.size { is_labeled(result, mesh.triangles, index) }

  var sides = UnionFind.new()
  prove every k in 0..2 * mesh.faces.size { are_linked(mesh.triangles, k, k) } by {
    links_chain(mesh.triangles, k, k, k)
  }

  for edge, faces in edges {
    invariant only_links(sides, mesh.triangles) and is_symmetric(sides, 2 * mesh.faces.size)
    invariant every done, its_faces in edges {
      _rest.has(done) or joins_edge(sides, mesh, done, its_faces)
    }

    [first, second] = faces[..] else continue

    // Neighbors that face the same way run along their edge in opposite directions.
    crossing = Int(runs_upward(mesh.faces[first], edge) == runs_upward(mesh.faces[second], edge))
    proof edge_links(mesh, edges, edge, first, second)
    join_faces(edit sides, mesh.triangles, first, second, crossing)
  }

  labels = sides.labels(2 * mesh.faces.size)
  prove every index in 0..mesh.faces.size { is_labeled(labels, mesh.triangles, index) } by {
    labels_are_right(labels, sides, mesh.triangles, index)
  }

  prove every p: Point {
    every q: Point {
      every i in 0..mesh.triangles.size {
        every j in 0..mesh.triangles.size {
          if are_neighbors(mesh.triangles, i, j, p, q) {
            labels.get(2 * i) == labels.get(2 * j + Int(disagree(mesh.triangles, i, j, p, q)))
          }
        }
      }
    }
  } by {
    neighbors_are_joined(sides, mesh, edges, i, j, p, q)
  }

  labels
}

// Joins front to front and back to back, or each to the other if `crossing` is 1.
fn join_faces(
  edit sides: UnionFind,
  triangles: ProofOnly<List<Triangle>>,
  first: Int,
  second: Int,
  crossing: Int,
) {
  spec a = 2 * first
  spec b = 2 * second + crossing
  proved require 0 <= first < triangles.size and 0 <= second < triangles.size and crossing is 0 | 1
  proved require only_links(sides, triangles) and is_symmetric(sides, 2 * triangles.size)
  proved require are_linked(triangles, a, b) and are_linked(triangles, opposite(a), opposite(b))

  claim only_links(sides, triangles) and is_symmetric(sides, 2 * triangles.size)
  claim keeps_sets(sides, old sides) and are_joined(sides, a, b)

  link(edit sides, triangles, 2 * first, 2 * second + crossing)
  link(edit sides, triangles, 2 * first + 1, 2 * second + 1 - crossing)
}

fn link(edit sides: UnionFind, triangles: ProofOnly<List<Triangle>>, a: Size, b: Size) {
  proved require a < 2 * triangles.size and b < 2 * triangles.size
  proved require only_links(sides, triangles) and are_linked(triangles, a, b)

  spec of_a = (old sides).smallest_in_set(a)
  spec of_b = (old sides).smallest_in_set(b)
  claim only_links(sides, triangles)
  claim every k: Int {
    sides.smallest_in_set(k)
      == if (old sides).smallest_in_set(k) == max(of_a, of_b) {
        min(of_a, of_b)
      } else {
        (old sides).smallest_in_set(k)
      }
  }

  prove every k in 0..2 * triangles.size {
    (not are_joined(sides, k, a) or are_linked(triangles, k, of_b))
      and (not are_joined(sides, k, b) or are_linked(triangles, k, of_a))
  }

  _ = sides.union(a, b)
}

fn runs_upward(face: Face, edge: Edge) -> Bool {
  [(face.a, face.b), (face.b, face.c), (face.c, face.a)].has((edge.low, edge.high))
}
