// What it means for triangles to be joined into a proper surface. This is only for claims, and is
// in terms of the user's triangles and points.
import ./geometry { Point, Triangle }
import ./overlap { is_corner }

pub spec fn has_three_corners(t: Triangle) -> Bool { t.a != t.b and t.b != t.c and t.c != t.a }

// A triangle with a repeated corner has no edges, or it would make its neighbors look pinched.
pub spec fn has_edge(t: Triangle, p: Point, q: Point) -> Bool {
  has_three_corners(t) and p != q and is_corner(p, t) and is_corner(q, t)
}

// The positions of the triangles that have the edge from p to q, in order.
pub spec fn along(triangles: [Triangle], p: Point, q: Point) -> [Int] {
  opaque

  claim every i: Int {
    result.has(i) == (0 <= i < triangles.size and has_edge(triangles[i], p, q))
  }

  claim every i in result { 0 <= i < triangles.size and has_edge(triangles[i], p, q) }
  claim every k in 0..result.size {
    every j in 0..k { result[j] < result[k] }
  }

  claim result.size == triangles.count(t => has_edge(t, p, q))

  last = triangles.last() else return []
  earlier = along(triangles[..triangles.size - 1], p, q)
  if has_edge(last, p, q) { earlier + [triangles.size - 1] } else { earlier }
}

// Each edge has exactly two triangles.
pub spec fn is_closed(triangles: [Triangle]) -> Bool {
  every p: Point {
    every q: Point { along(triangles, p, q).size is 0 | 2 }
  }
}

pub proof fn edges_have_no_direction(triangles: [Triangle], p: Point, q: Point) {
  claim along(triangles, p, q) == along(triangles, q, p)
}

// A number for each triangle, or for each side of one.
pub spec data Labels { values: List<Int> }

pub spec fn Labels.of(self, index: Int) -> Int { @values.get(index) else 0 }

pub spec fn Labels.part_no_neighbors_at(self, triangles: [Triangle], corner: Point) -> Bool {
  every q: Point {
    every i in 0..triangles.size {
      every j in 0..triangles.size {
        if has_edge(triangles[i], corner, q) and has_edge(triangles[j], corner, q) {
          @of(i) == @of(j)
        }
      }
    }
  }
}

// The two triangles can't be told apart without cutting an edge that ends at this corner.
pub spec fn in_one_fan(triangles: [Triangle], corner: Point, i: Int, j: Int) -> Bool {
  every labels: Labels {
    if labels.part_no_neighbors_at(triangles, corner) { labels.of(i) == labels.of(j) }
  }
}

pub spec fn is_at_corner(triangles: [Triangle], corner: Point, index: Int) -> Bool {
  triangles.get(index) is some(t) and has_three_corners(t) and is_corner(corner, t)
}

pub spec fn has_no_pinched_corner(triangles: [Triangle]) -> Bool {
  every p: Point {
    every i in 0..triangles.size {
      every j in 0..triangles.size {
        if is_at_corner(triangles, p, i) and is_at_corner(triangles, p, j) {
          in_one_fan(triangles, p, i, j)
        }
      }
    }
  }
}

// `chosen` has exactly one triangle from each fan at this corner.
pub spec fn stand_for_fans(chosen: [Int], triangles: [Triangle], corner: Point) -> Bool {
  opaque

  (every i in chosen { is_at_corner(triangles, corner, i) })
    and (every k in 0..chosen.size {
      every j in 0..k { not in_one_fan(triangles, corner, chosen[j], chosen[k]) }
    })
    and every i in 0..triangles.size {
      if is_at_corner(triangles, corner, i) {
        any j in chosen { in_one_fan(triangles, corner, i, j) }
      }
    }
}

// Going around t, q comes straight after p.
pub spec fn runs(t: Triangle, p: Point, q: Point) -> Bool {
  (t.a == p and t.b == q) or (t.b == p and t.c == q) or (t.c == p and t.a == q)
}

// These are the only two triangles on the edge from p to q.
pub spec fn are_neighbors(triangles: [Triangle], i: Int, j: Int, p: Point, q: Point) -> Bool {
  0 <= i < j < triangles.size and along(triangles, p, q) == [i, j]
}

// Neighbors that face the same way run along their edge in opposite directions.
pub spec fn disagree(triangles: [Triangle], i: Int, j: Int, p: Point, q: Point) -> Bool {
  (some(s), some(t)) = (triangles.get(i), triangles.get(j)) else return false
  runs(s, p, q) == runs(t, p, q)
}

pub spec fn Labels.part_no_neighbors(self, triangles: [Triangle]) -> Bool {
  every p: Point {
    every q: Point {
      every i in 0..triangles.size {
        every j in 0..triangles.size {
          if are_neighbors(triangles, i, j, p, q) { @of(i) == @of(j) }
        }
      }
    }
  }
}

// The two triangles can't be told apart without cutting an edge between neighbors.
pub spec fn in_one_shell(triangles: [Triangle], i: Int, j: Int) -> Bool {
  every labels: Labels {
    if labels.part_no_neighbors(triangles) { labels.of(i) == labels.of(j) }
  }
}

// These labels are for sides, where a triangle's front is 2 * index and its back is one more. Each
// side has the label of the side that it runs on into, across any edge.
pub spec fn Labels.follow_sides(self, triangles: [Triangle]) -> Bool {
  every p: Point {
    every q: Point {
      every i in 0..triangles.size {
        every j in 0..triangles.size {
          if are_neighbors(triangles, i, j, p, q) {
            @of(2 * i) == @of(2 * j + Int(disagree(triangles, i, j, p, q)))
              and @of(2 * i + 1) == @of(2 * j + 1 - Int(disagree(triangles, i, j, p, q)))
          }
        }
      }
    }
  }
}

// Paint that's spread from one of the sides has to reach the other.
pub spec fn are_one_side(triangles: [Triangle], j: Int, k: Int) -> Bool {
  every labels: Labels {
    if labels.follow_sides(triangles) { labels.of(j) == labels.of(k) }
  }
}

pub spec fn is_two_sided(triangles: [Triangle]) -> Bool {
  every i in 0..triangles.size { not are_one_side(triangles, 2 * i, 2 * i + 1) }
}

// Two triangles have the same number just if they're in one shell.
pub spec fn numbers_shells(shell_of: [Int], triangles: [Triangle]) -> Bool {
  shell_of.size == triangles.size and every i in 0..triangles.size {
    every j in 0..triangles.size {
      (shell_of[i] == shell_of[j]) == in_one_shell(triangles, i, j)
    }
  }
}

// The positions of a shell's triangles, in order.
pub spec fn positions(shell_of: [Int], shell: Int) -> [Int] {
  opaque

  claim every i: Int {
    result.has(i) == (0 <= i < shell_of.size and shell_of[i] == shell)
  }

  claim every i in result { 0 <= i < shell_of.size and shell_of[i] == shell }

  last = shell_of.last() else return []
  earlier = positions(shell_of[..shell_of.size - 1], shell)
  if last == shell { earlier + [shell_of.size - 1] } else { earlier }
}

pub spec fn shell_triangles(triangles: [Triangle], shell_of: [Int], shell: Int) -> [Triangle] {
  opaque

  claim if triangles.size == shell_of.size {
    result.size == positions(shell_of, shell).size
      and every k, i in positions(shell_of, shell) { result[k] == triangles[i] }
  }

  (some(last), some(its_shell)) = (triangles.last(), shell_of.last()) else return []
  earlier = shell_triangles(triangles[..triangles.size - 1], shell_of[..shell_of.size - 1], shell)
  if its_shell == shell { earlier + [last] } else { earlier }
}

// If the edge has two triangles, then one runs along it each way.
pub spec fn is_run_both_ways(triangles: [Triangle], p: Point, q: Point) -> Bool {
  [i, j] = along(triangles, p, q) else return true
  (some(s), some(t)) = (triangles.get(i), triangles.get(j)) else return false
  (runs(s, p, q) and runs(t, q, p)) or (runs(s, q, p) and runs(t, p, q))
}

pub spec fn faces_consistently(triangles: [Triangle]) -> Bool {
  every p: Point {
    every q: Point { is_run_both_ways(triangles, p, q) }
  }
}

pub spec fn only_flips(turned: [Triangle], triangles: [Triangle]) -> Bool {
  turned.size == triangles.size and every i in 0..turned.size {
    turned[i] == triangles[i] or turned[i] == triangles[i].flipped()
  }
}
