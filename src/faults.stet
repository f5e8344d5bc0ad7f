// The reasons why a model doesn't bound a solid. Triangles are given by position, counting from 0.
import ./geometry { Point, Triangle }
import ./overlap { are_later_collisions, collide }
import ./surface { along, are_one_side, stand_for_fans }

// A fault that involves several triangles belongs to the first, and lists the others.
pub data Fault { triangle: Int, problem: Problem }

pub type Problem =
  | no_area
  | open_edge(Point, Point)
  | pinched_edge(Point, Point, others: List<Int>)
  | pinched_corner(Point, others: List<Int>)  // It lists the first triangle of each other fan.
  | one_sided  // The triangle is the first of a shell like a Möbius strip or a Klein bottle.
  | intersects(others: List<Int>)

pub spec fn Fault.is_real(self, triangles: [Triangle]) -> Bool {
  match @problem {
    :no_area => triangles.get(@triangle) is some(t) and not t.spans_plane()
    :intersects(others) => others.size > 0 and are_later_collisions(others, triangles, @triangle)
    :open_edge(p, q) => along(triangles, p, q) == [@triangle]
    :pinched_edge(p, q, others) =>
      others.size >= 2 and along(triangles, p, q) == [@triangle] + others
    :pinched_corner(p, others) =>
      others.size >= 1 and stand_for_fans([@triangle] + others, triangles, p)
    :one_sided =>
      0 <= @triangle < triangles.size and are_one_side(triangles, 2 * @triangle, 2 * @triangle + 1)
  }
}

pub spec fn are_real(faults: [Fault], triangles: [Triangle]) -> Bool {
  every fault in faults { fault.is_real(triangles) }
}

// Each pair of triangles that intersect is listed under the first of them.
pub spec fn list_all_collisions(faults: [Fault], triangles: [Triangle]) -> Bool {
  every i in 0..triangles.size {
    every j in i + 1..triangles.size {
      if collide(triangles[i], triangles[j]) {
        any fault in faults {
          fault.triangle == i and fault.problem is :intersects(others) and others.has(j)
        }
      }
    }
  }
}

// Each triangle with no area is listed for that.
pub spec fn list_all_without_area(faults: [Fault], triangles: [Triangle]) -> Bool {
  every i in 0..triangles.size {
    triangles[i].spans_plane()
      or any fault in faults { fault.triangle == i and fault.problem is :no_area }
  }
}
