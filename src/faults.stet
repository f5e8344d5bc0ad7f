// The reasons why a model doesn't bound a solid. Triangles are given by position, counting from 0.
import ./geometry { Point }

// A fault that involves several triangles belongs to the first, and lists the others.
pub data Fault { triangle: Int, problem: Problem }

pub type Problem =
  | no_area
  | open_edge(Point, Point)
  | pinched_edge(Point, Point, others: List<Int>)
  | pinched_corner(Point, others: List<Int>)  // It lists the first triangle of each other fan.
  | one_sided  // The triangle is the first of a shell like a Möbius strip or a Klein bottle.
  | intersects(others: List<Int>)
