// Checks the whole list of faults against a plain model, on triangles with only a few points
// between them. The proofs say that each fault is real, but not that each is listed, and just once.
import ./audit
import ./clipping
import ./faults { Fault, Problem }
import ./geometry { Point, Triangle, point }
import ./helpers { grid_of, text_of }
import ./model { Model }
import ./reading { Parsed }
import ./report

// Three of these are in line, and five are in one plane.
const spots = [
  (0, 0, 0),
  (2, 0, 0),
  (4, 0, 0),
  (0, 2, 0),
  (2, 2, 0),
  (0, 0, 2),
  (1, 1, -2),
  (3, 1, 1),
]

type Spot = Int where 0 <= it < 8
type Soup = List<[Spot; 3]> where it.size <= 12

fn point_at(spot: Spot) -> Point { point(spots[spot].0, spots[spot].1, spots[spot].2) }

fn triangles_of(soup: Soup) -> List<Triangle> {
  soup.map(t => Triangle { a: point_at(t[0]), b: point_at(t[1]), c: point_at(t[2]) })
}

// Returns the triangles that have all of these corners, leaving out any that repeats a corner.
fn having(soup: Soup, corners: [Spot]) -> List<Int> {
  List
    .filled_by(soup.size, i => i)
    .filter(i => Set.of(soup[i]).size == 3 and corners.all(corner => soup[i].has(corner)))
}

// Returns the first triangle of each fan at a corner.
fn fan_firsts(soup: Soup, corner: Spot) -> List<Int> {
  var firsts = List<Int>(), seen = Set<Int>()
  for start in having(soup, [corner]) {
    if not seen.has(start) { firsts.push(start) }
    var waiting: List<Int> = [start]
    while waiting.pop() is some(index) {
      if not seen.add(index) { continue }
      for other in soup[index] {
        if other != corner { waiting.append(having(soup, [corner, other])) }
      }
    }
  }

  firsts
}

fn expected_faults(soup: Soup, triangles: [Triangle]) -> List<Fault> {
  var faults = List<Fault>()
  for i, first in triangles {
    if not clipping.has_area(first) {
      faults.push(Fault { triangle: i, problem: :no_area })
      continue
    }

    others = List
      .filled_by(triangles.size, j => j)
      .filter(
        j => j > i and clipping.has_area(triangles[j]) and clipping.intersect(first, triangles[j])
      )
    if not others.is_empty() {
      faults.push(Fault { triangle: i, problem: :intersects(others) })
    }
  }

  // An edge is named from the end that comes first in the file.
  var corners = List<Spot>()
  for triangle in soup {
    for corner in triangle { _ = corners.push_unique(corner) }
  }

  for i, from in corners {
    firsts = fan_firsts(soup, from)
    if firsts.size > 1 {
      faults.push(Fault {
        triangle: firsts[0],
        problem: :pinched_corner(point_at(from), copy firsts[1..]),
      })
    }

    for to in corners[i + 1..] {
      along = having(soup, [from, to])
      if along.size is 0 | 2 { continue }
      (p, q) = (point_at(from), point_at(to))
      problem: Problem = if along.size == 1 {
        :open_edge(p, q)
      } else {
        :pinched_edge(p, q, copy along[1..])
      }

      faults.push(Fault { triangle: along[0], problem })
    }
  }

  faults
}

test "every fault is listed once, under the first of its triangles" (soup: Soup) {
  triangles = triangles_of(soup)
  expected = expected_faults(soup, triangles)
  listed: List<Fault> = match audit.examine(triangles) {
    :faulty(faults) => faults.filter(fault => fault.problem is not :one_sided)
    :empty | :solid(_) => []
  }

  expect listed.size == expected.size
  for fault in expected { expect listed.has(fault) }
}

test "on a grid, each triangle is dropped, vanishes, or has its faults under its number" (
  soup: Soup,
) {
  triangles = triangles_of(soup)
  model = Model(Parsed { triangles }, grid_of("1"))
  text = text_of(add => report.write(audit.examine(model.triangles), model, add))

  expected = expected_faults(soup, triangles)
  var dropped = 0
  for i, corners in soup {
    listed = text.lines().filter_map(line => line.strip_prefix("triangle {i + 1}: "))
    if Set.of(corners).size == 3 {
      expect not listed.has("vanishes on this grid")
      expect listed.count(words => words != "its shell has only one side")
        == expected.count(fault => fault.triangle == i)
    } else if having(soup, corners).is_empty() {
      expect listed == ["vanishes on this grid"]
    } else {
      expect listed.is_empty()
      dropped += 1
    }
  }

  expect text.lines()[1] == "grid 1: 0 triangles moved, {dropped} dropped"
}
