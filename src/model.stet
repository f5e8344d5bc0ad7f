// Chooses the triangles to audit. A grid can collapse a triangle to an edge or a point, and it's
// dropped if that leaves the model's shape as it is.
import ./geometry { Point, Triangle }
import ./grid { Grid }
import ./overlap { is_corner }
import ./reading { Parsed }
import ./surface { has_three_corners }

pub type Model {
  pub readonly triangles: List<Triangle>,
  pub readonly file_positions: List<Int>,
  pub readonly grid: Grid?,
  pub readonly moved_count: Int,
  pub readonly dropped_count: Int,
}
  claim @file_positions.size == @triangles.size

// What's left of t is an edge or a corner of one of these that hasn't collapsed.
pub spec fn lies_on_another(t: Triangle, triangles: [Triangle]) -> Bool {
  any other in triangles {
    has_three_corners(other)
      and is_corner(t.a, other)
      and is_corner(t.b, other)
      and is_corner(t.c, other)
  }
}

pub spec fn is_redundant(t: Triangle, triangles: [Triangle]) -> Bool {
  not has_three_corners(t) and lies_on_another(t, triangles)
}

pub fn Model.new(parsed: Parsed, grid: Grid?) -> Model {
  claim result.grid == grid and result.moved_count == parsed.moved_count

  // The triangles that are kept have their own positions, in the file's order.
  claim every k, i in result.file_positions {
    0 <= i < parsed.triangles.size and result.triangles[k] == parsed.triangles[i]
  }

  claim every k in 1..result.triangles.size {
    result.file_positions[k - 1] < result.file_positions[k]
  }

  // The others are counted, and they're just the redundant ones.
  claim result.triangles.size + result.dropped_count == parsed.triangles.size
  claim every i, t in parsed.triangles {
    result.file_positions.has(i) == (grid is none or not is_redundant(t, parsed.triangles))
  }

  // Nothing is lost: a dropped triangle lies on an edge or a corner that remains.
  claim if grid is none { result.triangles == parsed.triangles }
  claim every i, t in parsed.triangles {
    result.file_positions.has(i) or lies_on_another(t, result.triangles)
  }

  count = parsed.triangles.size
  kept = if grid is none {
    List.filled_by(count, i => i)
  } else {
    needed_positions(parsed.triangles)
  }

  Model {
    triangles: kept.map(i => parsed.triangles[i]),
    dropped_count: count - kept.size,
    file_positions: kept,
    grid,
    moved_count: parsed.moved_count,
  }
}

// A collapsed triangle that couldn't be dropped stays in the model, so that the audit refuses it
// for having no area.
pub fn Model.vanishes(self, index: Int) -> Bool {
  claim result == (@grid is not none and not has_three_corners(@triangles[index]))
  claim if result { not @triangles[index].spans_plane() }

  @grid is not none and remnant(@triangles[index]) is not none
}

// The ends of what's left of a collapsed triangle. They're the same if that's a point.
data Remnant { from: Point, to: Point }

fn remnant(t: Triangle) -> Remnant? {
  if t.a == t.b { return Remnant { from: t.a, to: t.c } }
  if t.c == t.a or t.c == t.b { return Remnant { from: t.a, to: t.b } }
  none
}

fn needed_positions(triangles: [Triangle]) -> List<Int> {
  claim every i in result { 0 <= i < triangles.size }
  claim every k in 1..result.size { result[k - 1] < result[k] }
  claim every i, t in triangles { result.has(i) == not is_redundant(t, triangles) }

  stray = stray_remnants(triangles)
  var needed = List<Int>()
  for index, triangle in triangles {
    if remnant(triangle) is some(left) and not stray.has(left) { continue }
    needed.push(index)
  }

  needed
}

// Returns the remnants that aren't an edge or a corner of any triangle that hasn't collapsed.
fn stray_remnants(triangles: [Triangle]) -> Set<Remnant> {
  claim every t in triangles {
    if remnant(t) is some(left) { result.has(left) == not lies_on_another(t, triangles) }
  }

  var stray = Set.of(triangles.filter_map(t => remnant(t)))
  for triangle in triangles {
    if remnant(triangle) is none { remove_edges_and_corners(edit stray, triangle) }
  }

  stray
}

fn remove_edges_and_corners(edit remnants: Set<Remnant>, t: Triangle) {
  claim every left: Remnant {
    remnants.has(left)
      == ((old remnants).has(left) and not (is_corner(left.from, t) and is_corner(left.to, t)))
  }

  for from in t.corners() {
    for to in t.corners() { _ = remnants.swap_remove(Remnant { from, to }) }
  }
}
