// Checks whole audits of slanted shells, whose nesting can be told without a ray. The proofs take
// it on trust that odd crossings mean inside, and that a positive volume means facing out.
import big { Integer }
import random
import ./geometry { Point, Triangle, point }
import ./helpers { solid_of }
import ./shapes

type Corners = [Point; 4]

// It's positive if d is in front of the triangle.
fn height(t: Triangle, d: Point) -> Int {
  rows = [t.b, t.c, d].map(p => [p.x - t.a.x, p.y - t.a.y, p.z - t.a.z])
  [(0, 1, 2), (1, 2, 0), (2, 0, 1)].sum(
    ((i, j, k)) => rows[0][i] * (rows[1][j] * rows[2][k] - rows[1][k] * rows[2][j])
  )
}

fn six_volume(corners: Corners) -> Int {
  height(Triangle { a: corners[0], b: corners[1], c: corners[2] }, corners[3])
}

fn sides(corners: Corners) -> List<Triangle> {
  shapes.tetrahedron(corners[0], corners[1], corners[2], corners[3])
}

fn holds(outer: Corners, inner: Corners) -> Bool {
  sides(outer).all(side => inner.all(p => height(side, p) < 0))
}

fn has_in_front(first: Corners, second: Corners) -> Bool {
  sides(first).any(side => second.all(p => height(side, p) > 0))
}

fn are_clear(first: Corners, second: Corners) -> Bool {
  holds(first, second)
    or holds(second, first)
    or has_in_front(first, second)
    or has_in_front(second, first)
}

// Returns a point in the tetrahedron, near one of its corners, and rounded to a coarse grid so that
// rays often run through corners and edges.
fn point_near(corners: Corners, corner: Int, edit rng: random.Rng) -> Point {
  shares = List.filled_by(4, i => if i == corner { rng.between(1, 40) } else { rng.between(1, 3) })
  parts = [0, 1, 2, 3].map(i => (shares[i], corners[i]))
  point(
    parts.sum(((share, p)) => share * p.x) / shares.sum(),
    parts.sum(((share, p)) => share * p.y) / shares.sum() / 4 * 4,
    parts.sum(((share, p)) => share * p.z) / shares.sum() / 4 * 4,
  )
}

// None of them touch, and each has a positive volume.
fn random_tetrahedra(edit rng: random.Rng) -> List<Corners> {
  room = [point(-99, -99, -99), point(199, -99, -99), point(-99, 199, -99), point(-99, -99, 199)]
  var placed = List<Corners>()
  for attempt in 0..60 {
    // The first few each try to fill the last, so that some models are deep.
    is_filler = attempt < 10
    host = if is_filler { placed.last() else room } else { rng.choice(placed + [room]) else room }
    near = if is_filler or rng.chance(0.5) { [0, 1, 2, 3] } else { [rng.below(4); 4] }
    var corners = host
    for i, corner in near { corners[i] = point_near(host, corner, edit rng) }
    if six_volume(corners) < 0 { corners.swap(0, 1) }
    if six_volume(corners) > 0 and placed.all(other => are_clear(other, corners)) {
      placed.push(corners)
    }
  }

  rng.shuffle(edit placed)
  placed
}

// Returns how deep the deepest shell is.
fn check_audit(seed: Int) -> Int {
  var rng = random.new(seed)
  placed = random_tetrahedra(edit rng)
  if placed.is_empty() { return 0 }

  depths = placed.map(inner => placed.count(outer => holds(outer, inner)))
  var outward = List<Triangle>(), total = 0
  for i, corners in placed {
    is_cavity = depths[i] % 2 == 1
    outward.append(sides(corners).map(side => side.flipped_if(is_cavity)))
    total += if is_cavity { -six_volume(corners) } else { six_volume(corners) }
  }

  solid = solid_of(outward.map(t => t.flipped_if(rng.chance(0.5))))
  expect solid.triangles == outward
  expect solid.mass.six_volume == Integer.from_int(total)
  for i, inner in placed {
    parent = List
      .filled_by(placed.size, j => j)
      .first_where(j => holds(placed[j], inner) and depths[j] == depths[i] - 1)
      .map(j => j)
    expect solid.shells[i].place.parent == parent
  }

  depths.max() else 0
}

test "nested tetrahedra have the parents, facing and volume that their sides give" (seed: Int) {
  _ = check_audit(seed)
}

test "tetrahedra that are nested as deep as a cavity in an island are audited rightly" {
  expect List.filled_by(40, seed => check_audit(seed)).count(depth => depth >= 3) >= 5
}
