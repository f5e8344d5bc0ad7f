// Checks that the triangles read from a flat face cover just the points inside its outline.
import random
import ./geometry { Point, point }
import ./obj

// A place in the face's plane.
data Spot { u: Int, v: Int }

fn swing(p: Spot, q: Spot, r: Spot) -> Int { (q.u - p.u) * (r.v - p.v) - (q.v - p.v) * (r.u - p.u) }

fn is_on(r: Spot, p: Spot, q: Spot) -> Bool {
  swing(p, q, r) == 0 and (p.u - r.u) * (q.u - r.u) + (p.v - r.v) * (q.v - r.v) <= 0
}

fn edges_meet(p: Spot, q: Spot, r: Spot, s: Spot) -> Bool {
  (swing(p, q, r) * swing(p, q, s) < 0 and swing(r, s, p) * swing(r, s, q) < 0)
    or [(p, r, s), (q, r, s), (r, p, q), (s, p, q)].any(((end, from, to)) => is_on(end, from, to))
}

// How many times the outline runs counterclockwise around the spot.
fn winding(outline: [Spot], spot: Spot) -> Int {
  var total = 0
  for i, p in outline {
    q = outline[(i + 1) % outline.size]
    if p.v <= spot.v < q.v and swing(p, q, spot) > 0 { total += 1 }
    if q.v <= spot.v < p.v and swing(p, q, spot) < 0 { total -= 1 }
  }

  total
}

// Corners are on a lattice of 4 by 4, so that they're often in line. Its cells are this wide.
const cell = 30

fn random_outline(edit rng: random.Rng) -> List<Spot> {
  loop {
    s = List.filled_by(4, _ => Spot { u: cell * rng.below(4), v: cell * rng.below(4) })
    if not edges_meet(s[0], s[1], s[2], s[3]) and not edges_meet(s[1], s[2], s[3], s[0]) {
      return s
    }
  }
}

// Returns the corners in a plane of random slant and scale.
fn laid_in_space(outline: [Spot], edit rng: random.Rng) -> List<Point> {
  (along_u, along_v) = (rng.between(-2, 2), rng.between(-2, 2))
  (scale, first) = (1 << rng.below(54), rng.below(3))
  outline.map(spot => {
    place = [spot.u, spot.v, along_u * spot.u + along_v * spot.v].map(n => n * scale)
    point(place[first], place[(first + 1) % 3], place[(first + 2) % 3])
  })
}

test "a flat face is covered exactly by two triangles with area, wherever it starts" (seed: Int) {
  var rng = random.new(seed)
  outline = random_outline(edit rng)
  corners = laid_in_space(outline, edit rng)
  vertices = corners.map(p => "v {p.x} {p.y} {p.z}\n").join("")
  for face in ["1 2 3 4", "2 3 4 1", "3 4 1 2", "4 1 2 3"] {
    halves = obj.parse("{vertices}f {face}").triangles
      .map(t => t.corners().map(p => outline[corners.find(p) else panic("a face adds no point")]))

    expect halves.size == 2 and halves.all(half => swing(half[0], half[1], half[2]) != 0)
    for i in 0..18 * 18 {
      spot = Spot { u: 5 * (i % 18) + 1, v: 5 * (i / 18) + 2 }
      layers = halves.map(half => winding(half, spot)).filter(turns => turns != 0)
      expect layers == [winding(outline, spot)].filter(turns => turns != 0)
    }
  }
}
