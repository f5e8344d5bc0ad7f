// Checks whole audits against models built of unit cubes, whose answers come from counting cubes.
import big { Integer }
import random
import ./audit
import ./geometry { Axis, Point, Triangle, point }
import ./helpers { solid_of }
import ./shapes
import ./wide

const width = 7

// In the order of the sides of `shapes.box`.
const directions = [(-1, 0, 0), (1, 0, 0), (0, -1, 0), (0, 1, 0), (0, 0, -1), (0, 0, 1)]

fn beside(cell: Point) -> List<Point> {
  directions.map(((x, y, z)) => point(cell.x + x, cell.y + y, cell.z + z))
}

fn block(low: Point, size: Int) -> List<Point> {
  List.filled_by(
    size * size * size,
    i => point(low.x + i % size, low.y + i / size % size, low.z + i / size / size),
  )
}

fn toggle(edit filled: Set<Point>, cell: Point) {
  if filled.has(cell) { _ = filled.swap_remove(cell) } else { _ = filled.add(cell) }
}

fn count_pieces(cells: [Point]) -> Int {
  var unseen = Set.of(cells), pieces = 0
  for start in cells {
    if unseen.has(start) { pieces += 1 }
    var waiting: List<Point> = [start]
    while waiting.pop() is some(cell) {
      if not unseen.has(cell) { continue }
      _ = unseen.swap_remove(cell)
      waiting.append(beside(cell))
    }
  }

  pieces
}

// The surface is pinched at a corner if the material or the air around it is in several pieces.
fn is_pinched_at(filled: Set<Point>, corner: Point) -> Bool {
  around = block(point(corner.x - 1, corner.y - 1, corner.z - 1), 2)
  count_pieces(around.filter(cell => filled.has(cell))) > 1
    or count_pieces(around.filter(cell => not filled.has(cell))) > 1
}

// Starts with nested cubes, and then adds or removes cells wherever that pinches nothing.
fn random_sound_cells(edit rng: random.Rng) -> Set<Point> {
  var filled = Set<Point>()
  for depth in 0..rng.between(1, 4) {
    for cell in block(point(depth, depth, depth), width - 2 * depth) { toggle(edit filled, cell) }
  }

  for _ in 0..rng.below(100) {
    margin = Int(rng.chance(0.95))
    (low, high) = (margin, width - 1 - margin)
    cell = point(rng.between(low, high), rng.between(low, high), rng.between(low, high))
    toggle(edit filled, cell)
    if block(cell, 2).any(corner => is_pinched_at(filled, corner)) { toggle(edit filled, cell) }
  }

  filled
}

// Keeps volumes and facing as they are. A shear of 0 leaves every ray running along edges.
fn sheared(p: Point, shear: Int) -> Point { point(p.x + shear * p.y, p.y + shear * p.z, p.z) }

fn surface(filled: Set<Point>, shear: Int) -> List<Triangle> {
  var triangles = List<Triangle>()
  for cell in filled {
    sides = shapes.box(cell, point(cell.x + 1, cell.y + 1, cell.z + 1))
    for i, neighbor in beside(cell) {
      if not filled.has(neighbor) { triangles.extend(sides[2 * i..2 * i + 2]) }
    }
  }

  triangles.map(t => with_corners(t, p => sheared(p, shear)))
}

fn with_corners(t: Triangle, move: fn(Point) -> Point) -> Triangle {
  Triangle { a: move(t.a), b: move(t.b), c: move(t.c) }
}

fn faces_same_way(s: Triangle, t: Triangle) -> Bool {
  [(t.a, t.b, t.c), (t.b, t.c, t.a), (t.c, t.a, t.b)].has((s.a, s.b, s.c))
}

test "a sound model has the volume, center, facing and shells of its cubes" {
  var rng = random.new(each(0..60))
  filled = random_sound_cells(edit rng)
  shear = rng.between(-1, 1)
  var outward = surface(filled, shear)
  rng.shuffle(edit outward)
  solid = solid_of(shapes.scrambled(outward, edit rng))

  for i, triangle in outward { expect faces_same_way(solid.triangles[i], triangle) }
  expect solid.mass.six_volume == Integer.from_int(6 * filled.size)
  doubled =
    filled.map(cell => sheared(point(2 * cell.x + 1, 2 * cell.y + 1, 2 * cell.z + 1), shear))
  expect solid.mass.moment == wide.vector(
    doubled.sum(p => 12 * p.x),
    doubled.sum(p => 12 * p.y),
    doubled.sum(p => 12 * p.z),
  )

  air = block(point(-1, -1, -1), width + 2).filter(cell => not filled.has(cell))
  expect solid.shells.count(shell => shell.place.is_cavity) == count_pieces(air) - 1
  expect solid.shells.count(shell => not shell.place.is_cavity) == count_pieces(filled.keys())
}

// The specks come in clusters, so that the audit can rule out many with one ray.
test "a speck in a sound model is a cavity just if it's in one of the model's cubes" (seed: Int) {
  set_time_limit(120s)
  var rng = random.new(seed)
  filled = random_sound_cells(edit rng)
  grown = surface(filled, 0).map(t => with_corners(t, p => point(10 * p.x, 10 * p.y, 10 * p.z)))
  var hosts = block(point(-1, -1, -1), width + 2)
  var specks = List<Triangle>()
  var are_cavities = List<Bool>()
  rng.shuffle(edit hosts)
  for host in hosts[..20] {
    for spot in block(point(1, 1, 1), 2) {
      corner = point(10 * host.x + 3 * spot.x, 10 * host.y + 3 * spot.y, 10 * host.z + 3 * spot.z)
      specks.append(shapes.wedge(corner, 1))
      are_cavities.push(filled.has(host))
    }
  }

  shear = rng.between(-1, 1)
  model =
    shapes.scrambled((specks + grown).map(t => with_corners(t, p => sheared(p, shear))), edit rng)
  solid = solid_of(model)
  expect solid.shells[..are_cavities.size].map(shell => shell.place.is_cavity) == are_cavities
  expect solid.mass.six_volume == Integer.from_int(
    6000 * filled.size + are_cavities.sum(is_cavity => if is_cavity { -1 } else { 1 })
  )
}

test "linked rings are both bodies, though each passes through the other" {
  var filled = Set<Point>()
  for cell in block(point(0, 0, 0), 5) {
    if cell.z == 0 and (cell.x is 0 | 4 or cell.y is 0 | 4) {
      filled.extend([cell, point(cell.x + 2, 2, cell.y - 2)])
    }
  }

  var rng = random.new(each(0..10))
  var triangles = shapes.scrambled(surface(filled, each(0, 1)), edit rng)
  rng.shuffle(edit triangles)
  solid = solid_of(triangles)
  expect solid.shells.map(shell => shell.place.parent) == [none, none]
  expect solid.mass.six_volume == Integer.from_int(6 * 32)
}

test "a ribbed rod has the cavities in its ribs, and not the parts between them, however it lies" {
  ribs = 30
  var cells = List<Point>()
  for rib in 0..ribs {
    x = 6 * rib
    cells.append(block(point(x, 0, 0), 3).filter(cell => cell != point(x + 1, 1, 1)))
    cells.extend([point(x + 3, 0, 0), point(x + 4, 0, 0), point(x + 5, 0, 0), point(x + 4, 2, 2)])
  }

  axis = each(Axis.all)
  var rng = random.new(Int(axis))
  var triangles = surface(Set.of(cells.map(cell => cell.with_first(axis))), 0)
  rng.shuffle(edit triangles)
  solid = solid_of(shapes.scrambled(triangles, edit rng))
  expect solid.mass.six_volume == Integer.from_int(6 * cells.size)
  expect solid.shells.count(shell => shell.place.is_cavity) == ribs
}

test "every way to fill eight cells is faulted just where it's pinched" {
  bits = each(1..256)
  var filled = Set<Point>()
  for i, cell in block(point(0, 0, 0), 2) {
    if ((bits >> i) & 1) == 1 { _ = filled.add(cell) }
  }

  var reported = Set<Point>()
  if audit.examine(surface(filled, 0)) is :faulty(faults) {
    for fault in faults {
      match fault.problem {
        :pinched_corner(p, _) => reported.extend([p])
        :pinched_edge(p, q, _) => reported.extend([p, q])
        else => panic("cubes can only be pinched")
      }
    }
  }

  expect reported
    == Set.of(block(point(0, 0, 0), 3).filter(corner => is_pinched_at(filled, corner)))
}

test "moving a corner never gives a volume that depends on the order or the facing" {
  var rng = random.new(each(0..300))
  original = shapes.cube(0, 6) + shapes.cube(2, 4)
  from = original[rng.below(24)].c
  to = point(rng.between(-1, 7), rng.between(-1, 7), rng.between(-1, 7))
  moved = original.map(t => Triangle {
    a: if t.a == from { to } else { t.a },
    b: if t.b == from { to } else { t.b },
    c: if t.c == from { to } else { t.c },
  })

  var other = shapes.scrambled(moved, edit rng)
  rng.shuffle(edit other)
  match (audit.examine(moved), audit.examine(other)) {
    (:solid(first), :solid(second)) =>
      expect first.mass == second.mass and first.mass.six_volume.sign() == 1
    (first, second) => expect first is :faulty(_) and second is :faulty(_)
  }
}
