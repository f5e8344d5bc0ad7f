import random
import sim
import tasks
import ./geometry { point }
import ./helpers { solid_of }
import ./shapes { origin }

fn faults_of(triangles: [Triangle]) -> List<Fault> {
  :faulty(faults) = examine(triangles) else panic("expected faults")
  faults
}

test "a cavity is subtracted and its island is added, however they faced" (seed: Int) {
  var rng = random.new(seed)
  outward =
    shapes.cube(0, 9) + shapes.cube(1, 8).map(t => t.flipped()) + shapes.wedge(point(2, 2, 2), 1)
  flips = outward.map(_ => rng.chance(0.5))
  solid = solid_of(List.filled_by(outward.size, i => outward[i].flipped_if(flips[i])))
  expect solid.triangles == outward
  expect solid.flipped_count == flips.count(flip => flip)
  expect solid.mass.six_volume == Integer.from_int(6 * (729 - 343) + 1)
  expect solid.shells.map(shell => shell.first_triangle) == [0, 12, 24]
}

test "a cavity is found at the ends of the coordinates' range" {
  (low, high) = (Int.min_value(), Int.max_value())
  solid = solid_of(shapes.cube(low, high) + shapes.cube(low + 1, high - 1))
  side = Integer.from_int(1).shl(64).sub_int(1)
  expect solid.mass.six_volume == side.pow(3).sub(side.sub_int(2).pow(3)).mul_int(6)
}

test "no triangles are no solid" { expect examine([]) is :empty }

test "closed shells that pierce or touch get no volume" {
  depth = each(9, 10)
  spike = shapes.tetrahedron(point(2, 1, depth), point(1, 1, 20), point(4, 1, 20), point(2, 2, 20))
  expect faults_of(shapes.cube(0, 10) + spike)
    == [Fault { triangle: 10, problem: :intersects([12, 13, 15]) }]
}

test "a triangle and its own back are closed, but get no volume" {
  sheet = shapes.wedge(origin, 1)[0]
  expect faults_of([sheet, sheet.flipped()]) == [Fault { triangle: 0, problem: :intersects([1]) }]
}

test "a flat tetrahedron gets no volume" {
  flat = shapes.tetrahedron(origin, point(3, 0, 0), point(0, 3, 0), point(1, 1, 0))
  expect faults_of(flat) == [Fault { triangle: 0, problem: :intersects([1, 2, 3]) }]
}

test "a triangle that's a single point is a fault" {
  dot = Triangle { a: origin, b: origin, c: origin }
  expect faults_of(shapes.cube(0, 1) + [dot]) == [Fault { triangle: 12, problem: :no_area }]
}

test "a projective plane is closed, but one-sided" {
  points = List.filled_by(6, t => point(t, t * t, t * t * t))
  var triangles = List<Triangle>()
  for i in 0..5 {
    triangles.push(Triangle { a: points[5], b: points[i], c: points[(i + 1) % 5] })
    triangles.push(Triangle { a: points[i], b: points[(i + 1) % 5], c: points[(i + 3) % 5] })
  }

  expect faults_of(triangles).filter(fault => fault.problem is not :intersects(_))
    == [Fault { triangle: 0, problem: :one_sided }]
}

test "a volume that isn't positive is never given" {
  solid = solid_of(shapes.cube(0, 1))
  bad = Integer.from_int(each(0, -1))
  (total, summaries) = each(
    (Mass { ..solid.mass, six_volume: bad }, solid.shells),
    (solid.mass, solid.shells.map(shell => Shell { ..shell, six_volume: bad })),
  )

  sim.allow_panics(1)
  expect tasks.isolated(() => check_volumes(total, summaries)) fails
}
