import ./shapes

fn expect_all_rays(p: Point, shell: [Triangle], is_within: Bool) {
  walls = Walls(shell, boxes.box_of(shell))
  expect walls.surround(p) == is_within
  for axis in Axis.all {
    expect crosses_oddly(Ray { start: p, axis }, shell, walls.tree) == is_within
  }
}

// Many of these rays run through a corner or an edge, or along a face.
test "every grid point is placed rightly against an octahedron and a cube" {
  var octahedron = List<Triangle>()
  for x in [-3, 3] {
    for y in [-3, 3] {
      for z in [-3, 3] {
        octahedron.push(Triangle { a: point(x, 0, 0), b: point(0, y, 0), c: point(0, 0, z) })
      }
    }
  }

  cube = shapes.cube(-3, 3)
  p = point(each(-4..=4), each(-4..=4), each(-4..=4))
  sum = p.x.abs() + p.y.abs() + p.z.abs()
  most = max(p.x.abs(), max(p.y.abs(), p.z.abs()))
  if sum != 3 { expect_all_rays(p, octahedron, sum < 3) }
  if most != 3 { expect_all_rays(p, cube, most < 3) }
}

test "a ray is sent along the one axis that has little in its way" {
  clear = each(Axis.all)
  var crowd = List<Triangle>()
  for at in 1..=200 {
    for spot in [point(2 * at, 0, 0), point(0, 2 * at, 0), point(0, 0, 2 * at)] {
      if spot.along(clear) == 0 or at == 1 { crowd.append(shapes.wedge(spot, 1)) }
    }
  }

  expect clearest_ray(point(0, 0, 0), intersections.tree_of(crowd)).axis == clear
}
