import ./edges { collect }
import ./geometry { Triangle, point }
import ./mesh { weld }
import ./shapes

fn shells_of(triangles: [Triangle]) -> Found {
  mesh = weld(triangles)
  find(mesh, collect(mesh))
}

test "finds separate shells, and the faces that disagree with the first" (flips: [Bool; 16]) {
  var triangles = shapes.cube(0, 1) + shapes.wedge(point(5, 5, 5), 1)
  for i, flip in flips {
    if flip { triangles[i] = triangles[i].flipped() }
  }

  expected = [(0, 12), (12, 16)].map(((first, end)) => {
    List.filled_by(end - first, i => Member {
      index: first + i,
      is_reversed: flips[first + i] != flips[first],
    })
  })

  found = shells_of(triangles)
  expect found.shells == expected and found.faults == []
}

test "a Möbius strip is one-sided" {
  points = List.filled_by(8, t => point(t, t * t, t * t * t))
  strip = List.filled_by(5, i => Triangle {
    a: points[i],
    b: points[(i + 1) % 5],
    c: points[(i + 2) % 5],
  })

  found = shells_of([Triangle { a: points[5], b: points[6], c: points[7] }] + strip)
  expect found.faults == [Fault { triangle: 1, problem: :one_sided }]
  expect found.shells == [[Member { index: 0, is_reversed: false }]]
}

test "each one-sided shell is listed once, under its first triangle" {
  var triangles = List<Triangle>()
  for i in 0..5 {
    for z in [0, 1000] {
      corners = [i, (i + 1) % 5, (i + 2) % 5].map(t => point(t, t * t, z + t * t * t))
      triangles.push(Triangle { a: corners[0], b: corners[1], c: corners[2] })
    }
  }

  expect shells_of(triangles).faults
    == [0, 1].map(triangle => Fault { triangle, problem: :one_sided })
}
