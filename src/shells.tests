import ./edges { collect }
import ./geometry { point }
import ./mesh { weld }
import ./shapes

fn shells_of(faces: [Face]) -> Found { find(faces, collect(faces)) }

test "finds separate shells, and the faces that disagree with the first" (flips: [Bool; 16]) {
  var triangles = shapes.cube(0, 1) + shapes.wedge(point(5, 5, 5), 1)
  for i, flip in flips {
    if flip { triangles[i] = triangles[i].flipped() }
  }

  expected = [(0, 12), (12, 16)].map(((first, end)) => {
    List.filled_by(end - first, i => Member {
      index: first + i,
      is_reversed: flips[first + i] != flips[first],
    })
  })

  expect shells_of(weld(triangles).faces) == Found { shells: expected, faults: [] }
}

test "a Möbius strip is one-sided" {
  strip = List.filled_by(5, i => Face { a: i, b: (i + 1) % 5, c: (i + 2) % 5 })
  found = shells_of([Face { a: 7, b: 8, c: 9 }] + strip)
  expect found.faults == [Fault { triangle: 1, problem: :one_sided }]
  expect found.shells == [[Member { index: 0, is_reversed: false }]]
}
