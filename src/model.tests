import ./geometry { point }
import ./helpers { grid_of }

// Points 0, 1 and 2 are in line.
fn triangle_of(ids: [Int]) -> Triangle {
  corners = ids.map(id => point(id, id / 3, 0))
  Triangle { a: corners[0], b: corners[1], c: corners[2] }
}

fn model_of(faces: [[Int; 3]], grid: Grid?) -> Model {
  Model(Parsed { triangles: faces.map(face => triangle_of(face)) }, grid)
}

test "a triangle that collapses onto an edge or a corner is dropped, but only on a grid" {
  collapsed = each([0, 0, 3], [0, 3, 0], [3, 0, 0], [3, 3, 2], [2, 2, 2])
  faces = [collapsed, [0, 2, 3], collapsed]
  on_grid = model_of(faces, grid_of("1"))
  expect on_grid.triangles == [triangle_of([0, 2, 3])]
  expect on_grid.file_positions == [1] and on_grid.dropped_count == 2

  as_read = model_of(faces, none)
  expect as_read.file_positions == [0, 1, 2] and not as_read.vanishes(0)
}

test "one that sticks out, stands apart or lies partway along an edge vanishes, as does its twin" {
  collapsed = each([0, 0, 4], [4, 4, 4], [0, 1, 1], [1, 1, 1])
  model = model_of([[0, 2, 3], collapsed, collapsed], grid_of("1"))
  expect model.dropped_count == 0
  expect [0, 1, 2].map(index => model.vanishes(index)) == [false, true, true]
}

test "an edge between the corners of two triangles is an edge of neither" {
  expect model_of([[0, 1, 3], [2, 4, 5], [0, 5, 5]], grid_of("1")).vanishes(2)
}

test "three different corners in line haven't collapsed" {
  model = model_of([[0, 1, 2], [0, 0, 2]], grid_of("1"))
  expect model.file_positions == [0] and not model.vanishes(0)
}
