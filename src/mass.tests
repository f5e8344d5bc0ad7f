import ./geometry { point }
import ./shapes

test "a box weighs its width times its depth times its height, and balances in the middle" (
  corner: [i32; 3],
  size: [u32; 3],
) {
  low = point(corner[0], corner[1], corner[2])
  high = point(low.x + size[0], low.y + size[1], low.z + size[2])
  volume = Integer.from_int(size[0]).mul_int(size[1]).mul_int(size[2])
  twice_middle = wide.vector(low.x + high.x, low.y + high.y, low.z + high.z)
  expect measure(shapes.box(low, high))
    == Mass { six_volume: volume.mul_int(6), moment: twice_middle.scaled(volume.mul_int(12)) }
  expect measure_six_volume(shapes.box(low, high)) == volume.mul_int(6)
}

test "a tetrahedron has a negative volume if it faces inward" {
  expect measure(shapes.wedge(point(0, 0, 0), 1))
    == Mass { six_volume: Integer.from_int(1), moment: wide.vector(1, 1, 1) }
  expect measure(shapes.wedge(point(7, 8, 9), -2)).six_volume == Integer.from_int(-8)
}

test "the largest cube is measured exactly" {
  side = Integer.from_int(1).shl(64).sub_int(1)
  expect measure(shapes.cube(Int.min_value(), Int.max_value())).six_volume == side.pow(3).mul_int(6)
}
