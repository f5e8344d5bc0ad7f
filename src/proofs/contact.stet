part of contact

// If the two triangles are in one plane, their normals are in the same ratio as the wall's heights
// above them. So the normals point opposite ways.
proof fn parted_is_not_folded(p: Point, q: Point, tip: Point, other_tip: Point, wall: Point) {
  require are_opposite(determinant(p, q, tip, wall), determinant(p, q, other_tip, wall))

  claim not is_folded(p, q, tip, other_tip)

  spec height = determinant(p, q, tip, wall)
  spec other_height = determinant(p, q, other_tip, wall)
  spec gap = determinant(p, q, tip, other_tip)
  prove normal_x(p, q, tip) * other_height - normal_x(p, q, other_tip) * height
    == gap * normal_x(p, wall, q)
  prove normal_y(p, q, tip) * other_height - normal_y(p, q, other_tip) * height
    == gap * normal_y(p, wall, q)
  prove normal_z(p, q, tip) * other_height - normal_z(p, q, other_tip) * height
    == gap * normal_z(p, wall, q)
  signs_differ(normal_x(p, q, tip), normal_x(p, q, other_tip), height, other_height)
  signs_differ(normal_y(p, q, tip), normal_y(p, q, other_tip), height, other_height)
  signs_differ(normal_z(p, q, tip), normal_z(p, q, other_tip), height, other_height)
}

spec fn are_opposite(m: Int, n: Int) -> Bool { (m > 0 and n < 0) or (m < 0 and n > 0) }

proof fn signs_differ(a: Int, b: Int, m: Int, n: Int) {
  require are_opposite(m, n)

  claim if a * n - b * m == 0 { not are_alike(a, b) }
}
