part of rays

// The areas into which the ray cuts t, as it's seen along x.
spec fn areas(t: Triangle, p: Point) -> Weights {
  Weights { a: normal_x(t.b, t.c, p), b: normal_x(t.c, t.a, p), c: normal_x(t.a, t.b, p) }
}

proof fn areas_are_level(start: Point, t: Triangle) {
  spec w = areas(t, start)
  claim w.total() == normal_x(t.a, t.b, t.c)
  claim w.dot(t.a.x, t.b.x, t.c.x) == w.total() * start.x - determinant(t.a, t.b, t.c, start)
  claim w.dot(t.a.y, t.b.y, t.c.y) == w.total() * start.y
  claim w.dot(t.a.z, t.b.z, t.c.z) == w.total() * start.z
}

spec fn crossing_point(start: Point, t: Triangle) -> Weights {
  opaque

  if normal_x(t.a, t.b, t.c) > 0 { areas(t, start) } else { areas(t, start).times(-1) }
}

proof fn crossing_is_on_ray(start: Point, t: Triangle) {
  require crosses(start, t)

  claim crossing_point(start, t).are_inside() and is_on_ray(crossing_point(start, t), t, start)

  unfold crosses(start, t)
  areas_are_level(start, t)
}

proof fn weights_are_areas(start: Point, t: Triangle, w: Weights) {
  require is_on_ray(w, t, start)

  spec whole = normal_x(t.a, t.b, t.c)
  claim areas(t, start).times(w.total()) == w.times(whole)
  claim w.total() * determinant(t.a, t.b, t.c, start)
    == whole * (w.total() * start.x - w.dot(t.a.x, t.b.x, t.c.x))
}

proof fn ratio_keeps_sign(j: Int, m: Int, k: Int, n: Int) {
  require j > 0 and k > 0 and j * m == k * n

  claim sign_of(m) == sign_of(n)
}

proof fn piercing_crosses(start: Point, t: Triangle, w: Weights) {
  require w.a > 0 and w.b > 0 and w.c > 0, is_on_ray(w, t, start), normal_x(t.a, t.b, t.c) != 0

  claim crosses(start, t)

  whole = normal_x(t.a, t.b, t.c)
  weights_are_areas(start, t, w)
  ratio_keeps_sign(w.total(), areas(t, start).a, w.a, whole)
  ratio_keeps_sign(w.total(), areas(t, start).b, w.b, whole)
  ratio_keeps_sign(w.total(), areas(t, start).c, w.c, whole)
}

pub proof fn crossed_box_is_on_ray(start: Point, t: Triangle) {
  claim if crosses(start, t) { Bounds.of(t).touches(ray_from(start)) }

  if crosses(start, t) {
    crossing_is_on_ray(start, t)
    (w, box) = (crossing_point(start, t), Bounds.of(t))
    intersections.mean_is_within(t, w, :x, box.low.x, box.high.x)
    intersections.mean_is_within(t, w, :y, box.low.y, box.high.y)
    intersections.mean_is_within(t, w, :z, box.low.z, box.high.z)
  }
}

spec fn crosses_at(start: Point, triangles: [Triangle], id: Int) -> Bool {
  triangles.get(id) is some(t) and crosses(start, t)
}

// The search gives each triangle that's crossed once.
proof fn tree_has_crossings(tree: Tree, triangles: [Triangle], start: Point, nearby: [Int]) {
  require indexes(tree, triangles)
  require nearby == boxes.ids_touching(tree.entries(), ray_from(start))

  claim nearby.count(id => crosses_at(start, triangles, id))
    == triangles.count(t => crosses(start, t))

  all = entries_of(triangles)
  prove every entry in all {
    if crosses_at(start, triangles, entry.id) { entry.bounds.touches(ray_from(start)) }
  } by {
    crossed_box_is_on_ray(start, triangles[entry.id])
  }

  prove nearby.count(id => crosses_at(start, triangles, id)) == tree.entries().count(
    entry => entry.bounds.touches(ray_from(start)) and crosses_at(start, triangles, entry.id)
  )
}

proof fn flip_keeps_crossing(start: Point, t: Triangle) {
  claim crosses(start, t.flipped()) == crosses(start, t)
}
