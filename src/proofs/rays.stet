part of rays

// The areas into which the ray cuts t, as it's seen along x.
spec fn areas(t: Triangle, p: Point) -> Weights {
  Weights { a: normal_x(t.b, t.c, p), b: normal_x(t.c, t.a, p), c: normal_x(t.a, t.b, p) }
}

proof fn areas_are_level(start: Point, t: Triangle) {
  spec w = areas(t, start)
  claim w.total() == normal_x(t.a, t.b, t.c)
  claim w.dot(t.a.x, t.b.x, t.c.x) == w.total() * start.x - determinant(t.a, t.b, t.c, start)
  claim w.dot(t.a.y, t.b.y, t.c.y) == w.total() * start.y
  claim w.dot(t.a.z, t.b.z, t.c.z) == w.total() * start.z
}

spec fn crossing_point(start: Point, t: Triangle) -> Weights {
  opaque

  if normal_x(t.a, t.b, t.c) > 0 { areas(t, start) } else { areas(t, start).times(-1) }
}

// What `is_on_ray` comes to, once the ray's axis is x.
spec fn is_ahead(w: Weights, t: Triangle, start: Point) -> Bool {
  w.dot(t.a.x, t.b.x, t.c.x) > w.total() * start.x
    and w.dot(t.a.y, t.b.y, t.c.y) == w.total() * start.y
    and w.dot(t.a.z, t.b.z, t.c.z) == w.total() * start.z
}

proof fn crossing_is_ahead(start: Point, t: Triangle) {
  require crosses_along_x(start, t)

  claim crossing_point(start, t).are_inside() and is_ahead(crossing_point(start, t), t, start)

  unfold crosses_along_x(start, t)
  areas_are_level(start, t)
}

proof fn crossing_is_on_ray(ray: Ray, t: Triangle) {
  require crosses(ray, t)

  spec w = crossing_point(ray.start.with_first(ray.axis), t.with_first(ray.axis))
  claim w.are_inside() and is_on_ray(w, t, ray)

  crossing_is_ahead(ray.start.with_first(ray.axis), t.with_first(ray.axis))
}

proof fn weights_are_areas(start: Point, t: Triangle, w: Weights) {
  require is_ahead(w, t, start)

  spec whole = normal_x(t.a, t.b, t.c)
  claim areas(t, start).times(w.total()) == w.times(whole)
  claim w.total() * determinant(t.a, t.b, t.c, start)
    == whole * (w.total() * start.x - w.dot(t.a.x, t.b.x, t.c.x))
}

proof fn ratio_keeps_sign(j: Int, m: Int, k: Int, n: Int) {
  require j > 0 and k > 0 and j * m == k * n

  claim sign_of(m) == sign_of(n)
}

proof fn piercing_crosses_along_x(start: Point, t: Triangle, w: Weights) {
  require w.a > 0 and w.b > 0 and w.c > 0, is_ahead(w, t, start), normal_x(t.a, t.b, t.c) != 0

  claim crosses_along_x(start, t)

  whole = normal_x(t.a, t.b, t.c)
  weights_are_areas(start, t, w)
  ratio_keeps_sign(w.total(), areas(t, start).a, w.a, whole)
  ratio_keeps_sign(w.total(), areas(t, start).b, w.b, whole)
  ratio_keeps_sign(w.total(), areas(t, start).c, w.c, whole)
}

proof fn piercing_crosses(ray: Ray, t: Triangle, w: Weights) {
  require pierces_at(w, t, ray)

  claim crosses(ray, t)

  piercing_crosses_along_x(ray.start.with_first(ray.axis), t.with_first(ray.axis), w)
}

pub proof fn crossed_box_is_on_ray(ray: Ray, t: Triangle) {
  claim if crosses(ray, t) { Bounds.of(t).touches(ray.bounds()) }

  if crosses(ray, t) {
    crossing_is_on_ray(ray, t)
    (w, box) =
      (crossing_point(ray.start.with_first(ray.axis), t.with_first(ray.axis)), Bounds.of(t))
    intersections.mean_is_within(t, w, :x, box.low.x, box.high.x)
    intersections.mean_is_within(t, w, :y, box.low.y, box.high.y)
    intersections.mean_is_within(t, w, :z, box.low.z, box.high.z)
  }
}

spec fn crosses_at(ray: Ray, triangles: [Triangle], id: Int) -> Bool {
  triangles.get(id) is some(t) and crosses(ray, t)
}

// The search gives each triangle that's crossed once.
proof fn tree_has_crossings(tree: Tree, triangles: [Triangle], ray: Ray, nearby: [Int]) {
  require indexes(tree, triangles)
  require nearby == boxes.ids_touching(tree.entries(), ray.bounds())

  claim nearby.count(id => crosses_at(ray, triangles, id)) == triangles.count(t => crosses(ray, t))

  all = entries_of(triangles)
  prove every entry in all {
    if crosses_at(ray, triangles, entry.id) { entry.bounds.touches(ray.bounds()) }
  } by {
    crossed_box_is_on_ray(ray, triangles[entry.id])
  }

  prove nearby.count(id => crosses_at(ray, triangles, id)) == tree.entries()
    .count(entry => entry.bounds.touches(ray.bounds()) and crosses_at(ray, triangles, entry.id))
}

proof fn flips_keep_crossings(turned: [Triangle], triangles: [Triangle], ray: Ray) {
  require only_flips(turned, triangles)

  claim is_crossed_oddly(turned, ray) == is_crossed_oddly(triangles, ray)

  prove every i, t in triangles { crosses(ray, turned[i]) == crosses(ray, t) } by {
    flip_keeps_crossing(ray, t)
  }
}

proof fn flip_keeps_crossing(ray: Ray, t: Triangle) {
  claim crosses(ray, t.flipped()) == crosses(ray, t)

  flip_keeps_crossing_along_x(ray.start.with_first(ray.axis), t.with_first(ray.axis))
}

proof fn flip_keeps_crossing_along_x(start: Point, t: Triangle) {
  claim crosses_along_x(start, t.flipped()) == crosses_along_x(start, t)
}

// A point that's beyond the box on one axis has a ray along another that misses everything.
pub proof fn box_has_inside(triangles: [Triangle], bounds: Bounds) {
  require is_box_of(bounds, triangles)

  claim every p: Point {
    Bounds.at(p).touches(bounds) or is_shown_outside(p, triangles)
  } by {
    if not Bounds.at(p).touches(bounds) {
      ray = Ray { start: p, axis: if bounds.low.x <= p.x <= bounds.high.x { :x } else { :y } }
      prove every t in triangles { not crosses(ray, t) } by { crossed_box_is_on_ray(ray, t) }
    }
  }
}
