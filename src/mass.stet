// The exact volume and center of mass of a closed surface. Each triangle makes a tetrahedron with
// the origin, which is added if the triangle faces away from the origin, and otherwise subtracted.
import big { Integer }
import ./geometry { Triangle }
import ./wide

// The center of mass is moment / (4 * six_volume).
pub data Mass { six_volume: Integer, moment: wide.Vector }

// Six times the signed volume of a triangle's tetrahedron.
pub spec fn cone(t: Triangle) -> Int {
  t.a.x * (t.b.y * t.c.z - t.b.z * t.c.y)
    + t.a.y * (t.b.z * t.c.x - t.b.x * t.c.z)
    + t.a.z * (t.b.x * t.c.y - t.b.y * t.c.x)
}

// It's positive for a closed surface that faces outward, and negative for one that faces inward.
pub spec fn six_volume_of(triangles: [Triangle]) -> Int { triangles.sum(t => cone(t)) }

pub spec fn Mass.is_of(self, triangles: [Triangle]) -> Bool {
  @six_volume.value() == six_volume_of(triangles)
    and @moment.x.value() == triangles.sum(t => (t.a.x + t.b.x + t.c.x) * cone(t))
    and @moment.y.value() == triangles.sum(t => (t.a.y + t.b.y + t.c.y) * cone(t))
    and @moment.z.value() == triangles.sum(t => (t.a.z + t.b.z + t.c.z) * cone(t))
}

pub fn measure(triangles: [Triangle]) -> Mass {
  claim result.is_of(triangles)

  var total = Mass { six_volume: Integer.from_int(0), moment: wide.vector(0, 0, 0) }
  for triangle in triangles {
    part = mass_of_cone(triangle)
    total = Mass {
      six_volume: total.six_volume.add(part.six_volume),
      moment: total.moment.plus(part.moment),
    }
  }

  total
}

// The volume alone is quicker to find than the whole mass.
pub fn measure_six_volume(triangles: [Triangle]) -> Integer {
  claim result.value() == six_volume_of(triangles)

  var total = Integer.from_int(0)
  for t in triangles {
    total = total.add(t.a.widened().dot(t.b.widened().cross(t.c.widened())))
  }

  total
}

// A tetrahedron's center of mass is the mean of its four corners.
fn mass_of_cone(t: Triangle) -> Mass {
  claim result.six_volume.value() == cone(t)
  claim result.moment.x.value() == (t.a.x + t.b.x + t.c.x) * cone(t)
  claim result.moment.y.value() == (t.a.y + t.b.y + t.c.y) * cone(t)
  claim result.moment.z.value() == (t.a.z + t.b.z + t.c.z) * cone(t)

  (a, b, c) = (t.a.widened(), t.b.widened(), t.c.widened())
  six_volume = a.dot(b.cross(c))
  Mass { moment: a.plus(b).plus(c).scaled(six_volume), six_volume }
}
