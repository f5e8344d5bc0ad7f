// Decides whether a model bounds a solid, and if it does, faces it outward and measures it.
import big { Integer }
import ./edges { Edges }
import ./faults { Fault, are_real, list_all_collisions }
import ./geometry { Triangle }
import ./intersections
import ./mass { Mass }
import ./mesh { Mesh, weld }
import ./nesting { Enclosure, Place }
import ./overlap { collide }
import ./pinches
import ./shells { Member, Plan, are_shells_of }
import ./surface { has_no_pinched_corner, is_closed }

// Faults are in order of their triangles.
pub type Verdict = empty | faulty(List<Fault>) | solid(Solid)

// Only this module can make a Solid, so nothing else can give a model a volume.
pub type Solid {
  pub readonly triangles: List<Triangle>,
  pub readonly shells: List<Shell>,
  pub readonly mass: Mass,
  pub readonly flipped_count: Int,
}
  // The volume and the center of mass are those of the triangles that are written.
  claim @mass.is_of(@triangles)

// `six_volume` is positive, and ignores the shells inside this one.
pub data Shell { first_triangle: Int, triangle_count: Int, six_volume: Integer, place: Place }

spec fn none_collide(triangles: [Triangle]) -> Bool {
  every i in 0..triangles.size {
    every j in i + 1..triangles.size { not collide(triangles[i], triangles[j]) }
  }
}

spec fn only_flips(turned: [Triangle], triangles: [Triangle]) -> Bool {
  turned.size == triangles.size and every i in 0..turned.size {
    turned[i] == triangles[i] or turned[i] == triangles[i].flipped()
  }
}

pub fn examine(triangles: [Triangle]) -> Verdict {
  claim if result is :solid(_) { is_closed(triangles) and has_no_pinched_corner(triangles) }
  claim if result is :solid(_) {
    triangles.all(t => t.spans_plane()) and none_collide(triangles)
  }

  claim if result is :faulty(faults) { not faults.is_empty() and are_real(faults, triangles) }
  claim if result is :faulty(faults) { list_all_collisions(faults, triangles) }
  claim if result is :solid(solid) { only_flips(solid.triangles, triangles) }

  if triangles.is_empty() { return :empty }

  joined = follow_edges(weld(triangles))
  faults = area_faults(triangles) + joined.faults + intersection_faults(triangles)
  if not faults.is_empty() { return :faulty(faults.sorted_by(fault => fault.triangle)) }
  :solid(face_outward(triangles, joined.shells, joined.plan))
}

// Returns the shells, and all the faults in how the faces are joined.
fn follow_edges(mesh: Mesh) -> shells.Found {
  claim if result.faults.is_empty() {
    is_closed(mesh.triangles) and has_no_pinched_corner(mesh.triangles)
  }

  claim if result.faults.is_empty() { are_shells_of(result.shells, result.plan, mesh.triangles) }
  claim are_real(result.faults, mesh.triangles)

  joins: Edges = edges.collect(mesh)
  found = shells.find(mesh, joins)
  faults = edges.find_faults(mesh, joins) + pinches.find_faults(mesh, joins) + found.faults
  shells.Found { shells: found.shells, faults, plan: found.plan }
}

fn area_faults(triangles: [Triangle]) -> List<Fault> {
  claim result.is_empty() == triangles.all(t => t.spans_plane())
  claim are_real(result, triangles)

  var faults = List<Fault>()
  for index, triangle in triangles {
    if not triangle.has_area() { faults.push(Fault { triangle: index, problem: :no_area }) }
  }

  faults
}

fn intersection_faults(triangles: [Triangle]) -> List<Fault> {
  claim list_all_collisions(result, triangles)
  claim are_real(result, triangles)

  var faults = List<Fault>()
  for index, others in intersections.find(triangles) {
    if not others.is_empty() {
      faults.push(Fault { triangle: index, problem: :intersects(others) })
    }
  }

  faults
}

// A body's triangles face out of it, and a cavity's face into it, so cavities count as negative.
fn face_outward(triangles: [Triangle], members: [List<Member>], plan: ProofOnly<Plan>) -> Solid {
  proved require are_shells_of(members, plan, triangles)

  claim only_flips(result.triangles, triangles)

  var enclosures = List<Enclosure>(), is_inside_out = List<Bool>()
  for shell in members {
    agreed = shell.map(member => triangles[member.index].flipped_if(member.is_reversed))
    six_volume = mass.measure(agreed).six_volume
    is_inside_out.push(six_volume.negative)
    enclosures.push(Enclosure { triangles: agreed, six_volume: six_volume.abs() })
  }

  var flips = List.filled(triangles.size, false), summaries = List<Shell>()
  for i, place in nesting.arrange(enclosures) {
    reverses_shell = is_inside_out[i] != place.is_cavity
    for member in members[i] { flips[member.index] = member.is_reversed != reverses_shell }
    summaries.push(Shell {
      first_triangle: members[i][0].index,
      triangle_count: members[i].size,
      six_volume: enclosures[i].six_volume,
      place,
    })
  }

  turned = List.filled_by(triangles.size, i => triangles[i].flipped_if(flips[i]))
  Solid {
    mass: mass.measure(turned),
    triangles: turned,
    shells: summaries,
    flipped_count: flips.count(flip => flip),
  }
}
