// Decides whether a model bounds a solid, and if it does, faces it outward and measures it.
import big { Integer }
import ./edges { Edges }
import ./faults { Fault, are_real, list_all_collisions, list_all_without_area }
import ./geometry { Point, Triangle }
import ./intersections
import ./mass { Mass, cone, six_volume_of }
import ./mesh { Mesh, weld }
import ./nesting { Enclosure, Place }
import ./overlap { collide }
import ./pinches
import ./shells { Member, Plan, are_members, are_shells_of, mends_shells }
import ./surface {
  along, are_neighbors, disagree, faces_consistently, has_edge, has_no_pinched_corner, is_closed,
  is_run_both_ways, numbers_shells, only_flips, positions, runs, shell_triangles,
}

part proofs/audit

// Faults are in order of their triangles.
pub type Verdict = empty | faulty(List<Fault>) | solid(Solid)

// Only this module can make a Solid, so nothing else can give a model a volume.
pub type Solid {
  pub readonly triangles: List<Triangle>,
  pub readonly shells: List<Shell>,
  pub readonly mass: Mass,
  pub readonly flipped_count: Int,
  pub readonly shell_of: ProofOnly<List<Int>>,
  enclosures: ProofOnly<List<Enclosure>>,
}
  // The volume and the center of mass are those of the triangles that are written.
  claim @mass.is_of(@triangles)
  // Each edge has two triangles, which run along it in opposite directions.
  claim is_closed(@triangles) and faces_consistently(@triangles)
  // A body's triangles have a positive signed volume, so they face out, and a cavity's face in.
  claim describe_shells(@shells, @shell_of, @triangles)
  claim @mass.six_volume.value() == bodies_less_cavities(@shells)
  // A shell is a cavity just if the smallest shell around it is a body, as rays show.
  claim stand_for_shells(@enclosures, @shells, @shell_of, @triangles)
  claim nesting.are_places_of(@shells.map(shell => shell.place), @enclosures)
  // Every volume is positive. This one holds because it's checked, by `check_volumes`.
  claim @mass.six_volume.value() > 0 and every shell in @shells { shell.six_volume.value() > 0 }

// `six_volume` is positive, and ignores the shells inside this one.
pub data Shell { first_triangle: Int, triangle_count: Int, six_volume: Integer, place: Place }

spec fn Shell.signed_volume(self) -> Int {
  if @place.is_cavity { -@six_volume.value() } else { @six_volume.value() }
}

spec fn describe_shells(shells: [Shell], shell_of: [Int], triangles: [Triangle]) -> Bool {
  shell_of.size == triangles.size
    and (every number in shell_of { 0 <= number < shells.size })
    and every number, shell in shells {
      positions(shell_of, number).first() == shell.first_triangle
        and positions(shell_of, number).size == shell.triangle_count
        and shell.six_volume.value() >= 0
        and six_volume_of(shell_triangles(triangles, shell_of, number)) == shell.signed_volume()
    }
}

// Each enclosure has its shell's triangles, though they may face the other way.
spec fn stand_for_shells(
  enclosures: [Enclosure],
  shells: [Shell],
  shell_of: [Int],
  triangles: [Triangle],
) -> Bool {
  enclosures.size == shells.size and every number, enclosure in enclosures {
    enclosure.six_volume.value() == shells[number].six_volume.value()
      and only_flips(shell_triangles(triangles, shell_of, number), enclosure.triangles)
  }
}

spec fn bodies_less_cavities(shells: [Shell]) -> Int {
  shells.filter(shell => not shell.place.is_cavity).sum(body => body.six_volume.value())
    - shells.filter(shell => shell.place.is_cavity).sum(cavity => cavity.six_volume.value())
}

spec fn none_collide(triangles: [Triangle]) -> Bool {
  every i in 0..triangles.size {
    every j in i + 1..triangles.size { not collide(triangles[i], triangles[j]) }
  }
}

pub fn examine(triangles: [Triangle]) -> Verdict {
  claim (result is :empty) == triangles.is_empty()

  // A model only gets a volume if it has none of the faults.
  claim if result is :solid(_) { is_closed(triangles) and has_no_pinched_corner(triangles) }
  claim if result is :solid(_) {
    triangles.all(t => t.spans_plane()) and none_collide(triangles)
  }

  // A solid has the model's triangles, and its shells are the model's.
  claim if result is :solid(solid) { only_flips(solid.triangles, triangles) }
  claim if result is :solid(solid) { numbers_shells(solid.shell_of, triangles) }

  // A model is only refused for faults that it really has, and they're listed in order.
  claim if result is :faulty(faults) { not faults.is_empty() and are_real(faults, triangles) }
  claim if result is :faulty(faults) { list_all_collisions(faults, triangles) }
  claim if result is :faulty(faults) { list_all_without_area(faults, triangles) }
  claim if result is :faulty(faults) {
    every k in 1..faults.size { faults[k - 1].triangle <= faults[k].triangle }
  }

  if triangles.is_empty() { return :empty }

  joined = follow_edges(weld(triangles))
  faults = area_faults(triangles) + joined.faults + intersection_faults(triangles)
  if not faults.is_empty() { return :faulty(faults.sorted_by(fault => fault.triangle)) }
  :solid(face_outward(triangles, joined.shells, joined.plan))
}

// Returns the shells, and all the faults in how the faces are joined.
fn follow_edges(mesh: Mesh) -> shells.Found {
  claim if result.faults.is_empty() {
    is_closed(mesh.triangles) and has_no_pinched_corner(mesh.triangles)
  }

  claim if result.faults.is_empty() { are_shells_of(result.shells, result.plan, mesh.triangles) }
  claim are_real(result.faults, mesh.triangles)

  joins: Edges = edges.collect(mesh)
  found = shells.find(mesh, joins)
  faults = edges.find_faults(mesh, joins) + pinches.find_faults(mesh, joins) + found.faults
  shells.Found { shells: found.shells, faults, plan: found.plan }
}

fn area_faults(triangles: [Triangle]) -> List<Fault> {
  claim result.is_empty() == triangles.all(t => t.spans_plane())
  claim list_all_without_area(result, triangles)
  claim are_real(result, triangles)

  var faults = List<Fault>()
  for index, triangle in triangles {
    if not triangle.has_area() { faults.push(Fault { triangle: index, problem: :no_area }) }
  }

  faults
}

fn intersection_faults(triangles: [Triangle]) -> List<Fault> {
  claim list_all_collisions(result, triangles)
  claim are_real(result, triangles)

  var faults = List<Fault>()
  for index, others in intersections.find(triangles) {
    if not others.is_empty() {
      faults.push(Fault { triangle: index, problem: :intersects(others) })
    }
  }

  faults
}

// A body's triangles face out of it, and a cavity's face into it, so cavities count as negative.
fn face_outward(triangles: [Triangle], members: [List<Member>], plan: ProofOnly<Plan>) -> Solid {
  proved require is_closed(triangles) and are_shells_of(members, plan, triangles)

  claim only_flips(result.triangles, triangles) and result.shell_of == plan.shell_of

  (enclosures, is_inside_out) = measure_shells(triangles, members, plan)
  places = nesting.arrange(enclosures)
  summaries = summarize(members, enclosures, places)

  reverses = List.filled_by(members.size, i => is_inside_out[i] != places[i].is_cavity)
  flips = choose_flips(triangles.size, members, plan, reverses)
  turned = List.filled_by(triangles.size, i => triangles[i].flipped_if(flips[i]))
  proof {
    prove turned == turned_by(triangles, flips)
    plan_makes_consistent(triangles, flips, plan, reverses)
    plan_faces_shells_out(triangles, flips, plan, reverses, enclosures, is_inside_out, summaries)
    cavities_are_subtracted(turned, plan.shell_of, summaries)
  }

  total = mass.measure(turned)
  check_volumes(total, summaries)
  Solid {
    mass: total,
    triangles: turned,
    shells: summaries,
    flipped_count: flips.count(flip => flip),
    shell_of: proof_only(plan.shell_of),
    enclosures: proof_only(enclosures),
  }
}

// Returns what each shell encloses, and whether its first triangle faces into that.
fn measure_shells(
  triangles: [Triangle],
  members: [List<Member>],
  plan: ProofOnly<Plan>,
) -> (List<Enclosure>, List<Bool>) {
  proved require plan.shell_of.size == triangles.size and shells.lists_members(members, plan)

  claim result.0.size == members.size and are_measured(result.0, result.1, triangles, plan)

  var enclosures = List<Enclosure>(), is_inside_out = List<Bool>()
  for done, shell in members {
    invariant enclosures.size == done and are_measured(enclosures, is_inside_out, triangles, plan)

    faces = agreeing(triangles, shell, plan, proof_only(done))
    six_volume = mass.measure_six_volume(faces)
    is_inside_out.push(six_volume.sign() < 0)
    enclosures.push(Enclosure { triangles: faces, six_volume: six_volume.abs() })
  }

  (enclosures, is_inside_out)
}

// Returns a shell's triangles, all facing as its first one does.
fn agreeing(
  triangles: [Triangle],
  members: [Member],
  plan: ProofOnly<Plan>,
  shell: ProofOnly<Int>,
) -> List<Triangle> {
  proved require plan.shell_of.size == triangles.size and are_members(members, shell, plan)

  claim result == shell_triangles(turned_by(triangles, plan.is_reversed), plan.shell_of, shell)

  members.map(member => triangles[member.index].flipped_if(member.is_reversed))
}

fn summarize(members: [List<Member>], enclosures: [Enclosure], places: [Place]) -> List<Shell> {
  proved require places.size == members.size

  claim result.map(shell => shell.place) == places

  List.filled_by(members.size, i => Shell {
    first_triangle: members[i][0].index,
    triangle_count: members[i].size,
    six_volume: enclosures[i].six_volume,
    place: places[i],
  })
}

// Says which triangles to turn over, given the shells that have to be reversed as a whole.
fn choose_flips(
  count: Size,
  members: [List<Member>],
  plan: ProofOnly<Plan>,
  reverses: [Bool],
) -> List<Bool> {
  proved require shells.lists_members(members, plan), reverses.size == members.size
  proved require plan.shell_of.size == count and plan.is_reversed.size == count

  claim follows_plan(result, plan, reverses)

  var flips = List.filled(count, false)
  for shell, its_members in members {
    for done, member in its_members {
      invariant every i in 0..count {
        if plan.shell_of[i] < shell or positions(plan.shell_of, shell)[..done].has(i) {
          flips[i] == (plan.is_reversed[i] != reverses[plan.shell_of[i]])
        }
      }

      flips[member.index] = member.is_reversed != reverses[shell]
    }
  }

  flips
}

// That a surface without faults encloses some space, and that a body is larger than its cavities,
// is topology that isn't proved here. If either failed, no volume would be better than a wrong one.
fn check_volumes(total: Mass, summaries: [Shell]) {
  claim total.six_volume.value() > 0 and every shell in summaries { shell.six_volume.value() > 0 }

  if total.six_volume.sign() <= 0 or summaries.any(shell => shell.six_volume.sign() <= 0) {
    panic("a model without faults has a positive volume, and so has each of its shells")
  }
}
