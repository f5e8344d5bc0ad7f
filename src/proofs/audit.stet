// What turning triangles over does to a surface and to its shells' volumes.
part of audit

spec fn turned_by(triangles: [Triangle], flips: [Bool]) -> [Triangle] {
  opaque

  claim result.size == triangles.size
  claim every i, t in result { t == triangles[i].flipped_if(flips.get(i) == true) }

  range_list(0, triangles.size).map(i => triangles[i].flipped_if(flips.get(i) == true))
}

// Each face is turned to agree with its shell, and again if the whole shell is to be reversed.
spec fn follows_plan(flips: [Bool], plan: Plan, reverses: [Bool]) -> Bool {
  flips.size == plan.shell_of.size
    and flips.size == plan.is_reversed.size
    and every i, flip in flips {
      flip == (plan.is_reversed[i] != (reverses.get(plan.shell_of[i]) == true))
    }
}

proof fn flips_keep_edges(turned: [Triangle], triangles: [Triangle], p: Point, q: Point) {
  require only_flips(turned, triangles)
  decreases triangles.size

  claim along(turned, p, q) == along(triangles, p, q)

  if triangles.size > 0 {
    flips_keep_edges(turned[..turned.size - 1], triangles[..triangles.size - 1], p, q)
  }
}

proof fn flips_keep_closed(turned: [Triangle], triangles: [Triangle]) {
  require only_flips(turned, triangles), is_closed(triangles)

  claim is_closed(turned)

  prove every p: Point {
    every q: Point { along(turned, p, q) == along(triangles, p, q) }
  } by {
    flips_keep_edges(turned, triangles, p, q)
  }
}

proof fn flip_reverses_edge(t: Triangle, p: Point, q: Point) {
  require has_edge(t, p, q)

  claim runs(t.flipped(), p, q) == not runs(t, p, q)
  claim runs(t, q, p) == not runs(t, p, q) and runs(t.flipped(), q, p) == runs(t, p, q)
}

proof fn pair_are_neighbors(triangles: [Triangle], i: Int, j: Int, p: Point, q: Point) {
  require along(triangles, p, q) == [i, j]

  claim are_neighbors(triangles, i, j, p, q)
  claim has_edge(triangles[i], p, q) and has_edge(triangles[j], p, q)
}

proof fn plan_makes_agree(
  triangles: [Triangle],
  flips: [Bool],
  plan: Plan,
  reverses: [Bool],
  p: Point,
  q: Point,
) {
  require mends_shells(plan.is_reversed, plan.shell_of, triangles),
    follows_plan(flips, plan, reverses)

  claim is_run_both_ways(turned_by(triangles, flips), p, q)

  turned = turned_by(triangles, flips)
  flips_keep_edges(turned, triangles, p, q)
  if along(triangles, p, q) is [i, j] {
    pair_are_neighbors(triangles, i, j, p, q)
    flip_reverses_edge(triangles[i], p, q)
    flip_reverses_edge(triangles[j], p, q)
    prove (flips[i] != flips[j]) == disagree(triangles, i, j, p, q)
  }
}

proof fn plan_makes_consistent(triangles: [Triangle], flips: [Bool], plan: Plan, reverses: [Bool]) {
  require is_closed(triangles), mends_shells(plan.is_reversed, plan.shell_of, triangles)
  require follows_plan(flips, plan, reverses)

  spec turned = turned_by(triangles, flips)
  claim is_closed(turned) and faces_consistently(turned)

  flips_keep_closed(turned, triangles)
  prove every p: Point {
    every q: Point { is_run_both_ways(turned, p, q) }
  } by {
    plan_makes_agree(triangles, flips, plan, reverses, p, q)
  }
}

proof fn flip_negates_cone(t: Triangle) { claim cone(t.flipped()) == -cone(t) }

proof fn reversal_negates(
  turned: [Triangle],
  agreed: [Triangle],
  shell_of: [Int],
  shell: Int,
  is_reversed: Bool,
) {
  require turned.size == agreed.size and shell_of.size == agreed.size
  require every i in 0..agreed.size {
    if shell_of[i] == shell { turned[i] == agreed[i].flipped_if(is_reversed) }
  }

  decreases agreed.size

  spec before = six_volume_of(shell_triangles(agreed, shell_of, shell))
  claim six_volume_of(shell_triangles(turned, shell_of, shell))
    == if is_reversed { -before } else { before }

  unfold shell_triangles(turned, shell_of, shell)
  unfold shell_triangles(agreed, shell_of, shell)
  if agreed.size > 0 {
    n = agreed.size - 1
    reversal_negates(turned[..n], agreed[..n], shell_of[..n], shell, is_reversed)
    flip_negates_cone(agreed[n])
  }
}

spec fn shell_volume(triangles: [Triangle], shell_of: [Int], shell: Int) -> Int {
  six_volume_of(shell_triangles(triangles, shell_of, shell))
}

proof fn shells_add_up(triangles: [Triangle], shell_of: [Int], count: Int) {
  require shell_of.size == triangles.size,
    count >= 0,
    every shell in shell_of { 0 <= shell < count }
  decreases triangles.size

  claim six_volume_of(triangles)
    == range_list(0, count).sum(shell => shell_volume(triangles, shell_of, shell))

  if triangles.size > 0 {
    n = triangles.size - 1
    shells_add_up(triangles[..n], shell_of[..n], count)
    prove every shell in 0..count {
      shell_volume(triangles, shell_of, shell)
        == shell_volume(triangles[..n], shell_of[..n], shell)
          + if shell == shell_of[n] { cone(triangles[n]) } else { 0 }
    }

    sum_differs_at(
      range_list(0, count),
      shell_of[n],
      shell => shell_volume(triangles, shell_of, shell),
      shell => shell_volume(triangles[..n], shell_of[..n], shell),
    )
  }
}

proof fn cavities_are_subtracted(triangles: [Triangle], shell_of: [Int], summaries: [Shell]) {
  require describe_shells(summaries, shell_of, triangles)

  claim six_volume_of(triangles) == bodies_less_cavities(summaries)

  shells_add_up(triangles, shell_of, summaries.size)
  prove range_list(0, summaries.size).map(shell => shell_volume(triangles, shell_of, shell))
    == summaries.map(shell => shell.signed_volume())
  prove range_list(0, summaries.size).sum(shell => shell_volume(triangles, shell_of, shell))
    == summaries.sum(shell => shell.signed_volume())
}

// The enclosure has the shell's triangles, facing as its first one does.
spec fn encloses(enclosure: Enclosure, is_inside_out: Bool, agreed: [Triangle]) -> Bool {
  enclosure.triangles == agreed
    and enclosure.six_volume.value() == six_volume_of(agreed).abs()
    and is_inside_out == (six_volume_of(agreed) < 0)
}

// The lists are right for as many of the shells as they have.
spec fn are_measured(
  enclosures: [Enclosure],
  is_inside_out: [Bool],
  triangles: [Triangle],
  plan: Plan,
) -> Bool {
  agreed = turned_by(triangles, plan.is_reversed)
  is_inside_out.size == enclosures.size and every i in 0..enclosures.size {
    encloses(enclosures[i], is_inside_out[i], shell_triangles(agreed, plan.shell_of, i))
  }
}

proof fn plan_reverses_volume(
  triangles: [Triangle],
  flips: [Bool],
  plan: Plan,
  reverses: [Bool],
  shell: Int,
) {
  require follows_plan(flips, plan, reverses),
    flips.size == triangles.size,
    0 <= shell < reverses.size

  spec before = shell_volume(turned_by(triangles, plan.is_reversed), plan.shell_of, shell)
  claim shell_volume(turned_by(triangles, flips), plan.shell_of, shell)
    == if reverses[shell] { -before } else { before }

  reversal_negates(
    turned_by(triangles, flips),
    turned_by(triangles, plan.is_reversed),
    plan.shell_of,
    shell,
    reverses[shell],
  )
}

// A shell is reversed if it's a body that's inside out, or a cavity that isn't.
proof fn plan_faces_shells_out(
  triangles: [Triangle],
  flips: [Bool],
  plan: Plan,
  reverses: [Bool],
  enclosures: [Enclosure],
  is_inside_out: [Bool],
  summaries: [Shell],
) {
  require follows_plan(flips, plan, reverses), flips.size == triangles.size
  require are_measured(enclosures, is_inside_out, triangles, plan)
  require enclosures.size == summaries.size, reverses.size == summaries.size
  require every i, shell in summaries {
    shell.six_volume.value() == enclosures[i].six_volume.value()
      and reverses[i] == (is_inside_out[i] != shell.place.is_cavity)
  }

  spec turned = turned_by(triangles, flips)
  claim every i, shell in summaries {
    shell_volume(turned, plan.shell_of, i) == shell.signed_volume()
  } by {
    plan_reverses_volume(triangles, flips, plan, reverses, i)
  }

  claim stand_for_shells(enclosures, summaries, plan.shell_of, turned)

  agreed = turned_by(triangles, plan.is_reversed)
  prove every i in 0..summaries.size {
    only_flips(shell_triangles(turned, plan.shell_of, i), shell_triangles(agreed, plan.shell_of, i))
  }
}
