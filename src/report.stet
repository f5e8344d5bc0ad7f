// Puts a verdict into words. The user counts triangles and shells from 1.
import big { Integer }
import ./audit { Shell, Solid, Verdict }
import ./faults { Fault }
import ./fraction { Fraction }
import ./geometry { Point }
import ./grid { Grid, billion, spell_point }
import ./mass { Mass }
import ./model { Model }

// The verdict has to be the one for the model's triangles.
pub fn write<E>(verdict: Verdict, model: Model, add: fn([u8]) fails E) {
  add("{headline(verdict)}\n")
  if model.grid is some(grid) {
    moved = model.moved_count.with_noun("triangle", "triangles")
    add("grid {grid}: {moved} moved, {model.dropped_count.with_commas()} dropped\n")
  }

  match verdict {
    :empty => {}
    :faulty(faults) => for fault in faults {
      add("triangle {file_number(fault.triangle, model)}: {describe(fault, model)}\n")
    }
    :solid(solid) => write_solid(solid, model, add)
  }
}

fn headline(verdict: Verdict) -> Text {
  match verdict {
    :empty => "not a solid: there are no triangles"
    :faulty(faults) => "not a solid: {faults.size.with_noun("fault", "faults")}"
    :solid(solid) => {
      triangles = solid.triangles.size.with_noun("triangle", "triangles")
      "solid: {triangles} in {solid.shells.size.with_noun("shell", "shells")}"
    }
  }
}

fn file_number(index: Int, model: Model) -> Int { model.file_positions[index] + 1 }

fn describe(fault: Fault, model: Model) -> Text {
  match fault.problem {
    :no_area if model.vanishes(fault.triangle) => "vanishes on this grid"
    :no_area => "has no area"
    :open_edge(p, q) => "open edge {edge_text(p, q, model.grid)}"
    :pinched_edge(p, q, others) =>
      "pinched edge {edge_text(p, q, model.grid)}, shared with {triangle_list(others, model)}"
    :pinched_corner(p, others) =>
      "pinched corner at {point_text(p, model.grid)}, shared with {triangle_list(others, model)}"
    :one_sided => "its shell has only one side"
    :intersects(others) => "intersects {triangle_list(others, model)}"
  }
}

fn point_text(p: Point, grid: Grid?) -> Text { "({spell_point(p, grid, ", ")})" }

fn edge_text(p: Point, q: Point, grid: Grid?) -> Text {
  "from {point_text(p, grid)} to {point_text(q, grid)}"
}

fn triangle_list(indexes: [Int], model: Model) -> Text {
  noun = if indexes.size == 1 { "triangle" } else { "triangles" }
  "{noun} {indexes.map(index => "{file_number(index, model)}").join(", ")}"
}

fn write_solid<E>(solid: Solid, model: Model, add: fn([u8]) fails E) {
  for index, shell in solid.shells { add("shell {index + 1}: {describe_shell(shell, model)}\n") }
  add("triangles that faced the wrong way: {solid.flipped_count.with_commas()}\n")
  for line in measurements(solid.mass, model.grid) { add("{line}\n") }
}

fn describe_shell(shell: Shell, model: Model) -> Text {
  kind = if shell.place.is_cavity { "cavity" } else { "body" }
  inside = if shell.place.parent is some(parent) { " in shell {parent + 1}" } else { "" }
  triangles = shell.triangle_count.with_noun("triangle", "triangles")
  first = file_number(shell.first_triangle, model)
  amount = volume(shell.six_volume, model.grid)
  enclosed = if model.grid is none { amount.exact_text() } else { volume_text(amount) }
  "{kind}{inside}, {triangles} starting at triangle {first}, encloses {enclosed}"
}

// Converts a length or a volume that the audit measured, which have one dimension or three.
fn in_file_units(
  numerator: Integer,
  denominator: Integer,
  grid: Grid?,
  dimensions: Size,
) -> Fraction {
  proved require denominator.value() > 0

  given = grid else return Fraction(numerator, denominator)
  Fraction(
    numerator.mul(Integer.from_int(given.step).pow(dimensions)),
    denominator.mul(Integer.from_int(billion).pow(dimensions)),
  )
}

fn volume(six_volume: Integer, grid: Grid?) -> Fraction {
  in_file_units(six_volume, Integer.from_int(6), grid, dimensions: 3)
}

fn volume_text(amount: Fraction) -> Text {
  about = if amount.is_whole() { "" } else { ", about {amount.significant_text()}" }
  "{amount.exact_text()}{about}"
}

// Returns the lines that give a solid's volume and center of mass.
pub fn measurements(mass: Mass, grid: Grid?) -> List<Text> {
  proved require mass.six_volume.value() > 0

  unit = if grid is none { "" } else { ", in grid cells" }
  weight = mass.six_volume.mul_int(4)
  center = [mass.moment.x, mass.moment.y, mass.moment.z].map(
    moment => in_file_units(moment, weight, grid, dimensions: 1)
  )
  exact = center.map(part => part.exact_text()).join(", ")
  rounded = center.map(part => part.rounded_text()).join(", ")
  about_center = if center.all(part => part.is_whole()) { "" } else { ", about ({rounded})" }
  [
    "volume: {volume_text(volume(mass.six_volume, grid))}",
    "six times the volume{unit}: {mass.six_volume.decimal()}",
    "center of mass: ({exact}){about_center}",
  ]
}
