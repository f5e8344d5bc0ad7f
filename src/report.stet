// Puts a verdict into words. The user counts triangles and shells from 1.
import big { Integer }
import ./audit { Shell, Solid, Verdict }
import ./faults { Problem }
import ./fraction { Fraction }
import ./geometry { Point }
import ./grid { Grid, billion }
import ./mass { Mass }

pub fn write<E>(verdict: Verdict, add: fn([u8]) fails E) {
  match verdict {
    :empty => add("not a solid: there are no triangles\n")
    :faulty(faults) => {
      add("not a solid: {faults.size.with_noun("fault", "faults")}\n")
      for fault in faults {
        add("triangle {fault.triangle + 1}: {describe(fault.problem)}\n")
      }
    }
    :solid(solid) => write_solid(solid, add)
  }
}

fn describe(problem: Problem) -> Text {
  match problem {
    :no_area => "has no area"
    :open_edge(p, q) => "open edge from {point_text(p)} to {point_text(q)}"
    :pinched_edge(p, q, others) =>
      "pinched edge from {point_text(p)} to {point_text(q)}, shared with {triangle_list(others)}"
    :pinched_corner(p, others) =>
      "pinched corner at {point_text(p)}, shared with {triangle_list(others)}"
    :one_sided => "its shell has only one side"
    :intersects(others) => "intersects {triangle_list(others)}"
  }
}

fn point_text(p: Point) -> Text { "({p.x}, {p.y}, {p.z})" }

fn triangle_list(indexes: [Int]) -> Text {
  noun = if indexes.size == 1 { "triangle" } else { "triangles" }
  "{noun} {indexes.map(index => "{index + 1}").join(", ")}"
}

fn write_solid<E>(solid: Solid, add: fn([u8]) fails E) {
  triangles = solid.triangles.size.with_noun("triangle", "triangles")
  add("solid: {triangles} in {solid.shells.size.with_noun("shell", "shells")}\n")
  for index, shell in solid.shells { add("shell {index + 1}: {describe_shell(shell)}\n") }
  add("triangles that faced the wrong way: {solid.flipped_count.with_commas()}\n")
  for line in measurements(solid.mass, none) { add("{line}\n") }
}

fn describe_shell(shell: Shell) -> Text {
  kind = if shell.place.is_cavity { "cavity" } else { "body" }
  inside = if shell.place.parent is some(parent) { " in shell {parent + 1}" } else { "" }
  triangles = shell.triangle_count.with_noun("triangle", "triangles")
  enclosed = volume(shell.six_volume, none).exact_text()
  "{kind}{inside}, {triangles} starting at triangle {shell.first_triangle + 1}, encloses {enclosed}"
}

// Converts a length or a volume that the audit measured, which have one dimension or three.
fn in_file_units(
  numerator: Integer,
  denominator: Integer,
  grid: Grid?,
  dimensions: Size,
) -> Fraction {
  proved require denominator.value() > 0

  given = grid else return Fraction(numerator, denominator)
  Fraction(
    numerator.mul(Integer.from_int(given.step).pow(dimensions)),
    denominator.mul(Integer.from_int(billion).pow(dimensions)),
  )
}

fn volume(six_volume: Integer, grid: Grid?) -> Fraction {
  in_file_units(six_volume, Integer.from_int(6), grid, dimensions: 3)
}

fn volume_text(amount: Fraction) -> Text {
  about = if amount.is_whole() { "" } else { ", about {amount.significant_text()}" }
  "{amount.exact_text()}{about}"
}

// Returns the lines that give a solid's volume and center of mass.
pub fn measurements(mass: Mass, grid: Grid?) -> List<Text> {
  proved require mass.six_volume.value() > 0

  unit = if grid is none { "" } else { ", in grid cells" }
  weight = mass.six_volume.mul_int(4)
  center = [mass.moment.x, mass.moment.y, mass.moment.z].map(
    moment => in_file_units(moment, weight, grid, dimensions: 1)
  )
  exact = center.map(part => part.exact_text()).join(", ")
  rounded = center.map(part => part.rounded_text()).join(", ")
  about_center = if center.all(part => part.is_whole()) { "" } else { ", about ({rounded})" }
  [
    "volume: {volume_text(volume(mass.six_volume, grid))}",
    "six times the volume{unit}: {mass.six_volume.decimal()}",
    "center of mass: ({exact}){about_center}",
  ]
}
