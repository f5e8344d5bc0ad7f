// The grid that a model can be snapped to. On a grid, the audit's coordinates count steps.
import decimal
import ./geometry { Point }

// A step has at most nine digits on each side of the point.
const step_places = 9
pub const billion = 1_000_000_000

pub type Billionths = Int where 1 <= it < billion * billion

pub data Grid { step: Billionths }

pub Grid is Shown {
  fn text(self) -> Text { @coordinate_text(1) }
}

pub Grid is FromText {
  misfit = "must be a plain decimal above zero, with at most nine digits on each side of the point"

  fn read(text: Str) -> Grid? {
    (whole, fraction) = text.cut('.')
    if not (is_side_of_step(whole) and is_side_of_step(fraction else "")) { return none }
    Grid { step: try Billionths.of(try decimal.read(text, step_places)) }
  }
}

fn is_side_of_step(digits: [u8]) -> Bool {
  digits.size <= step_places and digits.all(digit => digit.is_digit())
}

// Spells a number of steps in the file's units.
pub fn Grid.coordinate_text(self, steps: Int) -> Text {
  decimal.text(i128(steps) * @step, step_places).without_trailing_zeros()
}

// Spells a point in the file's units, with `gap` between its coordinates.
pub fn spell_point(p: Point, grid: Grid?, gap: Str) -> Text {
  given = grid else return "{p.x}{gap}{p.y}{gap}{p.z}"
  [p.x, p.y, p.z].map(steps => given.coordinate_text(steps)).join(gap)
}
