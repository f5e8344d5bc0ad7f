// Shortcuts for other tests to use. Their models are in shapes.tests.
import ./audit { Solid }
import ./geometry { Triangle }
import ./grid { Grid }

pub fn grid_of(step: Str) -> Grid { Grid.read(step) else panic("expected a step") }

pub fn solid_of(triangles: [Triangle]) -> Solid {
  :solid(solid) = audit.examine(triangles) else panic("expected a solid")
  solid
}

// Gathers the pieces that a writer passes to `add`.
pub fn text_of(write: fn(fn([u8]))) -> Text {
  var bytes = List<u8>()
  write(piece => bytes.extend(piece))
  bytes.into_text() else panic("expected text")
}
