// Grids for other tests to use.
import ./grid { Grid }

pub fn grid_of(step: Str) -> Grid { Grid.read(step) else panic("expected a step") }
