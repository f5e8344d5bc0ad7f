// Chooses among the file formats.
import ./audit { Solid }
import ./grid { Grid }
import ./obj
import ./reading { Parsed }
import ./report
import ./stl

// Goes by the contents, since standard input has no name. Binary STL is tried first, because its
// comment often begins with "solid" too.
pub fn parse(bytes: [u8], grid: Grid? = none) -> Parsed {
  if stl.has_binary_size(bytes) or bytes.has(0) { return stl.parse_binary(bytes, grid) }

  first_word = reading.without_byte_order_mark(bytes).words().first() else return Parsed {}
  if first_word.equals_no_case_ascii("solid") {
    stl.parse_text(bytes, grid)
  } else {
    obj.parse(bytes, grid)
  }
}

// Writes text STL if the file's name ends in .stl, and otherwise OBJ. Binary STL would round.
pub fn write<E>(solid: Solid, grid: Grid?, file_name: Str, add: fn([u8]) fails E) {
  comments = report.measurements(solid.mass, grid)
  if file_name.lower_ascii().ends_with(".stl") {
    stl.write_text(solid.triangles, grid, comments, add)
  } else {
    obj.write(solid.triangles, grid, comments, add)
  }
}
