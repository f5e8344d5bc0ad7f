// What the readers of all formats share: coordinates, lines and the reasons to refuse a file.
import decimal
import ./geometry { Point, Triangle, point }
import ./grid { Grid }
import ./snapping { Snapped }

pub table Flaw   | message: Str {
  bad_coordinate | "a coordinate has to be a whole number that fits in 64 bits"
  not_whole      | "a coordinate has to be a whole number that fits in 64 bits; use --grid STEP to round it"
  beyond_grid    | "a coordinate has to be a finite number whose count of grid steps fits in 64 bits"
  bad_vertex     | "a vertex has to have three coordinates"
  bad_obj_face   | "a face has to have three or four corners"
  bad_stl_facet  | "a face has to have exactly three corners"
  unknown_vertex | "a corner has to be the number of an earlier vertex"
  not_obj        | "this isn't a line of an OBJ model made of triangles"
  out_of_order   | "this line doesn't belong here in an STL model"
  facet_in_name  | "each statement of an STL model has to be on a line of its own"
  no_endsolid    | "the STL model is cut short, since it has no endsolid"
  wrong_size     | "the input isn't text, and its size is wrong for a binary STL model"
}

// `place` is where the flaw is, as in "line 3".
pub data Unreadable { place: Text, flaw: Flaw }

pub data Vertex { point: Point, has_moved: Bool }

pub fn Vertex.new(x: Snapped, y: Snapped, z: Snapped) -> Vertex {
  Vertex {
    point: point(x.steps, y.steps, z.steps),
    has_moved: x.has_moved or y.has_moved or z.has_moved,
  }
}

// All of a file's triangles, and how many of them a grid has moved.
pub data Parsed { triangles: List<Triangle> = [], moved_count: Int = 0 }

pub fn Parsed.add_triangle(edit self, a: Vertex, b: Vertex, c: Vertex) {
  @triangles.push(Triangle { a: a.point, b: b.point, c: c.point })
  if a.has_moved or b.has_moved or c.has_moved { @moved_count += 1 }
}

// Accepts any spelling of a whole number, such as 12, 12.0 or 1.2e+01.
pub fn coordinate(word: [u8]) -> Int {
  // Any coordinate that the program writes reads back as itself.
  claim every n: Int {
    if word == signed_decimal(n) { succeeds and result == n }
  }

  text = word.utf8() else fail Flaw.bad_coordinate
  decimal.read(text, 0)
    else fail if has_fraction(text) { Flaw.not_whole } else { Flaw.bad_coordinate }
}

fn has_fraction(text: Str) -> Bool {
  number = decimal.split(text) else return false
  (_, last_place) = number.significant()
  last_place < 0
}

fn coordinate_on(word: [u8], grid: Grid?) -> Snapped {
  claim if grid is none and succeeds { result.steps == coordinate(word) and not result.has_moved }

  given = grid else return Snapped { steps: coordinate(word), has_moved: false }
  number = split_number(word) else fail Flaw.beyond_grid
  snapping.snap_decimal(number, given) else fail Flaw.beyond_grid
}

fn split_number(word: [u8]) -> decimal.Written? { decimal.split(try word.utf8()) }

pub fn vertex(words: [[u8]], grid: Grid?) -> Vertex {
  [x, y, z] = words else fail Flaw.bad_vertex
  Vertex(coordinate_on(x, grid), coordinate_on(y, grid), coordinate_on(z, grid))
}

pub fn without_byte_order_mark(bytes: [u8]) -> [u8] { bytes.strip_prefix("\u{feff}") else bytes }

// Calls `handle` on each line, and adds the line's number to any flaw that it finds. A line ends
// with LF, CR LF or CR. Otherwise a comment that ended with CR would hide the faces after it.
pub fn each_line(bytes: [u8], handle: fn([u8]) fails Flaw) {
  var number = 0
  for piece in without_byte_order_mark(bytes).split('\n') {
    for line in (piece.strip_suffix("\r") else piece).split('\r') {
      number += 1
      handle(line) catch flaw { fail Unreadable { place: "line {number}", flaw } }
    }
  }
}
