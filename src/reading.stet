// What the readers of all formats share: coordinates, lines and the reasons to refuse a file.
import decimal
import ./geometry { Point, point }

pub table Flaw   | message: Str {
  bad_coordinate | "a coordinate has to be a whole number that fits in 64 bits"
  bad_vertex     | "a vertex has to have three coordinates"
  not_triangle   | "a face has to have exactly three corners"
  unknown_vertex | "a corner has to be the number of an earlier vertex"
  not_obj        | "this isn't a line of an OBJ model made of triangles"
  out_of_order   | "this line doesn't belong here in an STL model"
  facet_in_name  | "each statement of an STL model has to be on a line of its own"
  no_endsolid    | "the STL model is cut short, since it has no endsolid"
  wrong_size     | "the input isn't text, and its size is wrong for a binary STL model"
}

// `place` is where the flaw is, as in "line 3".
pub data Unreadable { place: Text, flaw: Flaw }

// Accepts any spelling of a whole number, such as 12, 12.0 or 1.2e+01.
pub fn coordinate(word: [u8]) -> Int {
  // Any coordinate that the program writes reads back as itself.
  claim every n: Int {
    if word == signed_decimal(n) { succeeds and result == n }
  }

  text = word.utf8() else fail Flaw.bad_coordinate
  decimal.read(text, 0) else fail Flaw.bad_coordinate
}

pub fn vertex(words: [[u8]]) -> Point {
  [x, y, z] = words else fail Flaw.bad_vertex
  point(coordinate(x), coordinate(y), coordinate(z))
}

pub fn without_byte_order_mark(bytes: [u8]) -> [u8] { bytes.strip_prefix("\u{feff}") else bytes }

// Calls `handle` on each line, and adds the line's number to any flaw that it finds. A line ends
// with LF, CR LF or CR. Otherwise a comment that ended with CR would hide the faces after it.
pub fn each_line(bytes: [u8], handle: fn([u8]) fails Flaw) {
  var number = 0
  for piece in without_byte_order_mark(bytes).split('\n') {
    for line in (piece.strip_suffix("\r") else piece).split('\r') {
      number += 1
      handle(line) catch flaw { fail Unreadable { place: "line {number}", flaw } }
    }
  }
}
