// STL, as text and in binary. Its normals are ignored, since facing is worked out from the shape.
import ./geometry { Triangle }
import ./grid { Grid, spell_point }
import ./reading { Flaw, Parsed, Unreadable, Vertex }
import ./snapping { Snapped }

// What the last line of a text file was.
type Stage = outside | solid | facet | in_loop | end_of_loop

// A file may have several solids, which together make one model.
pub fn parse_text(bytes: [u8], grid: Grid?) -> Parsed {
  var parsed = Parsed {}, corners = List<Vertex>(), stage = Stage.outside
  reading.each_line(bytes, line => {
    lowered = line.lower_ascii()
    words = lowered.words().list()
    match (stage, words[..]) {
      (_, []) => {}
      (_, ["solid" | "endsolid", ..]) if holds_facet(lowered) => fail Flaw.facet_in_name
      (:outside, ["solid", ..]) => stage = :solid
      (:solid, ["facet", "normal", _, _, _]) => stage = :facet
      (:facet, ["outer", "loop"]) => stage = :in_loop
      (:in_loop, ["vertex", ..]) => corners.push(reading.vertex(words[1..], grid))
      (:in_loop, ["endloop"]) => {
        [a, b, c] = corners[..] else fail Flaw.bad_stl_facet
        parsed.add_triangle(a, b, c)
        corners.clear()
        stage = :end_of_loop
      }
      (:end_of_loop, ["endfacet"]) => stage = :solid
      (:solid, ["endsolid", ..]) => stage = :outside
      else => fail Flaw.out_of_order
    }
  })

  // A file that was cut short could have lost a whole cavity, and still look sound.
  if stage != :outside {
    fail Unreadable { place: "end of input", flaw: :no_endsolid }
  }

  parsed
}

// The rest of a solid's first or last line is its name, which is skipped. A part of a facet there
// would leave the lines after it out of order, but a whole one would be lost without a trace.
fn holds_facet(line: [u8]) -> Bool { line.contains("endloop") and line.contains("endfacet") }

// STL has no comments, so they go in the solid's name. The triangles have to have area.
pub fn write_text<E>(triangles: [Triangle], grid: Grid?, comments: [Text], add: fn([u8]) fails E) {
  add("solid {comments.join("; ")}\n")
  for triangle in triangles {
    add("  facet normal {unit_normal_text(triangle)}\n    outer loop\n")
    for p in triangle.corners() { add("      vertex {spell_point(p, grid, " ")}\n") }
    add("    endloop\n  endfacet\n")
  }

  add("endsolid\n")
}

// The format asks for a normal of length one, so this is rounded. No answer depends on it.
fn unit_normal_text(triangle: Triangle) -> Text {
  normal = triangle.normal()
  parts =
    [normal.x, normal.y, normal.z].map(n => n.to_float() else panic("a normal is below 2^130"))
  length = (parts[0] * parts[0] + parts[1] * parts[1] + parts[2] * parts[2]).sqrt()
  parts.map(part => (part / length).to_fixed(7).without_trailing_zeros()).join(" ")
}

// A binary file has a comment and a count. Then each triangle has a normal and three corners, which
// are three floats each, and two spare bytes.
const count_offset = 80
const header_size = 84
const record_size = 50

pub fn has_binary_size(bytes: [u8]) -> Bool {
  bytes.le32(count_offset) is some(count) and bytes.size == header_size + record_size * Int(count)
}

pub fn parse_binary(bytes: [u8], grid: Grid?) -> Parsed {
  if not has_binary_size(bytes) { fail Unreadable { place: "end of input", flaw: :wrong_size } }

  var parsed = Parsed {}
  for record in bytes[header_size..].chunks(record_size) {
    (a, b, c) = parse_record(record, grid) catch flaw {
      fail Unreadable { place: "triangle {parsed.triangles.size + 1}", flaw }
    }

    parsed.add_triangle(a, b, c)
  }

  parsed
}

fn parse_record(record: [u8], grid: Grid?) -> (Vertex, Vertex, Vertex) {
  (vertex_at(record, 12, grid), vertex_at(record, 24, grid), vertex_at(record, 36, grid))
}

fn vertex_at(record: [u8], at: Int, grid: Grid?) -> Vertex {
  Vertex(
    coordinate_at(record, at, grid),
    coordinate_at(record, at + 4, grid),
    coordinate_at(record, at + 8, grid),
  )
}

fn coordinate_at(record: [u8], at: Int, grid: Grid?) -> Snapped {
  bits = record.load_le32(at)
  if grid is some(given) {
    return snapping.snap_float(bits, given) else fail Flaw.beyond_grid
  }

  number = F64(F32.from_bits(bits))
  steps = number.to_int() else fail Flaw.bad_coordinate
  if number.floor() != number { fail Flaw.not_whole }
  Snapped { steps, has_moved: false }
}
