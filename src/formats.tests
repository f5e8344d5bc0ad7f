import big { Integer }
import tasks
import ./audit
import ./geometry { Triangle, point }
import ./helpers { grid_of, solid_of, text_of }
import ./reading { Flaw, Unreadable }
import ./shapes

const triangle = Triangle { a: point(0, 0, -3), b: point(10, 0, 0), c: point(0, 1, 0) }

const text_stl = """
  solid part 7
    facet normal 0.1 nan 1
      outer loop
        vertex 0 0 -3
        vertex 1.000000e+01 0 0
        vertex 0 1 0
      endloop
    endfacet
  endsolid part 7

  """

// Holds `triangle`, but with this number as its first coordinate.
fn binary_stl(x: F32) -> List<u8> {
  var bytes = copy "solid, but binary".pad_end(80).bytes
  bytes.put_le32(1)
  numbers: [F32; 12] = [0.5, 0.5, 0.5, x, 0.0, -3.0, 10.0, 0.0, 0.0, 0.0, 1.0, 0.0]
  for number in numbers { bytes.put_le32(number.bits()) }
  bytes.put_le16(0)
  bytes
}

test "each format is known by its contents" {
  expect parse("v 0 0 -3\nv 10 0 0\nv 0 1 0\nf 1 2 3\n").triangles == [triangle]
  expect parse(text_stl).triangles == [triangle]
  expect parse("\u{feff}\n" + text_stl.upper_ascii().replace("\n", "\r\n")).triangles == [triangle]
  expect parse(binary_stl(-0.0)).triangles == [triangle]
}

test "several solids in a file make one model" {
  expect parse(text_stl + text_stl).triangles == [triangle, triangle]
}

test "facets on the line of a solid's name aren't skipped" {
  one_line = text_stl.replace("\n", " ")
  expect parse(text_stl.trim_end() + one_line) fails Unreadable { place: "line 9", .. }
  expect parse(one_line.replace("endsolid", "\nendsolid")) fails Unreadable { place: "line 1", .. }
}

test "whichever lines of text STL run together, it's read in full or refused" {
  lines = text_stl.repeat(3).lines()
  (first, gap) = (each(0..lines.size), each(" ", "\t", ""))
  last = each(first..lines.size)
  var text = ""
  for index, line in lines {
    text.add("{line}{if first <= index < last { gap } else { "\n" }}")
  }

  parsed = parse(text) catch _ {
    expect first < last
    return
  }

  expect parsed.triangles == [triangle, triangle, triangle]
}

test "a solid's name may have STL's own words in it" {
  name = each("facet normal test", "outer loop", "vertex 1 2 3", "bendfacet.stl", "solid")
  expect parse(text_stl.replace("part 7", name)).triangles == [triangle]
}

test "a flaw in text STL is reported with its place" {
  (from, to, place, flaw) = each(
    ("vertex 0 1 0", "vertex 0 1.5 0", "line 6", Flaw.not_whole),
    ("vertex 0 1 0", "vertex 0 1 0 0", "line 6", Flaw.bad_vertex),
    ("vertex 0 1 0", "", "line 7", Flaw.bad_stl_facet),
    ("endloop", "vertex 1 1 1\nendloop", "line 8", Flaw.bad_stl_facet),
    ("endfacet", "", "line 9", Flaw.out_of_order),
    ("endsolid part 7", "", "end of input", Flaw.no_endsolid),
  )

  expect parse(text_stl.replace(from, to)) fails Unreadable { place, flaw }
}

test "a binary coordinate has to be whole and in range" {
  x = each(0.5, 1e-40, 9223372036854775808.0, F64.infinity(), F64.infinity() * 0.0)
  flaw: Flaw = if x < 1.0 { :not_whole } else { :bad_coordinate }
  expect parse(binary_stl(F32(x))) fails Unreadable { place: "triangle 1", flaw }
}

// The expected value is worked out from the float's bits, in whole numbers.
test "a binary coordinate is read exactly or refused, whatever its exponent" {
  (sign, exponent, fraction) = (each(0, 1), each(0..256), each(0, 1, 0x40_0000, 0x7f_ffff))
  digits =
    Integer.from_int((1 - 2 * sign) * (if exponent == 0 { fraction } else { fraction + (1 << 23) }))
  scaled = digits.shl(max(exponent, 1))
  whole = scaled.shr(150)
  bytes = binary_stl(F32.from_bits(u32((sign << 31) | (exponent << 23) | fraction)))
  if exponent < 255 and whole.shl(150) == scaled and whole.to_int() is some(x) {
    expect parse(bytes).triangles == [Triangle { ..triangle, a: point(x, 0, -3) }]
  } else {
    flaw: Flaw = if whole.shl(150) == scaled { :bad_coordinate } else { :not_whole }
    expect parse(bytes) fails Unreadable { place: "triangle 1", flaw }
  }
}

test "each triangle of a binary file is read, in order" {
  var bytes = copy binary_stl(1.0)[..80]
  bytes.put_le32(3)
  for x in [1.0, 2.0, 3.0] { bytes.extend(binary_stl(F32(x))[84..]) }
  expect parse(bytes).triangles.map(t => t.a.x) == [1, 2, 3]
}

test "a binary file has to be as long as it says" {
  bytes = binary_stl(0.0)
  wrong_size = Unreadable { place: "end of input", flaw: :wrong_size }
  expect parse(bytes[..each(82..134)]) fails wrong_size
  expect parse(bytes + [0]) fails wrong_size
}

test "each format is snapped to a grid" {
  input = each(
    copy "v 0.75 0 -3\nv 10 0 0\nv 0 1 0\nf 1 2 3\n".bytes,
    text_stl.replace("0 0 -3", "7.5E-1 0 -3").into_bytes(),
    binary_stl(0.75),
  )

  snapped = Triangle { a: point(2, 0, -6), b: point(20, 0, 0), c: point(0, 2, 0) }
  expect parse(input, grid_of("0.5")) == Parsed { triangles: [snapped], moved_count: 1 }
  expect parse(input, grid_of("0.25")).moved_count == 0
}

test "on a grid, a coordinate that's too large or isn't finite is refused with its place" {
  (word, x) = each(("1e19", F32(1e19)), ("-inf", -F32.infinity()), ("nan", F32.nan()))
  (input, place) = each(
    ("v 0 0 0\nv 0 0 {word}".into_bytes(), "line 2"),
    (text_stl.replace("-3", word).into_bytes(), "line 4"),
    (binary_stl(x), "triangle 1"),
  )

  expect parse(input, grid_of("1")) fails Unreadable { place, flaw: :beyond_grid }
}

const hollow: [u8] = embed "../examples/hollow.obj"

// Each change replaces one byte, or cuts the input short there.
test "damaged input is refused or audited" (format: u8, changes: List<(u16, u8?)>) {
  var input = match format % 3 {
    0 => copy hollow
    1 => copy text_stl.bytes
    else => binary_stl(0.0)
  }

  for (position, new_byte) in changes.first_items(3) {
    index = Int(position) % input.size
    if new_byte is some(byte) { input[index] = byte } else { input.truncate(index + 1) }
  }

  _ = tasks.isolated(limits: tasks.Limits { cpu: :total(1s), memory: 1 << 28 }, () => {
    parsed = parse(input) catch _ { return false }
    audit.examine(parsed.triangles) is :solid(_)
  })
}

fn written(triangles: [Triangle], file_name: Str, grid: Grid? = none) -> Text {
  text_of(add => write(solid_of(triangles), grid, file_name, add))
}

test "what's written reads back exactly" (a: Int, b: Int) {
  if a == b { return }
  outward = shapes.cube(min(a, b), max(a, b))
  expect parse(written(outward.map(t => t.flipped()), each("a.obj", "a.stl"))).triangles == outward
}

test "a written model has its volume and center of mass" {
  wedge = shapes.wedge(point(0, 0, 0), 12)
  expect written(wedge, "a.obj") == """
    # volume: 288
    # six times the volume: 1728
    # center of mass: (3, 3, 3)
    v 0 0 0
    v 0 12 0
    v 12 0 0
    v 0 0 12
    f 1 2 3
    f 1 3 4
    f 3 2 4
    f 2 1 4

    """

  text = written(wedge, "a.stl")
  expect text.starts_with(
    "solid volume: 288; six times the volume: 1728; center of mass: (3, 3, 3)\n"
  )
  expect text.lines().filter_map(line => line.strip_prefix("  facet normal ")).join(", ")
    == "0 0 -1, 0 -1 0, 0.5773503 0.5773503 0.5773503, -1 0 0"
}

test "what's written on a grid reads back on it with nothing moved" (a: Int, b: Int, grid: Grid) {
  if a == b { return }
  outward = shapes.cube(min(a, b), max(a, b))
  text = written(outward.map(t => t.flipped()), each("a.obj", "a.stl"), grid)
  expect parse(text, grid) == Parsed { triangles: outward, moved_count: 0 }
}

test "a model on a grid is written in the file's units" {
  wedge = shapes.wedge(point(-2, 0, 0), 2)
  expect written(wedge, "a.obj", grid_of("0.005")).lines()[..7].join("\n") == """
    # volume: 1/6000000, about 0.000000166667
    # six times the volume, in grid cells: 8
    # center of mass: (-3/400, 1/400, 1/400), about (-0.0075, 0.0025, 0.0025)
    v -0.01 0 0
    v -0.01 0.01 0
    v 0 0 0
    v -0.01 0 0.01
    """
}
