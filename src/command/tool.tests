// The tests in this folder run the real main on a simulated machine, which this file sets up.
import server/scenarios { CommandResult }
import ../main

pub const hollow: [u8] = embed "../../examples/hollow.obj"
const broken: [u8] = embed "../../examples/broken.obj"
const exported: [u8] = embed "../../examples/part.stl"
const bubble: [u8] = embed "../../examples/bubble.obj"
pub const box: [u8] = embed "../../examples/box.obj"

pub const hollow_report = """
  solid: 16 triangles in 2 shells
  shell 1: body, 12 triangles starting at triangle 1, encloses 216
  shell 2: cavity in shell 1, 4 triangles starting at triangle 13, encloses 4/3
  triangles that faced the wrong way: 4
  volume: 644/3, about 214.666667
  six times the volume: 1288
  center of mass: (969/322, 969/322, 969/322), about (3.009317, 3.009317, 3.009317)

  """

pub const broken_report = """
  not a solid: 4 faults
  triangle 11: intersects triangles 13, 14, 15
  triangle 13: open edge from (4, 1, 9) to (2, 1, 9)
  triangle 14: open edge from (2, 1, 9) to (3, 2, 9)
  triangle 15: open edge from (4, 1, 9) to (3, 2, 9)

  """

pub fn with_tool(scene: fn()) {
  scenarios.run(
    main.main,
    autostart: false,
    files: [
      ("hollow.obj", hollow),
      ("broken.obj", broken),
      ("part.stl", exported),
      ("bubble.obj", bubble),
      ("box.obj", box),
    ],
    scene,
  )
}

pub fn refusal(message: Str) -> CommandResult {
  CommandResult { exit_code: 2, stderr: "mesh-audit: {message}\n" }
}
