# Prints an OBJ model for the other scripts: awk -v shape=NAME -v n=COUNT -f shapes.awk

# A place is given by how far it is along a path, and by u and v across that. The path runs along x,
# and if it's bent, then along y and along z. Legs 1.5 and 2.5 are the mitered bends.
function vertex(s, u, v) {
  print "v", (leg > 1 ? bend - u : s), (leg < 2 ? u : leg == 2 ? s : bend - v), (leg < 3 ? v : s)
}

function ring(s, u, U, v, V) { vertex(s, u, v); vertex(s, U, v); vertex(s, U, V); vertex(s, u, V) }
function square(s, low, high) { ring(s, low, high, low, high) }
function cap() { print "f -4 -3 -2 -1" }
function wall() { print "f -8 -7 -3 -4\nf -7 -6 -2 -3\nf -6 -5 -1 -2\nf -5 -8 -4 -1" }
function box(s, S, u, U, v, V) { ring(s, u, U, v, V); cap(); ring(S, u, U, v, V); wall(); cap() }

function rib(s, width) {
  square(s + 2, -width, width); wall(); square(s + 6, -width, width); wall()
  square(s + 8, -2, 2); wall(); square(s + 10, -2, 2); wall()
}

# A square rod with n ribs, and a cavity in each.
function rod(  s) {
  square(0, -2, 2); cap()
  for (s = 0; s < 10 * n; s += 10) rib(s, 10)
  cap()
  for (s = 0; s < 10 * n; s += 10) box(s + 3, s + 5, 4, 6, 4, 6)
}

# The same, with n ribs on each of three legs, so that no one direction suits all of the cavities.
function bent_rod(  s) {
  bend = 10 * n + 50
  square(0, -2, 2); cap()
  for (leg = 1; leg <= 3; leg += 0.5) {
    if (leg % 1) { square(0, -2, 2); wall(); continue }
    square(18, -2, 2); wall()
    for (s = 20; s < 10 * n + 20; s += 10) rib(s, 10)
  }
  cap()
  for (leg = 1; leg <= 3; leg++) for (s = 20; s < 10 * n + 20; s += 10) box(s + 3, s + 5, 4, 6, 4, 6)
}

# A heat sink with n wide fins, and 9 cavities scattered in each.
function fins(  s, i, u, v) {
  square(0, -2, 2); cap()
  for (s = 0; s < 10 * n; s += 10) rib(s, 1000)
  cap()
  for (s = 0; s < 10 * n; s += 10) for (i = 0; i < 9; i++) {
    u = 200 * i - 900 + int(100 * rand()); v = int(1800 * rand()) - 900
    box(s + 3, s + 5, u, u + 2, v, v + 2)
  }
}

# n L-shaped wires, which turn a corner side by side.
function wires(  r) {
  bend = 0
  for (r = 4; r <= 4 * n; r += 4) {
    leg = 1; ring(0, -r - 2, -r, 0, 2); cap()
    leg = 1.5; ring(0, -r - 2, -r, 0, 2); wall()
    leg = 2; ring(0, -r - 2, -r, 0, 2); wall(); cap()
  }
}

function post(x, y, r) {
  print "v", x * r, y * r, 0; print "v", x * (r + 2), y * (r + 2), 0
  print "v", x * (r + 2), y * (r + 2), 2; print "v", x * r, y * r, 2
}

# n concentric square frames.
function frames(  r) {
  for (r = 4; r <= 4 * n; r += 4) {
    post(1, 1, r); post(-1, 1, r); wall(); post(-1, -1, r); wall(); post(1, -1, r); wall()
    post(1, 1, r); wall()
  }
}

# n flasks, each within the next. Only a narrow neck keeps one from being a cavity of another.
function flasks(  r, R) {
  for (r = 4; r <= 4 * n; r += 4) {
    R = r + 2
    square(-R, -R, R); cap(); square(R, -R, R); wall(); square(R, -1, 1); wall()
    square(r, -1, 1); wall(); square(r, -r, r); wall(); square(-r, -r, r); wall(); cap()
  }
}

# A cylinder with n sides, of radius 50 and height 20, with each end a fan around its center.
function cylinder(  i, j, z, angle) {
  for (z = 0; z <= 20; z += 20) for (i = 0; i < n; i++) {
    angle = 8 * atan2(1, 1) * i / n
    printf "v %.4f %.4f %d\n", 50 * cos(angle), 50 * sin(angle), z
  }
  print "v 0 0 0\nv 0 0 20"
  for (i = 1; i <= n; i++) {
    j = i % n + 1
    print "f", i, j, n + j, n + i; print "f", -2, j, i; print "f", -1, n + i, n + j
  }
}

# n separate cubes, as a measure of how long a simple model takes.
function cubes(  i, s, u) {
  for (i = 0; i < n; i++) { s = 2 * int(i / 100); u = 2 * (i % 100); box(s, s + 1, u, u + 1, 0, 1) }
}

BEGIN {
  leg = 1
  if (shape == "rod") rod()
  else if (shape == "bent_rod") bent_rod()
  else if (shape == "fins") fins()
  else if (shape == "wires") wires()
  else if (shape == "frames") frames()
  else if (shape == "channels") { box(-9, 5 * n + 9, -5 * n - 9, 9, -9, 9); wires() }
  else if (shape == "flasks") flasks()
  else if (shape == "cylinder") cylinder()
  else if (shape == "cubes") cubes()
  else exit 1
}
