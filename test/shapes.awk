# Prints an OBJ model for the other scripts: awk -v shape=NAME -v n=COUNT -f shapes.awk
# Most shapes are rings of four vertices, joined by walls and closed by caps.

function vertex(x, y, z) { print "v", x, y, z }

# A place on a path is given by s along it, and by u and v across it. A straight path leaves out
# `leg` and `bend`, and then s, u and v are just x, y and z. A bent one runs along x until that's
# `bend`, then as far along y, and then along z. Its two mitered bends have no length, so ignore s.
function place(s, u, v, leg, bend) {
  if (leg == "" || leg == "x") vertex(s, u, v)
  else if (leg == "x to y") vertex(bend - u, u, v)
  else if (leg == "y") vertex(bend - u, s, v)
  else if (leg == "y to z") vertex(bend - u, bend - v, v)
  else if (leg == "z") vertex(bend - u, bend - v, s)
  else exit 1
}

function ring(s, u_low, u_high, v_low, v_high, leg, bend) {
  place(s, u_low, v_low, leg, bend); place(s, u_high, v_low, leg, bend)
  place(s, u_high, v_high, leg, bend); place(s, u_low, v_high, leg, bend)
}

# A square ring that's centered on the path.
function square(s, radius, leg, bend) { ring(s, -radius, radius, -radius, radius, leg, bend) }

# A cap closes the latest ring, and a wall joins it to the one before.
function cap() { print "f -4 -3 -2 -1" }
function wall() { print "f -8 -7 -3 -4\nf -7 -6 -2 -3\nf -6 -5 -1 -2\nf -5 -8 -4 -1" }

function box(s_low, s_high, u_low, u_high, v_low, v_high, leg, bend) {
  ring(s_low, u_low, u_high, v_low, v_high, leg, bend); cap()
  ring(s_high, u_low, u_high, v_low, v_high, leg, bend); wall(); cap()
}

function rib(s, radius, leg, bend) {
  square(s + 2, radius, leg, bend); wall(); square(s + 6, radius, leg, bend); wall()
  square(s + 8, 2, leg, bend); wall(); square(s + 10, 2, leg, bend); wall()
}

# A square rod with n ribs, and a cavity in each.
function rod(n,  s) {
  square(0, 2); cap()
  for (s = 0; s < 10 * n; s += 10) rib(s, 10)
  cap()
  for (s = 0; s < 10 * n; s += 10) box(s + 3, s + 5, 4, 6, 4, 6)
}

function ribbed_leg(n, leg, bend,  s) {
  square(18, 2, leg, bend); wall()
  for (s = 20; s < 10 * n + 20; s += 10) rib(s, 10, leg, bend)
}

function leg_cavities(n, leg, bend,  s) {
  for (s = 20; s < 10 * n + 20; s += 10) box(s + 3, s + 5, 4, 6, 4, 6, leg, bend)
}

# A rod with n ribs on each of three legs, so that no one direction suits all of the cavities.
function bent_rod(n,  bend) {
  bend = 10 * n + 50
  square(0, 2); cap()
  ribbed_leg(n, "x", bend); square(0, 2, "x to y", bend); wall()
  ribbed_leg(n, "y", bend); square(0, 2, "y to z", bend); wall()
  ribbed_leg(n, "z", bend); cap()
  leg_cavities(n, "x", bend); leg_cavities(n, "y", bend); leg_cavities(n, "z", bend)
}

# A heat sink with n wide fins, and 9 cavities scattered in each.
function fins(n,  s, i, u, v) {
  square(0, 2); cap()
  for (s = 0; s < 10 * n; s += 10) rib(s, 1000)
  cap()
  for (s = 0; s < 10 * n; s += 10) for (i = 0; i < 9; i++) {
    u = 200 * i - 900 + int(100 * rand()); v = int(1800 * rand()) - 900
    box(s + 3, s + 5, u, u + 2, v, v + 2)
  }
}

# n L-shaped wires, which turn a corner side by side.
function wires(n,  r) {
  for (r = 4; r <= 4 * n; r += 4) {
    ring(0, -r - 2, -r, 0, 2, "x", 0); cap()
    ring(0, -r - 2, -r, 0, 2, "x to y", 0); wall()
    ring(0, -r - 2, -r, 0, 2, "y", 0); wall(); cap()
  }
}

# A slab in which n such wires are cavities.
function channels(n) { box(-9, 5 * n + 9, -5 * n - 9, 9, -9, 9); wires(n) }

# The ring at one corner of a frame. x and y are each 1 or -1.
function post(x, y, r) {
  vertex(x * r, y * r, 0); vertex(x * (r + 2), y * (r + 2), 0)
  vertex(x * (r + 2), y * (r + 2), 2); vertex(x * r, y * r, 2)
}

# n concentric square frames.
function frames(n,  r) {
  for (r = 4; r <= 4 * n; r += 4) {
    post(1, 1, r); post(-1, 1, r); wall(); post(-1, -1, r); wall(); post(1, -1, r); wall()
    post(1, 1, r); wall()
  }
}

# n flasks, each within the next. Only a narrow neck keeps one from being a cavity of another.
function flasks(n,  inner, outer) {
  for (inner = 4; inner <= 4 * n; inner += 4) {
    outer = inner + 2
    square(-outer, outer); cap(); square(outer, outer); wall(); square(outer, 1); wall()
    square(inner, 1); wall(); square(inner, inner); wall(); square(-inner, inner); wall(); cap()
  }
}

# A cylinder with n sides, of radius 50 and height 20, with each end a fan around its center.
function cylinder(n,  i, j, z, angle) {
  for (z = 0; z <= 20; z += 20) for (i = 0; i < n; i++) {
    angle = 8 * atan2(1, 1) * i / n
    printf "v %.4f %.4f %d\n", 50 * cos(angle), 50 * sin(angle), z
  }
  vertex(0, 0, 0); vertex(0, 0, 20)
  for (i = 1; i <= n; i++) {
    j = i % n + 1
    print "f", i, j, n + j, n + i; print "f", -2, j, i; print "f", -1, n + i, n + j
  }
}

# n separate cubes, as a measure of how long a simple model takes.
function cubes(n,  i, x, y) {
  for (i = 0; i < n; i++) { x = 2 * int(i / 100); y = 2 * (i % 100); box(x, x + 1, y, y + 1, 0, 1) }
}

# A bar with a row of n cavities.
function bar(n,  i) {
  box(0, 2 * n + 2, 0, 4, 0, 4)
  for (i = 0; i < n; i++) box(2 * i + 1, 2 * i + 2, 1, 3, 1, 3)
}

# A small box that rests on the far end of that bar.
function bar_tip(n) { box(2 * n + 2, 2 * n + 3, 1, 2, 2, 3) }

function tenth(x) { return sprintf("%.17g", x / 10) }

# The bar as a design program might export it: a tenth of the size, and a little off.
function exported_bar(n,  i) {
  box("6.123234e-17", (2 * n + 2) / 10, 0, 0.4, 0, 0.4)
  for (i = 0; i < n; i++) box(tenth(2 * i + 1), tenth(2 * i + 2), 0.1, "0.29999998", 0.1, 0.3)
}

# n by n upright pins, each with a different height.
function pins(n,  i, x, y) {
  for (i = 0; i < n * n; i++) {
    x = 2 * (i % n); y = 2 * int(i / n)
    box(x, x + 1, y, y + 1, 0, 100 * (1 + (i * 7919) % (n * n)))
  }
}

# n cubes, each inside the next.
function nested_cubes(n,  i) { for (i = 1; i <= n; i++) box(-i, i, -i, i, -i, i) }

BEGIN {
  if (shape == "rod") rod(n)
  else if (shape == "bent_rod") bent_rod(n)
  else if (shape == "fins") fins(n)
  else if (shape == "wires") wires(n)
  else if (shape == "channels") channels(n)
  else if (shape == "frames") frames(n)
  else if (shape == "flasks") flasks(n)
  else if (shape == "cylinder") cylinder(n)
  else if (shape == "cubes") cubes(n)
  else if (shape == "bar") bar(n)
  else if (shape == "bar_tip") bar_tip(n)
  else if (shape == "exported_bar") exported_bar(n)
  else if (shape == "pins") pins(n)
  else if (shape == "nested_cubes") nested_cubes(n)
  else exit 1
}
