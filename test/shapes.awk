# Prints an OBJ model for the other scripts: awk -v shape=NAME -v n=COUNT -f shapes.awk

# A place is given by how far it is along a path, and by u and v across that. The path runs along x,
# and if it's bent, then along y and along z. Legs 1.5 and 2.5 are the mitered bends.
function vertex(s, u, v) {
  print "v", (leg > 1 ? bend - u : s), (leg < 2 ? u : leg == 2 ? s : bend - v), (leg < 3 ? v : s)
}

function ring(s, u, U, v, V) { vertex(s, u, v); vertex(s, U, v); vertex(s, U, V); vertex(s, u, V) }
function square(s, low, high) { ring(s, low, high, low, high) }
function cap() { print "f -4 -3 -2 -1" }
function wall() { print "f -8 -7 -3 -4\nf -7 -6 -2 -3\nf -6 -5 -1 -2\nf -5 -8 -4 -1" }
function box(s, S, u, U, v, V) { ring(s, u, U, v, V); cap(); ring(S, u, U, v, V); wall(); cap() }

function rib(s, width) {
  square(s + 2, -width, width); wall(); square(s + 6, -width, width); wall()
  square(s + 8, -2, 2); wall(); square(s + 10, -2, 2); wall()
}

# A square rod with n ribs, and a cavity in each.
function rod(  s) {
  square(0, -2, 2); cap()
  for (s = 0; s < 10 * n; s += 10) rib(s, 10)
  cap()
  for (s = 0; s < 10 * n; s += 10) box(s + 3, s + 5, 4, 6, 4, 6)
}

BEGIN {
  leg = 1
  if (shape == "rod") rod()
  else exit 1
}
