# Reviews

## 2027-01-07, at 1d3c2cc
One bug, which is in speed. No wrong volume, wrong fault, panic or lost data was seen, apart from the
gaps that README.md already names.

### Bug: a ribbed part with cavities takes minutes if it lies along x, and seconds along y
This makes a square rod with 22,000 ribs and a small cavity in each, and then the same rod with x and
y swapped. Each has 968,004 triangles.

    awk -v n=22000 'function v(x, y, z) { print "v", x, y, z }
    function ring(x, y, Y) { v(x, y, y); v(x, Y, y); v(x, Y, Y); v(x, y, Y) }
    function cap() { print "f -4 -3 -2 -1" }
    function wall() { print "f -8 -7 -3 -4\nf -7 -6 -2 -3\nf -6 -5 -1 -2\nf -5 -8 -4 -1" }
    BEGIN {
      ring(0, -2, 2); cap()
      for (x = 0; x < 10 * n; x += 10) {
        ring(x + 2, -10, 10); wall(); ring(x + 6, -10, 10); wall()
        ring(x + 8, -2, 2); wall(); ring(x + 10, -2, 2); wall()
      }
      cap()
      for (x = 0; x < 10 * n; x += 10) { ring(x + 3, 4, 6); cap(); ring(x + 5, 4, 6); wall(); cap() }
    }' > rod.obj
    awk '$1 == "v" { print "v", $3, $2, $4; next } 1' rod.obj > turned.obj

- **Right:** both take a few seconds. README.md gives about 3 for a million triangles, and names two
  things that slow an audit: many pairs of bounding boxes that touch, and deep nesting. The two files
  have the same pairs, a few for each triangle, and their shells are nested only one deep.
- **Seen:** `tmp/main turned.obj` took 3.7 seconds, and `tmp/main rod.obj` took 4 minutes 44 seconds,
  nearly all on one core. Both gave the right volume, 150832000/3.
- The time grows with ribs times cavities. A like rod with 5,000 ribs took 14 seconds. One with 1,000
  fins and 80 pores in each, like a scanned heat sink, took 23 seconds along x and 3.2 along y.

### For the owner to decide
README.md or NOTES.md names each of these, or the ticket asks for it. Each was tried, and could hurt
a user.
1. **A file that's cut between shells gets a wrong volume, with no warning.**
   `head -n 22 examples/hollow.obj | tmp/main` exits with 0 and gives 216, where the whole file has
   644/3.
2. **A piped input can be replaced.** `cat m.obj | tmp/main --out m.obj` saves over m.obj, and so does
   `tmp/main <(cat m.obj) --out m.obj`. Its textures and groups are lost.
3. **A sound solid is refused if a four-corner face is dented or straight at B or D.** Take a prism
   of height 1 on (0, 0), (2, 1), (4, 0), (2, 4), with its ends written in that order. It gets four
   "intersects" faults, but a volume of 6 if the ends start at (2, 1). With (2, 0) for the second
   corner, it gets "has no area" and "intersects", even on a grid. README.md mentions only the dent.
   Users don't choose where an exporter starts a face. Should such a face be split from B to D?
4. **A whole cavity can be dropped, if it snaps onto a corner.** Move the cavity in
   examples/bubble.obj by -0.99 on each axis. On a grid of 0.1 the model is then a solid with one
   shell, and the only sign is "4 dropped". Where the cavity is now, it "vanishes on this grid".
5. **Small slanted models are slow.** 3,600 parallel slanted pins, which are only 43,200 triangles,
   took 33 seconds, and 900 took 2. A cylinder with 10,000 sides took 17, where README.md has 7 to 13.
6. **A continued line isn't always refused,** though NOTES.md says that it is. `g a \` and
   `f 1 3 2/1\` are accepted if the next line is a statement by itself. No real continuation was
   found that's read wrongly, so it may be the note that should change.

### What was tried
- 2,800 random models of unit cubes, against a separate model in exact fractions. They had nested
  cavities, openings and pinches, were sheared to coordinates of about 2^60, and mixed faces of three
  and four corners that faced either way. Most were on a grid, from 0.000000001 to
  999999999.999999999, with ties and collapsed triangles. Volumes, centers, the triangles in each
  fault, and the moved, dropped and turned counts all agreed. Each solid was saved as OBJ or STL, and
  read back the same.
- Odd numbers, steps, corners, names, line ends and encodings, the 64-bit limits, a Möbius strip, the
  same model twice, joined files, and binary STL that's padded, cut short or begins with "solid".
- `--out` through links, pipes and descriptors, onto the input, onto a file that can't grow, and
  piped back into the program. Standard streams that are closed or full.
- A million triangles as a sphere, a foam and separate cubes, on fine and coarse grids, and 20,000
  nested shells.
