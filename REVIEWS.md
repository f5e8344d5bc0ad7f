# Reviews

## 2027-01-07, at 1d3c2cc
One bug, which is in speed. No wrong volume, wrong fault, panic or lost data was seen, apart from the
gaps that README.md already names.

### Bug: a ribbed part with cavities takes minutes if it lies along x, and seconds along y
This makes a square rod with 22,000 ribs and a small cavity in each, and then the same rod with x and
y swapped. Each has 968,004 triangles.

    awk -v n=22000 'function v(x, y, z) { print "v", x, y, z }
    function ring(x, y, Y) { v(x, y, y); v(x, Y, y); v(x, Y, Y); v(x, y, Y) }
    function cap() { print "f -4 -3 -2 -1" }
    function wall() { print "f -8 -7 -3 -4\nf -7 -6 -2 -3\nf -6 -5 -1 -2\nf -5 -8 -4 -1" }
    BEGIN {
      ring(0, -2, 2); cap()
      for (x = 0; x < 10 * n; x += 10) {
        ring(x + 2, -10, 10); wall(); ring(x + 6, -10, 10); wall()
        ring(x + 8, -2, 2); wall(); ring(x + 10, -2, 2); wall()
      }
      cap()
      for (x = 0; x < 10 * n; x += 10) { ring(x + 3, 4, 6); cap(); ring(x + 5, 4, 6); wall(); cap() }
    }' > rod.obj
    awk '$1 == "v" { print "v", $3, $2, $4; next } 1' rod.obj > turned.obj

- **Right:** both take a few seconds. README.md gives about 3 for a million triangles, and names two
  things that slow an audit: many pairs of bounding boxes that touch, and deep nesting. The two files
  have the same pairs, a few for each triangle, and their shells are nested only one deep.
- **Seen:** `tmp/main turned.obj` took 3.7 seconds, and `tmp/main rod.obj` took 4 minutes 44 seconds,
  nearly all on one core. Both gave the right volume, 150832000/3.
- The time grows with ribs times cavities. A like rod with 5,000 ribs took 14 seconds. One with 1,000
  fins and 80 pores in each, like a scanned heat sink, took 23 seconds along x and 3.2 along y.

### For the owner to decide
README.md or NOTES.md names each of these, or the ticket asks for it. Each was tried, and could hurt
a user.
1. **A file that's cut between shells gets a wrong volume, with no warning.**
   `head -n 22 examples/hollow.obj | tmp/main` exits with 0 and gives 216, where the whole file has
   644/3.
2. **A piped input can be replaced.** `cat m.obj | tmp/main --out m.obj` saves over m.obj, and so does
   `tmp/main <(cat m.obj) --out m.obj`. Its textures and groups are lost.
3. **A sound solid is refused if a four-corner face is dented or straight at B or D.** Take a prism
   of height 1 on (0, 0), (2, 1), (4, 0), (2, 4), with its ends written in that order. It gets four
   "intersects" faults, but a volume of 6 if the ends start at (2, 1). With (2, 0) for the second
   corner, it gets "has no area" and "intersects", even on a grid. README.md mentions only the dent.
   Users don't choose where an exporter starts a face. Should such a face be split from B to D?
4. **A whole cavity can be dropped, if it snaps onto a corner.** Move the cavity in
   examples/bubble.obj by -0.99 on each axis. On a grid of 0.1 the model is then a solid with one
   shell, and the only sign is "4 dropped". Where the cavity is now, it "vanishes on this grid".
5. **Small slanted models are slow.** 3,600 parallel slanted pins, which are only 43,200 triangles,
   took 33 seconds, and 900 took 2. A cylinder with 10,000 sides took 17, where README.md has 7 to 13.
6. **A continued line isn't always refused,** though NOTES.md says that it is. `g a \` and
   `f 1 3 2/1\` are accepted if the next line is a statement by itself. No real continuation was
   found that's read wrongly, so it may be the note that should change.

### What was tried
- 2,800 random models of unit cubes, against a separate model in exact fractions. They had nested
  cavities, openings and pinches, were sheared to coordinates of about 2^60, and mixed faces of three
  and four corners that faced either way. Most were on a grid, from 0.000000001 to
  999999999.999999999, with ties and collapsed triangles. Volumes, centers, the triangles in each
  fault, and the moved, dropped and turned counts all agreed. Each solid was saved as OBJ or STL, and
  read back the same.
- Odd numbers, steps, corners, names, line ends and encodings, the 64-bit limits, a Möbius strip, the
  same model twice, joined files, and binary STL that's padded, cut short or begins with "solid".
- `--out` through links, pipes and descriptors, onto the input, onto a file that can't grow, and
  piped back into the program. Standard streams that are closed or full.
- A million triangles as a sphere, a foam and separate cubes, on fine and coarse grids, and 20,000
  nested shells.

## 2027-01-07, a second review, at 7aa0f9c
One more bug, also in speed. No wrong volume, wrong fault, panic or lost data was seen. The code
hasn't changed since the review above, so its bug and its six gaps are still open.

### Bug: separate parts that curve around one another take minutes, though none is inside another
This makes 40,000 L-shaped wires that turn a corner side by side, like the tracks on a chip, and then
the same wires with each lifted to its own height. Each model has 800,000 triangles and no cavity.

    cat > wires.awk <<'END'
    BEGIN {
      for (i = 1; i <= n; i++) {
        r = 4 * i; R = r + 2
        for (z = i * rise; z <= i * rise + 2; z += 2) {
          print "v", 0, r, z; print "v", r, r, z; print "v", r, 0, z
          print "v", R, 0, z; print "v", R, R, z; print "v", 0, R, z
        }
        for (b = -12; b < 0; b += 6) {
          print "f", b, b + 1, b + 4, b + 5; print "f", b + 1, b + 2, b + 3, b + 4
        }
        for (j = 0; j < 6; j++) print "f", j - 12, (j + 1) % 6 - 12, (j + 1) % 6 - 6, j - 6
      }
    }
    END
    awk -v n=40000 -v rise=0 -f wires.awk > flat.obj
    awk -v n=40000 -v rise=3 -f wires.awk > stepped.obj

- **Right:** both take a few seconds. README.md gives about 3 for a million triangles, and neither of
  its slow cases applies. Nothing is nested, and the two files have the same pairs of triangles whose
  bounding boxes touch, about six for each triangle.
- **Seen:** `tmp/main stepped.obj` took 2.6 seconds, and `tmp/main flat.obj` took 6 minutes 6 seconds,
  on one core. Both gave the right volume, 25600960000.
- The time grows with the square of the parts: 2,000 wires took 0.8 seconds, and 10,000 took about 20.
  Those 10,000 took 2 when turned into the plane of y and z. Concentric square frames are slow too:
  8,000 took 14 seconds, and 30,000, which are 960,000 triangles, took 3 minutes 54 seconds.
- The rod above is one large shell with cavities, and here every shell is a body of 20 or 32
  triangles. So try a cure on both.

### For the owner to decide
README.md or NOTES.md allows each of these. They're numbered on from the six above.

7. **A grid can move a cavity out of its body, and its volume is then added.** With `--grid 0.1` this
   model has a cavity, and a volume of 7999/6. With `--grid 1` it exits with 0 and gives 2667/2, for
   two bodies. That's right for the snapped model, but no fault says that a cavity was lost, as one
   does when a cavity collapses. `--out` would save a loose speck in its place.

       printf 'v %s %s %s\n' .4 .4 .4  20.4 .4 .4  .4 20.4 .4  .4 .4 20.4 \
         6.6 6.6 6.6  7.6 6.6 5.6  6.6 7.6 5.6  7.6 6.6 6.6 > jump.obj
       printf 'f %s %s %s\n' 1 3 2  1 2 4  2 3 4  1 4 3  5 6 7  5 8 6  6 8 7  5 7 8 >> jump.obj

8. **The finest grid can turn seconds into minutes.** A cylinder with 10,000 sides, of radius 50 and
   centered at x = 2000, is only 40,000 triangles. It took 12 seconds with `--grid 0.000001`, and
   5 minutes 34 seconds with `--grid 0.000000001`, for the same volume. README.md warns of coordinates
   beyond 2^40, but on that grid this means any beyond about 1,100, and "Try a finer grid" leads there.
9. **Deep nesting is slow.** 80,000 nested cubes, which are 960,000 triangles, took 55 seconds.

### What was tried
- 1,500 random models of slanted convex shells, side by side and nested, on coarse lattices where
  corners often line up. They had about 24,000 cavities, and their triangles were shuffled and turned
  over. They were read as binary STL, or as text STL with a solid for each facet, on several grids and
  none, with coordinates up to about 2^62. Every line of the report agreed with a separate exact
  model, including each shell's parent and each rounded "about". So did the saved STL's order,
  facing and normals.
- Rule 11 in NOTES.md: a million triangles got the same report from a build of 6f33a1d, before faces
  could have four corners, and took as long.
- About a million triangles as a woodpile, crossed bars, thin plates among tall pins, rough ground,
  a torus, 250,000 tetrahedra, and cubes at coordinates of 2^62. None took over 14 seconds. Also a
  text STL of 195 MB, the same with CR line ends, and the same twice over.
- A save that's killed partway, which leaves the old file whole, and a hidden one that the next save
  removes. Two saves to one file at once, and an input that's replaced during the audit.
- `--out` onto a hard link, a dangling link, a private file and a stream that's being appended to.
  Names that aren't UTF-8, repeated and empty options, and exponents and corners at the 64-bit limits.
