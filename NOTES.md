# Notes

## Open questions about the spec
None.

## Rules that must always hold
On a grid, the first six are about the snapped model, less the triangles that were dropped.

1. I get a volume only if my model is closed, has no pinches, and has no faces that intersect.
2. The volume and the center of mass are exact, and six times the volume is a whole number.
3. Cavities are subtracted, however their triangles faced in my file, and however the model lies.
4. Neighbors that merely share an edge are never called intersecting.
5. Every fault that's reported is real, and names the triangles that have it.
6. The model that's written has my triangles, in my order, each facing out of the material.
7. A coordinate moves only if I give a grid, and then to the nearest multiple, never more than half
   a step. Without one, it's read exactly, or the file is refused.
8. Each of my triangles is audited under its own number, reported as vanishing, or counted as
   dropped. A dropped one lies on an edge or a corner that remains.
9. A saved solid, audited again on the same grid, has the same volume and center, with nothing
   moved, dropped or turned over.
10. Each face with four corners takes exactly two triangle numbers, in my file's order, and adds no
    point of its own.
11. A file that has only triangles gets the same answer as it did before faces could have four
    corners, and as quickly.
12. A flat face with four corners, whose outline doesn't cross or touch itself, is covered exactly by
    two triangles with area, wherever it starts.
13. Moving my model doesn't make its audit take more than about twice as long.

## Other rules
- Any contact between two triangles, other than at the corners or the edge that they share, counts
  as intersecting, even a corner that only rests on a face.
- Shells may be nested to any depth. One inside a body is a cavity, and one inside a cavity is a body.
- Separate bodies make one solid of even density, with one volume and one center of mass.
- A model with no triangles isn't a solid.
- A fault that involves several triangles is listed once, under the first of them. A pinched corner
  names one triangle from each part that meets there.
- The ends of a pinched edge aren't also reported as pinched corners on its account.
- A triangle with no area isn't tested for intersections. If it repeats a corner, it has no edges.
  Without a grid it's always a fault, and is never dropped.
- A triangle whose three different corners are in line hasn't collapsed, so a collapsed one on its
  edge or corner is dropped. One that lies only partway along an edge, or on a face, vanishes.
- An edge in a fault is named from the end that an audited triangle has first. Dropped triangles
  don't count for that.
- If there are faults, nothing is saved, and a file that `--out` names is left as it was.
- `--out` can't name the input, even if that's redirected with `<`, since normals, textures, groups
  and unused vertices aren't saved.
- An `--out` that can't be looked up, such as a loop of links, exits with 3 before the audit.
- The input's format is known by its contents. Its normals are ignored.
- A coordinate may be spelled as 12.0 or 1.2e+01. The exponent may have up to three digits, or on a
  grid any number of them.
- A step may have no digits on one side of its point, as in `.5` and `5.`.
- `--grid` is suggested only for a number that has a fraction, and not for one that's whole but too
  large, or isn't finite.
- A line may end with LF, CR LF or CR.
- An OBJ face has to have three or four corners, which are earlier vertices. Lines and points are
  ignored, and free-form surfaces, unknown statements and lines that are continued with a backslash
  are refused.
- An STL facet has to have exactly three corners.
- A face with four corners that repeats one, such as `f 1 2 3 3`, is still two triangles. One with
  no area is treated like any other, so without a grid it's a fault.
- An STL file that ends partway through a solid is refused. Several solids in one file make one model.
- Each statement of a text STL file needs a line of its own. A name that holds a facet is refused.
