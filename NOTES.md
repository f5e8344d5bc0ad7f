# Notes

## Open questions about the spec
None.

## Rules that must always hold
On a grid, the first six are about the snapped model, less the triangles that were dropped.

1. I get a volume only if my model is closed, has no pinches, and has no faces that intersect.
2. The volume and the center of mass are exact, and six times the volume is a whole number.
3. Cavities are subtracted, however their triangles faced in my file, and however the model lies.
4. Neighbors that merely share an edge are never called intersecting.
5. Every fault that's reported is real, and names the triangles that have it.
6. The model that's written has my triangles, in my order, each facing out of the material. Audited
   again on the same grid, it has the same volume and center, with nothing moved, dropped or turned
   over.
7. A coordinate moves only if I give a grid, and then to the nearest multiple, never more than half
   a step. Without one, it's read exactly, or the file is refused.
8. Each of my triangles has its own number, in my file's order, and a face with four corners is
   exactly two of them. Each is audited under that number, reported as vanishing, or counted as
   dropped. A dropped one lies on an edge or a corner that remains.
9. Splitting a face with four corners adds no point. If the face is flat, and its outline doesn't
   cross or touch itself, it's covered exactly by two triangles with area, wherever it starts.
10. Moving my model doesn't make its audit take more than about twice as long.

## Other rules
**Solids and faults**
- Shells may be nested to any depth.
- Separate bodies make one solid of even density, with one volume and one center of mass.
- A model with no triangles isn't a solid.
- A pinched corner names one triangle from each part that meets there. The ends of a pinched edge
  aren't also reported as pinched corners on its account.
- A triangle with no area isn't tested for intersections. If it repeats a corner, it has no edges.
  Without a grid it's always a fault, even as half of a face such as `f 1 2 3 3`.
- A triangle whose three different corners are in line hasn't collapsed, so a collapsed one on its
  edge or corner is dropped. One that lies only partway along an edge, or on a face, vanishes.
- An edge in a fault is named from the end that an audited triangle has first. Dropped triangles
  don't count for that.

**Reading**
- The input's format is known by its contents. Its normals are ignored.
- A line may end with LF, CR LF or CR.
- A coordinate's exponent may have up to three digits, or on a grid any number of them.
- A step may have no digits on one side of its point, as in `.5` and `5.`.
- `--grid` is suggested only for a number that has a fraction, and not for one that's whole but too
  large, or isn't finite.
- An OBJ face's corners have to be earlier vertices. Lines and points are ignored, and free-form
  surfaces and unknown statements are refused.
- A backslash doesn't continue an OBJ line, so each line is read by itself. One that's in place of a
  coordinate or a corner is refused. One in text that's ignored, as in `g part \` or `f 1 3 2/1\`,
  is accepted, and the next line then has to be a statement by itself.
- An STL file that ends partway through a solid is refused. Several solids in one file make one model.
- Each statement of a text STL file needs a line of its own. A name that holds a facet is refused.

**Saving**
- If there are faults, nothing is saved, and a file that `--out` names is left as it was.
- Normals, textures, groups and unused vertices aren't saved. That's why `--out` can't name the
  input, even if that's redirected with `<`.
- An `--out` that can't be looked up, such as a loop of links, exits with 3 before the audit.
