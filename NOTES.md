# Notes

## Open questions about the spec
- **Is touching a fault?** The spec speaks of faces that "pierce" and "intersect". Here any contact
  between two triangles, other than at the corners or the edge that they share, counts as
  intersecting. So a corner that only rests on another face is a fault, since the material or the
  gap has no thickness there.
- **Is a triangle with no area a fault?** The spec doesn't say. Here it is, since it faces no way,
  and dropping it would change the model.
- **Which file formats?** The spec names none. Here they are OBJ and STL. Any `--out` that doesn't
  end in .stl gets OBJ, even a .ply. OBJ lines that are continued with a backslash are refused.
- **Should an OBJ file have to end with a line break?** OBJ has no end mark, so a file that's cut
  short between two shells passes, with the volume of the shells that are left. Asking for the line
  break would catch most such cuts, but would also refuse some whole files. Here it's not needed.
- **Should `--out` refuse to replace a file?** Here it replaces any but the input, and it can't
  recognize one that's piped in. So `cat m.obj | mesh-audit --out m.obj` loses m.obj's textures.
- **Do very large fans have to be quick?** The spec gives no sizes. Here a cylinder with 20,000 sides
  takes about a minute, since all the triangles around a corner are compared in pairs. Avoiding
  that needs a second kind of search, with its own proof.

## Rules that must always hold
1. I get a volume only if my model is closed, has no pinches, and has no faces that intersect.
2. The volume and the center of mass are exact, and six times the volume is a whole number.
3. Cavities are subtracted, however their triangles faced in my file.
4. Neighbors that merely share an edge are never called intersecting.
5. Every fault that's reported is real, and names the triangles that have it.
6. The model that's written has my triangles, in my order, each facing out of the material.
7. A coordinate is never rounded: it's read exactly, or the file is refused.

## Other rules
- Shells may be nested to any depth. One inside a body is a cavity, and one inside a cavity is a body.
- Separate bodies make one solid of even density, with one volume and one center of mass.
- A model with no triangles isn't a solid.
- A fault that involves several triangles is listed once, under the first of them. A pinched corner
  names one triangle from each part that meets there.
- The ends of a pinched edge aren't also reported as pinched corners on its account.
- A triangle with no area isn't tested for intersections. If it repeats a corner, it has no edges.
- If there are faults, nothing is saved, and a file that `--out` names is left as it was.
- `--out` can't name the input, even if that's redirected with `<`, since normals, textures, groups
  and unused vertices aren't saved.
- An `--out` that can't be looked up, such as a loop of links, exits with 3 before the audit.
- The input's format is known by its contents. Its normals are ignored.
- A whole number may be spelled as 12.0 or 1.2e+01, with up to three digits in the exponent.
- A line may end with LF, CR LF or CR.
- An OBJ face has to be a triangle of earlier vertices. Lines and points are ignored, and free-form
  surfaces and unknown statements are refused.
- An STL file that ends partway through a solid is refused. Several solids in one file make one model.
- Each statement of a text STL file needs a line of its own. A name that holds a facet is refused.
