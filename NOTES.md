# Notes

## Open questions about the spec
- **Is touching a fault?** The spec speaks of faces that "pierce" and "intersect". Here any contact
  between two triangles, other than at the corners or the edge that they share, counts as
  intersecting. So a corner that only rests on another face is a fault, since the material or the
  gap has no thickness there.
- **Is a triangle with no area a fault?** The spec doesn't say. Here it is, since it faces no way,
  and dropping it would change the model.
- **Which file formats?** The spec names none. Here they are OBJ and STL.

## Rules that must always hold
1. I get a volume only if my model is closed, has no pinches, and has no faces that intersect.
2. The volume and the center of mass are exact, and six times the volume is a whole number.
3. Cavities are subtracted, however their triangles faced in my file.
4. Neighbors that merely share an edge are never called intersecting.
5. Every fault that's reported is real, and names the triangles that have it.
6. The model that's written has my triangles, in my order, each facing out of the material.
7. A coordinate is never rounded: it's read exactly, or the file is refused.
