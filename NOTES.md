# Notes

## Open questions about the spec
- **Are boxes, spheres and capsules solid?** The spec doesn't say. They're solid here, since a clearance check mustn't pass a part that's buried in another. So shapes that overlap have a gap of 0, and there's no depth of overlap.
- **May a box be turned?** It may. There's one call for a box along the axes, and one for a turned box.
- **How exactly parallel, or collapsed?** To within the rounding of the coordinates, since numbers such as 0.1 and 0.3 are seldom exactly in line as floats.
- **Whose corners does a collapsed triangle name?** Its own. The distance and the points are the simpler shape's, but the corners keep the numbers that the caller gave them, so that they can be looked up in a mesh.

## Rules that must always hold
1. The gap is the true shortest distance, to within rounding, however thin, small, large or nearly parallel the shapes are.
2. Shapes that touch or overlap are never reported as clear of each other.
3. Each point lies on the corner, edge or face that's named for it, and the two points are the gap apart.
4. Swapping the shapes gives the same distance and swaps the points.
5. A triangle that's collapsed to a segment or a point is answered as that simpler shape.
6. Parallel segments that run alongside each other report the middle of their shared span.
7. Bad numbers are refused when a shape is made, and no query crashes, hangs or answers with a NaN.
