# Notes

## Open questions about the spec
- **Are boxes, spheres and capsules solid?** The spec doesn't say. They're solid here, since a clearance check mustn't pass a part that's buried in another. So shapes that overlap have a gap of 0, and there's no depth of overlap.
- **May a box be turned?** It may. There's one call for a box along the axes, and one for a turned box.
- **How exactly parallel, or collapsed?** To within the rounding of the coordinates, since numbers such as 0.1 and 0.3 are seldom exactly in line as floats. Coordinates that came from F32s, as in an STL file, are rounded far more than that, so their slanting parallel edges report an end of the span and not its middle. The alternative is a tolerance that the caller chooses.
- **How exact do the points have to be?** Only the distance has a bound. At a shallow angle the points can slide to a pair that's equally near within rounding, by 4e-7 of the largest coordinate in one case with edges 0.04° from parallel, and a corner is then named as an edge. Of random triangles that meet only at a corner of both, up to 1 pair in 5,000 is named by two edges, about 1e-14 from that corner. Always naming the true feature would take exact arithmetic, and slower queries.
- **Whose corners does a collapsed triangle name?** Its own. The distance and the points are the simpler shape's, but the corners keep the numbers that the caller gave them, so that they can be looked up in a mesh.

## Rules that must always hold
1. The gap is the true shortest distance, to within rounding, however thin, small, large or nearly parallel the shapes are.
2. Shapes that touch or overlap are never reported as clear of each other.
3. Each point lies on the corner, edge or face that's named for it, and the two points are the gap apart. That feature is one that its shape has, and the smallest that holds the point, even where the shapes touch.
4. Swapping the shapes gives the same distance and swaps the points.
5. A triangle that's collapsed to a segment or a point is answered as that simpler shape.
6. Parallel segments that run alongside each other report the middle of their shared span.
7. Bad numbers are refused when a shape is made, and no query crashes, hangs or answers with a NaN.

## Other rules
- Two boxes with exactly the same axes report the middle of the edge, face or space that they share. Turned boxes that are made from the same two directions have the same axes.
- Other triangles and boxes that are apart, with parallel edges or faces, report the middle of the longest equally near stretch along an edge of either. If they touch, any shared point may be reported, though it's always the same one for the same shapes.
- A segment that passes through a box reports the middle of the part inside.
- Where a sphere or a capsule overlaps another shape, the shared point is on the shortest line from its center or axis to the other shape, or to that shape's center or axis, in the middle of the part that's in both.
- The rim where a capsule's cap meets its side belongs to the cap.
- A point that's within about 2e-15 of a corner, an edge or a rim, as a share of its own shape's largest coordinate, is named as on it.
- A shared point is `:inside` a sphere or a capsule only if it's deeper than the bound for touching, so solids that only just touch meet on their surfaces.
- A flat box is named by its low side, whichever side the other shape is on.
- Of two corners in the same place, the lower number is named. The middle one of three corners in line is never named, as it's part of the edge between the other two.
- A turned box's `y_axis` needn't be at right angles to its `x_axis`. Only the part that is counts.
- For shapes whose coordinates are all below 2.2e-308, errors are relative to that number, since floats get no finer.
