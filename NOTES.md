# Notes

## Open questions about the spec
None.

## Rules that must always hold
1. The gap is the true shortest distance, to within rounding, however thin, small, large or nearly parallel the shapes are.
2. Shapes that touch or overlap are never reported as clear of each other.
3. Each point lies on the corner, edge or face that's named for it, and the two points are the gap apart. That feature is one that its shape has, and the smallest that holds the point, even where the shapes touch.
4. Swapping the shapes gives the same distance and swaps the points.
5. A triangle that's collapsed to a segment or a point is answered as that simpler shape.
6. Parallel segments that run alongside each other report the middle of their shared span, even if they have an end in common.
7. Bad numbers are refused when a shape is made or slid, and no query crashes, hangs or answers with a NaN.
8. Points, segments, triangles and boxes along the axes that meet only at a corner of both report exactly that point, and both name it as a corner, unless they count as parallel.
9. A separation's way out is real and the shortest, to within rounding, however small the gap or depth. Sliding the second shape along the direction by any length adds that length to the signed distance, and no slide shorter than the depth, in any direction, parts the shapes.
10. Swapping the shapes gives the same signed distance and the opposite direction, and swaps the points and features, ties included. Only where both fill exactly the same space is the same signed distance enough. A shape that's collapsed to within rounding fills the same space as its simpler shape.
11. The signed distance is positive just when the gap is, and then the distance, points and features are exactly the gap's.
12. A separation's direction has a length of 1, and its second point is the first plus the signed distance times the direction. The exception is shapes that are apart, whose closest points are askew: they keep those points, and the direction stays the real way out. Its features are as in rule 3, and never `:inside`. Rules 5 to 8 hold for it too, and rule 6 where the shapes stand after the slide.
13. A slid shape is a shape like any other, so all of these rules hold for it. It keeps its size, radius and axes to within rounding, however many times it's slid, and its features keep their numbers and names. The shape that was given stays where it was.
14. Sliding two shapes by the same vector leaves their signed distance the same, to within rounding.
15. Sliding a shape by zero changes no answer.
16. Shapes that are parallel, collapsed or touching as they were typed stay so when they're slid together toward the origin. For a slid shape, every bound for rounding goes by its largest coordinate where it was made or where it now stands, whichever is larger, and never by a place that it only passed through.
17. Where the separation is 0, neither query names `:inside`, however much larger one shape is.
18. Where shapes meet at a corner or on an edge, `between` names it as well as the separation does. Only a shallow angle excuses either.
19. Boxes that are lined up report the middle of the edge, face or space that they share, however their axes were written. Each names its features by its own axes.

## Other rules
- Other triangles and boxes that are apart, with parallel edges or faces, report the middle of the longest equally near stretch along an edge of either. If they touch, any shared point may be reported, though it's always the same one for the same shapes.
- In `between`, a segment that passes through a box reports the middle of the part inside.
- Where a sphere or a capsule overlaps another shape, the shared point that `between` gives is on the shortest line from its center or axis to the other shape, or to that shape's center or axis, in the middle of the part that's in both.
- The rim where a capsule's cap meets its side belongs to the cap.
- A point that's within about 2e-15 of a corner, an edge or a rim, as a share of its own shape's largest coordinate, is named as on it. For a corner or an edge, it's a share of the largest coordinate of both shapes wherever they have the same point, and in the separation of shapes that overlap, not counting a radius. A separation that isn't positive, not counting a radius, also takes a corner where the shapes meet from up to 1.1e-13 away.
- Where shapes only touch, not counting a radius, and `between` finds a point that's near a smaller feature but not on it, it gives the separation's points and features. Near means within 7e-12 of their largest coordinate.
- In `between`, those wider bounds reach no further than an eighth of the way to a shape's middle, except to leave `:inside`. So a small part on a vast floor isn't named by a corner all over.
- A shared point is `:inside` a sphere or a capsule only if it's deeper than the bound for touching, and the shapes overlap by twice that bound.
- A flat box is named by its low side, whichever side the other shape is on, unless rule 8 names a corner that's a rounding above that side.
- Of two corners in the same place, the lower number is named. The middle one of three corners in line is never named, as it's part of the edge between the other two. But rule 8 names one that's within about 4e-15 of an end, and not exactly in line.
- Where several ways out are equally good, a face's normal comes first, and then a direction at right angles to an edge of each shape.
- A turned box's `y_axis` needn't be at right angles to its `x_axis`. Only the part that is counts.
- For shapes whose coordinates are all below 2.2e-308, errors are relative to that number, since floats get no finer.
- A slide is refused just when the shape couldn't be made where it would end up. The vector itself may be beyond ±1e300.
