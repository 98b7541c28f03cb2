# Notes

## Open questions about the spec
None.

## Rules that must always hold
These hold for both queries, unless they name one.

1. **The gap** is the true shortest distance, to within rounding, however thin, small, large or nearly parallel the shapes are. Shapes that touch or overlap are never reported as clear of each other.
2. **The way out** that a separation gives is real and the shortest, to within rounding, however small the gap or depth. Its direction has a length of 1. Sliding the second shape along it by any length adds that length to the signed distance, and no slide shorter than the depth, in any direction, parts the shapes.
3. **The queries agree.** The signed distance is positive just when the gap is, and then the distance, points and features are exactly the gap's.
4. **The points** of `between` are the gap apart. A separation's second point is its first plus the signed distance times the direction. The exception is shapes that are apart, whose closest points are askew: they keep those points, and the direction stays the real way out.
5. **Names.** Each point lies on the feature that's named for it. That feature is one that its shape has, and the smallest that holds the point, even where the shapes touch, and however much larger one of them is. Only a shallow angle excuses either query for missing the corner or edge where they meet. A separation never names `:inside`, and where it's 0, nor does `between`.
6. **A shared corner.** Points, segments, triangles and boxes along the axes that meet only at a corner of both report exactly that point, and both name it as a corner, unless they count as parallel.
7. **Swapping** the shapes gives the same distance, swaps the points and features, and gives the opposite direction, ties included. Only for the separation of shapes that fill exactly the same space is the same signed distance enough. A shape that's collapsed to within rounding fills the same space as its simpler shape.
8. **A triangle that's collapsed** to a segment or a point is answered as that simpler shape.
9. **Middles.** Parallel segments that run alongside each other report the middle of their shared span, even if they have an end in common. Boxes that are lined up report the middle of the edge, face or space that they share, however their axes were written, and each names its features by its own axes. In a separation, that's the middle where the shapes stand after the slide.
10. **A slid shape** is a shape like any other. However many times it's slid, it keeps its size, radius and axes to within rounding, and its features keep their numbers and names. The shape that was given stays where it was. Sliding by zero changes no answer. Sliding two shapes by the same vector keeps their signed distance, to within rounding, and if they were parallel, collapsed or touching as they were typed, they stay so on the way toward the origin. Every bound for rounding goes by a slid shape's largest coordinate where it was made or where it now stands, whichever is larger, and never by a place that it only passed through.
11. **Bad numbers** are refused when a shape is made or slid, and no query crashes, hangs or answers with a NaN.

## Other rules
### Which point is reported
- Triangles and boxes that are apart, with parallel edges or faces, and that aren't lined-up boxes, report the middle of the longest equally near stretch along an edge of either. If they touch or overlap, any shared point may be reported, though it's always the same one for the same shapes.
- In `between`, a segment that passes through a box reports the middle of the part inside.
- Where a sphere or a capsule overlaps another shape, the shared point that `between` gives is on the shortest line from its center or axis to the other shape, or to that shape's center or axis, in the middle of the part that's in both.
- Where several ways out are equally good, a face's normal comes first, and then a direction at right angles to an edge of each shape.

### What it's named
- A point that's within about 2e-15 of a corner, an edge or a rim, as a share of its own shape's largest coordinate, is named as on it. For a corner or an edge, it's a share of the largest coordinate of both shapes wherever they have the same point, and in the separation of shapes that overlap, not counting a radius. A separation that isn't positive, not counting a radius, also takes a corner where the shapes meet from up to 1.1e-13 away.
- Where shapes only touch, not counting a radius, and `between` finds a point that's within 7e-12 of a smaller feature but not on it, it gives the separation's points and features. That's a share of their largest coordinate too. In `between`, the bounds that go by both shapes reach no further than an eighth of the way to a shape's middle, except to leave `:inside`. So a small part on a vast floor isn't named by a corner all over.
- A shared point is `:inside` a sphere or a capsule only if it's deeper than the bound for touching, and the shapes overlap by twice that bound.
- The rim where a capsule's cap meets its side belongs to the cap.
- A flat box is named by its low side, whichever side the other shape is on, unless rule 6 names a corner that's a rounding above that side.
- Of two corners in the same place, the lower number is named. The middle one of three corners in line is never named, unless it's within about 4e-15 of an end and not exactly in line, when rule 6 may name it.

### The numbers that are given
- A turned box's `y_axis` needn't be at right angles to its `x_axis`. Only the part that is counts.
- For shapes whose coordinates are all below 2.2e-308, errors are relative to that number, since floats get no finer.
- A slide's step may be beyond ±1e300, so long as the shape could be made where it ends up.
