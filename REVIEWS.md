# Reviews

## 2027-01-07, at d9469da
**No bug found.**

### What was tried
A caller that isn't committed ran `between` and `separation`, and a new exact model, which shares nothing with the tests' own, judged the answers.
- 1.5 million pairs of all kinds: turned, far from the origin, rounded to decimals or to F32, thin, of unlike sizes, and from subnormal to about 1e280. Half were slid to touch, or to a hair from it. The distance, the depth, the way out, the points and their features were all within README.md's bounds.
- 170,000 pairs from a small grid, full of ties, and then turned and moved. Each reported the middle that the rules ask for, before and after a separation's slide.
- 200,000 pairs that meet only at a corner, at angles down to 1e-10, all named it. 100,000 triangles with their corners in line all got their segment's distances and points.
- A path of 100,000 slides that adds up to zero came back to within 1e-24.
- README.md's examples, from a project that adds the package, the ticket's six cases, and slides by a NaN, an infinity and 1e301.

### For the owner to decide
README.md or NOTES.md allows each of these, so none is counted as a bug. They're in order of how likely they are to hurt a user.

1. **Sliding a scene toward the origin can lose "parallel", "collapsed" and "touching".** NOTES.md allows that for shapes "made far out", but that needn't be far, and README.md advises keeping shapes near the origin without warning of it. For parts about 1 long, typed to one decimal place and slid home together, parallel segments lost their middle in 3% of pairs from 10 away, 39% from 30 and 62% from 100. In each case here, both shapes are slid by (-100, -100, 0):
   - The segments (100.1, 100.1, 0) to (100.5, 100.3, 0) and (100.2, 100.2, 1) to (100.6, 100.4, 1) report their middle, (100.36, 100.23, 0). After the slide they report the end of their span, (0.22, 0.16, 0), and the second names `corner(0)`.
   - The point (100.2, 100.1, 0) touches the segment (100.1, 100, 0) to (100.3, 100.2, 0). After the slide they're apart, by 1e-14.
   - The triangle (100.1, 100.1, 0), (100.3, 100.2, 0), (100.5, 100.3, 0) answers the point (100.2, 100.4, 0) with `edge(0, 2)`. After the slide it names its middle corner, `corner(1)`.
2. **Parallel segments whose numbers were F32s don't report their middle.** (0.1, 0.1, 0) to (0.5, 0.3, 0) and (0.2, 0.2, 1) to (0.6, 0.4, 1) get (0.36, 0.23, 0) as F64s, but `corner(1)` at (0.5, 0.3, 0) after a trip through F32, as in most mesh files. A caller can't choose the tolerance.
3. **An answer that's at a corner can be named as on an edge, with ordinary numbers.** The segment (0.5, 0.4, 0) to (0.3, 0.1, 0) has its `corner(0)` straight under the segment (0.2, 0, 1) to (1.1, 1.2, 1). It's answered with `edge(0, 1)`, 1.6e-15 from that corner. About 1 in 200 such pairs in tenths did that, and none of 68,000 in whole numbers. A snapping tool would show the wrong feature.
4. **A box that's sunk flat into a plate doesn't report the middle of its footprint.** For the triangle (-10, -10, 0), (10, -10, 0), (0, 10, 0) and the box (-1, -1, -0.1) to (1, 1, 2), `separation` gives (0, -1, 0), on the box's `edge(0, 1)`, and not (0, 0, 0). NOTES.md allows any shared point. But README.md says that "parallel shapes" report the middle of what they share after the slide, which holds only for segments and capsules.
5. **A huge box that stands for an endless floor touches everything near it.** The sphere of radius 1 at (0, 0, 6) is 5 above the box (-1e15, -1e15, -100) to (1e15, 1e15, 0). Both queries give 0, and put the sphere's point at (0, 0, 0), which is 5 from its surface. With 1e9 they're right.
6. **The ticket asks that queries keep their speed,** which is NOTES.md's open question. Against 426b3c8, in three noisy runs of a point against a list of triangles, they were about level at two million triangles, and up to about 25% slower from 5,000 to 100,000, in or out of order.

## 2027-01-07, at 0594f3b
**One bug found.** It's in a feature's name, and the distances and points are right.

### Bug: `between` says `:inside` a box that's only touched
It happens to a box near the origin, when the shape that touches it has coordinates some tens of times larger, as a wall or a rail has. In both cases here, the first shape is `Shape.turned_box` with center (0, 0, 0), half size (5, 5, 5), x axis (3, 4, 0) and y axis (-4, 3, 0). Its `high_x` face lies in the plane 3x + 4y = 25.

| Second shape | Right answer | What `between` gave |
|-|-|-|
| The turned box with center (218, -1, 0), half size (125, 500, 500) and the same axes. Its `low_x` face lies exactly in that plane. | 0, at (3, 4, 0), on `box_face(high_x)` and `box_face(low_x)` | 0, at (2.9999999999999916, 3.999999999999989, 0), **`inside`** and `box_face(low_x)` |
| The segment (11, -2, 0) to (-193, 151, 0), which lies exactly in that plane. | 0, at (3, 4, 0), on `box_face(high_x)` and `edge(0, 1)` | 0, at (2.9999999999999716, 4, 0), **`inside`** and `edge(0, 1)` |

**Why that's wrong.** No point of the second shape is inside the box. NOTES.md says that "solids that only just touch meet on their surfaces". That line sets a bound only for spheres and capsules, but a box is a solid too. `separation` gives 0 and `box_face(high_x)` for both pairs, and so does `between` for the first once both are slid by (100, 0, 0). A snapping tool gets no face to snap to, and a caller that reads `:inside` takes a resting part for a buried one.

**How often.** A turned cube of side 2 was sunk into a slab 200 wide with the same axes, and slid out as README.md shows. `between` then said `:inside` for 10% of 20,000 such pairs, and for 15% with a slab 2,000 wide. Triangles set it off too. So does a segment that grazes a box along the axes, where rounding puts the point in from both sides of an edge: the box (-0.1, 0.4, -1) to (0.4, 1, 0.4) and the segment (-130.9, 196.6, 65.3) to (101.9, -152.6, -51.1) get `inside`, where `separation` gives 0 and `edge(0, 4)`.

### What else was tried
The last review judged mostly distances and depths, so this one looked at names, from callers that aren't committed. None of these showed another bug.
- 130 million points beside long turned beams and triangles, where the kind of feature was known.
- 200 million pairs of all kinds in whole numbers and decimals, a fifth of them with one shape up to 300 times larger. `separation` never said `:inside`, and its direction always joined its points. Each point was measured against its feature's border, which led to gap 1 below.
- 195,000 segments and capsules alongside an edge or a face, with known middles, at lengths from 0.001 to 10,000 and gaps from 0 to 1,000. All reported the middle, except over slivers so thin that an edge was as near as the face, to within rounding.
- The demo, shapes and answers as constants, and a caller under `must not panic`. Development and optimized builds agreed bit for bit on 200,000 slid pairs, from subnormal to 1e290. A JavaScript build compiles, but wasn't run.

### For the owner to decide
README.md or NOTES.md allows each of these, so none is counted as a bug.

1. **Beside a longer shape, an answer at a corner or an edge can be named as a face, even in whole numbers.** This goes further than the last review's gap 3. README.md warns only of shallow angles, and of a corner that's named as an edge, but NOTES.md names a point by its own shape's size. `separation` names both of these rightly:
   - The segment (-25, -25, 14) to (21, 21, -9) touches the box (0, 0, 0) to (1, 1, 1) only at `corner(7)`. `between` gives `box_face(high_z)`, 5e-15 from that corner.
   - The segment (21, 21, -10) to (-25, -25, 13) meets the triangle (0, 0, 0), (2, 0, 0), (0, 2, 0) only at (1, 1, 0), on `edge(1, 2)`. `between` gives `face`, as it did for 6% of such segments with coordinates up to 500.
2. **Sliding a distant shape by its gap doesn't always make it touch.** Slide the sphere of radius 0.1 at (300, 400, 500) by `direction * -distance` from the triangle (0, 0, 0), (1, 0, 0), (0, 1, 0). They're then apart by 3.8e-14, where README.md's example of that move prints 0. A signed distance other than 0 was left for none of 20,000 spheres with coordinates up to 10, 3% up to 100, and 83% up to 1,000.
3. **Boxes that are lined up, but whose axes were written differently, report an edge and not the middle of a face.** On the box (-5, -5, -1) to (5, 5, 0), stand the turned box with center (1, 1, 1), half size (2, 1, 1) and axes (1, 0, 0) and (0, 1, 0). It gets (1, 1, 0), on `box_face(low_z)`. The same box, given as half size (1, 2, 1) and axes (0, 1, 0) and (-1, 0, 0), gets (-1, 1, 0), on `edge(2, 3)`. Giving one box the axes (1, 2, 3) and (3, 0, -1), and the other a tenth of each, loses the middle too, though a direction may have any length.
