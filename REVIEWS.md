# Reviews

## 2027-01-07, at d9469da
**No bug found.**

### What was tried
A caller that isn't committed ran `between` and `separation`, and a new exact model, which shares nothing with the tests' own, judged the answers.
- 1.5 million pairs of all kinds: turned, far from the origin, rounded to decimals or to F32, thin, of unlike sizes, and from subnormal to about 1e280. Half were slid to touch, or to a hair from it. The distance, the depth, the way out, the points and their features were all within README.md's bounds.
- 170,000 pairs from a small grid, full of ties, and then turned and moved. Each reported the middle that the rules ask for, before and after a separation's slide.
- 200,000 pairs that meet only at a corner, at angles down to 1e-10, all named it. 100,000 triangles with their corners in line all got their segment's distances and points.
- A path of 100,000 slides that adds up to zero came back to within 1e-24.
- README.md's examples, from a project that adds the package, the ticket's six cases, and slides by a NaN, an infinity and 1e301.

### For the owner to decide
README.md or NOTES.md allows each of these, so none is counted as a bug. They're in order of how likely they are to hurt a user.

1. **Sliding a scene toward the origin can lose "parallel", "collapsed" and "touching".** NOTES.md allows that for shapes "made far out", but that needn't be far, and README.md advises keeping shapes near the origin without warning of it. For parts about 1 long, typed to one decimal place and slid home together, parallel segments lost their middle in 3% of pairs from 10 away, 39% from 30 and 62% from 100. In each case here, both shapes are slid by (-100, -100, 0):
   - The segments (100.1, 100.1, 0) to (100.5, 100.3, 0) and (100.2, 100.2, 1) to (100.6, 100.4, 1) report their middle, (100.36, 100.23, 0). After the slide they report the end of their span, (0.22, 0.16, 0), and the second names `corner(0)`.
   - The point (100.2, 100.1, 0) touches the segment (100.1, 100, 0) to (100.3, 100.2, 0). After the slide they're apart, by 1e-14.
   - The triangle (100.1, 100.1, 0), (100.3, 100.2, 0), (100.5, 100.3, 0) answers the point (100.2, 100.4, 0) with `edge(0, 2)`. After the slide it names its middle corner, `corner(1)`.
2. **Parallel segments whose numbers were F32s don't report their middle.** (0.1, 0.1, 0) to (0.5, 0.3, 0) and (0.2, 0.2, 1) to (0.6, 0.4, 1) get (0.36, 0.23, 0) as F64s, but `corner(1)` at (0.5, 0.3, 0) after a trip through F32, as in most mesh files. A caller can't choose the tolerance.
3. **An answer that's at a corner can be named as on an edge, with ordinary numbers.** The segment (0.5, 0.4, 0) to (0.3, 0.1, 0) has its `corner(0)` straight under the segment (0.2, 0, 1) to (1.1, 1.2, 1). It's answered with `edge(0, 1)`, 1.6e-15 from that corner. About 1 in 200 such pairs in tenths did that, and none of 68,000 in whole numbers. A snapping tool would show the wrong feature.
4. **A box that's sunk flat into a plate doesn't report the middle of its footprint.** For the triangle (-10, -10, 0), (10, -10, 0), (0, 10, 0) and the box (-1, -1, -0.1) to (1, 1, 2), `separation` gives (0, -1, 0), on the box's `edge(0, 1)`, and not (0, 0, 0). NOTES.md allows any shared point. But README.md says that "parallel shapes" report the middle of what they share after the slide, which holds only for segments and capsules.
5. **A huge box that stands for an endless floor touches everything near it.** The sphere of radius 1 at (0, 0, 6) is 5 above the box (-1e15, -1e15, -100) to (1e15, 1e15, 0). Both queries give 0, and put the sphere's point at (0, 0, 0), which is 5 from its surface. With 1e9 they're right.
6. **The ticket asks that queries keep their speed,** which is NOTES.md's open question. Against 426b3c8, in three noisy runs of a point against a list of triangles, they were about level at two million triangles, and up to about 25% slower from 5,000 to 100,000, in or out of order.
