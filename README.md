# closest
Finds how near two simple shapes come in space, for snapping tools and clearance checks. Give it any two points, segments, triangles, boxes, spheres or capsules. It returns the gap, a point on each shape, and the corner, edge or face that holds each point. If they overlap, it also says how deep, and which way is out. Any shape can be slid, to try that move.

Add it to a Stet project with `stet add PATH_TO_THIS_FOLDER local/closest`, and then:

```stet
import local/closest { Shape }
import vectors { vec3 }

fn main() {
  plate = Shape.triangle(vec3(0, 0, 0), vec3(8, 0, 0), vec3(0, 8, 0))
  arm = Shape.capsule(vec3(1, 2, 3), vec3(4, 4, 9), 1)
  gap = closest.between(plate, arm)
  Console.print("{gap.distance}")                                // 2
  Console.print("{gap.first.feature} {gap.first.point.z}")       // face 0
  Console.print("{gap.second.feature} {gap.second.point.z}")     // cap(0) 2
}
```

`closest.distance(a, b)` returns just the gap. demo/main.stet checks a robot's arm for clearance, says how to clear a hit, and snaps a cursor. Build it with `stet build demo/main.stet -o tmp/demo`, and run `tmp/demo`.

## How deep, and which way is out
`closest.separation(a, b)` takes the same shapes, and goes on where they overlap:

```stet
arm = Shape.capsule(vec3(2, 2, 0.75), vec3(2, 2, 5), 1)
found = closest.separation(plate, arm)
Console.print("{found.distance}")                                // -0.25
Console.print("{found.direction.z}")                             // 1
Console.print("{found.first.feature} {found.first.point.z}")     // face 0
Console.print("{found.second.feature} {found.second.point.z}")   // cap(0) -0.25
```

- **`distance`** is the gap if they're apart, 0 if they only touch, and minus the depth if they overlap. The depth is the shortest slide of the second shape, without turning, beyond which they're apart. A shape inside another has to come all the way out, and segments that cross have no depth.
- **`direction`** has a length of 1, and is the way to slide the second shape away from the first. It's good however small the gap or depth. Of several that are as good, the same shapes always get the same one, and its opposite when they're swapped, unless they fill the same space.
- **`first` and `second`** are a point and a feature on each shape, where the shapes stand now. In an overlap they're the points that meet after the slide, so the second is the first plus `distance` times `direction`. The feature is never `:inside`. Shapes that are apart get exactly the distance, points and features of `between`.

The special cases below hold for it too. Parallel shapes, and boxes with the same axes, report the middle of what they share after the slide.

Its errors are relative to the largest coordinate or radius. The signed distance and the points are right to 5e-14 of that, and so is what a slide along the direction adds to the distance, counting the slide's length as a coordinate. A depth under 1.4e-14 of the largest coordinate counts as touching, and both shapes then get the same point.

There's one exception. For shapes that are apart, with edges that are tiny or all but parallel, the points of `between` can be out of line with the way out, by up to about 1e-7. The direction follows them if that turns it by under 1.5e-7, which no slide would show. Otherwise it stays the real way out, and misses the second point by that much.

## Sliding a shape
`shape.slid_by(step)` returns the shape slid by a vector, without turning. This slides that arm out of the plate:

```stet
freed = arm.slid_by(found.direction * -found.distance)
Console.print("{closest.separation(plate, freed).distance}")     // 0
raised = freed.slid_by(vec3(0, 0, 2))
Console.print("{closest.separation(plate, raised).distance}")    // 2
Console.print("{closest.separation(plate, arm).distance}")       // still -0.25
```

The result is the shape that you'd get by adding the step to each corner or center, to within rounding. It keeps its size, radius and axes, and its features keep their numbers and names. It can go in any query, and be slid again. A shape remembers its first numbers and the sum of its steps, so rounding doesn't build up along a path.

Whether it counts as collapsed depends on where it stands. A small shape that's slid very far out is answered as a point there, and has its features again when it's slid back.

A slide fails with `:out_of_range` if the step has a NaN, or would take a corner or a center beyond ±1e300. A turned box is judged by its center.

## Shapes and their features
| Shape | Features |
|-|-|
| `Shape.point(p)` | `:corner(0)` |
| `Shape.segment(a, b)` | `:corner(0)`, `:corner(1)`, `:edge(0, 1)` |
| `Shape.triangle(a, b, c)` | `:corner(n)` from 0 to 2, `:edge(m, n)`, `:face` |
| `Shape.box(low, high)` | `:corner(n)` from 0 to 7, `:edge(m, n)`, `:box_face(:low_x)` to `:box_face(:high_z)`, `:inside` |
| `Shape.turned_box(center, half_size, x_axis, y_axis)` | The same, by the box's own axes |
| `Shape.sphere(center, radius)` | `:sphere_surface`, `:inside` |
| `Shape.capsule(a, b, radius)` | `:cap(0)`, `:cap(1)`, `:side`, `:inside` |

The smallest feature that holds a point is the one named. An edge is named by its corners, the lower first. A box's corner number adds 1 for the high side in x, 2 in y and 4 in z.

Making a shape fails with `closest.Invalid` for a NaN, a number beyond ±1e300 (which leaves room for the distance to fit in a float), a negative size, or box axes that are zero or parallel. A query can't fail.

## Special cases
- **Touching or overlapping.** Boxes, spheres and capsules are solid. `between` gives a distance of 0, and both shapes get the same point. For the depth, use `separation`.
- **Meeting at a corner.** If two shapes have a corner at exactly the same coordinates, and nothing else in common, both points are exactly there, and each shape names that corner. That holds however narrow the angle, until the shapes count as parallel. It covers points, segments, triangles and boxes made by `Shape.box`, collapsed or not, but not the middle one of three corners in line, which is part of an edge.
- **Parallel.** Segments and capsules report the middle of their shared span, with each other or alongside an edge or a face.
- **Collapsed.** A triangle or a box that has shrunk to a segment or a point is answered as one, and keeps its corners' numbers. A sphere with no radius is a point. A capsule with no radius is a segment, and with no length it's a sphere.
- **Rounding.** Errors are relative to the largest coordinate of the two shapes, so keep them near the origin if you can. The distance is right to 5e-14 of that coordinate, and a gap under 1.4e-14 of it counts as touching. Shapes count as parallel or collapsed if moving their corners by about 2e-15 of their coordinates would make them so. That forgives an F64's rounding, but not an F32's, and callers can't choose another tolerance.
- **Points are less exact than the distance.** They're always on their shapes and the gap apart, but where edges or faces are at a shallow angle, many pairs are equally near to within rounding, and any of those may be reported. So an answer that's exactly at a corner can come back a little way along an edge, and be named as on that edge.

## Speed
On one core of a server, `between` takes 20 to 60 ns among points, spheres, segments and capsules, 50 to 180 ns for one of those against a triangle or a box, and 400 to 500 ns among triangles and boxes. Two boxes with the same axes take 90 ns. bench/main.stet prints the whole table. For `between` it reads only the distance, and using the points and features too adds up to 20 ns.

`separation` takes 50 to 120 ns, 90 to 270 ns and 500 to 750 ns on those three groups, where few of the shapes overlap. Where most do, it takes 50 to 150 ns, 100 to 500 ns and 1.2 to 2.3 µs, and 0.8 µs for two boxes with the same axes.

A slide takes from 25 ns for a point to 150 ns for a turned box. A shape takes about 420 bytes, so queries are slower in a scene that doesn't fit in the processor's cache.

## What's proved, and what's tested
That the distance is the shortest, that the way out is real and the shortest, and that each point lies on the feature that's named for it, is only tested.

Proved, for every input:
- Swapping the shapes gives the same distance, and swaps the points and features, bit for bit. For `separation` it also gives the opposite direction. That proof leaves out two shapes that collapse to the same kind, with the same coordinates and radius. That those get the same signed distance is tested.
- The signed distance is positive just when the distance of `between` is, and then the two queries give the same distance, points and features. It's never NaN, and when it's 0 the two points are the same.
- The feature that either query names is one that its shape has, by the table above. So a triangle's corner is from 0 to 2, and a box's edge is a real one, with the lower number first. A sphere with no radius has a point's features, and a capsule with none has a segment's. That a capsule is only given `:sphere_surface` when it has no length is tested.
- In `between`, a triangle with a repeated corner gets exactly the answer of the segment that's left, under its own corner numbers, and one with all three the same gets that of the point. Three different corners in line are only tested.
- The distance of `between` is never negative or NaN, and when it's 0 the two points are the same. That it's 0 only for shapes that touch is tested, and so is that the points are finite.
- Sliding by zero returns the very same shape, so it changes no answer. A slid shape has the same radius, and a query only names features of its kind, however often it's slid. A step that's NaN or infinite is refused. That other slides succeed, and where the shape and each of its features end up, is only tested.
- Nothing panics, and a query or a slide always ends and allocates no memory.
- A shape is refused exactly when a number is out of range or a size is negative. For a turned box it's only proved that those are refused. That good ones are accepted, and parallel axes aren't, is tested.

Proved of `between`, within a range:
- Two segments that are parallel to within rounding, in any direction, report the middle of their shared span. That covers coordinates within ±1000, and a span of 0.03 or more. Measured along one of the segments, both points are within 1.5e-6, divided by its length, of the middle. Other sizes, a tighter error, and the same rule for capsules, edges and faces are only tested.
- The gap that a query works out is reported as 0 up to 1.4e-14 of the largest coordinate, and as it is from 1.43e-14, if that coordinate is between 1e-50 and 1e50. That coordinate is a corner's or a center's, without the radius. Working it out, and the gap, is only tested.

The rest of the geometry is only tested. Every pair of kinds is compared with an exact model in big integers (tests/exact.tests), on generated shapes that are needles or slivers, nearly parallel, just touching or sharing a corner, and from 1e-323 to 1e295 in size. That checks the distance, that overlapping shapes are never called clear, and that each point is on the feature that's named for it and not on that feature's border (tests/answers.tests). The model also checks turned boxes whose two directions are as little as 3e-15 from parallel. That shapes which meet only at a corner name it is only tested, with the model saying which pairs those are (tests/corners.tests). Other tests cover the borders between a triangle's regions, the middle that boxes with the same axes share, the bounds for touching, parallel and collapsed shapes, and that scaling both shapes by a power of two changes no choice of point or feature.

The model judges `separation` on those same shapes, and on ones that overlap deeply or by a hair (tests/way_out.tests). That checks the depth, the direction and its length, the points, and that no feature is `:inside`. Its middles, its bound for touching, its answers for collapsed shapes and common corners, and that its numbers are finite are only tested too.

A slid shape of each kind has to get exactly the answers of one that's made in that place, which the model judges (tests/slide_rules.tests). That sliding both shapes by one vector keeps their signed distance is only tested, to 5e-14 of the largest coordinate or radius before or after. So is that a path of many steps, or a slide far out and back, doesn't bend a shape.
