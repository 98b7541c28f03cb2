# closest
Finds how near two simple shapes come in space, for snapping tools and clearance checks. Give it any two points, segments, triangles, boxes, spheres or capsules. It returns the gap, a point on each shape, and the corner, edge or face that holds each point. If they overlap, it also says how deep, and which way is out. Any shape can be slid, to try that move.

Add it to a Stet project with `stet add PATH_TO_THIS_FOLDER local/closest`, and then:

```stet
import local/closest { Shape }
import vectors { vec3 }

fn main() {
  plate = Shape.triangle(vec3(0, 0, 0), vec3(8, 0, 0), vec3(0, 8, 0))
  arm = Shape.capsule(vec3(1, 2, 3), vec3(4, 4, 9), 1)
  gap = closest.between(plate, arm)
  Console.print("{gap.distance}")                                // 2
  Console.print("{gap.first.feature} {gap.first.point.z}")       // face 0
  Console.print("{gap.second.feature} {gap.second.point.z}")     // cap(0) 2
}
```

`closest.distance(a, b)` returns just the gap. demo/main.stet checks a robot's arm for clearance, says how to clear a hit, and snaps a cursor. Build it with `stet build demo/main.stet -o tmp/demo`, and run `tmp/demo`.

## How deep, and which way is out
`closest.separation(a, b)` takes the same shapes, and goes on where they overlap:

```stet
arm = Shape.capsule(vec3(2, 2, 0.75), vec3(2, 2, 5), 1)
found = closest.separation(plate, arm)
Console.print("{found.distance}")                                // -0.25
Console.print("{found.direction.z}")                             // 1
Console.print("{found.first.feature} {found.first.point.z}")     // face 0
Console.print("{found.second.feature} {found.second.point.z}")   // cap(0) -0.25
```

- **`distance`** is the gap if they're apart, 0 if they only touch, and minus the depth if they overlap. The depth is the shortest slide of the second shape, without turning, beyond which they're apart. A shape inside another has to come all the way out, and segments that cross have no depth.
- **`direction`** has a length of 1, and is the way to slide the second shape away from the first. It's good however small the gap or depth. Of several that are as good, the same shapes always get the same one, and its opposite when they're swapped, unless they fill the same space.
- **`first` and `second`** are a point and a feature on each shape, where the shapes stand now. In an overlap they're the points that meet after the slide, so the second is the first plus `distance` times `direction`. The feature is never `:inside`. Shapes that are apart get exactly the distance, points and features of `between`.

The special cases below hold for it too. Parallel shapes, and boxes that are lined up, report the middle of what they share after the slide.

Its errors are relative to the largest coordinate or radius. The signed distance and the points are right to 5e-14 of that, and so is what a slide along the direction adds to the distance, counting the slide's length as a coordinate. A depth under 1.4e-14 of the largest coordinate counts as touching, and both shapes then get the same point.

There's one exception. For shapes that are apart, with edges that are tiny or all but parallel, the points of `between` can be out of line with the way out, by up to about 1e-7. The direction follows them if that turns it by under 1.5e-7, which no slide would show. Otherwise it stays the real way out, and misses the second point by that much.

## Sliding a shape
`shape.slid_by(step)` returns the shape slid by a vector, without turning. This slides that arm out of the plate:

```stet
freed = arm.slid_by(found.direction * -found.distance)
Console.print("{closest.separation(plate, freed).distance}")     // 0
raised = freed.slid_by(vec3(0, 0, 2))
Console.print("{closest.separation(plate, raised).distance}")    // 2
Console.print("{closest.separation(plate, arm).distance}")       // still -0.25
```

The result is the shape that you'd get by adding the step to each corner or center, to within rounding. It keeps its size, radius and axes, and its features keep their numbers and names. It can go in any query, and be slid again. A shape remembers its first numbers and the sum of its steps, so rounding doesn't build up along a path.

**A slid shape's largest coordinate** is the one where it was made or where it now stands, whichever is larger. Every bound for rounding on this page goes by that: for parallel, collapsed and touching shapes, for being on a corner or an edge, and for errors. So a scene that's slid toward the origin stays as it was typed, and a distant sphere that's slid by its gap touches.

The limit is that sliding home wins back no precision. For a shape that was made 1,000 away, a gap under 1.4e-11 is touching wherever it goes, and one that was collapsed where it was made stays so. Places that it only passed through don't count. A small shape that's slid very far out is answered as a point there, and has its features again when it's slid back. But if it's slid back by a gap that was measured out there, it can end a hair from touching.

A slide fails with `:out_of_range` if the step has a NaN, or would take a corner or a center beyond ±1e300. A turned box is judged by its center.

## Shapes and their features
| Shape | Features |
|-|-|
| `Shape.point(p)` | `:corner(0)` |
| `Shape.segment(a, b)` | `:corner(0)`, `:corner(1)`, `:edge(0, 1)` |
| `Shape.triangle(a, b, c)` | `:corner(n)` from 0 to 2, `:edge(m, n)`, `:face` |
| `Shape.box(low, high)` | `:corner(n)` from 0 to 7, `:edge(m, n)`, `:box_face(:low_x)` to `:box_face(:high_z)`, `:inside` |
| `Shape.turned_box(center, half_size, x_axis, y_axis)` | The same, by the box's own axes |
| `Shape.sphere(center, radius)` | `:sphere_surface`, `:inside` |
| `Shape.capsule(a, b, radius)` | `:cap(0)`, `:cap(1)`, `:side`, `:inside` |

The smallest feature that holds a point is the one named. An edge is named by its corners, the lower first. A box's corner number adds 1 for the high side in x, 2 in y and 4 in z.

Making a shape fails with `closest.Invalid` for a NaN, a number beyond ±1e300 (which leaves room for the distance to fit in a float), a negative size, or box axes that are zero or parallel. A query can't fail.

## Special cases
- **Touching or overlapping.** Boxes, spheres and capsules are solid. `between` gives a distance of 0, and both shapes get the same point. For the depth, use `separation`. Where that's 0, neither query names `:inside`, however much larger one shape is. They name the face, edge or corner that's touched, to within the rounding of both shapes.
- **Meeting at a corner.** If two shapes have a corner at exactly the same coordinates, and nothing else in common, both points are exactly there, and each shape names that corner. That holds however narrow the angle, until the shapes count as parallel. It covers points, segments, triangles and boxes made by `Shape.box`, collapsed or not, but not the middle one of three corners in line, which is part of an edge.
- **Parallel.** Segments and capsules report the middle of their shared span, with each other or alongside an edge or a face.
- **Lined up.** Boxes whose axes are parallel, in any order, sign or length, report the middle of the edge, face or space that they share. Each names its features by its own axes. They count as lined up if turning the smaller one to the other's axes would move its corners by no more than about 4e-15 of the largest coordinate.
- **Collapsed.** A triangle or a box that has shrunk to a segment or a point is answered as one, and keeps its corners' numbers. A sphere with no radius is a point. A capsule with no radius is a segment, and with no length it's a sphere.
- **Rounding.** Errors are relative to the largest coordinate of the two shapes, so make them near the origin if you can. The distance is right to 5e-14 of that coordinate, and a gap under 1.4e-14 of it counts as touching. Shapes count as parallel or collapsed if moving their corners by about 2e-15 of their coordinates would make them so. That forgives an F64's rounding, but not an F32's, and callers can't choose another tolerance.
- **Points are less exact than the distance.** They're always on their shapes and the gap apart, but where edges or faces are at a shallow angle, many pairs are equally near to within rounding, and any of those may be reported. So an answer that's exactly at a corner can come back a little way along an edge, and be named as on that edge.

## Speed
On one core of a server, `between` takes 20 to 60 ns among points, spheres, segments and capsules, 50 to 180 ns for one of those against a triangle or a box, and 400 to 500 ns among triangles and boxes. Two boxes with the same axes take 90 ns. bench/main.stet prints the whole table. For `between` it reads only the distance, and using the points and features too adds up to 20 ns. Naming the point where boxes overlap adds about 30 ns more.

`separation` takes 50 to 120 ns, 90 to 270 ns and 500 to 750 ns on those three groups, where few of the shapes overlap. Where most do, it takes 50 to 150 ns, 100 to 500 ns and 1.2 to 2.3 µs, and 0.8 µs for two boxes with the same axes.

A slide takes from 25 ns for a point to 150 ns for a turned box. A shape takes about 450 bytes, so queries are slower in a scene that doesn't fit in the processor's cache.

## What's proved, and what's tested
The geometry is almost all tested, and not proved. That goes for these rules:
- The distance is the shortest. It's 0 for shapes that touch or overlap, and for no others.
- The depth is right, and the way out is real and the shortest.
- Each point lies on the feature that's named for it, and every number in an answer is finite.
- A slide puts the shape and each of its features in the right place.

Proved, for every input:
- **Swapping the shapes** in `between` gives the same distance, and swaps the points and features, bit for bit.
- **Swapping them in `separation`** does too, and gives the opposite direction, unless the code takes the two for the same shape. It's only tested that it does so just for shapes that fill the same space, and that those get the same signed distance.
- **The distance** of `between` is never negative, and neither query's is NaN. When it's 0, the two points are the same.
- **The two queries agree** on which shapes are apart, and give those the same distance, points and features.
- **A named feature** is one that the table above lists for that kind of shape. A sphere with no radius has a point's features, and a capsule with none has a segment's. A capsule may also be given `:sphere_surface`, and it's only tested that this needs it to have collapsed to a sphere.
- **Making a shape** fails exactly when a number is out of range or a size is negative. For a turned box it's only proved that those fail. It's tested that parallel axes fail too, and that good boxes don't.
- **Sliding** by zero returns the very same shape, so it changes no answer. Any slide keeps the radius and the kind's list of features, and a step that's NaN or infinite fails. It's only tested that other slides fail just when they'd leave the range.
- **Nothing panics.** `between`, `separation` and `slid_by` always end, and allocate no memory.

Proved of `between`, for shapes that haven't been slid:
- **A triangle with a repeated corner** gets exactly the answer of the segment or point that's left, under its own corner numbers. Three different corners in line are only tested.
- **Parallel segments** report the middle of their shared span, if their coordinates are within ±1000 and the span is 0.03 or more. They may point in any direction, and need only be parallel to within rounding. Measured along one of them, both points are within 1.5e-6, divided by its length, of the middle. Other sizes, a tighter error, and the same rule for capsules, edges and faces are only tested.

The bound for touching is partly proved. Once `between` has measured a gap, and the largest coordinate of any corner or center, it reports 0 for a gap of up to 1.4e-14 of that coordinate, and the gap itself from 1.43e-14. That covers a largest coordinate from 1e-50 to 1e50. The two measurements are only tested.

The tests compare every pair of kinds with an exact model in big integers (tests/exact.tests), on generated shapes that are needles or slivers, nearly parallel, just touching or sharing a corner, and from 1e-323 to 1e295 in size. That checks the distance, that overlapping shapes are never called clear, and that each point is on the feature that's named for it and not on that feature's border (tests/answers.tests). The model also checks turned boxes whose two directions are as little as 3e-15 from parallel. That shapes which meet only at a corner name it is only tested, with the model saying which pairs those are (tests/corners.tests). Other tests cover the borders between a triangle's regions, the middle that lined-up boxes share (tests/lined_up.tests), the bounds for touching, parallel and collapsed shapes, and that scaling both shapes by a power of two changes no choice of point or feature. That a touched shape is never `:inside`, and that a corner or an edge is named beside a far longer shape, are only tested too (tests/contacts.tests).

The model judges `separation` on those same shapes, and on ones that overlap deeply or by a hair (tests/way_out.tests). That checks the depth, the direction and its length, the points, and that no feature is `:inside`. Its middles, its bound for touching, its answers for collapsed shapes and common corners, and that its numbers are finite are only tested too.

The model judges slid shapes of each kind too, and one that's slid further out has to get exactly the answers of one that's made there (tests/slide_rules.tests). Which coordinate a slid shape's bounds go by is only tested, as is that scenes typed in tenths stay parallel, collapsed and touching when they're slid home (tests/slid_home.tests). That sliding both shapes by one vector keeps their signed distance is only tested, to 5e-14 of the largest coordinate or radius before or after. So is that a path of many steps, or a slide far out and back, doesn't bend a shape.
