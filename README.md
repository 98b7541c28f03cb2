# closest
This package finds how near two simple shapes come in space, for snapping tools and clearance checks. Give it any two points, segments, triangles, boxes, spheres or capsules. It returns the gap, a point on each shape, and the corner, edge or face that holds each point. If the shapes overlap, it can also say how deep, and which way is out.

## Finding the gap
Add the package to a Stet project with `stet add PATH_TO_THIS_FOLDER local/closest`. Each example on this page is a whole program, and its comments show what it prints.

```stet
import local/closest { Shape }
import vectors { vec3 }

fn main() {
  plate = Shape.triangle(vec3(0, 0, 0), vec3(8, 0, 0), vec3(0, 8, 0))
  arm = Shape.capsule(vec3(1, 2, 3), vec3(4, 4, 9), 1)
  gap = closest.between(plate, arm)
  Console.print("{gap.distance}")                             // 2
  Console.print("{gap.first.feature} {gap.first.point.z}")    // face 0
  Console.print("{gap.second.feature} {gap.second.point.z}")  // cap(0) 2
}
```

Boxes, spheres and capsules are solid. If two shapes touch or overlap, the distance is 0 and both get the same point. `closest.distance(a, b)` returns just the distance.

demo/main.stet checks a robot's arm for clearance and snaps a cursor. Build it with `stet build demo/main.stet -o tmp/demo`, and run `tmp/demo`.

## Shapes and their features
| Shape | Features |
|-|-|
| `Shape.point(p)` | `:corner(0)` |
| `Shape.segment(a, b)` | `:corner(0)`, `:corner(1)`, `:edge(0, 1)` |
| `Shape.triangle(a, b, c)` | `:corner(n)` from 0 to 2, `:edge(m, n)`, `:face` |
| `Shape.box(low, high)` | `:corner(n)` from 0 to 7, `:edge(m, n)`, `:box_face(:low_x)` to `:box_face(:high_z)`, `:inside` |
| `Shape.turned_box(center, half_size, x_axis, y_axis)` | The same, by the box's own axes |
| `Shape.sphere(center, radius)` | `:sphere_surface`, `:inside` |
| `Shape.capsule(a, b, radius)` | `:cap(0)`, `:cap(1)`, `:side`, `:inside` |

An answer names the smallest feature that holds its point. An edge is named by its corners, the lower first. A box's corner number adds 1 for the high side in x, 2 in y and 4 in z.

Making a shape fails with `closest.Invalid` for a NaN, a number beyond ±1e300, a negative size, or box axes that are zero or parallel. A query can't fail.

## Getting out of an overlap
`closest.separation(a, b)` says how deep two shapes overlap, and `shape.slid_by(step)` tries the move.

```stet
import local/closest { Shape }
import vectors { vec3 }

fn main() {
  plate = Shape.triangle(vec3(0, 0, 0), vec3(8, 0, 0), vec3(0, 8, 0))
  arm = Shape.capsule(vec3(2, 2, 0.75), vec3(2, 2, 5), 1)
  found = closest.separation(plate, arm)
  Console.print("{found.distance}")                               // -0.25
  Console.print("{found.direction.z}")                            // 1
  Console.print("{found.first.feature} {found.first.point.z}")    // face 0
  Console.print("{found.second.feature} {found.second.point.z}")  // cap(0) -0.25

  freed = arm.slid_by(found.direction * -found.distance)
  Console.print("{closest.separation(plate, freed).distance}")    // 0
}
```

- **`distance`** is the gap if the shapes are apart, 0 if they only touch, and minus the depth if they overlap. The depth is the shortest slide of the second shape beyond which they're apart. So a shape inside another has to come all the way out, and segments that cross have no depth.
- **`direction`** has a length of 1, and is the way to slide the second shape away from the first, however small the gap or depth. Of several that are as good, the same shapes always get the same one. They get its opposite when they're swapped, unless they fill the same space.
- **`first` and `second`** are the points that meet after that slide, where they stand before it, and their features are never `:inside`. The second point is the first plus `distance` times `direction`. Shapes that are apart get exactly the points and features of `between`.

`slid_by` returns a new shape that's moved without turning, and you can slide that again. It keeps its size, radius and axes, and its features keep their numbers and names. A slide fails with `:out_of_range` if the step has a NaN, or would take a corner or a center beyond ±1e300. A turned box is judged by its center.

## Special cases
These hold for both queries.

- **Collapsed shapes.** A triangle or a box that has shrunk to a segment or a point is answered as one, and keeps its corners' numbers. A sphere with no radius is a point. A capsule with no radius is a segment, and with no length it's a sphere.
- **Middles.** Segments and capsules that are parallel to each other, or to an edge or a face, report the middle of the span that they share. Boxes whose axes are parallel, in any order, sign or length, are *lined up*, and report the middle of the edge, face or space that they share. For an overlap, `separation` gives those middles after the slide. Other shapes needn't report a middle, so a box that's sunk flat into a triangle may report an edge.
- **Touching.** Where the separation is 0, neither query names `:inside`, however much larger one shape is. They name the face, edge or corner that's touched, to within the rounding of both shapes.
- **A shared corner.** If two shapes have a corner at exactly the same coordinates, and nothing else in common, both points are exactly there, and each shape names that corner. That holds however narrow the angle, until the shapes count as parallel. It covers points, segments, triangles and boxes made by `Shape.box`, collapsed or not, but not the middle one of three corners in line.

## What's proved, and what's only tested
Run `stet prove` for the proofs, and `stet test --scripts` for the tests.

These are proved for every input:
- **Swapping the shapes** gives the same distance, and swaps the points and features, bit for bit. In `separation` it also gives the opposite direction, but that proof leaves out pairs that the code takes for the same shape. It's only tested that those fill the same space, and get the same signed distance.
- **The distance** of `between` is never negative, and neither query's is NaN. When it's 0, the two points are the same.
- **The two queries agree** on which shapes are apart, and give those the same distance, points and features.
- **A named feature** is one that the table lists for that shape, or for the point or segment that a radius of 0 leaves. A capsule may also get `:sphere_surface`, and it's only tested that it has to have collapsed for that.
- **Making a shape** fails exactly when a number is out of range or a size is negative. For a turned box it's only proved that those fail. It's tested that parallel axes fail too, and that good boxes don't.
- **Sliding** by zero returns the very same shape. Any slide keeps the radius and the kind's list of features, and a step that's NaN or infinite fails. It's only tested that other slides fail just when they'd leave the range.
- **Nothing panics.** `between`, `separation` and `slid_by` always end, and allocate no memory.

These are proved of `between`, for some inputs:
- **A triangle with a repeated corner,** if it hasn't been slid, gets exactly the answer of the segment or point that's left, under its own corner numbers.
- **Parallel segments** that haven't been slid report the middle of their span, if their coordinates are within ±1000 and the span is 0.03 or more. They need only be parallel to within rounding. Measured along one of them, both points are within 1.5e-6, divided by its length, of the middle.
- **The bound for touching** is applied rightly, if the largest coordinate of any corner or center is from 1e-50 to 1e50. A measured gap is reported as 0 up to 1.4e-14 of that coordinate, and as itself from 1.43e-14. Measuring the gap and that coordinate is only tested.

Everything else on this page is only tested, and that's most of the geometry. It includes that the distance is the shortest, that it's 0 just for shapes that touch or overlap, that the depth and the way out are right, that each point lies on its feature, that every number in an answer is finite, and that a slide puts a shape in the right place.

The tests compare both queries with an exact model in big integers (tests/exact.tests), for every pair of kinds. They generate shapes that are thin, nearly parallel, just touching, overlapping or slid, from 1e-323 to 1e295 in size. Other tests cover each special case, and the limits below.

## Limits from rounding
Rounding is relative to the largest coordinate of the two shapes, so make them near the origin if you can. Each figure here is a share of that coordinate.

- **Distances** are right to 5e-14. So are a separation's points, and what a slide along its direction adds to the distance. For a separation, a radius and that slide's length count as coordinates too.
- **A gap or a depth** under 1.4e-14 counts as touching, and both shapes then get the same point.
- **Shapes count as parallel or collapsed** if moving their corners by about 2e-15 would make them so. Boxes count as lined up if turning the smaller one to the other's axes would move its corners by no more than about 4e-15. That forgives an F64's rounding, but not an F32's, and you can't choose another tolerance.
- **Points are less exact than the distance.** They're always on their shapes and the gap apart. But where edges or faces are at a shallow angle, many pairs are equally near to within rounding, and any of those may be reported. So an answer that's exactly at a corner can come back a little way along an edge, and be named as on that edge.
- **The points of shapes that are apart** can be out of line with the way out by up to about 1e-7, if their edges are tiny or all but parallel. The direction follows the points if that turns it by under 1.5e-7 radians, which no slide would show. Otherwise it stays the real way out, and misses the second point by that much.

A slid shape is the one that you'd get by adding the step to each corner or center, to within rounding, and no rounding builds up along a path. Its largest coordinate is the one where it was made or where it now stands, whichever is larger. So a scene that's slid toward the origin stays as it was typed, and a distant sphere that's slid by its gap touches.

Sliding toward the origin wins back no precision. For a shape that was made 1,000 away, a gap under 1.4e-11 is touching wherever it goes, and one that was collapsed where it was made stays so. Places that it only passed through don't count. A small shape that's slid very far out is answered as a point there, and has its features again when it's slid back. But if it's slid back by a gap that was measured out there, it can end a hair from touching.

## Speed
These times are for one core of a server, and bench/main.stet prints them for each pair of kinds.

| Shapes | `between` | `separation`, if few overlap | `separation`, if most do |
|-|-|-|-|
| Points, spheres, segments and capsules | 20 to 60 ns | 50 to 120 ns | 50 to 150 ns |
| One of those, and a triangle or a box | 50 to 180 ns | 90 to 270 ns | 100 to 500 ns |
| Triangles and boxes | 400 to 500 ns | 500 to 750 ns | 1.2 to 2.3 µs |
| Two boxes with the same axes | 90 ns | 180 ns | 0.8 µs |

Using the points and features of `between` adds up to 20 ns, and about 30 ns more where boxes overlap. A slide takes 25 to 60 ns. A shape takes about 450 bytes, so queries are slower in a scene that doesn't fit in the processor's cache.
