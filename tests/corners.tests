// Shapes that have a corner in common, as neighbors in a mesh or a path do.
import closest { BoxFace, Feature, Shape, Vector, between }
import random { Rng }
import vectors { vec3 }
import ./answers { corners_of, expect_exact_answer }
import ./exact { hull_distance }
import ./helpers { expect_every_answer_equal, expect_every_answer_near, gap, spot, touching_at }
import ./scenes { Frame, Kind, Recipe, any_power, any_vector, box_corners, small }
import ./shapes { plate }

fn facet() -> Shape { Shape.triangle(vec3(3, 3, 2), vec3(0, 0, 0), vec3(2, 3, 0)) }

test "a triangle and a segment that meet only at a corner name it" {
  rod = Shape.segment(vec3(0, 0, 0), vec3(6, 2, 1))
  expect_every_answer_equal(facet(), rod, touching_at(vec3(0, 0, 0), :corner(1), :corner(0)))
}

test "so do two triangles" {
  tip = vec3(1.0, 1, 0)
  a = Shape.triangle(tip, vec3(3, 2, 8), vec3(3, 1, 5))
  b = Shape.triangle(tip, vec3(0, 2, 8), vec3(0, 4, 8))
  expect_every_answer_equal(a, b, touching_at(tip, :corner(0), :corner(0)))
}

test "so do two segments" {
  tip = vec3(2.8, 0.7, 0)
  (a, b) = (Shape.segment(vec3(2.7, 3.9, 0.4), tip), Shape.segment(vec3(2.7, 3.5, 0.4), tip))
  expect_every_answer_equal(a, b, touching_at(tip, :corner(1), :corner(1)))
}

test "so does a collapsed triangle, by its own number" {
  flat = Shape.triangle(vec3(6, 2, 1), vec3(3, 1, 0.5), vec3(0, 0, 0))
  expect_every_answer_equal(facet(), flat, touching_at(vec3(0, 0, 0), :corner(1), :corner(2)))
}

test "parallel segments with an end in common report the middle of their span" {
  a = Shape.segment(vec3(0, 0, 0), vec3(8, 0, 0))
  b = Shape.segment(vec3(0, 0, 0), vec3(4, 0, 0))
  expect_every_answer_equal(a, b, touching_at(vec3(2, 0, 0), :edge(0, 1), :edge(0, 1)))
}

test "so do ones whose span is only 1e-12 long" {
  a = Shape.segment(vec3(0, 0, 0), vec3(1, 0, 0))
  b = Shape.segment(vec3(0, 0, 0), vec3(1e-12, 0, 0))
  middle = spot(5e-13, 0, 0, :edge(0, 1))
  expect_every_answer_near(a, b, gap(0, middle, middle), error: 5e-14)
}

test "boxes with a face in common report its middle" {
  (a, b) = (Shape.box(vec3(0, 0, 0), vec3(2, 2, 2)), Shape.box(vec3(2, 0, 0), vec3(4, 2, 2)))
  expect_every_answer_equal(a, b, touching_at(vec3(2, 1, 1), :box_face(:high_x), :box_face(:low_x)))
}

test "a segment that runs from a triangle's corner over its face reports the middle" {
  rod = Shape.segment(vec3(0, 0, 0), vec3(2, 2, 0))
  expect_every_answer_equal(plate(), rod, touching_at(vec3(1, 1, 0), :face, :edge(0, 1)))
}

test "segments that cross just past their ends name their edges" {
  a = Shape.segment(vec3(0, 0, 0), vec3(8, 0, 0))
  b = Shape.segment(vec3(1e-12, -1e-12, 0), vec3(1e-12, 5, 0))
  expect_every_answer_equal(a, b, touching_at(vec3(1e-12, 0, 0), :edge(0, 1), :edge(0, 1)))
}

const kinds = [Kind.point, :segment, :triangle, :box]

// Makes a shape that has a corner, of any number, at `tip`. A segment's other end and a box's
// opposite corner are `one` from there, and a triangle's corners are `one` and `other`.
fn shape_from(edit rng: Rng, kind: Kind, tip: Vector, one: Vector, other: Vector) -> Recipe {
  if kind == :box {
    return Recipe { kind, corners: box_corners(tip.min(tip + one), tip.max(tip + one)) }
  }

  var corners: List<Vector> = [tip]
  if kind != :point { corners.push(tip + one) }
  if kind == :triangle { corners.push(tip + other) }
  rng.shuffle(edit corners)
  Recipe { kind, corners }
}

fn expect_tip(a: Recipe, b: Recipe, tip: Vector) {
  expect_every_answer_equal(
    a.shape(),
    b.shape(),
    touching_at(tip, corner_at(a, tip), corner_at(b, tip)),
  )
}

fn corner_at(recipe: Recipe, tip: Vector) -> Feature {
  :corner(recipe.corners.find(tip) else panic("the tip is a corner"))
}

// Returns how near `other` comes to the sides of a shape that don't hold the tip. Two convex shapes
// have more than the tip in common only if that's 0 for one of them.
fn far_side_gap(recipe: Recipe, tip: Vector, other: Recipe) -> F64 {
  sides: List<List<Vector>> = if recipe.kind == :box {
    BoxFace.all.map(face => corners_of(face).map(n => recipe.corners[n]))
  } else {
    [recipe.corners.filter(corner => corner != tip)]
  }

  far_sides = sides.filter(side => not side.is_empty() and not side.has(tip))
  far_sides.map(side => hull_distance(side, other.corners)).min() else F64.infinity()
}

// Each coordinate is 0 a quarter of the time.
fn sparse_vector(edit rng: Rng) -> Vector {
  any_vector(edit rng).map(part => if rng.chance(0.25) { 0.0 } else { part })
}

test "shapes that the model says meet only at a corner name it, however narrow the angle" (
  seed: u64,
) {
  set_time_limit(300s)
  var rng = random.new(seed)
  for first in kinds {
    for second in kinds {
      // Most edges leave the tip in nearly the same direction, and often in one plane.
      (tip, axis) = (Frame.random(edit rng).origin, sparse_vector(edit rng))
      (spread, angle) = (sparse_vector(edit rng), small(edit rng, 15))
      edges = List.filled_by(4, _ => {
        lean = any_vector(edit rng) * spread * (if rng.chance(0.7) { angle } else { 1.0 })
        (axis + lean) * small(edit rng, 2)
      })

      power = any_power(edit rng, unscaled: 0.5)
      a = shape_from(edit rng, first, tip, edges[0], edges[1]).scaled(power)
      b = shape_from(edit rng, second, tip, edges[2], edges[3]).scaled(power)
      corner = tip.map(x => x.ldexp(power))

      // They're parallel if moving two corners by about 2e-15 each would close the gap.
      parallel = 4.2e-15 * max(max(a.reach(), b.reach()), F64.smallest_normal())
      if min(far_side_gap(a, corner, b), far_side_gap(b, corner, a)) > parallel {
        expect_tip(a, b, corner)
      } else {
        expect_exact_answer(a, b)
      }
    }
  }
}

// Returns a step with no negative part. Often some parts are as short as rounding, or all are.
fn thin_step(edit rng: Rng) -> Vector {
  sparse_vector(edit rng).abs().map(part => {
    if rng.chance(0.5) { part } else { part * 1e-14 * small(edit rng, 2) }
  })
}

test "so do shapes on opposite sides of a corner, however collapsed or unlike in size" (seed: u64) {
  var rng = random.new(seed)
  for first in kinds {
    for second in kinds {
      for _ in 0..10 {
        a_unit = F64(1).ldexp(any_power(edit rng, unscaled: 0.5))
        b_unit = F64(1).ldexp(any_power(edit rng, unscaled: 0.5))
        tip = sparse_vector(edit rng) * min(a_unit, b_unit)
        way = any_vector(edit rng)
        steps = [a_unit, a_unit, -b_unit, -b_unit].map(unit => thin_step(edit rng) * way * unit)
        a = shape_from(edit rng, first, tip, steps[0], steps[1])
        b = shape_from(edit rng, second, tip, steps[2], steps[3])
        expect_tip(a, b, tip)
      }
    }
  }
}

test "a segment that runs from a corner along or through a shape reports the middle" (seed: u64) {
  var rng = random.new(seed)
  for kind in kinds[1..] {
    for _ in 0..30 {
      frame = Frame.random(edit rng)
      tip = frame.origin
      one = if kind == :box { sparse_vector(edit rng) } else { frame.axes[0] }
      other = frame.axes[0] * rng.normal() + frame.axes[1]
      part = shape_from(edit rng, kind, tip, one, other)

      // This leads from the tip to where the segment leaves the shape, if it's long enough to.
      across = match kind {
        :triangle => one.mix(other, F64(rng.below(5)) / 4.0)
        :box => one.map(side => {
          if side.abs() == one.max_abs_component() { side } else { side * F64(rng.below(3)) / 2.0 }
        })
        else => one
      }

      length = F64(rng.between(1, 8)) / 4.0
      rod = shape_from(edit rng, :segment, tip, across * length, Vector.zero())
      power = any_power(edit rng, unscaled: 0.5, least: -900, most: 900)
      found = between(part.scaled(power).shape(), rod.scaled(power).shape())
      miss = found.first.point.map(x => x.ldexp(-power)) - (tip + across * min(length, 1.0) / 2.0)
      expect found.distance == 0 and miss.length() <= 1e-9 * (tip.length() + 1.0)
    }
  }
}

test "a triangle that cuts through a box from its corner isn't moved to that corner" {
  blade = Shape.triangle(vec3(0, 0, 0), vec3(90, -9, 9), vec3(-9, 90, 9))
  found = between(Shape.box(vec3(0, 0, 0), vec3(2, 2, 2)), blade)
  expect found.distance == 0 and found.second.feature == :face
}

test "the middle of three corners in line is part of an edge, even where another shape meets it" {
  (start, end) = (vec3(0.0, 0, 0), vec3(8.0, 0, 0))
  middle = vec3(each(3.0, 1e-15), 0, 0)
  rod = Shape.segment(middle, vec3(5, 1, 0))
  expect between(Shape.triangle(start, end, middle), rod) == between(Shape.segment(start, end), rod)
}

test "a corner that's only a rounding from the others is named by its own number" {
  a = vec3(-1.1625263894828752, 0.7622139555410685, -1.4379020410773284)
  b = vec3(-1.162526389482875, 0.7622139555410692, -1.437902041077329)
  c = vec3(-1.1625263894828752, 0.7622139555410687, -1.4379020410773287)
  expect_every_answer_equal(
    Shape.triangle(a, b, c),
    Shape.point(c),
    touching_at(c, :corner(2), :corner(0)),
  )
}

test "an edge that's a few roundings long, and points away from a box, meets it at the corner" {
  tip = vec3(1.0, 0, 0)
  sheet = Shape.box(vec3(0, -1, -1e-16), tip)
  expect_every_answer_equal(
    sheet,
    Shape.segment(tip, vec3(1, 3e-15, 3e-15)),
    touching_at(tip, :corner(7), :corner(0)),
  )
}

test "a capsule has corners only if it has no radius" {
  (tip, end) = (vec3(0.0, 0, 0), vec3(6.0, 2, 1))
  expect_every_answer_equal(
    facet(),
    Shape.capsule(tip, end, 0),
    touching_at(tip, :corner(1), :corner(0)),
  )
  expect between(facet(), Shape.capsule(tip, end, 1)).second.feature == :inside
}
