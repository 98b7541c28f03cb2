import closest { Feature, Shape, between }
import random
import vectors { vec3 }
import ./answers { accuracy }
import ./helpers { gap, is_near, spot }
import ./scenes { Frame, small }
import ./shapes { plate }

fn feature_under(x: F64, y: F64) -> Feature {
  between(plate(), Shape.point(vec3(x, y, 3))).first.feature
}

// There's a row for each of the seven regions, and then some on or very near their borders.
test feature_under {
  -1, -1   => :corner(0)
  10, -1   => :corner(1)
  1, 12    => :corner(2)
  4, -1    => :edge(0, 1)
  -1, 4    => :edge(0, 2)
  6, 6     => :edge(1, 2)
  2, 2     => :face
  8, 0     => :corner(1)
  0.1, 7.9 => :edge(1, 2)
  4, 1e-12 => :face
}

test "a segment that passes through the face touches it there" {
  expect between(plate(), Shape.segment(vec3(1, 1, -1), vec3(5, 1, 3)))
    == gap(0, spot(2, 1, 0, :face), spot(2, 1, 0, :edge(0, 1)))
}

test "a sloping segment is nearest at its end, or where it passes an edge" {
  expect between(plate(), Shape.segment(vec3(9, 9, 9), vec3(1, 2, 3)))
    == gap(3, spot(1, 2, 0, :face), spot(1, 2, 3, :corner(1)))
  expect between(plate(), Shape.segment(vec3(2, 1, 7), vec3(2, -7, 1)))
    == gap(5, spot(2, 0, 0, :edge(0, 1)), spot(2, -3, 4, :edge(0, 1)))
}

test "a segment that's parallel to the face reports the middle of the part above it" {
  height = each(0.0, 3.0)
  expect between(plate(), Shape.segment(vec3(-4, 2, height), vec3(12, 2, height)))
    == gap(height, spot(3, 2, 0, :face), spot(3, 2, height, :edge(0, 1)))
}

test "a crossing that's very near a corner isn't taken for the corner" {
  offset = each(1e-9, 8.0 - 1e-9)
  found = between(plate(), Shape.segment(vec3(offset, 1, 7), vec3(offset, -7, 1)))
  expect found.first.feature == :edge(0, 1) and is_near(found.first.point, vec3(offset, 0, 0))
}

test "two triangles are nearest at a corner and a face, or at two edges" {
  expect between(plate(), Shape.triangle(vec3(0, 0, 9), vec3(5, 0, 7), vec3(1, 2, 3)))
    == gap(3, spot(1, 2, 0, :face), spot(1, 2, 3, :corner(2)))
  expect between(plate(), Shape.triangle(vec3(2, -3, -4), vec3(2, -9, 0), vec3(2, -3, 4)))
    == gap(3, spot(2, 0, 0, :edge(0, 1)), spot(2, -3, 0, :edge(0, 2)))
}

test "triangles that cut through each other, or lie one within the other, touch" {
  expect closest.distance(plate(), Shape.triangle(vec3(-9, 1, -1), vec3(20, 1, -1), vec3(3, 1, 9)))
    == 0
  expect closest.distance(plate(), Shape.triangle(vec3(1, 1, 0), vec3(2, 1, 0), vec3(1, 2, 0))) == 0
}

test "a corner that two shapes have in common is named as a corner of both" {
  corner = vec3(-2.0, 0, -2)
  triangle = Shape.triangle(
    corner,
    vec3(-0.9999972315908762, 2, 0),
    vec3(-1.000000000526864, 2.0000013882956167, -0.0000013887093464970937),
  )

  expect between(Shape.segment(vec3(-3, 0, 1), corner), triangle)
    == gap(0, spot(-2, 0, -2, :corner(1)), spot(-2, 0, -2, :corner(0)))
}

test "a triangle that's too small to multiply is still found beside a long segment" {
  speck = Shape.triangle(vec3(0, 0, 0), vec3(1e-310, 0, 0), vec3(0, 1e-310, 0))
  rail = Shape.segment(vec3(-1e290, 3e290, 1e290), vec3(4e290, -1e290, 2e290))
  expect closest.distance(speck, rail)
    .is_near(closest.distance(Shape.point(vec3(0, 0, 0)), rail), 1e276)
}

test "a needle is nearest on its short edge, and not at a corner of it" {
  (origin, width) = each((vec3(0.0, 0, 0), 1e-8), (vec3(5e5, 4e6, 0), 2e-5))
  (tip, a, b) = (origin + vec3(1.0, 0, 0), origin, origin + vec3(0, width, 0))
  needle = each(Shape.triangle(a, b, tip), Shape.triangle(b, a, tip))
  on_edge = a.mix(b, 0.5)
  found = between(needle, Shape.point(on_edge))
  expect found.distance == 0 and found.first.feature == :edge(0, 1)
  expect between(needle, Shape.point(on_edge + vec3(0.0, 0, 1))).first.feature == :edge(0, 1)
}

test "a needle that touches a segment with its short edge isn't clear of it" {
  (x, y) = (5.9668858608005408e-14, -0.87222878227698331)
  needle = Shape.triangle(vec3(x, y, 0), vec3(-8.7063650331163835e-09, y, 0), vec3(x, 0, 1))
  expect closest.distance(needle, Shape.segment(vec3(-2.0 * x, y, 0), vec3(0, -y, 0))) == 0
}

test "a point that's in line with a needle's short edge, but far beyond it, isn't on its face" {
  corner = vec3(-5.9542854684915224e-09, -2.8983755433209615e-09, -3.4438850447880582e-11)
  tip = vec3(-0.43523086703238933, 0.89525113452435079, -0.095391291610384857)
  point = vec3(-0.079813927715564587, -0.038851132907771972, -0.00046163388282265952)
  found = between(Shape.triangle(vec3(0, 0, 0), corner, tip), Shape.point(point))
  expect found.distance.is_near((point - corner).length(), 5e-14)
  expect found.first.feature == :corner(1)
}

// The borders of the regions run along the edges and at right angles to them, and that's where
// rounding decides. The answer is known without the model, so this can try many more points.
test "a point that's straight out from the furthest corner is that far from any triangle" (
  seed: u64,
) {
  var rng = random.new(seed)
  for _ in 0..500 {
    frame = Frame.random(edit rng)
    width = small(edit rng, 15)
    flat = [
      vec3(0.0, 0, 0),
      vec3(F64(rng.between(-1, 1) * rng.below(2)) * small(edit rng, 17), width, 0),
      vec3(1, F64(rng.between(-2, 2)) * width / 2.0, 0),
    ]

    start = rng.below(3)
    [a, b, c] = [flat[start], flat[(start + 1) % 3], flat[(start + 2) % 3]]
    triangle = Shape.triangle(frame.place(a), frame.place(b), frame.place(c))
    for edge in [b - a, c - b, a - c] {
      across = vec3(-edge.y, edge.x, 0)
      for direction in [edge, -edge, across, -across] {
        corner = flat.max_by(corner => corner.dot(direction)) else panic("there are three")
        offset = direction / direction.length() * small(edit rng, 6) + vec3(0, 0, F64(rng.below(2)))
        found = closest.distance(triangle, Shape.point(frame.place(corner + offset)))
        expect found.is_near(offset.length(), accuracy * (frame.origin.length() + 1.0))
      }
    }
  }
}

test "a triangle and a capsule" {
  expect between(plate(), Shape.capsule(vec3(1, 2, 3), vec3(4, 4, 9), 1))
    == gap(2, spot(1, 2, 0, :face), spot(1, 2, 2, :cap(0)))
}

test "a triangle with a bad corner is refused" {
  var corners = [vec3(0.0, 0, 0), vec3(1.0, 0, 0), vec3(0.0, 1, 0)]
  corners[each(0..3)].y = F64.nan()
  expect Shape.triangle(corners[0], corners[1], corners[2]) fails :out_of_range
}
