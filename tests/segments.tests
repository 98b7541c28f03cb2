import closest { Invalid, Shape, between }
import vectors { vec3 }
import ./helpers { gap, is_near, spot }
import ./shapes { rail }

test "two points are their distance apart" {
  expect between(Shape.point(vec3(1, 1, 1)), Shape.point(vec3(3, 4, 7)))
    == gap(7, spot(1, 1, 1, :corner(0)), spot(3, 4, 7, :corner(0)))
}

test "a point is nearest to a segment's start, length or end" {
  expect between(rail(), Shape.point(vec3(-3, 4, 0))).first == spot(0, 0, 0, :corner(0))
  expect between(rail(), Shape.point(vec3(2, 4, 0))).first == spot(2, 0, 0, :edge(0, 1))
  expect between(rail(), Shape.point(vec3(8, 4, 0))).first == spot(8, 0, 0, :corner(1))
  expect closest.distance(rail(), Shape.point(vec3(11, 4, 0))) == 5
}

test "a segment's corners are numbered as they were given" {
  backward = Shape.segment(vec3(8, 0, 0), vec3(0, 0, 0))
  expect between(backward, Shape.point(vec3(9, 0, 0))).first == spot(8, 0, 0, :corner(0))
}

test "skew segments are nearest where one passes over the other" {
  expect between(rail(), Shape.segment(vec3(2, -1, 3), vec3(2, 3, 3)))
    == gap(3, spot(2, 0, 0, :edge(0, 1)), spot(2, 0, 3, :edge(0, 1)))
}

test "a segment that stops short is nearest at its end" {
  expect between(rail(), Shape.segment(vec3(7, 5, 0), vec3(4, 2, 0)))
    == gap(2, spot(4, 0, 0, :edge(0, 1)), spot(4, 2, 0, :corner(1)))
}

test "segments that cross share a point, even one that no float can hold" {
  found = between(
    Shape.segment(vec3(0.1, 0.2, 0), vec3(0.7, 0.9, 0)),
    Shape.segment(vec3(0.2, 0.8, 0), vec3(0.9, 0.1, 0)),
  )

  expect found.distance == 0 and found.first.point == found.second.point
}

test "parallel segments report the middle of their shared span" {
  (from, to, middle) = each((6.0, 12.0, 7.0), (-4.0, 2.0, 1.0), (1.0, 3.0, 2.0), (-1.0, 20.0, 4.0))
  height = each(0.0, 3.0)
  ends = [vec3(from, height, 0), vec3(to, height, 0)]
  start = each(0..2)
  found = between(rail(), Shape.segment(ends[start], ends[1 - start]))
  expect found.distance == height
  expect is_near(found.first.point, vec3(middle, 0, 0)) and found.first.feature == :edge(0, 1)
  expect is_near(found.second.point, vec3(middle, height, 0))
    and found.second.feature == :edge(0, 1)
}

test "a segment shares its whole span with itself" {
  expect between(rail(), rail()) == gap(0, spot(4, 0, 0, :edge(0, 1)), spot(4, 0, 0, :edge(0, 1)))
}

test "segments that only rounding keeps from being parallel report the middle too" {
  found = between(
    Shape.segment(vec3(0.1, 0.2, 0.3), vec3(0.7, 1.4, 2.1)),
    Shape.segment(vec3(2.3, -0.4, 0.9), vec3(2.9, 0.8, 2.7)),
  )

  expect is_near(found.first.point, vec3(0.5, 1.0, 1.5))
  expect is_near(found.second.point, vec3(2.5, 0.0, 1.5))
}

test "segments that are slightly out of parallel are nearest at the narrow end" {
  found = between(rail(), Shape.segment(vec3(1, 1, 0), vec3(7, 1.0 - 1e-12, 0)))
  expect found.second.feature == :corner(1)
}

test "parallel segments with no shared span are nearest at their facing ends" {
  expect between(rail(), Shape.segment(vec3(15, 4, 0), vec3(11, 4, 0)))
    == gap(5, spot(8, 0, 0, :corner(1)), spot(11, 4, 0, :corner(1)))
  expect between(rail(), Shape.segment(vec3(-5, 4, 0), vec3(0, 4, 0)))
    == gap(4, spot(0, 0, 0, :corner(0)), spot(0, 4, 0, :corner(1)))
}

test "a coordinate that's out of range is refused" {
  bad = each(F64.nan(), F64.infinity(), -F64.infinity(), 1.1e300)
  point = each(vec3(bad, 0, 0), vec3(0, bad, 0), vec3(0, 0, bad))
  expect Shape.point(point) fails :out_of_range
  expect Shape.segment(point, vec3(0, 0, 0)) fails :out_of_range
  expect Shape.segment(vec3(0, 0, 0), point) fails :out_of_range
}

test "a refusal says what was wrong" {
  expect "{Invalid.out_of_range}".contains("1e300")
  expect "{Invalid.negative_size}".contains("negative")
  expect "{Invalid.parallel_axes}".contains("parallel")
}
