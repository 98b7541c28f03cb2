// The names of features where a shape touches another that's far larger.
import closest { Feature, Shape, Spot, Vector, between }
import vectors { vec3 }
import ./helpers { expect_gap, expect_near, gap, spot }

fn expect_contact(a: Shape, b: Shape, point: Vector, on_a: Feature, on_b: Feature) {
  expect_gap(a, b, gap(0, Spot { point, feature: on_a }, Spot { point, feature: on_b }))
}

fn unit_box() -> Shape { Shape.box(vec3(0, 0, 0), vec3(1, 1, 1)) }

test "a box that's touched by a wall or a rail names its face" {
  (x_axis, y_axis) = (vec3(3.0, 4, 0), vec3(-4.0, 3, 0))
  box = Shape.turned_box(vec3(0, 0, 0), vec3(5, 5, 5), x_axis, y_axis)
  (other, feature) = each(
    (
      Shape.turned_box(vec3(218, -1, 0), vec3(125, 500, 500), x_axis, y_axis),
      Feature.box_face(:low_x),
    ),
    (Shape.segment(vec3(11, -2, 0), vec3(-193, 151, 0)), Feature.edge(0, 1)),
  )

  expect_contact(box, other, vec3(3, 4, 0), :box_face(:high_x), feature)
}

test "one that's grazed by a rail names its edge" {
  box = Shape.box(vec3(-0.1, 0.4, -1), vec3(0.4, 1, 0.4))
  rail = Shape.segment(vec3(-130.9, 196.6, 65.3), vec3(101.9, -152.6, -51.1))
  expect_contact(box, rail, vec3(-0.1, 0.4, -0.1), :edge(0, 4), :edge(0, 1))
}

test "a rail that's only just under a face is inside" {
  depth = 0.999999999
  rail = Shape.segment(vec3(-100, 0.5, depth), vec3(100, 0.5, depth))
  expected = gap(0, spot(0.5, 0.5, depth, :inside), spot(0.5, 0.5, depth, :edge(0, 1)))
  expect_near(between(unit_box(), rail), expected)
  expect_near(between(rail, unit_box()), expected.swapped())
}
