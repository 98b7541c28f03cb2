// Boxes whose axes are parallel, but were written in another order, sign or length.
import closest { Shape, between, separation }
import vectors { vec3 }
import ./helpers { every_answer, expect_gap, expect_near, gap, is_near, spot }

fn table_top() -> Shape { Shape.box(vec3(-5, -5, -1), vec3(5, 5, 0)) }

test "a box whose axes are turned by 90 degrees stands on the middle of its face" {
  part = Shape.turned_box(vec3(1, 1, 1), vec3(1, 2, 1), vec3(0, 1, 0), vec3(-1, 0, 0))
  expected = gap(0, spot(1, 1, 0, :box_face(:high_z)), spot(1, 1, 0, :box_face(:low_z)))
  expect_gap(table_top(), part, expected)
}

test "one that's sunk in reports the middle of the overlap, by its own axes" {
  part = Shape.turned_box(vec3(1, 1, 0.75), vec3(1, 2, 1), vec3(0, 0, 1), vec3(1, 0, 0))
  shared = gap(0, spot(1, 1, -0.125, :inside), spot(1, 1, -0.125, :inside))
  meeting = gap(-0.25, spot(1, 1, 0, :box_face(:high_z)), spot(1, 1, -0.25, :box_face(:low_x)))
  for i, found in every_answer(table_top(), part) {
    expect_near(found, if i < 2 { shared } else { meeting })
  }

  expect is_near(separation(table_top(), part).direction, vec3(0, 0, 1))
  expect is_near(separation(part, table_top()).direction, vec3(0, 0, -1))
}

test "so does one whose directions have another length" {
  slab = Shape.turned_box(vec3(0, 0, 0), vec3(5, 5, 1), vec3(3, 4, 0), vec3(-4, 3, 0))
  part = Shape.turned_box(vec3(1, 1, 3), vec3(1, 1, 1), vec3(0.6, 0.8, 0), vec3(-0.8, 0.6, 0))
  expected = gap(1, spot(1, 1, 1, :box_face(:high_z)), spot(1, 1, 2, :box_face(:low_z)))
  expect_gap(slab, part, expected)
}
