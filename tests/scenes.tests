// Makes pairs of shapes that are hard to get right. Their corners start on a small grid, where
// many are parallel, collapsed or touching. Then some are nudged, shrunk, turned and moved.
import closest { Shape, Vector }
import random { Rng }
import vectors { vec3 }

pub type Kind = point | segment | triangle | box | sphere | capsule

// A shape as plain numbers, which both the package and the model can read.
pub data Recipe { kind: Kind, corners: List<Vector>, radius: F64 = 0.0 }

pub fn Recipe.shape(self) -> Shape {
  match @kind {
    :point => Shape.point(@corners[0])
    :segment => Shape.segment(@corners[0], @corners[1])
    :triangle => Shape.triangle(@corners[0], @corners[1], @corners[2])
    :box => Shape.box(@corners[0], @corners[7])
    :sphere => Shape.sphere(@corners[0], @radius)
    :capsule => Shape.capsule(@corners[0], @corners[1], @radius)
  }
}

pub fn Recipe.reach(self) -> F64 {
  @corners.map(corner => corner.max_abs_component()).max() else panic("a shape has corners")
}

// Where a grid lies in space.
pub data Frame { origin: Vector, axes: [Vector; 3] }

pub fn Frame.random(edit rng: Rng) -> Frame {
  origin = if rng.chance(0.7) { vec3(0.0, 0, 0) } else { any_vector(edit rng) / small(edit rng, 6) }
  if rng.chance(0.4) {
    return Frame { origin, axes: [vec3(1, 0, 0), vec3(0, 1, 0), vec3(0, 0, 1)] }
  }

  x = any_vector(edit rng).normalize_or_zero()
  y = x.cross(any_vector(edit rng)).normalize_or_zero()
  Frame { origin, axes: [x, y, x.cross(y)] }
}

pub fn Frame.place(self, point: Vector) -> Vector {
  @origin + (@axes[0] * point.x + @axes[1] * point.y + @axes[2] * point.z)
}

pub fn scene(edit rng: Rng, first: Kind, second: Kind) -> (Recipe, Recipe) {
  frame = Frame.random(edit rng)
  nudge = if rng.chance(0.3) { 0.0 } else if rng.chance(0.3) { 1.0 } else { small(edit rng, 17) }
  span = rng.between(1, 3)
  a = recipe(edit rng, first, frame, span, nudge)
  b = recipe(edit rng, second, frame, span, nudge)
  (a, b)
}

fn recipe(edit rng: Rng, kind: Kind, frame: Frame, span: Int, nudge: F64) -> Recipe {
  center = grid_point(edit rng, 1)
  size = if rng.chance(0.85) { 1.0 } else { small(edit rng, 17) }
  count = match kind {
    :point | :sphere => 1
    :segment | :box | :capsule => 2
    :triangle => 3
  }

  var corners = List<Vector>()
  for _ in 0..count {
    // A box would seldom have any thickness if it used the grid's many zeros alone.
    offset = if kind == :box {
      grid_point(edit rng, span) + thickness(edit rng)
    } else {
      grid_point(edit rng, span)
    }

    point = center + offset * size
    corners.push(
      frame.place(if rng.chance(0.5) { point } else { point + any_vector(edit rng) * nudge })
    )
  }

  if kind == :box {
    return Recipe {
      kind,
      corners: box_corners(corners[0].min(corners[1]), corners[0].max(corners[1])),
    }
  }

  radius = if kind is :sphere | :capsule { F64(rng.below(4)) / 2.0 * size } else { 0.0 }
  Recipe { kind, corners, radius }
}

fn box_corners(low: Vector, high: Vector) -> List<Vector> {
  var corners = List<Vector>()
  for z in [low.z, high.z] {
    for y in [low.y, high.y] {
      for x in [low.x, high.x] { corners.push(vec3(x, y, z)) }
    }
  }

  corners
}

// Half of the coordinates are 0, so that many shapes share a line or a plane.
pub fn grid_point(edit rng: Rng, span: Int) -> Vector {
  x = rng.between(-span, span)
  y = rng.between(-span, span) * rng.below(2)
  z = rng.between(-span, span) * rng.below(2)
  vec3(F64(x), F64(y), F64(z))
}

fn thickness(edit rng: Rng) -> Vector { vec3(0.0, F64(rng.below(3)), F64(rng.below(3))) }

fn any_vector(edit rng: Rng) -> Vector { vec3(rng.normal(), rng.normal(), rng.normal()) }

// Returns a number between 1 and 10^-digits, with each order of magnitude as likely as the next.
fn small(edit rng: Rng, digits: F64) -> F64 { F64(10).pow(-digits * rng.float()) }
