// Makes pairs of shapes that are hard to get right. Their corners start on a small grid, where
// many are parallel, collapsed or touching. Then some are nudged, shrunk, turned and moved.
import closest { Shape, Vector }
import random { Rng }
import vectors { vec3 }

pub type Kind = point | segment | triangle | box | turned_box | sphere | capsule

// A shape as plain numbers, which both the package and the model can read. Only a turned box has a
// `frame`, a `half_size` and the `directions` that it's made from. One that was `slid` here has the
// shape that arrived, and the largest coordinate where it was made. Making it again drops both.
pub data Recipe {
  kind: Kind,
  corners: List<Vector>,
  radius: F64 = 0.0,
  frame: Frame = world,
  half_size: Vector = Vector.zero(),
  directions: [Vector; 2] = [Vector.zero(); 2],
  slid: (Shape, F64)? = none,
}

pub fn Recipe.turned_box(frame: Frame, half_size: Vector) -> Recipe {
  corners = box_corners(-half_size, half_size).map(corner => frame.place(corner))
  Recipe {
    kind: :turned_box,
    corners,
    frame,
    half_size,
    directions: [frame.axes[0], frame.axes[1]],
  }
}

pub fn Recipe.shape(self) -> Shape {
  if @slid is some((shape, _)) { return shape }
  match @kind {
    :point => Shape.point(@corners[0])
    :segment => Shape.segment(@corners[0], @corners[1])
    :triangle => Shape.triangle(@corners[0], @corners[1], @corners[2])
    :box => Shape.box(@corners[0], @corners[7])
    :turned_box => Shape.turned_box(@frame.origin, @half_size, @directions[0], @directions[1])
    :sphere => Shape.sphere(@corners[0], @radius)
    :capsule => Shape.capsule(@corners[0], @corners[1], @radius)
  }
}

// Makes the shape again, with every length multiplied by 2^power.
pub fn Recipe.scaled(self, power: Int) -> Recipe {
  Recipe {
    ..self,
    corners: @corners.map(corner => corner.map(x => x.ldexp(power))),
    radius: @radius.ldexp(power),
    frame: Frame { ..@frame, origin: @frame.origin.map(x => x.ldexp(power)) },
    half_size: @half_size.map(x => x.ldexp(power)),
    slid: none,
  }
}

// Makes the shape again in a new place.
pub fn Recipe.moved(self, offset: Vector) -> Recipe {
  if @kind == :turned_box {
    return Recipe.turned_box(Frame { ..@frame, origin: @frame.origin + offset }, @half_size)
  }

  Recipe { ..self, corners: @corners.map(corner => corner + offset), slid: none }
}

// Slides the shape there instead, by the package.
pub fn Recipe.slid_by(self, step: Vector) -> Recipe {
  Recipe { ..@moved(step), slid: (@shape().slid_by(step), @reach()) }
}

pub fn Recipe.reach(self) -> F64 {
  here = @corners.map(corner => corner.max_abs_component()).max() else panic("a shape has corners")
  if @slid is some((_, where_made)) { max(here, where_made) } else { here }
}

// Returns how far the shape goes in a unit direction.
pub fn Recipe.extent(self, direction: Vector) -> F64 {
  @radius + (@corners.map(corner => corner.dot(direction)).max() else panic("a shape has corners"))
}

// Where a grid lies in space.
pub data Frame { origin: Vector, axes: [Vector; 3] }

pub const world = Frame {
  origin: vec3(0, 0, 0),
  axes: [vec3(1, 0, 0), vec3(0, 1, 0), vec3(0, 0, 1)],
}

pub fn Frame.random(edit rng: Rng) -> Frame {
  origin = if rng.chance(0.7) { Vector.zero() } else { any_vector(edit rng) / small(edit rng, 6) }
  if rng.chance(0.4) { return Frame { ..world, origin } }
  Frame.facing(origin, any_vector(edit rng), any_vector(edit rng))
}

pub fn Frame.facing(origin: Vector, toward_x: Vector, toward_y: Vector) -> Frame {
  x = toward_x.normalize_or_zero()
  y = x.cross(toward_y).cross(x).normalize_or_zero()
  Frame { origin, axes: [x, y, x.cross(y)] }
}

pub fn Frame.place(self, point: Vector) -> Vector {
  @origin + (@axes[0] * point.x + @axes[1] * point.y + @axes[2] * point.z)
}

// What the two shapes of a scene share: a frame, how many steps their corners may be from their
// centers, how far they may be nudged off the grid, and the length of a step along each axis.
type Grid { frame: Frame, steps: Int, nudge: F64, spacing: Vector = vec3(1, 1, 1) }

pub fn scene(edit rng: Rng, first: Kind, second: Kind) -> (Recipe, Recipe) {
  nudge = if rng.chance(0.3) { 0.0 } else if rng.chance(0.3) { 1.0 } else { small(edit rng, 17) }
  grid = Grid { frame: Frame.random(edit rng), steps: rng.between(1, 3), nudge }
  a = grid.recipe(edit rng, first)
  b = grid.recipe(edit rng, second)
  (a, b)
}

// Makes shapes that have a point in common, which is often a corner or the middle of an edge.
pub fn overlapping_scene(edit rng: Rng, first: Kind, second: Kind) -> (Recipe, Recipe) {
  (a, b) = if rng.chance(0.8) {
    scene(edit rng, first, second)
  } else {
    thin_scene(edit rng, first, second)
  }

  (a, b.moved(a.any_point(edit rng) - b.any_point(edit rng)))
}

fn Recipe.any_point(self, edit rng: Rng) -> Vector {
  var point = @corners[rng.below(@corners.size)]
  for _ in 0..rng.below(4) {
    share = if rng.chance(0.5) { 0.5 } else { rng.float() }
    point = point.mix(@corners[rng.below(@corners.size)], share)
  }

  point
}

// Makes two needles or slivers that lie nearly along one line, and are often through each other.
pub fn needle_scene(edit rng: Rng, first: Kind, second: Kind) -> (Recipe, Recipe) {
  thickness = small(edit rng, 16)
  spacing = vec3(1, thickness, if rng.chance(0.6) { thickness } else { small(edit rng, 16) })
  grid = Grid { frame: Frame.random(edit rng), steps: 3, nudge: F64(rng.below(2)), spacing }
  a = grid.recipe(edit rng, first)
  b = grid.recipe(edit rng, second)
  (a, b)
}

// Makes a needle or a sliver, and a small shape that's on or near a line between two of its
// corners.
pub fn thin_scene(edit rng: Rng, first: Kind, second: Kind) -> (Recipe, Recipe) {
  nudge = if rng.chance(0.5) { 0.0 } else { small(edit rng, 17) }
  grid = Grid { frame: Frame.random(edit rng), steps: 1, nudge }
  thickness = small(edit rng, 15)
  spacing = vec3(1, thickness, if rng.chance(0.7) { thickness } else { 1.0 })
  thin = Grid { ..grid, spacing }.recipe(edit rng, first)
  speck = grid.recipe(edit rng, second).scaled(-rng.below(50))

  (from, to) = (rng.below(thin.corners.size), rng.below(thin.corners.size))
  place = thin.corners[from].mix(thin.corners[to], rng.float()) + grid.noise(edit rng)
  (thin, speck.moved(place - speck.corners[0]))
}

// Makes a scene on the grid, one that overlaps, or one of needles.
pub fn any_scene(edit rng: Rng, first: Kind, second: Kind) -> (Recipe, Recipe) {
  match rng.below(3) {
    0 => scene(edit rng, first, second)
    1 => overlapping_scene(edit rng, first, second)
    else => needle_scene(edit rng, first, second)
  }
}

// Returns a step that keeps a shape on its grid, takes it to the origin, or is anything from less
// than its rounding to far more than its size.
pub fn any_step(edit rng: Rng, recipe: Recipe) -> Vector {
  match rng.below(4) {
    0 => grid_point(edit rng, 3)
    1 => -recipe.corners[0]
    2 => any_vector(edit rng) * small(edit rng, 18)
    else => any_vector(edit rng) / small(edit rng, 18)
  }
}

// Makes a shape from small whole numbers, so that what isn't touching or parallel is far from it.
pub fn whole_shape(edit rng: Rng, kind: Kind) -> Recipe {
  points = List.filled_by(3, _ => grid_point(edit rng, 3))
  radius = F64(rng.between(1, 4)) / 2.0
  [x, y, z] = world.axes
  match kind {
    :point => Recipe { kind, corners: points[..1] }
    :segment => Recipe { kind, corners: points[..2] }
    :triangle => Recipe { kind, corners: points }
    :sphere => Recipe { kind, corners: points[..1], radius }
    :capsule => Recipe { kind, corners: points[..2], radius }
    :box => Recipe { kind, corners: box_corners(-points[0].abs(), points[1].abs()) }
    :turned_box => {
      axes = [(x + y).normalize_or_zero(), (y - x).normalize_or_zero(), z]
      Recipe.turned_box(Frame { origin: points[0], axes }, points[1].abs() + points[2].abs())
    }
  }
}

fn Grid.recipe(self, edit rng: Rng, kind: Kind) -> Recipe {
  center = grid_point(edit rng, 2)
  size = if rng.chance(0.85) { 1.0 } else { small(edit rng, 17) }
  var points = List<Vector>()
  for _ in 0..3 {
    point = center + grid_point(edit rng, @steps) * size + @noise(edit rng)
    points.push(@frame.place(point * @spacing))
  }

  radius = F64(rng.below(4)) / 2.0 * size
  extents = vec3(F64(rng.below(4)), F64(rng.below(4)), F64(rng.below(4))) / 2.0
  half_size = (extents * size + @noise(edit rng)).abs() * @spacing
  match kind {
    :point => Recipe { kind, corners: points[..1] }
    :segment => Recipe { kind, corners: points[..2] }
    :triangle => Recipe { kind, corners: points }
    :sphere => Recipe { kind, corners: points[..1], radius }
    :capsule => Recipe { kind, corners: points[..2], radius }
    :box => Recipe { kind, corners: box_corners(points[0] - half_size, points[0] + half_size) }
    :turned_box => {
      [x, y, _] = @frame.axes
      frame = Frame.facing(points[0], x + @noise(edit rng), y + @noise(edit rng))
      Recipe.turned_box(frame, half_size)
    }
  }
}

fn Grid.noise(self, edit rng: Rng) -> Vector {
  if rng.chance(0.5) { Vector.zero() } else { any_vector(edit rng) * @nudge }
}

pub fn box_corners(low: Vector, high: Vector) -> List<Vector> {
  var corners = List<Vector>()
  for z in [low.z, high.z] {
    for y in [low.y, high.y] {
      for x in [low.x, high.x] { corners.push(vec3(x, y, z)) }
    }
  }

  corners
}

// Half of the coordinates are 0, so that many shapes share a line or a plane.
pub fn grid_point(edit rng: Rng, steps: Int) -> Vector {
  x = rng.between(-steps, steps)
  y = rng.between(-steps, steps) * rng.below(2)
  z = rng.between(-steps, steps) * rng.below(2)
  vec3(F64(x), F64(y), F64(z))
}

pub fn any_vector(edit rng: Rng) -> Vector { vec3(rng.normal(), rng.normal(), rng.normal()) }

// Returns a number between 1 and 10^-digits, with each order of magnitude as likely as the next.
pub fn small(edit rng: Rng, digits: F64) -> F64 { F64(10).pow(-digits * rng.float()) }

// Returns a gap or a depth of up to a quarter, which is often 0 or only a hair.
pub fn any_height(edit rng: Rng) -> F64 { F64(rng.between(-1, 1)) * small(edit rng, 17) / 4.0 }

pub fn tilted(edit rng: Rng) -> Frame {
  Frame { ..Frame.random(edit rng), origin: any_vector(edit rng) }
}

// Returns a power of two to scale a scene by, or with the chance of `unscaled`, 0. The whole range
// goes from the smallest float to as far as keeps a scene's coordinates below 1e300.
pub fn any_power(edit rng: Rng, unscaled: F64 = 0.7, least: Int = -1074, most: Int = 960) -> Int {
  if rng.chance(unscaled) { 0 } else { rng.between(least, most) }
}

test "a recipe that's moved or scaled after a slide gives the shape at its new place" {
  slid = Recipe { kind: :point, corners: [vec3(1, 0, 0)] }.slid_by(vec3(2, 0, 0))
  origin = Shape.point(Vector.zero())
  expect closest.distance(origin, slid.shape()) == 3
  expect closest.distance(origin, slid.moved(vec3(4, 0, 0)).shape()) == 7
  expect closest.distance(origin, slid.scaled(1).shape()) == 6
}
