// Closest points on a solid box. The work is done in the box's own frame, where it lies along the
// axes.
import vectors { vec3 }
import ./feature { Corner, Spot }
import ./search { Convex, Polyhedron }
import ./segment { Segment }
import ./space { Pair, Vector, precise_cross, scaled, tolerance_at, unit }

// The box holds the points from `low` to `high` in the frame that `origin` and the three unit
// `axes` make. A box along the world's axes uses the world's frame, so that it's never rounded.
pub data Cuboid { origin: Vector, axes: [Vector; 3], low: Vector, high: Vector }

const world_axes: [Vector; 3] = [vec3(1, 0, 0), vec3(0, 1, 0), vec3(0, 0, 1)]

pub fn Cuboid.aligned(low: Vector, high: Vector) -> Cuboid {
  Cuboid { origin: Vector.zero(), axes: world_axes, low, high }
}

pub fn Cuboid.turned(center: Vector, half_size: Vector, axes: Axes) -> Cuboid {
  Axes { x, z } = axes
  Cuboid { origin: center, axes: [x, z.cross(x), z], low: -half_size, high: half_size }
}

// Two of a turned box's unit axes, which settle the third.
pub type Axes { x: Vector, z: Vector }

// Returns none if the directions don't span a plane.
pub fn Axes.toward(x_axis: Vector, y_axis: Vector) -> Axes? {
  (toward_x, toward_y) = (near_unit(x_axis), near_unit(y_axis))
  normal = precise_cross(toward_x, toward_y)
  if normal.length() <= tolerance_at(1.0) * toward_x.length() * toward_y.length() { return none }
  Axes { x: try unit(x_axis), z: try unit(normal) }
}

// Scales a direction by a power of two, which doesn't turn it as a division's rounding would.
fn near_unit(direction: Vector) -> Vector {
  scaled(direction, -direction.max_abs_component().frexp().1)
}

pub fn Cuboid.scaled(self, power: Int) -> Cuboid {
  Cuboid {
    ..self,
    origin: scaled(@origin, power),
    low: scaled(@low, power),
    high: scaled(@high, power),
  }
}

// Returns all that describes the box.
pub fn Cuboid.vectors(self) -> [Vector; 6] { [@origin, @low, @high, @axes[0], @axes[1], @axes[2]] }

fn Cuboid.along_axes(self, vector: Vector) -> Vector {
  Vector { x: vector.dot(@axes[0]), y: vector.dot(@axes[1]), z: vector.dot(@axes[2]) }
}

fn Cuboid.to_local(self, point: Vector) -> Vector { @along_axes(point - @origin) }

fn Cuboid.to_world(self, local: Vector) -> Vector {
  @origin + (@axes[0] * local.x + @axes[1] * local.y + @axes[2] * local.z)
}

pub fn Cuboid.corner(self, number: Corner) -> Vector { @to_world(box_corner(@low, @high, number)) }

pub fn box_corner(low: Vector, high: Vector, number: Corner) -> Vector {
  Vector {
    x: if (number & 1) == 0 { low.x } else { high.x },
    y: if (number & 2) == 0 { low.y } else { high.y },
    z: if (number & 4) == 0 { low.z } else { high.z },
  }
}

// Returns the size of the largest coordinate of any corner.
pub fn Cuboid.reach(self) -> F64 {
  half = (@high - @low) / 2.0
  spread = @axes[0].abs() * half.x + @axes[1].abs() * half.y + @axes[2].abs() * half.z
  (@center().abs() + spread).max_abs_component()
}

const edge_ends: [(Corner, Corner); 12] = [
  (0, 1),
  (2, 3),
  (4, 5),
  (6, 7),
  (0, 2),
  (1, 3),
  (4, 6),
  (5, 7),
  (0, 4),
  (1, 5),
  (2, 6),
  (3, 7),
]

pub Cuboid is Polyhedron {
  fn center(self) -> Vector { @to_world((@low + @high) / 2.0) }

  fn nearest_to_point(self, point: Vector) -> Vector {
    @to_world(@to_local(point).max(@low).min(@high))
  }

  fn each_edge(self, visit: fn(Segment)) {
    var corners = [Vector.zero(); 8]
    for number in 0..8 { corners[number] = @corner(number) }
    for (start, end) in edge_ends { visit(Segment { start: corners[start], end: corners[end] }) }
  }

  fn leading_edge(self, direction: Vector) -> Segment {
    local = @along_axes(direction)
    lead = Int(local.x > 0.0) + 2 * Int(local.y > 0.0) + 4 * Int(local.z > 0.0)
    rise = local.abs()
    along = if rise.x <= rise.y and rise.x <= rise.z { 1 } else if rise.y <= rise.z { 2 } else { 4 }
    Segment { start: @corner(lead & ~along), end: @corner(lead | along) }
  }
}

pub Cuboid is Convex {
  fn extent(self, direction: Vector) -> F64 {
    local = @along_axes(direction)
    furthest = (@low * local).max(@high * local)
    @origin.dot(direction) + (furthest.x + furthest.y + furthest.z)
  }

  // A *band* is the space between two opposite sides, and the box is where its three bands meet.
  // The squared distance from a point to the box is the sum of its squared distances to them.
  fn nearest_to_segment(self, other: Segment, tolerance: F64) -> Pair {
    start = @to_local(other.start)
    step = @along_axes(other.direction())
    (low, high) = (@low - start, @high - start)
    crossings = [
      Crossing.new(0, low, high, step, tolerance),
      Crossing.new(1, low, high, step, tolerance),
      Crossing.new(2, low, high, step, tolerance),
    ]

    (from, to) = nearest_fractions(crossings)
    point = other.at((from + to) / 2.0)
    pair = Pair { first: @nearest_to_point(point), second: point }
    if from < to { pair.spanning((to - from) * step.length(), tolerance) } else { pair }
  }
}

// Returns the closest pair of two boxes, in the middle of what they share, or none unless they're
// lined up.
pub fn Cuboid.nearest_if_lined_up(self, other: Cuboid, tolerance: F64) -> Pair? {
  if @axes == other.axes { return @nearest_to_parallel(other) }
  if (@high - @low).length_squared() >= (other.high - other.low).length_squared() {
    nearest_in_frame_of(self, other, tolerance)
  } else {
    (try nearest_in_frame_of(other, self, tolerance)).swapped()
  }
}

// The smaller box is the one that's fitted to the other's axes, since that moves its corners less.
fn nearest_in_frame_of(larger: Cuboid, smaller: Cuboid, tolerance: F64) -> Pair? {
  // The fitted box holds the real one, so for boxes that are apart, neither point is inside.
  fitted = try smaller.fitted_to_axes_of(larger, tolerance)
  second = smaller.nearest_to_point(larger.nearest_to_parallel(fitted).second)
  Pair { first: larger.nearest_to_point(second), second }
}

// Returns the least box along the other's axes that holds this one, or none if turning this one to
// those axes, in any order and sign, would move a corner by more than twice the tolerance.
fn Cuboid.fitted_to_axes_of(self, other: Cuboid, tolerance: F64) -> Cuboid? {
  half = (@high - @low) / 2.0
  var spread = Vector.zero(), stray = Vector.zero()
  for axis in 0..3 {
    arm = other.along_axes(@axes[axis]).abs() * half.component(axis)
    spread += arm
    stray += arm - arm * world_axes[arm.dominant_axis()]
    if stray.max_abs_component() > 2.0 * tolerance { return none }
  }

  Cuboid { origin: @center(), axes: other.axes, low: -spread, high: spread }
}

// Returns the closest pair of two boxes that have the same axes. Along each axis that's their
// facing sides, or else the middle of the span that they share.
fn Cuboid.nearest_to_parallel(self, other: Cuboid) -> Pair {
  offset = @to_local(other.origin)
  low = @low.max(other.low + offset)
  high = @high.min(other.high + offset)
  middle = (low + high) / 2.0
  Pair {
    first: @to_world(middle.max(@low).min(@high)),
    second: other.to_world((middle - offset).max(other.low).min(other.high)),
  }
}

// The fractions of a segment at which its line enters and leaves a band. Outside them, its squared
// distance from the band is `weight` times the square of how far outside it is.
type Crossing { enter: F64, leave: F64, weight: F64 }

type Axis = Int where 0 <= it < 3

// The box runs from `low` to `high`, and the segment from 0 to `step`.
fn Crossing.new(axis: Axis, low: Vector, high: Vector, step: Vector, tolerance: F64) -> Crossing {
  // A segment that's parallel to the band is as near to it at one place as at any other.
  if is_parallel_to_band(axis, low, high, step, tolerance) {
    return Crossing { enter: -F64.infinity(), leave: F64.infinity(), weight: 0.0 }
  }

  rise = step.component(axis)
  (near, far) = if rise > 0.0 { (low, high) } else { (high, low) }
  Crossing {
    enter: near.component(axis) / rise,
    leave: far.component(axis) / rise,
    weight: rise * rise,
  }
}

// Returns true if moving the ends of the segment, or else the corners of the box, by the tolerance
// could make the two parallel.
fn is_parallel_to_band(
  axis: Axis,
  low: Vector,
  high: Vector,
  step: Vector,
  tolerance: F64,
) -> Bool {
  rise = step.component(axis).abs()
  if rise <= 2.0 * tolerance { return true }

  // Of a longer segment, only the rise while it crosses one of the other bands counts, which is
  // `slope * width`. But a slope also brings it nearer by up to `height * slope * slope` outside
  // that band, which is what counts if the box is thin. Both are multiplied here by `run` squared.
  height = max(max(low.component(axis), -high.component(axis)), 0.0) + rise
  [(axis + 1) % 3, (axis + 2) % 3].any(other => {
    run = step.component(other).abs()
    width = high.component(other) - low.component(other)
    rise * (width * run + height * rise) <= 2.0 * tolerance * run * run
  })
}

// Returns the range of fractions at which the segment is nearest to the box. It's a single fraction
// unless the segment runs through the box, or alongside a face or an edge.
fn nearest_fractions(crossings: [Crossing; 3]) -> (F64, F64) {
  // The line enters `ahead` last. Of the other two, it leaves `behind` first.
  var ahead = crossings[0], behind = crossings[1], third = crossings[2]
  if behind.enter > ahead.enter { swap(edit ahead, edit behind) }
  if third.enter > ahead.enter { swap(edit ahead, edit third) }
  if third.leave < behind.leave { swap(edit behind, edit third) }
  if ahead.enter <= behind.leave {
    return (ahead.enter.clamp(0, 1), min(ahead.leave, behind.leave).clamp(0, 1))
  }

  // The line leaves one band before it enters another, so it passes the edge where they meet. A sum
  // of weighted squares is least at the weighted mean.
  moment = ahead.weight * ahead.enter + behind.weight * behind.leave
  weight = ahead.weight + behind.weight
  var fraction = moment / weight

  // If it's outside the third band there, it passes a corner instead.
  within_third = fraction.clamp(third.enter, third.leave)
  if within_third != fraction {
    fraction = (moment + third.weight * within_third) / (weight + third.weight)
  }

  (fraction.clamp(0, 1), fraction.clamp(0, 1))
}

// Names a point of the box by the sides that it's on. Where the box has no thickness, that's the
// low side.
pub fn Cuboid.spot(self, point: Vector, tolerance: F64) -> Spot {
  local = @to_local(point)
  var on_low = 0, on_high = 0  // These have a bit for each axis, as a corner's number does.
  for axis in 0..3 {
    if local.component(axis) - @low.component(axis) <= tolerance {
      on_low |= 1 << axis
    } else if @high.component(axis) - local.component(axis) <= tolerance {
      on_high |= 1 << axis
    }
  }

  free = 7 - (on_low | on_high)
  match free {
    0 => Spot { point: @corner(on_high), feature: :corner(on_high) }
    1 | 2 | 4 => Spot { point, feature: :edge(on_high, on_high | free) }
    6 => Spot { point, feature: :box_face(if on_high == 0 { :low_x } else { :high_x }) }
    5 => Spot { point, feature: :box_face(if on_high == 0 { :low_y } else { :high_y }) }
    3 => Spot { point, feature: :box_face(if on_high == 0 { :low_z } else { :high_z }) }
    else => Spot { point, feature: :inside }
  }
}
