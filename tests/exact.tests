// A slow model that shares nothing with the package. It finds the distance between the convex hulls
// of two lists of points, in whole numbers of any size, so it needs no tolerances or special cases.
import big { Integer }
import closest { Vector }

type Exact { x: Integer, y: Integer, z: Integer }

// A point of a hull, as `numerator / denominator`, and the corners that it's a mix of.
type Mix { numerator: Exact, denominator: Integer, corners: List<Exact> }

// The points are read to this many bits of the largest coordinate, which is far more than it has.
const bits = 80

fn power_for(points: [Vector]) -> Int {
  largest = points.map(point => point.max_abs_component()).max() else panic("no points")
  bits - largest.frexp().1
}

pub fn hull_distance(first: [Vector], second: [Vector]) -> F64 {
  power = power_for(first + second)

  // The hulls are as far apart as the hull of their differences is from the origin.
  differences = first.flat_map(a => second.map(b => Exact.of(a, power).minus(Exact.of(b, power))))
  var nearest = nearest_mix(differences[..1])
  loop {
    // Take the corner that lies furthest back toward the origin, until none is any help.
    var next = differences[0]
    for corner in differences {
      if corner.minus(next).dot(nearest.numerator).sign() < 0 { next = corner }
    }

    height = next.dot(nearest.numerator).mul(nearest.denominator)
    if height.compare(nearest.numerator.dot(nearest.numerator)) >= 0 { break }
    nearest = nearest_mix([next] + nearest.corners)
  }

  squared = nearest.numerator.dot(nearest.numerator).divide_to_float(nearest.denominator.pow(2))
  (squared else panic("a denominator is never 0")).sqrt().ldexp(-power)
}

// Returns the nearest point to the origin in the hull of up to four corners, given that it needs
// the first of them.
fn nearest_mix(corners: [Exact]) -> Mix {
  var best = Mix { numerator: corners[0], denominator: Integer.from_int(1), corners: [corners[0]] }
  for choice in 1..(1 << (corners.size - 1)) {
    var chosen: List<Exact> = [corners[0]]
    for i, corner in corners[1..] {
      if ((choice >> i) & 1) == 1 { chosen.push(corner) }
    }

    if projection(chosen) is some(mix) and mix.is_nearer_than(best) { best = mix }
  }

  best
}

// Projects the origin onto the line, plane or space through the corners, by Cramer's rule. Returns
// none if they don't span one, or if the projection falls outside their hull.
fn projection(corners: [Exact]) -> Mix? {
  edges = corners[1..].map(corner => corner.minus(corners[0]))
  rows = edges.map(a => edges.map(b => a.dot(b)))
  denominator = determinant(rows)
  if denominator.is_zero() { return none }

  var numerator = corners[0].times(denominator), first_weight = denominator
  for i, edge in edges {
    var replaced = copy rows
    replaced[i] = edges.map(each_edge => each_edge.dot(corners[0]).neg())
    weight = determinant(replaced)
    first_weight = first_weight.sub(weight)
    if weight.sign() < 0 or first_weight.sign() < 0 { return none }
    numerator = numerator.minus(edge.times(weight.neg()))
  }

  Mix { numerator, denominator, corners: copy corners }
}

fn determinant(rows: [List<Integer>]) -> Integer {
  if rows.size == 1 { return rows[0][0] }
  var total = Integer.from_int(0)
  for column, entry in rows[0] {
    term = entry.mul(determinant(rows[1..].map(row => row[..column] + row[column + 1..])))
    total = if column % 2 == 0 { total.add(term) } else { total.sub(term) }
  }

  total
}

fn Mix.is_nearer_than(self, other: Mix) -> Bool {
  own = @numerator.times(other.denominator)
  others = other.numerator.times(@denominator)
  own.dot(own).compare(others.dot(others)) < 0
}

// Returns the distance between two hulls, or minus the shortest slide that parts them. Each has up
// to three corners, or a box's eight.
pub fn signed_distance(first: [Vector], second: [Vector]) -> F64 {
  gap = hull_distance(first, second)
  if gap > 0 { return gap }

  // The slide takes the origin to the nearest face of the hull of their differences, and each of
  // its faces runs along two of their edges. If it has no face, it has no depth.
  power = power_for(first + second)
  (a, b) = (Hull.of(first, power), Hull.of(second, power))
  edges = a.edges + b.edges
  normals = edges.flat_map(one => edges.map(other => one.cross(other)))
  -(normals.filter_map(normal => b.slide_past(a, normal)).min() else 0.0).ldexp(-power)
}

type Hull { corners: List<Exact>, edges: List<Exact> }

fn Hull.of(points: [Vector], power: Int) -> Hull {
  given = points.map(point => Exact.of(point, power))
  if given.size <= 3 {
    sides = List.filled_by(given.size, i => given[i].minus(given[(i + 1) % given.size]))
    return Hull { corners: given, edges: sides }
  }

  // Rounding bends a turned box's faces, so it's built again from the edges at one corner.
  edges = [1, 2, 4].map(n => given[0].minus(given[n]))
  var corners: List<Exact> = [given[0]]
  for edge in edges { corners += corners.map(corner => corner.minus(edge)) }
  Hull { corners, edges }
}

// Returns how far this hull has to slide in a direction to be wholly past the other, or none if the
// direction is 0.
fn Hull.slide_past(self, other: Hull, direction: Exact) -> F64? {
  overlap = other.extent(direction).add(@extent(direction.times(Integer.from_int(-1))))
  if direction.dot(direction).is_zero() { none } else { direction.share_of(overlap) }
}

fn Hull.extent(self, direction: Exact) -> Integer {
  var most = @corners[0].dot(direction)
  for corner in @corners[1..] {
    height = corner.dot(direction)
    if height.compare(most) > 0 { most = height }
  }

  most
}

// Returns the unit axes of a turned box, with no rounding until they're given their lengths.
pub fn box_axes(x_axis: Vector, y_axis: Vector) -> [Vector; 3] {
  // Every bit counts when the directions are nearly parallel, so this reads more of them.
  x = Exact.of(x_axis, 3 * bits - x_axis.max_abs_component().frexp().1)
  z = x.cross(Exact.of(y_axis, 3 * bits - y_axis.max_abs_component().frexp().1))
  [x.unit(), z.cross(x).unit(), z.unit()]
}

fn Exact.unit(self) -> Vector {
  Vector { x: @share_of(@x), y: @share_of(@y), z: @share_of(@z) }
}

// Returns a number, such as one of the coordinates, divided by the length.
fn Exact.share_of(self, part: Integer) -> F64 {
  squared = part.pow(2).divide_to_float(@dot(self)) else panic("the vector isn't 0")
  F64(part.sign()) * squared.sqrt()
}

fn Exact.of(point: Vector, power: Int) -> Exact {
  Exact { x: whole(point.x, power), y: whole(point.y, power), z: whole(point.z, power) }
}

fn whole(number: F64, power: Int) -> Integer {
  Integer.from_float(number.ldexp(power)) else panic("a coordinate isn't finite")
}

fn Exact.minus(self, b: Exact) -> Exact { Exact { x: @x.sub(b.x), y: @y.sub(b.y), z: @z.sub(b.z) } }

fn Exact.times(self, k: Integer) -> Exact { Exact { x: @x.mul(k), y: @y.mul(k), z: @z.mul(k) } }

fn Exact.dot(self, b: Exact) -> Integer { @x.mul(b.x).add(@y.mul(b.y)).add(@z.mul(b.z)) }

fn Exact.cross(self, b: Exact) -> Exact {
  Exact {
    x: @y.mul(b.z).sub(@z.mul(b.y)),
    y: @z.mul(b.x).sub(@x.mul(b.z)),
    z: @x.mul(b.y).sub(@y.mul(b.x)),
  }
}

fn at(x: F64, y: F64, z: F64) -> Vector { Vector { x, y, z } }

test "the model finds distances that are known" {
  corners = [at(0, 0, 0), at(4, 0, 0), at(0, 4, 0), at(0, 0, 4)]
  expect hull_distance(corners, [at(-3, -4, 0)]) == 5
  expect hull_distance(corners, [at(1, -3, -4)]) == 5
  expect hull_distance(corners, [at(1, 1, -2), at(9, 9, -7)]) == 2
  expect hull_distance(corners, [at(1, 1, 1)]) == 0
}

test "the model finds depths that are known" {
  plate = [at(0, 0, 0), at(8, 0, 0), at(0, 8, 0)]
  expect signed_distance(plate, [at(2, 2, 3)]) == 3
  expect signed_distance(plate, plate) == 0
  expect signed_distance(plate[..2], plate[..2]) == 0
  expect signed_distance(plate, [at(3, 1, -0.5), at(3, 1, 5)]) == -0.5
  expect signed_distance(plate, [at(3, 1, -4), at(3, 1, 5)]) == -1

  cube = List.filled_by(8, n => at(F64(n % 2), F64(n / 2 % 2), F64(n / 4)) * 4.0)
  expect signed_distance(cube, cube) == -4
  expect signed_distance(cube, [at(1, 2, 3.5)]) == -0.5
  expect signed_distance([at(1, 5, 2), at(5, 1, 2)], cube) == -F64(2).sqrt()
}

test "the model finds axes that are known" {
  expect box_axes(at(0, 2, 0), at(0, 9, -1e-9)) == [at(0, 1, 0), at(0, 0, -1), at(-1, 0, 0)]
}
