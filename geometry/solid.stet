// A *solid* is every point within a radius of a core. That makes a sphere of a point and a capsule
// of a segment, and the other shapes have a radius of 0. This module finds and names the points of
// its surface.
import ./answer { Gap }
import ./core { Core }
import ./feature { Feature, Spot }
import ./space { Vector, compare_numbers, tolerance_at }

pub data Solid { core: Core, radius: F64 = 0.0 }

// Returns true if the feature is one of the solid's.
pub spec fn Solid.has(self, feature: Feature) -> Bool {
  if @radius == 0.0 { return @core.has(feature) }
  match feature {
    :sphere_surface => @core.is_point()
    :cap(end) => not @core.is_point() and @core.has(:corner(end))
    :side => not @core.is_point()
    else => feature == :inside
  }
}

// Orders solids by core, and then by radius. It returns 0 only for two that fill the same space.
pub fn Solid.compare(self, other: Solid) -> Int {
  order = @core.compare(other.core)
  if order != 0 { order } else { compare_numbers(@radius, other.radius) }
}

// Returns the spot that faces the other solid. This solid's core is the first of `cores`.
pub fn Solid.surface_spot(self, cores: Gap) -> Spot {
  if @radius == 0.0 { return cores.first }
  point = point_along(cores, @radius)
  Spot { point, feature: @surface_around(point) }
}

// Returns the spot that's furthest in a unit direction, given the core's.
pub fn Solid.spot_facing(self, direction: Vector, on_core: Spot) -> Spot {
  if @radius == 0.0 { return on_core }
  point = on_core.point + direction * @radius
  Spot { point, feature: @surface_around(point) }
}

// Returns the point that's `length` along the way from the first core to the second.
pub fn point_along(cores: Gap, length: F64) -> Vector {
  if cores.distance == 0.0 { return cores.first.point }
  cores.first.point + (cores.second.point - cores.first.point) / cores.distance * length
}

// Names a point of the surface by where it lies. The core's own point can't tell, since a tie may
// leave that just short of an end while the surface's point is far out on the cap.
pub fn Solid.surface_around(self, point: Vector) -> Feature {
  if @core.is_point() {
    :sphere_surface
  } else if @core.end_passed_by(point, tolerance_at(max(@core.reach, @radius))) is some(end) {
    :cap(end)
  } else {
    :side
  }
}
