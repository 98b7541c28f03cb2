import closest { Feature, Gap, Spot, Vector }

pub fn gap(distance: F64, first: Spot, second: Spot) -> Gap { Gap { distance, first, second } }

pub fn spot(x: F64, y: F64, z: F64, feature: Feature) -> Spot {
  Spot { point: Vector { x, y, z }, feature }
}

pub fn is_near(a: Vector, b: Vector) -> Bool { (a - b).length() <= 1e-12 }
