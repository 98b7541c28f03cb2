// Checks a robot's arm for clearance, and then snaps a cursor to the nearest thing in the scene.
import closest { Shape, Spot, Vector }
import vectors { vec3 }

const safe_gap = 0.25

data Obstacle { name: Text, shape: Shape }

fn workshop() -> List<Obstacle> {
  crate = Shape.turned_box(vec3(3, 1.5, 1), vec3(0.5, 0.5, 0.5), vec3(1, 1, 0), vec3(-1, 1, 0))
  [
    Obstacle { name: "bench", shape: Shape.box(vec3(1, -1, 0), vec3(4, 2, 0.5)) },
    Obstacle { name: "crate", shape: crate },
    Obstacle {
      name: "guard",
      shape: Shape.triangle(vec3(2.3, -1, 0.5), vec3(2.3, 1, 0.5), vec3(2.3, 0, 2)),
    },
    Obstacle { name: "cable", shape: Shape.segment(vec3(1, 0, 2), vec3(5, 0, 2)) },
    Obstacle { name: "lamp", shape: Shape.sphere(vec3(0.5, 0.3, 1.2), 0.2) },
  ]
}

fn describe(spot: Spot) -> Text { "{spot.feature} at {coordinates(spot.point)}" }

fn coordinates(vector: Vector) -> Text {
  "({vector.x.to_fixed(2)}, {vector.y.to_fixed(2)}, {vector.z.to_fixed(2)})"
}

fn report_clearance(obstacle: Obstacle, arm: Shape) {
  // The arm is second, since that's the shape that the direction moves.
  found = closest.separation(obstacle.shape, arm)
  if found.distance > 0 {
    verdict = if found.distance < safe_gap { "tight" } else { "clear" }
    Console.print("{obstacle.name}: {verdict}, with a gap of {found.distance.to_fixed(3)}")
  } else {
    depth = found.distance.abs()
    Console.print("{obstacle.name}: HIT, with a depth of {depth.to_fixed(3)}")
    Console.print("  to clear it, move the arm by just over {coordinates(found.direction * depth)}")
  }

  Console.print("  from the arm's {describe(found.second)}")
  Console.print("  to its {describe(found.first)}")
}

fn main() {
  obstacles = workshop()
  arm = Shape.capsule(vec3(0, 0, 1.2), vec3(2, 0, 1.2), 0.15)
  for obstacle in obstacles { report_clearance(obstacle, arm) }

  cursor = Shape.point(vec3(4.2, -1.1, 0.6))
  if obstacles.min_by(obstacle => closest.distance(cursor, obstacle.shape)) is some(nearest) {
    spot = closest.between(cursor, nearest.shape).second
    Console.print("The cursor snaps to the {nearest.name}'s {describe(spot)}")
  }
}
