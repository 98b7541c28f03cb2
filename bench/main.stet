// Prints the nanoseconds that each query takes for each pair of kinds.
import closest { Shape, Vector }
import random { Rng }
import vectors { vec3 }

const shape_count = 500

type Kind = point | sphere | segment | capsule | triangle | box | turned_box

fn offset(edit rng: Rng) -> Vector { vec3(rng.normal(), rng.normal(), rng.normal()) }

fn any_shape(edit rng: Rng, kind: Kind, spread: F64) -> Shape {
  center = offset(edit rng) * spread
  (a, b, c) = (offset(edit rng), offset(edit rng), offset(edit rng))
  match kind {
    :point => Shape.point(center)
    :sphere => Shape.sphere(center, rng.float())
    :segment => Shape.segment(center + a, center + b)
    :capsule => Shape.capsule(center + a, center + b, rng.float())
    :triangle => Shape.triangle(center + a, center + b, center + c)
    :box => Shape.box(center - a.abs(), center + a.abs())
    :turned_box => Shape.turned_box(center, a.abs(), b, c)
  }
}

fn print_table(title: Str, spread: F64, query: fn(Shape, Shape) -> F64) {
  var rng = random.new(1), total = 0.0
  rows = Kind.all.map(kind => List.filled_by(shape_count, _ => any_shape(edit rng, kind, spread)))
  columns =
    Kind.all.map(kind => List.filled_by(shape_count, _ => any_shape(edit rng, kind, spread)))
  Console.print(title)
  Console.print(" ".repeat(11) + Kind.all.map(kind => kind.name.pad_start(11)).join(""))
  for kind in Kind.all {
    var line = kind.name.pad_end(11)
    for column in columns {
      start = Clock.monotonic()
      for first in rows[Int(kind)] {
        for second in column { total += query(first, second) }
      }

      seconds = (Clock.monotonic() - start).float_seconds()
      line.add((seconds * 1e9 / F64(shape_count * shape_count)).to_fixed(0).pad_start(11))
    }

    Console.print(line)
  }

  Console.print("The answers add up to {total}.\n")
}

// Reads the direction and the points too, so that the work for them can't be left out.
fn whole_separation(a: Shape, b: Shape) -> F64 {
  found = closest.separation(a, b)
  found.distance + found.direction.x + found.first.point.x + found.second.point.x
}

fn main() {
  print_table("between, where a few shapes overlap", 2.0, (a, b) => closest.between(a, b).distance)
  print_table("separation, on the same shapes", 2.0, whole_separation)
  print_table("separation, where most solids overlap", 0.2, whole_separation)
}
