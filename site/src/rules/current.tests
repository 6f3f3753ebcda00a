import ./inlet { Inlets }
import ./samples { Degrees }

type Percent = Int where 0 <= it <= 99

fn point_at(bearing: Degrees, out: Int) -> Vector {
  Vector.toward(F64(bearing).to_radians()) * (F64(out) / 100.0)
}

test "at the glass, the water only slides along it" (inlets: Inlets, bearing: Degrees) {
  rim = point_at(bearing, 100)
  expect Current(inlets).at(rim).dot(rim).abs() < 1e-12
}

test "as much water leaves a spot as enters it" (inlets: Inlets, bearing: Degrees, out: Percent) {
  current = Current(inlets)
  point = point_at(bearing, out)
  (right, down) = (Vector { x: 1e-5 }, Vector { y: 1e-5 })
  sideways = current.at(point + right).x - current.at(point - right).x
  downward = current.at(point + down).y - current.at(point - down).y
  expect ((sideways + downward) / 2e-5).abs() < 1e-6
}

test "with every inlet shut, the water is still" (bearing: Degrees, out: Percent) {
  shut = Inlet { place: 90, aim: 40, flow: 0 }
  expect Current([shut, shut, shut]).at(point_at(bearing, out)).length() == 0.0
}

test "an inlet's aim says which way the whole tank turns" {
  for bearing in 0..360 by 30 {
    point = point_at(bearing, 90)
    expect point.cross(Current([Inlet { place: 90, aim: 70, flow: 5 }]).at(point)) > 0.0
    expect point.cross(Current([Inlet { place: 90, aim: -70, flow: 5 }]).at(point)) < 0.0
  }
}

test "a jet through the middle comes back along both walls" {
  current = Current([Inlet { place: 270, aim: 0, flow: 5 }])
  expect current.at(Vector {}).x > 0.05
  expect current.at(Vector { y: 0.9 }).x < -0.01 and current.at(Vector { y: -0.9 }).x < -0.01
}
