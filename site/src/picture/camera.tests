fn at(x: F64, y: F64, z: F64) -> Vector { Vector { x, y, z } }

fn rounded(spot: (F64, F64)?) -> (F64, F64)? { spot.map(((x, y)) => (x.round(), y.round())) }

test "looking north, the east is on the right and the sky is up" {
  camera = Camera(at(0.0, 0.0, 100.0), Direction {}, 1.0)
  expect rounded(camera.project(at(0.0, 500.0, 100.0), 200.0, 100.0)) == (100.0, 50.0)
  expect rounded(camera.project(at(250.0, 500.0, 200.0), 200.0, 100.0)) == (150.0, 30.0)
  expect camera.project(at(0.0, -500.0, 100.0), 200.0, 100.0) is none
}

test "a framing has all of the court in it, from any side" (step: u8) {
  corners = [
    at(-800.0, -400.0, 0.0), at(800.0, -400.0, 0.0), at(-800.0, 400.0, 0.0), at(800.0, 400.0, 0.0),
  ]
  angle = F64(step) * tau / 256.0
  camera = framing(at(1500.0 * angle.cos(), 1100.0 * angle.sin(), 220.0), corners, 16.0 / 9.0)
  for corner in corners {
    (x, y) = camera.project(corner, 160.0, 90.0) else panic("behind the camera")
    expect 0.0 < x < 160.0 and 0.0 < y < 90.0
  }
}
