import ./camera { Direction }

const red = rgb(0xff0000)
const blue = rgb(0x0000ff)
const white = rgb(0xffffff)

// It looks north, and something 100 cm away is drawn at a pixel for every 10 cm.
fn blank() -> Raster {
  Raster(Camera(Vector { x: 0.0, y: 0.0, z: 0.0 }, Direction {}, 1.0), 20, 20)
}

// An upright wall, 100 cm high, between two places on the ground plan.
fn wall(from: (F64, F64), to: (F64, F64)) -> List<Vector> {
  [(from, -50.0), (to, -50.0), (to, 50.0), (from, 50.0)].map((((x, y), z)) => Vector { x, y, z })
}

test "a wall covers just its own pixels" {
  var raster = blank()
  raster.fill(wall((0.0, 100.0), (40.0, 100.0)), red, :solid)
  for y in 0..20 {
    for x in 0..20 {
      expect raster.color_at(x, y) == if 10 <= x < 14 and 5 <= y < 15 { red } else { white }
    }
  }

  expect raster.depth_at(11, 11)?.round() == 100.0 and raster.depth_at(2, 2) is none
}

test "where two walls cross, each shows on the side where it's nearer" {
  var raster = blank()
  raster.fill(wall((-50.0, 80.0), (50.0, 120.0)), red, :solid)
  raster.fill(wall((-50.0, 120.0), (50.0, 80.0)), blue, :solid)
  expect raster.color_at(9, 10) == red and raster.color_at(10, 10) == blue
}

test "a wall that runs past the camera is cut off, and one behind it isn't drawn" {
  var raster = blank()
  raster.fill(wall((30.0, -100.0), (30.0, 100.0)), red, :solid)
  raster.fill(wall((-50.0, -100.0), (50.0, -100.0)), blue, :solid)
  expect raster.color_at(19, 10) == red and raster.color_at(13, 10) == red
  expect raster.color_at(12, 10) == white and raster.color_at(0, 10) == white
}

test "gauze tints what's behind it, and not what's in front" {
  var raster = blank()
  raster.fill(wall((0.0, 50.0), (40.0, 50.0)), red, :solid)
  raster.fill(wall((-90.0, 100.0), (90.0, 100.0)), rgb(0), :gauze)
  expect raster.color_at(12, 10) == red and raster.color_at(8, 10) == rgb(0xa5a5a5)
}
