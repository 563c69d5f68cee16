test "a thing that faces east has the south on its right" {
  frame = Frame(100, 200, 90)
  expect frame.site_point(point_cm(30, 50, 7)) == Point { x: 150, y: 170, z: 7 }
  expect frame.local_point(Point { x: 150, y: 170, z: 7 }) == point_cm(30, 50, 7)
}

test "a point comes back from any frame unchanged" (
  x: Offset,
  y: Offset,
  facing: Bearing,
  east: Offset,
  north: Offset,
) {
  frame = Frame(x, y, facing)
  point = Point { x: east, y: north, z: 12 }
  expect frame.site_point(frame.local_point(point)) == point
}

fn square(x: Offset, y: Offset, facing: Bearing) -> Solid {
  Solid { frame: Frame(x, y, facing), box: box_cm((-50, 50), (-50, 50), (0, 100)) }
}

test "solids overlap only where they share some room" {
  expect square(0, 0, 0).overlaps(square(99, 0, 0))
  expect not square(0, 0, 0).overlaps(square(100, 0, 0))

  // Turned by 45 degrees, a square's corner reaches 71 cm from its middle.
  expect square(0, 0, 0).overlaps(square(118, 0, 45))
  expect not square(0, 0, 0).overlaps(square(123, 0, 45))
  expect not square(0, 0, 0).overlaps(square(95, 95, 45))
  expect not square(95, 95, 45).overlaps(square(0, 0, 0))
}
