const cube = Box { low: Point { x: 0, y: 0, z: 0 }, high: Point { x: 10, y: 10, z: 10 } }

fn line(from: (Int, Int, Int), to: (Int, Int, Int)) -> Line {
  Line { from: Point { x: from.0, y: from.1, z: from.2 }, to: Point { x: to.0, y: to.1, z: to.2 } }
}

test "a line touches a box that it goes through, starts in or grazes" {
  expect line((-5, 5, 5), (15, 5, 5)).touches(cube)
  expect line((5, 5, 5), (50, 50, 50)).touches(cube)
  expect line((5, 5, 5), (5, 5, 5)).touches(cube)
  expect line((-5, 5, 10), (15, 5, 10)).touches(cube)
  expect line((0, 5, 20), (20, 5, 0)).touches(cube)
}

test "a line misses a box that it stops short of or just clears" {
  expect not line((-5, 5, 5), (-1, 5, 5)).touches(cube)
  expect not line((0, 5, 21), (20, 5, 0)).touches(cube)
  expect not line((-6, 5, 5), (5, -6, 5)).touches(cube)
}

test "the direction of a line makes no difference" (from: Point, to: Point, box: Box) {
  expect Line { from, to }.touches(box) == Line { from: to, to: from }.touches(box)
}
