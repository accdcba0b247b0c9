fn ring(corners: [(Int, Int)]) -> Ring { corners.map(((x, y)) => Dot { x: x * 1000, y: y * 1000 }) }

test "a ring that crosses, touches or doubles back on itself isn't simple" {
  expect is_simple(ring([(0, 0), (2, 0), (4, 0), (4, 4), (2, 1), (0, 4)]))
  expect not is_simple(ring([(0, 0), (4, 4), (4, 0), (0, 4)]))
  expect not is_simple(ring([(0, 0), (4, 0), (4, 4), (2, 0), (0, 4)]))
  expect not is_simple(ring([(0, 0), (4, 0), (2, 0)]))
  expect not is_simple(ring([(0, 0), (4, 0), (4, 0), (0, 4)]))
}

test "an area's sign says which way the ring runs" {
  triangle = ring([(0, 0), (4, 0), (0, 3)])
  expect area(triangle) == 6.0 and area(triangle.reversed()) == -6.0
}

test "a hull covers its dots, and only turns left" (corners: List<(u8, u8)>) {
  dots = ring(corners.map(((x, y)) => (Int(x % 5), Int(y % 5))))
  around = sides(hull(dots))
  if around.size < 3 { return }
  expect dots.all(dot => covers(around, dot) and around.all(side => side.leftness(dot) >= 0))
  expect not covers(around, Dot { x: -1, y: dots[0].y })
}

test "a triangle overlaps a ring if any of it is inside, and not if they only touch" {
  (corners, wanted): (List<(Int, Int)>, Bool) = each(
    ([(-9, -9), (9, -9), (0, 20)], true),  // It's wholly inside.
    ([(-9, 5), (9, 5), (0, 20)], true),    // Only its tip is.
    ([(-9, 4), (9, 4), (9, 5)], true),     // A strip crosses it, and covers none of its corners.
    ([(-1, 1), (-9, 1), (-9, 2)], true),   // A point pokes into it.
    ([(-9, 6), (9, 6), (0, 20)], false),
    ([(-9, 0), (9, 0), (0, -9)], false),
    ([(0, 6), (-3, 0), (-9, 9)], false),
  )
  triangle = ring([(-3, 0), (0, 6), (3, 0)])
  around = if each(false, true) { ring(corners) } else { ring(corners).reversed() }
  expect overlaps(sides(around), triangle) == wanted
}
