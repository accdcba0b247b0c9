fn box(left: Int, bottom: Int, right: Int, top: Int) -> Ring {
  [(left, bottom), (right, bottom), (right, top), (left, top)].map(((x, y)) => Dot {
    x: x * 1000,
    y: y * 1000,
  })
}

fn areas(shapes: [Ring]) -> List<F64> { outlines(shapes).map(ring => polygon.area(ring)) }

test "shapes that overlap, abut, coincide or meet at a corner have one outline" {
  expect areas([box(0, 0, 4, 4), box(2, 2, 6, 6)]) == [28.0]
  expect areas([box(0, 0, 4, 4), box(4, 0, 6, 4)]) == [24.0]
  expect areas([box(0, 0, 4, 4), box(0, 0, 4, 4), box(1, 1, 2, 2)]) == [16.0]
  expect areas([box(0, 0, 4, 4), box(4, 4, 6, 6)]) == [20.0]
}

test "an enclosed gap has an outline of its own, which runs the other way" {
  frame = [box(0, 0, 6, 1), box(5, 0, 6, 6), box(0, 5, 6, 6), box(0, 0, 1, 6)]
  expect areas(frame) == [36.0, -16.0]
}

type Near = Int where -3 <= it <= 3

// On so small a grid, most sides share a line or a point with another. Every shape has the origin,
// so there are no gaps.
test "the outline covers just what the shapes do" (corners: List<[(Near, Near); 3]>) {
  shapes = corners
    .map(
      three => polygon.hull(
        three.map(((x, y)) => Dot { x: x * 1000, y: y * 1000 }) + [Dot { x: 0, y: 0 }]
      )
    )
    .filter(shape => shape.size >= 3)
  if shapes.is_empty() { return }
  [outline] = outlines(shapes) else panic("it has one outline")
  around = polygon.sides(outline)
  each_shape = shapes.map(shape => polygon.sides(shape))
  for x in -3131..3131 by 250 {
    for y in -3047..3200 by 250 {
      // The outline's corners are rounded, so a dot within a hair of a side may go either way.
      hair =
        [(0, 0), (4, 0), (-4, 0), (0, 4), (0, -4)].map(((dx, dy)) => Dot { x: x + dx, y: y + dy })
      is_inside = polygon.covers(around, hair[0])
      expect hair.any(dot => each_shape.any(shape => polygon.covers(shape, dot)) == is_inside)
    }
  }
}
