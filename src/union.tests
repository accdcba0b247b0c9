import random { Rng }

fn box(left: Int, bottom: Int, right: Int, top: Int) -> Ring {
  [(left, bottom), (right, bottom), (right, top), (left, top)].map(((x, y)) => Dot {
    x: x * 1000,
    y: y * 1000,
  })
}

fn areas(shapes: [Ring]) -> List<F64> { outlines(shapes).map(ring => polygon.area(ring)) }

test "shapes that overlap, abut, coincide or meet at a corner have one outline" {
  expect areas([box(0, 0, 4, 4), box(2, 2, 6, 6)]) == [28.0]
  expect areas([box(0, 0, 4, 4), box(4, 0, 6, 4)]) == [24.0]
  expect areas([box(0, 0, 4, 4), box(0, 0, 4, 4), box(1, 1, 2, 2)]) == [16.0]
  expect areas([box(0, 0, 4, 4), box(4, 4, 6, 6)]) == [20.0]
}

test "an enclosed gap has an outline of its own, which runs the other way" {
  frame = [box(0, 0, 6, 1), box(5, 0, 6, 6), box(0, 5, 6, 6), box(0, 0, 1, 6)]
  expect areas(frame) == [36.0, -16.0]
}

// Tries dots all over a square. One that's inside a second ring is in a gap.
fn expect_same_cover(rings: [Ring], shapes: [Ring], low: Int, high: Int) {
  each_ring = rings.map(ring => polygon.sides(ring))
  each_shape = shapes.map(shape => polygon.sides(shape))
  for x in low..high by 250 {
    for y in low + 84..high by 250 {
      // The outline's corners are rounded, so a dot within a hair of a side may go either way.
      hair =
        [(0, 0), (4, 0), (-4, 0), (0, 4), (0, -4)].map(((dx, dy)) => Dot { x: x + dx, y: y + dy })
      is_inside = each_ring.count(ring => polygon.covers(ring, hair[0])) == 1
      expect hair.any(dot => each_shape.any(shape => polygon.covers(shape, dot)) == is_inside)
    }
  }
}

type Near = Int where -3 <= it <= 3

// On so small a grid, most sides share a line or a point with another. Every shape has the origin,
// so there are no gaps.
test "the outline covers just what the shapes do" (corners: List<[(Near, Near); 3]>) {
  shapes = corners
    .map(
      three => polygon.hull(
        three.map(((x, y)) => Dot { x: x * 1000, y: y * 1000 }) + [Dot { x: 0, y: 0 }]
      )
    )
    .filter(shape => shape.size >= 3)
  if shapes.is_empty() { return }
  [outline] = outlines(shapes) else panic("it has one outline")
  expect_same_cover([outline], shapes, -3131, 3200)
}

// A bar that overshoots its two ends by different amounts, so that its middle is anywhere.
fn bar(from: Dot, to: Dot, edit rng: Rng) -> Ring {
  step = to.minus(from)
  (back, on) = (rng.below(3), rng.below(3))
  start = Dot { x: from.x - step.x * back, y: from.y - step.y * back }
  end = Dot { x: to.x + step.x * on, y: to.y + step.y * on }
  width = Dot { x: -step.y.sign() * 500, y: step.x.sign() * 500 }
  polygon.hull([start, end, end.plus(width), start.plus(width)])
}

// The bars join up in a ring. On so small a grid, many share a line or a point with another.
test "the outlines leave out every gap that the shapes enclose, and nothing else" {
  set_time_limit(120s)
  var gaps = 0
  for seed in 0..300 {
    var rng = random.new(seed)
    corners =
      List.filled_by(3 + rng.below(4), _ => Dot { x: rng.below(5) * 2000, y: rng.below(5) * 2000 })
    shapes = polygon.sides(corners)
      .filter(side => side.from != side.to)
      .map(side => bar(side.from, side.to, edit rng))
    rings = outlines(shapes)
    gaps += rings.size - 1
    expect rings[1..].all(ring => polygon.area(ring) <= 0.0)
    expect Set.of(rings.map(ring => ring.sorted_by(dot => (dot.x, dot.y)))).size == rings.size
    expect_same_cover(rings, shapes, -1131, 9200)
  }

  expect gaps > 200
}
