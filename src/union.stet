// The outline of several shapes that overlap. It's found by walking along their sides with the
// empty space on the right, and turning as far right as possible wherever sides meet. Every
// decision is made in whole numbers, so the walk can't lose its way.
import ./polygon { Dot, Ring, Side }

// How far along a side: 0 at its start, and 1 at its end. `whole` is above 0.
data Fraction { part: Int, whole: Int }

fn Fraction.is_before(self, other: Fraction) -> Bool {
  i128(@part) * i128(other.whole) < i128(other.part) * i128(@whole)
}

data Position { side: Size, along: Fraction }

// Takes simple, counterclockwise shapes that hang together. Returns their outer outline, and then
// the outline of each gap that they enclose. A gap that reaches the middle of no side is left out,
// as if it were filled.
pub fn outlines(shapes: [Ring]) -> List<Ring> {
  sides_by_shape = shapes.map(shape => polygon.sides(shape))
  sides = sides_by_shape.flat_map(each => each)
  lowest = sides.min_by(side => (side.from.y, side.from.x)) else return []
  var is_walked = List.filled(sides.size, false)
  var rings: List<Ring> = [
    walk(sides, leave(sides, lowest.from, Dot { x: 1, y: 0 }), edit is_walked),
  ]
  for index, side in sides {
    if is_walked[index] { continue }
    middle = Dot { x: (side.from.x + side.to.x) / 2, y: (side.from.y + side.to.y) / 2 }
    if is_covered_twice(sides_by_shape, middle) { continue }
    start = Position { side: index, along: Fraction { part: 1, whole: 2 } }
    rings.push(walk(sides, start, edit is_walked))
  }

  rings
}

// A dot on one shape's side is on the outline unless a second shape covers it too.
fn is_covered_twice(shapes: [List<Side>], dot: Dot) -> Bool {
  first = shapes.find_where(shape => polygon.covers(shape, dot)) else return false
  shapes[first + 1..].any(shape => polygon.covers(shape, dot))
}

// Walks until it comes to a position for the second time, and returns the loop between.
fn walk(sides: [Side], start: Position, edit is_walked: List<Bool>) -> Ring {
  var dots = List<Dot>(), seen = Map<Position, Size>(), at = start
  while not seen.has(at) {
    seen[at] = dots.size
    is_walked[at.side] = true
    side = sides[at.side]
    fraction = F64(at.along.part) / F64(at.along.whole)
    dots.push(Dot.near(side.from.in_mm().mix(side.to.in_mm(), fraction)))
    at = first_right_turn(sides, at) else leave(sides, side.to, side.heading())
  }

  var ring = dots.split_off(seen[at])
  ring.dedup()
  ring
}

// The nearest place, after `at` and before the end of its side, where another leads off to the
// right.
fn first_right_turn(sides: [Side], at: Position) -> Position? {
  side = sides[at.side]
  var best: Position? = none, nearest = Fraction { part: 1, whole: 1 }
  for index, other in sides {
    whole = other.heading().cross(side.heading())
    along_other = side.leftness(other.from)
    if not 0 <= along_other < whole { continue }

    along = Fraction { part: -other.leftness(side.from), whole }
    if not at.along.is_before(along) or nearest.is_before(along) { continue }
    is_sharper = best is some(rival) and other.heading().cross(sides[rival.side].heading()) > 0
    if along.is_before(nearest) or is_sharper {
      best = Position { side: index, along: Fraction { part: along_other, whole } }
      nearest = along
    }
  }

  best
}

// The way on from a corner that's furthest to the right, for a walker who arrives on `heading`.
fn leave(sides: [Side], corner: Dot, heading: Dot) -> Position {
  var best: Size? = none
  for index, side in sides {
    if side.to == corner or not side.has(corner) { continue }
    if best is some(rival)
        and not is_further_right(heading, side.heading(), sides[rival].heading()) {
      continue
    }

    best = index
  }

  index = best else panic("every shape is closed, so some side leaves each corner")
  onward = sides[index].heading()
  part = corner.minus(sides[index].from).dot(onward)
  Position { side: index, along: Fraction { part, whole: onward.dot(onward) } }
}

// In order, from right to left.
type Turn = right | straight | left | back

fn turn(heading: Dot, onward: Dot) -> Turn {
  match heading.cross(onward).sign() {
    -1 => :right
    1 => :left
    else => if heading.dot(onward) > 0 { :straight } else { :back }
  }
}

fn is_further_right(heading: Dot, one: Dot, other: Dot) -> Bool {
  (ones, others) = (turn(heading, one), turn(heading, other))
  if ones == others { one.cross(other) > 0 } else { Int(ones) < Int(others) }
}
