// The outline of several shapes that overlap. It's found by walking along their sides with the
// empty space on the right, and turning as far right as possible wherever sides meet. Every
// decision is made in whole numbers, so the walk can't lose its way.
import ./nearby { Extent, Index }
import ./polygon { Dot, Ring, Side }

// How far along a side: 0 at its start, and 1 at its end. `whole` is above 0.
data Fraction { part: Int, whole: Int }

fn Fraction.is_before(self, other: Fraction) -> Bool {
  i128(@part) * i128(other.whole) < i128(other.part) * i128(@whole)
}

data Position { side: Size, along: Fraction }

// Takes simple, counterclockwise shapes that hang together. Returns their outer outline, and then
// the outline of each gap that they enclose.
pub fn outlines(shapes: [Ring]) -> List<Ring> {
  sides_by_shape = shapes.map(shape => polygon.sides(shape))
  lowest = shapes.flat_map(shape => shape).min_by(dot => (dot.y, dot.x)) else return []
  var walker = Walker.new(sides_by_shape.flat_map(each => each))
  outer = walker.walk(walker.leave(lowest, Dot { x: 1, y: 0 })) else panic("it's the first walk")
  var rings: List<Ring> = [outer]

  shape_index = Index.new(shapes.map(shape => Extent.around(shape)))
  for index in 0..walker.sides.size {
    side = walker.sides[index]
    near = shape_index.overlapping(Extent.around([side.from, side.to]))
    for span in open_spans(side, sides_by_shape, near) {
      if walker.walk(Position { side: index, along: span.from }) is some(gap) { rings.push(gap) }
    }
  }

  rings
}

data Span { from: Fraction, to: Fraction }

// The parts of a side that have none of the `near` shapes just to their right, and so are on an
// outline. The first shape is tried last, since it's usually by far the largest.
fn open_spans(side: Side, shapes: [List<Side>], near: [Size]) -> List<Span> {
  var open: List<Span> = [
    Span { from: Fraction { part: 0, whole: 1 }, to: Fraction { part: 1, whole: 1 } },
  ]
  for _, shape in reverse near {
    for pair in crossings(side, shapes[shape]).chunks(2) {
      open = without(open, Span { from: pair[0], to: pair[1] })
    }

    if open.is_empty() { break }
  }

  open
}

// Where a line that's just to the right of a side goes into a shape and out of it, by turns.
fn crossings(side: Side, shape: [Side]) -> List<Fraction> {
  var found = List<Fraction>()
  for other in shape {
    if (side.leftness(other.from) < 0) == (side.leftness(other.to) < 0) { continue }
    whole = other.heading().cross(side.heading())
    found.push(Fraction { part: -other.leftness(side.from) * whole.sign(), whole: whole.abs() })
  }

  found.sort_with((one, other) => one.is_before(other))
  found
}

fn without(spans: [Span], covered: Span) -> List<Span> {
  var left = List<Span>()
  for span in spans {
    if not covered.from.is_before(span.to) or not span.from.is_before(covered.to) {
      left.push(span)
      continue
    }

    if span.from.is_before(covered.from) { left.push(Span { ..span, to: covered.from }) }
    if covered.to.is_before(span.to) { left.push(Span { ..span, from: covered.to }) }
  }

  left
}

type Walker { sides: List<Side>, index: Index, walked: Set<Position> = Set() }

fn Walker.new(take sides: List<Side>) -> Walker {
  Walker { index: Index.new(sides.map(side => Extent.around([side.from, side.to]))), sides }
}

// Walks until it comes to a position for the second time, and returns the loop between. Returns
// none if it joins an earlier walk, which has found that loop already.
fn Walker.walk(edit self, start: Position) -> Ring? {
  var dots = List<Dot>(), seen = Map<Position, Size>(), at = start
  while not seen.has(at) {
    if @walked.has(at) { return none }
    @walked.add(at)
    seen[at] = dots.size
    side = @sides[at.side]
    fraction = F64(at.along.part) / F64(at.along.whole)
    dots.push(Dot.near(side.from.in_mm().mix(side.to.in_mm(), fraction)))
    at = @first_right_turn(at) else @leave(side.to, side.heading())
  }

  var ring = dots.split_off(seen[at])
  ring.dedup()
  ring
}

// The nearest place, after `at` and before the end of its side, where another leads off to the
// right.
fn Walker.first_right_turn(self, at: Position) -> Position? {
  side = @sides[at.side]
  var best: Position? = none, nearest = Fraction { part: 1, whole: 1 }
  for index in @index.overlapping(Extent.around([side.from, side.to])) {
    other = @sides[index]
    whole = other.heading().cross(side.heading())
    along_other = side.leftness(other.from)
    if not 0 <= along_other < whole { continue }

    along = Fraction { part: -other.leftness(side.from), whole }
    if not at.along.is_before(along) or nearest.is_before(along) { continue }
    is_sharper = best is some(rival) and other.heading().cross(@sides[rival.side].heading()) > 0
    if along.is_before(nearest) or is_sharper {
      best = Position { side: index, along: Fraction { part: along_other, whole } }
      nearest = along
    }
  }

  best
}

// The way on from a corner that's furthest to the right, for a walker who arrives on `heading`.
fn Walker.leave(self, corner: Dot, heading: Dot) -> Position {
  var best: Size? = none
  for index in @index.overlapping(Extent.around([corner])) {
    side = @sides[index]
    if side.to == corner or not side.has(corner) { continue }
    if best is some(rival)
        and not is_further_right(heading, side.heading(), @sides[rival].heading()) {
      continue
    }

    best = index
  }

  index = best else panic("every shape is closed, so some side leaves each corner")
  onward = @sides[index].heading()
  part = corner.minus(@sides[index].from).dot(onward)
  Position { side: index, along: Fraction { part, whole: onward.dot(onward) } }
}

// In order, from right to left.
type Turn = right | straight | left | back

fn turn(heading: Dot, onward: Dot) -> Turn {
  match heading.cross(onward).sign() {
    -1 => :right
    1 => :left
    else => if heading.dot(onward) > 0 { :straight } else { :back }
  }
}

fn is_further_right(heading: Dot, one: Dot, other: Dot) -> Bool {
  (ones, others) = (turn(heading, one), turn(heading, other))
  if ones == others { one.cross(other) > 0 } else { Int(ones) < Int(others) }
}
