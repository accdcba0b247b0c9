// Exact geometry on a grid of micrometers. Patterns are full of lines that are level, parallel or
// meet at one point, where floats would give answers that contradict each other.
import ./path { Vec, vec }

pub data Dot { x: Int, y: Int }

// A closed outline. Its last dot joins its first.
pub type Ring = List<Dot>

pub const dots_per_mm = 1000.0

// Coordinates are even, so that the middle of a side is on the grid too.
pub fn Dot.near(at: Vec) -> Dot { Dot { x: even_dots(at.x), y: even_dots(at.y) } }

fn even_dots(mm: F64) -> Int {
  2 * ((mm * dots_per_mm / 2.0).round().to_int() else panic("a place on the board is finite"))
}

pub fn Dot.in_mm(self) -> Vec { vec(F64(@x) / dots_per_mm, F64(@y) / dots_per_mm) }
pub fn Dot.plus(self, other: Dot) -> Dot { Dot { x: @x + other.x, y: @y + other.y } }
pub fn Dot.minus(self, other: Dot) -> Dot { Dot { x: @x - other.x, y: @y - other.y } }
pub fn Dot.dot(self, other: Dot) -> Int { @x * other.x + @y * other.y }

// This is above 0 if `other` points to the left of `self`.
pub fn Dot.cross(self, other: Dot) -> Int { @x * other.y - @y * other.x }

pub data Side { from: Dot, to: Dot }

pub fn sides(ring: [Dot]) -> List<Side> {
  List.filled_by(ring.size, i => Side { from: ring[i], to: ring[(i + 1) % ring.size] })
}

pub fn Side.heading(self) -> Dot { @to.minus(@from) }

// This is above 0 for a dot on its left, and below 0 for one on its right.
pub fn Side.leftness(self, dot: Dot) -> Int { @heading().cross(dot.minus(@from)) }

// The same as a distance from its line, in millimeters.
pub fn Side.distance_left(self, dot: Dot) -> F64 {
  F64(@leftness(dot)) / F64(@heading().dot(@heading())).sqrt() / dots_per_mm
}

pub fn Side.has(self, dot: Dot) -> Bool {
  @leftness(dot) == 0 and dot.minus(@from).dot(dot.minus(@to)) <= 0
}

fn Side.straddles(self, other: Side) -> Bool {
  other.leftness(@from).sign() * other.leftness(@to).sign() < 0
}

fn Side.touches(self, other: Side) -> Bool {
  (@straddles(other) and other.straddles(self))
    or @has(other.from)
    or @has(other.to)
    or other.has(@from)
    or other.has(@to)
}

// In square millimeters. It's above 0 for a ring that runs counterclockwise.
pub fn area(ring: [Dot]) -> F64 {
  var twice = 0.0
  for side in sides(ring) { twice += F64(side.from.cross(side.to)) }
  twice / 2.0 / dots_per_mm / dots_per_mm
}

// Whether a ring neither crosses nor touches itself, and so has one inside.
pub fn is_simple(ring: [Dot]) -> Bool {
  all = sides(ring)
  for i, side in all {
    next = all[(i + 1) % all.size]
    if side.has(next.to) or next.has(side.from) { return false }
  }

  // Taken from left to right, a side need only be tried against those that start before it ends.
  order = List.filled_by(all.size, i => i).sorted_by(i => min(all[i].from.x, all[i].to.x))
  for rank, i in order {
    for j in order[rank + 1..] {
      if min(all[j].from.x, all[j].to.x) > max(all[i].from.x, all[i].to.x) { break }
      are_neighbors = (i - j).abs() == 1 or (i - j).abs() == all.size - 1
      if not are_neighbors and all[i].touches(all[j]) { return false }
    }
  }

  true
}

// Whether a dot is inside a ring with these sides, or on it.
pub fn covers(ring: [Side], dot: Dot) -> Bool {
  var is_inside = false
  for side in ring {
    if side.has(dot) { return true }
    spans_its_height = (side.from.y > dot.y) != (side.to.y > dot.y)
    if spans_its_height and (side.leftness(dot) > 0) == (side.to.y > side.from.y) {
      is_inside = not is_inside
    }
  }

  is_inside
}

// Whether any of a triangle is inside a ring with these sides. Only touching it doesn't count.
pub fn overlaps(ring: [Side], triangle: [Dot]) -> Bool {
  require triangle.size == 3

  walls = sides(hull(triangle))
  middle = Dot { x: triangle.sum(dot => dot.x) / 3, y: triangle.sum(dot => dot.y) / 3 }
  ring.any(side => side.enters(walls)) or covers(ring, middle)
}

// Whether all of the convex hull of these dots is inside a ring with these sides.
pub fn encloses(ring: [Side], dots: [Dot]) -> Bool {
  walls = sides(hull(dots))
  dots.all(dot => covers(ring, dot)) and not ring.any(side => side.enters(walls))
}

// The walls are those of a convex ring that runs counterclockwise. A side stays out of it just if
// its own line, or one of theirs, keeps the two apart.
fn Side.enters(self, walls: [Side]) -> Bool {
  walls.all(wall => wall.leftness(@from) > 0 or wall.leftness(@to) > 0)
    and walls.any(wall => @leftness(wall.from) > 0)
    and walls.any(wall => @leftness(wall.from) < 0)
}

// The convex hull, counterclockwise. It has fewer than three dots if they're all in a line.
pub fn hull(dots: [Dot]) -> Ring {
  rightward = dots.sorted_by(dot => (dot.x, dot.y))
  half_hull(rightward) + half_hull(rightward.reversed())
}

fn half_hull(dots: [Dot]) -> List<Dot> {
  var chain = List<Dot>()
  for dot in dots {
    while chain.last_items(2) is [from, to] and (Side { from, to }).leftness(dot) <= 0 {
      _ = chain.pop()
    }

    chain.push(dot)
  }

  _ = chain.pop()
  chain
}
