// Lines on the fabric, as chains of short straight segments, in millimeters.
import vectors { Vec2 }
import ./units { Mm, Point }

pub type Vec = Vec2<F64>

pub fn vec(x: F64, y: F64) -> Vec { vectors.vec2(x, y) }

pub fn of_point(point: Point) -> Vec { vec(F64(point.x), F64(point.y)) }

// A quarter turn clockwise, which points out of an outline that runs counterclockwise.
pub fn right_of(heading: Vec) -> Vec { vec(heading.y, -heading.x) }

pub fn nearest_tenth(length: F64) -> Mm {
  Mm.from_float(length, :half_up) else panic("a length on the board is finite")
}

pub fn length(line: [Vec]) -> F64 {
  var total = 0.0
  for i in 1..line.size { total += (line[i] - line[i - 1]).length() }
  total
}

// How far a place is from the nearest part of a line.
pub fn distance_to(line: [Vec], at: Vec) -> F64 {
  var nearest = F64.infinity()
  for i in 1..line.size {
    step = line[i] - line[i - 1]
    along = (at - line[i - 1]).dot(step.normalize_or_zero()).clamp(0.0, step.length())
    nearest = min(nearest, (line[i - 1] + step.normalize_or_zero() * along - at).length())
  }

  nearest
}

// Places that are nearer than this many millimeters differ only by rounding error.
pub const rounding_error = 1e-9

// How far it is from `start` to a line, going along a unit vector. Touching a corner counts,
// and a line that's missed is infinitely far.
pub fn distance_ahead(line: [Vec], start: Vec, heading: Vec) -> F64 {
  var nearest = F64.infinity()
  for i, here in line {
    next = line[min(i + 1, line.size - 1)]
    (aside, next_aside) = (heading.cross(here - start), heading.cross(next - start))
    met = if aside.abs() < rounding_error {
      here
    } else if aside * next_aside < 0.0 {
      here.mix(next, aside / (aside - next_aside))
    } else {
      continue
    }

    ahead = heading.dot(met - start)
    if ahead > 0.0 { nearest = min(nearest, ahead) }
  }

  nearest
}

// A place on a line, and the unit vector along the line there.
pub data Station { at: Vec, heading: Vec }

// The place that's this fraction of the way along a line, by distance.
pub fn station(line: [Vec], fraction: F64) -> Station {
  require line.size >= 2

  var left = length(line) * fraction, i = 1
  while i < line.size - 1 and left >= (line[i] - line[i - 1]).length() {
    left -= (line[i] - line[i - 1]).length()
    i += 1
  }

  heading = (line[i] - line[i - 1]).normalize_or_zero()
  Station { at: line[i - 1] + heading * left, heading }
}

pub fn closed(ring: [Vec]) -> List<Vec> { ring + ring.first_items(1) }

// An upright rectangle.
pub data Bounds { low: Vec, high: Vec }

pub fn Bounds.around(points: [Vec]) -> Bounds {
  require points.size > 0

  var box = Bounds { low: points[0], high: points[0] }
  for at in points {
    box = Bounds { low: box.low.min(at), high: box.high.max(at) }
  }

  box
}

pub fn Bounds.size(self) -> Vec { @high - @low }
pub fn Bounds.center(self) -> Vec { @low.mix(@high, 0.5) }

pub fn Bounds.grown(self, border: F64) -> Bounds {
  Bounds { low: @low - vec(border, border), high: @high + vec(border, border) }
}
