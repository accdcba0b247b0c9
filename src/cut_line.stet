// The line that the scissors follow: the stitching line with each edge's margin added outside it.
import ./path { Vec }
import ./polygon { Dot, Ring, Side }
import ./union

// A corner of the margin is squared off this many margins beyond the stitching line's corner, or a
// sharp one would run on for ever.
const longest_point = 2.0

// A turn whose sine is less than this is only the rounding error of two edges in a line.
const straight_on = 1e-9

// In square millimeters. Nobody could cut out a smaller gap than this.
const smallest_gap = 1.0

// A straight bit of the stitching line, and the margin on its right in millimeters. `heading` is
// its direction before it was rounded to the grid, since a wide margin would magnify the tilt of a
// tiny side.
pub data Stretch { side: Side, heading: Vec, margin: F64, is_fold: Bool }

pub fn Stretch.reversed(self) -> Stretch {
  Stretch { ..self, side: Side { from: @side.to, to: @side.from }, heading: -@heading }
}

fn Stretch.offset(self) -> Dot { Dot.near(path.right_of(@heading) * @margin) }

fn Stretch.strip(self) -> Ring {
  polygon.hull([@side.from, @side.from.plus(@offset()), @side.to.plus(@offset()), @side.to])
}

// Fills the wedge between two strips at an outside corner. Where their outer sides meet, it comes
// to that point. They don't if the margins differ at a slight bend, and there it makes a step.
fn wedge(arriving: Stretch, leaving: Stretch) -> Ring {
  sine = arriving.heading.cross(leaving.heading)
  if sine < straight_on { return [] }

  corner = leaving.side.from
  (first, second) = (corner.plus(arriving.offset()), corner.plus(leaving.offset()))
  cosine = arriving.heading.dot(leaving.heading)
  onward = leaving.margin - arriving.margin * cosine
  backward = arriving.margin - leaving.margin * cosine
  if onward < 0.0 or backward < 0.0 { return polygon.hull([corner, first, second]) }

  longest = longest_point * max(arriving.margin, leaving.margin)
  first_tip = first.plus(Dot.near(arriving.heading * min(onward / sine, longest)))
  second_tip = second.minus(Dot.near(leaving.heading * min(backward / sine, longest)))
  polygon.hull([corner, first, first_tip, second_tip, second])
}

// Cuts off whatever is to the right of the fold's line, where there's no fabric. If a corner is a
// hair beyond that line, the cut goes through the corner, so that the piece itself is left whole.
fn trim_at_fold(ring: [Vec], fold: Stretch, outline: [Dot]) -> List<Vec> {
  furthest = outline.min_by(dot => fold.side.leftness(dot)) else panic("the fold is part of it")
  (origin, outward) = (furthest.in_mm(), path.right_of(fold.heading))
  var kept = List<Vec>()
  for i, here in ring {
    next = ring[(i + 1) % ring.size]
    (beyond, next_beyond) = ((here - origin).dot(outward), (next - origin).dot(outward))
    if beyond <= 0.0 { kept.push(here) }
    if beyond * next_beyond < 0.0 { kept.push(here.mix(next, beyond / (beyond - next_beyond))) }
  }

  kept
}

// Takes a simple, counterclockwise stitching line that doesn't pass its folds. Returns the outer
// cutting line, and then one for each opening that the margins have closed off, such as a bib's
// neck.
pub fn around(stitching: [Stretch]) -> List<List<Vec>> {
  var shapes: List<Ring> = [stitching.map(stretch => stretch.side.from)]
  for i, stretch in stitching {
    shapes.push(stretch.strip())
    shapes.push(wedge(stretch, stitching[(i + 1) % stitching.size]))
  }

  shapes.retain(shape => shape.size >= 3)
  folds = stitching.filter(stretch => stretch.is_fold)
  var lines = List<List<Vec>>()
  for i, ring in union.outlines(shapes) {
    if i > 0 and polygon.area(ring).abs() < smallest_gap { continue }
    var line = ring.map(dot => dot.in_mm())
    for fold in folds { line = trim_at_fold(line, fold, shapes[0]) }
    if not line.is_empty() { lines.push(line) }
  }

  lines
}
