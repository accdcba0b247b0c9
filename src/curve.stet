// Curved edges, which are cubic Bézier curves.
import ./path { Station, Vec, vec }
import ./refusal { Refusal }

pub type Ratio = Decimal(4)
pub type Share = Ratio where -2 <= it <= 2

// Where a control point is from its corner, as a share of the distance between the edge's corners.
// So a curve grows with its edge, and leaves its corners in the same directions in every size. A
// neckline that meets the fold squarely in one size does so in all of them.
pub data Handle { x: Share, y: Share }

pub data Curve { start: Handle, end: Handle }

// The handle that reaches this far from its corner, on an edge whose corners are `span` apart.
pub fn Handle.reaching(reach: Vec, span: F64) -> Handle {
  if span == 0.0 { fail Refusal.edge_has_no_length }
  Handle { x: share(reach.x / span), y: share(reach.y / span) }
}

fn share(ratio: F64) -> Share {
  rounded = Ratio.from_float(ratio, :half_even) else fail Refusal.handle_too_far
  Share.of(rounded) else fail Refusal.handle_too_far
}

fn Handle.reach(self, span: F64) -> Vec { vec(F64(@x), F64(@y)) * span }

// An edge in one size: its corners, and each control point's reach from its corner.
pub data Bezier { start: Vec, start_reach: Vec, end: Vec, end_reach: Vec }

// With no curve, it's a straight line, with its handles at the thirds.
pub fn Bezier.between(start: Vec, end: Vec, curve: Curve?) -> Bezier {
  third = (end - start) * (1.0 / 3.0)
  bent = curve else return Bezier { start, start_reach: third, end, end_reach: -third }
  span = (end - start).length()
  Bezier { start, start_reach: bent.start.reach(span), end, end_reach: bent.end.reach(span) }
}

pub fn Bezier.to_curve(self) -> Curve {
  span = (@end - @start).length()
  Curve { start: Handle.reaching(@start_reach, span), end: Handle.reaching(@end_reach, span) }
}

fn Bezier.at(self, t: F64) -> Vec {
  (first, second) = (@start + @start_reach, @end + @end_reach)
  middle = first.mix(second, t)
  @start.mix(first, t).mix(middle, t).mix(middle.mix(second.mix(@end, t), t), t)
}

// Two curves that together trace this one.
pub fn Bezier.halves(self) -> (Bezier, Bezier) {
  middle = @at(0.5)
  onward = ((@end - @start) * 2.0 + @end_reach - @start_reach) * 0.125
  (
    Bezier { start: @start, start_reach: @start_reach * 0.5, end: middle, end_reach: -onward },
    Bezier { start: middle, start_reach: onward, end: @end, end_reach: @end_reach * 0.5 },
  )
}

// How far the segments may stray from the true curve, in millimeters.
const flatness = 0.01

// Points along it, from exactly its start to exactly its end.
pub fn Bezier.flatten(self) -> List<Vec> {
  (first, second) = (@start + @start_reach, @end + @end_reach)

  // A segment strays by at most an eighth of the second derivative times its step squared.
  bend = 6.0 * max((@start - first * 2.0 + second).length(), (first - second * 2.0 + @end).length())
  steps = (bend / (8.0 * flatness)).sqrt().to_int() else panic("a curve on the board is finite")
  var line: List<Vec> = [@start]
  for step in 1..=steps { line.push(@at(F64(step) / F64(steps + 1))) }
  line + [@end]
}

// An edge is halved at least this often, and then until each bit turns by less than about a degree.
// A cusp never gets there.
const fewest_halvings = 6
const most_halvings = 20
const straight_enough = 0.9998

// Places close together from its start to its end, with its true heading at each. A flattened curve
// won't do for that, since its segments lean, and may jump right around a tight bend.
pub fn Bezier.stations(self) -> List<Station> {
  var found = List<Station>()
  @add_stations(0, edit found)
  found.push(Station { at: @end, heading: -@end_reach.normalize_or_zero() })
  found
}

fn Bezier.add_stations(self, halvings: Int, edit found: List<Station>) {
  heading = @start_reach.normalize_or_zero()
  is_straight = heading.dot(-@end_reach.normalize_or_zero()) > straight_enough
  if halvings == most_halvings or (halvings >= fewest_halvings and is_straight) {
    return found.push(Station { at: @start, heading })
  }

  (first, second) = @halves()
  first.add_stations(halvings + 1, edit found)
  second.add_stations(halvings + 1, edit found)
}
