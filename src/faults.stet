// The reasons why a piece can't be cut out in some size. folds.stet has the rules about folds.
part of draft

pub table Fault  | message: Str {
  crosses_itself | "its outline touches or crosses itself"
  crosses_fold   | "part of it is beyond its fold"
  inside_out     | "grading has turned it inside out"
  seam_near_fold | "a seam is too near its fold to have its margin"
  crowded_seam   | "a seam is in a gap too narrow for its margin"
}

// If several apply, it's the first that's tried here.
fn Draft.find_fault(self, base: [Edge]) -> Fault? {
  dots = ring(@edges)
  if @edges.any(edge => edge.chord().length() == 0.0) or not polygon.is_simple(dots) {
    return :crosses_itself
  }

  if @is_inside_out(base) { return :inside_out }
  if @passes_any_fold(dots) { return :crosses_fold }
  if @edges.any(edge => edge.seam is not none and @is_short_of_margin(edge)) {
    return :seam_near_fold
  }

  if @edges.any(edge => edge.seam is not none and @is_crowded(edge)) { return :crowded_seam }
  none
}

// An edge from corner to corner, in the base size and in this one. It's on the grid, so that a
// swing of just a right angle isn't left to rounding error.
data Swing { was: Dot, now: Dot }

fn Swing.is_backward(self) -> Bool { @was.dot(@now) < 0 }

// How near a backward edge's corners come as they move evenly, in millimeters. Its chord goes along
// a straight line, and since it ends up backward, the nearest that line comes to nothing is on the
// way.
fn Swing.closest_pass(self) -> F64 {
  change = @now.minus(@was)
  F64(@was.cross(@now).abs()) / F64(change.dot(change)).sqrt() / polygon.dots_per_mm
}

// In millimeters. Corners that pass this near each other have passed through each other.
const near_miss = 1.0

// Shrinking a piece past nothing can leave a tidy outline: the mirror of the one drawn, or that one
// turned right around. But a short edge may swing backward in a sound piece.
fn Draft.is_inside_out(self, base: [Edge]) -> Bool {
  swings = List.filled_by(base.size, i => Swing {
    was: Dot.near(base[i].chord()),
    now: Dot.near(@edges[i].chord()),
  })

  backward = swings.filter(swing => swing.is_backward())
  @is_clockwise != runs_clockwise(base)
    or backward.size * 2 > swings.size
    or backward.any(swing => swing.closest_pass() <= near_miss)
}

// Whether the gap outside an edge's middle is no wider than the margins on its two sides. The sides
// of a dart may share their gap, since they're sewn to each other, which two edges of a run aren't.
pub fn Draft.is_crowded(self, edge: Edge) -> Bool {
  middle = path.station(edge.line, 0.5)
  distances = @edges.map(other => {
    if other.id == edge.id { return F64.infinity() }
    path.distance_ahead(other.line, middle.at, @outward(middle))
  })

  gap = (distances.min() else panic("a piece has edges")) + path.rounding_error
  if gap == F64.infinity() { return false }

  // If the edge faces a corner, both of that corner's edges come first.
  for i, other in @edges {
    is_dart = edge.seam is not none and edge.seam == other.seam and (edge.is_band or other.is_band)
    if distances[i] > gap or is_dart { continue }
    if path.nearest_tenth(gap) <= edge.margin + other.margin { return true }
  }

  false
}
