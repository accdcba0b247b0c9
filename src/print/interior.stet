// Searches the inside of an outline for places to write.
import /src/path { Bounds, Vec, vec }

// An outline is tried along this many level lines, and at as many places on each stretch of one.
const grid_size = 41

// A place inside an outline that's far from its edges, and how far. It tries the middle of each
// span, so the name is still on the piece once it's cut out.
pub fn roomiest_place(outline: [Vec]) -> (Vec, F64) {
  box = Bounds.around(outline)
  var best = (box.center(), 0.0), best_score = -F64.infinity()
  for (left, right) in level_spans(outline) {
    at = (left + right) * 0.5
    room = path.distance_to(outline, at)

    // Among places that are about as roomy, the one nearest the middle wins.
    score = room - 0.3 * (at - box.center()).length()
    if score > best_score { (best, best_score) = ((at, room), score) }
  }

  best
}

// Places all over the inside of an outline, nearest first.
pub fn places_near(center: Vec, outline: [Vec]) -> List<Vec> {
  shares = List.filled_by(grid_size, i => F64(i + 1) / F64(grid_size + 1))
  places =
    level_spans(outline).flat_map(((left, right)) => shares.map(share => left.mix(right, share)))
  places.sorted_by(at => (at - center).length())
}

// The ends of each stretch of fabric along some level lines.
fn level_spans(outline: [Vec]) -> List<(Vec, Vec)> {
  box = Bounds.around(outline)
  var spans = List<(Vec, Vec)>()
  for row in 1..=grid_size {
    y = box.low.y + box.size().y * F64(row) / F64(grid_size + 1)
    for pair in crossings(outline, y).chunks(2) { spans.push((vec(pair[0], y), vec(pair[1], y))) }
  }

  spans
}

// Where a level line crosses an outline, from left to right. There's always an even number.
fn crossings(outline: [Vec], y: F64) -> List<F64> {
  var found = List<F64>()
  for i, from in outline {
    to = outline[(i + 1) % outline.size]
    if (from.y > y) != (to.y > y) { found.push(from.mix(to, (y - from.y) / (to.y - from.y)).x) }
  }

  found.sorted_by(x => x)
}
