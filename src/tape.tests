// A tape measure, for the tests to check the program's geometry against. It works from the saved
// numbers alone, and has to stay clear of the program's own curves, lengths and lookups.
import ./path { Vec, vec }
import ./pattern { Pattern, Spot }
import ./piece { EdgeId }
import ./seam_check { Comparison }
import ./sewing { Seam }
import ./units { Length }

const curve_steps = 300

// Points along an edge's stitching line.
pub fn stitching(garment: Pattern, spot: Spot, size: Size) -> List<Vec> {
  corners = garment.pieces[spot.piece].corners
  (from, to) = (corners[spot.corner], corners.get(spot.corner + 1) else corners[0])
  start = vec(F64(from.places[size].x), F64(from.places[size].y))
  end = vec(F64(to.places[size].x), F64(to.places[size].y))
  bend = from.curve else return [start, end]
  span = (end - start).length()
  first = start + vec(F64(bend.start.x), F64(bend.start.y)) * span
  second = end + vec(F64(bend.end.x), F64(bend.end.y)) * span
  List.filled_by(curve_steps + 1, step => {
    t = F64(step) / F64(curve_steps)
    u = 1.0 - t
    start * (u * u * u) + first * (3.0 * u * u * t) + second * (3.0 * u * t * t) + end * (t * t * t)
  })
}

pub fn spots(garment: Pattern) -> List<Spot> {
  var all = List<Spot>()
  for index, drawn in garment.pieces {
    for corner in 0..drawn.corners.size { all.push(Spot { piece: index, corner }) }
  }

  all
}

pub fn find(garment: Pattern, edge: EdgeId) -> Spot {
  [spot] = spots(garment).filter(at => garment.pieces[at.piece].corners[at.corner].edge == edge)
    else panic("one edge has that id")
  spot
}

pub fn length(line: [Vec]) -> F64 {
  var total = 0.0
  for i in 1..line.size { total += (line[i] - line[i - 1]).length() }
  total
}

pub fn edge_length(garment: Pattern, edge: EdgeId, size: Size) -> F64 {
  length(stitching(garment, find(garment, edge), size))
}

// With how far the program's may be from it. Each length is rounded to a tenth, and a curve may be
// measured 0.05 mm short before that.
fn total_length(garment: Pattern, edges: [EdgeId], size: Size) -> (F64, F64) {
  lines = edges.map(edge => stitching(garment, find(garment, edge), size))
  (lines.sum(line => length(line)), lines.sum(line => if line.size == 2 { 0.0501 } else { 0.1 }))
}

pub fn expect_true_comparison(compared: Comparison, garment: Pattern, seam: Seam, size: Size) {
  (band, band_slack) = total_length(garment, [seam.band], size)
  expect (F64(compared.band) - band).abs() < band_slack

  // Any percent but 100 is rounded again.
  (run, run_slack) = total_length(garment, seam.run, size)
  share = F64(seam.percent) / 100.0
  rounding = if seam.percent == 100 { 0.0 } else { 0.05 }
  expect (F64(compared.wanted) - run * share).abs() < run_slack * share + rounding

  difference = max(compared.band, compared.wanted) - min(compared.band, compared.wanted)
  expect compared.is_flagged == (difference > seam.allowed_mismatch)
}

// The place on a line that's nearest to `at`: how far along the line it is, and how far from `at`.
pub fn nearest(line: [Vec], at: Vec) -> (F64, F64) {
  var best = (0.0, F64.infinity()), walked = 0.0
  for i in 1..line.size {
    step = line[i] - line[i - 1]
    span = step.length()
    if span == 0.0 { continue }
    along = ((at - line[i - 1]).dot(step) / span).clamp(0.0, span)
    gap = (line[i - 1] + step * (along / span) - at).length()
    if gap < best.1 { best = (walked + along, gap) }
    walked += span
  }

  best
}

pub fn distance(line: [Vec], at: Vec) -> F64 { nearest(line, at).1 }

pub fn distance_to_any(lines: [List<Vec>], at: Vec) -> F64 {
  lines.map(line => distance(line, at)).min() else F64.infinity()
}

// Each ring ends where it starts, and one that's inside another is a hole.
pub fn is_enclosed(rings: [List<Vec>], at: Vec) -> Bool {
  var crossings = 0
  for line in rings {
    for i in 1..line.size {
      (from, to) = (line[i - 1], line[i])
      if (from.y > at.y) == (to.y > at.y) { continue }
      if from.mix(to, (at.y - from.y) / (to.y - from.y)).x > at.x { crossings += 1 }
    }
  }

  crossings % 2 == 1
}

// Whether a place is inside these cutting lines, or less than `slack` from one.
pub fn is_on_fabric(cut: [List<Vec>], at: Vec, slack: F64) -> Bool {
  is_enclosed(cut, at) or distance_to_any(cut, at) < slack
}

// A place on an edge, and the unit vector that points out of its piece there.
pub data Place { at: Vec, outward: Vec }

// An edge of a piece in one size, and what the user asked for there.
pub data Measured {
  id: EdgeId,
  line: List<Vec>,
  is_clockwise: Bool,
  is_fold: Bool,
  margin: F64,
  seam: Size?,
  // If it's a band, the edges that it's sewn along, and their lengths.
  run: List<EdgeId>,
  run_lengths: List<F64>,
}

pub fn measure(garment: Pattern, index: Size, size: Size) -> List<Measured> {
  corners = garment.pieces[index].corners
  lines =
    List.filled_by(corners.size, corner => stitching(garment, Spot { piece: index, corner }, size))
  var twice_area = 0.0
  for line in lines {
    for i in 1..line.size { twice_area += line[i - 1].cross(line[i]) }
  }

  sewn = garment.sewing
  List.filled_by(corners.size, corner => {
    id = corners[corner].edge
    seam = sewn.seams.find_where(each => each.band == id or each.run.has(id))
    own_margin: Length? = if seam is some(i) {
      sewn.seams[i].margin
    } else {
      sewn.free_margins.get(id)
    }

    is_fold = sewn.folds.has(id)
    margin = if is_fold { 0.0 } else { F64(own_margin else sewn.usual_margin) }
    run = sewn.seams.filter(each => each.band == id).flat_map(each => copy each.run)
    run_lengths = run.map(edge => edge_length(garment, edge, size))
    is_clockwise = twice_area < 0.0
    Measured { id, line: lines[corner], is_clockwise, is_fold, margin, seam, run, run_lengths }
  })
}

// The place that's this share of the way along it, by distance.
pub fn Measured.place(self, share: F64) -> Place {
  var left = length(@line) * share
  for i in 1..@line.size {
    step = @line[i] - @line[i - 1]
    if left <= step.length() {
      right = vec(step.y, -step.x) * (1.0 / step.length())
      at = @line[i - 1] + step * (left / step.length())
      return Place { at, outward: if @is_clockwise { -right } else { right } }
    }

    left -= step.length()
  }

  panic("the share is less than 1")
}

// Where each of its parts ends, as a share of its length, after a 0 for where the first begins.
pub fn Measured.part_ends(self) -> List<F64> {
  if @run.is_empty() { return [0.0, 1.0] }
  var ends: List<F64> = [0.0]
  for each in @run_lengths { ends.push(ends[ends.size - 1] + each / @run_lengths.sum()) }
  ends
}

// How much of the gap outside an edge's middle is left over by its margin and the facing edge's.
// There's no end of room if it faces nothing, or an edge that it's sewn to.
pub fn spare_room(edges: [Measured], edge: Measured) -> F64 {
  middle = edge.place(0.5)
  var nearest = F64.infinity(), spare = F64.infinity()
  for other in edges.filter(each => each.id != edge.id) {
    for i in 1..other.line.size {
      (start, step) = (other.line[i - 1] - middle.at, other.line[i] - other.line[i - 1])
      distance = start.cross(step) / middle.outward.cross(step)
      share = start.cross(middle.outward) / middle.outward.cross(step)
      if not (0.0 < distance < nearest and -1e-9 <= share <= 1.0 + 1e-9) { continue }
      nearest = distance
      is_dart = edge.run.has(other.id) or other.run.has(edge.id)
      spare = if is_dart { F64.infinity() } else { distance - edge.margin - other.margin }
    }
  }

  spare
}

// Less than half a tenth rounds to nothing.
pub fn is_crowded(edges: [Measured], edge: Measured) -> Bool { spare_room(edges, edge) < 0.05 }

// How far it is straight outward to the first fold's line, and which fold that is.
fn first_fold(edges: [Measured], place: Place) -> (F64, EdgeId?) {
  var first: (F64, EdgeId?) = (F64.infinity(), none)
  for fold in edges {
    if not fold.is_fold { continue }
    outward = fold.place(0.5).outward
    if place.outward.dot(outward) <= 0.0 { continue }
    distance = max((fold.line[0] - place.at).dot(outward), 0.0) / place.outward.dot(outward)
    if distance < first.0 { first = (distance, fold.id) }
  }

  first
}

// The most that any fold takes off an edge's margin, except between their shared corner and the
// edge's middle. It's below 0 if there's room to spare.
pub fn lost_to_folds(edges: [Measured], edge: Measured) -> F64 {
  index = edges.find_where(each => each.id == edge.id) else panic("it's one of them")
  (before, after) = (edges[(index + edges.size - 1) % edges.size], edges[(index + 1) % edges.size])
  var most = -F64.infinity()
  if not edges.any(each => each.is_fold) { return most }
  for step in 0..=100 {
    (distance, fold) = first_fold(edges, edge.place(F64(step) / 100.000001))
    if (step < 50 and fold == before.id) or (step > 50 and fold == after.id) { continue }
    most = max(most, edge.margin - distance)
  }

  most
}
