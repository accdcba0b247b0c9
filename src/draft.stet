// One piece worked out in one size: its stitching line, its marks and its cutting line. The
// screen and the pages both draw from this.
import ./curve { Bezier }
import ./cut_line { Stretch }
import ./path { Station, Vec }
import ./pattern { Pattern }
import ./piece { EdgeId }
import ./polygon { Dot, Side }
import ./sewing { Seam, Sewing }
import ./units { Length }

// Why a piece can't be cut out in some size.
pub table Fault  | message: Str {
  crosses_itself | "its outline touches or crosses itself"
  crosses_fold   | "part of it is beyond its fold"
  inside_out     | "grading has turned it inside out"
  seam_near_fold | "a seam is too near its fold to have its margin"
  crowded_seam   | "a seam is in a gap too narrow for its margin"
}

// A stretch of an edge, whose ends are shares of the edge's length from its first corner.
pub data Part { from: F64, to: F64 }

pub fn Part.at(self, share: F64) -> F64 { @from + (@to - @from) * share }

const whole_edge = Part { from: 0.0, to: 1.0 }

pub data Edge {
  id: EdgeId,
  shape: Bezier,
  line: List<Vec>,
  margin: Length,
  is_fold: Bool,
  // Its position among the seams, if it's sewn.
  seam: Size?,
  is_band: Bool,
  // A band has one for each edge of its run, and any other edge is all one part.
  parts: List<Part>,
  // Its seam's, or if it's free, those that the user placed.
  notches: List<Station>,
  // Where each part meets the next.
  joins: List<Station>,
}

pub fn Edge.has_several_parts(self) -> Bool { @parts.size > 1 }

pub type Draft {
  // In the order of the piece's corners.
  pub readonly edges: List<Edge>,
  pub readonly fault: Fault?,
  is_clockwise: Bool,
}

// The run's lengths aren't rounded here, or the errors would add up along the band.
fn band_parts(garment: Pattern, seam: Seam, size: Size) -> List<Part> {
  claim result.size == seam.run.size

  if seam.run.size == 1 { return [whole_edge] }
  lengths = seam.run.map(edge => {
    spot = garment.spot_of(edge)
    path.length(garment.pieces[spot.piece].edge(spot.corner, size).flatten())
  })

  // A run with no length at all can't be cut out, but its band is still shown.
  weights = if lengths.sum() > 0.0 { lengths } else { List.filled(lengths.size, 1.0) }
  List.filled_by(weights.size, i => Part {
    from: weights[..i].sum() / weights.sum(),
    to: weights[..i + 1].sum() / weights.sum(),
  })
}

// Notches divide each part evenly. So they meet their partners whichever way round an edge is laid
// on its part, and any difference in length is shared out evenly between them.
fn place_notches(line: [Vec], parts: [Part], count: Size) -> List<Station> {
  claim result.size == parts.size * count

  List.filled_by(parts.size * count, i => {
    path.station(line, parts[i / count].at(F64(i % count + 1) / F64(count + 1)))
  })
}

fn draft_edge(garment: Pattern, index: Size, corner: Size, size: Size) -> Edge {
  claim result.id == garment.pieces[index].corners[corner].edge
  claim is_as_sewn(result, garment.sewing)
  claim is_as_placed(result, garment.sewing)

  drawn = garment.pieces[index]
  sewn = garment.sewing
  id = drawn.corners[corner].edge
  shape = drawn.edge(corner, size)
  line = shape.flatten()
  seam = sewn.seam_of(id)
  var is_band = false, parts: List<Part> = [whole_edge]
  if seam is some(i) and sewn.seams[i].band == id {
    (is_band, parts) = (true, band_parts(garment, sewn.seams[i], size))
  }

  notches = if seam is none {
    sewn.placed_on(id).map(percent => path.station(line, F64(percent) / 100.0))
  } else {
    place_notches(line, parts, sewn.notch_count(id))
  }

  joins = parts[1..].map(part => path.station(line, part.from))
  Edge {
    id,
    shape,
    line,
    margin: sewn.margin(id),
    is_fold: sewn.folds.has(id),
    seam,
    is_band,
    parts,
    notches,
    joins,
  }
}

// A fold has no margin, and each edge of a seam has that seam's margin. Each edge of a run has the
// seam's notches, and the band has as many for each of them, with a join mark between each two.
spec fn is_as_sewn(edge: Edge, sewn: Sewing) -> Bool {
  (if sewn.folds.has(edge.id) { edge.is_fold and edge.margin == 0 } else { not edge.is_fold })
    and every index, seam in sewn.seams {
      if sewing.is_in(seam, edge.id) {
        part_count = if seam.band == edge.id { seam.run.size } else { 1 }
        edge.seam == index
          and edge.is_band == (seam.band == edge.id)
          and edge.parts.size == part_count
          and edge.notches.size == part_count * seam.notches
          and edge.joins.size == part_count - 1
          and edge.margin > 0
          and edge.margin == (seam.margin else sewn.usual_margin)
      }
    }
}

// An edge has a notch at each percent that was placed on it, and outside a seam it has no other.
spec fn is_as_placed(edge: Edge, sewn: Sewing) -> Bool {
  percents =
    sewn.placed_notches.get(edge.id) else return edge.seam is not none or edge.notches.size == 0
  edge.notches.size == percents.size and every i, percent in percents {
    identical(edge.notches[i], path.station(edge.line, F64(percent) / 100.0))
  }
}

fn draft_edges(garment: Pattern, index: Size, size: Size) -> List<Edge> {
  claim result.size == garment.pieces[index].corners.size
  claim every i, edge in result {
    edge.id == garment.pieces[index].corners[i].edge and is_as_sewn(edge, garment.sewing)
  }

  claim every edge in result { is_as_placed(edge, garment.sewing) }

  count = garment.pieces[index].corners.size
  List.filled_by(count, corner => draft_edge(garment, index, corner, size))
}

pub fn Draft.new(garment: Pattern, index: Size, size: Size) -> Draft {
  claim result.edges.size == garment.pieces[index].corners.size
  claim every i, edge in result.edges {
    edge.id == garment.pieces[index].corners[i].edge and is_as_sewn(edge, garment.sewing)
  }

  claim every edge in result.edges { is_as_placed(edge, garment.sewing) }
  claim if result.fault is none {
    every edge in result.edges { edge.seam is none or not result.is_crowded(edge) }
  }

  claim if result.fault is none {
    every edge in result.edges { edge.seam is none or not result.is_short_of_margin(edge) }
  }

  edges = draft_edges(garment, index, size)
  base = draft_edges(garment, index, garment.base)
  var drafted = Draft { edges, fault: none, is_clockwise: runs_clockwise(edges) }
  drafted.fault = drafted.find_fault(base)
  drafted
}

fn stretches(edges: [Edge]) -> List<Stretch> {
  var all = List<Stretch>()
  for edge in edges {
    for i in 1..edge.line.size {
      side = Side { from: Dot.near(edge.line[i - 1]), to: Dot.near(edge.line[i]) }
      if side.from == side.to { continue }
      heading = (edge.line[i] - edge.line[i - 1]).normalize_or_zero()
      all.push(Stretch { side, heading, margin: F64(edge.margin), is_fold: edge.is_fold })
    }
  }

  all
}

fn ring(edges: [Edge]) -> polygon.Ring { stretches(edges).map(stretch => stretch.side.from) }

fn runs_clockwise(edges: [Edge]) -> Bool { polygon.area(ring(edges)) < 0.0 }

fn Edge.chord(self) -> Vec { @line[@line.size - 1] - @line[0] }

fn Draft.find_fault(self, base: [Edge]) -> Fault? {
  dots = ring(@edges)
  if @edges.any(edge => edge.chord().length() == 0.0) or not polygon.is_simple(dots) {
    return :crosses_itself
  }

  if @is_inside_out(base) { return :inside_out }
  for fold in stretches(@edges).filter(stretch => stretch.is_fold) {
    if @passes_fold(dots, fold.side) { return :crosses_fold }
  }

  if @edges.any(edge => edge.seam is not none and @is_short_of_margin(edge)) {
    return :seam_near_fold
  }

  if @edges.any(edge => edge.seam is not none and @is_crowded(edge)) { return :crowded_seam }
  none
}

// In millimeters. Corners that pass this near each other have passed through each other.
const near_miss = 1.0

// Shrinking a piece past nothing can leave a tidy outline: the mirror of the one drawn, or that one
// turned right around. But a short edge may swing backward in a sound piece.
fn Draft.is_inside_out(self, base: [Edge]) -> Bool {
  // As the corners move evenly, each edge's chord goes along a straight line. If it ends up
  // backward, the nearest that line comes to nothing is on the way.
  swings = List.filled_by(base.size, i => Side {
    from: Dot.near(base[i].chord()),
    to: Dot.near(@edges[i].chord()),
  })

  backward = swings.filter(swing => swing.from.dot(swing.to) < 0)
  @is_clockwise != runs_clockwise(base)
    or backward.size * 2 > swings.size
    or backward.any(swing => swing.distance_left(Dot { x: 0, y: 0 }).abs() <= near_miss)
}

// Corners are rounded to a tenth, so the ones that were put on a slanted line are a little off it.
// This many millimeters covers a fold that's split in four.
const corner_slack = 0.5

// A curve may go as far as the corners do, and no further.
fn Draft.passes_fold(self, outline: [Dot], fold: Side) -> Bool {
  outside_on_left = if @is_clockwise { fold } else { Side { from: fold.to, to: fold.from } }
  corners = @edges.map(edge => outside_on_left.distance_left(Dot.near(edge.line[0])))
  furthest = corners.max() else panic("a piece has corners")
  furthest > corner_slack or outline.any(dot => outside_on_left.distance_left(dot) > furthest)
}

// The unit vector that points out of the piece from a place on one of its edges.
pub fn Draft.outward(self, place: Station) -> Vec {
  if @is_clockwise { -path.right_of(place.heading) } else { path.right_of(place.heading) }
}

// Where you get to by going straight into the piece from such a place.
pub fn Draft.inside(self, place: Station, depth: F64) -> Vec { place.at - @outward(place) * depth }

// In millimeters. Less than this rounds to nothing.
const half_tenth = 0.05

// How far the margin reaches from a place on an edge, and the fold whose line stops it, if any
// does.
fn Draft.margin_stop(self, edge: Edge, place: Station) -> (F64, read Edge?) {
  var reach = F64(edge.margin), stop: read Edge? = none
  for fold in @edges {
    if not fold.is_fold { continue }
    middle = path.station(fold.line, 0.5)
    approach = @outward(place).dot(@outward(middle))
    room = max((middle.at - place.at).dot(@outward(middle)), 0.0)

    // A margin may run right along the line, where rounded corners can tilt it over by a hair.
    if approach * F64(edge.margin) >= half_tenth and room / approach < reach {
      (reach, stop) = (room / approach, fold)
    }
  }

  (reach, stop)
}

pub fn Draft.margin_at(self, edge: Edge, place: Station) -> F64 { @margin_stop(edge, place).0 }

// The fold that cuts the margin short at a place, by enough to show in tenths.
fn Draft.fold_in_the_way(self, edge: Edge, place: Station) -> read Edge? {
  (reach, stop) = @margin_stop(edge, place)
  if stop is not none and path.nearest_tenth(reach) < edge.margin { stop } else { none }
}

// Any edge that meets a fold at a blunt corner loses some margin to it at that end. One that's
// short at its middle or beyond, or because of another fold, doesn't have the margin that it was
// given.
pub fn Draft.is_short_of_margin(self, edge: Edge) -> Bool {
  if not @edges.any(each => each.is_fold) { return false }
  if @fold_in_the_way(edge, path.station(edge.line, 0.5)) is not none { return true }

  index = @edges.find_where(each => each.id == edge.id) else panic("it's an edge of this piece")
  places = edge.shape.stations()
  half = path.length(places.map(place => place.at)) / 2.0
  var walked = 0.0
  for i, place in places {
    if i > 0 { walked += (place.at - places[i - 1].at).length() }
    fold = @fold_in_the_way(edge, place) else continue
    neighbor = @edges[(index + if walked < half { -1 } else { 1 }).floor_mod(@edges.size)]
    if not (neighbor.is_fold and neighbor.is_in_line_with(fold)) { return true }
  }

  false
}

// The parts of a fold that has been split are still one fold.
fn Edge.is_in_line_with(self, other: Edge) -> Bool {
  ends =
    [@shape.start, @shape.end, other.shape.start, other.shape.end].sorted_by(at => at.dot(@chord()))
  ends.all(at => path.distance_to([ends[0], ends[3]], at) <= corner_slack)
}

// Whether the gap outside an edge's middle is no wider than the margins on its two sides. The sides
// of a dart may share their gap, since they're sewn to each other, which two edges of a run aren't.
pub fn Draft.is_crowded(self, edge: Edge) -> Bool {
  middle = path.station(edge.line, 0.5)
  distances = @edges.map(other => {
    if other.id == edge.id { return F64.infinity() }
    path.distance_ahead(other.line, middle.at, @outward(middle))
  })

  gap = (distances.min() else panic("a piece has edges")) + path.rounding_error
  if gap == F64.infinity() { return false }

  // If the edge faces a corner, both of that corner's edges come first.
  for i, other in @edges {
    is_dart = edge.seam is not none and edge.seam == other.seam and (edge.is_band or other.is_band)
    if distances[i] > gap or is_dart { continue }
    if path.nearest_tenth(gap) <= edge.margin + other.margin { return true }
  }

  false
}

pub fn Draft.stitching_sides(self) -> List<Side> { polygon.sides(ring(@edges)) }

// The outer one comes first. A piece that has a fault has none.
pub fn Draft.cutting_lines(self) -> List<List<Vec>> {
  if @fault is not none { return [] }
  drawn = stretches(@edges)
  if not @is_clockwise { return cut_line.around(drawn) }
  cut_line.around(drawn.reversed().map(stretch => stretch.reversed()))
}
