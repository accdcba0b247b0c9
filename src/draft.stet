// One piece worked out in one size: its stitching line, its marks and its cutting line. The
// screen and the pages both draw from this. This file builds it, and its parts judge it.
part faults, folds

import ./curve { Bezier }
import ./cut_line { Stretch }
import ./path { Station, Vec }
import ./pattern { Pattern }
import ./piece { EdgeId }
import ./polygon { Dot, Side }
import ./sewing { Seam, Sewing }
import ./units { Length }

// A stretch of an edge, whose ends are shares of the edge's length from its first corner.
pub data Part { from: F64, to: F64 }

pub fn Part.at(self, share: F64) -> F64 { @from + (@to - @from) * share }

const whole_edge = Part { from: 0.0, to: 1.0 }

pub data Edge {
  id: EdgeId,
  shape: Bezier,
  line: List<Vec>,
  margin: Length,
  is_fold: Bool,
  // Its position among the seams, if it's sewn.
  seam: Size?,
  is_band: Bool,
  // A band has one for each edge of its run, and any other edge is all one part.
  parts: List<Part>,
  // Its seam's, or if it's free, those that the user placed.
  notches: List<Station>,
  // Where each part meets the next.
  joins: List<Station>,
}

pub fn Edge.has_several_parts(self) -> Bool { @parts.size > 1 }

pub type Draft {
  // In the order of the piece's corners.
  pub readonly edges: List<Edge>,
  pub readonly fault: Fault?,
  is_clockwise: Bool,
}

// The run's lengths aren't rounded here, or the errors would add up along the band.
fn band_parts(garment: Pattern, seam: Seam, size: Size) -> List<Part> {
  claim result.size == seam.run.size

  if seam.run.size == 1 { return [whole_edge] }
  lengths = seam.run.map(edge => {
    spot = garment.spot_of(edge)
    path.length(garment.pieces[spot.piece].edge(spot.corner, size).flatten())
  })

  // A run with no length at all can't be cut out, but its band is still shown.
  weights = if lengths.sum() > 0.0 { lengths } else { List.filled(lengths.size, 1.0) }
  List.filled_by(weights.size, i => Part {
    from: weights[..i].sum() / weights.sum(),
    to: weights[..i + 1].sum() / weights.sum(),
  })
}

// A seam's notches divide each part evenly. So they meet their partners whichever way round an edge
// is laid on its part, and any difference in length is shared out evenly between them.
fn seam_notches(line: [Vec], parts: [Part], count: Size) -> List<Station> {
  claim result.size == parts.size * count

  List.filled_by(parts.size * count, i => {
    path.station(line, parts[i / count].at(F64(i % count + 1) / F64(count + 1)))
  })
}

fn draft_edge(garment: Pattern, index: Size, corner: Size, size: Size) -> Edge {
  claim result.id == garment.pieces[index].corners[corner].edge
  claim is_as_sewn(result, garment.sewing)
  claim is_as_placed(result, garment.sewing)

  drawn = garment.pieces[index]
  sewn = garment.sewing
  id = drawn.corners[corner].edge
  shape = drawn.edge(corner, size)
  line = shape.flatten()
  seam = sewn.seam_of(id)
  var is_band = false, parts: List<Part> = [whole_edge]
  if seam is some(i) and sewn.seams[i].band == id {
    (is_band, parts) = (true, band_parts(garment, sewn.seams[i], size))
  }

  notches = if seam is none {
    sewn.placed_on(id).map(percent => path.station(line, F64(percent) / 100.0))
  } else {
    seam_notches(line, parts, sewn.notch_count(id))
  }

  joins = parts[1..].map(part => path.station(line, part.from))
  Edge {
    id,
    shape,
    line,
    margin: sewn.margin(id),
    is_fold: sewn.folds.has(id),
    seam,
    is_band,
    parts,
    notches,
    joins,
  }
}

// A fold has no margin, and each edge of a seam has that seam's margin. Each edge of a run has the
// seam's notches, and the band has as many for each of them, with a join mark between each two.
spec fn is_as_sewn(edge: Edge, sewn: Sewing) -> Bool {
  (if sewn.folds.has(edge.id) { edge.is_fold and edge.margin == 0 } else { not edge.is_fold })
    and every index, seam in sewn.seams {
      if sewing.is_in(seam, edge.id) {
        part_count = if seam.band == edge.id { seam.run.size } else { 1 }
        edge.seam == index
          and edge.is_band == (seam.band == edge.id)
          and edge.parts.size == part_count
          and edge.notches.size == part_count * seam.notches
          and edge.joins.size == part_count - 1
          and edge.margin > 0
          and edge.margin == (seam.margin else sewn.usual_margin)
      }
    }
}

// An edge has a notch at each percent that was placed on it, and outside a seam it has no other.
spec fn is_as_placed(edge: Edge, sewn: Sewing) -> Bool {
  percents =
    sewn.placed_notches.get(edge.id) else return edge.seam is not none or edge.notches.size == 0
  edge.notches.size == percents.size and every i, percent in percents {
    identical(edge.notches[i], path.station(edge.line, F64(percent) / 100.0))
  }
}

fn draft_edges(garment: Pattern, index: Size, size: Size) -> List<Edge> {
  claim result.size == garment.pieces[index].corners.size
  claim every i, edge in result {
    edge.id == garment.pieces[index].corners[i].edge and is_as_sewn(edge, garment.sewing)
  }

  claim every edge in result { is_as_placed(edge, garment.sewing) }

  count = garment.pieces[index].corners.size
  List.filled_by(count, corner => draft_edge(garment, index, corner, size))
}

pub fn Draft.new(garment: Pattern, index: Size, size: Size) -> Draft {
  claim result.edges.size == garment.pieces[index].corners.size
  claim every i, edge in result.edges {
    edge.id == garment.pieces[index].corners[i].edge and is_as_sewn(edge, garment.sewing)
  }

  claim every edge in result.edges { is_as_placed(edge, garment.sewing) }
  claim if result.fault is none {
    every edge in result.edges { edge.seam is none or not result.is_crowded(edge) }
  }

  claim if result.fault is none {
    every edge in result.edges { edge.seam is none or not result.is_short_of_margin(edge) }
  }

  edges = draft_edges(garment, index, size)
  base = draft_edges(garment, index, garment.base)
  var drafted = Draft { edges, fault: none, is_clockwise: runs_clockwise(edges) }
  drafted.fault = drafted.find_fault(base)
  drafted
}

fn stretches(edges: [Edge]) -> List<Stretch> {
  var all = List<Stretch>()
  for edge in edges {
    for i in 1..edge.line.size {
      side = Side { from: Dot.near(edge.line[i - 1]), to: Dot.near(edge.line[i]) }
      if side.from == side.to { continue }
      heading = (edge.line[i] - edge.line[i - 1]).normalize_or_zero()
      all.push(Stretch { side, heading, margin: F64(edge.margin), is_fold: edge.is_fold })
    }
  }

  all
}

fn ring(edges: [Edge]) -> polygon.Ring { stretches(edges).map(stretch => stretch.side.from) }

fn runs_clockwise(edges: [Edge]) -> Bool { polygon.area(ring(edges)) < 0.0 }

fn Edge.chord(self) -> Vec { @line[@line.size - 1] - @line[0] }

// The unit vector that points out of the piece from a place on one of its edges.
pub fn Draft.outward(self, place: Station) -> Vec {
  if @is_clockwise { -path.right_of(place.heading) } else { path.right_of(place.heading) }
}

// Where you get to by going straight into the piece from such a place.
pub fn Draft.inside(self, place: Station, depth: F64) -> Vec { place.at - @outward(place) * depth }

pub fn Draft.stitching_sides(self) -> List<Side> { polygon.sides(ring(@edges)) }

// The outer one comes first. A piece that has a fault has none.
pub fn Draft.cutting_lines(self) -> List<List<Vec>> {
  if @fault is not none { return [] }
  drawn = stretches(@edges)
  if not @is_clockwise { return cut_line.around(drawn) }
  cut_line.around(drawn.reversed().map(stretch => stretch.reversed()))
}
