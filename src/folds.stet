// What a fold does to the rest of its piece. There's no fabric beyond its line, so no corner may
// pass that line, and every margin stops at it.
part of draft

// Corners are rounded to a tenth, so the ones that were put on a slanted line are a little off it.
// This many millimeters covers a fold that's split in four.
const corner_slack = 0.5

// A curve may go as far as the corners do, and no further.
fn Draft.passes_fold(self, outline: [Dot], fold: Side) -> Bool {
  outside_on_left = if @is_clockwise { fold } else { Side { from: fold.to, to: fold.from } }
  corners = @edges.map(edge => outside_on_left.distance_left(Dot.near(edge.line[0])))
  furthest = corners.max() else panic("a piece has corners")
  furthest > corner_slack or outline.any(dot => outside_on_left.distance_left(dot) > furthest)
}

// In millimeters. Less than this rounds to nothing.
const half_tenth = 0.05

// How far the margin reaches from a place on an edge, and the fold whose line stops it, if any
// does.
fn Draft.margin_stop(self, edge: Edge, place: Station) -> (F64, read Edge?) {
  var reach = F64(edge.margin), stop: read Edge? = none
  for fold in @edges {
    if not fold.is_fold { continue }
    middle = path.station(fold.line, 0.5)
    approach = @outward(place).dot(@outward(middle))
    room = max((middle.at - place.at).dot(@outward(middle)), 0.0)

    // A margin may run right along the line, where rounded corners can tilt it over by a hair.
    if approach * F64(edge.margin) >= half_tenth and room / approach < reach {
      (reach, stop) = (room / approach, fold)
    }
  }

  (reach, stop)
}

pub fn Draft.margin_at(self, edge: Edge, place: Station) -> F64 { @margin_stop(edge, place).0 }

// The fold that cuts the margin short at a place, by enough to show in tenths.
fn Draft.fold_in_the_way(self, edge: Edge, place: Station) -> read Edge? {
  (reach, stop) = @margin_stop(edge, place)
  if stop is not none and path.nearest_tenth(reach) < edge.margin { stop } else { none }
}

// Any edge that meets a fold at a blunt corner loses some margin to it at that end. One that's
// short at its middle or beyond, or because of another fold, doesn't have the margin that it was
// given.
pub fn Draft.is_short_of_margin(self, edge: Edge) -> Bool {
  if not @edges.any(each => each.is_fold) { return false }
  if @fold_in_the_way(edge, path.station(edge.line, 0.5)) is not none { return true }

  index = @edges.find_where(each => each.id == edge.id) else panic("it's an edge of this piece")
  places = edge.shape.stations()
  half = path.length(places.map(place => place.at)) / 2.0
  var walked = 0.0
  for i, place in places {
    if i > 0 { walked += (place.at - places[i - 1].at).length() }
    fold = @fold_in_the_way(edge, place) else continue
    neighbor = @edges[(index + if walked < half { -1 } else { 1 }).floor_mod(@edges.size)]
    if not (neighbor.is_fold and neighbor.is_in_line_with(fold)) { return true }
  }

  false
}

// The parts of a fold that has been split are still one fold.
fn Edge.is_in_line_with(self, other: Edge) -> Bool {
  ends =
    [@shape.start, @shape.end, other.shape.start, other.shape.end].sorted_by(at => at.dot(@chord()))
  ends.all(at => path.distance_to([ends[0], ends[3]], at) <= corner_slack)
}
