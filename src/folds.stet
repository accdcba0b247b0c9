// What a fold does to the rest of its piece. There's no fabric beyond its line, so no corner may
// pass that line, and every margin stops at it.
part of draft

// How many millimeters a corner may be past a fold's line. Corners are rounded to a tenth, so the
// ones that were put on a slanted fold are a little off it. It covers a fold split in four.
const overshoot_slack = 0.5

fn Draft.passes_any_fold(self, outline: [Dot]) -> Bool {
  stretches(@edges).any(stretch => stretch.is_fold and @passes_fold(outline, stretch.side))
}

// A curve may go as far as the corners do, and no further.
fn Draft.passes_fold(self, outline: [Dot], fold: Side) -> Bool {
  outside_on_left = if @is_clockwise { fold } else { Side { from: fold.to, to: fold.from } }
  corners = @edges.map(edge => outside_on_left.distance_left(Dot.near(edge.line[0])))
  furthest = corners.max() else panic("a piece has corners")
  furthest > overshoot_slack or outline.any(dot => outside_on_left.distance_left(dot) > furthest)
}

// In millimeters. Less than this rounds to nothing.
const half_tenth = 0.05

// How far the margin reaches from a place on an edge, and the fold whose line stops it, if any
// does.
data MarginStop { reach: F64, fold: read Edge? = none }

fn Draft.margin_stop(self, edge: Edge, place: Station) -> MarginStop {
  var stop = MarginStop { reach: F64(edge.margin) }
  for fold in @edges {
    if not fold.is_fold { continue }
    middle = path.station(fold.line, 0.5)
    approach = @outward(place).dot(@outward(middle))
    room = max((middle.at - place.at).dot(@outward(middle)), 0.0)

    // A margin may run right along the line, where rounded corners can tilt it over by a hair.
    if approach * F64(edge.margin) >= half_tenth and room / approach < stop.reach {
      stop = MarginStop { reach: room / approach, fold }
    }
  }

  stop
}

pub fn Draft.margin_at(self, edge: Edge, place: Station) -> F64 { @margin_stop(edge, place).reach }

// The fold that cuts the margin short at a place, by enough to show in tenths.
fn Draft.fold_in_the_way(self, edge: Edge, place: Station) -> read Edge? {
  stop = @margin_stop(edge, place)
  if stop.fold is not none and path.nearest_tenth(stop.reach) < edge.margin {
    stop.fold
  } else {
    none
  }
}

// Any edge that meets a fold at a blunt corner loses some margin to it at that end. One that's
// short at its middle or beyond, or because of another fold, doesn't have the margin that it was
// given.
pub fn Draft.is_short_of_margin(self, edge: Edge) -> Bool {
  if not @edges.any(each => each.is_fold) { return false }

  // The middle is in neither half, so no fold is excused there. The walk along the halves can't see
  // to that, since it may step over the middle, and counts it in one half if it lands on it.
  @fold_in_the_way(edge, path.station(edge.line, 0.5)) is not none or @has_a_short_half(edge)
}

// Whether a fold is in the way anywhere along the edge. In each half, that excuses the fold that
// the half meets, and any that's in line with it.
fn Draft.has_a_short_half(self, edge: Edge) -> Bool {
  index = @edges.find_where(each => each.id == edge.id) else panic("it's an edge of this piece")
  places = edge.shape.stations()
  half = path.length(places.map(place => place.at)) / 2.0
  var walked = 0.0
  for i, place in places {
    if i > 0 { walked += (place.at - places[i - 1].at).length() }
    fold = @fold_in_the_way(edge, place) else continue
    neighbor = @edges[(index + if walked < half { -1 } else { 1 }).floor_mod(@edges.size)]
    if not (neighbor.is_fold and neighbor.is_in_line_with(fold)) { return true }
  }

  false
}

// How many millimeters two folds' corners may be off one line, for them to count as one fold. As
// with `overshoot_slack`, that's for the rounded corners of a slanted fold that has been split.
const in_line_slack = 0.5

fn Edge.is_in_line_with(self, other: Edge) -> Bool {
  ends =
    [@shape.start, @shape.end, other.shape.start, other.shape.end].sorted_by(at => at.dot(@chord()))
  ends.all(at => path.distance_to([ends[0], ends[3]], at) <= in_line_slack)
}
