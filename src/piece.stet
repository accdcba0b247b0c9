// One flat piece of a garment. Its outline is the stitching line.
import unicode
import ./curve { Bezier, Curve }
import ./path { Vec }
import ./refusal { Refusal }
import ./units { Coordinate, Mm, Point, Shift }

pub type Name = Text where not it.is_blank(), "can't be blank"

// Names an edge for as long as it exists, whatever is added or removed around it.
pub type EdgeId = distinct Int

// A corner, and the edge from it to the next corner. It has a place in each size, smallest first.
pub data Corner { places: List<Point>, edge: EdgeId, curve: Curve? = none }

pub data Piece { name: Name, corners: List<Corner> }
  where corners.size >= 3, "needs at least three corners"

pub fn read_name(text: Str) -> Name { Name.of(unicode.trim(text)) else fail Refusal.blank_name }

// Moves the corner in every size.
pub fn Corner.move_by(edit self, shift: Shift) {
  claim @places.size == old @places.size and @edge == old @edge and @curve == old @curve
  claim if succeeds {
    every size, place in @places { moves_by((old @places)[size], place, shift) }
  }

  claim succeeds == stays_on_board(old @places, shift)

  var places = List<Point>()
  for place in @places { places.push(place.moved(shift)) }
  @places = places
}

pub spec fn stays_on_board(places: [Point], shift: Shift) -> Bool {
  every place in places {
    -2000 <= place.x + shift.x <= 2000 and -2000 <= place.y + shift.y <= 2000
  }
}

// How far the corner moves from the size `step` to the next one.
pub fn Corner.growth(self, step: Size) -> Shift { @places[step].shift_to(@places[step + 1]) }

// Places the corner again so that it moves by `growth[step]` from each size to the next, and stays
// where it is in the base size.
pub fn Corner.grade(edit self, base: Size, growth: [Shift]) {
  require base < @places.size, growth.size == @places.size - 1

  claim @places.size == old @places.size and @places[base] == (old @places)[base]
  claim if succeeds {
    every step in 0..growth.size { moves_by(@places[step], @places[step + 1], growth[step]) }
  }

  claim if fails { @places == old @places }

  var places = copy @places
  for step in base..growth.size { places[step + 1] = places[step].moved(growth[step]) }
  for step in reverse 0..base {
    places[step] = places[step + 1].moved(growth[step].reversed())
  }

  @places = places
}

pub spec fn moves_by(from: Point, to: Point, shift: Shift) -> Bool {
  to.x - from.x == shift.x and to.y - from.y == shift.y
}

pub type End = smallest | largest

// Adds a place beyond that end, which carries on the step that's next to it.
fn Corner.extend(edit self, end: End) {
  require @places.size > 0

  claim if succeeds { is_extended(old self, self, end) }

  last = @places.size - 1
  if last == 0 { return @places.push(@places[0]) }
  match end {
    :smallest => @places.insert(0, @places[0].moved(@growth(0).reversed()))
    :largest => @places.push(@places[last].moved(@growth(last - 1)))
  }
}

// The old places are as they were, and the new step equals the one beside it, or is 0 if there's
// none.
spec fn is_extended(was: Corner, now: Corner, end: End) -> Bool {
  (count, places) = (was.places.size, now.places)
  now.edge == was.edge and now.curve == was.curve and places.size == count + 1 and match end {
    :smallest => places[1..] == was.places and is_even_at(places, 1)
    :largest => places[..count] == was.places and is_even_at(places, count - 1)
  }
}

// The steps into and out of this size are equal.
spec fn is_even_at(places: [Point], size: Int) -> Bool {
  if places.size == 2 { return places[0] == places[1] }
  0 < size < places.size - 1
    and places[size + 1].x - places[size].x == places[size].x - places[size - 1].x
    and places[size + 1].y - places[size].y == places[size].y - places[size - 1].y
}

pub fn Piece.add_size(edit self, end: End) {
  claim if succeeds { gains_size(old self, self, end) }

  for edit corner in @corners { corner.extend(end) }
}

pub spec fn gains_size(was: Piece, now: Piece, end: End) -> Bool {
  now.corners.size == was.corners.size
    and every j in 0..was.corners.size { is_extended(was.corners[j], now.corners[j], end) }
}

pub fn Piece.remove_size(edit self, size: Size) {
  claim loses_size(old self, self, size)

  for edit corner in @corners { _ = corner.places.remove(size) }
}

pub spec fn loses_size(was: Piece, now: Piece, size: Size) -> Bool {
  now.corners.size == was.corners.size
    and every j in 0..was.corners.size { lacks_size(was.corners[j], now.corners[j], size) }
}

spec fn lacks_size(was: Corner, now: Corner, size: Size) -> Bool {
  size < was.places.size
    and now.places == was.places[..size] + was.places[size + 1..]
    and now.edge == was.edge
    and now.curve == was.curve
}

pub fn Piece.after(self, corner: Size) -> Size { (corner + 1) % @corners.size }
pub fn Piece.before(self, corner: Size) -> Size { (corner + @corners.size - 1) % @corners.size }

// The edge that leaves a corner, in one size.
pub fn Piece.edge(self, corner: Size, size: Size) -> Bezier {
  claim is_at(result.start, @corners[corner].places[size])
  claim is_at(
    result.end,
    @corners[if corner == @corners.size - 1 { 0 } else { corner + 1 }].places[size],
  )

  start = path.of_point(@corners[corner].places[size])
  end = path.of_point(@corners[@after(corner)].places[size])
  Bezier.between(start, end, @corners[corner].curve)
}

spec fn is_at(at: Vec, place: Point) -> Bool {
  identical(at.x, F64(place.x)) and identical(at.y, F64(place.y))
}

// An edge's length along the stitching line, to the nearest tenth of a millimeter.
pub fn Piece.edge_length(self, corner: Size, size: Size) -> Mm {
  path.nearest_tenth(path.length(@edge(corner, size).flatten()))
}

fn nearest_point(at: Vec) -> Point {
  x = Coordinate.of(path.nearest_tenth(at.x)) else fail Refusal.off_the_board
  y = Coordinate.of(path.nearest_tenth(at.y)) else fail Refusal.off_the_board
  Point { x, y }
}

// Puts a corner in the middle of an edge, in every size. A curve keeps its shape in the base size.
pub fn Piece.split_edge(edit self, corner: Size, base: Size, new_edge: EdgeId) {
  var added = Corner { places: [], edge: new_edge }
  for size in 0..@corners[corner].places.size {
    added.places.push(nearest_point(@edge(corner, size).halves().0.end))
  }

  if @corners[corner].curve is not none {
    (first, second) = @edge(corner, base).halves()
    added.curve = second.to_curve()
    @corners[corner].curve = first.to_curve()
  }

  @corners.insert(corner + 1, added)
}

// The edge before the corner becomes a straight line to the corner after it.
pub fn Piece.remove_corner(edit self, corner: Size) {
  require @corners.size > 3

  @corners[@before(corner)].curve = none
  _ = @corners.remove(corner)
}
