// One flat piece of a garment. Its outline is the stitching line.
import unicode
import ./refusal { Refusal }
import ./units { Point, Shift }

pub type Name = Text where not it.is_blank(), "can't be blank"

// Names an edge for as long as it exists, whatever is added or removed around it.
pub type EdgeId = distinct Int

// A corner, and the edge from it to the next corner. It has a place in each size, smallest first.
pub data Corner { places: List<Point>, edge: EdgeId }

pub data Piece { name: Name, corners: List<Corner> }
  where corners.size >= 3, "needs at least three corners"

pub fn read_name(text: Str) -> Name { Name.of(unicode.trim(text)) else fail Refusal.blank_name }

// Moves the corner in every size.
pub fn Corner.move_by(edit self, shift: Shift) {
  var places = List<Point>()
  for place in @places { places.push(place.moved(shift)) }
  @places = places
}

// How far the corner moves from the size `step` to the next one.
pub fn Corner.growth(self, step: Size) -> Shift { @places[step].shift_to(@places[step + 1]) }

// Places the corner again so that it moves by `growth[step]` from each size to the next, and stays
// where it is in the base size.
pub fn Corner.grade(edit self, base: Size, growth: [Shift]) {
  require base < @places.size, growth.size == @places.size - 1

  claim @places.size == old @places.size and @places[base] == (old @places)[base]
  claim if succeeds {
    every step in 0..growth.size { moves_by(@places[step], @places[step + 1], growth[step]) }
  }

  claim if fails { @places == old @places }

  var places = copy @places
  for step in base..growth.size { places[step + 1] = places[step].moved(growth[step]) }
  for step in reverse 0..base {
    places[step] = places[step + 1].moved(growth[step].reversed())
  }

  @places = places
}

spec fn moves_by(from: Point, to: Point, shift: Shift) -> Bool {
  to.x - from.x == shift.x and to.y - from.y == shift.y
}

pub type End = smallest | largest

// Adds a place beyond that end, which carries on the step that's next to it.
pub fn Corner.extend(edit self, end: End) {
  last = @places.size - 1
  if last == 0 { return @places.push(@places[0]) }
  match end {
    :smallest => @places.insert(0, @places[0].moved(@growth(0).reversed()))
    :largest => @places.push(@places[last].moved(@growth(last - 1)))
  }
}

pub fn Piece.after(self, corner: Size) -> Size { (corner + 1) % @corners.size }
pub fn Piece.before(self, corner: Size) -> Size { (corner + @corners.size - 1) % @corners.size }
