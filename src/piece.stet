// One flat piece of a garment. Its outline is the stitching line.
import unicode
import ./refusal { Refusal }
import ./units { Point, Shift }

pub type Name = Text where not it.is_blank(), "can't be blank"

// Names an edge for as long as it exists, whatever is added or removed around it.
pub type EdgeId = distinct Int

// A corner, and the edge from it to the next corner. It has a place in each size, smallest first.
pub data Corner { places: List<Point>, edge: EdgeId }

pub data Piece { name: Name, corners: List<Corner> }
  where corners.size >= 3, "needs at least three corners"

pub fn read_name(text: Str) -> Name { Name.of(unicode.trim(text)) else fail Refusal.blank_name }

// Moves the corner in every size.
pub fn Corner.move_by(edit self, shift: Shift) {
  var places = List<Point>()
  for place in @places { places.push(place.moved(shift)) }
  @places = places
}

pub fn Piece.after(self, corner: Size) -> Size { (corner + 1) % @corners.size }
pub fn Piece.before(self, corner: Size) -> Size { (corner + @corners.size - 1) % @corners.size }
