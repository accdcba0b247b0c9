// Lengths and positions as the user types them: exact tenths of a millimeter, with y upward.
import json { Json }
import ./refusal { Refusal }

pub type Mm = Decimal(1)

// The board reaches 2 m from its middle. That's far more than a garment needs, and it keeps a
// slipped digit from becoming a million pages.
pub type Coordinate = Mm where -2000 <= it <= 2000

// As far as one point of the board can be from another, along one axis.
pub type Distance = Mm where -4000 <= it <= 4000

pub type Length = Distance where it >= 0

pub data Point { x: Coordinate, y: Coordinate }
pub data Shift { x: Distance, y: Distance }

pub Point is Json

pub Point is Shown {
  fn text(self) -> Text { "{typed(@x)} {typed(@y)}" }
}

pub Shift is Shown {
  fn text(self) -> Text { "{typed(@x)} {typed(@y)}" }
}

// Writes a length as a person would type it, with no ".0".
pub fn typed(length: Mm) -> Text { length.text().without_trailing_zeros() }

pub fn Point.moved(self, shift: Shift) -> Point {
  x = Coordinate.of(@x + shift.x) else fail Refusal.off_the_board
  y = Coordinate.of(@y + shift.y) else fail Refusal.off_the_board
  Point { x, y }
}

pub fn Point.shift_to(self, other: Point) -> Shift { Shift { x: other.x - @x, y: other.y - @y } }

pub fn Shift.reversed(self) -> Shift { Shift { x: -@x, y: -@y } }

// Reads lengths that have spaces between them. A comma is a decimal point, as it is in much of the
// world, so "2,5" is never taken for two numbers.
pub fn read_lengths(text: Str) -> List<Distance> {
  var lengths = List<Distance>()
  for word in text.words() {
    length = Mm.read(word.trim_suffix(",").replace(",", ".")) else fail Refusal.not_a_length
    lengths.push(Distance.of(length) else fail Refusal.off_the_board)
  }

  lengths
}

pub fn read_shift(text: Str) -> Shift {
  [x, y] = read_lengths(text) else fail Refusal.not_two_lengths
  Shift { x, y }
}

pub fn read_point(text: Str) -> Point { Point { x: 0, y: 0 }.moved(read_shift(text)) }

pub fn read_length(text: Str) -> Length {
  [length] = read_lengths(text) else fail Refusal.not_one_length
  Length.of(length) else fail Refusal.not_one_length
}
