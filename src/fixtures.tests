// Small patterns for the tests to share.
import ./curve { Curve, Handle }
import ./example
import ./pattern { Pattern, Spot }
import ./units { Point, Shift }

// Reads corners such as "0 0; 10 0; 0 10".
pub fn points(text: Str) -> List<Point> {
  text.split(';').map(pair => units.read_point(pair) catch _ { panic("{pair} isn't a point") })
}

pub fn spot(piece: Size, corner: Size) -> Spot { Spot { piece, corner } }

// The letter of the seam at this position. The tests don't ask the program for it.
pub fn letter(seam: Size) -> Text { "ABCDEFGHIJKLMNOPQRSTUVWXYZ"[seam..seam + 1] }

// Bows an upright edge out to the right.
pub const bulge = Curve { start: Handle { x: 0.2, y: 0.3 }, end: Handle { x: 0.2, y: -0.3 } }

// The corners of trouser legs. The inside of one leg is at x = 50, and the inside of the other runs
// from `top` down to `foot`.
pub fn tapered_legs(top: Str, foot: Str) -> Text {
  "0 0; 50 0; 50 70; {top} 70; {foot} 0; 120 0; 120 150; 0 150"
}

pub fn legs(inside: Str) -> Text { tapered_legs(inside, inside) }

// A Front and a Back, each 100 mm wide and 150 mm tall. Their edges are the bottom, the right, the
// top and the left.
pub fn two_panels() -> Pattern {
  var panels = Pattern.new()
  panels.add_piece("Front", points("0 0; 100 0; 100 150; 0 150"))
  panels.add_piece("Back", points("0 0; 100 0; 100 150; 0 150"))
  panels
}

// The Front's right edge is sewn to the Back's left.
pub fn sewn_panels() -> Pattern {
  var panels = two_panels()
  panels.pair(spot(0, 1), [spot(1, 3)])
  panels
}

// The example gown, with a Band that's sewn around its neck at 85 percent, and is graded to fit.
pub fn gown_with_neckband() -> Pattern {
  var gown = example.gown()
  gown.add_piece("Band", points("0 0; 128 0; 128 20; 0 20"))
  gown.pair(spot(3, 0), [spot(1, 4), spot(0, 4), spot(0, 4), spot(1, 4)])
  gown.set_percent(spot(3, 0), 85)
  for corner in [1, 2] { gown.grade(spot(3, corner), none, Shift { x: 9, y: 0 }) }
  gown
}
