import /src/fixtures { points, sewn_panels, spot, two_panels }
import /src/pattern { Pattern }
import /src/units { Point }
import ./desk { Desk, down, escape, left, right, up }

fn outline(user: Desk, size: Size) -> List<Point> {
  user.state.garment.pieces[user.state.spot.piece].corners.map(corner => corner.places[size])
}

test "a piece is drawn with the arrows and by typing" {
  var user = Desk(Pattern.new())
  user.press("nquilt\r  4{right}{right}2{up} {up} \x7ft10 30.5\r\r")
  expect outline(user, 0) == points("0 0; 40 1; 10 30.5")
  expect user.screen("").lines()[0].contains("quilt") and not user.session.has_quit()
}

test "going back to the first corner closes the piece, and two corners don't" {
  var user = Desk(Pattern.new())
  expect user.screen("nHat\r t50 0\r\r").contains("at least three corners")
  user.press("t0 50\rt0 0\r\r")
  expect outline(user, 0) == points("0 0; 50 0; 0 50")
}

test "corners are moved, added and removed" {
  var user = Desk(two_panels())
  user.press("{left}{down}\tt110 0\ri")
  expect outline(user, 0) == points("-5 -5; 110 0; 105 75; 100 150; 0 150")
  user.press("\t\tx")
  expect outline(user, 3) == points("-5 -5; 110 0; 105 75; 100 150") and user.state.spot.corner == 3
}

test "a wrong answer stays to be corrected, and Esc or a blank one changes nothing" {
  var user = Desk(two_panels())
  expect user.screen("t12").contains("Move the corner")
  expect user.screen("\r").contains("Type two lengths")
  user.press(" 3\rt9 9{escape}t\r")
  expect outline(user, 0)[0] == Point { x: 12, y: 3 } and user.state.prompt is none
}

test "undo brings back a removed piece and its seam, and redo removes them again" {
  var user = Desk(sewn_panels())
  user.press("]XX")
  expect user.screen("").contains("Press n to draw")
  user.press("uu")
  expect user.state.garment == sewn_panels() and user.state.spot == spot(1, 0)
  expect user.screen("u").contains("nothing to undo")

  user.press("r")
  expect user.state.garment.pieces.size == 1
  expect user.screen("{up}r").contains("nothing to redo")
}

test "the example only fills an empty pattern" {
  var user = Desk(two_panels())
  user.press("e")
  expect user.state.garment == two_panels()
  user.press("XXe")
  expect user.state.garment == example.gown()
}

test "an edge is bent by both handles or by one, and made straight again" {
  var user = Desk(two_panels())
  screen = user.screen("\tc4{right}\t{up}")
  expect screen.contains("First handle reaches 20 70") and screen.contains("Second reaches 20 -50")
  expect user.screen("t30 45 30 -45\r\r").contains("curved, 158.9 mm")
  expect user.screen("ct0 999 0 0\r").contains("can't reach further")
  expect user.screen("{escape}{escape}l").contains("straight, 150 mm")
}

test "a corner is graded at every step or at one, and the base stays put in whatever size is shown" {
  var user = Desk(two_panels())
  expect user.screen("\t<<g5 0\r").contains("Moves 5 0 per size")
  expect user.screen("G").contains("500 g to 1000 g")
  expect user.screen("2 1\r").contains("Moves 2 1 to 1000 g")
  expect user.state.garment.corner(spot(0, 1)).places == points("93 -1; 95 0; 100 0; 105 0")
}

test "sizes are added, renamed and removed" {
  var user = Desk(two_panels())
  user.press("(400 g\rB)Newborn\r<D<RSmall\r")
  expect user.state.garment.sizes == ["400 g", "500 g", "1000 g", "Small", "Newborn"]
  expect user.screen("DDDDD").contains("That's the base size")
  expect user.screen("g").contains("only one size")
}
