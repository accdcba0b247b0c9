import json
import random
import /src/draft { Draft }
import /src/findings
import /src/fixtures { points, sewn_panels, spot, two_panels }
import /src/pattern { Pattern }
import /src/print/pages
import /src/units { Point }
import ./desk { Desk, down, drawing, escape, left, right, squeezed_lines, up }

fn outline(user: Desk, size: Size) -> List<Point> {
  user.state.garment.pieces[user.state.spot.piece].corners.map(corner => corner.places[size])
}

test "a piece is drawn with the arrows and by typing" {
  var user = Desk(Pattern.new())
  user.press("nquilt\r  4{right}{right}2{up} {up} \x7ft10 30.5\r\r")
  expect outline(user, 0) == points("0 0; 40 1; 10 30.5")
  expect user.screen("").lines()[0].contains("quilt") and not user.session.has_quit()
}

test "going back to the first corner closes the piece, and two corners don't" {
  var user = Desk(Pattern.new())
  expect user.screen("nHat\r t50 0\r\r").contains("at least three corners")
  user.press("t0 50\rt0 0\r\r")
  expect outline(user, 0) == points("0 0; 50 0; 0 50")
}

test "corners are moved, added and removed" {
  var user = Desk(two_panels())
  user.press("{left}{down}\tt110 0\ri")
  expect outline(user, 0) == points("-5 -5; 110 0; 105 75; 100 150; 0 150")
  user.press("\t\tx")
  expect outline(user, 3) == points("-5 -5; 110 0; 105 75; 100 150") and user.state.spot.corner == 3
}

test "a wrong answer stays to be corrected, and Esc or a blank one changes nothing" {
  var user = Desk(two_panels())
  expect user.screen("t12").contains("Move the corner")
  expect user.screen("\r").contains("Type two lengths")
  user.press(" 3\rt9 9{escape}t\r")
  expect outline(user, 0)[0] == Point { x: 12, y: 3 } and user.state.prompt is none
}

test "undo brings back a removed piece and its seam, and redo removes them again" {
  var user = Desk(sewn_panels())
  user.press("]XX")
  expect user.screen("").contains("Press n to draw")
  user.press("uu")
  expect user.state.garment == sewn_panels() and user.state.spot == spot(1, 0)
  expect user.screen("u").contains("nothing to undo")

  user.press("r")
  expect user.state.garment.pieces.size == 1
  expect user.screen("{up}r").contains("nothing to redo")
}

test "the example only fills an empty pattern" {
  var user = Desk(two_panels())
  user.press("e")
  expect user.state.garment == two_panels()
  user.press("XXe")
  expect user.state.garment == example.gown()
}

test "the example brings its own sizes, paper and usual margin, and one undo takes them back" {
  var user = Desk(Pattern.new())
  user.press("w(400 g\rM1,200\r")
  own = copy user.state.garment
  expect own.sizes.size == 5 and own.paper == :letter and own.sewing.usual_margin == 1.2

  user.press("e")
  gown = copy user.state.garment
  expect gown.sizes == ["500 g", "1000 g", "1500 g", "2000 g"]
  expect gown.paper == :a4 and gown.sewing.usual_margin == 6
  user.press("u")
  expect user.state.garment == own
}

test "an edge is bent by both handles or by one, and made straight again" {
  var user = Desk(two_panels())
  screen = user.screen("\tc4{right}\t{up}")
  expect screen.contains("First handle reaches 20 70") and screen.contains("Second reaches 20 -50")
  expect user.screen("t30 45 30 -45\r\r").contains("curved, 158.9 mm")
  expect user.screen("ct0 999 0 0\r").contains("can't reach further")
  expect user.screen("{escape}{escape}l").contains("straight, 150 mm")
}

test "a corner is graded at every step or at one, and the base stays put in whatever size is shown" {
  var user = Desk(two_panels())
  expect user.screen("\t<<g5 0\r").contains("Moves 5 0 per size")
  expect user.screen("G").contains("500 g to 1000 g")
  expect user.screen("2 1\r").contains("Moves 2 1 to 1000 g")
  expect user.state.garment.corner(spot(0, 1)).places == points("93 -1; 95 0; 100 0; 105 0")
}

test "sizes are added, renamed and removed" {
  var user = Desk(two_panels())
  user.press("(400 g\rB)Newborn\r<D<RSmall\r")
  expect user.state.garment.sizes == ["400 g", "500 g", "1000 g", "Small", "Newborn"]
  expect user.screen("DDDDD").contains("That's the base size")
  expect user.screen("g").contains("only one size")
}

test "two edges are paired, and the seam's notches, margin and allowance are set from either" {
  var user = Desk(two_panels())
  expect user.screen("\ts").contains("Select the edge that Front 2-3 is sewn to")
  expect user.screen("\r").contains("sewn to itself")
  expect user.screen("]\x1b[Z\r").contains("Seam A: Front 2-3 to Back 4-1")

  screen = user.screen("++-m4\ra0.5\r[\t")
  expect screen.contains("2 notches, 0.5 mm allowed") and screen.contains("Margin 4 mm")
  expect user.screen("mu\rM5\r").contains("Margin 5 mm")
  expect user.screen("S").contains("Not paired")
}

test "no key gives a fold a margin, a curve or a seam" {
  var user = Desk(two_panels())
  expect user.screen("m10\rf").contains("On the fold, so no margin")
  expect user.screen("m").contains("never gets a margin")
  expect user.screen("c").contains("has to be straight")
  expect user.screen("s").contains("isn't sewn")
  expect user.screen("\ts\x1b[Z\r").contains("isn't sewn")
}

test "a corner at the end of a fold isn't removed until the edge is taken off the fold" {
  var user = Desk(example.gown())
  user.select(spot(0, each(5, 0)))
  expect user.screen("x")
    .contains("An edge at that corner is on a fold. Take it off the fold first.")
  expect user.state.garment == example.gown() and user.screen("u").contains("nothing to undo")

  user.select(spot(0, 5))
  user.press("fx")
  expect user.state.garment.pieces[0].corners.size == 5
}

test "a corner between two folds is removed, and leaves one fold" {
  var user = Desk(example.gown())
  user.select(spot(0, 5))
  user.press("i")
  expect user.state.garment.sewing.folds.size == 2
  user.press("x")
  expect user.state.garment == example.gown()
}

test "a corner between two folds that aren't in line leaves one straight fold, which prints" {
  var user = Desk(Pattern.new())
  user.press(drawing("Bib", "0 0; 80 0; 80 50; 0 50") + "f\tfx")
  bib = user.state.garment
  expect outline(user, 0) == points("0 0; 80 50; 0 50")
  expect bib.sewing.folds.keys() == [bib.edge_at(spot(0, 0))]
  pdf = pages.print(bib, "Bib", each(0..4)).pdf
  expect pdf.count("(PLACE ON FOLD)") == 1 and pdf.count("(6 mm)") == 2
}

test "a corner that can't be removed gives a seam as the reason first, and a fold last" {
  var user = Desk(Pattern.new())
  user.press(drawing("Gore", "0 0; 60 0; 30 70"))
  expect user.screen("fx").contains("A piece needs at least three corners.")
  expect user.screen("\ts\t\r\tx").contains("An edge at that corner is in a seam. Unpair it first.")
  expect user.state.spot == spot(0, 0)
}

test "a mismatch is flagged as soon as it's made, and cleared when it's undone" {
  var user = Desk(sewn_panels())
  expect user.screen("\t\tg0 1.5\r").contains("Seams don't match (v lists them): A in 500 g\n")
  rows = squeezed_lines(user.screen("v"))
  expect rows.has("│ 500 g 147.0 150.0 3.0 ✗ │") and rows.has("│ 2000 g 151.5 150.0 1.5 ✓ │")
  expect not user.screen("qu").contains("✗")
}

test "the report scrolls to the last seam" {
  var user = Desk(example.gown())
  expect user.screen("v").contains("A: Front 2-3") and not user.screen("").contains("E: Sleeve")
  expect user.screen("\x1b[F").contains("E: Sleeve 2-3 to Sleeve 5-1")
}

test "a discarded sketch can be brought back" {
  var user = Desk(Pattern.new())
  expect user.screen("nHat\r t50 0\r{escape}").contains("Press n to draw")
  expect user.screen("nHat\r t50 0\rt0 50\r{escape}").contains("Discarded")
  expect user.state.garment.pieces.is_empty()
  user.press("r")
  expect outline(user, 0) == points("0 0; 50 0; 0 50")
}

test "the help fits the screen" {
  var user = Desk(Pattern.new())
  screen = user.screen("?")
  expect screen.contains("Space adds") and screen.contains("Backspace") and screen.contains("%")
  expect screen.contains("k     place notches")
  expect screen.contains("quit") and screen.contains("US Letter") and not screen.contains("…")
}

const gestures: List<Text> = [
  "\t",
  "\t\t",
  "]",
  "<",
  ">",
  "o",
  "z",
  up,
  down,
  left,
  right,
  "1",
  "4",
  "\r",
  "\r",
  escape,
  escape,
  " ",
  "\x7f",
  "nBib\r t60 0\rt0 60\r\r",
  "nCap\r",
  "NTop\r",
  "X",
  "e",
  "t0 0\r",
  "t1999 40\r",
  "i",
  "x",
  "c",
  "c4{up}\r",
  "l",
  "s",
  "s]\r",
  "s\t\r",
  "s] \t ",
  "s]\t\t\t\t  [ \r",
  "S",
  "f",
  "+",
  "-",
  "k20 60\r",
  "k0\r",
  "a0\r",
  "%85\r",
  "m0\r",
  "m30\r",
  "M3\r",
  "g9 -30\r",
  "G-70 5\r",
  "(a\r",
  ")b\r",
  "Rc\r",
  "D",
  "B",
  "w",
  "v",
  "?",
  "u",
  "r",
]

fn expect_folds_bare_and_partners_alike(garment: Pattern, size: Size) {
  drafts = List.filled_by(garment.pieces.size, index => Draft.new(garment, index, size))
  edges = Map.of(drafts.flat_map(drafted => drafted.edges), edge => (edge.id, edge))
  for fold in garment.sewing.folds {
    expect edges[fold].margin == 0 and edges[fold].notches.is_empty()
  }

  for seam in garment.sewing.seams {
    (band, run) = (edges[seam.band], seam.run.map(id => edges[id]))
    expect band.notches.size == run.sum(edge => edge.notches.size)
    expect run.all(edge => edge.margin == band.margin)
  }
}

test "whatever keys are pressed, the rules hold, the file reads back, and all can be undone" {
  set_time_limit(120s)
  var user = Desk(example.gown()), rng = random.new(u64(each(0..12)))
  for _ in 0..150 {
    user.press(gestures[rng.below(gestures.size)])
    garment = user.state.garment
    expect_folds_bare_and_partners_alike(garment, user.state.size)
    expect user.state.found.value == findings.by_size(garment)
    expect json.try_decode<Pattern>(json.encode(garment)) == garment
  }

  loop {
    user.state.undo() catch _ { break }
  }

  expect user.state.garment == example.gown()
}

test "both edges have the usual margin once their seam is unpaired, or the other's piece is removed" {
  var user = Desk(two_panels())
  user.press("m0\r]m0\rs[\r")
  user.press(each("", "]"))
  expect user.screen("S").contains("Margin 6 mm") and user.screen("]").contains("Margin 6 mm")

  user.press("u")
  screen = user.screen("X")
  expect screen.contains("Margin 6 mm") and screen.contains("Not paired")
}
