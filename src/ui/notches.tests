// Places notches by the keys.
import /src/draft { Draft }
import /src/example
import /src/fixtures { points, spot }
import /src/path
import /src/pattern { Pattern }
import /src/units { Point }
import ./desk { Desk, escape, prose }

const draw_bib = "nBib\r t80 0\rt80 50\rt0 50\r\r"

fn with_bib() -> Desk {
  var user = Desk(Pattern.new())
  user.press(draw_bib)
  user
}

// Where the first piece's notches are in the size that's shown.
fn notches(user: Desk) -> List<Point> {
  all = Draft.new(user.state.garment, 0, user.state.size).edges.flat_map(edge => edge.notches)
  all.map(notch => Point { x: path.nearest_tenth(notch.at.x), y: path.nearest_tenth(notch.at.y) })
}

test "an answer replaces the edge's notches, 0 takes them off, and each is one undo" {
  var user = with_bib()
  screen = user.screen("\t\tk75 25 25\r")
  expect notches(user) == points("60 50; 20 50") and screen.count("◆") == 2
  expect prose(screen, :panel).contains("Notches at 25 75 %")
  expect not user.screen("\t").contains("Notches")

  user.select(spot(0, 2))
  expect user.screen("k10\r").count("◆") == 1 and notches(user) == points("72 50")
  user.press("u")
  expect notches(user) == points("60 50; 20 50")
  expect not user.screen("k 0 \r").contains("Notches")
    and user.state.garment == with_bib().state.garment
  user.press("u")
  expect notches(user) == points("60 50; 20 50")
}

test "any other answer is refused with a reason, and the question stays open" {
  var user = with_bib()
  user.press("k25\r")
  wrong = each("100", "-5", "12.5", "0 50", "top", "0 0", "+5", "20,60", "20%", "9".repeat(30))
  expect user.screen("k{wrong}\r").contains("Type whole numbers from 1 to 99")
  expect user.screen("{escape}k1 2 3 4 5 6 7 8 9 10 11\r").contains("You can place up to ten")
  expect user.state.prompt is not none and notches(user) == points("20 0")
}

test "the panel lists ten notches, the question shows them, and a blank answer keeps them" {
  var user = with_bib()
  ten = "1 10 20 30 40 50 60 70 80 99"
  expect prose(user.screen("k{ten}\r"), :panel).contains("Notches at {ten} %")
  placed = notches(user)
  expect [placed[0], placed[9]] == points("0.8 0; 79.2 0")

  screen = user.screen("k")
  expect screen.contains("Place notches: Bib 1-2") and screen.contains(ten)
  user.press(each("\r", " \r", "5{escape}"))
  expect user.state.prompt is none and notches(user) == placed
}

test "a notch keeps its share as the edge is moved and graded, and in a new size" {
  var user = with_bib()
  user.press("k25\r\tt120 0\rg10 0\r)Newborn\r")
  for wanted in points("25 0; 27.5 0; 30 0; 32.5 0; 35 0") {
    user.press(">")
    expect notches(user) == [wanted]
  }
}

test "k is refused on a fold, and on any edge of a seam" {
  var user = Desk(example.gown())
  (edge, reason) = each(
    (spot(0, 5), "An edge on a fold can't have notches."),
    (spot(0, 1), "That edge is in a seam"),
    (spot(1, 1), "That edge is in a seam"),
  )
  user.select(edge)
  expect user.screen("k").contains(reason) and user.state.prompt is none
}

const taken_off = "The notches that you placed there were taken off. Press u to bring them back."

test "splitting an edge or removing a corner takes off its notches, says so, and leaves the rest" {
  var user = with_bib()
  user.press("k25\r\t".repeat(4))
  expect user.screen("i").contains(taken_off) and notches(user) == points("80 12.5; 60 50; 0 37.5")
  expect not user.screen("i").contains("taken off")
  expect user.screen("uu\tx").contains(taken_off) and notches(user) == points("60 50; 0 37.5")
  expect not user.screen("x").contains("taken off") and notches(user) == points("60 50; 0 37.5")

  user.press("X" + draw_bib)
  expect notches(user) == []
}

test "a fold takes the notches off and says so, and only undo brings them back" {
  var user = Desk(example.gown())
  user.select(spot(1, 5))
  screen = user.screen("k20 60\rf")
  expect screen.contains(taken_off) and screen.contains("On the fold")
  expect user.state.garment.sewing.placed_notches.is_empty()
  expect prose(user.screen("u"), :panel).contains("Margin 20 mm Notches at 20 60 %")
  unfolded = user.screen("ff")
  expect not unfolded.contains("Notches") and not unfolded.contains("taken off")
}

test "pairing takes the notches off the band or its run, and says so" {
  var user = with_bib()
  user.select(spot(0, each(0, 1, 2)))
  user.press("k25\r")
  notched = copy user.state.garment
  user.select(spot(0, 0))
  expect not user.screen("s\t \t ").contains("taken off")
  expect user.screen("\r").contains(taken_off)
  expect notches(user) == points("15.4 0; 55.4 0; 80 25; 40 50")
  user.press("u")
  expect user.state.garment == notched
}
