// test/pages.py reads the built program's pages back, tapes them together and measures them.
import /src/curve { Bezier }
import /src/example
import /src/fixtures { gown_with_neckband, legs, points, sewn_panels, spot }
import /src/path { vec }
import /src/piece { Name }
import /src/units { Length, Shift, typed }
import ./taping

fn printed(garment: Pattern, size: Size) -> Printout { print(garment, "Gown", size) }

test "a size's pages name it and its pieces, and mark the fold" {
  pages = printed(example.gown(), 0)
  expect pages.page_count == 3
  expect pages.pdf.contains(
    each(`(Gown \267 500 g \267 page 2 of 3)`, "(Sleeve)", "(PLACE ON FOLD)")
  )
  expect not pages.pdf.contains("Tape") and not pages.pdf.contains("CHECK")
}

test "a mismatch is on every page and both edges, in just the sizes that have it" {
  var garment = sewn_panels()
  garment.grade(spot(0, 2), 2, Shift { x: 0, y: 3 })
  expect not printed(garment, each(0, 1, 2)).pdf.contains("mm too")

  pages = printed(garment, 3)
  expect pages.pdf.count("don't match in this size: A") == pages.page_count

  // The taller Front is drawn first.
  (front, some(back)) = pages.pdf.cut_text("(Front)") else panic("it's named")
  expect front.contains("3 mm too long") and back.contains("3 mm too short")
}

test "each page of a large piece names its neighbors" {
  var blanket = Pattern.new()
  blanket.add_piece("Blanket", points("0 0; 400 0; 400 400; 0 400"))
  pages = printed(blanket, 0)
  expect pages.page_count == 6
  expect [1, 2, 3, 4, 5, 6].map(n => pages.pdf.count("to page {n})")) == [2, 3, 2, 2, 3, 2]
}

test "a size with a piece that can't be cut out isn't printed" {
  var garment = sewn_panels()
  for corner in [1, 2] { garment.grade(spot(1, corner), none, Shift { x: 60, y: 0 }) }
  expect printed(garment, 0) fails Unprintable { reason: "Back: grading has turned it inside out" }
  expect printed(garment, 1).page_count == 1
}

// The top half of its left side is on the fold, and the bottom half is in line with that.
fn half_open_back() -> Pattern {
  var garment = Pattern.new()
  garment.add_piece("Back", points("0 0; 80 0; 80 100; 0 100; 0 50"))
  garment.place_on_fold(spot(0, 3))
  garment
}

test "a seam that a fold leaves no margin for isn't printed" {
  var garment = half_open_back()
  garment.add_piece("Placket", points("0 0; 50 0; 0 30"))
  garment.pair(spot(0, 4), [spot(1, 0)])
  expect printed(garment, 0) fails Unprintable {
    reason: "Back: a seam is too near its fold to have its margin",
  }
}

test "a free edge that a fold leaves no margin for isn't labeled as having one" {
  pages = printed(half_open_back(), 0)
  expect pages.pdf.count("(6 mm)") == 3 and pages.pdf.contains("(margin stops at the fold)")
}

// Why each size is refused, or "" for one that prints.
fn refusals(garment: Pattern) -> List<Text> {
  List.filled_by(garment.sizes.size, size => {
    _ = printed(garment, size) catch e { return e.reason }
    ""
  })
}

fn sew_to_strip(edit garment: Pattern, corner: Size, length: Int) {
  garment.add_piece("Strip", points("0 0; {length} 0; {length} 20; 0 20"))
  garment.pair(spot(1, 0), [spot(0, corner)])
}

// Its edge 3-4 is beside the fold's line, and doesn't meet the fold.
fn leg() -> Pattern {
  var garment = Pattern.new()
  garment.add_piece("Leg", points("0 150; 0 100; 20 90; 20 0; 80 0; 80 150"))
  garment.place_on_fold(spot(0, 0))
  garment
}

fn bowed_leg(bow: F64) -> Pattern {
  var garment = leg()
  straight = garment.pieces[0].edge(2, garment.base)
  bowed = Bezier { ..straight, start_reach: vec(-bow, -10.0), end_reach: vec(10.0, 30.0) }
  garment.set_curve(spot(0, 2), bowed.to_curve())
  garment
}

const near_fold = "Leg: a seam is too near its fold to have its margin"

test "a seam that bows toward a fold's line isn't printed, and as a free edge it's labeled" {
  var garment = bowed_leg(48.0)
  sew_to_strip(edit garment, 2, 106)
  expect refusals(garment) == List<Text>.filled(4, near_fold)

  garment.release(spot(0, 2))
  [sheet] =
    taping.tape_together(taping.read_pages(printed(garment, each(0..4)).pdf)) else panic("one page")
  expect sheet.marks.words.map(words => words.text)[..3]
    == ["PLACE ON FOLD", "6 mm", "margin stops at the fold"]
}

test "a seam that passes 8.6 mm from a fold's line may have a margin of just that much" {
  (margin, reason): (Length, Str) = each((8, ""), (8.6, ""), (8.7, near_fold), (9, near_fold))
  var garment = bowed_leg(30.0)
  sew_to_strip(edit garment, 2, 97)
  garment.set_margin(spot(0, 2), margin)
  expect refusals(garment) == List<Text>.filled(4, reason)
}

test "a seam whose end is graded up to a fold's line isn't printed in that size" {
  var garment = leg()
  sew_to_strip(edit garment, 2, 90)
  garment.grade(spot(0, 3), none, Shift { x: 9, y: 0 })
  expect refusals(garment) == [near_fold, "", "", ""]
}

test "a V neck may be short of margin where it meets its fold, even if that's been split" {
  var garment = Pattern.new()
  garment.add_piece("Vest", points("0 100; 0 0; 80 0; 80 150; 30 150"))
  garment.place_on_fold(spot(0, 0))
  sew_to_strip(edit garment, 4, 58)
  for _ in 0..each(0..3) { garment.split_edge(spot(0, 0)) }
  expect printed(garment, each(0..4)).pdf.count(`(A \267 6 mm)`) == 2
}

test "a seam that meets one fold is refused if another fold cuts it short" {
  (height, length, reason): (Int, Int, Text) =
    each((3, 70, "Quarter: a seam is too near its fold to have its margin"), (9, 68, ""))
  var garment = Pattern.new()
  garment.add_piece("Quarter", points("0 100; 100 100; 100 0; 60 0; 60 40; 0 {height}"))
  for corner in [2, 5] { garment.place_on_fold(spot(0, corner)) }
  sew_to_strip(edit garment, 4, length)
  expect refusals(garment) == List.filled(4, reason)
}

// Each corner is graded as the same one of `steps` says.
fn graded(name: Name, corners: Str, steps: Str) -> Pattern {
  var garment = Pattern.new()
  garment.add_piece(name, points(corners))
  for corner, step in points(steps) {
    garment.grade(spot(0, corner), none, Shift { x: step.x, y: step.y })
  }

  garment
}

fn body(height: Str, step: Int) -> Pattern {
  corners = "0 0; 100 0; 100 50; 110 {height}; 110 100; 0 100"
  graded("Body", corners, "0 0; 0 0; 0 0; {step} 0; {step} 0")
}

test "a side that steps in where it stepped out isn't inside out" {
  expect refusals(body("54", each(8, 12))) == ["", "", "", ""]
}

test "an edge whose corners pass within 1 mm of each other has shrunk past nothing" {
  (height, reason): (Str, Text) =
    each(("50", "Body: {inside_out}"), ("51", "Body: {inside_out}"), ("51.1", ""))
  expect refusals(body(height, 8)) == [reason, "", "", ""]
}

test "a tab that's mirrored, or turned right around, is inside out" {
  tab = each(
    graded("Tab", "0 0; 100 0; 100 10; 0 10", "0 0; 0 0; 0 6; 0 6"),
    graded("Tab", "0 0; 20 0; 20 10; 0 10", "0 0; 12 0; 12 6; 0 6"),
  )
  expect refusals(tab) == ["Tab: {inside_out}", "", "", ""]
}

test "the base is never inside out, so a mirrored base has the other sizes refused" {
  var tab = graded("Tab", "0 0; 100 0; 100 10; 0 10", "0 0; 0 0; 0 6; 0 6")
  tab.set_base(0)
  expect refusals(tab) == ["", "Tab: {inside_out}", "Tab: {inside_out}", "Tab: {inside_out}"]
}

const inside_out = "grading has turned it inside out"

fn trousers(inside: Str) -> Pattern {
  var garment = Pattern.new()
  for _ in 0..2 { garment.add_piece("Legs", points(legs(inside))) }
  garment.pair(spot(0, 1), [spot(1, 1)])
  garment
}

const too_narrow = "Legs: a seam is in a gap too narrow for its margin"

test "a seam between legs that leave no room for both margins isn't printed" {
  expect printed(trousers(each("58", "62")), each(0..4)) fails Unprintable { reason: too_narrow }
}

test "a free edge between such legs isn't labeled as having a margin" {
  var garment = Pattern.new()
  garment.add_piece("Legs", points(legs("58")))
  pages = printed(garment, 0)
  expect pages.pdf.count("(no room for margin)") == 2 and pages.pdf.count("(6 mm)") == 6
}

test "with a tenth to spare, the legs print with a cutting line between them" {
  (inside, margin): (Str, Length) = each(("62.1", 6), ("58", 3.9))
  var garment = trousers(inside)
  garment.set_usual_margin(margin)
  size = each(0..4)
  expect printed(garment, size).pdf.count("(A \\267 {typed(margin)} mm)") == 2

  cut = Draft.new(garment, 0, size).cutting_lines()[0]
  expect path.distance_to(cut, vec(50.0 + F64(margin), 35.0)) < 0.002
}

fn darted() -> Pattern {
  var garment = Pattern.new()
  garment.add_piece("Bodice", points("0 0; 50 0; 55 60; 60 0; 110 0; 110 150; 0 150"))
  garment
}

test "the sides of a dart may share its gap only if they're sewn to each other" {
  var (dart, slit) = (darted(), darted())
  dart.pair(spot(0, 1), [spot(0, 2)])
  slit.pair(spot(0, 1), [spot(0, 4)])
  size = each(0..4)
  expect printed(dart, size).pdf.count(`(A \267 6 mm)`) == 2
  expect printed(slit, size) fails Unprintable {
    reason: "Bodice: a seam is in a gap too narrow for its margin",
  }
}

test "each side of a narrow dart has its notch's line, and no triangle on the other's label" {
  var dart = darted()
  dart.pair(spot(0, 1), [spot(0, 2)])
  [sheet] = taping.tape_together(taping.read_pages(printed(dart, 0).pdf)) else panic("one page")
  expect not sheet.marks.lines.any(line => line.kind is :filled)

  stems = sheet.marks.lines.filter(line => line.kind is :light).map(line => line.points)
  sides = sheet.marks.lines.filter(line => line.kind is :stitch).map(line => line.points)
  expect stems.size == 2
  for i, stem in stems {
    expect (stem[0] - sides[i + 1][0].mix(sides[i + 1][1], 0.5)).length() < 0.005
    expect (path.length(stem) - 6.0).abs() < 0.005
  }
}

test "two edges of a run may not share a gap, but a band and an edge of its run may" {
  var garment = Pattern.new()
  garment.add_piece("Legs", points(legs("58")))
  garment.add_piece("Strip", points("0 0; 140 0; 140 20; 0 20"))
  var darted_run = copy garment
  garment.pair(spot(1, 0), [spot(0, 1), spot(0, 3)])
  size = each(0..4)
  expect not findings.in_size(garment, size).seams[0].is_flagged
  expect printed(garment, size) fails Unprintable { reason: too_narrow }

  garment.set_usual_margin(3.9)
  expect printed(garment, size).page_count == 1

  darted_run.pair(spot(0, 1), [spot(1, 0), spot(0, 3)])
  expect printed(darted_run, size).page_count == 1
}

test "a flagged neckband says by how much, and both necks say to check it" {
  var gown = gown_with_neckband()
  fitting = printed(gown, 0).pdf
  expect fitting.count(`(F \267 6 mm \267 85%)`) == 1 and fitting.count(`(F \267 6 mm)`) == 2

  for corner in [1, 2] { gown.grade(spot(3, corner), none, Shift { x: 0, y: 0 }) }
  pdf = printed(gown, 0).pdf
  expect pdf.count(`(F \267 6 mm \267 85% \267 17.8 mm too long!)`) == 1
  expect pdf.count(`(F \267 6 mm \267 check the band!)`) == 2
}
