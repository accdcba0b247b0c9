// Checks that the pages fit their paper, and that nothing on them is cut off.
import random
import /src/fixtures { points, spot }
import /src/garments
import /src/path { Bounds, vec }
import /src/pattern { Pattern }
import ./found { printed }
import ./taping { Page, Sheet }

// All but the 5 mm at each edge that a printer may not reach.
fn expect_printable(page: Page) {
  reach = Bounds { low: vec(0.0, 0.0), high: page.paper }.grown(-5.0)
  expect taping.is_inside(reach, page.window.low) and taping.is_inside(reach, page.window.high)
  expect page.marks.lines.all(line => line.points.all(at => taping.is_inside(reach, at)))
  for words in page.marks.words {
    expect taping.is_inside(reach, words.start) and taping.is_inside(reach, words.end())
  }
}

test "each page fits its paper, has a true ruler, and joins its neighbors as its labels say" {
  set_time_limit(120s)
  var taped = 0
  for seed in 0..30 {
    garment = garments.any_garment(seed)
    size = seed % garment.sizes.size
    sheaf = printed(garment, size)
    for i, page in sheaf {
      paper = if garment.paper is :a4 { vec(210.0, 297.0) } else { vec(8.5, 11.0) * 25.4 }
      expect (page.paper - paper).length() < 0.01
      expect_printable(page)
      expect page.marks.words.any(
        words => words.text == "Gown · {garment.sizes[size]} · page {i + 1} of {sheaf.size}"
      )
      expect page.marks.lines.any(
        line => (line.points[1] - line.points[0] - vec(100.0, 0.0)).length() < 0.005
      )
    }

    taped += taping.tape_together(sheaf).count(sheet => sheet.page_count >= 4)
  }

  expect taped > 10
}

test "a warning about many seams stays on the paper" {
  var garment = Pattern.new()
  for i in 0..30 {
    garment.add_piece("Gusset", points("0 0; 60 0; 0 40"))
    garment.pair(spot(i, 0), [spot(i, 2)])
  }

  for page in printed(garment, 0) {
    expect page.warnings()
      == ["CHECK BEFORE CUTTING. 30 seams don't match in this size. Their edges say which."]
    expect_printable(page)
  }
}

fn expect_all_lettering_on(sheet: Sheet) {
  for words in sheet.marks.words {
    expect taping.is_inside(sheet.area, words.start) and taping.is_inside(sheet.area, words.end())
  }
}

test "a mismatch on a short edge at the side of a page isn't cut off" {
  var garment = Pattern.new()
  garment.add_piece("Tab", points("0 0; 8 0; 8 60; 0 60"))
  garment.pair(spot(0, 0), [spot(0, 1)])
  garment.set_usual_margin(3)
  [sheet] = taping.tape_together(printed(garment, 0)) else panic("it has one page")
  expect sheet.marks.words.any(words => words.text == "A · 3 mm · 52 mm too short!")
  expect_all_lettering_on(sheet)
}

test "a narrow piece's name isn't cut off at the side of a page" {
  var garment = Pattern.new()
  garment.add_piece("Neck binding, cut 2 on the bias", points("0 0; 12 0; 12 150; 0 150"))
  for corner in 0..4 { garment.set_margin(spot(0, corner), 0) }
  [sheet] = taping.tape_together(printed(garment, 0)) else panic("it has one page")
  expect_all_lettering_on(sheet)
}

test "no lettering is cut off, however narrow the pieces and long the names" {
  set_time_limit(120s)
  for seed in 0..30 {
    var rng = random.new(seed), garment = Pattern.new()
    garment.set_usual_margin(3)
    garment.rename_size(0, "s".repeat(1 + rng.below(60)))
    for index in 0..1 + rng.below(16) {
      (width, height) = ([2, 8, 12, 60][rng.below(4)], [2, 8, 150, 300][rng.below(4)])
      corners = points("0 0; {width} 0; {width} {height}; 0 {height}")
      garment.add_piece("n".repeat(1 + rng.below(60)), corners)
      if rng.chance(0.5) { garment.pair(spot(index, 0), [spot(index, 1)]) }
    }

    for sheet in taping.tape_together(printed(garment, 0)) { expect_all_lettering_on(sheet) }
  }
}
