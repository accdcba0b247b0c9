// test/pages.py reads the built program's pages back, tapes them together and measures them.
import /src/example
import /src/fixtures { points, sewn_panels, spot }
import /src/units { Shift }

fn printed(garment: Pattern, size: Size) -> Printout { print(garment, "Gown", size) }

test "a size's pages name it and its pieces, and mark the fold" {
  pages = printed(example.gown(), 0)
  expect pages.page_count == 3
  expect pages.pdf.contains(
    each(`(Gown \267 500 g \267 page 2 of 3)`, "(Sleeve)", "(PLACE ON FOLD)")
  )
  expect not pages.pdf.contains("Tape") and not pages.pdf.contains("CHECK")
}

test "a mismatch is on every page and both edges, in just the sizes that have it" {
  var garment = sewn_panels()
  garment.grade(spot(0, 2), 2, Shift { x: 0, y: 3 })
  expect not printed(garment, each(0, 1, 2)).pdf.contains("mm too")

  pages = printed(garment, 3)
  expect pages.pdf.count("don't match in this size: A") == pages.page_count

  // The taller Front is drawn first.
  (front, some(back)) = pages.pdf.cut_text("(Front)") else panic("it's named")
  expect front.contains("3 mm too long") and back.contains("3 mm too short")
}

test "each page of a large piece names its neighbors" {
  var blanket = Pattern.new()
  blanket.add_piece("Blanket", points("0 0; 400 0; 400 400; 0 400"))
  pages = printed(blanket, 0)
  expect pages.page_count == 6
  expect [1, 2, 3, 4, 5, 6].map(n => pages.pdf.count("to page {n})")) == [2, 3, 2, 2, 3, 2]
}

test "a size with a piece that can't be cut out isn't printed" {
  var garment = sewn_panels()
  for corner in [1, 2] { garment.grade(spot(1, corner), none, Shift { x: 60, y: 0 }) }
  expect printed(garment, 0) fails Unprintable { reason: "Back: grading has turned it inside out" }
  expect printed(garment, 1).page_count == 1
}
