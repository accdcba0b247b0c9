// Prints generated garments, tapes their pages together, and holds a tape measure against them.
import /src/garments
import /src/path { Bounds, vec }
import /src/pattern { Pattern }
import ./pages
import ./taping { Page }

fn printed(garment: Pattern, size: Size) -> List<Page> {
  printout = pages.print(garment, "Gown", size) catch e { panic("{e.reason}") }
  sheaf = taping.read_pages(printout.pdf)
  expect sheaf.size == printout.page_count
  sheaf
}

// All but the 5 mm at each edge that a printer may not reach.
fn expect_printable(page: Page) {
  reach = Bounds { low: vec(0.0, 0.0), high: page.paper }.grown(-5.0)
  expect taping.is_inside(reach, page.window.low) and taping.is_inside(reach, page.window.high)
  expect page.marks.lines.all(line => line.points.all(at => taping.is_inside(reach, at)))
  for words in page.marks.words {
    expect taping.is_inside(reach, words.start) and taping.is_inside(reach, words.end())
  }
}

test "each page fits its paper, has a true ruler, and joins its neighbors as its labels say" {
  set_time_limit(120s)
  var taped = 0
  for seed in 0..30 {
    garment = garments.any_garment(seed)
    size = seed % garment.sizes.size
    sheaf = printed(garment, size)
    for i, page in sheaf {
      paper = if garment.paper is :a4 { vec(210.0, 297.0) } else { vec(8.5, 11.0) * 25.4 }
      expect (page.paper - paper).length() < 0.01
      expect_printable(page)
      expect page.marks.words.any(
        words => words.text == "Gown · {garment.sizes[size]} · page {i + 1} of {sheaf.size}"
      )
      expect page.marks.lines.any(
        line => (line.points[1] - line.points[0] - vec(100.0, 0.0)).length() < 0.005
      )
    }

    taped += taping.tape_together(sheaf).count(sheet => sheet.page_count >= 4)
  }

  expect taped > 10
}
