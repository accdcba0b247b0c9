// Prints generated garments, tapes their pages together, and holds a tape measure against them.
import /src/garments
import /src/path { Bounds, Vec, vec }
import /src/pattern { Pattern }
import /src/tape { Measured }
import ./pages
import ./taping { Kind, Marks, Page, Sheet }

fn printed(garment: Pattern, size: Size) -> List<Page> {
  printout = pages.print(garment, "Gown", size) catch e { panic("{e.reason}") }
  sheaf = taping.read_pages(printout.pdf)
  expect sheaf.size == printout.page_count
  sheaf
}

// All but the 5 mm at each edge that a printer may not reach.
fn expect_printable(page: Page) {
  reach = Bounds { low: vec(0.0, 0.0), high: page.paper }.grown(-5.0)
  expect taping.is_inside(reach, page.window.low) and taping.is_inside(reach, page.window.high)
  expect page.marks.lines.all(line => line.points.all(at => taping.is_inside(reach, at)))
  for words in page.marks.words {
    expect taping.is_inside(reach, words.start) and taping.is_inside(reach, words.end())
  }
}

test "each page fits its paper, has a true ruler, and joins its neighbors as its labels say" {
  set_time_limit(120s)
  var taped = 0
  for seed in 0..30 {
    garment = garments.any_garment(seed)
    size = seed % garment.sizes.size
    sheaf = printed(garment, size)
    for i, page in sheaf {
      paper = if garment.paper is :a4 { vec(210.0, 297.0) } else { vec(8.5, 11.0) * 25.4 }
      expect (page.paper - paper).length() < 0.01
      expect_printable(page)
      expect page.marks.words.any(
        words => words.text == "Gown · {garment.sizes[size]} · page {i + 1} of {sheaf.size}"
      )
      expect page.marks.lines.any(
        line => (line.points[1] - line.points[0] - vec(100.0, 0.0)).length() < 0.005
      )
    }

    taped += taping.tape_together(sheaf).count(sheet => sheet.page_count >= 4)
  }

  expect taped > 10
}

// One piece as it's found on the pages, moved back to where it was drawn, and its true edges.
data Found { marks: Marks, edges: List<Measured>, sheet: Size, box: Bounds }

fn lines_of(marks: Marks, kind: Kind) -> List<List<Vec>> {
  marks.lines.filter(line => line.kind == kind).map(line => line.points)
}

// Finds a piece by its name, which is printed once, and takes all that's around it.
fn find_piece(sheets: [Sheet], garment: Pattern, index: Size, size: Size) -> Found {
  name = garment.pieces[index].name
  expect sheets.sum(sheet => sheet.marks.words.count(words => words.text == name)) == 1
  sheet = sheets.find_where(each => each.marks.words.any(words => words.text == name))
    else panic("it's there")
  all = sheets[sheet].marks
  named_at = all.words.filter(words => words.text == name)[0].middle()

  // Notches stand 3 mm outside the cutting line.
  boxes = lines_of(all, :cut).map(line => Bounds.around(line).grown(4.0))
  box = boxes.filter(each => taping.is_inside(each, named_at)).max_by(each => each.size().x)
    else panic("{name} has no cutting line")
  var marks = Marks {
    lines: all.lines.filter(line => line.points.all(at => taping.is_inside(box, at))),
    words: all.words.filter(words => taping.is_inside(box, words.middle())),
  }

  // Only a shift is undone, so a piece that was turned, mirrored or shrunk won't fit.
  edges = tape.measure(garment, index, size)
  stitched = edges.filter(edge => not edge.is_fold).flat_map(edge => edge.line)
  shift =
    Bounds.around(stitched).center() - Bounds.around(lines_of(marks, :stitch).join([])).center()
  for edit line in marks.lines { line.points = line.points.map(at => at + shift) }
  for edit words in marks.words { words.start = words.start + shift }
  Found { marks, edges, sheet, box }
}

// Every line on the pages belongs to one piece, and the pieces are clear of each other.
fn find_pieces(garment: Pattern, size: Size) -> List<Found> {
  sheets = taping.tape_together(printed(garment, size))
  pieces = List.filled_by(garment.pieces.size, index => find_piece(sheets, garment, index, size))
  expect pieces.sum(found => found.marks.lines.size) == sheets.sum(sheet => sheet.marks.lines.size)
  for i, found in pieces {
    expect not pieces[..i].any(
      other => other.sheet == found.sheet and taping.overlap(other.box, found.box)
    )
    fits_a_page = found.box.size().x < 188.0 and found.box.size().y < 238.0
    expect sheets[found.sheet].page_count == 1 or not fits_a_page
  }

  pieces
}

// A printed curve strays by 0.01 mm, and the shift that's found for it by as much again.
const hair = 0.03

fn Found.dashed_line(self, edge: Measured) -> List<Vec> {
  (start, end) = (edge.line[0], edge.line[edge.line.size - 1])
  [line] = lines_of(@marks, :stitch).filter(
    each => (each[0] - start).length() < hair and (each[each.size - 1] - end).length() < hair
  ) else panic("one dashed line joins an edge's corners")
  line
}

fn Found.expect_true_stitching(self) {
  expect lines_of(@marks, :stitch).size == @edges.count(edge => not edge.is_fold)
  for edge in @edges.filter(edge => not edge.is_fold) {
    line = @dashed_line(edge)
    expect line.all(at => tape.distance(edge.line, at) < hair)
    expect (tape.length(line) - tape.length(edge.line)).abs() < 0.05
  }
}

// How far a place is past the piece's folds. It's below 0 on the side where the fabric is.
fn Found.beyond_folds(self, at: Vec) -> F64 {
  var furthest = -F64.infinity()
  for fold in @edges.filter(edge => edge.is_fold) {
    furthest = max(furthest, (at - fold.line[0]).dot(fold.place(0.5).outward))
  }

  furthest
}

fn is_on_fabric(cut: [List<Vec>], at: Vec) -> Bool {
  var crossings = 0
  for line in cut {
    for i in 1..line.size {
      (from, to) = (line[i - 1], line[i])
      if (from.y > at.y) == (to.y > at.y) { continue }
      if from.mix(to, (at.y - from.y) / (to.y - from.y)).x > at.x { crossings += 1 }
    }
  }

  crossings % 2 == 1 or cut.any(line => tape.distance(line, at) < hair)
}

fn Found.expect_whole_margins(self) {
  cut = lines_of(@marks, :cut)
  expect cut.all(line => line.first() == line.last() and line.all(at => @beyond_folds(at) < hair))
  for edge in @edges {
    // Where a wide margin steps down to a narrow one, it ends square to the printed line, whose
    // last segment isn't quite the true curve's direction. So the ends are measured from that line.
    as_printed = if edge.is_fold { edge } else { Measured { ..edge, line: @dashed_line(edge) } }
    ends = [0.01, 0.99].map(share => as_printed.place(share))
    for place in ends + [0.15, 0.3, 0.5, 0.7, 0.85].map(share => edge.place(share)) {
      if edge.is_fold { expect cut.any(line => tape.distance(line, place.at) < hair) }
      for depth in [0.0, 0.5, 1.0] {
        wanted = place.at + place.outward * (edge.margin * depth)
        expect @beyond_folds(wanted) > 0.0 or is_on_fabric(cut, wanted)
      }
    }
  }
}

// A margin that's too wide is as bad, since the sewer measures in from the cut edge. Only the point
// at a corner may reach further, by two margins along the edge.
fn Found.expect_no_extra_margin(self) {
  for at in lines_of(@marks, :cut).join([]) {
    is_at_a_corner = List.filled_by(@edges.size, i => i).any(i => {
      next = @edges[(i + 1) % @edges.size]
      (at - next.line[0]).length() < max(@edges[i].margin, next.margin) * F64(5).sqrt() + hair
    })

    expect is_at_a_corner or @edges.any(edge => tape.distance(edge.line, at) < edge.margin + hair)
  }
}

test "every piece is on the pages whole, at its true size, with just its margins" {
  set_time_limit(120s)
  var seen = Map<Text, Int>()
  for seed in 0..40 {
    garment = garments.any_garment(seed)
    pieces = find_pieces(garment, seed % garment.sizes.size)
    for found in pieces {
      found.expect_true_stitching()
      found.expect_whole_margins()
      found.expect_no_extra_margin()

      seen.increment(if found.edges[0].is_clockwise { "clockwise" } else { "counterclockwise" })
      if found.edges.any(edge => edge.line.size > 2) { seen.increment("curved") }
      if found.edges.any(edge => edge.is_fold) { seen.increment("folded") }
      is_alone = pieces.count(other => other.sheet == found.sheet) == 1
      seen.increment(if is_alone { "alone" } else { "sharing a page" })
    }
  }

  expect seen.size == 6 and seen.all((_, count) => count >= 30)
}
