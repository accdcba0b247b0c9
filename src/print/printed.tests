// Prints generated garments, tapes their pages together, and holds a tape measure against them.
import codec
import random
import sha256
import /src/example
import /src/findings
import /src/fixtures { gown_with_neckband, letter, points, spot }
import /src/garments
import /src/path { Bounds, Vec, vec }
import /src/pattern { Pattern }
import /src/piece { Name }
import /src/sewing { Percent }
import /src/tape { Measured, is_enclosed }
import /src/units { Shift }
import ./found { Found, find_pieces, hair, lines_of, printed }
import ./pages
import ./taping { Page, Sheet, Words }

// All but the 5 mm at each edge that a printer may not reach.
fn expect_printable(page: Page) {
  reach = Bounds { low: vec(0.0, 0.0), high: page.paper }.grown(-5.0)
  expect taping.is_inside(reach, page.window.low) and taping.is_inside(reach, page.window.high)
  expect page.marks.lines.all(line => line.points.all(at => taping.is_inside(reach, at)))
  for words in page.marks.words {
    expect taping.is_inside(reach, words.start) and taping.is_inside(reach, words.end())
  }
}

test "each page fits its paper, has a true ruler, and joins its neighbors as its labels say" {
  set_time_limit(120s)
  var taped = 0
  for seed in 0..30 {
    garment = garments.any_garment(seed)
    size = seed % garment.sizes.size
    sheaf = printed(garment, size)
    for i, page in sheaf {
      paper = if garment.paper is :a4 { vec(210.0, 297.0) } else { vec(8.5, 11.0) * 25.4 }
      expect (page.paper - paper).length() < 0.01
      expect_printable(page)
      expect page.marks.words.any(
        words => words.text == "Gown · {garment.sizes[size]} · page {i + 1} of {sheaf.size}"
      )
      expect page.marks.lines.any(
        line => (line.points[1] - line.points[0] - vec(100.0, 0.0)).length() < 0.005
      )
    }

    taped += taping.tape_together(sheaf).count(sheet => sheet.page_count >= 4)
  }

  expect taped > 10
}

fn warnings(page: Page) -> List<Text> {
  page.marks.words.map(words => words.text).filter(text => text.starts_with("CHECK"))
}

test "each edge's label and each page's heading tell of just the mismatches in that size" {
  set_time_limit(120s)
  var flagged_count = 0
  for seed in 80..100 {
    garment = garments.any_garment(seed)
    for size, name in garment.sizes {
      seams = findings.in_size(garment, size).seams
      var flagged = List<Text>()
      for index, seam in garment.sewing.seams {
        tape.expect_true_comparison(seams[index], garment, seam, size)
        if seams[index].is_flagged { flagged.push(letter(index)) }
      }

      flagged_count += flagged.size
      warning = "CHECK BEFORE CUTTING. These seams don't match in this size: {flagged.join(", ")}"
      for page in printed(garment, size) {
        expect warnings(page) == if flagged.is_empty() { [] } else { [warning] }
      }

      for found in find_pieces(garment, size) {
        // Apart from the labels, a piece has only its name and its size.
        expect found.marks.words.size == found.edges.size + 2
        expect found.marks.words.any(words => words.text == name)
        for edge in found.edges {
          (label, middle) = (found.wanted_label(garment, edge, seams), edge.place(0.5))
          inside = middle.at - middle.outward * 3.0
          expect found.marks.words.any(
            words => words.text == label and (words.middle() - inside).length() < 2.5
          )
        }
      }
    }
  }

  expect flagged_count > 100
}

test "a band's label has its percent and its mismatch, and its run's labels point to it" {
  set_time_limit(120s)
  var seen = Map<Text, Int>()
  for seed in 60..110 {
    garment = garments.with_bands(seed)
    size = seed % garment.sizes.size
    seams = findings.in_size(garment, size).seams
    for found in find_pieces(garment, size) {
      wanted = found.edges.map(edge => found.wanted_label(garment, edge, seams))
      expect found.marks.words.map(words => words.text).first_items(wanted.size) == wanted
      for phrase in ["%", "too long", "too short", "check the band"] {
        seen.get_or_insert(phrase, 0) += wanted.count(label => label.contains(phrase))
      }
    }
  }

  expect seen.all((_, count) => count >= 10)
}

test "a warning about many seams stays on the paper" {
  var garment = Pattern.new()
  for i in 0..30 {
    garment.add_piece("Gusset", points("0 0; 60 0; 0 40"))
    garment.pair(spot(i, 0), [spot(i, 2)])
  }

  for page in printed(garment, 0) {
    expect warnings(page)
      == ["CHECK BEFORE CUTTING. 30 seams don't match in this size. Their edges say which."]
    expect_printable(page)
  }
}

test "a mismatch on a short edge at the side of a page isn't cut off" {
  var garment = Pattern.new()
  garment.add_piece("Tab", points("0 0; 8 0; 8 60; 0 60"))
  garment.pair(spot(0, 0), [spot(0, 1)])
  garment.set_usual_margin(3)
  [sheet] = taping.tape_together(printed(garment, 0)) else panic("it has one page")
  expect sheet.marks.words.any(words => words.text == "A · 3 mm · 52 mm too short!")
  expect_all_lettering_on(sheet)
}

fn expect_all_lettering_on(sheet: Sheet) {
  for words in sheet.marks.words {
    expect taping.is_inside(sheet.area, words.start) and taping.is_inside(sheet.area, words.end())
  }
}

test "a narrow piece's name isn't cut off at the side of a page" {
  var garment = Pattern.new()
  garment.add_piece("Neck binding, cut 2 on the bias", points("0 0; 12 0; 12 150; 0 150"))
  for corner in 0..4 { garment.set_margin(spot(0, corner), 0) }
  [sheet] = taping.tape_together(printed(garment, 0)) else panic("it has one page")
  expect_all_lettering_on(sheet)
}

test "no lettering is cut off, however narrow the pieces and long the names" {
  set_time_limit(120s)
  for seed in 0..30 {
    var rng = random.new(seed), garment = Pattern.new()
    garment.set_usual_margin(3)
    garment.rename_size(0, "s".repeat(1 + rng.below(60)))
    for index in 0..1 + rng.below(16) {
      (width, height) = ([2, 8, 12, 60][rng.below(4)], [2, 8, 150, 300][rng.below(4)])
      corners = points("0 0; {width} 0; {width} {height}; 0 {height}")
      garment.add_piece("n".repeat(1 + rng.below(60)), corners)
      if rng.chance(0.5) { garment.pair(spot(index, 0), [spot(index, 1)]) }
    }

    for sheet in taping.tape_together(printed(garment, 0)) { expect_all_lettering_on(sheet) }
  }
}

// What each part of a band reads. That's the lettering that lies wholly beside the part, and next
// to its stitching line.
fn Found.part_names(self, band: Measured) -> List<Text> {
  ends = band.part_ends().map(share => share * tape.length(band.line))
  List.filled_by(band.run.size, i => {
    [words] = @marks.words.filter(each => [each.start, each.end()].all(at => {
      (along, gap) = tape.nearest(band.line, at)
      ends[i] < along < ends[i + 1] and gap < 2.6
    })) else panic("part {i + 1} has one name")

    words.text
  })
}

fn Words.center(self) -> Vec { @middle() + @heading.perpendicular() * (@height * 0.35) }

test "a neckband's parts name their pieces, and none of its labels covers another" {
  var gown = gown_with_neckband()
  if each(false, true) { gown.grade(spot(3, 1), none, Shift { x: 0, y: 0 }) }
  found = find_pieces(gown, each(0..4))[3]
  expect found.part_names(found.edges[0]) == ["Back", "Front", "Front", "Back"]
  expect found.marks.words.size == 10 and found.labels_sharing_room() == []
  expect found.marks.words.any(words => words.text.starts_with("F · 6 mm · 85%"))
}

test "however a band lies, its labels are on it and apart, and a long name is shortened" {
  set_time_limit(120s)
  (width, count, name) =
    (each(12, 20, 30), each(2, 3, 20), each("Gore", "Sleeve, cut 2 on the bias"))
  corners = each(
    "0 0; 140 0; 140 {width}; 0 {width}",
    "0 0; -140 0; -140 -{width}; 0 -{width}",
    "0 0; 0 140; {width} 140; {width} 0",
    "0 0; 100 100; 100 {100 + width * 3 / 2}; 0 {width * 3 / 2}",
  )
  var garment = Pattern.new()
  garment.add_piece("Band", points(corners))
  garment.add_piece(name, points("0 0; 60 0; 30 70"))
  garment.pair(spot(0, 0), List.filled(count, spot(1, 0)))
  garment.pair(spot(0, 1), [spot(0, 3)])
  garment.set_percent(spot(0, 0), 85)

  found = find_pieces(garment, 0)[0]
  expect found.labels_sharing_room() == []
  outline = found.outline()
  expect found.marks.words.all(words => is_enclosed([outline], words.center()))
  for text in found.part_names(found.edges[0]) {
    // A letter takes a millimeter, and a name may have to keep clear of the label on the band's
    // end.
    is_short_of_room = 140 / count < 2 * name.size
    is_shortened =
      (text.ends_with(".") or text.size == 1) and name.starts_with(text.trim_suffix("."))
    expect text == name or (is_short_of_room and is_shortened)
  }
}

test "each part of any band names its own edge's piece, and a band of one part names none" {
  set_time_limit(120s)
  var whole = 0
  for seed in 110..150 {
    var garment = garments.with_bands(seed)
    for index in 0..garment.pieces.size { garment.rename_piece(index, "{index} piece") }
    for found in find_pieces(garment, seed % garment.sizes.size) {
      partners = found.edges.filter(edge => edge.run.size > 1).flat_map(edge => copy edge.run)
      names = found.marks.words[found.edges.size..found.marks.words.size - 2]
      expect names.size == partners.size
      for i, words in names {
        name = garment.pieces[tape.find(garment, partners[i]).piece].name
        expect name.starts_with(words.text.trim_suffix(".")) and words.text != "."
        if words.text == name { whole += 1 }
      }
    }
  }

  expect whole > 100
}

fn Found.has_title_inside(self) -> Bool {
  outline = @outline()
  @marks.words.last_items(2).all(words => words.ink().all(at => is_enclosed([outline], at)))
}

fn gown_with_strip(name: Name, length: Int, width: Int) -> Pattern {
  var gown = example.gown()
  gown.add_piece(name, points("0 0; {length} 0; {length} {width}; 0 {width}"))
  gown
}

test "a cuff's name and size are inside it, and clear of its other labels" {
  set_time_limit(120s)
  (length, width, percent): (Int, Int, Percent) =
    each((140, 14, 160), (140, 12, 160), (140, 16, 160), (140, 18, 160), (72, 16, 85))
  var gown = gown_with_strip("Cuff", length, width)
  if each(true, false) { gown.place_on_fold(spot(3, 2)) }
  gown.pair(spot(3, 0), [spot(2, 0)])
  gown.set_percent(spot(3, 0), percent)
  found = find_pieces(gown, each(0..4))[3]
  expect found.labels_sharing_ink() == [] and found.has_title_inside()
}

test "an unsewn tie's name and size are inside it, and clear of its other labels" {
  found = find_pieces(gown_with_strip("Tie", 200, 10), each(0..4))[3]
  expect found.labels_sharing_ink() == [] and found.has_title_inside()
}

test "no label covers another on a straight band, with any run or none, and any folds" {
  set_time_limit(120s)
  for seed in 0..300 {
    found = find_pieces(garments.straight_band(seed), seed % 4)[0]
    expect (seed, found.labels_sharing_ink()) == (seed, [])
    outline = found.outline()

    // A name that's far wider than its band may have been moved in from the side of the sheet.
    title = found.marks.words.last_items(2).filter(words => words.text.size < 20)
    expect title.all(words => is_enclosed([outline], words.center()))
  }
}

test "on any piece, the name and size are clear of the other labels, and inside the cutting line" {
  set_time_limit(120s)
  var checked = 0
  for seed in 0..200 {
    garment = garments.small_piece(seed)
    _ = pages.print(garment, "Gown", seed % 4) catch _ { continue }
    found = find_pieces(garment, seed % 4)[0]
    expect (seed, found.labels_sharing_ink(first: found.edges.size)) == (seed, [])
    cut = lines_of(found.marks, :cut)
    expect found.marks.words.last_items(2).all(words => words.ink().all(at => is_enclosed(cut, at)))
    checked += 1
  }

  expect checked > 150
}

// Where a rectangle's name or size goes if nothing is in the way. `rise` is in heights of the type.
fn Found.in_the_middle(self, words: Words, tallest: F64, rise: F64) -> Words {
  box = Bounds.around(@outline())
  length = F64(words.text.char_count()) * 0.56
  height = (min(box.size().x, box.size().y) * 0.75 / length).clamp(1.8, tallest)
  Words { ..words, height, start: box.center() + vec(-length / 2.0, rise - 0.35) * height }
}

test "a name and size that are clear in the middle of a piece stay there" {
  set_time_limit(120s)
  var stayed = 0
  for seed in 0..200 by 2 {
    garment = garments.small_piece(seed)
    found = find_pieces(garment, 0)[0]
    (others, title) = (found.marks.words[..4], found.marks.words[4..])
    usual = [found.in_the_middle(title[0], 5.0, 0.6), found.in_the_middle(title[1], 4.0, -0.7)]
    if usual.any(words => others.any(other => words.ink_overlaps(other))) { continue }
    for i, words in title {
      expect (words.start - usual[i].start).length() < hair
      expect (words.height - usual[i].height).abs() < hair
    }

    stayed += 1
  }

  expect stayed > 30
}

test "the gown's labels are clear, so its pages are byte for byte as they've always been" {
  gown = each(example.gown(), gown_with_neckband())
  pdfs = [0, 1, 2, 3].map(size => pages.print(gown, "Gown", size).pdf)
  digest = codec.hex(sha256.sha256(pdfs.join("").bytes))
  expect digest
    == if gown.pieces.size == 3 {
      "862490226baaccc0dd683a1f1b3801a8cd0c019417ab2e0472ff8fc9bbd00bbf"
    } else {
      "573e7173990594b7462c1e095ca8f6edb0961cb6d3a3014d3b368f4b238932a4"
    }
}
