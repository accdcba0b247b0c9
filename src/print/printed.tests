// Prints generated garments, tapes their pages together, and holds a tape measure against them.
import codec
import random
import sha256
import /src/curve { Curve, Handle }
import /src/draft { Draft }
import /src/example
import /src/findings
import /src/fixtures { gown_with_neckband, letter, points, spot }
import /src/garments
import /src/path { Bounds, Vec, vec }
import /src/pattern { Pattern }
import /src/piece { Name }
import /src/sewing { Percent }
import /src/tape { Measured, is_enclosed, is_on_fabric }
import /src/units { Shift }
import ./found { Found, find_pieces, hair, lines_of, printed }
import ./pages
import ./taping { Kind, Page, Sheet, Words }

// All but the 5 mm at each edge that a printer may not reach.
fn expect_printable(page: Page) {
  reach = Bounds { low: vec(0.0, 0.0), high: page.paper }.grown(-5.0)
  expect taping.is_inside(reach, page.window.low) and taping.is_inside(reach, page.window.high)
  expect page.marks.lines.all(line => line.points.all(at => taping.is_inside(reach, at)))
  for words in page.marks.words {
    expect taping.is_inside(reach, words.start) and taping.is_inside(reach, words.end())
  }
}

test "each page fits its paper, has a true ruler, and joins its neighbors as its labels say" {
  set_time_limit(120s)
  var taped = 0
  for seed in 0..30 {
    garment = garments.any_garment(seed)
    size = seed % garment.sizes.size
    sheaf = printed(garment, size)
    for i, page in sheaf {
      paper = if garment.paper is :a4 { vec(210.0, 297.0) } else { vec(8.5, 11.0) * 25.4 }
      expect (page.paper - paper).length() < 0.01
      expect_printable(page)
      expect page.marks.words.any(
        words => words.text == "Gown · {garment.sizes[size]} · page {i + 1} of {sheaf.size}"
      )
      expect page.marks.lines.any(
        line => (line.points[1] - line.points[0] - vec(100.0, 0.0)).length() < 0.005
      )
    }

    taped += taping.tape_together(sheaf).count(sheet => sheet.page_count >= 4)
  }

  expect taped > 10
}

fn Found.expect_true_stitching(self) {
  expect lines_of(@marks, :stitch).size == @edges.count(edge => not edge.is_fold)
  for edge in @edges.filter(edge => not edge.is_fold) {
    line = @dashed_line(edge)
    expect line.all(at => tape.distance(edge.line, at) < hair)
    expect (tape.length(line) - tape.length(edge.line)).abs() < 0.05
  }
}

fn Found.expect_whole_margins(self) {
  cut = lines_of(@marks, :cut)
  expect cut.all(line => line.first() == line.last() and line.all(at => @beyond_folds(at) < hair))
  for edge in @edges {
    // Where a wide margin steps down to a narrow one, it ends square to the printed line, whose
    // last segment isn't quite the true curve's direction. So the ends are measured from that line.
    as_printed = if edge.is_fold { edge } else { Measured { ..edge, line: @dashed_line(edge) } }
    ends = [0.01, 0.99].map(share => as_printed.place(share))
    for place in ends + [0.15, 0.3, 0.5, 0.7, 0.85].map(share => edge.place(share)) {
      if edge.is_fold { expect tape.distance_to_any(cut, place.at) < hair }
      for depth in [0.0, 0.5, 1.0] {
        wanted = place.at + place.outward * (edge.margin * depth)
        expect @beyond_folds(wanted) > 0.0 or is_on_fabric(cut, wanted, hair)
      }
    }
  }
}

// A margin that's too wide is as bad, since the sewer measures in from the cut edge. Only the point
// at a corner may reach further, by two margins along the edge.
fn Found.expect_no_extra_margin(self) {
  for at in lines_of(@marks, :cut).join([]) {
    is_at_a_corner = List.filled_by(@edges.size, i => i).any(i => {
      next = @edges[(i + 1) % @edges.size]
      (at - next.line[0]).length() < max(@edges[i].margin, next.margin) * F64(5).sqrt() + hair
    })

    expect is_at_a_corner or @edges.any(edge => tape.distance(edge.line, at) < edge.margin + hair)
  }
}

test "every piece is on the pages whole, at its true size, with just its margins" {
  set_time_limit(120s)
  var seen = Map<Text, Int>()
  for seed in 0..40 {
    garment = garments.any_garment(seed)
    pieces = find_pieces(garment, seed % garment.sizes.size)
    for found in pieces {
      found.expect_true_stitching()
      found.expect_whole_margins()
      found.expect_no_extra_margin()

      seen.increment(if found.edges[0].is_clockwise { "clockwise" } else { "counterclockwise" })
      if found.edges.any(edge => edge.line.size > 2) { seen.increment("curved") }
      if found.edges.any(edge => edge.is_fold) { seen.increment("folded") }
      is_alone = pieces.count(other => other.sheet == found.sheet) == 1
      seen.increment(if is_alone { "alone" } else { "sharing a page" })
    }
  }

  expect seen.size == 6 and seen.all((_, count) => count >= 30)
}

// How far a triangle reaches inside the stitching line, going by places all around its sides. It's
// 0 if it stays outside.
fn Found.intrusion(self, triangle: [Vec]) -> F64 {
  outline = @outline()
  var deepest = 0.0
  for i, from in triangle {
    for step in 0..20 {
      at = from.mix(triangle[(i + 1) % 3], F64(step) / 20.0)
      if is_enclosed([outline], at) { deepest = max(deepest, tape.distance(outline, at)) }
    }
  }

  deepest
}

fn Found.stems(self) -> List<List<Vec>> { lines_of(@marks, :light).filter(line => line.size == 2) }

// A notch is a line from the stitching out across the margin, with a triangle standing on its end
// unless that would reach inside the stitching line. Returns whether it has the triangle.
fn Found.expect_notch(self, edge: Measured, place: tape.Place) -> Bool {
  [stem] = @stems().filter(line => (line[0] - place.at).length() < hair)
    else panic("one notch starts there")
  triangles =
    lines_of(@marks, :filled).filter(ring => (ring[0].mix(ring[2], 0.5) - stem[1]).length() < 0.005)
  match triangles {
    [triangle] => {
      expect (triangle[1] - stem[1]).dot(place.outward) > 2.9
      expect @intrusion(triangle) < hair
    }
    [] => {
      // The printed curve may be a hair nearer than the true one.
      (base, across) = (stem[1] - place.outward * hair, place.outward.perpendicular() * 1.8)
      tip = stem[1] + place.outward * (3.0 + hair)
      expect @intrusion([base - across, tip, base + across]) > 0.0
    }
    else => panic("two triangles stand on it")
  }

  depth = tape.length(stem)
  expect (stem[1] - stem[0]).dot(place.outward) > depth * 0.97 - hair
  expect depth < edge.margin + hair and @beyond_folds(stem[1]) < hair
  expect depth > edge.margin - hair or @beyond_folds(stem[1]) > -hair
  triangles.size == 1
}

// A join mark is a closed ring around its place, which no notch is. Returns how many there are.
fn Found.expect_join_marks(self) -> Size {
  var count = 0
  for edge in @edges {
    ends = edge.part_ends()
    for share in ends[1..ends.size - 1] {
      center = edge.place(share).at
      [ring] = lines_of(@marks, :light)
          .filter(line => { line.all(at => ((at - center).length() - 1.0).abs() < hair) })
        else panic("one ring is around it")
      expect ring.first() == ring.last() and tape.length(ring) > 6.0
      count += 1
    }
  }

  count
}

// Says of each notch whether it has a triangle.
fn Found.expect_notches(self, garment: Pattern) -> List<Bool> {
  var notches = List<Bool>()
  for edge in @edges {
    count = garment.sewing.seams[edge.seam else continue].notches
    ends = edge.part_ends()
    for part in 1..ends.size {
      for i in 1..=count {
        share = ends[part - 1] + (ends[part] - ends[part - 1]) * F64(i) / F64(count + 1)
        notches.push(@expect_notch(edge, edge.place(share)))
      }
    }
  }

  expect lines_of(@marks, :light).size == notches.size + @expect_join_marks()
  expect lines_of(@marks, :filled).size == notches.count(has_triangle => has_triangle)
  notches
}

test "on the pages, both edges of a seam have its notches, at the same shares of their lengths" {
  set_time_limit(120s)
  var checked = 0
  for seed in 40..80 {
    garment = garments.any_garment(seed)
    for found in find_pieces(garment, seed % garment.sizes.size) {
      checked += found.expect_notches(garment).size
    }
  }

  expect checked > 500
}

test "on the pages, a band has notches on each of its parts, and a join mark between each two" {
  set_time_limit(120s)
  var notches = 0, joins = 0
  for seed in 30..60 {
    garment = garments.with_bands(seed)
    for found in find_pieces(garment, seed % garment.sizes.size) {
      notches += found.expect_notches(garment).size
      joins += found.expect_join_marks()
    }
  }

  expect notches > 500 and joins > 200
}

test "the gown's ties are marked like any notch, with their triangles on the cutting line" {
  var gown = example.gown()
  gown.place_notches(spot(1, 5), [20, 60])
  back = find_pieces(gown, each(0..4))[1]
  opening = back.edges[5]
  expect opening.margin == 20.0 and lines_of(back.marks, :filled).size == 4 + 2
  for share in [0.2, 0.6] { expect back.expect_notch(opening, opening.place(share)) }
}

fn straddles(side: (Vec, Vec), other: (Vec, Vec)) -> Bool {
  heading = other.1 - other.0
  heading.cross(side.0 - other.0) * heading.cross(side.1 - other.0) < 0.0
}

// This finds a sliver of the piece that's too thin for `intrusion` to land on.
fn Found.is_crossed_by(self, triangle: [Vec]) -> Bool {
  outline = @outline()
  for i in 1..outline.size {
    for j, from in triangle {
      side = (outline[i - 1], outline[i])
      wall = (from, triangle[(j + 1) % 3])
      if straddles(side, wall) and straddles(wall, side) { return true }
    }
  }

  false
}

// A placed notch has a line through its place. That carries a triangle, or if there's no room for
// one, is long enough to see by itself. Returns whether it has the triangle.
fn Found.expect_placed_notch(self, edge: Measured, place: tape.Place) -> Bool {
  // With no margin, the line under a triangle may have no length.
  through = @stems()
    .filter(line => (line[0] - place.at).length() < hair or tape.distance(line, place.at) < hair)
  stem = through.min_by(line => (line[1] - place.at - place.outward * edge.margin).length())
    else panic("a notch is there")
  depth = (stem[1] - place.at).length()
  expect (stem[1] - place.at).dot(place.outward) > depth * 0.97 - hair
  expect depth < edge.margin + 0.5 + hair and @beyond_folds(stem[1]) < 0.5 + hair
  expect depth > edge.margin - hair or @beyond_folds(stem[1]) > -hair

  triangles = lines_of(@marks, :filled)
  if triangles.first_where(ring => (ring[0].mix(ring[2], 0.5) - stem[1]).length() < 0.005)
      is some(triangle) {
    expect (triangle[1] - stem[1]).dot(place.outward) > 2.9 and @intrusion(triangle) < hair
    return true
  }

  expect tape.length(stem) > 1.99
  (base, across) = (stem[1] + place.outward * (0.5 - hair), place.outward.perpendicular() * 1.85)
  furthest = [base - across, base + place.outward * (3.0 + 2.0 * hair), base + across]
  expect @intrusion(furthest) > 0.0 or @is_crossed_by(furthest)
  false
}

test "every placed notch can be seen on the pages, whatever its edge's shape and margin" {
  set_time_limit(120s)
  var seen = Map<Text, Int>()
  for seed in 0..120 {
    var bare = match seed % 5 {
      0 => garments.any_garment(seed)
      1 => garments.beside_a_fold(seed)
      else => garments.with_a_gap(seed)
    }

    if seed % 3 == 0 {
      free = tape.spots(bare).filter(at => bare.sewing.why_not_notch(bare.edge_at(at)) is none)
      for at in free { bare.set_margin(at, 0) }
    }

    (garment, size) = (garments.with_placed_notches(bare, seed), seed % bare.sizes.size)
    _ = pages.print(bare, "Gown", size) catch _ { continue }
    for found in find_pieces(garment, size) {
      var count = garment.sewing.seams.sum(
        seam => seam.notches * found.edges.count(edge => seam.joins(edge.id))
      )
      for edge in found.edges {
        for percent in garment.sewing.placed_notches.get(edge.id) else continue {
          has_triangle = found.expect_placed_notch(edge, edge.place(F64(percent) / 100.0))
          seen.increment("{has_triangle} {edge.margin < 1.0}")
          count += 1
        }
      }

      expect found.stems().size == count
    }
  }

  expect seen.size == 4 and seen.all((_, count) => count >= 30)
}

test "a placed notch has its triangle on an edge with no margin, even if that's curved inward" {
  var bib = Pattern.new()
  bib.add_piece("Bib", points("0 0; 120 {each("0", "7.3")}; 80 50; 0 50"))
  bib.grade(spot(0, 1), none, Shift { x: 10, y: 0 })
  bib.place_notches(spot(0, 0), [25])
  bib.set_margin(spot(0, 0), 0)
  inward = Curve { start: Handle { x: 0.25, y: 0.1667 }, end: Handle { x: -0.25, y: 0.1667 } }
  if each(false, true) { bib.set_curve(spot(0, 0), inward) }
  found = find_pieces(bib, each(0..4))[0]
  expect found.expect_placed_notch(found.edges[0], found.edges[0].place(0.25))
  expect tape.length(found.stems()[0]) < 0.1
}

test "in a slit with no margin, a placed notch is a line into its own side" {
  var bib = Pattern.new()
  bib.add_piece("Bib", points("0 0; 40 0; 40 30; 41 30; 41 0; 80 0; 80 50; 0 50"))
  for corner in 0..8 { bib.set_margin(spot(0, corner), 0) }
  bib.place_notches(spot(0, 1), [20])
  found = find_pieces(bib, 0)[0]
  [[start, end]] = found.stems() else panic("it has one notch")
  expect (start - vec(38.0, 6.0)).length() < hair and (end - vec(40.0, 6.0)).length() < hair
  expect lines_of(found.marks, :filled).is_empty()
}

test "placing notches changes nothing else on the pages" {
  set_time_limit(120s)
  for seed in 0..20 {
    (bare, size) = (garments.any_garment(seed), seed % 3)
    sheets = taping.tape_together(printed(garments.with_placed_notches(bare, seed), size))
    bare_sheets = taping.tape_together(printed(bare, size))
    expect sheets.size == bare_sheets.size
    for i, sheet in bare_sheets {
      expect sheets[i].marks.words == sheet.marks.words
      expect sheet.marks.lines.all(line => sheets[i].marks.lines.has(line))
      for kind in [Kind.cut, Kind.stitch] {
        expect lines_of(sheets[i].marks, kind) == lines_of(sheet.marks, kind)
      }
    }
  }
}

test "in a gap, a notch has its triangle just where that stays outside the stitching line" {
  set_time_limit(120s)
  var notches = List<Bool>()
  for seed in 0..200 {
    (garment, size) = (garments.with_a_gap(seed), seed % 4)
    _ = pages.print(garment, "Gown", size) catch _ { continue }
    notches += find_pieces(garment, size)[0].expect_notches(garment)
  }

  expect notches.count(has_triangle => has_triangle) > 200
  expect notches.count(has_triangle => not has_triangle) > 30
}

fn warnings(page: Page) -> List<Text> {
  page.marks.words.map(words => words.text).filter(text => text.starts_with("CHECK"))
}

test "each edge's label and each page's heading tell of just the mismatches in that size" {
  set_time_limit(120s)
  var flagged_count = 0
  for seed in 80..100 {
    garment = garments.any_garment(seed)
    for size, name in garment.sizes {
      seams = findings.in_size(garment, size).seams
      var flagged = List<Text>()
      for index, seam in garment.sewing.seams {
        tape.expect_true_comparison(seams[index], garment, seam, size)
        if seams[index].is_flagged { flagged.push(letter(index)) }
      }

      flagged_count += flagged.size
      warning = "CHECK BEFORE CUTTING. These seams don't match in this size: {flagged.join(", ")}"
      for page in printed(garment, size) {
        expect warnings(page) == if flagged.is_empty() { [] } else { [warning] }
      }

      for found in find_pieces(garment, size) {
        // Apart from the labels, a piece has only its name and its size.
        expect found.marks.words.size == found.edges.size + 2
        expect found.marks.words.any(words => words.text == name)
        for edge in found.edges {
          (label, middle) = (found.wanted_label(garment, edge, seams), edge.place(0.5))
          inside = middle.at - middle.outward * 3.0
          expect found.marks.words.any(
            words => words.text == label and (words.middle() - inside).length() < 2.5
          )
        }
      }
    }
  }

  expect flagged_count > 100
}

test "a band's label has its percent and its mismatch, and its run's labels point to it" {
  set_time_limit(120s)
  var seen = Map<Text, Int>()
  for seed in 60..110 {
    garment = garments.with_bands(seed)
    size = seed % garment.sizes.size
    seams = findings.in_size(garment, size).seams
    for found in find_pieces(garment, size) {
      wanted = found.edges.map(edge => found.wanted_label(garment, edge, seams))
      expect found.marks.words.map(words => words.text).first_items(wanted.size) == wanted
      for phrase in ["%", "too long", "too short", "check the band"] {
        seen.get_or_insert(phrase, 0) += wanted.count(label => label.contains(phrase))
      }
    }
  }

  expect seen.all((_, count) => count >= 10)
}

test "a warning about many seams stays on the paper" {
  var garment = Pattern.new()
  for i in 0..30 {
    garment.add_piece("Gusset", points("0 0; 60 0; 0 40"))
    garment.pair(spot(i, 0), [spot(i, 2)])
  }

  for page in printed(garment, 0) {
    expect warnings(page)
      == ["CHECK BEFORE CUTTING. 30 seams don't match in this size. Their edges say which."]
    expect_printable(page)
  }
}

test "a mismatch on a short edge at the side of a page isn't cut off" {
  var garment = Pattern.new()
  garment.add_piece("Tab", points("0 0; 8 0; 8 60; 0 60"))
  garment.pair(spot(0, 0), [spot(0, 1)])
  garment.set_usual_margin(3)
  [sheet] = taping.tape_together(printed(garment, 0)) else panic("it has one page")
  expect sheet.marks.words.any(words => words.text == "A · 3 mm · 52 mm too short!")
  expect_all_lettering_on(sheet)
}

// The width in the label at the middle of an edge, such as the 6 of "A · 6 mm".
fn Found.stated_margin(self, edge: Measured) -> F64? {
  parts = @label_at(edge).split_text(" · ").list()
  parts.filter_map(part => (try part.strip_suffix(" mm")).to_float()).first()
}

test "a printed edge has the margin that its label states, and a sewn one states it" {
  set_time_limit(120s)
  var (checked, refused) = (0, 0)
  for seed in 0..200 {
    garment = garments.beside_a_fold(seed)
    _ = pages.print(garment, "Gown", 0) catch _ {
      refused += 1
      continue
    }

    found = find_pieces(garment, 0)[0]
    for edge in found.edges {
      stated = found.stated_margin(edge)
      if edge.seam is not none { expect stated == edge.margin }
      middle = edge.place(0.5)
      expect is_on_fabric(
        lines_of(found.marks, :cut),
        middle.at + middle.outward * (stated else continue),
        hair,
      )
      checked += 1
    }
  }

  expect checked > 400 and refused < 80
}

test "a size is refused just where a fold shortens a seam's margin, and a free edge is labeled so" {
  set_time_limit(120s)
  var seen = Map<Text, Int>()
  for seed in 0..600 {
    garment = garments.near_a_fold(seed)
    fault = Draft.new(garment, 0, 0).fault
    if fault is some(:crosses_itself | :crosses_fold) { continue }

    // The tape isn't fine enough to say which way these round.
    edges = tape.measure(garment, 0, 0)
    losses = edges.map(edge => tape.lost_to_folds(edges, edge))
    if losses.any(loss => 0.0 < loss < 0.1) { continue }

    is_short = [1, 2, 4, 5].any(i => edges[i].seam is not none and losses[i] > 0.0)
    expect (fault == :seam_near_fold) == is_short
    if is_short { seen.increment("refused") }
    if fault is not none { continue }

    found = find_pieces(garment, 0)[0]
    for i, edge in edges {
      if edge.is_fold or tape.is_crowded(edges, edge) { continue }
      is_labeled = found.marks.words[i].text == "margin stops at the fold"
      expect is_labeled == (losses[i] > 0.0)
      if is_labeled { seen.increment("labeled") }
    }
  }

  expect seen.size == 2 and seen.all((_, count) => count >= 30)
}

// This doesn't use the rule for what's short. It asks whether there's fabric to sew.
test "a printed seam has fabric all along its margin, except in a half that meets a fold" {
  set_time_limit(120s)
  var checked = 0
  for seed in 600..900 {
    garment = garments.near_a_fold(seed)
    _ = pages.print(garment, "Gown", 0) catch _ { continue }
    found = find_pieces(garment, 0)[0]
    cut = lines_of(found.marks, :cut)
    for i, edge in found.edges {
      if edge.seam is none { continue }
      first = if found.edges[i - 1].is_fold { 10 } else { 0 }
      last = if found.edges[(i + 1) % found.edges.size].is_fold { 10 } else { 20 }

      // As in `expect_whole_margins`, the ends are measured from the printed line.
      as_printed = Measured { ..edge, line: found.dashed_line(edge) }
      for step in first..=last {
        share = (F64(step) / 20.0).clamp(0.01, 0.99)
        place = if step is 0 | 20 { as_printed.place(share) } else { edge.place(share) }
        expect is_on_fabric(cut, place.at + place.outward * (edge.margin - 0.05), hair)
      }

      checked += 1
    }
  }

  expect checked > 100
}

test "a size is refused just where a seam is crowded, and a crowded free edge is labeled so" {
  set_time_limit(120s)
  var seen = Map<Text, Int>()
  for seed in 0..150 {
    garment = garments.with_a_gap(seed)
    var refused_count = 0
    for size, flags in findings.by_size(garment) {
      edges = tape.measure(garment, 0, size)
      if edges.any(edge => edge.seam is not none and tape.is_crowded(edges, edge)) {
        reason = "Legs: a seam is in a gap too narrow for its margin"
        expect flags.first_fault(garment) == reason
        expect pages.print(garment, "Gown", size) fails pages.Unprintable { reason }
        refused_count += 1
        continue
      }

      expect flags.first_fault(garment) is none
      found = find_pieces(garment, size)[0]
      for edge in edges {
        label = found.wanted_label(garment, edge, flags.seams)
        expect found.label_at(edge) == label
        if label == "no room for margin" { seen.increment(label) }
      }
    }

    if refused_count > 0 {
      seen.increment(if refused_count == 4 { "all refused" } else { "some refused" })
    }
  }

  expect seen.size == 3 and seen.all((_, count) => count >= 5)
}

// This doesn't use the rule for what's crowded. It asks whether the scissors have a line to follow.
test "outside a dart, there's a cutting line as far from an edge's middle as its label states" {
  set_time_limit(120s)
  var checked = 0
  for seed in 150..300 {
    (garment, size) = (garments.with_a_gap(seed), seed % 4)

    // A wide margin can reach right across a tongue, and only the first edge is looked at.
    has_tongue = garment.pieces[0].corners.size > 8
    if has_tongue { continue }
    _ = pages.print(garment, "Gown", size) catch _ { continue }
    found = find_pieces(garment, size)[0]

    // The short edges at the top of the gap are covered by the margins of its sides.
    for edge in found.edges.filter(each => tape.length(each.line) > 45.0) {
      middle = edge.place(0.5)
      faces_its_partner = edge.seam is not none and found.edges.any(other => {
        other.id != edge.id
          and other.seam == edge.seam
          and tape.distance(other.line, middle.at) < 40.0
      })

      if faces_its_partner { continue }
      cut_at = middle.at + middle.outward * (found.stated_margin(edge) else continue)
      expect tape.distance_to_any(lines_of(found.marks, :cut), cut_at) < hair
      checked += 1
    }
  }

  expect checked > 400
}

fn expect_all_lettering_on(sheet: Sheet) {
  for words in sheet.marks.words {
    expect taping.is_inside(sheet.area, words.start) and taping.is_inside(sheet.area, words.end())
  }
}

test "a narrow piece's name isn't cut off at the side of a page" {
  var garment = Pattern.new()
  garment.add_piece("Neck binding, cut 2 on the bias", points("0 0; 12 0; 12 150; 0 150"))
  for corner in 0..4 { garment.set_margin(spot(0, corner), 0) }
  [sheet] = taping.tape_together(printed(garment, 0)) else panic("it has one page")
  expect_all_lettering_on(sheet)
}

test "no lettering is cut off, however narrow the pieces and long the names" {
  set_time_limit(120s)
  for seed in 0..30 {
    var rng = random.new(seed), garment = Pattern.new()
    garment.set_usual_margin(3)
    garment.rename_size(0, "s".repeat(1 + rng.below(60)))
    for index in 0..1 + rng.below(16) {
      (width, height) = ([2, 8, 12, 60][rng.below(4)], [2, 8, 150, 300][rng.below(4)])
      corners = points("0 0; {width} 0; {width} {height}; 0 {height}")
      garment.add_piece("n".repeat(1 + rng.below(60)), corners)
      if rng.chance(0.5) { garment.pair(spot(index, 0), [spot(index, 1)]) }
    }

    for sheet in taping.tape_together(printed(garment, 0)) { expect_all_lettering_on(sheet) }
  }
}

// What each part of a band reads. That's the lettering that lies wholly beside the part, and next
// to its stitching line.
fn Found.part_names(self, band: Measured) -> List<Text> {
  ends = band.part_ends().map(share => share * tape.length(band.line))
  List.filled_by(band.run.size, i => {
    [words] = @marks.words.filter(each => [each.start, each.end()].all(at => {
      (along, gap) = tape.nearest(band.line, at)
      ends[i] < along < ends[i + 1] and gap < 2.6
    })) else panic("part {i + 1} has one name")

    words.text
  })
}

fn Words.center(self) -> Vec { @middle() + @heading.perpendicular() * (@height * 0.35) }

// The piece's name and its size come last, and are set close together.
fn Found.covered_labels(self) -> List<Text> {
  all = @marks.words
  var covered = List<Text>()
  for i, words in all {
    for other in all[..min(i, all.size - 2)] {
      if words.covers(other) or other.covers(words) { covered.push("{words.text} on {other.text}") }
    }
  }

  covered
}

test "a neckband's parts name their pieces, and none of its labels covers another" {
  var gown = gown_with_neckband()
  if each(false, true) { gown.grade(spot(3, 1), none, Shift { x: 0, y: 0 }) }
  found = find_pieces(gown, each(0..4))[3]
  expect found.part_names(found.edges[0]) == ["Back", "Front", "Front", "Back"]
  expect found.marks.words.size == 10 and found.covered_labels() == []
  expect found.marks.words.any(words => words.text.starts_with("F · 6 mm · 85%"))
}

test "however a band lies, its labels are on it and apart, and a long name is shortened" {
  set_time_limit(120s)
  (width, count, name) =
    (each(12, 20, 30), each(2, 3, 20), each("Gore", "Sleeve, cut 2 on the bias"))
  corners = each(
    "0 0; 140 0; 140 {width}; 0 {width}",
    "0 0; -140 0; -140 -{width}; 0 -{width}",
    "0 0; 0 140; {width} 140; {width} 0",
    "0 0; 100 100; 100 {100 + width * 3 / 2}; 0 {width * 3 / 2}",
  )
  var garment = Pattern.new()
  garment.add_piece("Band", points(corners))
  garment.add_piece(name, points("0 0; 60 0; 30 70"))
  garment.pair(spot(0, 0), List.filled(count, spot(1, 0)))
  garment.pair(spot(0, 1), [spot(0, 3)])
  garment.set_percent(spot(0, 0), 85)

  found = find_pieces(garment, 0)[0]
  expect found.covered_labels() == []
  outline = found.outline()
  expect found.marks.words.all(words => is_enclosed([outline], words.center()))
  for text in found.part_names(found.edges[0]) {
    // A letter takes a millimeter, and a name may have to keep clear of the label on the band's
    // end.
    is_short_of_room = 140 / count < 2 * name.size
    is_shortened =
      (text.ends_with(".") or text.size == 1) and name.starts_with(text.trim_suffix("."))
    expect text == name or (is_short_of_room and is_shortened)
  }
}

test "each part of any band names its own edge's piece, and a band of one part names none" {
  set_time_limit(120s)
  var whole = 0
  for seed in 110..150 {
    var garment = garments.with_bands(seed)
    for index in 0..garment.pieces.size { garment.rename_piece(index, "{index} piece") }
    for found in find_pieces(garment, seed % garment.sizes.size) {
      partners = found.edges.filter(edge => edge.run.size > 1).flat_map(edge => copy edge.run)
      names = found.marks.words[found.edges.size..found.marks.words.size - 2]
      expect names.size == partners.size
      for i, words in names {
        name = garment.pieces[tape.find(garment, partners[i]).piece].name
        expect name.starts_with(words.text.trim_suffix(".")) and words.text != "."
        if words.text == name { whole += 1 }
      }
    }
  }

  expect whole > 100
}

// Those from this position on that are printed over an earlier label, by their letters' own widths.
fn Found.overprinted(self, first: Size = 0) -> List<Text> {
  var covered = List<Text>()
  for i in first..@marks.words.size {
    words = @marks.words[i]
    for other in @marks.words[..i] {
      if words.is_printed_over(other) { covered.push("{words.text} on {other.text}") }
    }
  }

  covered
}

fn Found.has_title_inside(self) -> Bool {
  outline = @outline()
  @marks.words.last_items(2).all(words => words.ink().all(at => is_enclosed([outline], at)))
}

fn gown_with_strip(name: Name, length: Int, width: Int) -> Pattern {
  var gown = example.gown()
  gown.add_piece(name, points("0 0; {length} 0; {length} {width}; 0 {width}"))
  gown
}

test "a cuff's name and size are inside it, and clear of its other labels" {
  set_time_limit(120s)
  (length, width, percent): (Int, Int, Percent) =
    each((140, 14, 160), (140, 12, 160), (140, 16, 160), (140, 18, 160), (72, 16, 85))
  var gown = gown_with_strip("Cuff", length, width)
  if each(true, false) { gown.place_on_fold(spot(3, 2)) }
  gown.pair(spot(3, 0), [spot(2, 0)])
  gown.set_percent(spot(3, 0), percent)
  found = find_pieces(gown, each(0..4))[3]
  expect found.overprinted() == [] and found.has_title_inside()
}

test "so are those of a tie that isn't sewn" {
  found = find_pieces(gown_with_strip("Tie", 200, 10), each(0..4))[3]
  expect found.overprinted() == [] and found.has_title_inside()
}

test "no label covers another on a straight band, with any run or none, and any folds" {
  set_time_limit(120s)
  for seed in 0..300 {
    found = find_pieces(garments.straight_band(seed), seed % 4)[0]
    expect (seed, found.overprinted()) == (seed, [])
    outline = found.outline()

    // A name that's far wider than its band may have been moved in from the side of the sheet.
    title = found.marks.words.last_items(2).filter(words => words.text.size < 20)
    expect title.all(words => is_enclosed([outline], words.center()))
  }
}

test "on any piece, the name and size are clear of the other labels, and inside the cutting line" {
  set_time_limit(120s)
  var checked = 0
  for seed in 0..200 {
    garment = garments.small_piece(seed)
    _ = pages.print(garment, "Gown", seed % 4) catch _ { continue }
    found = find_pieces(garment, seed % 4)[0]
    expect (seed, found.overprinted(first: found.edges.size)) == (seed, [])
    cut = lines_of(found.marks, :cut)
    expect found.marks.words.last_items(2).all(words => words.ink().all(at => is_enclosed(cut, at)))
    checked += 1
  }

  expect checked > 150
}

// Where a rectangle's name or size goes if nothing is in the way. `rise` is in heights of the type.
fn Found.in_the_middle(self, words: Words, tallest: F64, rise: F64) -> Words {
  box = Bounds.around(@outline())
  length = F64(words.text.char_count()) * 0.56
  height = (min(box.size().x, box.size().y) * 0.75 / length).clamp(1.8, tallest)
  Words { ..words, height, start: box.center() + vec(-length / 2.0, rise - 0.35) * height }
}

test "a name and size that are clear in the middle of a piece stay there" {
  set_time_limit(120s)
  var stayed = 0
  for seed in 0..200 by 2 {
    garment = garments.small_piece(seed)
    found = find_pieces(garment, 0)[0]
    (others, title) = (found.marks.words[..4], found.marks.words[4..])
    usual = [found.in_the_middle(title[0], 5.0, 0.6), found.in_the_middle(title[1], 4.0, -0.7)]
    if usual.any(words => others.any(other => words.is_printed_over(other))) { continue }
    for i, words in title {
      expect (words.start - usual[i].start).length() < hair
      expect (words.height - usual[i].height).abs() < hair
    }

    stayed += 1
  }

  expect stayed > 30
}

test "the gown's labels are clear, so its pages are byte for byte as they've always been" {
  gown = each(example.gown(), gown_with_neckband())
  pdfs = [0, 1, 2, 3].map(size => pages.print(gown, "Gown", size).pdf)
  digest = codec.hex(sha256.sha256(pdfs.join("").bytes))
  expect digest
    == if gown.pieces.size == 3 {
      "862490226baaccc0dd683a1f1b3801a8cd0c019417ab2e0472ff8fc9bbd00bbf"
    } else {
      "573e7173990594b7462c1e095ca8f6edb0961cb6d3a3014d3b368f4b238932a4"
    }
}
