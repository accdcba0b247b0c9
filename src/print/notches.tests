// Measures the notches and the join marks on the pages.
import /src/curve { Curve, Handle }
import /src/example
import /src/fixtures { points, spot }
import /src/garments
import /src/path { Vec, vec }
import /src/pattern { Pattern }
import /src/tape { Measured, Place, is_enclosed }
import /src/units { Shift }
import ./found { Found, find_pieces, hair, lines_of, printed }
import ./pages
import ./taping { Kind }

// How far a triangle reaches inside the stitching line, going by places all around its sides. It's
// 0 if it stays outside.
fn Found.intrusion(self, triangle: [Vec]) -> F64 {
  outline = @outline()
  var deepest = 0.0
  for i, from in triangle {
    for step in 0..20 {
      at = from.mix(triangle[(i + 1) % 3], F64(step) / 20.0)
      if is_enclosed([outline], at) { deepest = max(deepest, tape.distance(outline, at)) }
    }
  }

  deepest
}

fn straddles(side: (Vec, Vec), other: (Vec, Vec)) -> Bool {
  heading = other.1 - other.0
  heading.cross(side.0 - other.0) * heading.cross(side.1 - other.0) < 0.0
}

// This finds a sliver of the piece that's too thin for `intrusion` to land on.
fn Found.is_crossed_by(self, triangle: [Vec]) -> Bool {
  outline = @outline()
  for i in 1..outline.size {
    for j, from in triangle {
      side = (outline[i - 1], outline[i])
      wall = (from, triangle[(j + 1) % 3])
      if straddles(side, wall) and straddles(wall, side) { return true }
    }
  }

  false
}

fn Found.stems(self) -> List<List<Vec>> { lines_of(@marks, :light).filter(line => line.size == 2) }

// A notch's line goes straight out across the whole margin, or as far as a fold. It may go `lift`
// further.
fn Found.expect_across_margin(self, edge: Measured, from: Place, end: Vec, lift: F64) {
  depth = (end - from.at).length()
  expect (end - from.at).dot(from.outward) > depth * 0.97 - hair
  expect depth < edge.margin + lift + hair and @beyond_folds(end) < lift + hair
  expect depth > edge.margin - hair or @beyond_folds(end) > -hair
}

// Whether a triangle stands on the end of a notch's line. One that does has to point outward, and
// stay outside the stitching line.
fn Found.has_sound_triangle(self, end: Vec, outward: Vec) -> Bool {
  triangles =
    lines_of(@marks, :filled).filter(ring => (ring[0].mix(ring[2], 0.5) - end).length() < 0.005)
  expect triangles.size <= 1
  triangle = triangles.first() else return false
  expect (triangle[1] - end).dot(outward) > 2.9 and @intrusion(triangle) < hair
  true
}

// Where a triangle that was left out would have stood. It's a hair taller at each end, since the
// printed curve may be that much nearer than the true one.
fn missing_triangle(base: Vec, outward: Vec, half_width: F64) -> List<Vec> {
  (foot, across) = (base - outward * hair, outward.perpendicular() * half_width)
  [foot - across, base + outward * (3.0 + hair), foot + across]
}

// A seam's notch is a line that starts on the stitching, with a triangle on its end unless that
// would reach inside the stitching line. Returns whether it has the triangle.
fn Found.expect_notch(self, edge: Measured, place: Place) -> Bool {
  [stem] = @stems().filter(line => (line[0] - place.at).length() < hair)
    else panic("one notch starts there")
  @expect_across_margin(edge, Place { ..place, at: stem[0] }, stem[1], 0.0)
  if @has_sound_triangle(stem[1], place.outward) { return true }

  expect @intrusion(missing_triangle(stem[1], place.outward, 1.8)) > 0.0
  false
}

// How far a placed notch's triangle may stand off the cutting line.
const furthest_lift = 0.5

// A placed notch has a line through its place. That carries a triangle, or if there's no room for
// one, is long enough to see by itself. Returns whether it has the triangle.
fn Found.expect_placed_notch(self, edge: Measured, place: Place) -> Bool {
  // With no margin, the line under a triangle may have no length.
  through = @stems()
    .filter(line => (line[0] - place.at).length() < hair or tape.distance(line, place.at) < hair)
  stem = through.min_by(line => (line[1] - place.at - place.outward * edge.margin).length())
    else panic("a notch is there")
  @expect_across_margin(edge, place, stem[1], furthest_lift)
  if @has_sound_triangle(stem[1], place.outward) { return true }

  expect tape.length(stem) > 1.99
  furthest = missing_triangle(stem[1] + place.outward * furthest_lift, place.outward, 1.85)
  expect @intrusion(furthest) > 0.0 or @is_crossed_by(furthest)
  false
}

// A join mark is a closed ring around its place, which no notch is. Returns how many there are.
fn Found.expect_join_marks(self) -> Size {
  var count = 0
  for edge in @edges {
    ends = edge.part_ends()
    for share in ends[1..ends.size - 1] {
      center = edge.place(share).at
      [ring] = lines_of(@marks, :light)
          .filter(line => { line.all(at => ((at - center).length() - 1.0).abs() < hair) })
        else panic("one ring is around it")
      expect ring.first() == ring.last() and tape.length(ring) > 6.0
      count += 1
    }
  }

  count
}

// Says of each notch whether it has a triangle.
fn Found.expect_notches(self, garment: Pattern) -> List<Bool> {
  var notches = List<Bool>()
  for edge in @edges {
    count = garment.sewing.seams[edge.seam else continue].notches
    ends = edge.part_ends()
    for part in 1..ends.size {
      for i in 1..=count {
        share = ends[part - 1] + (ends[part] - ends[part - 1]) * F64(i) / F64(count + 1)
        notches.push(@expect_notch(edge, edge.place(share)))
      }
    }
  }

  expect lines_of(@marks, :light).size == notches.size + @expect_join_marks()
  expect lines_of(@marks, :filled).size == notches.count(has_triangle => has_triangle)
  notches
}

test "on the pages, both edges of a seam have its notches, at the same shares of their lengths" {
  set_time_limit(120s)
  var checked = 0
  for seed in 40..80 {
    garment = garments.any_garment(seed)
    for found in find_pieces(garment, seed % garment.sizes.size) {
      checked += found.expect_notches(garment).size
    }
  }

  expect checked > 500
}

test "on the pages, a band has notches on each of its parts, and a join mark between each two" {
  set_time_limit(120s)
  var notches = 0, joins = 0
  for seed in 30..60 {
    garment = garments.with_bands(seed)
    for found in find_pieces(garment, seed % garment.sizes.size) {
      notches += found.expect_notches(garment).size
      joins += found.expect_join_marks()
    }
  }

  expect notches > 500 and joins > 200
}

test "in a gap, a notch has its triangle just where that stays outside the stitching line" {
  set_time_limit(120s)
  var notches = List<Bool>()
  for seed in 0..200 {
    (garment, size) = (garments.with_a_gap(seed), seed % 4)
    _ = pages.print(garment, "Gown", size) catch _ { continue }
    notches += find_pieces(garment, size)[0].expect_notches(garment)
  }

  expect notches.count(has_triangle => has_triangle) > 200
  expect notches.count(has_triangle => not has_triangle) > 30
}

test "the gown's ties are marked like any notch, with their triangles on the cutting line" {
  var gown = example.gown()
  gown.place_notches(spot(1, 5), [20, 60])
  back = find_pieces(gown, each(0..4))[1]
  opening = back.edges[5]
  expect opening.margin == 20.0 and lines_of(back.marks, :filled).size == 4 + 2
  for share in [0.2, 0.6] { expect back.expect_notch(opening, opening.place(share)) }
}

test "every placed notch can be seen on the pages, whatever its edge's shape and margin" {
  set_time_limit(120s)
  var seen = Map<Text, Int>()
  for seed in 0..120 {
    var bare = match seed % 5 {
      0 => garments.any_garment(seed)
      1 => garments.beside_a_fold(seed)
      else => garments.with_a_gap(seed)
    }

    if seed % 3 == 0 {
      free = tape.spots(bare).filter(at => bare.sewing.why_not_notch(bare.edge_at(at)) is none)
      for at in free { bare.set_margin(at, 0) }
    }

    (garment, size) = (garments.with_placed_notches(bare, seed), seed % bare.sizes.size)
    _ = pages.print(bare, "Gown", size) catch _ { continue }
    for found in find_pieces(garment, size) {
      var count = garment.sewing.seams.sum(
        seam => seam.notches * found.edges.count(edge => seam.joins(edge.id))
      )
      for edge in found.edges {
        for percent in garment.sewing.placed_notches.get(edge.id) else continue {
          has_triangle = found.expect_placed_notch(edge, edge.place(F64(percent) / 100.0))
          seen.increment("{has_triangle} {edge.margin < 1.0}")
          count += 1
        }
      }

      expect found.stems().size == count
    }
  }

  expect seen.size == 4 and seen.all((_, count) => count >= 30)
}

test "a placed notch has its triangle on an edge with no margin, even if that's curved inward" {
  var bib = Pattern.new()
  bib.add_piece("Bib", points("0 0; 120 {each("0", "7.3")}; 80 50; 0 50"))
  bib.grade(spot(0, 1), none, Shift { x: 10, y: 0 })
  bib.place_notches(spot(0, 0), [25])
  bib.set_margin(spot(0, 0), 0)
  inward = Curve { start: Handle { x: 0.25, y: 0.1667 }, end: Handle { x: -0.25, y: 0.1667 } }
  if each(false, true) { bib.set_curve(spot(0, 0), inward) }
  found = find_pieces(bib, each(0..4))[0]
  expect found.expect_placed_notch(found.edges[0], found.edges[0].place(0.25))
  expect tape.length(found.stems()[0]) < 0.1
}

test "in a slit with no margin, a placed notch is a line into its own side" {
  var bib = Pattern.new()
  bib.add_piece("Bib", points("0 0; 40 0; 40 30; 41 30; 41 0; 80 0; 80 50; 0 50"))
  for corner in 0..8 { bib.set_margin(spot(0, corner), 0) }
  bib.place_notches(spot(0, 1), [20])
  found = find_pieces(bib, 0)[0]
  [[start, end]] = found.stems() else panic("it has one notch")
  expect (start - vec(38.0, 6.0)).length() < hair and (end - vec(40.0, 6.0)).length() < hair
  expect lines_of(found.marks, :filled).is_empty()
}

test "placing notches changes nothing else on the pages" {
  set_time_limit(120s)
  for seed in 0..20 {
    (bare, size) = (garments.any_garment(seed), seed % 3)
    sheets = taping.tape_together(printed(garments.with_placed_notches(bare, seed), size))
    bare_sheets = taping.tape_together(printed(bare, size))
    expect sheets.size == bare_sheets.size
    for i, sheet in bare_sheets {
      expect sheets[i].marks.words == sheet.marks.words
      expect sheet.marks.lines.all(line => sheets[i].marks.lines.has(line))
      for kind in [Kind.cut, Kind.stitch] {
        expect lines_of(sheets[i].marks, kind) == lines_of(sheet.marks, kind)
      }
    }
  }
}
