// Measures the stitching lines and the cutting lines on the pages.
import /src/garments
import /src/tape { Measured, is_on_fabric }
import ./found { Found, find_pieces, hair, lines_of }
import ./pages

fn Found.expect_true_stitching(self) {
  expect lines_of(@marks, :stitch).size == @edges.count(edge => not edge.is_fold)
  for edge in @edges.filter(edge => not edge.is_fold) {
    line = @dashed_line(edge)
    expect line.all(at => tape.distance(edge.line, at) < hair)
    expect (tape.length(line) - tape.length(edge.line)).abs() < 0.05
  }
}

fn Found.expect_whole_margins(self) {
  cut = lines_of(@marks, :cut)
  expect cut.all(line => line.first() == line.last() and line.all(at => @beyond_folds(at) < hair))
  for edge in @edges {
    // Where a wide margin steps down to a narrow one, it ends square to the printed line, whose
    // last segment isn't quite the true curve's direction. So the ends are measured from that line.
    as_printed = if edge.is_fold { edge } else { Measured { ..edge, line: @dashed_line(edge) } }
    ends = [0.01, 0.99].map(share => as_printed.place(share))
    for place in ends + [0.15, 0.3, 0.5, 0.7, 0.85].map(share => edge.place(share)) {
      if edge.is_fold { expect tape.distance_to_any(cut, place.at) < hair }
      for depth in [0.0, 0.5, 1.0] {
        wanted = place.at + place.outward * (edge.margin * depth)
        expect @beyond_folds(wanted) > 0.0 or is_on_fabric(cut, wanted, hair)
      }
    }
  }
}

// A margin that's too wide is as bad, since the sewer measures in from the cut edge. Only the point
// at a corner may reach further, by two margins along the edge.
fn Found.expect_no_extra_margin(self) {
  for at in lines_of(@marks, :cut).join([]) {
    is_at_a_corner = List.filled_by(@edges.size, i => i).any(i => {
      next = @edges[(i + 1) % @edges.size]
      (at - next.line[0]).length() < max(@edges[i].margin, next.margin) * F64(5).sqrt() + hair
    })

    expect is_at_a_corner or @edges.any(edge => tape.distance(edge.line, at) < edge.margin + hair)
  }
}

test "every piece is on the pages whole, at its true size, with just its margins" {
  set_time_limit(120s)
  var seen = Map<Text, Int>()
  for seed in 0..40 {
    garment = garments.any_garment(seed)
    pieces = find_pieces(garment, seed % garment.sizes.size)
    for found in pieces {
      found.expect_true_stitching()
      found.expect_whole_margins()
      found.expect_no_extra_margin()

      seen.increment(if found.edges[0].is_clockwise { "clockwise" } else { "counterclockwise" })
      if found.edges.any(edge => edge.line.size > 2) { seen.increment("curved") }
      if found.edges.any(edge => edge.is_fold) { seen.increment("folded") }
      is_alone = pieces.count(other => other.sheet == found.sheet) == 1
      seen.increment(if is_alone { "alone" } else { "sharing a page" })
    }
  }

  expect seen.size == 6 and seen.all((_, count) => count >= 30)
}

// The width in the label at the middle of an edge, such as the 6 of "A · 6 mm".
fn Found.stated_margin(self, edge: Measured) -> F64? {
  parts = @label_at(edge).split_text(" · ").list()
  parts.filter_map(part => (try part.strip_suffix(" mm")).to_float()).first()
}

test "a printed edge has the margin that its label states, and a sewn one states it" {
  set_time_limit(120s)
  var (checked, refused) = (0, 0)
  for seed in 0..200 {
    garment = garments.beside_a_fold(seed)
    _ = pages.print(garment, "Gown", 0) catch _ {
      refused += 1
      continue
    }

    found = find_pieces(garment, 0)[0]
    for edge in found.edges {
      stated = found.stated_margin(edge)
      if edge.seam is not none { expect stated == edge.margin }
      middle = edge.place(0.5)
      expect is_on_fabric(
        lines_of(found.marks, :cut),
        middle.at + middle.outward * (stated else continue),
        hair,
      )
      checked += 1
    }
  }

  expect checked > 400 and refused < 80
}

// This doesn't use the rule for what's short. It asks whether there's fabric to sew.
test "a printed seam has fabric all along its margin, except in a half that meets a fold" {
  set_time_limit(120s)
  var checked = 0
  for seed in 600..900 {
    garment = garments.near_a_fold(seed)
    _ = pages.print(garment, "Gown", 0) catch _ { continue }
    found = find_pieces(garment, 0)[0]
    cut = lines_of(found.marks, :cut)
    for i, edge in found.edges {
      if edge.seam is none { continue }
      first = if found.edges[i - 1].is_fold { 10 } else { 0 }
      last = if found.edges[(i + 1) % found.edges.size].is_fold { 10 } else { 20 }

      // As in `expect_whole_margins`, the ends are measured from the printed line.
      as_printed = Measured { ..edge, line: found.dashed_line(edge) }
      for step in first..=last {
        share = (F64(step) / 20.0).clamp(0.01, 0.99)
        place = if step is 0 | 20 { as_printed.place(share) } else { edge.place(share) }
        expect is_on_fabric(cut, place.at + place.outward * (edge.margin - 0.05), hair)
      }

      checked += 1
    }
  }

  expect checked > 100
}

// This doesn't use the rule for what's crowded. It asks whether the scissors have a line to follow.
test "outside a dart, there's a cutting line as far from an edge's middle as its label states" {
  set_time_limit(120s)
  var checked = 0
  for seed in 150..300 {
    (garment, size) = (garments.with_a_gap(seed), seed % 4)

    // A wide margin can reach right across a tongue, and only the first edge is looked at.
    has_tongue = garment.pieces[0].corners.size > 8
    if has_tongue { continue }
    _ = pages.print(garment, "Gown", size) catch _ { continue }
    found = find_pieces(garment, size)[0]

    // The short edges at the top of the gap are covered by the margins of its sides.
    for edge in found.edges.filter(each => tape.length(each.line) > 45.0) {
      middle = edge.place(0.5)
      faces_its_partner = edge.seam is not none and found.edges.any(other => {
        other.id != edge.id
          and other.seam == edge.seam
          and tape.distance(other.line, middle.at) < 40.0
      })

      if faces_its_partner { continue }
      cut_at = middle.at + middle.outward * (found.stated_margin(edge) else continue)
      expect tape.distance_to_any(lines_of(found.marks, :cut), cut_at) < hair
      checked += 1
    }
  }

  expect checked > 400
}
