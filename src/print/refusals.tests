// Holds a tape measure against the sizes that are refused for want of margin, and the free edges
// that are labeled for it.
import /src/draft { Draft }
import /src/findings
import /src/garments
import /src/tape
import ./found { find_pieces }
import ./pages

test "a size is refused just where a fold shortens a seam's margin, and a free edge is labeled so" {
  set_time_limit(120s)
  var seen = Map<Text, Int>()
  for seed in 0..600 {
    garment = garments.near_a_fold(seed)
    fault = Draft.new(garment, 0, 0).fault
    if fault is some(:crosses_itself | :crosses_fold) { continue }

    // The tape isn't fine enough to say which way these round.
    edges = tape.measure(garment, 0, 0)
    losses = edges.map(edge => tape.lost_to_folds(edges, edge))
    if losses.any(loss => 0.0 < loss < 0.1) { continue }

    is_short = [1, 2, 4, 5].any(i => edges[i].seam is not none and losses[i] > 0.0)
    expect (fault == :seam_near_fold) == is_short
    if is_short { seen.increment("refused") }
    if fault is not none { continue }

    found = find_pieces(garment, 0)[0]
    for i, edge in edges {
      if edge.is_fold or tape.is_crowded(edges, edge) { continue }
      is_labeled = found.marks.words[i].text == "margin stops at the fold"
      expect is_labeled == (losses[i] > 0.0)
      if is_labeled { seen.increment("labeled") }
    }
  }

  expect seen.size == 2 and seen.all((_, count) => count >= 30)
}

test "a size is refused just where a seam is crowded, and a crowded free edge is labeled so" {
  set_time_limit(120s)
  var seen = Map<Text, Int>()
  for seed in 0..150 {
    garment = garments.with_a_gap(seed)
    var refused_count = 0
    for size, flags in findings.by_size(garment) {
      edges = tape.measure(garment, 0, size)
      if edges.any(edge => edge.seam is not none and tape.is_crowded(edges, edge)) {
        reason = "Legs: a seam is in a gap too narrow for its margin"
        expect flags.first_fault(garment) == reason
        expect pages.print(garment, "Gown", size) fails pages.Unprintable { reason }
        refused_count += 1
        continue
      }

      expect flags.first_fault(garment) is none
      found = find_pieces(garment, size)[0]
      for edge in edges {
        label = found.wanted_label(garment, edge, flags.seams)
        expect found.label_at(edge) == label
        if label == "no room for margin" { seen.increment(label) }
      }
    }

    if refused_count > 0 {
      seen.increment(if refused_count == 4 { "all refused" } else { "some refused" })
    }
  }

  expect seen.size == 3 and seen.all((_, count) => count >= 5)
}
