// Reads what the pages say about each edge and each seam.
import /src/findings
import /src/fixtures { letter }
import /src/garments
import /src/tape
import ./found { find_pieces, printed }

test "each edge's label and each page's heading tell of just the mismatches in that size" {
  set_time_limit(120s)
  var flagged_count = 0
  for seed in 80..100 {
    garment = garments.any_garment(seed)
    for size, name in garment.sizes {
      seams = findings.in_size(garment, size).seams
      var flagged = List<Text>()
      for index, seam in garment.sewing.seams {
        tape.expect_true_comparison(seams[index], garment, seam, size)
        if seams[index].is_flagged { flagged.push(letter(index)) }
      }

      flagged_count += flagged.size
      warning = "CHECK BEFORE CUTTING. These seams don't match in this size: {flagged.join(", ")}"
      for page in printed(garment, size) {
        expect page.warnings() == if flagged.is_empty() { [] } else { [warning] }
      }

      for found in find_pieces(garment, size) {
        // Apart from the labels, a piece has only its name and its size.
        expect found.marks.words.size == found.edges.size + 2
        expect found.marks.words.any(words => words.text == name)
        for edge in found.edges {
          (label, middle) = (found.wanted_label(garment, edge, seams), edge.place(0.5))
          inside = middle.at - middle.outward * 3.0
          expect found.marks.words.any(
            words => words.text == label and (words.middle() - inside).length() < 2.5
          )
        }
      }
    }
  }

  expect flagged_count > 100
}

test "a band's label has its percent and its mismatch, and its run's labels point to it" {
  set_time_limit(120s)
  var seen = Map<Text, Int>()
  for seed in 60..110 {
    garment = garments.with_bands(seed)
    size = seed % garment.sizes.size
    seams = findings.in_size(garment, size).seams
    for found in find_pieces(garment, size) {
      wanted = found.edges.map(edge => found.wanted_label(garment, edge, seams))
      expect found.marks.words.map(words => words.text).first_items(wanted.size) == wanted
      for phrase in ["%", "too long", "too short", "check the band"] {
        seen.get_or_insert(phrase, 0) += wanted.count(label => label.contains(phrase))
      }
    }
  }

  expect seen.all((_, count) => count >= 10)
}
