// Checks where a printed piece's name and size go.
import codec
import sha256
import /src/example
import /src/fixtures { gown_with_neckband, points, spot }
import /src/garments
import /src/path { Bounds, vec }
import /src/pattern { Pattern }
import /src/piece { Name }
import /src/sewing { Percent }
import /src/tape { is_enclosed }
import ./found { Found, find_pieces, hair, lines_of }
import ./pages
import ./taping { Words }

fn Found.has_title_inside(self) -> Bool {
  outline = @outline()
  @marks.words.last_items(2).all(words => words.ink().all(at => is_enclosed([outline], at)))
}

fn gown_with_strip(name: Name, length: Int, width: Int) -> Pattern {
  var gown = example.gown()
  gown.add_piece(name, points("0 0; {length} 0; {length} {width}; 0 {width}"))
  gown
}

test "a cuff's name and size are inside it, and clear of its other labels" {
  set_time_limit(120s)
  (length, width, percent): (Int, Int, Percent) =
    each((140, 14, 160), (140, 12, 160), (140, 16, 160), (140, 18, 160), (72, 16, 85))
  var gown = gown_with_strip("Cuff", length, width)
  if each(true, false) { gown.place_on_fold(spot(3, 2)) }
  gown.pair(spot(3, 0), [spot(2, 0)])
  gown.set_percent(spot(3, 0), percent)
  found = find_pieces(gown, each(0..4))[3]
  expect found.labels_sharing_ink() == [] and found.has_title_inside()
}

test "an unsewn tie's name and size are inside it, and clear of its other labels" {
  found = find_pieces(gown_with_strip("Tie", 200, 10), each(0..4))[3]
  expect found.labels_sharing_ink() == [] and found.has_title_inside()
}

test "a name and size are turned to lie along an upright strip, if they won't fit level" {
  width = each(12, 20)
  var garment = Pattern.new()
  garment.add_piece("Neck binding", points("0 0; {width} 0; {width} 150; 0 150"))
  found = find_pieces(garment, each(0..4))[0]
  [name, size] = found.marks.words.last_items(2) else panic("it has both")
  heading = if width == 12 { vec(0.0, 1.0) } else { vec(1.0, 0.0) }
  expect name.heading.abs() == heading and size.heading.abs() == heading
  expect found.has_title_inside()
  if width == 12 { expect (name.height - 1.8).abs() < 0.001 }
}

test "on any piece, the name and size are clear of the other labels, and inside the cutting line" {
  set_time_limit(120s)
  var checked = 0
  for seed in 0..200 {
    garment = garments.small_piece(seed)
    _ = pages.print(garment, "Gown", seed % 4) catch _ { continue }
    found = find_pieces(garment, seed % 4)[0]
    expect (seed, found.labels_sharing_ink(first: found.edges.size)) == (seed, [])
    cut = lines_of(found.marks, :cut)
    expect found.marks.words.last_items(2).all(words => words.ink().all(at => is_enclosed(cut, at)))
    checked += 1
  }

  expect checked > 150
}

// Where a rectangle's name or size goes if nothing is in the way. `rise` is in heights of the type.
fn Found.in_the_middle(self, words: Words, tallest: F64, rise: F64) -> Words {
  box = Bounds.around(@outline())
  length = F64(words.text.char_count()) * 0.56
  height = (min(box.size().x, box.size().y) * 0.75 / length).clamp(1.8, tallest)
  Words { ..words, height, start: box.center() + vec(-length / 2.0, rise - 0.35) * height }
}

test "a name and size that are clear in the middle of a piece stay there" {
  set_time_limit(120s)
  var stayed = 0
  for seed in 0..200 by 2 {
    garment = garments.small_piece(seed)
    found = find_pieces(garment, 0)[0]
    (others, title) = (found.marks.words[..4], found.marks.words[4..])
    usual = [found.in_the_middle(title[0], 5.0, 0.6), found.in_the_middle(title[1], 4.0, -0.7)]
    if usual.any(words => others.any(other => words.ink_overlaps(other))) { continue }
    for i, words in title {
      expect (words.start - usual[i].start).length() < hair
      expect (words.height - usual[i].height).abs() < hair
    }

    stayed += 1
  }

  expect stayed > 30
}

test "the gown's labels are clear, so its pages are byte for byte as they've always been" {
  gown = each(example.gown(), gown_with_neckband())
  pdfs = [0, 1, 2, 3].map(size => pages.print(gown, "Gown", size).pdf)
  digest = codec.hex(sha256.sha256(pdfs.join("").bytes))
  expect digest
    == if gown.pieces.size == 3 {
      "862490226baaccc0dd683a1f1b3801a8cd0c019417ab2e0472ff8fc9bbd00bbf"
    } else {
      "573e7173990594b7462c1e095ca8f6edb0961cb6d3a3014d3b368f4b238932a4"
    }
}
