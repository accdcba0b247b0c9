// Prints a garment, tapes its pages together and finds each piece on them, for the tests to hold a
// tape measure against.
import /src/fixtures { letter }
import /src/path { Bounds, Vec }
import /src/pattern { Pattern }
import /src/seam_check { Comparison }
import /src/tape { Measured }
import ./pages
import ./taping { Kind, Marks, Page, Sheet }

// A printed curve strays by 0.01 mm, and the shift that's found for it by as much again.
pub const hair = 0.03

pub fn printed(garment: Pattern, size: Size) -> List<Page> {
  printout = pages.print(garment, "Gown", size) catch e { panic("{e.reason}") }
  sheaf = taping.read_pages(printout.pdf)
  expect sheaf.size == printout.page_count
  sheaf
}

// One piece as it's found on the pages, moved back to where it was drawn, and its true edges.
pub data Found { marks: Marks, edges: List<Measured>, sheet: Size, box: Bounds }

pub fn lines_of(marks: Marks, kind: Kind) -> List<List<Vec>> {
  marks.lines.filter(line => line.kind == kind).map(line => line.points)
}

// Finds a piece by its name, which is printed once in bold, and takes all that's around it.
fn find_piece(sheets: [Sheet], garment: Pattern, index: Size, size: Size) -> Found {
  name = garment.pieces[index].name
  expect sheets.sum(sheet => sheet.marks.words.count(words => words.is_bold and words.text == name))
    == 1
  sheet = sheets.find_where(
    each => each.marks.words.any(words => words.is_bold and words.text == name)
  ) else panic("it's there")
  all = sheets[sheet].marks
  named_at = all.words.filter(words => words.is_bold and words.text == name)[0].middle()

  // Notches stand 3 mm outside the cutting line.
  boxes = lines_of(all, :cut).map(line => Bounds.around(line).grown(4.0))
  box = boxes.filter(each => taping.is_inside(each, named_at)).max_by(each => each.size().x)
    else panic("{name} has no cutting line")
  var marks = Marks {
    lines: all.lines.filter(line => line.points.all(at => taping.is_inside(box, at))),
    words: all.words.filter(words => taping.is_inside(box, words.middle())),
  }

  // Only a shift is undone, so a piece that was turned, mirrored or shrunk won't fit.
  edges = tape.measure(garment, index, size)
  stitched = edges.filter(edge => not edge.is_fold)
  (guides, kind) = if stitched.is_empty() { (edges, Kind.cut) } else { (stitched, Kind.stitch) }
  shift = Bounds.around(guides.flat_map(edge => edge.line)).center()
    - Bounds.around(lines_of(marks, kind).join([])).center()
  for edit line in marks.lines { line.points = line.points.map(at => at + shift) }
  for edit words in marks.words { words.start = words.start + shift }
  Found { marks, edges, sheet, box }
}

// Every line on the pages belongs to one piece, and the pieces are clear of each other.
pub fn find_pieces(garment: Pattern, size: Size) -> List<Found> {
  sheets = taping.tape_together(printed(garment, size))
  pieces = List.filled_by(garment.pieces.size, index => find_piece(sheets, garment, index, size))
  expect pieces.sum(found => found.marks.lines.size) == sheets.sum(sheet => sheet.marks.lines.size)
  for i, found in pieces {
    expect not pieces[..i].any(
      other => other.sheet == found.sheet and taping.overlap(other.box, found.box)
    )
    fits_a_page = found.box.size().x < 188.0 and found.box.size().y < 238.0
    expect sheets[found.sheet].page_count == 1 or not fits_a_page
  }

  pieces
}

// Its true stitching line, all the way around.
pub fn Found.outline(self) -> List<Vec> { @edges.flat_map(edge => edge.line) }

pub fn Found.dashed_line(self, edge: Measured) -> List<Vec> {
  (start, end) = (edge.line[0], edge.line[edge.line.size - 1])
  [line] = lines_of(@marks, :stitch).filter(
    each => (each[0] - start).length() < hair and (each[each.size - 1] - end).length() < hair
  ) else panic("one dashed line joins an edge's corners")
  line
}

// How far a place is past the piece's folds. It's below 0 on the side where the fabric is.
pub fn Found.beyond_folds(self, at: Vec) -> F64 {
  var furthest = -F64.infinity()
  for fold in @edges.filter(edge => edge.is_fold) {
    furthest = max(furthest, (at - fold.line[0]).dot(fold.place(0.5).outward))
  }

  furthest
}

// The lettering that runs along an edge, just inside its middle.
pub fn Found.label_at(self, edge: Measured) -> Text {
  middle = edge.place(0.5)
  labels = @marks.words.filter(words => words.heading.dot(middle.outward).abs() < 0.1)
  label = labels.min_by(words => {
    (words.middle() - middle.at + middle.outward * (words.height + 0.5)).length()
  }) else panic("each edge has a label")

  label.text
}

// `seams` has each seam's lengths, once they've been held against the tape measure.
pub fn Found.wanted_label(self, garment: Pattern, edge: Measured, seams: [Comparison]) -> Text {
  if edge.is_fold { return "PLACE ON FOLD" }
  if tape.is_crowded(@edges, edge) { return "no room for margin" }
  if tape.lost_to_folds(@edges, edge) > 0.05 { return "margin stops at the fold" }
  margin = if edge.margin == 0.0 { "no margin" } else { "{edge.margin} mm" }
  index = edge.seam else return margin
  (seam, compared) = (garment.sewing.seams[index], seams[index])
  var label = "{letter(index)} · {margin}"
  if seam.band == edge.id and seam.percent != 100 { label.add(" · {seam.percent}%") }
  if not compared.is_flagged { return label }
  if seam.band != edge.id and (seam.run.size > 1 or seam.percent != 100) {
    return "{label} · check the band!"
  }

  (own, partner) = if seam.band == edge.id {
    (compared.band, compared.wanted)
  } else {
    (compared.wanted, compared.band)
  }

  if own > partner {
    "{label} · {F64(own - partner)} mm too long!"
  } else {
    "{label} · {F64(partner - own)} mm too short!"
  }
}

// The pairs of labels that are printed over each other, going by their letters' own widths. The
// labels before `first` aren't compared among themselves.
pub fn Found.labels_sharing_ink(self, first: Size = 0) -> List<Text> {
  @label_pairs((later, earlier) => {
    later >= first and @marks.words[later].ink_overlaps(@marks.words[earlier])
  })
}

// The pairs that don't each have their own room. The piece's name and its size come last, and may
// share theirs, since they're set close together.
pub fn Found.labels_sharing_room(self) -> List<Text> {
  @label_pairs((later, earlier) => {
    earlier < @marks.words.size - 2 and @marks.words[later].room_overlaps(@marks.words[earlier])
  })
}

// Names the pairs that are picked by their positions.
fn Found.label_pairs(self, is_picked: fn(Size, Size) -> Bool) -> List<Text> {
  var pairs = List<Text>()
  for later, words in @marks.words {
    for earlier, other in @marks.words[..later] {
      if is_picked(later, earlier) { pairs.push("{words.text} on {other.text}") }
    }
  }

  pairs
}
