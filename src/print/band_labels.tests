// Reads the labels on printed bands, and checks that they're apart.
import /src/fixtures { gown_with_neckband, points, spot }
import /src/garments
import /src/pattern { Pattern }
import /src/tape { Measured, is_enclosed }
import /src/units { Shift }
import ./found { Found, find_pieces }

// What each part of a band reads. That's the lettering that lies wholly beside the part, and next
// to its stitching line.
fn Found.part_names(self, band: Measured) -> List<Text> {
  ends = band.part_ends().map(share => share * tape.length(band.line))
  List.filled_by(band.run.size, i => {
    [words] = @marks.words.filter(each => [each.start, each.end()].all(at => {
      (along, gap) = tape.nearest(band.line, at)
      ends[i] < along < ends[i + 1] and gap < 2.6
    })) else panic("part {i + 1} has one name")

    words.text
  })
}

test "a neckband's parts name their pieces, and none of its labels covers another" {
  var gown = gown_with_neckband()
  if each(false, true) { gown.grade(spot(3, 1), none, Shift { x: 0, y: 0 }) }
  found = find_pieces(gown, each(0..4))[3]
  expect found.part_names(found.edges[0]) == ["Back", "Front", "Front", "Back"]
  expect found.marks.words.size == 10 and found.labels_sharing_room() == []
  expect found.marks.words.any(words => words.text.starts_with("F · 6 mm · 85%"))
}

test "however a band lies, its labels are on it and apart, and a long name is shortened" {
  set_time_limit(120s)
  (width, count, name) =
    (each(12, 20, 30), each(2, 3, 20), each("Gore", "Sleeve, cut 2 on the bias"))
  corners = each(
    "0 0; 140 0; 140 {width}; 0 {width}",
    "0 0; -140 0; -140 -{width}; 0 -{width}",
    "0 0; 0 140; {width} 140; {width} 0",
    "0 0; 100 100; 100 {100 + width * 3 / 2}; 0 {width * 3 / 2}",
  )
  var garment = Pattern.new()
  garment.add_piece("Band", points(corners))
  garment.add_piece(name, points("0 0; 60 0; 30 70"))
  garment.pair(spot(0, 0), List.filled(count, spot(1, 0)))
  garment.pair(spot(0, 1), [spot(0, 3)])
  garment.set_percent(spot(0, 0), 85)

  found = find_pieces(garment, 0)[0]
  expect found.labels_sharing_room() == []
  outline = found.outline()
  expect found.marks.words.all(words => is_enclosed([outline], words.center()))
  for text in found.part_names(found.edges[0]) {
    // A letter takes a millimeter, and a name may have to keep clear of the label on the band's
    // end.
    is_short_of_room = 140 / count < 2 * name.size
    is_shortened =
      (text.ends_with(".") or text.size == 1) and name.starts_with(text.trim_suffix("."))
    expect text == name or (is_short_of_room and is_shortened)
  }
}

test "each part of any band names its own edge's piece, and a band of one part names none" {
  set_time_limit(120s)
  var whole = 0
  for seed in 110..150 {
    var garment = garments.with_bands(seed)
    for index in 0..garment.pieces.size { garment.rename_piece(index, "{index} piece") }
    for found in find_pieces(garment, seed % garment.sizes.size) {
      partners = found.edges.filter(edge => edge.run.size > 1).flat_map(edge => copy edge.run)
      names = found.marks.words[found.edges.size..found.marks.words.size - 2]
      expect names.size == partners.size
      for i, words in names {
        name = garment.pieces[tape.find(garment, partners[i]).piece].name
        expect name.starts_with(words.text.trim_suffix(".")) and words.text != "."
        if words.text == name { whole += 1 }
      }
    }
  }

  expect whole > 100
}

test "no label covers another on a straight band, with any run or none, and any folds" {
  set_time_limit(120s)
  for seed in 0..300 {
    found = find_pieces(garments.straight_band(seed), seed % 4)[0]
    expect (seed, found.labels_sharing_ink()) == (seed, [])
    outline = found.outline()

    // A name that's far wider than its band may have been moved in from the side of the sheet.
    title = found.marks.words.last_items(2).filter(words => words.text.size < 20)
    expect title.all(words => is_enclosed([outline], words.center()))
  }
}
