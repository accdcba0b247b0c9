// Reads the lengths and the flags off the screen, and holds them against a tape measure.
import extra/tui
import /src/fixtures { gown_with_neckband, letter, points, sewn_panels, spot }
import /src/garments
import /src/pattern { Pattern }
import /src/tape
import /src/units { Mm, Shift }
import ./desk { Desk, prose, squeezed_lines }

fn read_mm(word: Str) -> Mm { Mm.read(word) else panic("{word} isn't a length") }

// Reads the row for each size that follows a heading.
fn read_rows(screen: Str, garment: Pattern, heading: Str) -> List<Comparison> {
  lines = screen.lines()
  top = lines.find_where(line => line.contains(heading)) else panic("no {heading} in {screen}")
  List.filled_by(garment.sizes.size, size => {
    (_, some(row)) = lines[top + 1 + size].cut_text(garment.sizes[size]) else panic("{screen}")
    [first, second, difference, mark, ..] =
      row.cut_text("│").0.words().list() else panic("{row} isn't a row")
    expect read_mm(difference) == (read_mm(first) - read_mm(second)).abs()
    expect mark is "✗" | "✓"
    Comparison { band: read_mm(first), wanted: read_mm(second), is_flagged: mark == "✗" }
  })
}

fn edge_names(garment: Pattern, seam: Seam) -> Text {
  names = ([seam.band] + seam.run).map(edge => {
    at = tape.find(garment, edge)
    drawn = garment.pieces[at.piece]
    "{drawn.name} {at.corner + 1}-{(at.corner + 1) % drawn.corners.size + 1}"
  })

  "{names[0]} to {names[1..].join(", ")}"
}

// The report's rows, for each seam and then each size.
fn read_report(edit user: Desk) -> List<List<Comparison>> {
  (screen, garment) = (user.screen("v"), user.state.garment)
  user.press("v")
  List.filled_by(garment.sewing.seams.size, index => {
    read_rows(
      screen,
      garment,
      "{letter(index)}: {edge_names(garment, garment.sewing.seams[index])}.",
    )
  })
}

// Its screen is large enough to show everything at once.
fn large_desk(garment: Pattern) -> Desk {
  var user = Desk(garment)
  user.session.resize((400, 100))
  user
}

fn generated(seed: Int, has_bands: Bool) -> Pattern {
  if has_bands { garments.with_bands(seed) } else { garments.any_garment(seed) }
}

test "the report has each seam's true lengths in each size, and flags just the mismatches" {
  set_time_limit(120s)
  has_bands = each(false, true)
  var flags = List<Bool>(), close_calls = 0
  for seed in 0..if has_bands { 100 } else { 60 } {
    garment = generated(seed, has_bands)
    var user = large_desk(garment)
    for index, rows in read_report(edit user) {
      seam = garment.sewing.seams[index]
      for size, row in rows {
        tape.expect_true_comparison(row, garment, seam, size)
        flags.push(row.is_flagged)
        if (row.band - row.wanted).abs() == seam.allowed_mismatch { close_calls += 1 }
      }
    }
  }

  expect flags.count(flag => flag) > 300 and flags.count(flag => not flag) > 300
  expect close_calls > 30
}

test "the size tabs and the status line flag what the report does" {
  set_time_limit(120s)
  garment = generated(each(0..30), each(false, true))
  var user = large_desk(garment)
  report = read_report(edit user)
  lines = squeezed_lines(user.screen(""))

  tabs = List.filled_by(garment.sizes.size, size => {
    base = if size == garment.base { " (base)" } else { "" }
    mark = if report.any(rows => rows[size].is_flagged) { " ✗" } else { "" }
    "{garment.sizes[size]}{base}{mark}"
  })

  expect lines[1] == "Size {tabs.join(" ")}"

  var parts = List<Text>()
  for index, rows in report {
    sizes = List.filled_by(rows.size, size => size).filter(size => rows[size].is_flagged)
    named = sizes.map(size => garment.sizes[size]).join(", ")
    if sizes.is_empty() { continue }
    parts.push("{letter(index)} in {if sizes.size == rows.size { "every size" } else { named }}")
  }

  expect lines[lines.size - 2]
    == if parts.is_empty() { "" } else { "Seams don't match (v lists them): {parts.join("; ")}" }
}

// The picture has the letter of each of this piece's seams, with a ! if it's flagged in this size.
fn expect_marks(screen: Str, garment: Pattern, index: Size, flags: [Bool]) {
  picture = screen.lines()[3..].map(line => line.cut_text("│").0).first_items(94).join("\n")
  for seam, each in garment.sewing.seams {
    count = Set.of([each.band] + each.run).count(edge => tape.find(garment, edge).piece == index)
    expect picture.count(letter(seam)) == count
    expect picture.count("{letter(seam)}!") == if flags[seam] { count } else { 0 }
  }
}

test "in each size, the picture and the panel beside it agree with the report" {
  set_time_limit(120s)
  garment = generated(each(0..8), each(false, true))
  var user = large_desk(garment)
  report = read_report(edit user)
  for at in tape.spots(garment) {
    if at.corner == 0 {
      for _ in garment.sizes {
        screen = user.screen(">")
        expect_marks(
          screen,
          garment,
          at.piece,
          report.map(rows => rows[user.state.size].is_flagged),
        )
      }
    }

    screen = user.screen(">")
    (_, some(length)) = screen.cut_text(
      if garment.corner(at).curve is none { "straight, " } else { "curved, " }
    ) else panic("{screen}")
    true_length = tape.length(tape.stitching(garment, at, user.state.size))
    expect (F64(read_mm(length.cut(' ').0)) - true_length).abs() < 0.1

    edge = garment.edge_at(at)
    if garment.sewing.seams.find_where(seam => seam.band == edge or seam.run.has(edge))
        is some(index) {
      expect screen.contains("Seam {letter(index)}: ")
      expect read_rows(screen, garment, "mm allowed") == report[index]
    } else {
      expect not screen.contains("mm allowed")
    }

    user.press(if at.corner + 1 < garment.pieces[at.piece].corners.size { "\t" } else { "]" })
  }
}

test "the report tells apart sizes whose names begin alike" {
  var garment = sewn_panels()
  garment.rename_size(0, "Micro preemie 500 g")
  garment.rename_size(1, "Micro preemie 750 g")
  garment.grade(spot(0, 2), 0, Shift { x: 0, y: 3 })
  var user = Desk(garment)
  rows = squeezed_lines(user.screen("v"))
  expect rows.has("│ Micro preemie 500 g 147.0 150.0 3.0 ✗ │")
  expect rows.has("│ Micro preemie 750 g 150.0 150.0 0.0 ✓ │")
}

test "the report has each size's whole name if there's room, and its numbers regardless" {
  (length, letter_of_name) = (each(1, 13, 14, 30, 50, 90), each("s", "小"))
  name = letter_of_name.repeat(length)
  var garment = sewn_panels()
  garment.rename_size(0, name)
  garment.grade(spot(0, 2), 0, Shift { x: 0, y: 3 })
  var user = Desk(garment)
  row = user.screen("v").lines()[4]
  expect row.contains(" 147.0 150.0   3.0 ✗")
  expect row.contains(name) or tui.display_width(name) > 50
}

test "the list and the panel give a band's percent, its run, and its own and wanted lengths" {
  var garment = gown_with_neckband()
  garment.move_corner(spot(3, 1), Shift { x: 2, y: 0 })
  var user = large_desk(garment)
  run = "Back 5-6, Front 5-6, Front 5-6, Back 5-6"
  list = user.screen("v")
  expect list.contains("F: Band 1-2 to {run}. 85%, 1 notch, 2 mm allowed.")
  expect list.count("%") == 1

  panel = user.screen("v" + each("[", "\t\t\t\t"))
  expect panel.contains("Seam F: Band 1-2") and panel.contains("Along Back 5-6, Front 5-6")
  for screen in [list, panel] {
    rows = read_rows(screen, garment, "85%, 1 notch")
    expect rows.map(row => (row.band, row.wanted))
      == [(112, 110.2), (121, 119.2), (130, 128), (139, 137)]
  }
}

test "no run pushes the panel's numbers out of view, and the list names all of it" {
  name = each("Gore", "Sleeve, cut 2 on the bias", "n".repeat(300))
  var garment = Pattern.new()
  for _ in 0..2 { garment.add_piece(name, points("-2000 0; 2000 0; 0 50")) }
  garment.grade(spot(0, 0), 0, Shift { x: 0, y: 3 })
  garment.pair(spot(0, 0), List.filled(each(2, 20), spot(1, 0)))
  garment.set_percent(spot(0, 0), each(100, 300))
  seam = garment.sewing.seams[0]
  var user = Desk(garment)
  for size, row in read_rows(user.screen(""), garment, "{seam.percent}%, 1 notch") {
    tape.expect_true_comparison(row, garment, seam, size)
  }

  if name.size < 30 {
    expect prose(user.screen("v")).contains(edge_names(garment, seam))
  }
}
