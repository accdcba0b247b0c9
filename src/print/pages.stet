// One size as a PDF, whose pages are taped together.
import /src/draft { Draft }
import /src/findings
import /src/path { Bounds, Vec, vec }
import /src/pattern { Pattern }
import ./figure { Figure }
import ./layout { Sheet, window }
import ./pdf { Drawing, Lettering }

// A size that has a piece that can't be cut out isn't printed at all, since a garment that's short
// of a piece could go unnoticed until it's half sewn.
pub data Unprintable { reason: Text }

pub data Printout { pdf: Text, page_count: Size }

// A page's place on its sheet. Rows are counted from the top.
data Tile { sheet: Size, row: Size, column: Size }

pub fn print(garment: Pattern, title: Str, size: Size) -> Printout {
  // Only a fault in this size holds it back, and any does.
  claim succeeds
    == every index in 0..garment.pieces.size { Draft.new(garment, index, size).fault is none }

  found = findings.in_size(garment, size)
  if found.first_fault(garment) is some(reason) { fail Unprintable { reason } }
  figures = List.filled_by(garment.pieces.size, index => {
    Figure.new(garment, index, size) else panic("no piece has a fault")
  })

  sheets = layout.arrange(figures.map(each => each.bounds().size()))
  tiles = all_tiles(sheets)
  paper = vec(garment.paper.width, garment.paper.height)
  frame = Bounds { low: (paper - window) * 0.5, high: (paper + window) * 0.5 }
  var pages = List<Drawing>()
  for i, tile in tiles {
    var page = tile_page(sheets[tile.sheet], tile, i + 1, frame)
    heading = "{title} · {garment.sizes[size]} · page {i + 1} of {tiles.size}"
    write_header(edit page, frame, heading, found.flagged_letters())
    write_footer(edit page, frame)
    pages.push(page)
  }

  drawn = sheets.map(sheet => draw_sheet(garment, figures, sheet))
  Printout { pdf: pdf.document(paper, drawn, pages), page_count: pages.size }
}

fn all_tiles(sheets: [Sheet]) -> List<Tile> {
  var tiles = List<Tile>()
  for sheet, each in sheets {
    for row in 0..each.rows {
      for column in 0..each.columns { tiles.push(Tile { sheet, row, column }) }
    }
  }

  tiles
}

fn draw_sheet(garment: Pattern, figures: [Figure], sheet: Sheet) -> pdf.Figure {
  var drawing = Drawing.new()
  for placement in sheet.placements {
    placed = figures[placement.piece]
    placed.draw(garment, placement.at - placed.bounds().low, sheet.size(), edit drawing)
  }

  pdf.Figure { size: sheet.size(), drawing }
}

fn tile_page(sheet: Sheet, tile: Tile, number: Size, frame: Bounds) -> Drawing {
  var page = Drawing.new()
  skipped = window.times(vec(F64(tile.column), F64(sheet.rows - 1 - tile.row)))
  page.show_figure(tile.sheet, frame.low - skipped, frame)

  (low, high) = (frame.low, frame.high)
  (top_left, bottom_right) = (vec(low.x, high.y), vec(high.x, low.y))
  if tile.row > 0 { draw_join(edit page, high, top_left, number - sheet.columns) }
  if tile.column > 0 { draw_join(edit page, top_left, low, number - 1) }
  if tile.row < sheet.rows - 1 {
    draw_join(edit page, low, bottom_right, number + sheet.columns)
  }

  if tile.column < sheet.columns - 1 { draw_join(edit page, bottom_right, high, number + 1) }
  page
}

// Marks a side of the frame that's taped to another page, with half diamonds that the other page
// completes. The frame's inside is to the left of the side.
fn draw_join(edit page: Drawing, from: Vec, to: Vec, neighbor: Size) {
  along = (to - from).normalize_or_zero()
  outward = path.right_of(along)
  page.stroke([from, to], :light)
  for share in [0.1, 0.5, 0.9] {
    at = from.mix(to, share)
    page.stroke([at - along * 4.0, at - outward * 4.0, at + along * 4.0], :light)
  }

  lettering = Lettering { height: 2.5, heading: along.abs() }
  page.write_centered(
    from.mix(to, 0.5) + outward * 2.0,
    "Tape this line to page {neighbor}",
    lettering,
  )
}

fn write_header(edit page: Drawing, frame: Bounds, heading: Str, flagged: [Text]) {
  corner = vec(frame.low.x, frame.high.y)
  height = min(4.0, window.x / pdf.nominal_width(heading, 1.0))
  page.write(corner + vec(0.0, 9.5), heading, Lettering { height, font: :bold })
  if flagged.is_empty() { return }
  lettering = Lettering { height: warning_height, font: :bold }
  page.write(corner + vec(0.0, 5.0), warning(flagged), lettering)
}

const warning_height = 3.2

fn warning(flagged: [Text]) -> Text {
  listed = "CHECK BEFORE CUTTING. These seams don't match in this size: {flagged.join(", ")}"
  if pdf.nominal_width(listed, warning_height) <= window.x { return listed }
  "CHECK BEFORE CUTTING. {flagged.size} seams don't match in this size. Their edges say which."
}

const ruler_length = 100.0

// A printer that shrinks pages to fit would spoil every size, so each page has a ruler to check.
fn write_footer(edit page: Drawing, frame: Bounds) {
  start = frame.low - vec(0.0, 8.0)
  page.stroke([start, start + vec(ruler_length, 0.0)], :light)
  for centimeter in 0..=10 {
    at = start + vec(ruler_length * F64(centimeter) / 10.0, 0.0)
    page.stroke([at, at + vec(0.0, if centimeter % 5 == 0 { 3.0 } else { 1.5 })], :light)
  }

  lettering = Lettering { height: 2.8 }
  page.write(
    start + vec(ruler_length + 3.0, 0.0),
    "Print at actual size. This ruler has to measure 100 mm.",
    lettering,
  )
  legend = "Cut on the heavy line, and stitch on the dashed one. Margins are included. Sew like letters together, notch to notch."
  page.write(start - vec(0.0, 4.5), legend, lettering)
}
