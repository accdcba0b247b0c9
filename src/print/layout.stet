// Decides where each piece goes on the pages. Pieces are never turned, so up on the screen is up on
// the page.
import /src/path { Vec, vec }

// The part of each page that holds the pattern. It fits both A4 and Letter, with room around it for
// labels and for the edge that a printer can't reach.
pub const window = vec(190.0, 240.0)

// `at` is where the piece's lower left corner goes on its sheet.
pub data Placement { piece: Size, at: Vec }

// Pages that are taped into one rectangle. It may be a single page.
pub data Sheet { columns: Size, rows: Size, placements: List<Placement> }

pub fn Sheet.size(self) -> Vec { window.times(vec(F64(@columns), F64(@rows))) }

// A row of pieces on a single page. `top` is its upper edge, and `used` its width so far.
data Shelf { sheet: Size, top: F64, height: F64, used: F64 = 0.0 }

// Takes each piece's width and height. One that fits a page is never split, and shares its page
// with others. A larger one has a sheet to itself.
pub fn arrange(sizes: [Vec]) -> List<Sheet> {
  var sheets = List<Sheet>(), shelves = List<Shelf>()
  for piece in List.filled_by(sizes.size, i => i).sorted_by(i => -sizes[i].y) {
    size = sizes[piece]
    if size.x > window.x or size.y > window.y {
      sheets.push(own_sheet(piece, size))
      continue
    }

    // The tallest come first, so every shelf is tall enough.
    index = shelves.find_where(shelf => shelf.used + size.x <= window.x)
      else add_shelf(edit sheets, edit shelves, size.y)
    edit shelf = shelves[index]
    sheets[shelf.sheet].placements.push(Placement {
      piece,
      at: vec(shelf.used, shelf.top - size.y),
    })

    shelf.used += size.x
  }

  sheets
}

fn pages_for(length: F64, page: F64) -> Size {
  max((length / page).ceil().to_int() else panic("a piece on the board is finite"), 1)
}

// The piece is centered, so that one that only just overflows a page leaves no sliver on the next.
fn own_sheet(piece: Size, size: Vec) -> Sheet {
  var sheet = Sheet {
    columns: pages_for(size.x, window.x),
    rows: pages_for(size.y, window.y),
    placements: [],
  }

  sheet.placements.push(Placement { piece, at: (sheet.size() - size) * 0.5 })
  sheet
}

// Starts a shelf below the last one, or on a new page, and returns its position.
fn add_shelf(edit sheets: List<Sheet>, edit shelves: List<Shelf>, height: F64) -> Size {
  if shelves.last() is some(last) and last.top - last.height >= height {
    shelves.push(Shelf { sheet: last.sheet, top: last.top - last.height, height })
  } else {
    shelves.push(Shelf { sheet: sheets.size, top: window.y, height })
    sheets.push(Sheet { columns: 1, rows: 1, placements: [] })
  }

  shelves.size - 1
}
