// Draws lines in millimeters on a terminal's cells, as Braille dots. A cell has 2 by 4 of them,
// which makes them about square.
import extra/tui { Frame, Style }
import /src/path { Bounds, Vec, vec }

data Cell { dots: u8 = 0, style: Style = Style {} }

pub type Plot { columns: Size, rows: Size, center: Vec, mm_per_dot: F64, cells: List<Cell> }

const blank_braille = 0x2800

// The bit for each dot of a cell, by its column and then its row.
const dot_bits: [[u8; 4]; 2] = [[0x01, 0x02, 0x04, 0x40], [0x08, 0x10, 0x20, 0x80]]

const close_up_zoom = 3.0

// In dots. It's far beyond any screen.
const far = 1_000_000

// Shows all of `box`, or a close-up around one place. The scale and the center go in steps, so
// that the picture holds still while a corner is nudged.
pub fn Plot.new(frame: Frame, box: Bounds, close_up: Vec?) -> Plot {
  room = vec(F64(max(frame.columns * 2 - 8, 1)), F64(max(frame.rows * 4 - 4, 1)))
  needed = max(max(box.size().x / room.x, box.size().y / room.y), 0.01)
  fitted = F64(2).pow((needed.log2() * 8.0).ceil() / 8.0)
  (mm_per_dot, stride) = if close_up is none {
    (fitted, 4.0)
  } else {
    (fitted / close_up_zoom, 16.0)
  }

  center = (close_up else box.center()).map(mm => (mm / mm_per_dot / stride).round() * stride)
  cells = List.filled(frame.columns * frame.rows, Cell {})
  Plot { columns: frame.columns, rows: frame.rows, center: center * mm_per_dot, mm_per_dot, cells }
}

// The width of a cell, in millimeters.
pub fn Plot.cell_width(self) -> F64 { @mm_per_dot * 2.0 }

fn Plot.dot_of(self, at: Vec) -> (Int, Int) {
  x = (at.x - @center.x) / @mm_per_dot + F64(@columns)
  y = (@center.y - at.y) / @mm_per_dot + F64(@rows * 2)
  (x.round().to_int_clamped(-far, far), y.round().to_int_clamped(-far, far))
}

fn Plot.dot(edit self, at: Vec, style: Style) {
  (x, y) = @dot_of(at)
  if not (0 <= x < @columns * 2 and 0 <= y < @rows * 4) { return }
  edit cell = @cells[y / 4 * @columns + x / 2]
  cell = Cell { dots: cell.dots | dot_bits[x % 2][y % 4], style }
}

// A cell has one style, so a later line recolors the cells that it shares with an earlier one.
pub fn Plot.line(edit self, points: [Vec], style: Style) {
  for i in 1..points.size {
    span = (points[i] - points[i - 1]).max_abs_component() / @mm_per_dot
    steps = span.ceil().to_int_clamped(1, far)
    for step in 0..=steps {
      @dot(points[i - 1].mix(points[i], F64(step) / F64(steps)), style)
    }
  }
}

// A line with a dot every few, which can be told from a whole one without color.
pub fn Plot.dotted(edit self, points: [Vec], style: Style) {
  gap = @mm_per_dot * 2.5
  var ahead = 0.0
  for i in 1..points.size {
    step = points[i] - points[i - 1]
    while ahead < step.length() {
      @dot(points[i - 1] + step.normalize_or_zero() * ahead, style)
      ahead += gap
    }

    ahead -= step.length()
  }
}

pub fn Plot.paint(self, edit frame: Frame) {
  for i, cell in @cells {
    if cell.dots == 0 { continue }
    glyph = Char.of(blank_braille + u32(cell.dots)) else panic("Braille has all 256 patterns")
    frame.put(i % @columns, i / @columns, "{glyph}", cell.style)
  }
}

// Writes text that's centered on a place. Call it after `paint`.
pub fn Plot.label(self, edit frame: Frame, at: Vec, text: Str, style: Style) {
  (x, y) = @dot_of(at)
  frame.put(x.floor_div(2) - (tui.display_width(text) - 1) / 2, y.floor_div(4), text, style)
}
