// What Helvetica's letters really cover, in heights of the type. It's only for `pdf.ink`.
import ./pdf { Font }

// In thousandths, for the characters from space to tilde.
const regular_widths: List<Int> = [
  278, 278, 355, 556, 556, 889, 667, 191, 333, 333, 389, 584, 278, 333, 278, 278, 556, 556, 556,
  556, 556, 556, 556, 556, 556, 556, 278, 278, 584, 584, 584, 556, 1015, 667, 667, 722, 722, 667,
  611, 778, 722, 278, 500, 667, 556, 833, 722, 778, 667, 778, 722, 667, 611, 722, 667, 944, 667,
  667, 611, 278, 278, 278, 469, 556, 333, 556, 556, 500, 556, 556, 278, 556, 556, 222, 222, 500,
  222, 833, 556, 556, 556, 556, 333, 500, 278, 556, 500, 722, 500, 500, 500, 334, 260, 334, 584,
]

const bold_widths: List<Int> = [
  278, 333, 474, 556, 556, 889, 722, 238, 333, 333, 389, 584, 278, 333, 278, 278, 556, 556, 556,
  556, 556, 556, 556, 556, 556, 556, 333, 333, 584, 584, 584, 611, 975, 722, 722, 722, 722, 667,
  611, 778, 722, 278, 556, 722, 611, 833, 722, 778, 667, 778, 722, 667, 611, 722, 667, 944, 667,
  667, 611, 333, 278, 333, 584, 556, 333, 556, 611, 556, 611, 556, 333, 611, 611, 278, 278, 556,
  278, 889, 611, 611, 611, 611, 389, 556, 333, 611, 556, 778, 556, 556, 500, 389, 280, 389, 584,
]

// Most letters beyond ASCII are taken to be as wide as an O or an o.
pub fn ink_width(text: Str, font: Font) -> F64 {
  widths = if font is :bold { bold_widths[..] } else { regular_widths[..] }
  var thousandths = 0
  for char in text.chars {
    alike = match char {
      ' '..='~' => char
      '·' => '.'
      'À'..='Þ' => 'O'
      else => 'o'
    }

    thousandths += widths[Int(alike) - Int(' ')]
  }

  F64(thousandths) / 1000.0
}

// How far tails reach below the baseline.
pub const descent = 0.2

// How far capitals reach above it, with any accents.
pub fn ascent(text: Str) -> F64 {
  if text.chars.any(char => char is 'À'..='Þ') { 0.93 } else { 0.7 }
}
