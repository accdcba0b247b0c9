// The screen that lists the keys.
import extra/term_ui as ui
import ./styles

// A row with no keys is a heading.
const first_column: List<(Text, Text)> = [
  ("", "Look"),
  ("Tab", "next corner and its edge"),
  ("[ ]", "previous or next piece"),
  ("< >", "smaller or larger size"),
  ("o z", "overlay all sizes, close-up"),
  ("v", "list every seam in every size"),
  ("", "Draw"),
  ("n N X", "new piece, rename it, remove it"),
  ("←↑↓→", "move the corner"),
  ("1 - 4", "by 0.1, 1, 5 or 20 mm"),
  ("t", "type where it goes"),
  ("i x", "insert a corner, remove it"),
  ("c l", "curve the edge, make it a line"),
  ("k", "place notches on the edge"),
  ("", "Your work is saved as you go"),
  ("u r q", "undo, redo, quit"),
]

const second_column: List<(Text, Text)> = [
  ("", "Sew"),
  ("s S", "pair the edge, unpair it"),
  (" ", "after s, Space adds an edge to the"),
  (" ", "run, and Backspace takes one back"),
  ("f", "put it on a fold, or take it off"),
  ("+ -", "more or fewer notches"),
  ("a %", "allowed mismatch, band's stretch"),
  ("m M", "its margin, the usual margin"),
  ("", "Sizes"),
  ("g G", "corner's move per size, one step"),
  ("( )", "add a smaller or a larger size"),
  ("R D", "rename the size, remove it"),
  ("B", "make it the base, which stays put"),
  ("", "Print"),
  ("p P", "this size, every size"),
  ("w", "A4 or US Letter"),
]

pub fn show() {
  ui.panel("Keys", height: :fill, () => ui.scroll("help", () => ui.row(gap: 1, () => {
    column(first_column, 6)
    column(second_column, 4)
  })))
}

fn column(rows: [(Text, Text)], key_width: Size) {
  ui.column(
    width: :fit,
    () => for i, (keys, meaning) in rows {
      if keys.is_empty() {
        if i > 0 { ui.label("") }
        ui.label(meaning, style: styles.heading)
      } else {
        ui.row(() => {
          ui.label(keys, style: styles.selected, width: :fixed(key_width))
          ui.label(meaning)
        })
      }
    },
  )
}
