// What the screen shows.
import extra/term_ui as ui
import extra/tui { Event, Run }
import ./app { App }
import ./keys
import ./picture
import ./styles

pub fn show(edit state: App) {
  ui.intercept_keys(event => take_key(edit state, event))
  piece_tabs(state)
  size_tabs(state)
  ui.canvas((edit frame) => picture.draw(state, edit frame))
  ui.label("Tab corner  [ ] piece  < > size  q quit", style: styles.muted)
}

// Ctrl-C, Ctrl-Z and Ctrl-L are left to the library.
fn take_key(edit state: App, event: Event) -> Bool {
  :key(key, mods) = event else return false
  if mods is not :plain | :shift { return false }
  if keys.press(edit state, key, mods) is :quit { ui.quit() }
  true
}

data Tab { title: Text, is_wrong: Bool }

fn piece_tabs(state: App) {
  tabs = List.filled_by(state.garment.pieces.size, index => Tab {
    title: state.garment.pieces[index].name,
    is_wrong: state.found.value.any(found => found.faults[index] is not none),
  })

  tab_row("Piece ", tabs, state.spot.piece)
}

fn size_tabs(state: App) {
  tabs = List.filled_by(state.garment.sizes.size, size => Tab {
    title: state.garment.sizes[size] + if size == state.garment.base { " (base)" } else { "" },
    is_wrong: not state.found.value[size].is_sound(),
  })

  tab_row("Size  ", tabs, state.size)
}

// The row scrolls sideways to keep the chosen tab in sight.
fn tab_row(title: Str, tabs: [Tab], chosen: Size) {
  runs = List.filled_by(tabs.size, i => {
    style = if tabs[i].is_wrong { styles.wrong } else { styles.plain }
    mark = if tabs[i].is_wrong { " ✗" } else { "" }
    Run { text: " {tabs[i].title}{mark} ", style: tui.Style { ..style, reverse: i == chosen } }
  })

  reach = runs.first_items(chosen + 1).sum(run => tui.display_width(run.text))
  ui.row(height: :fixed(1), () => {
    ui.label(title, style: styles.muted)
    ui.with_size((columns, _) => {
      ui.styled_text(runs, wraps: false, first_column: max(reach + 2 - columns, 0))
    })
  })
}
