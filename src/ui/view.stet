// What the screen shows.
import extra/term_ui as ui
import extra/tui { Event, Run }
import /src/units
import ./app { App, Mode, Pairing }
import ./details
import ./help
import ./keys
import ./picture
import ./questions
import ./report
import ./styles

pub fn show(edit state: App) {
  ui.intercept_keys(event => take_key(edit state, event))
  piece_tabs(state)
  size_tabs(state)
  if state.mode is :reading_report {
    report.show(state)
  } else if state.mode is :reading_help {
    help.show()
  } else if state.piece() is none and state.mode is :selecting {
    welcome()
  } else {
    ui.row(height: :fill, gap: 1, () => {
      ui.column(width: :fill, () => {
        ui.canvas((edit frame) => picture.draw(state, edit frame))
        if state.mode is :pairing(chosen) and not chosen.run.is_empty() {
          run_so_far(state, chosen)
        }
      })

      ui.panel(
        "Arrows move {units.typed(state.step)} mm (keys 1 to 4)",
        width: :fixed(36),
        () => details.show(state),
      )
    })
  }

  if state.arrival is some(message) { ui.text(message, style: styles.wrong) }
  if state.save_failure is some(reason) { ui.text("Not saved: {reason}", style: styles.wrong) }
  status_line(state)
  ui.label(key_hints(state.mode), style: styles.muted)
  prompt_dialog(edit state)
}

fn welcome() {
  ui.column(height: :fill, gap: 1, padding: (4, 3), () => {
    ui.label("Tiny Garment Patterns", style: styles.heading)
    ui.text("Press n to draw your first piece, or e to start from an example gown.")
    ui.text("Draw the stitching line, in millimeters. The margins are added for you.")
  })
}

const most_run_rows = 12

// It takes its room from the picture, and not from the panel. If the names are too long for all of
// it to show, the end does, since that's what Backspace takes back.
fn run_so_far(state: App, chosen: Pairing) {
  names = state.garment.edge_names(state.garment.edges_at(chosen.run))
  run = Run { text: "Run so far: {names}", style: styles.waiting_for_partner }
  ui.with_size(height: :fit, (columns, _) => {
    rows = tui.wrap([run], columns)
    if rows.size > most_run_rows { ui.label("…", style: run.style) }
    for row in rows.last_items(most_run_rows) { ui.styled_text(row, wraps: false) }
  })
}

fn pairing_status(state: App, chosen: Pairing) -> Text {
  band = state.garment.edge_name(state.garment.edge_at(chosen.band))
  if chosen.run.is_empty() { return "Select the edge that {band} is sewn to." }
  "Enter sews {band} to this run of {chosen.run.size.with_noun("edge", "edges")}."
}

fn status_line(state: App) {
  if state.notice is some(notice) {
    ui.text(notice.text, style: if notice.is_warning { styles.wrong } else { styles.plain })
  } else if state.mode is :pairing(chosen) {
    ui.label(pairing_status(state, chosen), style: styles.waiting_for_partner)
  } else {
    ui.label(report.summary(state) else "", style: styles.wrong)
  }
}

table key_hints(mode: Mode) -> Str {
  :selecting                       => "Tab corner  [ ] piece  < > size  c curve  s sew  g grade  p print  ? all keys"
  :drawing(_)                      => "Space corner  t type one  Backspace take back  Enter finish  Esc discard"
  :bending(_)                      => "Arrows bend  Tab both handles or one  t type them  Enter done"
  :pairing(_)                      => "Tab edge  [ ] piece  Space add  Backspace take back  Enter pair  Esc cancel"
  :reading_report or :reading_help => "Up and Down scroll  Esc back"
}

fn prompt_dialog(edit state: App) {
  question = state.prompt?.question else return
  words = questions.words(state, question)
  ui.dialog(question.name, words.title, width: :fixed(60), () => {
    current = questions.current_value(state, question)
    edit prompt = state.prompt else return
    ui.text(words.hint)
    is_entered = ui.text_input("answer", edit prompt.answer, placeholder: current)
    if not prompt.problem.is_empty() { ui.text(prompt.problem, style: styles.wrong) }
    ui.label("Enter accepts, Esc cancels", style: styles.muted)
    if is_entered { questions.submit(edit state) }
    if ui.is_pressed(:escape) { state.prompt = none }
  })
}

// Ctrl-C, Ctrl-Z, Ctrl-L, scrolling and the typing of an answer are left to the library.
fn take_key(edit state: App, event: Event) -> Bool {
  :key(key, mods) = event else return false
  if state.prompt is not none or mods is not :plain | :shift { return false }
  is_scrolling = key is :up | :down | :page_up | :page_down | :home | :end
  if is_scrolling and state.mode is :reading_report | :reading_help { return false }
  if keys.press(edit state, key, mods) is :quit { ui.quit() }
  true
}

data Tab { title: Text, is_wrong: Bool }

fn piece_tabs(state: App) {
  tabs = List.filled_by(state.garment.pieces.size, index => Tab {
    title: state.garment.pieces[index].name,
    is_wrong: state.found.value.any(found => found.faults[index] is not none),
  })

  tab_row("Piece ", tabs, state.spot.piece)
}

fn size_tabs(state: App) {
  tabs = List.filled_by(state.garment.sizes.size, size => Tab {
    title: state.garment.sizes[size] + if size == state.garment.base { " (base)" } else { "" },
    is_wrong: not state.found.value[size].is_sound(),
  })

  tab_row("Size  ", tabs, state.size)
}

// The row scrolls sideways to keep the chosen tab in sight.
fn tab_row(title: Str, tabs: [Tab], chosen: Size) {
  runs = List.filled_by(tabs.size, i => {
    style = if tabs[i].is_wrong { styles.wrong } else { styles.plain }
    mark = if tabs[i].is_wrong { " ✗" } else { "" }
    Run { text: " {tabs[i].title}{mark} ", style: tui.Style { ..style, reverse: i == chosen } }
  })

  reach = runs.first_items(chosen + 1).sum(run => tui.display_width(run.text))
  ui.row(height: :fixed(1), () => {
    ui.label(title, style: styles.muted)
    ui.with_size((columns, _) => {
      ui.styled_text(runs, wraps: false, first_column: max(reach + 2 - columns, 0))
    })
  })
}
