// A user at an 80 by 24 terminal, for the tests to share.
import extra/term_ui as ui
import /src/pattern { Pattern, Spot }
import ./app { App }
import ./view

pub const up = "\x1b[A"
pub const down = "\x1b[B"
pub const right = "\x1b[C"
pub const left = "\x1b[D"
pub const backspace = "\x7f"
pub const escape = "\x1b"

// The keys that draw a piece, given corners such as "0 0; 10 0; 0 10".
pub fn drawing(name: Str, corners: Str) -> Text {
  "n{name}\r{corners.split(';').map(corner => "t{corner.trim()}\r").join("")}\r"
}

pub data Desk { state: App, session: ui.Session }

pub fn Desk.new(garment: Pattern) -> Desk {
  Desk { state: App.new(garment), session: ui.Session.new((80, 24)) }
}

// Returns the screen after these keys.
pub fn Desk.screen(edit self, typed: Str) -> Text {
  @session.send_keys(typed, uses_alt: false)
  @session.render((edit provider) => with ui.View = edit provider { view.show(edit @state) }).text()
}

pub fn Desk.press(edit self, typed: Str) { _ = @screen(typed) }

// Selects an edge by the keys.
pub fn Desk.select(edit self, spot: Spot) {
  while @state.spot.piece != spot.piece { @press("]") }
  while @state.spot != spot { @press("\t") }
}

// With single spaces between its words, whatever the padding was.
pub fn squeezed(text: Str) -> Text { text.words().list().join(" ") }

pub fn squeezed_lines(screen: Str) -> List<Text> { screen.lines().map(line => squeezed(line)) }

pub type Region = whole | panel | left_of_panel

// The words in a region of the screen as one line, so that a phrase can be found wherever it wraps.
pub fn prose(screen: Str, region: Region = :whole) -> Text {
  lines = screen.lines().map(line => match region {
    :whole => line
    :panel => line.cut_text("│").1 else ""
    :left_of_panel => line.cut_text("│").0.cut_text("╰").0
  })

  squeezed(lines.join(" ").replace("│", " "))
}
