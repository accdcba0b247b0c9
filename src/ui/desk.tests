// A user at an 80 by 24 terminal, for the tests to share.
import extra/term_ui as ui
import /src/pattern { Pattern, Spot }
import ./app { App }
import ./view

pub const up = "\x1b[A"
pub const down = "\x1b[B"
pub const right = "\x1b[C"
pub const left = "\x1b[D"
pub const backspace = "\x7f"
pub const escape = "\x1b"

pub data Desk { state: App, session: ui.Session }

pub fn Desk.new(garment: Pattern) -> Desk {
  Desk { state: App.new(garment), session: ui.Session.new((80, 24)) }
}

// Returns the screen after these keys.
pub fn Desk.screen(edit self, typed: Str) -> Text {
  @session.send_keys(typed, uses_alt: false)
  @session.render((edit provider) => with ui.View = edit provider { view.show(edit @state) }).text()
}

pub fn Desk.press(edit self, typed: Str) { _ = @screen(typed) }

// Selects an edge by the keys.
pub fn Desk.select(edit self, spot: Spot) {
  while @state.spot.piece != spot.piece { @press("]") }
  while @state.spot != spot { @press("\t") }
}
