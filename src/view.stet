// What the screen shows.
import extra/term_ui as ui
import ./app { App }

pub fn show(edit app: App) {
  ui.panel("Tiny Garment Patterns", height: :fill, () => {
    for each in app.pattern.pieces { ui.label(each.name) }
  })

  if ui.is_pressed(:char('q'), help: "quit") { ui.quit() }
  ui.key_help()
}
