// The screen that lists every seam in every size.
import extra/term_ui as ui
import extra/tui
import /src/seam_check { Comparison }
import /src/sewing { Seam }
import /src/units { typed }
import ./app { App }
import ./styles

pub fn show(state: App) {
  ui.panel(
    "Seams, along the stitching line, in mm",
    height: :fill,
    () => ui.scroll("report", () => {
      faults(state)
      if state.garment.sewing.seams.is_empty() {
        ui.text("No edges are paired yet. Press s on an edge to pair it.")
      }

      for index, seam in state.garment.sewing.seams {
        edges = seam_edges(state, seam)
        ui.text("{sewing.letter(index)}: {edges}. {terms(seam)}.", style: styles.heading)
        size_rows(state, index)
      }
    }),
  )
}

fn faults(state: App) {
  for size, found in state.found.value {
    for index, fault in found.faults {
      reason = fault else continue
      ui.text(
        "{state.garment.pieces[index].name} in {state.garment.sizes[size]}: {reason.message}.",
        style: styles.wrong,
      )
    }
  }
}

pub fn seam_edges(state: App, seam: Seam) -> Text {
  "{state.garment.edge_name(seam.band)} to {state.garment.edge_names(seam.run)}"
}

pub fn terms(seam: Seam) -> Text {
  percent = if seam.is_plain() { "" } else { "{seam.percent}%, " }
  "{percent}{seam.notches.with_noun("notch", "notches")}, {typed(seam.allowed_mismatch)} mm allowed"
}

// A row for each size, with the band's length, the wanted one and their difference. A size's name
// is shortened only if the numbers need the room.
pub fn size_rows(state: App, seam: Size) {
  longest_name = widest(state.garment.sizes)
  row_numbers = state.found.value.map(found => numbers(found.seams[seam]))
  ui.with_size(height: :fit, (columns, _) => {
    room = max(columns - 1 - widest(row_numbers), 0)
    for size, found in state.found.value {
      style = if found.seams[seam].is_flagged { styles.wrong } else { styles.plain }
      ui.row(style: style, () => {
        ui.label(if size == state.size { "›" } else { " " })
        ui.label(state.garment.sizes[size], width: :fixed(min(longest_name, room)))
        ui.label(row_numbers[size])
      })
    }
  })
}

fn widest(texts: [Text]) -> Size {
  texts.map(text => tui.display_width(text)).max() else panic("there's always a size")
}

fn numbers(compared: Comparison) -> Text {
  columns = [compared.band, compared.wanted, compared.mismatch()].map(mm => mm.text().pad_start(5))
  " {columns.join(" ")} {if compared.is_flagged { "✗" } else { "✓" }}"
}

// One line that names each mismatched seam and its sizes, or none if they all match.
pub fn summary(state: App) -> Text? {
  var parts = List<Text>()
  for seam in 0..state.garment.sewing.seams.size {
    var sizes = List<Text>()
    for size, found in state.found.value {
      if found.seams[seam].is_flagged { sizes.push(state.garment.sizes[size]) }
    }

    if sizes.is_empty() { continue }
    listed = if sizes.size == state.garment.sizes.size { "every size" } else { sizes.join(", ") }
    parts.push("{sewing.letter(seam)} in {listed}")
  }

  if parts.is_empty() { none } else { "Seams don't match (v lists them): {parts.join("; ")}" }
}
