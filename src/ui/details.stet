// The panel beside the picture, with the numbers for whatever is selected.
import extra/term_ui as ui
import /src/path
import /src/piece { Corner, Piece }
import /src/sewing
import /src/units { Shift, typed }
import ./app { App, Sketch }
import ./report
import ./styles

pub fn show(state: App) {
  if state.mode is :drawing(sketch) { return sketch_details(sketch) }
  drawn = state.piece() else return
  if state.found.value[state.size].faults[state.spot.piece] is some(fault) {
    ui.text("Can't be cut out in this size: {fault.message}.", style: styles.wrong)
  }

  ui.label("Corner {state.spot.corner + 1} at {state.corner_place()}", style: styles.selected)
  if state.mode is :bending(_) {
    handle_details(state)
  } else {
    growth_details(state, drawn.corners[state.spot.corner])
  }

  ui.label("")
  edge_details(state, drawn)
  sewing_details(state)
}

fn sketch_details(sketch: Sketch) {
  ui.label("Drawing {sketch.name}", style: styles.heading)
  ui.label("Pen at {sketch.pen}", style: styles.selected)
  if sketch.corners.last() is some(last) {
    length = path.length([path.of_point(last), path.of_point(sketch.pen)])
    ui.label("{path.nearest_tenth(length)} mm from corner {sketch.corners.size}")
  }

  ui.label("")
  ui.text(
    "Put a corner at each end of every seam. You can curve the edges afterward.",
    style: styles.muted,
  )
}

fn handle_details(state: App) {
  (start, end) = state.handle_reaches()
  ui.label("First handle reaches {start}")
  ui.label("Second reaches {end}")
}

fn growth_details(state: App, corner: Corner) {
  moves = List.filled_by(corner.places.size - 1, step => corner.growth(step))
  first = moves.first() else return
  if moves.all(move => move == first) {
    is_still = first == Shift { x: 0, y: 0 }
    return ui.label(if is_still { "Stays put in every size" } else { "Moves {first} per size" })
  }

  for step, move in moves { ui.label("Moves {move} to {state.garment.sizes[step + 1]}") }
}

fn edge_details(state: App, drawn: Piece) {
  corner = state.spot.corner
  shape = if drawn.corners[corner].curve is none { "straight" } else { "curved" }
  length = drawn.edge_length(corner, state.size)
  ui.label(
    "Edge {corner + 1}-{drawn.after(corner) + 1}, {shape}, {typed(length)} mm",
    style: styles.selected,
  )
}

fn sewing_details(state: App) {
  if state.is_on_fold() {
    return ui.label("On the fold, so no margin", style: styles.fold)
  }

  edge = state.garment.edge_at(state.spot)
  ui.label("Margin {typed(state.garment.sewing.margin(edge))} mm")
  placed = state.placed_notches()
  if not placed.is_empty() { ui.text("Notches at {placed} %") }
  index = state.seam_index() else return ui.label("Not paired", style: styles.muted)
  seam = state.garment.sewing.seams[index]
  ui.label("")
  title = "Seam {sewing.letter(index)}"
  if seam.is_plain() {
    ui.text("{title}: {report.seam_edges(state, seam)}", style: styles.heading)
  } else {
    ui.label("{title}: {state.garment.edge_name(seam.band)}", style: styles.heading)
  }

  ui.label(report.terms(seam))
  report.size_rows(state, index)

  // The run gets only the room that's left, so that a long one can't squeeze the numbers.
  if seam.is_plain() { return }
  ui.column(height: :fill, () => ui.text("Along {state.garment.edge_names(seam.run)}"))
}
