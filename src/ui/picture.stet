// The picture of the selected piece.
import extra/tui { Frame, Style }
import /src/curve { Bezier }
import /src/draft { Draft, Edge }
import /src/path { Bounds, Vec, vec }
import /src/piece { Piece }
import /src/sewing
import ./app { App, Sketch }
import ./plot { Plot }
import ./styles

pub fn draw(state: App, edit frame: Frame) {
  if state.mode is :drawing(sketch) { return draw_sketch(sketch, edit frame) }
  if state.piece() is some(drawn) { draw_piece(state, drawn, edit frame) }
}

// A new piece starts with about the room that a small bodice takes.
const first_view = [vec(-10.0, -10.0), vec(150.0, 150.0)]

fn draw_sketch(sketch: Sketch, edit frame: Frame) {
  corners = sketch.corners.map(corner => path.of_point(corner))
  pen = path.of_point(sketch.pen)
  var canvas = Plot.new(frame, Bounds.around(corners + [pen] + first_view), none)
  canvas.dotted(corners.last_items(1) + [pen] + corners.first_items(1), styles.selected)
  canvas.line(corners, styles.plain)
  canvas.paint(edit frame)
  for i, corner in corners { canvas.label(edit frame, corner, "{i + 1}", styles.heading) }
  canvas.label(edit frame, pen, "+", styles.cursor)
}

fn stitching_line(drawn: Piece, size: Size) -> List<Vec> {
  edges = List.filled_by(drawn.corners.size, corner => drawn.edge(corner, size))
  edges.flat_map(edge => edge.flatten())
}

fn draw_piece(state: App, drawn: Piece, edit frame: Frame) {
  drafted = Draft.new(state.garment, state.spot.piece, state.size)
  selected = drafted.edges[state.spot.corner]
  cutting_lines = drafted.cutting_lines()

  // There's room for every size, so that going through them shows the piece grow.
  all_sizes = List.filled_by(state.garment.sizes.size, size => stitching_line(drawn, size))
  arms = if state.mode is :bending(_) { handle_arms(state.edge()) } else { [] }
  box = Bounds.around(all_sizes.join([]) + cutting_lines.join([]) + arms.join([]))
  var canvas = Plot.new(frame, box, if state.is_close_up { selected.line[0] } else { none })

  if state.shows_all_sizes {
    for line in all_sizes { canvas.line(line, styles.other_size) }
  } else {
    for line in cutting_lines { canvas.dotted(path.closed(line), styles.muted) }
  }

  for edge in drafted.edges { canvas.line(edge.line, edge_style(state, edge)) }
  for arm in arms { canvas.dotted(arm, styles.selected) }
  canvas.line(selected.line, styles.selected)
  canvas.paint(edit frame)

  for edge in drafted.edges { label_edge(state, drafted, edge, canvas, edit frame) }
  for corner, edge in drafted.edges {
    canvas.label(edit frame, edge.line[0], "{corner + 1}", styles.heading)
  }

  if state.mode is :bending(grip) {
    label_handle(canvas, edit frame, arms[0][1], grip.has_start)
    label_handle(canvas, edit frame, arms[1][1], grip.has_end)
  } else {
    canvas.label(edit frame, selected.line[0], "[{state.spot.corner + 1}]", styles.cursor)
  }
}

// A line from each of an edge's corners to its handle.
fn handle_arms(edge: Bezier) -> List<List<Vec>> {
  [[edge.start, edge.start + edge.start_reach], [edge.end, edge.end + edge.end_reach]]
}

fn label_handle(canvas: Plot, edit frame: Frame, at: Vec, is_held: Bool) {
  canvas.label(edit frame, at, if is_held { "●" } else { "○" }, styles.selected)
}

fn is_flagged(state: App, seam: Size) -> Bool {
  state.found.value[state.size].seams[seam].is_flagged
}

fn edge_style(state: App, edge: Edge) -> Style {
  if state.mode is :pairing(chosen)
      and state.garment.edges_at([chosen.band] + chosen.run).has(edge.id) {
    return styles.waiting_for_partner
  }

  if edge.is_fold { return styles.fold }
  seam = edge.seam else return styles.plain
  if is_flagged(state, seam) { styles.wrong } else { styles.sewn }
}

fn label_edge(state: App, drafted: Draft, edge: Edge, canvas: Plot, edit frame: Frame) {
  style = edge_style(state, edge)
  for notch in edge.notches { canvas.label(edit frame, notch.at, "◆", style) }
  for join in edge.joins { canvas.label(edit frame, join.at, "╋", style) }

  middle = path.station(edge.line, 0.5)
  inside = drafted.inside(middle, canvas.cell_width() * 2.5)
  if edge.is_fold { canvas.label(edit frame, middle.at, "fold", style) }
  if edge.seam is some(seam) {
    mark = if is_flagged(state, seam) { "!" } else { "" }
    canvas.label(edit frame, inside, "{sewing.letter(seam)}{mark}", style)
  }
}
