// One piece as it's printed: its lines, its marks and its labels.
import math
import /src/draft { Draft, Edge }
import /src/path { Bounds, Station, Vec, vec }
import /src/pattern { Pattern }
import /src/polygon { Dot, Side }
import ./label { Label }
import ./labels
import ./pdf { Drawing }

// A notch is a triangle outside the cutting line, since a snip could cut through so small a margin.
const notch_height = 3.0
const notch_half_width = 1.8

// A placed notch may have no margin for its line to cross. So its triangle may stand this far off
// the cutting line, which clears an inward curve, and without one its line is at least this long.
const placed_lifts = [0.0, 0.05, 0.2, 0.5]
const shortest_placed_line = 2.0

// A join mark is a ring on the stitching line. It has no line across the margin, since that's all
// that some notches have.
const join_radius = 1.0
const join_sides = 16

// Room around the cutting line, for the notches and the scissors.
const border = 4.5

pub type Figure { drafted: Draft, cutting_lines: List<List<Vec>>, index: Size, size: Size }

// There's none for a piece that has a fault in this size.
pub fn Figure.new(garment: Pattern, index: Size, size: Size) -> Figure? {
  drafted = Draft.new(garment, index, size)
  if drafted.fault is not none { return none }
  Figure { cutting_lines: drafted.cutting_lines(), drafted, index, size }
}

pub fn Figure.bounds(self) -> Bounds { Bounds.around(@cutting_lines[0]).grown(border) }

// Draws it with every place moved by `shift`, on a sheet of that width and height.
pub fn Figure.draw(self, garment: Pattern, shift: Vec, sheet: Vec, edit drawing: Drawing) {
  for line in @cutting_lines {
    drawing.stroke(path.closed(line).map(at => at + shift), :heavy)
  }

  stitching = @drafted.stitching_sides()
  written =
    labels.of_piece(garment, @drafted, @index, @size, Bounds { low: -shift, high: sheet - shift })
  for i, edge in @drafted.edges {
    if not edge.is_fold { drawing.stroke(edge.line.map(at => at + shift), :dashed) }
    for notch in edge.notches { @draw_notch(edge, notch, stitching, shift, edit drawing) }
    for join in edge.joins { drawing.stroke(ring_around(join.at + shift), :light) }
    write(edit drawing, shift, written.on_edges[i])
  }

  for label in written.part_names + written.title { write(edit drawing, shift, label) }
}

fn write(edit drawing: Drawing, shift: Vec, label: Label) {
  drawing.write_centered(label.center + shift, label.text, label.lettering)
}

// In a narrow dart, the triangle would land on the piece and cover a label, so it's left out.
fn Figure.draw_notch(
  self,
  edge: Edge,
  notch: Station,
  stitching: [Side],
  shift: Vec,
  edit drawing: Drawing,
) {
  outward = @drafted.outward(notch)
  margin = @drafted.margin_at(edge, notch)
  is_placed = edge.seam is none
  across = path.right_of(outward) * notch_half_width
  for lift in if is_placed { placed_lifts[..] } else { [0.0][..] } {
    base = notch.at + outward * (margin + lift)
    triangle = [base - across, base + outward * notch_height, base + across]
    if polygon.overlaps(stitching, triangle.map(at => Dot.near(at))) { continue }
    drawing.stroke([notch.at + shift, base + shift], :light)
    return drawing.fill(triangle.map(at => at + shift))
  }

  inside = if is_placed { max(shortest_placed_line - margin, 0.0) } else { 0.0 }
  drawing.stroke([notch.at - outward * inside + shift, notch.at + outward * margin + shift], :light)
}

fn ring_around(center: Vec) -> List<Vec> {
  angles = List.filled_by(join_sides, i => math.tau * F64(i) / F64(join_sides))
  path.closed(angles.map(angle => center + vec(angle.cos(), angle.sin()) * join_radius))
}
