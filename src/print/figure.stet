// One piece as it's printed: its lines, its marks and its labels.
import math
import /src/draft { Draft, Edge }
import /src/path { Bounds, Station, Vec, vec }
import /src/pattern { Pattern }
import /src/polygon { Dot, Side }
import /src/seam_check
import /src/sewing
import /src/units { typed }
import ./pdf { Drawing, Lettering }

// A notch is a triangle outside the cutting line, since a snip could cut through so small a margin.
const notch_height = 3.0
const notch_half_width = 1.8

// A join mark is a ring on the stitching line. It has no line across the margin, since that's all
// that some notches have.
const join_radius = 1.0
const join_sides = 16

// Room around the cutting line, for the notches and the scissors.
const border = 4.5

// Type shrinks to fit a small piece, down to this height.
const smallest_type = 1.8

pub type Figure { drafted: Draft, cutting_lines: List<List<Vec>>, index: Size, size: Size }

// There's none for a piece that has a fault in this size.
pub fn Figure.new(garment: Pattern, index: Size, size: Size) -> Figure? {
  drafted = Draft.new(garment, index, size)
  if drafted.fault is not none { return none }
  Figure { cutting_lines: drafted.cutting_lines(), drafted, index, size }
}

pub fn Figure.bounds(self) -> Bounds { Bounds.around(@cutting_lines[0]).grown(border) }

// Draws it with every place moved by `shift`, on a sheet of that width and height.
pub fn Figure.draw(self, garment: Pattern, shift: Vec, sheet: Vec, edit drawing: Drawing) {
  for line in @cutting_lines {
    drawing.stroke(path.closed(line).map(at => at + shift), :heavy)
  }

  stitching = @drafted.stitching_sides()
  for edge in @drafted.edges {
    if not edge.is_fold { drawing.stroke(edge.line.map(at => at + shift), :dashed) }
    for notch in edge.notches { @draw_notch(edge, notch, stitching, shift, edit drawing) }
    for join in edge.joins { drawing.stroke(ring_around(join.at + shift), :light) }
    @label_edge(garment, edge, shift, sheet, edit drawing)
  }

  (center, room) = roomiest_place(@drafted.edges.flat_map(edge => edge.line))
  name = garment.pieces[@index].name
  lettering = Lettering { height: fitted(name, room * 1.5, 5.0), font: :bold }
  write_on_sheet(
    edit drawing,
    sheet,
    center + shift + vec(0.0, lettering.height * 0.6),
    name,
    lettering,
  )
  size = garment.sizes[@size]
  smaller = Lettering { height: fitted(size, room * 1.5, 4.0) }
  write_on_sheet(
    edit drawing,
    sheet,
    center + shift - vec(0.0, smaller.height * 0.7),
    size,
    smaller,
  )
}

// Lettering may be longer than its edge or its piece, so it's moved in from the sides of the sheet.
fn write_on_sheet(edit drawing: Drawing, sheet: Vec, center: Vec, text: Str, lettering: Lettering) {
  reach = lettering.heading.abs() * (pdf.text_width(text, lettering.height) / 2.0)
    + vec(lettering.height, lettering.height)
  drawing.write_centered(center.max(reach).min(sheet - reach), text, lettering)
}

// In a narrow dart, the triangle would land on the piece and cover a label, so it's left out.
fn Figure.draw_notch(
  self,
  edge: Edge,
  notch: Station,
  stitching: [Side],
  shift: Vec,
  edit drawing: Drawing,
) {
  outward = @drafted.outward(notch)
  on_cut = notch.at + outward * @drafted.margin_at(edge, notch)
  drawing.stroke([notch.at + shift, on_cut + shift], :light)

  across = path.right_of(outward) * notch_half_width
  triangle = [on_cut - across, on_cut + outward * notch_height, on_cut + across]
  if polygon.overlaps(stitching, triangle.map(at => Dot.near(at))) { return }
  drawing.fill(triangle.map(at => at + shift))
}

fn ring_around(center: Vec) -> List<Vec> {
  angles = List.filled_by(join_sides, i => math.tau * F64(i) / F64(join_sides))
  path.closed(angles.map(angle => center + vec(angle.cos(), angle.sin()) * join_radius))
}

fn fitted(text: Str, width: F64, tallest: F64) -> F64 {
  (width / pdf.text_width(text, 1.0)).clamp(smallest_type, tallest)
}

data Label { text: Text, font: pdf.Font = :regular }

fn Figure.edge_label(self, garment: Pattern, edge: Edge) -> Label {
  if edge.is_fold { return Label { text: "PLACE ON FOLD", font: :bold } }
  if @drafted.is_crowded(edge) { return Label { text: "no room for margin" } }
  if @drafted.is_short_of_margin(edge) { return Label { text: "margin stops at the fold" } }
  margin = if edge.margin == 0 { "no margin" } else { "{typed(edge.margin)} mm" }
  index = garment.sewing.seam_of(edge.id) else return Label { text: margin }
  seam = garment.sewing.seams[index]
  compared = seam_check.compare(garment, seam, @size)
  percent = if edge.is_band and seam.percent != 100 { " · {seam.percent}%" } else { "" }
  terms = "{sewing.letter(index)} · {margin}{percent}"
  if not compared.is_flagged { return Label { text: terms } }
  if not edge.is_band and not seam.is_plain() {
    return Label { text: "{terms} · check the band!", font: :bold }
  }

  is_longer = (compared.band > compared.wanted) == edge.is_band
  problem = "{typed(compared.mismatch())} mm too {if is_longer { "long" } else { "short" }}"
  Label { text: "{terms} · {problem}!", font: :bold }
}

// The label runs along the edge, just inside it, and is never upside down.
fn Figure.label_edge(
  self,
  garment: Pattern,
  edge: Edge,
  shift: Vec,
  sheet: Vec,
  edit drawing: Drawing,
) {
  label = @edge_label(garment, edge)
  middle = path.station(edge.line, 0.5)
  lettering = Lettering {
    height: fitted(label.text, path.length(edge.line) * 0.7, 3.0),
    font: label.font,
    heading: if middle.heading.x < 0.0 { -middle.heading } else { middle.heading },
  }

  inside = middle.at - @drafted.outward(middle) * (lettering.height + 0.5)
  write_on_sheet(edit drawing, sheet, inside + shift, label.text, lettering)
}

const label_rows = 41

// A place inside an outline that's far from its edges, and how far. It tries the middle of each
// stretch of fabric along some level lines, so the name is still on the piece once it's cut out.
fn roomiest_place(outline: [Vec]) -> (Vec, F64) {
  box = Bounds.around(outline)
  var best = (box.center(), 0.0), best_score = -F64.infinity()
  for row in 1..=label_rows {
    y = box.low.y + box.size().y * F64(row) / F64(label_rows + 1)
    for pair in crossings(outline, y).chunks(2) {
      at = vec((pair[0] + pair[1]) / 2.0, y)
      room = path.distance_to(outline, at)

      // Among places that are about as roomy, the one nearest the middle wins.
      score = room - 0.3 * (at - box.center()).length()
      if score > best_score { (best, best_score) = ((at, room), score) }
    }
  }

  best
}

// Where a level line crosses an outline, from left to right. There's always an even number.
fn crossings(outline: [Vec], y: F64) -> List<F64> {
  var found = List<F64>()
  for i, from in outline {
    to = outline[(i + 1) % outline.size]
    if (from.y > y) != (to.y > y) { found.push(from.mix(to, (y - from.y) / (to.y - from.y)).x) }
  }

  found.sorted_by(x => x)
}
