// What's written on a printed piece, and where.
import /src/draft { Draft, Edge }
import /src/path { Bounds, Vec, vec }
import /src/pattern { Pattern }
import /src/seam_check
import /src/sewing
import /src/units { typed }
import ./pdf { Lettering }

// Type shrinks to fit a small piece, down to this height.
const smallest_type = 1.8

pub data Label { text: Text, center: Vec, lettering: Lettering }

// One for each edge, in order, and then the piece's name and its size.
pub fn of_piece(garment: Pattern, drafted: Draft, index: Size, size: Size) -> List<Label> {
  on_edges =
    drafted.edges.map(edge => edge_label(drafted, edge, edge_wording(garment, drafted, edge, size)))
  (center, room) = roomiest_place(drafted.edges.flat_map(edge => edge.line))
  on_edges + title(garment.pieces[index].name, garment.sizes[size], center, room * 1.5)
}

fn fitted(text: Str, width: F64, tallest: F64) -> F64 {
  (width / pdf.text_width(text, 1.0)).clamp(smallest_type, tallest)
}

data Wording { text: Text, font: pdf.Font = :regular }

fn edge_wording(garment: Pattern, drafted: Draft, edge: Edge, size: Size) -> Wording {
  if edge.is_fold { return Wording { text: "PLACE ON FOLD", font: :bold } }
  if drafted.is_crowded(edge) { return Wording { text: "no room for margin" } }
  if drafted.is_short_of_margin(edge) { return Wording { text: "margin stops at the fold" } }
  margin = if edge.margin == 0 { "no margin" } else { "{typed(edge.margin)} mm" }
  index = garment.sewing.seam_of(edge.id) else return Wording { text: margin }
  seam = garment.sewing.seams[index]
  compared = seam_check.compare(garment, seam, size)
  percent = if edge.is_band and seam.percent != 100 { " · {seam.percent}%" } else { "" }
  terms = "{sewing.letter(index)} · {margin}{percent}"
  if not compared.is_flagged { return Wording { text: terms } }
  if not edge.is_band and not seam.is_plain() {
    return Wording { text: "{terms} · check the band!", font: :bold }
  }

  is_longer = (compared.band > compared.wanted) == edge.is_band
  problem = "{typed(compared.mismatch())} mm too {if is_longer { "long" } else { "short" }}"
  Wording { text: "{terms} · {problem}!", font: :bold }
}

// It's just inside the edge's middle.
fn edge_label(drafted: Draft, edge: Edge, wording: Wording) -> Label {
  height = fitted(wording.text, path.length(edge.line) * 0.7, 3.0)
  along(drafted, path.station(edge.line, 0.5), height + 0.5, wording, height)
}

// It runs along an edge, with its middle this far inside, and is never upside down.
fn along(drafted: Draft, place: path.Station, depth: F64, wording: Wording, height: F64) -> Label {
  heading = if place.heading.x < 0.0 { -place.heading } else { place.heading }
  Label {
    text: wording.text,
    center: place.at - drafted.outward(place) * depth,
    lettering: Lettering { height, font: wording.font, heading },
  }
}

// The piece's name, over its size.
fn title(name: Str, size: Str, center: Vec, width: F64) -> List<Label> {
  larger = Lettering { height: fitted(name, width, 5.0), font: :bold }
  smaller = Lettering { height: fitted(size, width, 4.0) }
  [
    Label { text: name, center: center + vec(0.0, larger.height * 0.6), lettering: larger },
    Label { text: size, center: center - vec(0.0, smaller.height * 0.7), lettering: smaller },
  ]
}

const label_rows = 41

// A place inside an outline that's far from its edges, and how far. It tries the middle of each
// stretch of fabric along some level lines, so the name is still on the piece once it's cut out.
fn roomiest_place(outline: [Vec]) -> (Vec, F64) {
  box = Bounds.around(outline)
  var best = (box.center(), 0.0), best_score = -F64.infinity()
  for row in 1..=label_rows {
    y = box.low.y + box.size().y * F64(row) / F64(label_rows + 1)
    for pair in crossings(outline, y).chunks(2) {
      at = vec((pair[0] + pair[1]) / 2.0, y)
      room = path.distance_to(outline, at)

      // Among places that are about as roomy, the one nearest the middle wins.
      score = room - 0.3 * (at - box.center()).length()
      if score > best_score { (best, best_score) = ((at, room), score) }
    }
  }

  best
}

// Where a level line crosses an outline, from left to right. There's always an even number.
fn crossings(outline: [Vec], y: F64) -> List<F64> {
  var found = List<F64>()
  for i, from in outline {
    to = outline[(i + 1) % outline.size]
    if (from.y > y) != (to.y > y) { found.push(from.mix(to, (y - from.y) / (to.y - from.y)).x) }
  }

  found.sorted_by(x => x)
}
