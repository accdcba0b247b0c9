// Where labels may go along a band of several parts. Each list of choices has the best first.
import unicode
import /src/draft { Draft, Edge, Part }
import /src/path { Vec }
import ./label { Label, fitted, half_height, smallest_type }
import ./pdf
import ./wording { Wording }

const tallest_part_name = 2.5

// How far inside the stitching line the parts' names may reach.
const names_depth = tallest_part_name * 2.0 * half_height

// The name takes less and less of the part's length, at its middle or toward either end. It shrinks
// before it's shortened.
pub fn part_name_choices(drafted: Draft, band: Edge, part: Part, name: Str) -> List<Label> {
  length = path.length(band.line) * (part.to - part.from)
  var choices = List<Label>()
  for share in [0.8, 0.6, 0.4, 0.2] {
    text = shortened(name, length * share)
    tallest = if text == name { tallest_part_name } else { smallest_type }
    for middle in [0.5, 0.1 + share / 2.0, 0.9 - share / 2.0] {
      place = path.station(band.line, part.at(middle))
      for height in [fitted(text, length * share, tallest), smallest_type] {
        choices.push(Label.along(drafted, place, height * half_height, Wording { text }, height))
      }
    }
  }

  choices
}

// As much of a name as fits in the smallest type, and never less than its first letter. The pages
// can't print an ellipsis, so a period shows that there's more.
fn shortened(name: Str, width: F64) -> Text {
  if pdf.nominal_width(name, smallest_type) <= width { return name }
  room = (width / pdf.nominal_width(".", smallest_type)).to_int() else panic("an edge is finite")
  if room < 2 { return unicode.first_graphemes(name, 1) }
  "{unicode.first_graphemes(name, room - 1).trim_end()}."
}

// The band's own label goes behind the parts' names. It may be smaller, further in or off the
// middle.
pub fn own_label_choices(drafted: Draft, band: Edge, usual: Label) -> List<Label> {
  wording = Wording { text: usual.text, font: usual.lettering.font }
  var choices = List<Label>()
  for share in slides() {
    place = path.station(band.line, share)
    for height in [usual.lettering.height, smallest_type] {
      for gap in [0.1, 1.5, 3.0, 6.0] {
        depth = names_depth + gap + height * half_height
        choices.push(Label.along(drafted, place, depth, wording, height))
      }
    }
  }

  choices
}

// Places behind the parts' names for a title that would otherwise be `clearance` inside the piece.
pub fn title_centers(drafted: Draft, band: Edge, clearance: F64) -> List<Vec> {
  depth = clearance + names_depth / 2.0
  slides().map(share => drafted.inside(path.station(band.line, share), depth))
}

// Shares of a band's length, from its middle outward.
fn slides() -> List<F64> {
  List.filled_by(19, i => 0.5 + 0.05 * F64((i + 1) / 2) * if i % 2 == 0 { 1.0 } else { -1.0 })
}
