// All the labels of one printed piece, and the order in which they get their places.
import /src/draft { Draft, Edge }
import /src/path { Bounds }
import /src/pattern { Pattern }
import ./band_labels
import ./label { Label, fitted }
import ./space { Space }
import ./title
import ./wording { Wording }

pub data Labels {
  // One for each edge, in order.
  on_edges: List<Label>,
  // One for each part of a band that has several.
  part_names: List<Label>,
  // The piece's name, and its size.
  title: List<Label>,
}

// Each kind makes way for those before it: the labels of edges that are all one part, which have
// fixed places, then the parts' names, then their bands' own labels, and then the title. `sheet` is
// where the piece's sheet is, as seen from the piece.
pub fn of_piece(
  garment: Pattern,
  drafted: Draft,
  index: Size,
  size: Size,
  sheet: Bounds,
) -> Labels {
  var space = Space { outline: drafted.stitching_sides(), sheet }, part_names = List<Label>()
  var on_edges = drafted.edges.map(edge => {
    at_middle(drafted, edge, wording.of_edge(garment, drafted, edge, size))
  })

  for i, edge in drafted.edges {
    if not edge.has_several_parts() { space.taken.push(on_edges[i].kept_on(sheet)) }
  }

  for band in drafted.edges.filter(edge => edge.has_several_parts()) {
    for i, partner in wording.partner_names(garment, band) {
      choices = band_labels.part_name_choices(drafted, band, band.parts[i], partner)
      part_names.push(space.place(choices))
    }
  }

  for i, edge in drafted.edges {
    if edge.has_several_parts() {
      on_edges[i] = space.place(band_labels.own_label_choices(drafted, edge, on_edges[i]))
    }
  }

  Labels {
    on_edges: on_edges.map(each => each.kept_on(sheet)),
    part_names: part_names.map(each => each.kept_on(sheet)),
    title: title.place(garment.pieces[index].name, garment.sizes[size], drafted, space),
  }
}

// An edge's label is usually just inside its middle.
fn at_middle(drafted: Draft, edge: Edge, words: Wording) -> Label {
  height = fitted(words.text, path.length(edge.line) * 0.7, 3.0)
  Label.along(drafted, path.station(edge.line, 0.5), height + 0.5, words, height)
}
