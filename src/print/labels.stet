// What's written on a printed piece, and where.
import /src/draft { Draft, Edge }
import /src/path { Bounds, Vec, vec }
import /src/pattern { Pattern }
import /src/polygon { Dot }
import ./band_labels
import ./interior
import ./label { Label, fitted, readable }
import ./patch { Patch }
import ./pdf { Lettering }
import ./space { Space }
import ./wording { Wording }

// One for each edge, in order, and then the names of any band's parts, the piece's name and its
// size. `sheet` is where the piece's sheet is, as seen from the piece.
pub fn of_piece(
  garment: Pattern,
  drafted: Draft,
  index: Size,
  size: Size,
  sheet: Bounds,
) -> List<Label> {
  (placed, title) = lay_out(garment, drafted, index, size, sheet)
  others = placed.map(label => label.kept_on(sheet))
  others + title.clear_of(others, drafted, sheet)
}

fn lay_out(
  garment: Pattern,
  drafted: Draft,
  index: Size,
  size: Size,
  sheet: Bounds,
) -> (List<Label>, Title) {
  var on_edges = drafted.edges.map(
    edge => edge_label(drafted, edge, wording.of_edge(garment, drafted, edge, size))
  )
  (center, room) = interior.roomiest_place(drafted.edges.flat_map(edge => edge.line))
  (name, size_name) = (garment.pieces[index].name, garment.sizes[size])
  bands = drafted.edges.filter(edge => edge.parts.size > 1)
  usual = Title { name, size: size_name, center, width: room * 1.5 }
  if bands.is_empty() { return (on_edges, usual) }

  // The other edges' labels stay where they are. The parts' names go next to the stitching line,
  // and the band's own label and the title make way for them.
  var space = Space { outline: drafted.stitching_sides() }, part_names = List<Label>()
  for i, edge in drafted.edges {
    if edge.parts.size == 1 { space.taken.push(on_edges[i].kept_on(sheet)) }
  }

  for band in bands {
    for i, partner in wording.partner_names(garment, band) {
      part_names.push(
        space.place(band_labels.part_name_choices(drafted, band, band.parts[i], partner))
      )
    }
  }

  for i, edge in drafted.edges {
    if edge.parts.size > 1 {
      on_edges[i] = space.place(band_labels.own_label_choices(drafted, edge, on_edges[i]))
    }
  }

  centers = [center] + band_labels.title_centers(drafted, bands[0], room)
  titles = [usual.width, room, 0.0].flat_map(width => centers.map(at => Title {
    ..usual,
    center: at,
    width,
  }))

  (on_edges + part_names, titles[space.choose(titles.map(title => title.labels())) else 0])
}

// It's just inside the edge's middle.
fn edge_label(drafted: Draft, edge: Edge, wording: Wording) -> Label {
  height = fitted(wording.text, path.length(edge.line) * 0.7, 3.0)
  Label.along(drafted, path.station(edge.line, 0.5), height + 0.5, wording, height)
}

// The piece's name, over its size. Each is as large as `width` allows.
data Title { name: Text, size: Text, center: Vec, width: F64, heading: Vec = vec(1.0, 0.0) }

fn Title.labels(self) -> List<Label> {
  larger = Lettering { height: fitted(@name, @width, 5.0), font: :bold, heading: @heading }
  smaller = Lettering { height: fitted(@size, @width, 4.0), heading: @heading }
  down = path.right_of(@heading)
  [
    Label { text: @name, center: @center - down * (larger.height * 0.6), lettering: larger },
    Label { text: @size, center: @center + down * (smaller.height * 0.7), lettering: smaller },
  ]
}

// The name or the size stays where it is unless it's really printed over another label.
fn Title.clear_of(self, others: [Label], drafted: Draft, sheet: Bounds) -> List<Label> {
  var lines = @labels().map(line => line.kept_on(sheet)), taken = copy others, moving = List<Size>()
  for i, line in lines {
    if line.covers_any(others) { moving.push(i) } else { taken.push(line) }
  }

  if not moving.is_empty() and @find_room(moving, taken, drafted, sheet) is some(moved) {
    for i in moving { lines[i] = moved.labels()[i] }
  }

  lines
}

// In millimeters. A name or size that moves is kept this far from other labels, so that it isn't
// read as part of one, and on a cramped piece at least that far.
const title_gap = 1.0
const least_title_gap = 0.25

// It's level and as large as will fit inside the stitching line, or else lies along the longest
// edge. Failing that it's squeezed in, in the smallest type: inside the stitching line, then inside
// the cutting line, and then anywhere.
fn Title.find_room(self, moving: [Size], taken: [Label], drafted: Draft, sheet: Bounds) -> Title? {
  longest = drafted.edges.max_by(edge => path.length(edge.line)) else panic("a piece has edges")
  headings = [@heading, readable(path.station(longest.line, 0.5).heading)]
  var places = interior.places_near(@center, drafted.edges.flat_map(edge => edge.line))
  stitching = drafted.stitching_sides()
  roomy = taken.flat_map(label => [label.room(), label.ink().grown(title_gap - least_title_gap)])
  for heading in headings {
    for share in [1.0, 0.8, 0.6, 0.0] {
      tried = Title { ..self, width: @width * share, heading }
      if tried.first_clear(places, moving, roomy, stitching, sheet) is some(moved) { return moved }
    }
  }

  (cut, inks) = (drafted.cutting_lines(), taken.map(label => label.ink()))
  fabric = cut.flat_map(line => polygon.sides(line.map(at => Dot.near(at))))
  places += interior.places_near(@center, cut[0])
  for outline in [stitching[..], fabric[..], []] {
    for heading in headings {
      tried = Title { ..self, width: 0.0, heading }
      if tried.first_clear(places, moving, inks, outline, sheet) is some(moved) { return moved }
    }
  }

  none
}

// With no outline, it needn't be inside anything.
fn Title.first_clear(
  self,
  places: [Vec],
  moving: [Size],
  taken: [Patch],
  outline: [polygon.Side],
  sheet: Bounds,
) -> Title? {
  needed = moving.map(i => @labels()[i].ink().grown(least_title_gap))
  for center in places {
    is_clear = needed.all(patch => {
      moved = Patch { ..patch, center: patch.center + center - @center }
      not taken.any(other => other.overlaps(moved))
        and (outline.is_empty() or polygon.encloses(outline, moved.corners()))
    })

    if not is_clear { continue }
    title = Title { ..self, center }
    lines = title.labels()
    if moving.all(i => lines[i].kept_on(sheet).center == lines[i].center) { return title }
  }

  none
}
