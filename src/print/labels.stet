// What's written on a printed piece, and where.
import unicode
import /src/draft { Draft, Edge, Part }
import /src/path { Bounds, Vec, vec }
import /src/pattern { Pattern }
import /src/polygon { Dot }
import ./interior
import ./label { Label, fitted, half_height, readable, smallest_type }
import ./patch { Patch }
import ./pdf { Lettering }
import ./wording { Wording }

// One for each edge, in order, and then the names of any band's parts, the piece's name and its
// size. `sheet` is where the piece's sheet is, as seen from the piece.
pub fn of_piece(
  garment: Pattern,
  drafted: Draft,
  index: Size,
  size: Size,
  sheet: Bounds,
) -> List<Label> {
  (placed, title) = lay_out(garment, drafted, index, size, sheet)
  others = placed.map(label => label.kept_on(sheet))
  others + title.clear_of(others, drafted, sheet)
}

fn lay_out(
  garment: Pattern,
  drafted: Draft,
  index: Size,
  size: Size,
  sheet: Bounds,
) -> (List<Label>, Title) {
  var on_edges = drafted.edges.map(
    edge => edge_label(drafted, edge, wording.of_edge(garment, drafted, edge, size))
  )
  (center, room) = interior.roomiest_place(drafted.edges.flat_map(edge => edge.line))
  (name, size_name) = (garment.pieces[index].name, garment.sizes[size])
  bands = drafted.edges.filter(edge => edge.parts.size > 1)
  usual = Title { name, size: size_name, center, width: room * 1.5 }
  if bands.is_empty() { return (on_edges, usual) }

  // The other edges' labels stay where they are. The parts' names go next to the stitching line,
  // and the band's own label and the title make way for them.
  var space = Space { outline: drafted.stitching_sides() }, part_names = List<Label>()
  for i, edge in drafted.edges {
    if edge.parts.size == 1 { space.taken.push(on_edges[i].kept_on(sheet)) }
  }

  for band in bands {
    for i, partner in wording.partner_names(garment, band) {
      part_names += space.place(part_name_choices(drafted, band, band.parts[i], partner))
    }
  }

  for i, edge in drafted.edges {
    if edge.parts.size > 1 {
      on_edges[i] = space.place(band_label_choices(drafted, edge, on_edges[i]))[0]
    }
  }

  depth = room + names_depth / 2.0
  centers =
    [center] + slides().map(share => drafted.inside(path.station(bands[0].line, share), depth))
  titles = [usual.width, room, 0.0].flat_map(width => centers.map(at => Title {
    ..usual,
    center: at,
    width,
  }))

  (on_edges + part_names, titles[space.choose(titles.map(title => title.labels())) else 0])
}

// It's just inside the edge's middle.
fn edge_label(drafted: Draft, edge: Edge, wording: Wording) -> Label {
  height = fitted(wording.text, path.length(edge.line) * 0.7, 3.0)
  Label.along(drafted, path.station(edge.line, 0.5), height + 0.5, wording, height)
}

const tallest_part_name = 2.5

// How far inside the stitching line the parts' names may reach.
const names_depth = tallest_part_name * 2.0 * half_height

// It takes less and less of the part's length, at its middle or toward either end. It shrinks
// before it's shortened.
fn part_name_choices(drafted: Draft, band: Edge, part: Part, name: Str) -> List<List<Label>> {
  length = path.length(band.line) * (part.to - part.from)
  var choices = List<List<Label>>()
  for share in [0.8, 0.6, 0.4, 0.2] {
    text = shortened(name, length * share)
    tallest = if text == name { tallest_part_name } else { smallest_type }
    for middle in [0.5, 0.1 + share / 2.0, 0.9 - share / 2.0] {
      place = path.station(band.line, part.at(middle))
      for height in [fitted(text, length * share, tallest), smallest_type] {
        choices.push([Label.along(drafted, place, height * half_height, Wording { text }, height)])
      }
    }
  }

  choices
}

// As much of a name as fits in the smallest type, and never less than its first letter. The pages
// can't print an ellipsis, so a period shows that there's more.
fn shortened(name: Str, width: F64) -> Text {
  if pdf.nominal_width(name, smallest_type) <= width { return name }
  room = (width / pdf.nominal_width(".", smallest_type)).to_int() else panic("an edge is finite")
  if room < 2 { return unicode.first_graphemes(name, 1) }
  "{unicode.first_graphemes(name, room - 1).trim_end()}."
}

// It's behind the parts' names. It may be smaller, further in or off the middle.
fn band_label_choices(drafted: Draft, band: Edge, usual: Label) -> List<List<Label>> {
  wording = Wording { text: usual.text, font: usual.lettering.font }
  var choices = List<List<Label>>()
  for share in slides() {
    place = path.station(band.line, share)
    for height in [usual.lettering.height, smallest_type] {
      for gap in [0.1, 1.5, 3.0, 6.0] {
        depth = names_depth + gap + height * half_height
        choices.push([Label.along(drafted, place, depth, wording, height)])
      }
    }
  }

  choices
}

// Shares of a band's length, from its middle outward.
fn slides() -> List<F64> {
  List.filled_by(19, i => 0.5 + 0.05 * F64((i + 1) / 2) * if i % 2 == 0 { 1.0 } else { -1.0 })
}

// A piece's stitching line, and the labels that have been placed on it.
type Space { outline: List<polygon.Side>, taken: List<Label> = [] }

// The first choice that crowds no other label, preferring one that's wholly on the piece.
fn Space.choose(self, choices: [List<Label>]) -> Size? {
  choices.find_where(choice => @is_clear(choice) and @holds(choice))
    else choices.find_where(choice => @is_clear(choice))
}

// If every choice crowds another label, it takes the first that doesn't cover one. If the piece is
// too small even for that, it takes the first regardless.
fn Space.place(edit self, choices: [List<Label>]) -> List<Label> {
  best = @choose(choices)
    else choices.find_where(choice => not choice.any(label => label.covers_any(@taken)))
  chosen = choices[best else 0]
  @taken += chosen
  chosen
}

fn Space.is_clear(self, choice: [Label]) -> Bool {
  not choice.any(label => @taken.any(other => label.room().overlaps(other.room())))
    and not choice.any(label => label.covers_any(@taken))
}

fn Space.holds(self, choice: [Label]) -> Bool {
  choice.all(label => {
    half = label.lettering.heading * label.room().half_size.x
    [label.center - half, label.center + half].all(end => polygon.covers(@outline, Dot.near(end)))
  })
}

// The piece's name, over its size. Each is as large as `width` allows.
data Title { name: Text, size: Text, center: Vec, width: F64, heading: Vec = vec(1.0, 0.0) }

fn Title.labels(self) -> List<Label> {
  larger = Lettering { height: fitted(@name, @width, 5.0), font: :bold, heading: @heading }
  smaller = Lettering { height: fitted(@size, @width, 4.0), heading: @heading }
  down = path.right_of(@heading)
  [
    Label { text: @name, center: @center - down * (larger.height * 0.6), lettering: larger },
    Label { text: @size, center: @center + down * (smaller.height * 0.7), lettering: smaller },
  ]
}

// The name or the size stays where it is unless it's really printed over another label.
fn Title.clear_of(self, others: [Label], drafted: Draft, sheet: Bounds) -> List<Label> {
  var lines = @labels().map(line => line.kept_on(sheet)), taken = copy others, moving = List<Size>()
  for i, line in lines {
    if line.covers_any(others) { moving.push(i) } else { taken.push(line) }
  }

  if not moving.is_empty() and @find_room(moving, taken, drafted, sheet) is some(moved) {
    for i in moving { lines[i] = moved.labels()[i] }
  }

  lines
}

// In millimeters. A name or size that moves is kept this far from other labels, so that it isn't
// read as part of one, and on a cramped piece at least that far.
const title_gap = 1.0
const least_title_gap = 0.25

// It's level and as large as will fit inside the stitching line, or else lies along the longest
// edge. Failing that it's squeezed in, in the smallest type: inside the stitching line, then inside
// the cutting line, and then anywhere.
fn Title.find_room(self, moving: [Size], taken: [Label], drafted: Draft, sheet: Bounds) -> Title? {
  longest = drafted.edges.max_by(edge => path.length(edge.line)) else panic("a piece has edges")
  headings = [@heading, readable(path.station(longest.line, 0.5).heading)]
  var places = interior.places_near(@center, drafted.edges.flat_map(edge => edge.line))
  stitching = drafted.stitching_sides()
  roomy = taken.flat_map(label => [label.room(), label.ink().grown(title_gap - least_title_gap)])
  for heading in headings {
    for share in [1.0, 0.8, 0.6, 0.0] {
      tried = Title { ..self, width: @width * share, heading }
      if tried.first_clear(places, moving, roomy, stitching, sheet) is some(moved) { return moved }
    }
  }

  (cut, inks) = (drafted.cutting_lines(), taken.map(label => label.ink()))
  fabric = cut.flat_map(line => polygon.sides(line.map(at => Dot.near(at))))
  places += interior.places_near(@center, cut[0])
  for outline in [stitching[..], fabric[..], []] {
    for heading in headings {
      tried = Title { ..self, width: 0.0, heading }
      if tried.first_clear(places, moving, inks, outline, sheet) is some(moved) { return moved }
    }
  }

  none
}

// With no outline, it needn't be inside anything.
fn Title.first_clear(
  self,
  places: [Vec],
  moving: [Size],
  taken: [Patch],
  outline: [polygon.Side],
  sheet: Bounds,
) -> Title? {
  needed = moving.map(i => @labels()[i].ink().grown(least_title_gap))
  for center in places {
    is_clear = needed.all(patch => {
      moved = Patch { ..patch, center: patch.center + center - @center }
      not taken.any(other => other.overlaps(moved))
        and (outline.is_empty() or polygon.encloses(outline, moved.corners()))
    })

    if not is_clear { continue }
    title = Title { ..self, center }
    lines = title.labels()
    if moving.all(i => lines[i].kept_on(sheet).center == lines[i].center) { return title }
  }

  none
}
