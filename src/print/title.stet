// Where a piece's name and size go. They're placed last, around all its other labels.
import /src/draft { Draft }
import /src/path { Bounds, Vec, vec }
import /src/polygon { Dot, Side }
import ./band_labels
import ./interior
import ./label { Label, fitted, readable }
import ./patch { Patch }
import ./pdf { Lettering }
import ./space { Space }

// The piece's name, over its size. Each is as large as `width` allows.
data Title { name: Text, size: Text, center: Vec, width: F64, heading: Vec = vec(1.0, 0.0) }

fn Title.labels(self) -> List<Label> {
  larger = Lettering { height: fitted(@name, @width, 5.0), font: :bold, heading: @heading }
  smaller = Lettering { height: fitted(@size, @width, 4.0), heading: @heading }
  down = path.right_of(@heading)
  [
    Label { text: @name, center: @center - down * (larger.height * 0.6), lettering: larger },
    Label { text: @size, center: @center + down * (smaller.height * 0.7), lettering: smaller },
  ]
}

// Returns the name, and then the size. Each is printed at the title's home, unless its ink would be
// on another label there. Then it moves to the nearest place that's clear, if there is one.
pub fn place(name: Str, size: Str, drafted: Draft, space: Space) -> List<Label> {
  title = at_home(name, size, drafted, space)
  others = space.taken.map(other => other.kept_on(space.sheet))
  var lines = title.labels().map(line => line.kept_on(space.sheet))
  var staying = copy others, moving = List<Size>()
  for i, line in lines {
    if line.covers_any(others) { moving.push(i) } else { staying.push(line) }
  }

  if not moving.is_empty() and title.moved_clear(moving, staying, drafted, space) is some(moved) {
    for i in moving { lines[i] = moved.labels()[i] }
  }

  lines
}

// A title's home is the roomiest place in its piece. The middle of a band with several parts is
// often full, so there it's the first place along the band where the whole title has room, in the
// largest type that does.
fn at_home(name: Str, size: Str, drafted: Draft, space: Space) -> Title {
  (center, clearance) = interior.roomiest_place(drafted.edges.flat_map(edge => edge.line))
  usual = Title { name, size, center, width: clearance * 1.5 }
  band = drafted.edges.first_where(edge => edge.has_several_parts()) else return usual
  centers = [center] + band_labels.title_centers(drafted, band, clearance)
  choices = [usual.width, clearance, 0.0].flat_map(width => centers.map(at => Title {
    ..usual,
    center: at,
    width,
  }))

  choices[space.choose(choices.map(choice => choice.labels())) else 0]
}

// In millimeters. A name or size that moves is kept this far from other labels, so that it isn't
// read as part of one, and on a cramped piece at least that far.
const usual_gap = 1.0
const least_gap = 0.25

// The nearest title whose `moving` lines are clear of the labels that stay. It's level and as large
// as will fit inside the stitching line, or else lies along the longest edge. Failing that it's
// squeezed in, in the smallest type: inside the stitching line, then inside the cutting line, and
// then anywhere.
fn Title.moved_clear(
  self,
  moving: [Size],
  staying: [Label],
  drafted: Draft,
  space: Space,
) -> Title? {
  (stitching, sheet) = (space.outline, space.sheet)
  longest = drafted.edges.max_by(edge => path.length(edge.line)) else panic("a piece has edges")
  headings = [@heading, readable(path.station(longest.line, 0.5).heading)]
  var places = interior.places_near(@center, drafted.edges.flat_map(edge => edge.line))
  roomy = staying.flat_map(other => [other.room(), other.ink().grown(usual_gap - least_gap)])
  for heading in headings {
    for share in [1.0, 0.8, 0.6, 0.0] {
      tried = Title { ..self, width: @width * share, heading }
      if tried.first_clear(places, moving, roomy, stitching, sheet) is some(moved) { return moved }
    }
  }

  (cut, inks) = (drafted.cutting_lines(), staying.map(other => other.ink()))
  fabric = cut.flat_map(line => polygon.sides(line.map(at => Dot.near(at))))
  places += interior.places_near(@center, cut[0])
  for outline in [stitching[..], fabric[..], []] {
    for heading in headings {
      tried = Title { ..self, width: 0.0, heading }
      if tried.first_clear(places, moving, inks, outline, sheet) is some(moved) { return moved }
    }
  }

  none
}

// The title at the first of these places where its moving lines are clear of what's taken, inside
// the outline if there is one, and on the sheet.
fn Title.first_clear(
  self,
  places: [Vec],
  moving: [Size],
  taken: [Patch],
  outline: [Side],
  sheet: Bounds,
) -> Title? {
  needed = moving.map(i => @labels()[i].ink().grown(least_gap))
  for center in places {
    is_clear = needed.all(patch => {
      moved = Patch { ..patch, center: patch.center + center - @center }
      not taken.any(other => other.overlaps(moved))
        and (outline.is_empty() or polygon.encloses(outline, moved.corners()))
    })

    if not is_clear { continue }
    title = Title { ..self, center }
    lines = title.labels()
    if moving.all(i => lines[i].kept_on(sheet).center == lines[i].center) { return title }
  }

  none
}
