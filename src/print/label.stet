// One line of lettering on a piece, and the two ways to measure it.
//
// Its *room* comes from its nominal length, in which every letter is equally wide. That's the
// length that the PDF centers it by, so use it to size a label and to find it a place.
//
// Its *ink* comes from Helvetica's own letters. Use that to ask whether it's really printed over
// something, or will be once it has moved.
import /src/draft { Draft }
import /src/path { Bounds, Station, Vec, vec }
import ./patch { Patch }
import ./pdf { Lettering }
import ./wording { Wording }

pub data Label { text: Text, center: Vec, lettering: Lettering }

// Type shrinks to fit a small piece, down to this height.
pub const smallest_type = 1.8

// The height of type that gives the text this nominal length, within limits.
pub fn fitted(text: Str, length: F64, tallest: F64) -> F64 {
  (length / pdf.nominal_width(text, 1.0)).clamp(smallest_type, tallest)
}

// Lettering is never upside down.
pub fn readable(heading: Vec) -> Vec {
  if heading.x < 0.0 { -heading } else { heading }
}

// It runs along an edge, with its middle this far inside.
pub fn Label.along(
  drafted: Draft,
  place: Station,
  depth: F64,
  words: Wording,
  height: F64,
) -> Label {
  Label {
    text: words.text,
    center: drafted.inside(place, depth),
    lettering: Lettering { height, font: words.font, heading: readable(place.heading) },
  }
}

fn Label.half_length(self) -> F64 { pdf.nominal_width(@text, @lettering.height) / 2.0 }

// A label's room, in heights of the type: above and below its center, and beyond each end. They
// allow for accents and tails, and for letters that are wider than the nominal ones.
pub const half_height = 0.65
const end_room = 0.2

pub fn Label.room(self) -> Patch {
  height = @lettering.height
  half_size = vec(@half_length() + height * end_room, height * half_height)
  Patch { center: @center, heading: @lettering.heading, half_size }
}

// A label may be longer than its edge or its piece, so it's moved in from the sides of the sheet,
// until its nominal ends are a whole height of its type from them. That keeps its room on the sheet
// at any slant.
pub fn Label.kept_on(self, sheet: Bounds) -> Label {
  reach = @lettering.heading.abs() * @half_length() + vec(@lettering.height, @lettering.height)
  Label { ..self, center: @center.max(sheet.low + reach).min(sheet.high - reach) }
}

// It's lower than the label's room, but capitals may run past the end of that.
pub fn Label.ink(self) -> Patch {
  (box, heading) = (pdf.ink(@text, @lettering), @lettering.heading)
  center = @center + heading * box.center().x - path.right_of(heading) * box.center().y
  Patch { center, heading, half_size: box.size() * 0.5 }
}

// Whether its ink is over any of theirs. Only touching doesn't count.
pub fn Label.covers_any(self, others: [Label]) -> Bool {
  ink = @ink().grown(-path.rounding_error)
  others.any(other => ink.overlaps(other.ink()))
}
