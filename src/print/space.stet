// The space on one piece, as its labels take it up.
import /src/path { Bounds }
import /src/polygon { Dot, Side }
import ./label { Label }

// A piece's stitching line, the sheet that it's on, and the labels that have been placed.
pub data Space { outline: List<Side>, sheet: Bounds, taken: List<Label> = [] }

// Each choice is some labels that go together. This finds the first that's clear, preferring one
// that's wholly on the piece.
pub fn Space.choose(self, choices: [List<Label>]) -> Size? {
  choices.find_where(choice => @is_clear(choice) and @holds(choice))
    else choices.find_where(choice => @is_clear(choice))
}

// Takes up one of these ways to write a label. If none is clear, it's the first whose ink covers no
// other's. If the piece is too small even for that, it's the first regardless.
pub fn Space.place(edit self, choices: [Label]) -> Label {
  best = @choose(choices.map(choice => [choice]))
    else choices.find_where(choice => not choice.covers_any(@taken))
  chosen = choices[best else 0]
  @taken.push(chosen)
  chosen
}

// Its labels share neither room nor ink with any that have been placed.
fn Space.is_clear(self, choice: [Label]) -> Bool {
  not choice.any(label => @taken.any(other => label.room().overlaps(other.room())))
    and not choice.any(label => label.covers_any(@taken))
}

// Both ends of each label's room are inside the stitching line.
fn Space.holds(self, choice: [Label]) -> Bool {
  choice.all(label => {
    half = label.lettering.heading * label.room().half_size.x
    [label.center - half, label.center + half].all(end => polygon.covers(@outline, Dot.near(end)))
  })
}
