// The space on one piece, as its labels take it up.
import /src/polygon { Dot, Side }
import ./label { Label }

// A piece's stitching line, and the labels that have been placed on it.
pub data Space { outline: List<Side>, taken: List<Label> = [] }

// Each choice is some labels that go together. This finds the first whose labels are all clear,
// preferring one that's wholly on the piece.
pub fn Space.choose(self, choices: [List<Label>]) -> Size? {
  choices.find_where(
    choice => choice.all(each => @is_clear(each)) and choice.all(each => @holds(each))
  ) else choices.find_where(choice => choice.all(each => @is_clear(each)))
}

// Takes up one of these ways to write a label. If none is clear, it's the first whose ink covers no
// other's. If the piece is too small even for that, it's the first regardless.
pub fn Space.place(edit self, choices: [Label]) -> Label {
  best = @choose(choices.map(choice => [choice]))
    else choices.find_where(choice => not choice.covers_any(@taken))
  chosen = choices[best else 0]
  @taken.push(chosen)
  chosen
}

// It shares neither room nor ink with any other.
fn Space.is_clear(self, label: Label) -> Bool {
  room = label.room()
  not @taken.any(other => room.overlaps(other.room())) and not label.covers_any(@taken)
}

// Both ends of its room are inside the stitching line.
fn Space.holds(self, label: Label) -> Bool {
  room = label.room()
  half = room.heading * room.half_size.x
  [room.center - half, room.center + half].all(end => polygon.covers(@outline, Dot.near(end)))
}
