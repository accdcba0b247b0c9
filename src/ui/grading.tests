// Compares the editor with a model that keeps only what the user set: where each corner is in the
// base size, and its steps. The program keeps a place for each size instead.
import random
import /src/fixtures { two_panels }
import /src/units { Mm }
import ./desk { Desk, escape, right }

data Pair { x: Mm, y: Mm }

fn Pair.plus(self, other: Pair) -> Pair { Pair { x: @x + other.x, y: @y + other.y } }
fn Pair.minus(self, other: Pair) -> Pair { Pair { x: @x - other.x, y: @y - other.y } }
fn Pair.typed(self) -> Text { "{units.typed(@x)} {units.typed(@y)}" }

data Graded { at_base: Pair, steps: List<Pair> }

fn Graded.place(self, base: Size, size: Size) -> Pair {
  var at = @at_base
  for step in base..size { at = at.plus(@steps[step]) }
  for step in size..base { at = at.minus(@steps[step]) }
  at
}

// `corners` has the four of each panel. `corner` and `size` are what's selected.
data Model { corners: List<Graded>, size_count: Size, base: Size, corner: Size, size: Size }

fn Model.new() -> Model {
  panel: List<Pair> = [
    Pair { x: 0, y: 0 },
    Pair { x: 100, y: 0 },
    Pair { x: 100, y: 150 },
    Pair { x: 0, y: 150 },
  ]
  still = List.filled(3, Pair { x: 0, y: 0 })
  corners = (panel + panel).map(at_base => Graded { at_base, steps: still })
  Model { corners, size_count: 4, base: 2, corner: 0, size: 2 }
}

fn Model.places(self) -> List<List<Pair>> {
  @corners.map(graded => List.filled_by(@size_count, size => graded.place(@base, size)))
}

fn Model.selected_place(self) -> Pair { @corners[@corner].place(@base, @size) }

fn Model.is_on_board(self) -> Bool {
  @places().all(places => places.all(at => at.x.abs() <= 2000 and at.y.abs() <= 2000))
}

type Action =
  | next_corner
  | other_piece
  | next_size
  | nudge
  | move_to(Pair)
  | grade(Pair)
  | grade_step(Pair)
  | add_smallest
  | add_largest
  | remove_size
  | make_base

// Takes the action as the help describes it, and returns the keys for it.
fn Model.act(edit self, action: Action, new_name: Str) -> Text {
  match action {
    :next_corner => {
      @corner = @corner / 4 * 4 + (@corner + 1) % 4
      "\t"
    }
    :other_piece => {
      @corner = if @corner < 4 { 4 } else { 0 }
      "]"
    }
    :next_size => {
      @size = (@size + 1) % @size_count
      ">"
    }
    :nudge => {
      @move(Pair { x: 5, y: 0 })
      right
    }
    :move_to(place) => {
      @move(place.minus(@selected_place()))
      "t{place.typed()}\r"
    }
    :grade(shift) => {
      if @size_count == 1 { return "g" }
      @corners[@corner].steps.fill(shift)
      "g{shift.typed()}\r"
    }
    :grade_step(shift) => {
      if @size_count == 1 { return "G" }
      @corners[@corner].steps[min(@size, @size_count - 2)] = shift
      "G{shift.typed()}\r"
    }
    :add_smallest => {
      for edit each in @corners {
        each.steps.insert(0, each.steps.first() else Pair { x: 0, y: 0 })
      }

      (@size_count, @base, @size) = (@size_count + 1, @base + 1, 0)
      "({new_name}\r"
    }
    :add_largest => {
      for edit each in @corners { each.steps.push(each.steps.last() else Pair { x: 0, y: 0 }) }
      (@size_count, @size) = (@size_count + 1, @size_count)
      "){new_name}\r"
    }
    :remove_size => {
      if @size != @base { @remove_size() }
      "D"
    }
    :make_base => {
      for edit each in @corners { each.at_base = each.place(@base, @size) }
      @base = @size
      "B"
    }
  }
}

fn Model.move(edit self, shift: Pair) {
  @corners[@corner].at_base = @corners[@corner].at_base.plus(shift)
}

// The steps on each side of a middle size become one.
fn Model.remove_size(edit self) {
  for edit each in @corners {
    removed = each.steps.remove(max(@size - 1, 0))
    if 0 < @size < @size_count - 1 { each.steps[@size - 1] = each.steps[@size - 1].plus(removed) }
  }

  if @size < @base { @base -= 1 }
  @size_count -= 1
  @size = min(@size, @size_count - 1)
}

// Now and then it's large enough to leave the board.
fn any_pair(edit rng: random.Rng) -> Pair {
  reach = if rng.below(6) == 0 { 21_000 } else { 300 }
  Pair { x: Mm.units(rng.between(-reach, reach)), y: Mm.units(rng.between(-reach, reach)) }
}

fn any_action(edit rng: random.Rng) -> Action {
  pair = any_pair(edit rng)
  actions: List<Action> = [
    :next_corner,
    :other_piece,
    :next_size,
    :next_size,
    :nudge,
    :move_to(pair),
    :grade(pair),
    :grade_step(pair),
    :grade_step(pair),
    :add_smallest,
    :add_largest,
    :remove_size,
    :remove_size,
    :remove_size,
    :make_base,
  ]
  actions[rng.below(actions.size)]
}

test "each corner moves by just the steps that were set, whatever is done afterward" {
  set_time_limit(120s)
  var rng = random.new(each(0..10)), user = Desk(two_panels()), model = Model.new()
  for turn in 0..80 {
    var changed = copy model
    user.press(changed.act(any_action(edit rng), "size {turn}"))

    // Only a change that leaves the board is refused. Its question stays open.
    if changed.is_on_board() { model = changed } else { user.press(escape) }

    corners = user.state.garment.pieces.flat_map(drawn => drawn.corners)
    expect corners.map(corner => corner.places.map(at => Pair { x: at.x, y: at.y }))
      == model.places()
    expect user.state.garment.base == model.base
    shown = "Corner {model.corner % 4 + 1} at {model.selected_place().typed()} "
    expect user.screen("").contains(shown)
  }
}
