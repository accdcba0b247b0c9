// The questions that are answered by typing a name or some lengths, and what each answer does.
import /src/path { vec }
import /src/piece
import /src/refusal { Refusal }
import /src/sewing { Seam }
import /src/units
import ./app { App, Sketch }

pub type Question =
  | new_piece
  | piece_name
  | pen_place
  | corner_place
  | handles
  | growth
  | growth_at_step
  | smaller_size
  | larger_size
  | size_name
  | margin
  | usual_margin
  | allowed_mismatch
  | percent
  | notches

// A question that's open. `problem` says why the last answer was refused.
pub data Prompt { question: Question, answer: Text = "", problem: Text = "" }

fn asked_seam(state: App) -> Seam { state.seam() else panic("it's only asked of a seam") }

// A plain seam is just two edges of one length, and any other is spoken of as a band and its run.
fn is_in_band_seam(state: App) -> Bool { state.seam() is some(seam) and not seam.is_plain() }

pub data Words { title: Text, hint: Text }

pub fn words(state: App, question: Question) -> Words {
  (garment, sizes) = (state.garment, state.garment.sizes)
  (title, hint): (Text, Text) = match question {
    :new_piece => ("New piece", "Its name, such as Front or Sleeve (cut 2).")
    :piece_name => ("Rename the piece", "Its new name.")
    :pen_place => ("Next corner", "Where it is, in mm to the right and up, such as 75 120.5.")
    :corner_place => (
      "Move the corner",
      "Where it goes in this size, in mm to the right and up, such as 75 120.5. It moves as far in the other sizes.",
    )
    :handles => (
      "Curve the edge",
      "How far each handle reaches from its own corner, right and up, such as 0 -15 12 0.",
    )
    :growth => (
      "Grade the corner",
      "How far it moves from each size to the next larger one, right and up, such as 5 12.",
    )
    :growth_at_step => (
      "Grade one step: {sizes[state.size_step()]} to {sizes[state.size_step() + 1]}",
      "How far it moves at this step alone, right and up, such as 5 12.",
    )
    :smaller_size => ("New smallest size", "Its name, such as 400 g.")
    :larger_size => ("New largest size", "Its name, such as Newborn.")
    :size_name => ("Rename the size", "Its new name.")
    :margin if is_in_band_seam(state) =>
      ("Margin", "In mm, for every edge of this seam. Type u for the usual margin.")
    :margin => ("Margin", "In mm, for this edge and its partner. Type u for the usual margin.")
    :usual_margin => ("Usual margin", "In mm, for every edge that doesn't have its own.")
    :allowed_mismatch if is_in_band_seam(state) =>
      ("Allowed mismatch", "How many mm the band may differ from its wanted length.")
    :allowed_mismatch => ("Allowed mismatch", "How many mm this seam's two edges may differ by.")
    :percent => (
      "Length of the band: {garment.edge_name(asked_seam(state).band)}",
      "How long it should be, as a whole percent of its run, from 50 to 300. Under 100 it's stretched, and over 100 it's gathered.",
    )
    :notches => (
      "Place notches: {garment.edge_name(garment.edge_at(state.spot))}",
      "Up to ten whole percents of the edge's length, from its first corner, such as 20 60. Type 0 to take them all off.",
    )
  }

  Words { title, hint }
}

// What the answer would replace.
pub fn current_value(state: App, question: Question) -> Text {
  match question {
    :new_piece | :pen_place | :smaller_size | :larger_size => ""
    :piece_name => state.garment.pieces[state.spot.piece].name
    :corner_place => "{state.corner_place()}"
    :handles => "{state.handle_reaches().0} {state.handle_reaches().1}"
    :growth | :growth_at_step => "{state.garment.corner(state.spot).growth(state.size_step())}"
    :size_name => state.garment.sizes[state.size]
    :margin => units.typed(state.garment.sewing.margin(state.garment.edge_at(state.spot)))
    :usual_margin => units.typed(state.garment.sewing.usual_margin)
    :allowed_mismatch => units.typed(asked_seam(state).allowed_mismatch)
    :percent => "{asked_seam(state).percent}"
    :notches => state.placed_notches()
  }
}

// A refused answer leaves the question open, to be corrected. A blank one changes nothing.
pub fn submit(edit state: App) {
  asked = copy state.prompt else return
  if not asked.answer.is_blank() {
    apply(edit state, asked.question, asked.answer) catch refusal {
      state.prompt = Prompt { ..asked, problem: refusal.message }
      return
    }
  }

  state.prompt = none
}

fn apply(edit state: App, question: Question, answer: Str) {
  (spot, size) = (state.spot, state.size)
  match question {
    :new_piece => state.mode = :drawing(Sketch { name: piece.read_name(answer) })
    :piece_name =>
      state.change(garment => garment.rename_piece(spot.piece, piece.read_name(answer)))
    :pen_place => if edit state.mode is :drawing(sketch) {
      sketch.pen = units.read_point(answer)
      sketch.place_corner()
    }
    :corner_place => state.move_corner(state.corner_place().shift_to(units.read_point(answer)))
    :handles => {
      [x1, y1, x2, y2] = units.read_lengths(answer) else fail Refusal.not_four_lengths
      state.set_handles(vec(F64(x1), F64(y1)), vec(F64(x2), F64(y2)))
    }
    :growth => state.change(garment => garment.grade(spot, none, units.read_shift(answer)))
    :growth_at_step => {
      step = state.size_step()
      state.change(garment => garment.grade(spot, step, units.read_shift(answer)))
    }
    :smaller_size => state.add_size(:smallest, piece.read_name(answer))
    :larger_size => state.add_size(:largest, piece.read_name(answer))
    :size_name => state.change(garment => garment.rename_size(size, piece.read_name(answer)))
    :margin if answer.trim() == "u" => state.change(garment => garment.set_margin(spot, none))
    :margin => state.change(garment => garment.set_margin(spot, units.read_length(answer)))
    :usual_margin => state.change(garment => garment.set_usual_margin(units.read_length(answer)))
    :allowed_mismatch =>
      state.change(garment => garment.set_allowed_mismatch(spot, units.read_length(answer)))
    :percent => state.change(garment => garment.set_percent(spot, sewing.read_percent(answer)))
    :notches => state.change(garment => garment.place_notches(spot, sewing.read_notches(answer)))
  }
}
