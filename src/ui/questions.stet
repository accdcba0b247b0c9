// The questions that are answered by typing a name or some lengths, and what each answer does.
import /src/piece
import /src/units
import ./app { App, Sketch }

pub table Question | title: Str         | hint: Str {
  new_piece        | "New piece"        | "Its name, such as Front or Sleeve (cut 2)."
  piece_name       | "Rename the piece" | "Its new name."
  pen_place        | "Next corner"      | "Where it is, in mm to the right and up, such as 75 120.5."
  corner_place     | "Move the corner"  | "Where it goes in this size, in mm to the right and up, such as 75 120.5. It moves as far in the other sizes."
}

// A question that's open. `problem` says why the last answer was refused.
pub data Prompt { question: Question, answer: Text = "", problem: Text = "" }

// What the answer would replace.
pub fn current_value(state: App, question: Question) -> Text {
  match question {
    :new_piece | :pen_place => ""
    :piece_name => state.garment.pieces[state.spot.piece].name
    :corner_place => "{state.corner_place()}"
  }
}

// A refused answer leaves the question open, to be corrected. A blank one changes nothing.
pub fn submit(edit state: App) {
  asked = copy state.prompt else return
  if not asked.answer.is_blank() {
    apply(edit state, asked.question, asked.answer) catch refusal {
      state.prompt = Prompt { ..asked, problem: refusal.message }
      return
    }
  }

  state.prompt = none
}

fn apply(edit state: App, question: Question, answer: Str) {
  spot = state.spot
  match question {
    :new_piece => state.mode = :drawing(Sketch { name: piece.read_name(answer) })
    :piece_name =>
      state.change(garment => garment.rename_piece(spot.piece, piece.read_name(answer)))
    :pen_place => if edit state.mode is :drawing(sketch) {
      sketch.pen = units.read_point(answer)
      sketch.place_corner()
    }
    :corner_place => state.move_corner(state.corner_place().shift_to(units.read_point(answer)))
  }
}
