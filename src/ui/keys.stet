// What each key does.
import extra/tui { Key, Mods }
import /src/example
import /src/refusal { Refusal }
import /src/units { Distance, Shift }
import ./app { App, Grip }

pub type Outcome = carry_on | quit

// A key that's refused says why, and changes nothing.
pub fn press(edit state: App, key: Key, mods: Mods) -> Outcome {
  state.notice = none
  if key == :char('q') and state.mode is :selecting { return :quit }
  dispatch(edit state, key, mods) catch refusal { state.warn(refusal.message) }
  :carry_on
}

fn dispatch(edit state: App, key: Key, mods: Mods) {
  if step_for(key) is some(step) {
    state.step = step
    return
  }

  match state.mode {
    :selecting => select(edit state, key, mods)
    :drawing(_) => draw(edit state, key)
    :bending(grip) => bend(edit state, grip, key)
    :pairing(_) => choose_run(edit state, key, mods)
    :reading_report | :reading_help => if key is :escape | :enter | :char('q' | 'v' | '?') {
      state.mode = :selecting
    }
  }
}

table step_for(key: Key) -> Distance? {
  :char('1') => 0.1
  :char('2') => 1
  :char('3') => 5
  :char('4') => 20
  else       => none
}

table arrow(key: Key, step: Distance) -> Shift? {
  :left  | _ => Shift { x: -step, y: 0 }
  :right | _ => Shift { x: step, y: 0 }
  :up    | _ => Shift { x: 0, y: step }
  :down  | _ => Shift { x: 0, y: -step }
  _      | _ => none
}

// The keys that only change what's shown. Returns false for any other.
fn look_around(edit state: App, key: Key, mods: Mods) -> Bool {
  match key {
    :tab => state.step_corner(if mods.has_shift { -1 } else { 1 })
    :char(']') => state.step_piece(1)
    :char('[') => state.step_piece(-1)
    :char('>' | '.') => state.step_size(1)
    :char('<' | ',') => state.step_size(-1)
    :char('o') => state.shows_all_sizes = not state.shows_all_sizes
    :char('z') => state.is_close_up = not state.is_close_up
    else => return false
  }

  true
}

fn select(edit state: App, key: Key, mods: Mods) {
  if look_around(edit state, key, mods) { return }
  size = state.size
  match key {
    :char('n') => state.ask(:new_piece)
    :char('(') => state.ask(:smaller_size)
    :char(')') => state.ask(:larger_size)
    :char('R') => state.ask(:size_name)
    :char('D') => state.remove_size()
    :char('B') => state.change(garment => garment.set_base(size))
    :char('M') => state.ask(:usual_margin)
    :char('v') => state.mode = :reading_report
    :char('p') => state.request_print([size])
    :char('P') => state.request_print(List.filled_by(state.garment.sizes.size, each => each))
    :char('w') => state.switch_paper()
    :char('?') => state.mode = :reading_help
    :char('u') => state.undo()
    :char('r') => state.redo()
    :char('e') if state.piece() is none => state.change(garment => garment = example.gown())
    else => if state.piece() is not none { change_piece(edit state, key) }
  }
}

fn change_piece(edit state: App, key: Key) {
  if arrow(key, state.step) is some(shift) { return state.move_corner(shift) }
  spot = state.spot
  match key {
    :char('t') => state.ask(:corner_place)
    :char('i') => state.insert_corner()
    :char('x') => state.remove_corner()
    :char('g') => state.ask_growth(:growth)
    :char('G') => state.ask_growth(:growth_at_step)
    :char('c') => state.start_bending()
    :char('l') => state.change(garment => garment.set_curve(spot, none))
    :char('N') => state.ask(:piece_name)
    :char('X') => state.remove_piece()
    else => change_sewing(edit state, key)
  }
}

fn change_sewing(edit state: App, key: Key) {
  spot = state.spot
  match key {
    :char('s') => state.start_pairing()
    :char('S') => state.unpair()
    :char('f') => state.toggle_fold()
    :char('m') if state.is_on_fold() => fail Refusal.fold_has_no_margin
    :char('m') => state.ask(:margin)
    :char('a' | '%') if state.seam() is none => fail Refusal.edge_is_not_paired
    :char('a') => state.ask(:allowed_mismatch)
    :char('%') => state.ask(:percent)
    :char('k') => state.ask_notches()
    :char('+' | '=') => state.change(garment => garment.add_notches(spot, 1))
    :char('-') => state.change(garment => garment.add_notches(spot, -1))
    else => {}
  }
}

fn choose_run(edit state: App, key: Key, mods: Mods) {
  if look_around(edit state, key, mods) { return }
  match key {
    :char(' ') => state.add_to_run()
    :backspace => state.take_back_from_run()
    :enter | :char('s') => state.finish_pairing()
    :escape => state.mode = :selecting
    else => {}
  }
}

fn draw(edit state: App, key: Key) {
  :drawing(sketch) = edit state.mode else return
  if arrow(key, state.step) is some(shift) { sketch.pen = sketch.pen.moved(shift) }
  match key {
    :char(' ') => sketch.place_corner()
    :backspace => sketch.take_back()
    :char('t') => state.ask(:pen_place)
    :enter => state.finish_sketch()
    :escape => state.discard_sketch()
    else => {}
  }
}

fn bend(edit state: App, grip: Grip, key: Key) {
  if arrow(key, state.step) is some(shift) { return state.move_handles(grip, shift) }
  match key {
    :tab => state.mode = :bending(grip.next())
    :char('t') => state.ask(:handles)
    :enter | :escape | :char('c') => state.mode = :selecting
    else => {}
  }
}
