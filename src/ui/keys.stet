// What each key does.
import extra/tui { Key, Mods }
import ./app { App }

pub type Outcome = carry_on | quit

pub fn press(edit state: App, key: Key, mods: Mods) -> Outcome {
  if key == :char('q') { return :quit }
  _ = look_around(edit state, key, mods)
  :carry_on
}

// The keys that only change what's shown. Returns false for any other.
fn look_around(edit state: App, key: Key, mods: Mods) -> Bool {
  match key {
    :tab => state.step_corner(if mods.has_shift { -1 } else { 1 })
    :char(']') => state.step_piece(1)
    :char('[') => state.step_piece(-1)
    :char('>' | '.') => state.step_size(1)
    :char('<' | ',') => state.step_size(-1)
    :char('o') => state.shows_all_sizes = not state.shows_all_sizes
    :char('z') => state.is_close_up = not state.is_close_up
    else => return false
  }

  true
}
