// tiny-patterns FOLDER
//
// Edits the sewing pattern in FOLDER on the terminal, and saves it as it changes.
import cli
import io
import json
import screen_io { ScreenIo }
import terminal
import extra/term_ui as ui
import ./folder
import ./pattern { Pattern }
import ./print/pages
import ./ui/app { App }
import ./ui/view

// Draws a sewing pattern, checks its seams in every size, and prints it. FOLDER holds one garment,
// and is made if it's missing.
data Options { folder: cli.File }

Options is cli.Cli { folder as "FOLDER" }

// How long the program has to finish after a signal such as SIGTERM.
const time_to_stop = 5s

const save_interval = 250ms

type Failure { message: LogLine }

// `saved` is the pattern that the folder held when it was last looked at. It's none after a save
// has failed, since that may have left either the old pattern or the new one.
type State { editor: App, saved: Pattern?, history: folder.History }

// Whether there's a change still to save, or a save to try again.
fn State.is_behind(self) -> Bool { @saved != @editor.garment }

// A pattern that couldn't be read, or that another window has open, is never written over.
claim before folder.save(_, _, _) { io.lock returned _ and folder.load returned _ }
claim never uses files except [files.read, lock, folder.save, folder.print_size]

fn open(home: Path) -> State {
  (found, history) = folder.load(home) catch e {
    fail match e {
      io.Error(problem) => Failure { message: "can't read the pattern: {problem}" }
      json.Error(problem) => Failure {
        message: "pattern.json is damaged, so it's left alone: {problem}",
      }
    }
  }

  saved = found else Pattern.new()
  State { editor: App.new(saved), saved, history }
}

// Two editors on one folder would each save over the other's work.
fn lock(home: Path) -> io.Lock {
  {
    io.make_folders(home)
    io.lock("{home}/", 0s)
  } catch e {
    if e.reason is :busy {
      fail Failure { message: "that pattern is already open in another window" }
    }

    fail Failure { message: "can't use that folder: {e}" }
  }
}

// What this run saved may have been replaced or deleted from outside, and then it's saved again.
fn save_changes(home: Path, edit state: State) {
  // The pattern has just been saved, or seen in the file, unless this run has never changed it.
  claim if succeeds {
    any folder.save(_, written, _) returned _ { identical(written, old state.editor.garment) }
      or any io.read(_, _) returned found {
        found == folder.to_json(old state.editor.garment).bytes
      }
      or (old state.saved == old state.editor.garment and not (old state.history).has_saved())
  }

  claim if fails { state.saved is none }

  was_behind = state.is_behind()

  // It stays none if the file can't be read or saved, so that this is tried again.
  state.saved = none
  if was_behind or (state.history.has_saved() and not folder.holds(home, state.editor.garment)) {
    folder.save(home, state.editor.garment, edit state.history)
  }

  state.saved = state.editor.garment
}

fn arrival_message(place: Str) -> Text {
  "pattern.json was replaced while it was open. That file is kept in {place}."
}

// After a failure, the user is told and can carry on, and the save is tried again.
fn autosave(home: Path, edit state: State) {
  // Printing a large pattern takes seconds, and a change can't wait that long. Nor should the PDFs
  // be of a pattern that's no longer in the folder.
  is_about_to_print = not state.editor.sizes_to_print.is_empty()
  if is_about_to_print or (state.is_behind() and ui.every("save", save_interval)) {
    state.editor.save_failure = none
    save_changes(home, edit state) catch e { state.editor.save_failure = "{e}" }
    state.editor.arrival = state.history.arrivals.last().map(place => arrival_message(place))
  }
}

// What to add if this size isn't printed, so that its old PDF doesn't pass for a new one.
fn old_pdf_warning(home: Path, size: Str) -> Text {
  has_pdf = folder.has_pdf(home, size) catch _ { return " An old PDF may still be there." }
  if has_pdf { " Its old PDF is still there." } else { "" }
}

// Prints each size that was asked for, and says what became of it.
fn print_requested(home: Path, edit editor: App) {
  var outcomes = List<Text>(), is_all_well = true
  for size in replace(edit editor.sizes_to_print, []) {
    name = editor.garment.sizes[size]
    old_pdf = old_pdf_warning(home, name)
    printed = folder.print_size(home, editor.garment, size) catch e {
      outcomes.push(match e {
        pages.Unprintable(problem) => "{name} wasn't printed. {problem.reason}.{old_pdf}"
        io.Error(problem) => "{name} wasn't printed: {problem}.{old_pdf}"
      })

      is_all_well = false
      continue
    }

    is_sound = editor.found.value[size].is_sound()
    caution = if is_sound { "" } else { ", with seams that don't match" }
    outcomes.push(
      "Wrote {printed.file} ({printed.page_count.with_noun("page", "pages")}){caution}."
    )
    is_all_well = is_all_well and is_sound
  }

  if outcomes.is_empty() { return }
  if is_all_well { editor.tell(outcomes.join(" ")) } else { editor.warn(outcomes.join(" ")) }
}

// Takes over the terminal, runs the view until it ends, and then puts the terminal back.
fn run_on_screen(home: Path, edit state: State) -> ui.Ending {
  // Esc and then a quick letter are two keys here, and never Alt.
  options = ui.Options { uses_mouse: false, uses_alt: false }
  (ending, received) = terminal.full_screen(time_to_stop, screen => with ScreenIo = screen.io() {
    ui.run(edit state, options, (edit draft, edit provider) => with ui.View = edit provider {
      view.show(edit draft.editor)
      autosave(home, edit draft)
      print_requested(home, edit draft.editor)
    })
  }) catch e {
    fail Failure { message: "can't use the terminal: {e}" }
  }

  // If a signal stopped the program, it exits by that signal once main has returned.
  if received is some(signal) { Signals.exit_with_signal(signal) }
  ending
}

// The screen is gone by now, so a file that this save finds can only be reported on the terminal.
fn save_at_exit(home: Path, edit state: State) {
  var failure: Failure? = none
  save_changes(home, edit state) catch e {
    Console.print(folder.to_json(state.editor.garment))
    failure = Failure { message: "can't save the pattern, so it's printed above: {e}" }
  }

  for place in state.history.arrivals { io.print_error(arrival_message(place)) }
  if failure is some(reason) { fail reason }
}

fn run(home: Path) -> ui.Ending {
  // However the screen is left, the work is saved.
  claim after run_on_screen returned _ { save_changes called }
  claim after run_on_screen failed _ { save_changes called }

  _lock = lock(home)
  var state = open(home)
  ending = run_on_screen(home, edit state) catch failure {
    save_at_exit(home, edit state)
    fail failure
  }

  save_at_exit(home, edit state)
  ending
}

fn main() -> u8 {
  options = cli.read<Options>("tiny-patterns") catch e { return cli.report(e) }
  ending = run(options.folder.path()) catch failure {
    return io.report(1, "tiny-patterns: {failure.message}")
  }

  match ending {
    :quit => 0
    :interrupted => 130  // as a shell reports Ctrl-C
  }
}
