// The state of the editor. It knows nothing about the terminal or the disk.
import /src/curve { Bezier }
import /src/findings { SizeFindings }
import /src/path { Vec }
import /src/pattern { Pattern, Spot }
import /src/piece { End, Name, Piece }
import /src/refusal { Refusal }
import /src/sewing { Seam }
import /src/units { Distance, Point, Shift }
import ./questions { Prompt, Question }

pub type Mode =
  | selecting
  | drawing(Sketch)
  | bending(Grip)
  // Choosing a band's run. The pattern can't be changed meanwhile.
  | pairing(Pairing)
  | reading_report
  | reading_help

// Which of a curve's handles the arrows move.
pub table Grip | has_start: Bool | has_end: Bool {
  both         | true            | true
  start        | true            | false
  end          | false           | true
}

pub fn Grip.next(self) -> Grip { Grip.all[(Int(self) + 1) % Grip.all.size] }

// A piece that's being drawn, and isn't in the pattern yet.
pub data Sketch { name: Name, corners: List<Point> = [], pen: Point = Point { x: 0, y: 0 } }

pub fn Sketch.place_corner(edit self) {
  if @corners.last() != @pen { @corners.push(@pen) }
}

pub fn Sketch.take_back(edit self) { @pen = @corners.pop() else return }

// A seam that's being chosen, and isn't in the pattern yet.
pub data Pairing { band: Spot, run: List<Spot> = [] }

// A line that stays on the screen until the next key.
pub data Notice { text: Text, is_warning: Bool }

// A pattern that undo or redo can go back to, and what was selected in it.
data Version { garment: Pattern, spot: Spot, size: Size }

pub type App {
  pub readonly garment: Pattern,
  // What's wrong with `garment`, for each size.
  pub readonly found: Frozen<List<SizeFindings>>,
  // The selected corner, and the edge that leaves it. It means nothing while there are no pieces.
  pub readonly spot: Spot = Spot { piece: 0, corner: 0 },
  // The size that's shown.
  pub readonly size: Size,
  pub shows_all_sizes: Bool = false,
  pub is_close_up: Bool = false,
  // How far an arrow key moves things.
  pub step: Distance = 5,
  pub mode: Mode = :selecting,
  pub prompt: Prompt? = none,
  pub notice: Notice? = none,
  // Why the latest changes aren't on the disk.
  pub save_failure: Text? = none,
  // Says that the file was replaced from outside. No key clears it, since one may be held down.
  pub arrival: Text? = none,
  // The sizes that the user has asked for, which the caller takes and prints.
  pub sizes_to_print: List<Size> = [],
  // These are frozen because the whole App is copied at every key.
  past: List<Frozen<Version>> = [],
  future: List<Frozen<Version>> = [],
}
  // The screen never shows the findings for an earlier pattern.
  claim @found.value == findings.by_size(@garment)
  // Whatever replaces the pattern leaves it one undo or one redo away.
  claim every pub method {
    identical(@garment, old @garment)
      or is_latest(@past, old @garment)
      or is_latest(@future, old @garment)
  }

pub fn App.new(garment: Pattern) -> App {
  App { garment, found: Frozen.of(findings.by_size(garment)), size: garment.base }
}

pub fn App.piece(self) -> read Piece? { @garment.pieces.get(@spot.piece) }

pub fn App.step_corner(edit self, step: Int) {
  count = (@piece() else return).corners.size
  @spot.corner = (@spot.corner + step).floor_mod(count)
}

pub fn App.step_piece(edit self, step: Int) {
  if @garment.pieces.is_empty() { return }
  @spot = Spot { piece: (@spot.piece + step).floor_mod(@garment.pieces.size), corner: 0 }
}

pub fn App.step_size(edit self, step: Int) { @size = (@size + step).floor_mod(@garment.sizes.size) }

pub fn App.tell(edit self, text: Str) { @notice = Notice { text, is_warning: false } }
pub fn App.warn(edit self, text: Str) { @notice = Notice { text, is_warning: true } }
pub fn App.ask(edit self, question: Question) { @prompt = Prompt { question } }

fn App.version(self) -> Frozen<Version> {
  Frozen.of(Version { garment: @garment, spot: @spot, size: @size })
}

// The one place where the pattern is replaced, so the findings are never stale. A selection that's
// no longer there moves to the nearest that is.
fn App.show(edit self, version: Version) {
  @garment = version.garment
  @found = Frozen.of(findings.by_size(@garment))
  @size = min(version.size, @garment.sizes.size - 1)
  @spot = Spot { piece: min(version.spot.piece, max(@garment.pieces.size - 1, 0)), corner: 0 }
  if @piece() is some(drawn) {
    @spot.corner = min(version.spot.corner, drawn.corners.size - 1)
  }
}

// Makes a change that can be undone. One that's refused partway leaves no trace.
pub fn App.change(edit self, alter: fn(edit Pattern) fails Refusal) {
  claim if fails { identical(@garment, old @garment) }
  claim identical(@garment, old @garment) or is_latest(@past, old @garment)

  var changed = copy @garment
  alter(edit changed)
  if changed == @garment { return }
  @past.push(@version())
  @future.clear()
  @show(Version { garment: changed, spot: @spot, size: @size })
}

// Makes a change that may take placed notches off, and says so if it does.
fn App.change_edges(edit self, alter: fn(edit Pattern) fails Refusal) {
  notched_edges = @garment.sewing.placed_notches.size
  @change(alter)
  if @garment.sewing.placed_notches.size < notched_edges {
    @tell("The notches that you placed there were taken off. Press u to bring them back.")
  }
}

spec fn is_latest(versions: [Frozen<Version>], garment: Pattern) -> Bool {
  versions.size > 0 and identical(versions[versions.size - 1].value.garment, garment)
}

pub fn App.undo(edit self) {
  claim succeeds == (old @past.size > 0)
  claim if succeeds {
    is_latest(old @past, @garment) and is_latest(@future, old @garment)
  }

  earlier = @past.pop() else fail Refusal.nothing_to_undo
  @future.push(@version())
  @show(earlier.value)
}

pub fn App.redo(edit self) {
  claim succeeds == (old @future.size > 0)
  claim if succeeds {
    is_latest(old @future, @garment) and is_latest(@past, old @garment)
  }

  later = @future.pop() else fail Refusal.nothing_to_redo
  @past.push(@version())
  @show(later.value)
}

pub fn App.finish_sketch(edit self) {
  :drawing(sketch) = copy @mode else return

  // The last edge draws itself, so going back to the first corner doesn't add another.
  is_closed = sketch.corners.size > 1 and sketch.corners.first() == sketch.corners.last()
  corners = sketch.corners[..sketch.corners.size - if is_closed { 1 } else { 0 }]
  @change(garment => garment.add_piece(sketch.name, corners))
  @spot = Spot { piece: @garment.pieces.size - 1, corner: 0 }
  @mode = :selecting
}

// The piece is added and then undone, so that one wrong key can't lose it.
pub fn App.discard_sketch(edit self) {
  @finish_sketch() catch :too_few_corners {
    @mode = :selecting
    return
  }

  @undo()
  @tell("Discarded the new piece. Press r to bring it back.")
}

pub fn App.remove_piece(edit self) {
  (index, name) = (@spot.piece, copy @garment.pieces[@spot.piece].name)
  @change(garment => garment.remove_piece(index))
  @tell("Removed {name}, with any seams that it was in. Press u to bring it back.")
}

// Where the selected corner is in the size that's shown.
pub fn App.corner_place(self) -> Point { @garment.corner(@spot).places[@size] }

pub fn App.move_corner(edit self, shift: Shift) {
  spot = @spot
  @change(garment => garment.move_corner(spot, shift))
}

pub fn App.insert_corner(edit self) {
  spot = @spot
  @change_edges(garment => garment.split_edge(spot))
  @step_corner(1)
}

pub fn App.remove_corner(edit self) {
  spot = @spot
  @change_edges(garment => garment.remove_corner(spot))
}

pub fn App.edge(self) -> Bezier { @garment.pieces[@spot.piece].edge(@spot.corner, @size) }

// How far each of the selected edge's handles is from its corner, as it would be typed.
pub fn App.handle_reaches(self) -> (Text, Text) {
  (reach_text(@edge().start_reach), reach_text(@edge().end_reach))
}

fn reach_text(reach: Vec) -> Text {
  "{units.typed(path.nearest_tenth(reach.x))} {units.typed(path.nearest_tenth(reach.y))}"
}

pub fn App.start_bending(edit self) {
  if @is_on_fold() { fail Refusal.fold_is_straight }
  @mode = :bending(:both)
}

pub fn App.set_handles(edit self, start_reach: Vec, end_reach: Vec) {
  (spot, shape) = (@spot, Bezier { ..@edge(), start_reach, end_reach }.to_curve())
  @change(garment => garment.set_curve(spot, shape))
}

pub fn App.move_handles(edit self, grip: Grip, shift: Shift) {
  (edge, move) = (@edge(), path.vec(F64(shift.x), F64(shift.y)))
  @set_handles(
    if grip.has_start { edge.start_reach + move } else { edge.start_reach },
    if grip.has_end { edge.end_reach + move } else { edge.end_reach },
  )
}

// The step from the size that's shown to the next, or into it if it's the largest.
pub fn App.size_step(self) -> Size {
  require @garment.sizes.size >= 2

  min(@size, @garment.sizes.size - 2)
}

pub fn App.ask_growth(edit self, question: Question) {
  if @garment.sizes.size < 2 { fail Refusal.only_one_size }
  @ask(question)
}

pub fn App.add_size(edit self, end: End, name: Name) {
  @change(garment => garment.add_size(end, name))
  @size = if end is :smallest { 0 } else { @garment.sizes.size - 1 }
}

pub fn App.remove_size(edit self) {
  (size, name) = (@size, copy @garment.sizes[@size])
  @change(garment => garment.remove_size(size))
  @tell("Removed the size {name}. Press u to bring it back.")
}

pub fn App.is_on_fold(self) -> Bool { @garment.sewing.folds.has(@garment.edge_at(@spot)) }

// The selected edge's seam, by its position among the seams.
pub fn App.seam_index(self) -> Size? { @garment.sewing.seam_of(@garment.edge_at(@spot)) }

pub fn App.seam(self) -> Seam? { @garment.sewing.seams[try @seam_index()] }

pub fn App.ask_notches(edit self) {
  if @garment.sewing.why_not_notch(@garment.edge_at(@spot)) is some(reason) { fail reason }
  @ask(:notches)
}

// The selected edge's placed notches, as they would be typed.
pub fn App.placed_notches(self) -> Text {
  @garment.sewing.placed_on(@garment.edge_at(@spot)).map(percent => "{percent}").join(" ")
}

pub fn App.start_pairing(edit self) {
  if @garment.sewing.why_not_pair(@garment.edge_at(@spot)) is some(reason) { fail reason }
  @mode = :pairing(Pairing { band: @spot })
}

// An edge is refused now if the seam would be refused for it later.
pub fn App.add_to_run(edit self) {
  :pairing(chosen) = edit @mode else return
  run = chosen.run + [@spot]
  _ = @garment.sewing.plan_seam(@garment.edge_at(chosen.band), @garment.edges_at(run))
  chosen.run = run
}

pub fn App.take_back_from_run(edit self) {
  if edit @mode is :pairing(chosen) { _ = chosen.run.pop() }
}

// If no edge was added, the run is the selected one.
pub fn App.finish_pairing(edit self) {
  :pairing(chosen) = copy @mode else return
  run: List<Spot> = if chosen.run.is_empty() { [@spot] } else { chosen.run }
  @change_edges(garment => garment.pair(chosen.band, run))
  @mode = :selecting
}

pub fn App.unpair(edit self) {
  if @seam() is none { fail Refusal.edge_is_not_paired }
  spot = @spot
  @change(garment => garment.release(spot))
}

pub fn App.toggle_fold(edit self) {
  (spot, was_on_fold) = (@spot, @is_on_fold())
  @change_edges(garment => if was_on_fold {
    garment.release(spot)
  } else {
    garment.place_on_fold(spot)
  })
}

pub fn App.request_print(edit self, sizes: [Size]) {
  if @garment.pieces.is_empty() { fail Refusal.nothing_to_print }
  @sizes_to_print = copy sizes
}

pub fn App.switch_paper(edit self) {
  @change(garment => garment.paper = if garment.paper is :a4 { :letter } else { :a4 })
  @tell("The paper is now {@garment.paper.title}.")
}
