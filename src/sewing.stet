// What becomes of each edge: it's sewn to others, placed on a fold, or left free, as a hem is.
// This module knows edges only by their ids, so that its rules are proved apart from any geometry.
import json { Json }
import ./piece { EdgeId }
import ./refusal { Refusal }
import ./units { Length }

pub type StitchMargin = Length where it > 0
pub type NotchCount = Int where 0 <= it <= 99

pub type Percent = Int where 50 <= it <= 300

pub fn read_percent(text: Str) -> Percent {
  number = text.trim().trim_suffix("%").trim().to_int() else fail Refusal.not_a_percent
  Percent.of(number) else fail Refusal.not_a_percent
}

// How far a notch is along its edge's stitching line, from the first corner.
pub type NotchPercent = Int where 1 <= it <= 99

// A 0 alone stands for none.
pub fn read_notches(text: Str) -> List<NotchPercent> {
  if text.trim() == "0" { return [] }
  var percents = List<NotchPercent>()
  for word in text.words() {
    number = word.parse_digits(10) else fail Refusal.not_notch_percents
    percents.push(NotchPercent.of(number) else fail Refusal.not_notch_percents)
  }

  percents
}

const most_placed = 10

type PlacedNotches = List<NotchPercent>
  where 1 <= it.size <= most_placed, "an edge has from 1 to 10 placed notches",
    is_rising(it), "placed notches go smallest first, with no repeats"

fn is_rising(percents: [NotchPercent]) -> Bool {
  for i in 1..percents.size {
    if percents[i - 1] >= percents[i] { return false }
  }

  true
}

const longest_run = 20

// The edges that a band is sewn along, in order from the band's first corner. An edge may come more
// than once, as it does when its piece is cut twice.
pub type Run = List<EdgeId> where 1 <= it.size <= longest_run

// The margin and the notches belong to the seam, so that its edges can't disagree about them.
pub data Seam {
  band: EdgeId,
  run: Run,
  // How long the band should be, as a percent of the run.
  percent: Percent = 100,
  allowed_mismatch: Length = 2,
  // On each edge of the run.
  notches: NotchCount = 1,
  // With none, it's the usual margin.
  margin: StitchMargin? = none,
}

pub Seam is Json {
  version = 2

  fn upgrade(take old: SeamV1) -> Seam {
    Seam {
      band: old.first,
      run: [old.second],
      allowed_mismatch: old.allowed_mismatch,
      notches: old.notches,
      margin: old.margin,
    }
  }
}

// A seam as it was saved before there were runs. `first` is the edge where s was pressed.
data SeamV1 {
  first: EdgeId,
  second: EdgeId,
  allowed_mismatch: Length = 2,
  notches: NotchCount = 1,
  margin: StitchMargin? = none,
}

pub SeamV1 is Json

pub fn Seam.joins(self, edge: EdgeId) -> Bool { @band == edge or @run.has(edge) }

// Two edges that should be equally long, so that it doesn't matter which is the band.
pub fn Seam.is_plain(self) -> Bool { @run.size == 1 and @percent == 100 }

fn Seam.edges(self) -> List<EdgeId> { [@band] + @run }

pub spec fn is_in(seam: Seam, edge: EdgeId) -> Bool { seam.band == edge or seam.run.has(edge) }

pub type Sewing {
  pub readonly usual_margin: StitchMargin = 6,
  pub readonly seams: List<Seam> = [],
  pub readonly folds: Set<EdgeId> = Set(),
  // For the free edges that don't have the usual margin.
  pub readonly free_margins: Map<EdgeId, Length> = Map(),
  // The notches that the user placed, for the edges that have any.
  pub readonly placed_notches: Map<EdgeId, PlacedNotches> = Map(),
}
  claim every seam in @seams { not seam.run.has(seam.band) }, "an edge is sewn to itself"
  // allow(slow-guard): a garment has tens of seams, and this is only tested when a file is opened.
  claim share_no_edge(@seams), "an edge is in two seams"
  claim every seam in @seams { has_no_fold(seam, @folds) }, "a fold is in a seam"
  // A seam is never dropped or loosened as a side effect, since its check would go with it.
  claim every method except [pair, release, set_allowed_mismatch, set_percent] {
    keeps_checks(old @seams, @seams)
  }
  // Nor is a fold, which would give its edge a margin.
  claim every method except [release] {
    every fold in old @folds { @folds.has(fold) }
  }
  claim every method { resets_unsewn_edges(old self, self) }
  claim every method { keeps_runs(old @seams, @seams) }

pub Sewing is Json

spec fn has_no_fold(seam: Seam, folds: Set<EdgeId>) -> Bool {
  not folds.has(seam.band) and every edge in seam.run { not folds.has(edge) }
}

spec fn share_no_edge(seams: [Seam]) -> Bool {
  every i in 0..seams.size {
    every j in 0..seams.size {
      i == j
        or (not is_in(seams[i], seams[j].band)
          and every edge in seams[j].run { not is_in(seams[i], edge) })
    }
  }
}

pub spec fn keeps_checks(was: [Seam], now: [Seam]) -> Bool {
  now.size == was.size and every i in 0..was.size { checks_the_same(was[i], now[i]) }
}

spec fn checks_the_same(one: Seam, other: Seam) -> Bool {
  one.band == other.band
    and one.run == other.run
    and one.percent == other.percent
    and one.allowed_mismatch == other.allowed_mismatch
}

// For as long as an edge is a band, it has the same run.
pub spec fn keeps_runs(was: [Seam], now: [Seam]) -> Bool {
  every before in was {
    every after in now { after.band != before.band or after.run == before.run }
  }
}

// An edge that was in a seam, and no longer is, has the usual margin.
pub spec fn resets_unsewn_edges(was: Sewing, now: Sewing) -> Bool {
  every seam in was.seams {
    (any kept in now.seams { kept.band == seam.band and kept.run == seam.run })
      or (has_usual_margin(now, seam.band)
        and every edge in seam.run { has_usual_margin(now, edge) })
  }
}

spec fn has_usual_margin(sewn: Sewing, edge: EdgeId) -> Bool {
  is_free(sewn, edge) and not sewn.free_margins.has(edge)
}

pub fn Sewing.new() -> Sewing { Sewing {} }

// The position in `seams` of the seam that an edge is in.
pub fn Sewing.seam_of(self, edge: EdgeId) -> Size? { @seams.find_where(seam => seam.joins(edge)) }

// Seams are lettered A to Z, and then AA, AB and so on.
pub fn letter(index: Size) -> Text {
  last = "{Char(u8(Int('A') + index % 26))}"
  if index < 26 { last } else { letter(index / 26 - 1) + last }
}

// How much fabric is added outside an edge's stitching line.
pub fn Sewing.margin(self, edge: EdgeId) -> Length {
  claim if @folds.has(edge) { result == 0 }
  claim every seam in @seams {
    if is_in(seam, edge) { result > 0 and result == (seam.margin else @usual_margin) }
  }

  claim if has_usual_margin(self, edge) { result == @usual_margin }

  if @folds.has(edge) { return 0 }
  if @seam_of(edge) is some(index) { return @seams[index].margin else @usual_margin }
  @free_margins.get(edge) else @usual_margin
}

// A band has this many on each of its parts.
pub fn Sewing.notch_count(self, edge: EdgeId) -> NotchCount {
  claim every seam in @seams {
    if is_in(seam, edge) { result == seam.notches }
  }

  if @seam_of(edge) is some(index) { @seams[index].notches } else { 0 }
}

// The percents of the notches that the user placed on an edge, smallest first.
pub fn Sewing.placed_on(self, edge: EdgeId) -> List<NotchPercent> {
  @placed_notches.get(edge) else []
}

// Says why notches can't be placed on an edge, if they can't.
pub fn Sewing.why_not_notch(self, edge: EdgeId) -> Refusal? {
  if @folds.has(edge) { return :fold_has_no_notch }
  if @seam_of(edge) is not none { return :notch_needs_partner }
  none
}

// These replace the ones that were placed there before. They may repeat, and come in any order.
pub fn Sewing.place_notches(edit self, edge: EdgeId, percents: [NotchPercent]) {
  claim if succeeds { has_placed(self, edge, percents) }
  claim if is_free(old self, edge) and percents.size <= 10 { succeeds }
  claim keeps_placed_but(old self, self, [edge])
  claim differs_only_in_placed(old self, self)

  if @why_not_notch(edge) is some(reason) { fail reason }
  if percents.is_empty() { return @take_off_notches(edge) }
  var rising = percents.sorted()
  rising.dedup()
  if rising.size > most_placed { fail Refusal.too_many_placed }
  @placed_notches[edge] = rising
}

// The edge has a placed notch at each of these percents, and at no other.
pub spec fn has_placed(sewn: Sewing, edge: EdgeId, percents: [NotchPercent]) -> Bool {
  placed = sewn.placed_notches.get(edge) else return percents.size == 0
  (every percent in percents { placed.has(percent) })
    and every percent in placed { percents.has(percent) }
}

pub spec fn differs_only_in_placed(was: Sewing, now: Sewing) -> Bool {
  identical(now, Sewing { ..was, placed_notches: now.placed_notches })
}

// Every edge but these has the placed notches that it had.
pub spec fn keeps_placed_but(was: Sewing, now: Sewing, edges: [EdgeId]) -> Bool {
  every edge: EdgeId {
    edges.has(edge) or now.placed_notches.get(edge) == was.placed_notches.get(edge)
  }
}

pub fn Sewing.take_off_notches(edit self, edge: EdgeId) { _ = @placed_notches.swap_remove(edge) }

// Says why an edge can't go into a new seam, if it can't.
pub fn Sewing.why_not_pair(self, edge: EdgeId) -> Refusal? {
  if @folds.has(edge) { return :fold_is_not_sewn }
  if @seam_of(edge) is not none { return :edge_is_paired }
  none
}

// The seam that pairing these edges would make. It fails with the reason if they can't be paired.
pub fn Sewing.plan_seam(self, band: EdgeId, run: [EdgeId]) -> Seam {
  claim succeeds == can_pair(self, band, run)
  claim if succeeds { result == Seam { band, run } }

  if run.has(band) { fail Refusal.same_edge }
  if @why_not_pair(band) is some(reason) { fail reason }
  for edge in run {
    if @why_not_pair(edge) is some(reason) { fail reason }
  }

  Seam { band, run: Run.of(copy run) else fail Refusal.run_length }
}

pub fn Sewing.pair(edit self, band: EdgeId, run: [EdgeId]) {
  claim if succeeds { @seams == old @seams + [Seam { band, run }] }
  claim if fails { @seams == old @seams }
  claim succeeds == can_pair(old self, band, run)

  seam = @plan_seam(band, run)
  @placed_notches.retain((edge, _) => not seam.joins(edge))
  @seams.push(seam)
}

pub spec fn can_pair(sewn: Sewing, band: EdgeId, run: [EdgeId]) -> Bool {
  1 <= run.size <= 20
    and is_free(sewn, band)
    and every edge in run { edge != band and is_free(sewn, edge) }
}

pub spec fn is_free(sewn: Sewing, edge: EdgeId) -> Bool {
  not sewn.folds.has(edge) and is_unsewn(sewn, edge)
}

pub spec fn is_unsewn(sewn: Sewing, edge: EdgeId) -> Bool {
  every seam in sewn.seams { not is_in(seam, edge) }
}

// Makes an edge a free one with the usual margin and no notches, along with every other edge of its
// seam.
pub fn Sewing.release(edit self, edge: EdgeId) {
  claim is_free(self, edge) and keeps_all_but(old self, self, [edge])

  // A sewn edge may still have the margin from before it was paired.
  if @seam_of(edge) is some(index) {
    ended = @seams.remove(index)
    @free_margins.retain((other, _) => not ended.joins(other))
  }

  _ = @folds.swap_remove(edge)
  _ = @free_margins.swap_remove(edge)
  @take_off_notches(edge)
}

// No seam is new, and every seam and fold is still there unless it had one of these edges.
pub spec fn keeps_all_but(was: Sewing, now: Sewing, edges: [EdgeId]) -> Bool {
  (every seam in now.seams { was.seams.has(seam) })
    and (every seam in was.seams {
      (any edge in edges { is_in(seam, edge) }) or now.seams.has(seam)
    })
    and every fold in was.folds { edges.has(fold) or now.folds.has(fold) }
}

pub fn Sewing.place_on_fold(edit self, edge: EdgeId) {
  claim if succeeds { @folds.has(edge) }

  if @seam_of(edge) is not none { fail Refusal.edge_is_paired }
  @take_off_notches(edge)
  @folds.add(edge)
}

// Sets the margin of an edge, or of its whole seam. With none, it goes back to the usual one.
pub fn Sewing.set_margin(edit self, edge: EdgeId, width: Length?) {
  if @folds.has(edge) { fail Refusal.fold_has_no_margin }
  if @seam_of(edge) is some(index) {
    @seams[index].margin = if width is some(own) { stitch_margin(own) } else { none }
  } else if width is some(own) {
    @free_margins[edge] = own
  } else {
    _ = @free_margins.swap_remove(edge)
  }
}

fn stitch_margin(width: Length) -> StitchMargin {
  StitchMargin.of(width) else fail Refusal.seam_needs_margin
}

pub fn Sewing.set_usual_margin(edit self, width: Length) { @usual_margin = stitch_margin(width) }

pub fn Sewing.set_allowed_mismatch(edit self, edge: EdgeId, allowed: Length) {
  claim allows(old @seams, @seams, edge, allowed)

  index = @seam_of(edge) else fail Refusal.edge_is_not_paired
  @seams[index].allowed_mismatch = allowed
}

// The seam of this edge allows that much, and all else is as it was.
pub spec fn allows(was: [Seam], now: [Seam], edge: EdgeId, allowed: Length) -> Bool {
  now.size == was.size and every i, seam in was {
    now[i] == if is_in(seam, edge) { Seam { ..seam, allowed_mismatch: allowed } } else { seam }
  }
}

pub fn Sewing.set_percent(edit self, edge: EdgeId, percent: Percent) {
  claim stretches(old @seams, @seams, edge, percent)

  index = @seam_of(edge) else fail Refusal.edge_is_not_paired
  @seams[index].percent = percent
}

// The seam of this edge has that percent, and all else is as it was.
pub spec fn stretches(was: [Seam], now: [Seam], edge: EdgeId, percent: Percent) -> Bool {
  now.size == was.size and every i, seam in was {
    now[i] == if is_in(seam, edge) { Seam { ..seam, percent } } else { seam }
  }
}

pub fn Sewing.add_notches(edit self, edge: EdgeId, change: i8) {
  index = @seam_of(edge) else fail Refusal.edge_is_not_paired
  count = NotchCount.of(@seams[index].notches + change) else fail Refusal.notch_count
  @seams[index].notches = count
}

// Gives a new edge, which was split off an unpaired one, the same fold or margin.
pub fn Sewing.treat_alike(edit self, model: EdgeId, added: EdgeId) {
  if @folds.has(model) {
    @place_on_fold(added)
  } else {
    @set_margin(added, @free_margins.get(model))
  }
}

// Every edge that this says anything about.
pub fn Sewing.edges(self) -> List<EdgeId> {
  @seams.flat_map(seam => seam.edges())
    + @folds.keys()
    + @free_margins.keys()
    + @placed_notches.keys()
}
