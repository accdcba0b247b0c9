// What becomes of each edge: it's sewn to another, placed on a fold, or left free, as a hem is.
// This module knows edges only by their ids, so that its rules are proved apart from any geometry.
import json { Json }
import ./piece { EdgeId }
import ./refusal { Refusal }
import ./units { Length }

pub type StitchMargin = Length where it > 0
pub type NotchCount = Int where 0 <= it <= 99

// The margin and the notches belong to the seam, so that its two edges can't disagree about them.
pub data Seam {
  first: EdgeId,
  second: EdgeId,
  allowed_mismatch: Length = 2,
  notches: NotchCount = 1,
  // With none, it's the usual margin.
  margin: StitchMargin? = none,
}

pub fn Seam.joins(self, edge: EdgeId) -> Bool { @first == edge or @second == edge }

pub type Sewing {
  pub readonly usual_margin: StitchMargin = 6,
  pub readonly seams: List<Seam> = [],
  pub readonly folds: Set<EdgeId> = Set(),
  // For the free edges that don't have the usual margin.
  pub readonly free_margins: Map<EdgeId, Length> = Map(),
}
  claim every seam in @seams { seam.first != seam.second }, "an edge is sewn to itself"
  // allow(slow-guard): a garment has tens of seams, and this is only tested when a file is opened.
  claim share_no_edge(@seams), "an edge is in two seams"
  claim every seam in @seams { not @folds.has(seam.first) and not @folds.has(seam.second) },
    "a fold is in a seam"
  // A seam is never dropped or loosened as a side effect, since its check would go with it.
  claim every method except [pair, release, set_allowed_mismatch] {
    keeps_checks(old @seams, @seams)
  }
  // Nor is a fold, which would give its edge a margin.
  claim every method except [release] {
    every fold in old @folds { @folds.has(fold) }
  }
  claim every method { resets_unsewn_edges(old self, self) }

pub Sewing is Json

spec fn share_no_edge(seams: [Seam]) -> Bool {
  every i in 0..seams.size {
    every j in 0..seams.size {
      i == j or not (seams[i].joins(seams[j].first) or seams[i].joins(seams[j].second))
    }
  }
}

pub spec fn keeps_checks(was: [Seam], now: [Seam]) -> Bool {
  now.size == was.size and every i in 0..was.size { checks_the_same(was[i], now[i]) }
}

spec fn checks_the_same(one: Seam, other: Seam) -> Bool {
  one.first == other.first
    and one.second == other.second
    and one.allowed_mismatch == other.allowed_mismatch
}

// An edge that was in a seam, and no longer is, has the usual margin.
pub spec fn resets_unsewn_edges(was: Sewing, now: Sewing) -> Bool {
  every seam in was.seams {
    (any kept in now.seams { kept.first == seam.first and kept.second == seam.second })
      or (has_usual_margin(now, seam.first) and has_usual_margin(now, seam.second))
  }
}

spec fn has_usual_margin(sewn: Sewing, edge: EdgeId) -> Bool {
  is_free(sewn, edge) and not sewn.free_margins.has(edge)
}

pub fn Sewing.new() -> Sewing { Sewing {} }

// The position in `seams` of the seam that an edge is in.
pub fn Sewing.seam_of(self, edge: EdgeId) -> Size? { @seams.find_where(seam => seam.joins(edge)) }

// Seams are lettered A to Z, and then AA, AB and so on.
pub fn letter(index: Size) -> Text {
  last = "{Char(u8(Int('A') + index % 26))}"
  if index < 26 { last } else { letter(index / 26 - 1) + last }
}

// How much fabric is added outside an edge's stitching line.
pub fn Sewing.margin(self, edge: EdgeId) -> Length {
  claim if @folds.has(edge) { result == 0 }
  claim every seam in @seams {
    if seam.first == edge or seam.second == edge {
      result > 0 and result == (seam.margin else @usual_margin)
    }
  }

  claim if has_usual_margin(self, edge) { result == @usual_margin }

  if @folds.has(edge) { return 0 }
  if @seam_of(edge) is some(index) { return @seams[index].margin else @usual_margin }
  @free_margins.get(edge) else @usual_margin
}

pub fn Sewing.notch_count(self, edge: EdgeId) -> NotchCount {
  claim every seam in @seams {
    if seam.first == edge or seam.second == edge { result == seam.notches }
  }

  if @seam_of(edge) is some(index) { @seams[index].notches } else { 0 }
}

// Says why an edge can't go into a new seam, if it can't.
pub fn Sewing.why_not_pair(self, edge: EdgeId) -> Refusal? {
  if @folds.has(edge) { return :fold_is_not_sewn }
  if @seam_of(edge) is not none { return :edge_is_paired }
  none
}

pub fn Sewing.pair(edit self, first: EdgeId, second: EdgeId) {
  claim if succeeds { @seams == old @seams + [Seam { first, second }] }
  claim if fails { @seams == old @seams }
  claim succeeds == (first != second and is_free(old self, first) and is_free(old self, second))

  if first == second { fail Refusal.same_edge }
  if (@why_not_pair(first) else @why_not_pair(second)) is some(reason) { fail reason }
  @seams.push(Seam { first, second })
}

pub spec fn is_free(sewn: Sewing, edge: EdgeId) -> Bool {
  not sewn.folds.has(edge)
    and every seam in sewn.seams { seam.first != edge and seam.second != edge }
}

// Makes an edge a free one with the usual margin. Its partner, if it has one, becomes free too.
pub fn Sewing.release(edit self, edge: EdgeId) {
  claim is_free(self, edge) and keeps_all_but(old self, self, [edge])

  // A sewn edge may still have the margin from before it was paired.
  if @seam_of(edge) is some(index) {
    ended = @seams.remove(index)
    _ = @free_margins.swap_remove(ended.first)
    _ = @free_margins.swap_remove(ended.second)
  }

  _ = @folds.swap_remove(edge)
  _ = @free_margins.swap_remove(edge)
}

// No seam is new, and every seam and fold is still there unless it had one of these edges.
pub spec fn keeps_all_but(was: Sewing, now: Sewing, edges: [EdgeId]) -> Bool {
  (every seam in now.seams { was.seams.has(seam) })
    and (every seam in was.seams {
      edges.has(seam.first) or edges.has(seam.second) or now.seams.has(seam)
    })
    and every fold in was.folds { edges.has(fold) or now.folds.has(fold) }
}

pub fn Sewing.place_on_fold(edit self, edge: EdgeId) {
  claim if succeeds { @folds.has(edge) }

  if @seam_of(edge) is not none { fail Refusal.edge_is_paired }
  @folds.add(edge)
}

// Sets the margin of an edge and of its partner. With none, they go back to the usual one.
pub fn Sewing.set_margin(edit self, edge: EdgeId, width: Length?) {
  if @folds.has(edge) { fail Refusal.fold_has_no_margin }
  if @seam_of(edge) is some(index) {
    @seams[index].margin = if width is some(own) { stitch_margin(own) } else { none }
  } else if width is some(own) {
    @free_margins[edge] = own
  } else {
    _ = @free_margins.swap_remove(edge)
  }
}

fn stitch_margin(width: Length) -> StitchMargin {
  StitchMargin.of(width) else fail Refusal.seam_needs_margin
}

pub fn Sewing.set_usual_margin(edit self, width: Length) { @usual_margin = stitch_margin(width) }

pub fn Sewing.set_allowed_mismatch(edit self, edge: EdgeId, allowed: Length) {
  claim allows(old @seams, @seams, edge, allowed)

  index = @seam_of(edge) else fail Refusal.edge_is_not_paired
  @seams[index].allowed_mismatch = allowed
}

// The seam of this edge allows that much, and all else is as it was.
pub spec fn allows(was: [Seam], now: [Seam], edge: EdgeId, allowed: Length) -> Bool {
  now.size == was.size and every i, seam in was {
    now[i]
      == if seam.first == edge or seam.second == edge {
        Seam { ..seam, allowed_mismatch: allowed }
      } else {
        seam
      }
  }
}

pub fn Sewing.add_notches(edit self, edge: EdgeId, change: i8) {
  index = @seam_of(edge) else fail Refusal.edge_is_not_paired
  count = NotchCount.of(@seams[index].notches + change) else fail Refusal.notch_count
  @seams[index].notches = count
}

// Gives a new edge, which was split off an unpaired one, the same fold or margin.
pub fn Sewing.treat_alike(edit self, model: EdgeId, added: EdgeId) {
  if @folds.has(model) {
    @place_on_fold(added)
  } else {
    @set_margin(added, @free_margins.get(model))
  }
}

// Every edge that this says anything about.
pub fn Sewing.edges(self) -> List<EdgeId> {
  @seams.map(seam => seam.first)
    + @seams.map(seam => seam.second)
    + @folds.keys()
    + @free_margins.keys()
}
