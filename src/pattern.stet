// A whole garment, and every change that can be made to it.
import json { Json }
import unicode
import ./curve { Curve }
import ./piece { Corner, EdgeId, End, Name, Piece }
import ./refusal { Refusal }
import ./sewing { NotchPercent, Percent, Seam, Sewing }
import ./units { Length, Mm, Point, Shift }

// A corner, or the edge that leaves it, by its position in the pattern.
pub data Spot { piece: Size, corner: Size }

// In millimeters.
pub table Paper | title: Str  | width: F64 | height: F64 {
  a4            | "A4"        | 210.0      | 297.0
  letter        | "US Letter" | 215.9      | 279.4
}

// Its `where` is checked after every change and when a file is read. That takes one pass over the
// corners, which is little beside measuring them, so the warnings about slow guards can stand.
pub type Pattern {
  // Smallest first.
  pub readonly sizes: List<Name> = ["500 g", "1000 g", "1500 g", "2000 g"],
  // The size that's drawn, which stays as it is when a corner is graded.
  pub readonly base: Size = 2,
  pub readonly pieces: List<Piece> = [],
  pub readonly sewing: Sewing = Sewing.new(),
  pub paper: Paper = :a4,
}
  where base < sizes.size, "the base has to be one of the sizes",
    is_placed_in_each_size(pieces, sizes.size), "each corner needs one place for each size",
    has_unique_edges(pieces), "two edges have the same number",
    has_edges_of(pieces, sewing), "the sewing names an edge that no piece has",
    has_straight_folds(pieces, sewing), "a fold is curved",
    has_distinct_names(sizes), "two sizes have the same name"
  // No notch is placed on a fold, or on a sewn edge, where it would have no partner to meet.
  // allow(slow-guard): a garment has tens of seams, and this is only tested when a file is opened.
  claim every edge, _ in @sewing.placed_notches { sewing.is_free(@sewing, edge) }
  // No corner moves in any size, except by these, which each claim what they do to the corners.
  claim every method except [
    add_piece,
    remove_piece,
    move_corner,
    grade,
    split_edge,
    remove_corner,
    add_size,
    remove_size,
  ] { keeps_places(old @pieces, @pieces) }
  // Nor does any seam come or go, or get another run, percent or allowance, except by these.
  claim every method except [pair, release, remove_piece, set_allowed_mismatch, set_percent] {
    sewing.keeps_checks(old @sewing.seams, @sewing.seams)
  }
  // Nor does an edge come off its fold, except by these. The last only joins two folds into one.
  claim every method except [release, remove_piece, remove_corner] {
    every fold in old @sewing.folds { @sewing.folds.has(fold) }
  }
  // However a seam ends, its edges have the usual margin.
  claim every method { sewing.resets_unsewn_edges(old @sewing, @sewing) }
  // Once made, a run's edges and their order never change.
  claim every method { sewing.keeps_runs(old @sewing.seams, @sewing.seams) }
  // No placed notch comes, goes or gets another percent, except by these, which each claim where.
  claim every method except [
    place_notches,
    pair,
    place_on_fold,
    release,
    split_edge,
    remove_corner,
    remove_piece,
  ] { sewing.keeps_placed_but(old @sewing, @sewing, []) }

pub Pattern is Json { is_saved = true }

fn is_placed_in_each_size(pieces: [Piece], size_count: Size) -> Bool {
  pieces.all(each => each.corners.all(corner => corner.places.size == size_count))
}

fn has_unique_edges(pieces: [Piece]) -> Bool {
  ids = edge_ids(pieces)
  Set.of(ids).size == ids.size
}

fn has_edges_of(pieces: [Piece], sewn: Sewing) -> Bool {
  ids = Set.of(edge_ids(pieces))
  sewn.edges().all(edge => ids.has(edge))
}

fn has_straight_folds(pieces: [Piece], sewn: Sewing) -> Bool {
  pieces.all(
    each => each.corners.all(corner => corner.curve is none or not sewn.folds.has(corner.edge))
  )
}

fn has_distinct_names(sizes: [Name]) -> Bool {
  Set.of(sizes.map(size => file_word(size))).size == sizes.size
}

// Each piece has as many corners as it had.
spec fn lines_up(was: [Piece], now: [Piece]) -> Bool {
  now.size == was.size and every i in 0..was.size { now[i].corners.size == was[i].corners.size }
}

// It has the same places, and the same edge for a seam or a fold to name.
spec fn stays(was: Corner, now: Corner) -> Bool {
  now.places == was.places and now.edge == was.edge
}

spec fn keeps_places(was: [Piece], now: [Piece]) -> Bool {
  lines_up(was, now) and every i in 0..was.size {
    every j in 0..was[i].corners.size { stays(was[i].corners[j], now[i].corners[j]) }
  }
}

spec fn keeps_other_corners(was: [Piece], now: [Piece], spot: Spot) -> Bool {
  lines_up(was, now) and every i in 0..was.size {
    every j in 0..was[i].corners.size {
      (i == spot.piece and j == spot.corner) or now[i].corners[j] == was[i].corners[j]
    }
  }
}

spec fn keeps_other_pieces(was: [Piece], now: [Piece], index: Size) -> Bool {
  now.size == was.size and every i in 0..was.size { i == index or now[i] == was[i] }
}

// `fewer` has the corners of `more` in their places, apart from one.
spec fn has_one_corner_fewer(more: Piece, fewer: Piece, missing: Int) -> Bool {
  fewer.corners.size == more.corners.size - 1 and every j, corner in fewer.corners {
    stays(more.corners[if j < missing { j } else { j + 1 }], corner)
  }
}

pub fn Pattern.new() -> Pattern { Pattern {} }

pub fn Pattern.corner(self, spot: Spot) -> read Corner { @pieces[spot.piece].corners[spot.corner] }

pub fn Pattern.edge_at(self, spot: Spot) -> EdgeId { @corner(spot).edge }

pub fn Pattern.edges_at(self, spots: [Spot]) -> List<EdgeId> { spots.map(spot => @edge_at(spot)) }

pub fn Pattern.spot_of(self, edge: EdgeId) -> Spot {
  claim result.piece < @pieces.size and result.corner < @pieces[result.piece].corners.size
  claim @pieces[result.piece].corners[result.corner].edge == edge

  for index, each in @pieces {
    if each.corners.find_where(corner => corner.edge == edge) is some(corner) {
      return Spot { piece: index, corner }
    }
  }

  panic("the sewing only names edges that exist")
}

pub fn Pattern.edge_length(self, edge: EdgeId, size: Size) -> Mm {
  // It measures the edge that has this id, in this size.
  claim result == @pieces[@spot_of(edge).piece].edge_length(@spot_of(edge).corner, size)

  spot = @spot_of(edge)
  @pieces[spot.piece].edge_length(spot.corner, size)
}

// Names an edge by its piece and its corners, as in "Front 2-3".
pub fn Pattern.edge_name(self, edge: EdgeId) -> Text {
  spot = @spot_of(edge)
  "{@pieces[spot.piece].name} {spot.corner + 1}-{@pieces[spot.piece].after(spot.corner) + 1}"
}

pub fn Pattern.edge_names(self, edges: [EdgeId]) -> Text {
  edges.map(edge => @edge_name(edge)).join(", ")
}

fn edge_ids(pieces: [Piece]) -> List<EdgeId> {
  pieces.flat_map(each => each.corners.map(corner => corner.edge))
}

fn Pattern.unused_edge_ids(self, count: Size) -> List<EdgeId> {
  used = Set.of(edge_ids(@pieces))
  var unused = List<EdgeId>(), number = 0
  while unused.size < count {
    number += 1
    if not used.has(EdgeId(number)) { unused.push(EdgeId(number)) }
  }

  unused
}

// The new piece has straight edges, and is the same in every size.
pub fn Pattern.add_piece(edit self, name: Name, points: [Point]) {
  claim if succeeds {
    @pieces.size == old @pieces.size + 1 and @pieces[..old @pieces.size] == old @pieces
  }

  if points.size < 3 { fail Refusal.too_few_corners }
  edges = @unused_edge_ids(points.size)
  corners = List.filled_by(points.size, i => Corner {
    places: List.filled(@sizes.size, points[i]),
    edge: edges[i],
  })

  @pieces.push(Piece { name, corners })
}

pub fn Pattern.rename_piece(edit self, index: Size, name: Name) { @pieces[index].name = name }

// Its seams go with it.
pub fn Pattern.remove_piece(edit self, index: Size) {
  require index < @pieces.size

  claim @pieces == (old @pieces)[..index] + (old @pieces)[index + 1..]
  claim sewing.keeps_all_but(
    old @sewing,
    @sewing,
    (old @pieces)[index].corners.map(corner => corner.edge),
  )

  claim sewing.keeps_placed_but(
    old @sewing,
    @sewing,
    (old @pieces)[index].corners.map(corner => corner.edge),
  )

  for edge in @pieces[index].corners.map(corner => corner.edge) {
    invariant sewing.resets_unsewn_edges(old @sewing, @sewing)

    @sewing.release(edge)
  }

  _ = @pieces.remove(index)
}

// It moves as far in every size, so its steps from one to the next stay as they were set.
pub fn Pattern.move_corner(edit self, spot: Spot, shift: Shift) {
  require spot.piece < @pieces.size, spot.corner < @pieces[spot.piece].corners.size

  claim keeps_other_corners(old @pieces, @pieces, spot)
  claim if succeeds {
    is_moved(old @corner(spot).places, @corner(spot).places, shift)
  }

  claim succeeds == piece.stays_on_board(old @corner(spot).places, shift)

  @pieces[spot.piece].corners[spot.corner].move_by(shift)
}

spec fn is_moved(was: [Point], now: [Point], shift: Shift) -> Bool {
  now.size == was.size and every size in 0..was.size { piece.moves_by(was[size], now[size], shift) }
}

// With none, the edge is made straight.
pub fn Pattern.set_curve(edit self, spot: Spot, shape: Curve?) {
  if shape is not none and @sewing.folds.has(@edge_at(spot)) { fail Refusal.fold_is_straight }
  @pieces[spot.piece].corners[spot.corner].curve = shape
}

// A seam is never dropped or shortened on the way, since its check would silently go with it.
pub fn Pattern.split_edge(edit self, spot: Spot) {
  require spot.piece < @pieces.size, spot.corner < @pieces[spot.piece].corners.size

  claim keeps_other_pieces(old @pieces, @pieces, spot.piece)
  claim if succeeds {
    has_one_corner_fewer(@pieces[spot.piece], (old @pieces)[spot.piece], spot.corner + 1)
  }

  claim if succeeds { sewing.is_unsewn(old @sewing, old @edge_at(spot)) }
  claim if succeeds { not @sewing.placed_notches.has(old @edge_at(spot)) }
  claim if succeeds {
    second_half = @pieces[spot.piece].corners[spot.corner + 1].edge
    sewing.keeps_placed_but(old @sewing, @sewing, [old @edge_at(spot), second_half])
  }

  edge = @edge_at(spot)
  if @sewing.seam_of(edge) is not none { fail Refusal.edge_is_paired }
  new_edge = @unused_edge_ids(1)[0]
  @pieces[spot.piece].split_edge(spot.corner, @base, new_edge)
  @sewing.treat_alike(edge, new_edge)
  @sewing.take_off_notches(edge)
}

pub fn Pattern.remove_corner(edit self, spot: Spot) {
  require spot.piece < @pieces.size, spot.corner < @pieces[spot.piece].corners.size

  claim keeps_other_pieces(old @pieces, @pieces, spot.piece)
  claim if succeeds {
    has_one_corner_fewer((old @pieces)[spot.piece], @pieces[spot.piece], spot.corner)
  }

  claim sewing.keeps_all_but(old @sewing, @sewing, [old @edge_at(spot)])

  // The two edges that meet at the corner.
  spec met = [
    old @edge_at(spot),
    old @edge_at(Spot { ..spot, corner: @pieces[spot.piece].before(spot.corner) }),
  ]
  claim if succeeds {
    every edge in met { sewing.is_unsewn(old @sewing, edge) }
  }

  claim if succeeds {
    every edge in met { not @sewing.placed_notches.has(edge) }
  }

  claim sewing.keeps_placed_but(old @sewing, @sewing, met)

  // No fold ends or grows: the edge that's left is on a fold just if each of the two was. Their
  // numbers always differ, but the prover can't get that from `has_unique_edges`.
  claim if fails { identical(self, old self) }
  claim if succeeds and met[0] != met[1] {
    spec left = @pieces[spot.piece].corners[@pieces[spot.piece].before(spot.corner)].edge
    every edge in met { (old @sewing).folds.has(edge) == @sewing.folds.has(left) }
  }

  drawn = @pieces[spot.piece]
  (leaving, arriving) = (@edge_at(spot), drawn.corners[drawn.before(spot.corner)].edge)

  // If several of these apply, the user is told the first.
  if (@sewing.seam_of(leaving) else @sewing.seam_of(arriving)) is not none {
    fail Refusal.corner_is_in_seam
  }

  if drawn.corners.size == 3 { fail Refusal.too_few_corners }
  if @sewing.folds.has(leaving) != @sewing.folds.has(arriving) { fail Refusal.corner_ends_fold }

  @sewing.release(leaving)
  @sewing.take_off_notches(arriving)
  @pieces[spot.piece].remove_corner(spot.corner)
}

pub fn Pattern.pair(edit self, band: Spot, run: [Spot]) {
  claim if succeeds {
    @sewing.seams == old @sewing.seams + [Seam { band: @edge_at(band), run: @edges_at(run) }]
  }

  claim succeeds == sewing.can_pair(old @sewing, @edge_at(band), @edges_at(run))
  claim sewing.keeps_placed_but(old @sewing, @sewing, [@edge_at(band)] + @edges_at(run))

  @sewing.pair(@edge_at(band), @edges_at(run))
}

pub fn Pattern.place_on_fold(edit self, spot: Spot) {
  claim if succeeds { @sewing.folds.has(@edge_at(spot)) }
  claim sewing.keeps_placed_but(old @sewing, @sewing, [@edge_at(spot)])

  if @corner(spot).curve is not none { fail Refusal.fold_is_straight }
  @sewing.place_on_fold(@edge_at(spot))
}

pub fn Pattern.release(edit self, spot: Spot) {
  claim sewing.is_free(@sewing, @edge_at(spot))
  claim sewing.keeps_all_but(old @sewing, @sewing, [@edge_at(spot)])
  claim sewing.keeps_placed_but(old @sewing, @sewing, [@edge_at(spot)])

  @sewing.release(@edge_at(spot))
}

pub fn Pattern.set_margin(edit self, spot: Spot, width: Length?) {
  @sewing.set_margin(@edge_at(spot), width)
}

pub fn Pattern.set_usual_margin(edit self, width: Length) { @sewing.set_usual_margin(width) }

pub fn Pattern.set_allowed_mismatch(edit self, spot: Spot, allowed: Length) {
  claim sewing.allows(old @sewing.seams, @sewing.seams, @edge_at(spot), allowed)

  @sewing.set_allowed_mismatch(@edge_at(spot), allowed)
}

pub fn Pattern.set_percent(edit self, spot: Spot, percent: Percent) {
  claim sewing.stretches(old @sewing.seams, @sewing.seams, @edge_at(spot), percent)

  @sewing.set_percent(@edge_at(spot), percent)
}

pub fn Pattern.add_notches(edit self, spot: Spot, change: i8) {
  @sewing.add_notches(@edge_at(spot), change)
}

pub fn Pattern.place_notches(edit self, spot: Spot, percents: [NotchPercent]) {
  claim if succeeds { sewing.has_placed(@sewing, @edge_at(spot), percents) }
  claim if sewing.is_free(old @sewing, @edge_at(spot)) and percents.size <= 10 { succeeds }
  claim sewing.keeps_placed_but(old @sewing, @sewing, [@edge_at(spot)])

  // Nothing else changes, so no corner moves, and no length or margin changes.
  claim identical(self, Pattern { ..old self, sewing: @sewing })
  claim sewing.differs_only_in_placed(old @sewing, @sewing)

  @sewing.place_notches(@edge_at(spot), percents)
}

// Sets how far a corner moves from one size to the next: at one step, or with none at all of them.
pub fn Pattern.grade(edit self, spot: Spot, only_step: Size?, shift: Shift) {
  require spot.piece < @pieces.size, spot.corner < @pieces[spot.piece].corners.size

  claim keeps_other_corners(old @pieces, @pieces, spot)
  claim if succeeds {
    is_graded(old @corner(spot).places, @corner(spot).places, @base, only_step, shift)
  }

  edit corner = @pieces[spot.piece].corners[spot.corner]
  growth = List.filled_by(corner.places.size - 1, step => {
    if only_step is none or only_step == step { shift } else { corner.growth(step) }
  })

  corner.grade(@base, growth)
}

// The base size is where it was, the chosen steps are `shift`, and any others are as they were.
spec fn is_graded(was: [Point], now: [Point], base: Size, only_step: Size?, shift: Shift) -> Bool {
  now.size == was.size
    and base < now.size
    and now[base] == was[base]
    and every step in 0..now.size - 1 {
      move = (now[step + 1].x - now[step].x, now[step + 1].y - now[step].y)
      if only_step is none or only_step == step {
        move == (shift.x, shift.y)
      } else {
        move == (was[step + 1].x - was[step].x, was[step + 1].y - was[step].y)
      }
    }
}

// A size's name with all that a file's name can't safely hold left out, as in "1.5-kg".
pub fn file_word(size: Str) -> Text {
  var spaced = ""
  for char in unicode.lower(size).chars {
    spaced.push_char(
      if unicode.is_letter(char) or char.is_digit() or char == '.' { char } else { ' ' }
    )
  }

  spaced.words().list().join("-")
}

// Two sizes with the same file word would be printed over each other.
fn Pattern.size_named(self, name: Str) -> Size? {
  @sizes.find_where(size => file_word(size) == file_word(name))
}

pub fn Pattern.add_size(edit self, end: End, name: Name) {
  claim if succeeds {
    @sizes == (if end is :smallest { [name] + old @sizes } else { old @sizes + [name] })
      and @sizes[@base] == (old @sizes)[old @base]
      and @pieces.size == old @pieces.size
      and every i in 0..@pieces.size { piece.gains_size((old @pieces)[i], @pieces[i], end) }
  }

  if @size_named(name) is not none { fail Refusal.size_name_taken }
  var pieces = copy @pieces
  for edit each in pieces { each.add_size(end) }

  self = match end {
    :smallest => Pattern { ..self, pieces, sizes: [name] + @sizes, base: @base + 1 }
    :largest => Pattern { ..self, pieces, sizes: @sizes + [name] }
  }
}

pub fn Pattern.rename_size(edit self, size: Size, name: Name) {
  if @size_named(name) is some(holder) and holder != size { fail Refusal.size_name_taken }
  @sizes[size] = name
}

// The other sizes keep their shapes.
pub fn Pattern.remove_size(edit self, size: Size) {
  require size < @sizes.size

  claim fails == (size == old @base)
  claim if succeeds {
    @sizes == (old @sizes)[..size] + (old @sizes)[size + 1..]
      and @sizes[@base] == (old @sizes)[old @base]
      and @pieces.size == old @pieces.size
      and every i in 0..@pieces.size { piece.loses_size((old @pieces)[i], @pieces[i], size) }
  }

  if size == @base { fail Refusal.removes_base }
  var sizes = copy @sizes, pieces = copy @pieces
  _ = sizes.remove(size)
  for edit each in pieces { each.remove_size(size) }

  self = Pattern { ..self, sizes, pieces, base: if size < @base { @base - 1 } else { @base } }
}

// No size changes its shape. The base only says which one stays put when a corner is next graded.
pub fn Pattern.set_base(edit self, size: Size) {
  claim @base == size and @pieces == old @pieces and @sizes == old @sizes

  @base = size
}
