// Made-up garments for the tests to share. Some tests name a seed that once failed, so a change
// here should leave what each seed makes as it is.
import math
import random { Rng }
import ./curve { Curve, Handle }
import ./draft { Draft }
import ./fixtures { points, spot }
import ./path { Vec, vec }
import ./pattern { Pattern, Spot }
import ./sewing { NotchPercent, Percent }
import ./tape
import ./units { Length, Mm, Point, Shift }

const margins: List<Length> = [0, 0.1, 3, 6, 10, 20]

// Its pieces are large and small, curved and ragged, drawn either way round and unevenly graded,
// and every one can be cut out in every size. Its seams each have two edges, at 100 percent.
pub fn any_garment(seed: Int) -> Pattern {
  var rng = random.new(seed), garment = loose_pieces(edit rng)
  add_seams(edit garment, edit rng)
  garment
}

// The same, but its seams have runs of any length, whose edges may repeat, and most have a percent.
pub fn with_bands(seed: Int) -> Pattern {
  var rng = random.new(seed), garment = loose_pieces(edit rng)
  add_bands(edit garment, edit rng)
  garment
}

// Gives each free edge up to ten placed notches.
pub fn with_placed_notches(take garment: Pattern, seed: Int) -> Pattern {
  var rng = random.new(seed)
  for at in tape.spots(garment) {
    percents = List.filled_by(rng.below(11), _ => NotchPercent(1 + rng.below(99)))
    garment.place_notches(at, percents) catch :fold_has_no_notch | :notch_needs_partner {}
  }

  garment
}

fn loose_pieces(edit rng: Rng) -> Pattern {
  var garment = Pattern.new()
  if rng.chance(0.5) { garment.paper = :letter }
  if rng.chance(0.3) { garment.add_size(:smallest, "400 g") }
  if rng.chance(0.3) { garment.remove_size(1) }
  garment.set_base(rng.below(garment.sizes.size))
  garment.set_usual_margin(margins[2 + rng.below(3)])
  for _ in 0..2 + rng.below(4) { garment = with_sound_piece(garment, edit rng) }
  garment
}

fn with_sound_piece(garment: Pattern, edit rng: Rng) -> Pattern {
  for _ in 0..100 {
    var tried = copy garment
    add_piece(edit tried, edit rng)
    if is_sound(tried, garment.pieces.size) { return tried }
  }

  panic("most pieces are sound")
}

fn is_sound(garment: Pattern, index: Size) -> Bool {
  faults = List.filled_by(garment.sizes.size, size => Draft.new(garment, index, size).fault)
  faults.all(fault => fault is none)
}

fn tenths(mm: F64) -> Mm { Mm.from_float(mm, :half_up) else panic("it's finite") }

fn point(at: Vec) -> Point { Point { x: tenths(at.x), y: tenths(at.y) } }

fn shift(by: Vec) -> Shift { Shift { x: tenths(by.x), y: tenths(by.y) } }

fn between(edit rng: Rng, low: F64, high: F64) -> F64 { low + (high - low) * rng.float() }

// A star around some point of the board.
fn add_piece(edit garment: Pattern, edit rng: Rng) {
  radius = [30.0, 45.0, 45.0, 80.0, 220.0][rng.below(5)]
  center = vec(between(edit rng, -900.0, 900.0), between(edit rng, -900.0, 900.0))
  (count, start) = (3 + rng.below(5), rng.float() * math.tau)
  turn = (if rng.chance(0.5) { math.tau } else { -math.tau }) / F64(count)
  var corners = List<Vec>()
  for i in 0..count {
    angle = start + turn * F64(i)
    corners.push(center + vec(angle.cos(), angle.sin()) * (radius * between(edit rng, 0.4, 1.0)))
  }

  index = garment.pieces.size
  garment.add_piece("Piece {index + 1}", corners.map(at => point(at)))

  for i, at in corners {
    for step in 0..garment.sizes.size - 1 {
      growth = (at - center) * between(edit rng, 0.0, 0.1)
      garment.grade(spot(index, i), step, shift(growth))
    }

    if rng.chance(0.2) {
      garment.place_on_fold(spot(index, i))
      continue
    }

    if rng.chance(0.5) {
      garment.set_margin(spot(index, i), margins[rng.below(margins.size)])
    }

    if rng.chance(0.5) {
      garment.set_curve(spot(index, i), gentle_curve(at, corners[(i + 1) % count], edit rng))
    }
  }
}

// A curve that leaves each corner roughly along its edge. The two handles' lengths differ, so that
// half way by distance isn't half way by the formula.
fn gentle_curve(from: Vec, to: Vec, edit rng: Rng) -> Curve {
  heading = (to - from).normalize_or_zero()
  Curve { start: gentle_handle(heading, edit rng), end: gentle_handle(-heading, edit rng) }
}

fn gentle_handle(heading: Vec, edit rng: Rng) -> Handle {
  along = heading * between(edit rng, 0.05, 0.6)
  Handle.reaching(along + heading.perpendicular() * between(edit rng, -0.3, 0.3), 1.0)
}

fn add_seams(edit garment: Pattern, edit rng: Rng) {
  free = shuffled_free_edges(garment, edit rng)
  for i in 0..free.size * 2 / 5 {
    (band, partner) = (free[2 * i], free[2 * i + 1])
    garment.pair(band, [partner])
    garment.add_notches(band, i8(rng.below(6) - 1))
    finish_seam(edit garment, band, [partner], 100, edit rng)
  }
}

fn add_bands(edit garment: Pattern, edit rng: Rng) {
  free = shuffled_free_edges(garment, edit rng)
  for edges in free.chunks(4).filter(chunk => chunk.size > 1) {
    count = [1, 2, 2, 3, 4, 6, 20][rng.below(7)]
    run = List.filled_by(count, _ => edges[1 + rng.below(edges.size - 1)])
    garment.pair(edges[0], run)
    garment.add_notches(run[0], i8(rng.below(4) - 1))
    finish_seam(edit garment, edges[0], run, [50, 85, 100, 100, 133, 300][rng.below(6)], edit rng)
  }
}

fn shuffled_free_edges(garment: Pattern, edit rng: Rng) -> List<Spot> {
  var free = tape.spots(garment).filter(at => not garment.sewing.folds.has(garment.edge_at(at)))
  rng.shuffle(edit free)
  free
}

// Gives a new seam its percent, and perhaps its own margin. It allows about its mismatch in some
// size, so it's flagged in only some of the others.
fn finish_seam(edit garment: Pattern, band: Spot, run: [Spot], percent: Percent, edit rng: Rng) {
  garment.set_percent(run[run.size - 1], percent)
  if rng.chance(0.5) {
    garment.set_margin(run[0], margins[1 + rng.below(margins.size - 1)])
  }

  size = rng.below(garment.sizes.size)
  length = tape.length(tape.stitching(garment, band, size))
  wanted = run.sum(at => tape.length(tape.stitching(garment, at, size))) * F64(percent) / 100.0
  mismatch = tenths((length - wanted).abs() + between(edit rng, -0.2, 0.2)).abs()
  if Length.of(mismatch) is some(allowed) { garment.set_allowed_mismatch(band, allowed) }

  // A fold or a narrow gap may leave no room for the seam's margin.
  if not ([band] + run).all(at => is_sound(garment, at.piece)) { garment.release(band) }
}

// These suit a 5 mm grid, on which the margins of different edges often end on one line.
const grid_margins: List<Length> = [0, 0.1, 2.5, 5, 6, 10, 20]

// Half of a ragged star, on a fold along x = 0. Its corners are on a 5 mm grid, so that lines often
// coincide, and its edges have all sorts of margins and curves.
pub fn half_star(seed: Int) -> Pattern {
  var rng = random.new(seed), garment = Pattern.new()
  count = 3 + rng.below(6)
  var corners = List<Point>()
  for i in 0..count {
    angle = F64(i) / F64(count - 1) * math.pi
    reach = F64(2 + rng.below(14))
    corners.push(point(vec((reach * angle.sin()).round(), (reach * angle.cos()).round()) * 5.0))
  }

  garment.add_piece("Star", if rng.below(2) == 0 { corners } else { corners.reversed() })
  garment.place_on_fold(spot(0, count - 1))
  for i in 0..count - 1 {
    garment.set_margin(spot(0, i), grid_margins[rng.below(grid_margins.size)])
    if rng.below(3) == 0 {
      shape = Curve { start: wild_handle(edit rng), end: wild_handle(edit rng) }
      garment.set_curve(spot(0, i), shape)
    }
  }

  garment
}

// It may point any way, even backward, so a curve can be very tight.
fn wild_handle(edit rng: Rng) -> Handle {
  Handle.reaching(vec(F64(rng.below(9) - 4), F64(rng.below(9) - 4)), 10.0)
}

// A triangle on a fold at any slant, which differs from size to size.
pub fn on_a_slanted_fold(seed: Int) -> Pattern {
  var rng = random.new(seed), garment = Pattern.new()
  angle = rng.float() * math.tau
  along = vec(angle.cos(), angle.sin()) * (30.0 + rng.float() * 200.0)
  across = along.perpendicular() * if rng.chance(0.5) { 0.6 } else { -0.6 }
  garment.add_piece("Gore", [vec(0.0, 0.0), along, along * 0.5 + across].map(at => point(at)))
  garment.grade(spot(0, 1), none, shift(along * 0.1 + across * (0.05 * rng.float())))
  garment.place_on_fold(spot(0, 0))
  garment
}

// One piece, whose fold runs on into an edge that's in line with it or leaves it slowly. That edge
// may be curved, and may be sewn.
pub fn beside_a_fold(seed: Int) -> Pattern {
  var rng = random.new(seed), garment = Pattern.new()
  (gap, mirror) = ([0, 1, 6, 12, 20, 45][rng.below(6)], if rng.chance(0.5) { 1 } else { -1 })
  corners = [(0, 100), (0, 50), (gap, 0), (80, 0), (80, 100)]
  garment.add_piece("Back", points(corners.map(((x, y)) => "{x * mirror} {y}").join(";")))
  garment.place_on_fold(spot(0, 0))
  if rng.chance(0.3) {
    bow = F64(mirror) * between(edit rng, 0.0, 0.4)
    shape = Curve {
      start: Handle.reaching(vec(bow, -0.3), 1.0),
      end: Handle.reaching(vec(bow, 0.3), 1.0),
    }

    garment.set_curve(spot(0, 1), shape)
  }

  if rng.chance(0.5) { garment.pair(spot(0, 1), [spot(0, 3)]) }
  garment.set_margin(spot(0, 1), margins[1 + rng.below(margins.size - 1)])
  garment
}

// One piece at any slant and drawn either way round, with two edges near the line of its fold. One
// meets the fold and one doesn't. Each may be curved or sewn, and the hem may be a fold too.
pub fn near_a_fold(seed: Int) -> Pattern {
  var rng = random.new(seed), garment = Pattern.new()
  angle = if rng.chance(0.3) { 0.0 } else { rng.float() * math.tau }
  across = vec(angle.cos(), angle.sin())
  up = across.perpendicular() * if rng.chance(0.5) { 1.0 } else { -1.0 }
  (depth, foot) = (between(edit rng, 4.0, 40.0), between(edit rng, 1.0, 30.0))
  knee = vec(between(edit rng, 6.0, 40.0), depth * between(edit rng, 0.5, 1.3))
  drawn = [vec(0.0, 90.0), vec(0.0, depth), knee, vec(foot, 0.0), vec(80.0, 0.0), vec(80.0, 90.0)]
  corners = drawn[..].map(at => across * at.x + up * at.y)
  garment.add_piece("Leg", corners.map(at => point(at)))
  garment.place_on_fold(spot(0, 0))
  if rng.chance(0.3) { garment.place_on_fold(spot(0, 3)) }
  for corner in [1, 2] {
    if rng.chance(0.6) {
      garment.set_curve(
        spot(0, corner),
        gentle_curve(corners[corner], corners[corner + 1], edit rng),
      )
    }

    if rng.chance(0.4) { garment.pair(spot(0, corner), [spot(0, corner + 3)]) }
    garment.set_margin(spot(0, corner), tenths(between(edit rng, 0.1, 12.0)))
  }

  garment
}

// One piece like trouser legs, at any slant and drawn either way round. The gap grows from size to
// size, and may taper, be bowed or have a tongue in it. Its sides have their own margins, and are
// free, sewn to each other or sewn elsewhere.
pub fn with_a_gap(seed: Int) -> Pattern {
  var rng = random.new(seed), garment = Pattern.new()
  angle = if rng.chance(0.3) { 0.0 } else { rng.float() * math.tau }
  across = vec(angle.cos(), angle.sin())
  up = across.perpendicular() * if rng.chance(0.5) { 1.0 } else { -1.0 }
  (top, taper) = (50.0 + between(edit rng, 5.0, 24.0), between(edit rng, 0.0, 4.0))
  tongue: List<Vec> = if rng.chance(0.2) {
    [vec(51.0, 70.0), vec(51.5, 10.0), vec(52.0, 70.0)]
  } else {
    []
  }

  near_leg: List<Vec> = [vec(0.0, 0.0), vec(50.0, 0.0), vec(50.0, 70.0)]
  far_leg: List<Vec> = [vec(top, 70.0), vec(top + taper, 0.0), vec(130.0, 0.0), vec(130.0, 150.0)]
  corners = (near_leg + tongue + far_leg + [vec(0.0, 150.0)]).map(at => across * at.x + up * at.y)
  garment.add_piece("Legs", corners.map(at => point(at)))

  (near, far) = (spot(0, 1), spot(0, near_leg.size + tongue.size))
  growth = across * ((top - 53.0) * between(edit rng, 0.0, 0.3))
  for corner in [far.corner, far.corner + 1] { garment.grade(spot(0, corner), none, shift(growth)) }

  if rng.chance(0.3) {
    bow = across * between(edit rng, -0.1, 0.0)
    (start, end) = (Handle.reaching(bow + up * 0.3, 1.0), Handle.reaching(bow - up * 0.3, 1.0))
    garment.set_curve(near, Curve { start, end })
  }

  if rng.chance(0.3) {
    garment.pair(near, [far])
  } else {
    if rng.chance(0.5) { garment.pair(near, [spot(0, corners.size - 1)]) }
    if rng.chance(0.5) { garment.pair(spot(0, far.corner + 2), [far]) }
  }

  for side in [near, far] {
    is_sewn = garment.sewing.seam_of(garment.edge_at(side)) is not none
    if is_sewn { garment.add_notches(side, i8(rng.below(3))) }
    garment.set_margin(side, margins[if is_sewn { 1 + rng.below(4) } else { rng.below(5) }])
  }

  garment
}

// One small piece, whose smallest size may be turned, mirrored or pulled out of shape. Its corners
// are on whole millimeters, so that edges often swing by just a right angle.
pub fn wildly_graded(seed: Int) -> Pattern {
  var rng = random.new(seed), garment = Pattern.new()
  (count, turn) = (3 + rng.below(4), F64(rng.below(8)) * math.tau / 8.0)
  (mirror, pull) = (if rng.chance(0.15) { -1.0 } else { 1.0 }, between(edit rng, 0.0, 6.0))
  var base = List<Point>(), smallest = List<Point>()
  for i in 0..count {
    (angle, reach) = (math.tau * (F64(i) + rng.float()) / F64(count), between(edit rng, 2.0, 8.0))
    base.push(on_millimeters(vec(angle.cos(), angle.sin()) * reach))
    moved = vec((angle + turn).cos(), (angle + turn).sin() * mirror) * reach
    smallest.push(on_millimeters(moved + vec(rng.float() - 0.5, rng.float() - 0.5) * pull))
  }

  garment.add_piece("Scrap", base)
  for i, place in base { garment.grade(spot(0, i), 0, smallest[i].shift_to(place)) }

  // The answer shouldn't depend on where it is on the board.
  away = shift(vec(between(edit rng, -900.0, 900.0), rng.float()))
  for i in 0..count { garment.move_corner(spot(0, i), away) }
  garment
}

fn on_millimeters(at: Vec) -> Point { point(vec(at.x.round(), at.y.round())) }

const names: List<Text> = ["Tie", "Cuff", "Band", "HEM MOW", "Neck binding, cut 2 on the bias"]

// A straight band that's 140 mm long and 12 to 30 wide, at any slant, and then the pieces that it's
// sewn to. Each of its edges may be free, a fold or sewn, and a long one may have any run.
pub fn straight_band(seed: Int) -> Pattern {
  var rng = random.new(seed), garment = Pattern.new()
  angle = [0.0, 0.0, math.pi / 2.0, rng.float() * math.tau][rng.below(4)]
  along = vec(angle.cos(), angle.sin())
  width = F64(if rng.chance(0.3) { 12 } else { 12 + rng.below(19) })
  across = along.perpendicular() * if rng.chance(0.5) { width } else { -width }
  corners = [vec(0.0, 0.0), along * 140.0, along * 140.0 + across, across]
  garment.set_usual_margin(margins[1 + rng.below(3)])
  name = names[rng.below(names.size)]
  garment.add_piece(name, corners.map(at => point(at)))
  for corner in 0..4 {
    kind = rng.below(5)
    if kind == 0 { garment.place_on_fold(spot(0, corner)) }
    if kind <= 1 { continue }

    garment.add_piece("{["Gore", "FRONT"][rng.below(2)]} {corner}", points("0 0; 60 0; 30 70"))
    (edge, partner) = (spot(0, corner), spot(garment.pieces.size - 1, 0))
    count = if corner % 2 == 0 and rng.chance(0.5) { 2 + rng.below(19) } else { 1 }
    if kind == 2 {
      garment.pair(partner, [edge])
    } else {
      garment.pair(edge, List.filled(count, partner))
    }

    garment.set_percent(edge, [85, 100, 160][rng.below(3)])
    if rng.chance(0.3) { garment.set_allowed_mismatch(edge, 4000) }
  }

  garment
}

// One piece with little room for its labels, which is a rectangle or a curved star.
pub fn small_piece(seed: Int) -> Pattern {
  var rng = random.new(seed), garment = Pattern.new()
  (width, height) = (between(edit rng, 10.0, 60.0), between(edit rng, 10.0, 60.0))
  (count, is_star) = (3 + rng.below(4), seed % 2 == 1)
  corners: List<Vec> = if is_star {
    List.filled_by(count, i => {
      angle = math.tau * F64(i) / F64(count)
      vec(angle.cos() * width, angle.sin() * height) * between(edit rng, 0.4, 0.7)
    })
  } else {
    [vec(0.0, 0.0), vec(width, 0.0), vec(width, height), vec(0.0, height)]
  }

  name = names[rng.below(names.size - 1)]
  garment.add_piece(name, corners.map(at => point(at)))
  if rng.chance(0.5) { garment.place_on_fold(spot(0, 0)) }
  if rng.chance(0.5) { garment.pair(spot(0, 1), [spot(0, 2)]) }
  if is_star {
    garment.set_curve(spot(0, 1), gentle_curve(corners[1], corners[2], edit rng))
  }

  garment
}
