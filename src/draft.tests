import ./curve { Curve, Handle }
import ./example
import ./findings
import ./fixtures { bulge, gown_with_neckband, points, sewn_panels, spot, tapered_legs, two_panels }
import ./garments
import ./path { vec }
import ./tape { distance_to_any, is_on_fabric }
import ./units { Point, Shift }

fn one_piece(corners: Str) -> Pattern {
  var garment = Pattern.new()
  garment.add_piece("Piece", points(corners))
  garment
}

fn cut(garment: Pattern) -> List<List<Vec>> { Draft.new(garment, 0, garment.base).cutting_lines() }

// The corners of the outer cutting line, to a tenth of a millimeter and in a fixed order.
fn cut_corners(garment: Pattern) -> List<Text> {
  line = cut(garment)[0]
  var corners = List<Text>()
  for i, here in line {
    (before, after) = (line[(i + line.size - 1) % line.size], line[(i + 1) % line.size])
    if (here - before).normalize_or_zero().cross((after - here).normalize_or_zero()).abs() < 0.01 {
      continue
    }

    corners.push_unique(
      "{units.typed(path.nearest_tenth(here.x))} {units.typed(path.nearest_tenth(here.y))}"
    )
  }

  corners.sorted()
}

test "the margin goes outside, whichever way round the piece was drawn" {
  garment = one_piece(each("0 0; 100 0; 100 150; 0 150", "0 0; 0 150; 100 150; 100 0"))
  expect cut_corners(garment) == ["-6 -6", "-6 156", "106 -6", "106 156"]
}

test "each edge has its own margin, and a fold has none" {
  var garment = two_panels()
  garment.set_margin(spot(0, 0), 15)
  garment.place_on_fold(spot(0, 3))
  expect cut_corners(garment) == ["0 -15", "0 156", "106 -15", "106 156"]
}

test "the margins beside a fold end on its line, at a blunt corner and at a sharp one" {
  var garment = one_piece("0 0; 40 30; 40 130; 0 100")
  garment.place_on_fold(spot(0, 3))
  expect cut_corners(garment) == ["0 -7.5", "0 107.5", "46 142", "46 27"]
}

test "a corner in the middle of a slanted line adds nothing" {
  (run, rise) = (each(1..8), each(1..8))
  rest = "{run * 10} {rise * 10}; -20 90"
  var (whole, split) = (one_piece("0 0; {rest}"), one_piece("0 0; {run * 9} {rise * 9}; {rest}"))
  whole.set_margin(spot(0, 1), 0)
  split.set_margin(spot(0, 2), 0)
  areas = [whole, split].map(garment => polygon.area(cut(garment)[0].map(at => Dot.near(at))))
  expect (areas[0] - areas[1]).abs() < 0.5
}

test "a sharp point is squared off" {
  expect cut(one_piece("0 0; 200 5; 0 10"))[0].all(at => at.x < 213.0)
}

test "margins fill a slit that's just their width" {
  garment = one_piece("0 0; 100 0; 100 100; 56 100; 56 40; 44 40; 44 100; 0 100")
  expect cut_corners(garment) == ["-6 -6", "-6 106", "106 -6", "106 106"] and cut(garment).size == 1
}

test "a neck opening keeps its cutting line when the margins close the way in" {
  bib = one_piece("0 0; 99 0; 99 99; 52 99; 52 80; 70 80; 70 40; 30 40; 30 80; 48 80; 48 99; 0 99")
  [_, neck] = cut(bib) else panic("it has one opening")
  expect polygon.area(neck.map(at => Dot.near(at))) == -28.0 * 28.0
}

test "notches divide both edges of a seam alike, though one is longer and runs the other way" {
  var garment = sewn_panels()
  garment.add_notches(spot(0, 1), 1)
  garment.grade(spot(0, 2), none, Shift { x: 0, y: 3 })
  (front, back) = (Draft.new(garment, 0, 3), Draft.new(garment, 1, 3))
  expect front.edges[1].notches.map(notch => path.nearest_tenth(notch.at.y)) == [51, 102]
  expect back.edges[3].notches.map(notch => path.nearest_tenth(notch.at.y)) == [100, 50]
  expect front.outward(front.edges[1].notches[0]) == vec(1.0, 0.0)
}

test "a notch on a curve is on the curve" {
  var garment = sewn_panels()
  garment.set_curve(spot(0, 1), bulge)
  expect (Draft.new(garment, 0, 0).edges[1].notches[0].at - vec(122.5, 75.0)).length() < 0.02
}

test "near a fold, the margin at a notch reaches only to the fold's line" {
  var garment = one_piece(each("0 0; 80 0; 30 140; 0 100", "0 0; -80 0; -30 140; 0 100"))
  garment.place_on_fold(spot(0, 3))
  garment.pair(spot(0, 2), [spot(0, 0)])
  garment.set_margin(spot(0, 2), 20)
  garment.add_notches(spot(0, 2), 2)
  drafted = Draft.new(garment, 0, 0)
  neck = drafted.edges[2]
  expect neck.notches.map(notch => path.nearest_tenth(drafted.margin_at(neck, notch)))
    == [20, 18.8, 9.4]
}

// How far each mark is along an edge, by a tape measure that's laid from its first corner.
fn mark_distances(
  garment: Pattern,
  id: EdgeId,
  size: Size,
  marks: fn(Edge) -> List<Station>,
) -> List<F64> {
  at = tape.find(garment, id)
  line = tape.stitching(garment, at, size)
  marks(Draft.new(garment, at.piece, size).edges[at.corner]).map(mark => {
    (along, gap) = tape.nearest(line, mark.at)
    expect gap < 0.02
    along
  })
}

fn notch_distances(garment: Pattern, id: EdgeId, size: Size) -> List<F64> {
  mark_distances(garment, id, size, edge => edge.notches)
}

fn join_distances(garment: Pattern, id: EdgeId, size: Size) -> List<F64> {
  mark_distances(garment, id, size, edge => edge.joins)
}

// Whoever sews it pins the ends together, and eases the longer edge in evenly.
test "the notches meet when a seam is sewn, whichever ends are pinned together" {
  set_time_limit(120s)
  var met = 0
  for seed in 0..40 {
    garment = garments.any_garment(seed)
    for seam in garment.sewing.seams {
      for size in 0..garment.sizes.size {
        ones = notch_distances(garment, seam.band, size)
        others = notch_distances(garment, seam.run[0], size)
        expect ones.size == seam.notches and others.size == seam.notches

        length = tape.edge_length(garment, seam.band, size)
        ease = length / tape.edge_length(garment, seam.run[0], size)
        for i, along in ones {
          slack = 0.02 * (1.0 + ease)
          expect (along - others[i] * ease).abs() < slack
          expect (along - (length - others[others.size - 1 - i] * ease)).abs() < slack

          // Notches in a heap would meet too, and be no guide.
          expect (along - length * F64(i + 1) / F64(ones.size + 1)).abs() < 0.02
          met += 1
        }
      }
    }
  }

  expect met > 1000
}

// Whoever sews it walks along the run, and pulls or gathers the band evenly to reach the end.
test "along a run, every notch meets its partner, and every join mark the end of an edge" {
  set_time_limit(120s)
  var met = 0
  for seed in 0..30 {
    garment = garments.with_bands(seed)
    for seam in garment.sewing.seams {
      for size in 0..garment.sizes.size {
        var walked = 0.0, ends = List<F64>(), partners = List<F64>()
        for edge in seam.run {
          notches = notch_distances(garment, edge, size)
          expect notches.size == seam.notches and join_distances(garment, edge, size).is_empty()
          length = tape.edge_length(garment, edge, size)
          is_turned = ends.size % 2 == 1
          laid = if is_turned { notches.reversed().map(along => length - along) } else { notches }
          partners += laid.map(along => walked + along)
          walked += length
          ends.push(walked)
        }

        ease = tape.edge_length(garment, seam.band, size) / walked
        slack = 0.02 * (1.0 + ease)
        expect_places(
          notch_distances(garment, seam.band, size),
          partners.map(at => at * ease),
          slack,
        )
        inner_ends = ends[..ends.size - 1].map(at => at * ease)
        expect_places(join_distances(garment, seam.band, size), inner_ends, slack)
        met += partners.size + inner_ends.size
      }
    }
  }

  expect met > 3000
}

fn expect_places(found: [F64], wanted: [F64], slack: F64 = 0.1) {
  expect found.size == wanted.size
  for i, along in found { expect (along - wanted[i]).abs() < slack }
}

test "a placed notch is at its percent of the edge, from the first corner, in every size" {
  set_time_limit(120s)
  var checked = 0
  for seed in 0..20 {
    garment = garments.with_placed_notches(garments.any_garment(seed), seed)
    for edge, percents in garment.sewing.placed_notches {
      for size in 0..garment.sizes.size {
        length = tape.edge_length(garment, edge, size)
        wanted = percents.map(percent => length * F64(percent) / 100.0)
        expect_places(notch_distances(garment, edge, size), wanted, 0.02)
        checked += wanted.size
      }
    }
  }

  expect checked > 1000
}

test "the gown's placed notches keep their shares of a straight edge and a curved one" {
  var gown = example.gown()
  gown.place_notches(spot(1, 5), [20, 60])
  gown.place_notches(spot(0, 4), [25])
  (size, first, second, on_neck) = each(
    (0, 30.6, 91.8, 9.7),
    (1, 34.3, 102.9, 10.3),
    (2, 38.0, 114.0, 11.0),
    (3, 41.7, 125.1, 11.7),
  )
  expect_places(notch_distances(gown, gown.edge_at(spot(1, 5)), size), [first, second])
  expect_places(notch_distances(gown, gown.edge_at(spot(0, 4)), size), [on_neck])
}

test "a neckband's marks follow the necks' lengths in each size" {
  gown = gown_with_neckband()
  band = gown.edge_at(spot(3, 0))
  expect_places(join_distances(gown, band, 2), [26.5, 64.0, 101.5])
  expect_places(notch_distances(gown, band, 2), [13.3, 45.3, 82.7, 114.7])
  expect_places(join_distances(gown, band, 0), [22.2, 55.0, 87.8])
  expect_places(notch_distances(gown, band, 0), [11.1, 38.6, 71.4, 98.9])

  (neck, size) = (gown.edge_at(spot(each(0, 1), 4)), each(0..4))
  expect_places(notch_distances(gown, neck, size), [tape.edge_length(gown, neck, size) / 2.0])
}

test "a band's parts start from its first corner" {
  var gown = example.gown()
  gown.add_piece("Half", points("0 0; 64 0; 64 20; 0 20"))
  gown.place_on_fold(spot(3, 1))
  gown.pair(spot(3, 2), [spot(1, 4), spot(0, 4)])
  gown.set_percent(spot(3, 2), 85)
  expect findings.in_size(gown, 2).seams[5].wanted == 64
  expect_places(Draft.new(gown, 3, 2).edges[2].joins.map(join => 64.0 - join.at.x), [26.5])
}

test "an edge that's repeated has its notches once, and the band has them on each part" {
  var hat = one_piece("0 0; 60 0; 30 70")
  hat.add_piece("Brim", points("0 0; 240 0; 240 30; 0 30"))
  hat.pair(spot(1, 0), List.filled(4, spot(0, 0)))
  hat.add_notches(spot(0, 0), 1)
  (gore, brim, size) = (hat.edge_at(spot(0, 0)), hat.edge_at(spot(1, 0)), each(0..4))
  expect findings.in_size(hat, size).is_sound()
  expect_places(notch_distances(hat, gore, size), [20.0, 40.0])
  expect_places(join_distances(hat, brim, size), [60.0, 120.0, 180.0])
  expect_places(notch_distances(hat, brim, size), [
    20.0, 40.0, 80.0, 100.0, 140.0, 160.0, 200.0, 220.0,
  ])
}

test "a band is still marked if its run has no length" {
  var garment = one_piece("0 0; 0 0; 0 0")
  garment.add_piece("Band", points("0 0; 90 0; 0 20"))
  garment.pair(spot(1, 0), [spot(0, 0), spot(0, 1)])
  expect_places(join_distances(garment, garment.edge_at(spot(1, 0)), 0), [45.0])
}

test "a piece that can't be cut out has a fault, and no cutting line" {
  garment = one_piece(each("0 0; 50 50; 50 0; 0 50", "0 0; 0 0; 0 0", "0 0; 9 0; 9 0; 0 9"))
  expect Draft.new(garment, 0, 0).fault == :crosses_itself and cut(garment).is_empty()

  var stepped = one_piece("0 0; 100 0; 100 50; 50 50; 50 100; 0 100")
  stepped.place_on_fold(spot(0, 2))
  expect Draft.new(stepped, 0, 0).fault == :crosses_fold
}

test "a piece that's graded past nothing has a fault in just those sizes" {
  var garment = two_panels()
  for corner in [1, 2] { garment.grade(spot(0, corner), none, Shift { x: 60, y: 0 }) }
  expect [0, 1, 2, 3].map(size => Draft.new(garment, 0, size).fault)
    == [:inside_out, none, none, none]
}

// For each straight edge that points backward in the smallest size, how near its corners come on
// the way there. This walks them along in small steps.
fn backward_edges(garment: Pattern) -> List<F64> {
  var closest = List<F64>()
  for at in tape.spots(garment) {
    (base, smallest) = (tape.stitching(garment, at, garment.base), tape.stitching(garment, at, 0))
    (was, now) = (base[1] - base[0], smallest[1] - smallest[0])
    if was.dot(now) > -1e-6 { continue }
    gaps = List.filled_by(1001, step => was.mix(now, F64(step) / 1000.0).length())
    closest.push(gaps.min() else panic("there are steps"))
  }

  closest
}

test "a size is inside out just if it's mirrored, mostly backward or has an edge shrunk past nothing" {
  set_time_limit(120s)
  var seen = Map<Text, Int>()
  for seed in 0..1500 {
    garment = garments.wildly_graded(seed)
    faults = [0, garment.base].map(size => Draft.new(garment, 0, size).fault)
    if faults.has(:crosses_itself) { continue }

    (was, now) = (tape.measure(garment, 0, garment.base), tape.measure(garment, 0, 0))
    backward = backward_edges(garment)
    kind = if was[0].is_clockwise != now[0].is_clockwise {
      "mirrored"
    } else if backward.size > now.size - backward.size {
      "mostly backward"
    } else if backward.any(gap => gap < 1.0002) {
      "shrunk"
    } else if backward.is_empty() {
      "sound"
    } else {
      "sound, though an edge is backward"
    }

    expect (seed, faults[0]) == (seed, if kind.starts_with("sound") { none } else { :inside_out })
    seen.increment(kind)
  }

  expect seen.size == 5 and seen.all((_, count) => count >= 10)
}

// Its cutting lines as the tape measure takes them, each ending where it starts.
fn Draft.closed_cut(self) -> List<List<Vec>> { @cutting_lines().map(line => path.closed(line)) }

// In millimeters. The cutting line is worked out on a grid of micrometers.
const grid_slack = 0.01

fn expect_whole_margins_and_none_at_the_fold(drafted: Draft) {
  lines = drafted.closed_cut()
  expect lines.all(line => line.all(at => at.x > -1e-9))
  for edge in drafted.edges {
    for step in 1..10 {
      place = path.station(edge.line, F64(step) / 10.0)
      if edge.is_fold { expect distance_to_any(lines, place.at) < 1e-9 }
      for share in [0.0, 0.5, 1.0] {
        wanted = place.at + drafted.outward(place) * (F64(edge.margin) * share)
        expect wanted.x < 0.0 or is_on_fabric(lines, wanted, grid_slack)
      }
    }
  }

  // Nor is there much more fabric than was asked for: a squared-off point is the furthest out.
  widest = drafted.edges.map(edge => edge.margin).max() else 0
  stitching = drafted.edges.flat_map(edge => edge.line)
  expect lines[0].all(at => tape.distance(stitching, at) < F64(widest) * 2.24 + 0.01)
}

test "on ragged pieces, every edge has its whole margin and nothing passes the fold" {
  set_time_limit(120s)
  var tried = 0
  for seed in 0..400 {
    drafted = Draft.new(garments.half_star(seed), 0, 0)
    if drafted.fault is not none { continue }
    tried += 1
    expect_whole_margins_and_none_at_the_fold(drafted)
  }

  expect tried > 150
}

test "a wide margin is whole around a very tight curve" {
  drafted = Draft.new(garments.half_star(each(14339, 18640, 23241, 26683, 78954)), 0, 0)
  expect_whole_margins_and_none_at_the_fold(drafted)
}

test "a slanted fold can still be cut out once a corner is put in it" {
  var garment = one_piece("0 0; 80 0; 80 100; -10.1 100")
  garment.place_on_fold(spot(0, 3))
  garment.split_edge(spot(0, 3))
  expect Draft.new(garment, 0, 0).fault is none
}

test "a fold that's split in two or in four, and partly left open, is cut out as it was" {
  set_time_limit(120s)
  splits: List<List<Size>> = [[0], [0, 0], [0, 1], [0, 1, 0]]
  for seed in 0..300 {
    whole = garments.on_a_slanted_fold(seed)
    var split = copy whole
    for corner in splits[seed % 4] { split.split_edge(spot(0, corner)) }
    if seed % 3 == 0 { split.release(spot(0, seed / 12 % 2)) }
    for size in 0..whole.sizes.size {
      drafted = Draft.new(split, 0, size)
      expect drafted.fault is none

      // None of the piece is trimmed off, and its margins end where they did.
      (before, after) = (Draft.new(whole, 0, size).closed_cut(), drafted.closed_cut())
      expect drafted.edges.all(edge => is_on_fabric(after, edge.line[0], grid_slack))
      expect after[0].all(at => distance_to_any(before, at) < 1.0)
      expect before[0].all(at => distance_to_any(after, at) < 1.0)
    }
  }
}

test "a corner may be half a millimeter past a fold, and a curve no further than the corners" {
  x = each("-0.5", "-0.6")
  var garment = one_piece("0 0; 80 0; 80 100; {x} 100; 0 50")
  garment.place_on_fold(spot(0, 4))
  expect Draft.new(garment, 0, 0).fault == if x == "-0.5" { none } else { :crosses_fold }

  garment.move_corner(spot(0, 3), Shift { x: 0.5, y: 0 })
  garment.set_curve(spot(0, 3), Curve {
    start: Handle { x: -0.01, y: -0.3 },
    end: Handle { x: -0.01, y: 0.3 },
  })

  expect Draft.new(garment, 0, 0).fault == :crosses_fold
}

// Which edges a fold leaves short of margin, each by the number of the corner that it leaves.
fn short_of_margin(garment: Pattern) -> List<Int> {
  drafted = Draft.new(garment, 0, 0)
  List
    .filled_by(drafted.edges.size, i => i + 1)
    .filter(n => drafted.is_short_of_margin(drafted.edges[n - 1]))
}

// The corners, turned about the origin by so many tenths of a radian.
fn turned_piece(corners: Str, turn: Int) -> Pattern {
  across = vec((F64(turn) / 10.0).cos(), (F64(turn) / 10.0).sin())
  var garment = Pattern.new()
  garment.add_piece("Piece", points(corners).map(point => {
    at = across * F64(point.x) + across.perpendicular() * F64(point.y)
    Point { x: path.nearest_tenth(at.x), y: path.nearest_tenth(at.y) }
  }))

  garment
}

test "at any slant, splitting a fold and opening part of it leaves no other edge short" {
  var vest = turned_piece("0 100; 0 0; 80 0; 80 150; 30 150", each(0..63))
  vest.place_on_fold(spot(0, 0))
  for corner in [0, 1] { vest.split_edge(spot(0, corner)) }
  opened = each(1, 2)
  vest.release(spot(0, opened))
  expect short_of_margin(vest) == [opened + 1]
}

test "an edge may be short beside its own fold, but not because of another" {
  (height, wanted): (Int, List<Int>) = each((3, [5]), (9, []))
  var quarter = one_piece("0 100; 100 100; 100 0; 60 0; 60 40; 0 {height}")
  for corner in [2, 5] { quarter.place_on_fold(spot(0, corner)) }
  expect short_of_margin(quarter) == wanted
}

test "a curve that meets a fold's line squarely has its margin, and a slanted edge doesn't" {
  var back = one_piece("0 0; 80 0; 80 130; 30 130; 0 100; 0 50")
  back.place_on_fold(spot(0, 5))
  expect short_of_margin(back) == [4, 5]

  back.set_curve(spot(0, 3), Curve {
    start: Handle { x: 0, y: -0.4 },
    end: Handle { x: 0.4, y: 0 },
  })

  expect short_of_margin(back) == [5]
}

test "a sharp tip that's off an edge's middle, and points at a fold's line, is short of margin" {
  var leg = one_piece("0 150; 0 100; 40 80; 70 40; 70 0; 90 0; 90 150")
  leg.place_on_fold(spot(0, 0))
  tip = Curve { start: Handle { x: -1.04, y: -0.7 }, end: Handle { x: -1.64, y: 0.7 } }
  leg.set_curve(spot(0, 2), tip)
  expect Draft.new(leg, 0, 0).fault is none and short_of_margin(leg) == [3]
}

test "a long, lopsided opening has a cutting line" {
  garment = one_piece(
    "-100 -100; 100 -100; 100 100; 2 100; 2 40; 33.4 38.9; -74.9 -19.4; -2 40; -2 100; -100 100"
  )
  lines = Draft.new(garment, 0, garment.base).closed_cut()
  expect lines.size == 2 and not is_on_fabric(lines, vec(-2.0, 30.0), grid_slack)
}

// Which edges are crowded, each by the number of the corner that it leaves.
fn crowded(garment: Pattern) -> List<Int> {
  drafted = Draft.new(garment, 0, 0)
  List
    .filled_by(drafted.edges.size, i => i + 1)
    .filter(n => drafted.is_crowded(drafted.edges[n - 1]))
}

test "a gap is measured to the nearest tenth, wherever it is on the board" {
  (top, foot, wanted) = each(("62", "62", true), ("62", "62.1", false), ("61.9", "62.1", true))
  var garment = one_piece(tapered_legs(top, foot))
  x = path.nearest_tenth(F64(each(0..20)) * 77.7)
  for corner in 0..8 { garment.move_corner(spot(0, corner), Shift { x, y: -x }) }
  expect crowded(garment).has(2) == wanted
}

test "an edge that faces a corner is crowded by either of its edges, whichever is drawn first" {
  corners = points("0 0; 50 0; 50 70; 80 70; 64 35; 80 0; 120 0; 120 150; 0 150")
  var garment = Pattern.new()
  is_reversed = each(false, true)
  garment.add_piece("Legs", if is_reversed { corners.reversed() } else { corners })
  expect crowded(garment).is_empty()

  garment.set_margin(spot(0, each(3, 4)), 8)
  expect crowded(garment) == [if is_reversed { 7 } else { 2 }]
}

test "only the middle of an edge counts, and only the first edge that it faces" {
  expect crowded(one_piece("0 0; 50 0; 50 70; 58 70; 58 40; 120 40; 120 150; 0 150")) == [4]

  var tongued = one_piece("0 0; 50 0; 50 70; 63 70; 63 0; 64 0; 64 70; 120 70; 120 150; 0 150")
  tongued.set_margin(spot(0, 4), 0)
  tongued.set_margin(spot(0, 5), 20)
  expect crowded(tongued).is_empty()
}
