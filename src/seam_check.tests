import ./findings
import ./fixtures { bulge, points, sewn_panels, spot, two_panels }
import ./units { Shift }

fn compare_all(garment: Pattern) -> List<List<Comparison>> {
  findings.by_size(garment).map(found => found.seams)
}

fn flags(garment: Pattern) -> List<Bool> { compare_all(garment).map(seams => seams[0].is_flagged) }

test "a mismatch is flagged in each size that has it, whichever edge is longer" {
  var garment = sewn_panels()
  expect flags(garment) == [false, false, false, false]

  garment.grade(spot(0, 2), none, Shift { x: 0, y: 2.5 })
  expect flags(garment) == [true, true, false, true]
  expect compare_all(garment).map(seams => seams[0].mismatch()) == [5, 2.5, 0, 2.5]
}

test "a mismatch in a middle size alone is found" {
  var garment = sewn_panels()
  garment.grade(spot(1, 3), 1, Shift { x: 0, y: 3 })
  garment.grade(spot(1, 3), 0, Shift { x: 0, y: -3 })
  expect flags(garment) == [false, true, false, false]
}

test "exactly the allowed amount passes, and a tenth more doesn't" {
  var garment = sewn_panels()
  garment.move_corner(spot(0, 2), Shift { x: 0, y: 2 })
  expect not flags(garment).has(true)

  garment.set_allowed_mismatch(spot(1, 3), 1.9)
  expect not flags(garment).has(false)
}

test "a curve is compared by its length, and not by the distance between its corners" {
  var garment = sewn_panels()
  garment.set_curve(spot(0, 1), bulge)
  expect compare_all(garment)[0] == [Comparison { band: 158.9, wanted: 150, is_flagged: true }]
}

test "margins don't enter into it" {
  var garment = sewn_panels()
  garment.set_margin(spot(0, 0), 30)
  garment.place_on_fold(spot(1, 2))
  expect compare_all(garment) == compare_all(sewn_panels())
}

test "a run is as long as its edges are shown to be, counting repeats" {
  var garment = two_panels()
  garment.set_curve(spot(1, 1), bulge)
  garment.pair(spot(0, 0), [spot(1, 1), spot(1, 0)] + List.filled(18, spot(1, 1)))
  expect compare_all(garment)[0] == [Comparison { band: 100, wanted: 3119.1, is_flagged: true }]

  // Rounding each edge's half would give 1560.5.
  garment.set_percent(spot(0, 0), 50)
  expect compare_all(garment)[0][0].wanted == 1559.6
}

test "the wanted length is the percent of the run, with a half rounded up" {
  (width, percent, wanted) =
    each(("50.5", 150, "75.8"), ("50.3", 150, "75.5"), ("50.1", 51, "25.6"), ("50.1", 149, "74.6"))
  var garment = two_panels()
  garment.add_piece("Hem", points("0 0; {width} 0; 0 50"))
  garment.pair(spot(0, 0), [spot(2, 0)])
  garment.set_percent(spot(2, 0), percent)
  expect compare_all(garment)[0][0].wanted.text() == wanted
}
