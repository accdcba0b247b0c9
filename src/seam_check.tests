import ./findings
import ./fixtures { bulge, sewn_panels, spot }
import ./units { Shift }

fn compare_all(garment: Pattern) -> List<List<Comparison>> {
  findings.by_size(garment).map(found => found.seams)
}

fn flags(garment: Pattern) -> List<Bool> { compare_all(garment).map(seams => seams[0].is_flagged) }

test "a mismatch is flagged in each size that has it, whichever edge is longer" {
  var garment = sewn_panels()
  expect flags(garment) == [false, false, false, false]

  garment.grade(spot(0, 2), none, Shift { x: 0, y: 2.5 })
  expect flags(garment) == [true, true, false, true]
  expect compare_all(garment).map(seams => seams[0].mismatch()) == [5, 2.5, 0, 2.5]
}

test "a mismatch in a middle size alone is found" {
  var garment = sewn_panels()
  garment.grade(spot(1, 3), 1, Shift { x: 0, y: 3 })
  garment.grade(spot(1, 3), 0, Shift { x: 0, y: -3 })
  expect flags(garment) == [false, true, false, false]
}

test "exactly the allowed amount passes, and a tenth more doesn't" {
  var garment = sewn_panels()
  garment.move_corner(spot(0, 2), Shift { x: 0, y: 2 })
  expect not flags(garment).has(true)

  garment.set_allowed_mismatch(spot(1, 3), 1.9)
  expect not flags(garment).has(false)
}

test "a curve is compared by its length, and not by the distance between its corners" {
  var garment = sewn_panels()
  garment.set_curve(spot(0, 1), bulge)
  expect compare_all(garment)[0] == [Comparison { first: 158.9, second: 150, is_flagged: true }]
}

test "margins don't enter into it" {
  var garment = sewn_panels()
  garment.set_margin(spot(0, 0), 30)
  garment.place_on_fold(spot(1, 2))
  expect compare_all(garment) == compare_all(sewn_panels())
}
