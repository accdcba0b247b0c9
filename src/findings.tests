import ./example
import ./fixtures { spot }
import ./units { Shift }

test "the example gown is sound in every size" {
  expect by_size(example.gown()).map(found => found.flagged_letters()) == [[], [], [], []]
  expect by_size(example.gown()).all(found => found.is_sound())
}

test "one wrong grade flags both seams at that corner, and then spoils the piece" {
  var gown = example.gown()
  gown.grade(spot(0, 3), 2, Shift { x: 5, y: 50 })
  gown.grade(spot(0, 3), 0, Shift { x: 90, y: 20 })
  found = by_size(gown)
  expect found.map(each => each.is_sound()) == [false, true, true, false]
  expect found[3].flagged_letters() == ["B", "C"] and found[3].first_fault(gown) is none
  expect found[0].first_fault(gown) == "Front: its outline touches or crosses itself"
}
