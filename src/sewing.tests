const side = EdgeId(1)
const other_side = EdgeId(2)
const center = EdgeId(3)
const hem = EdgeId(4)

fn one_seam_and_a_fold() -> Sewing {
  var sewing = Sewing.new()
  sewing.pair(side, [other_side])
  sewing.place_on_fold(center)
  sewing
}

test "an edge is in one seam or on a fold, and never both" {
  var sewing = one_seam_and_a_fold()
  expect sewing.pair(hem, [hem]) fails :same_edge
  expect sewing.pair(hem, [other_side]) fails :edge_is_paired
  expect sewing.pair(center, [hem]) fails :fold_is_not_sewn
  expect sewing.place_on_fold(side) fails :edge_is_paired
}

test "a margin set on one edge of a seam is its partner's too" {
  var sewing = one_seam_and_a_fold()
  sewing.set_margin(side, 4)
  sewing.set_usual_margin(8)
  expect [side, other_side, center, hem].map(edge => sewing.margin(edge)) == [4, 4, 0, 8]

  sewing.set_margin(other_side, none)
  expect sewing.margin(side) == 8
}

test "a free edge may have no margin, a sewn one must, and a fold can't" {
  var sewing = one_seam_and_a_fold()
  sewing.set_margin(hem, 0)
  expect sewing.margin(hem) == 0
  expect sewing.set_margin(side, 0) fails :seam_needs_margin
  expect sewing.set_usual_margin(0) fails :seam_needs_margin
  expect sewing.set_margin(center, 6) fails :fold_has_no_margin
}

test "notches come and go on both edges together" {
  var sewing = one_seam_and_a_fold()
  sewing.add_notches(side, 1)
  expect sewing.notch_count(other_side) == 2
  expect sewing.add_notches(side, -3) fails :notch_count
  expect sewing.add_notches(hem, 1) fails :edge_is_not_paired

  sewing.release(other_side)
  expect sewing.notch_count(side) == 0
}

test "a seam that was saved with its edges' old margins doesn't give them back" {
  var sewing = json.decode_saved<Sewing>(
    `{"seams":[{"band":1,"run":[2]}],"free_margins":[[1,0],[2,15],[4,10]]}`
  )
  sewing.release(each(side, other_side))
  expect [side, other_side, hem].map(edge => sewing.margin(edge)) == [6, 6, 10]
}

const band = EdgeId(5)
const neck = EdgeId(6)

test "a run has 1 to 20 free edges, which may repeat, and never its own band" {
  var sewing = one_seam_and_a_fold()
  expect sewing.pair(band, [hem, band]) fails :same_edge
  expect sewing.pair(band, [hem, other_side]) fails :edge_is_paired
  expect sewing.pair(band, [hem, center]) fails :fold_is_not_sewn
  expect sewing.pair(band, List.filled(each(0, 21), hem)) fails :run_length

  sewing.pair(band, List.filled(19, hem) + [neck])
  expect sewing.pair(neck, [EdgeId(7)]) fails :edge_is_paired
}

test "all of a seam's edges share its margin, and releasing any gives them all the usual one" {
  var sewing = Sewing.new()
  edges = [band, hem, neck]
  for edge in edges { sewing.set_margin(edge, 15) }
  sewing.pair(band, [hem, neck, hem])
  sewing.set_margin(edges[each(0..3)], 4)
  expect edges.map(edge => sewing.margin(edge)) == [4, 4, 4]

  sewing.release(edges[each(0..3)])
  expect sewing == Sewing.new()
}

test "placed notches are kept smallest first, once each, and replace those before" {
  var sewing = one_seam_and_a_fold()
  sewing.place_notches(hem, [75, 25, 25])
  expect sewing.placed_on(hem) == [25, 75] and sewing.placed_on(neck) == []
  sewing.place_notches(hem, [10])
  expect sewing.placed_on(hem) == [10]
  sewing.place_notches(hem, [])
  expect sewing == one_seam_and_a_fold()
}

test "an edge takes ten placed notches, not counting repeats" {
  var sewing = Sewing.new()
  sewing.place_notches(hem, [1, 2, 3, 4, 5, 6, 7, 8, 9, 99, 1])
  expect sewing.place_notches(hem, [1, 2, 3, 4, 5, 6, 7, 8, 9, 10, 11]) fails :too_many_placed
  expect sewing.placed_on(hem) == [1, 2, 3, 4, 5, 6, 7, 8, 9, 99]
}

test "no notch is placed on a fold or a sewn edge, or stays on an edge that becomes one" {
  var sewing = one_seam_and_a_fold()
  expect sewing.place_notches(center, [20]) fails :fold_has_no_notch
  expect sewing.place_notches(each(side, other_side), [20]) fails :notch_needs_partner

  edges = [band, neck, hem, EdgeId(7)]
  for edge in edges { sewing.place_notches(edge, [20]) }
  expect sewing.pair(band, [neck, center]) fails :fold_is_not_sewn
  expect sewing.placed_notches.size == 4

  sewing.pair(band, [neck])
  sewing.place_on_fold(hem)
  expect sewing.placed_notches.keys() == [EdgeId(7)]
}

expect [0, 25, 26, 701, 702].map(i => letter(i)) == ["A", "Z", "AA", "ZZ", "AAA"]
