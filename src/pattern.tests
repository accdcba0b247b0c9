import ./fixtures { bulge, points, sewn_panels, spot, two_panels }

test "a piece needs three corners" {
  var pattern = Pattern.new()
  expect pattern.add_piece("Strap", points("0 0; 10 0")) fails :too_few_corners
}

test "no two edges share an id, even after a piece is removed" {
  var pattern = two_panels()
  pattern.remove_piece(0)
  pattern.add_piece("Hat", points("0 0; 50 0; 60 40; 25 70; -10 40"))
  expect Set.of(edge_ids(pattern.pieces)).size == 9
}

test "a corner moves in every size, or in none" {
  var pattern = two_panels()
  pattern.move_corner(spot(0, 1), Shift { x: 5, y: -0.5 })
  expect pattern.move_corner(spot(0, 1), Shift { x: 1900, y: 0 }) fails :off_the_board
  expect pattern.corner(spot(0, 1)).places == List.filled(4, Point { x: 105, y: -0.5 })
}

test "a graded corner stays put in the base size, and moves from there both ways" {
  var pattern = two_panels()
  pattern.grade(spot(0, 2), none, Shift { x: 5, y: 10 })
  expect pattern.corner(spot(0, 2)).places == points("90 130; 95 140; 100 150; 105 160")

  pattern.grade(spot(0, 2), 0, Shift { x: 2.5, y: 0 })
  expect pattern.corner(spot(0, 2)).places == points("92.5 140; 95 140; 100 150; 105 160")
}

test "a grade that would leave the board in any size changes nothing" {
  var pattern = two_panels()
  expect pattern.grade(spot(0, 0), none, Shift { x: 1001, y: 0 }) fails :off_the_board
  expect pattern == two_panels()
}

test "a new size carries on the step next to it" {
  var pattern = two_panels()
  pattern.grade(spot(0, 1), 0, Shift { x: 3, y: 0 })
  pattern.grade(spot(0, 1), 2, Shift { x: 7, y: 0 })
  pattern.add_size(:smallest, "400 g")
  pattern.add_size(:largest, "Newborn")
  expect pattern.corner(spot(0, 1)).places == points("94 0; 97 0; 100 0; 100 0; 107 0; 114 0")
  expect pattern.sizes[pattern.base] == "1500 g"
}

test "removing a size leaves the others as they were, down to the base size alone" {
  var pattern = two_panels()
  pattern.grade(spot(0, 1), none, Shift { x: 5, y: 0 })
  pattern.remove_size(1)
  expect pattern.corner(spot(0, 1)).places == points("90 0; 100 0; 105 0")

  pattern.remove_size(0)
  pattern.remove_size(1)
  expect pattern.sizes == ["1500 g"] and pattern.remove_size(0) fails :removes_base

  pattern.add_size(:smallest, "Tiny")
  expect pattern.corner(spot(0, 1)).places == points("100 0; 100 0")
}

test "no two sizes would be printed to the same file" {
  var pattern = two_panels()
  expect file_word("../Größe 1.5/2 kg") == "..-größe-1.5-2-kg"
  expect pattern.add_size(:largest, "500 G") fails :size_name_taken
  expect pattern.rename_size(1, "<500 g") fails :size_name_taken
  pattern.rename_size(0, "<500 g")
}

test "splitting a curve keeps its length, and the new corner is graded with its neighbors" {
  var pattern = two_panels()
  pattern.grade(spot(0, 2), none, Shift { x: 0, y: 20 })
  pattern.set_curve(spot(0, 1), bulge)
  expect pattern.pieces[0].edge_length(1, 2) == 158.9

  pattern.split_edge(spot(0, 1))
  expect pattern.corner(spot(0, 2)).places == points("116.5 55; 119.5 65; 122.5 75; 125.5 85")
  expect pattern.pieces[0].edge_length(each(1, 2), 2) == 79.4
}

test "removing a corner joins its neighbors with a straight edge, down to three corners" {
  var pattern = two_panels()
  pattern.set_curve(spot(0, 3), bulge)
  pattern.remove_corner(spot(0, 0))
  expect pattern.pieces[0].edge_length(2, 0) == 180.3
  expect pattern.remove_corner(spot(0, 0)) fails :too_few_corners
}

test "a seam stays on its edges as other corners and pieces come and go" {
  var pattern = sewn_panels()
  pattern.add_piece("Cuff", points("0 0; 50 0; 0 20"))
  pattern.pair(spot(2, 0), [spot(1, 2)])
  pattern.split_edge(spot(1, 0))
  pattern.remove_piece(0)
  [seam] = pattern.sewing.seams else panic("only the Front's seam goes")
  expect pattern.edge_name(seam.band) == "Cuff 1-2" and pattern.edge_names(seam.run) == "Back 4-5"
}

test "a sewn edge isn't split or merged" {
  var pattern = sewn_panels()
  expect pattern.split_edge(spot(0, 1)) fails :edge_is_paired
  expect pattern.remove_corner(spot(0, each(1, 2))) fails :corner_is_in_seam
}

test "a fold is straight, and both halves of a split one are folds" {
  var pattern = two_panels()
  pattern.set_curve(spot(0, 1), bulge)
  expect pattern.place_on_fold(spot(0, 1)) fails :fold_is_straight

  pattern.place_on_fold(spot(0, 3))
  expect pattern.set_curve(spot(0, 3), bulge) fails :fold_is_straight
  pattern.split_edge(spot(0, 3))
  expect pattern.sewing.folds.has(pattern.edge_at(spot(0, each(3, 4))))
}

test "no edge of a run is split, merged or folded, and removing any of its pieces ends the seam" {
  var pattern = two_panels()
  pattern.add_piece("Band", points("0 0; 200 0; 200 20; 0 20"))
  pattern.pair(spot(2, 0), [spot(0, 0), spot(1, 0)])
  index = each(0..3)
  expect pattern.split_edge(spot(index, 0)) fails :edge_is_paired
  expect pattern.remove_corner(spot(index, each(0, 1))) fails :corner_is_in_seam
  expect pattern.place_on_fold(spot(index, 0)) fails :edge_is_paired

  pattern.remove_piece(index)
  expect pattern.sewing == Sewing.new()
}

fn Pattern.all_placed(self, index: Size) -> List<List<NotchPercent>> {
  @pieces[index].corners.map(corner => @sewing.placed_on(corner.edge))
}

fn notched_panels() -> Pattern {
  var pattern = two_panels()
  for corner in 0..4 { pattern.place_notches(spot(0, corner), [10 + corner]) }
  pattern
}

test "splitting an edge, or removing either of its corners, takes off just its placed notches" {
  var split = notched_panels(), second = notched_panels(), first = notched_panels()
  split.split_edge(spot(0, 0))
  expect split.all_placed(0) == [[], [], [11], [12], [13]]
  second.remove_corner(spot(0, 1))
  expect second.all_placed(0) == [[], [12], [13]]
  first.remove_corner(spot(0, 0))
  expect first.all_placed(0) == [[11], [12], []]
}

test "a new edge doesn't get the placed notches of a removed one whose id it has" {
  var pattern = notched_panels()
  pattern.remove_piece(0)
  pattern.add_piece("Front", points("0 0; 100 0; 100 150; 0 150"))
  expect pattern.all_placed(1) == [[], [], [], []]
}
