import ./fixtures { points, spot, two_panels }

test "a piece needs three corners" {
  var pattern = Pattern.new()
  expect pattern.add_piece("Strap", points("0 0; 10 0")) fails :too_few_corners
}

test "no two edges share an id, even after a piece is removed" {
  var pattern = two_panels()
  pattern.remove_piece(0)
  pattern.add_piece("Hat", points("0 0; 50 0; 60 40; 25 70; -10 40"))
  expect Set.of(edge_ids(pattern.pieces)).size == 9
}

test "a corner moves in every size, or in none" {
  var pattern = two_panels()
  pattern.move_corner(spot(0, 1), Shift { x: 5, y: -0.5 })
  expect pattern.move_corner(spot(0, 1), Shift { x: 1900, y: 0 }) fails :off_the_board
  expect pattern.corner(spot(0, 1)).places == List.filled(4, Point { x: 105, y: -0.5 })
}
