test "a position is two lengths, with a point or a comma for tenths" {
  expect read_point(" 12.5  -3 ") == Point { x: 12.5, y: -3 }
  expect read_point("12,5, 3") == Point { x: 12.5, y: 3 }
  expect read_point("2,5") fails :not_two_lengths
  expect read_point(each("", "1", "1 2 3")) fails :not_two_lengths
}

test "a length is never rounded or guessed" {
  expect read_lengths(each("1.25", "1cm", "NaN", "-", ",")) fails :not_a_length
}

test "a position has to be on the board" {
  expect read_point("2000 -2000") == Point { x: 2000, y: -2000 }
  expect read_point(each("2000.1 0", "0 -2000.1", "99999999999 0")) fails :off_the_board
}

test "what's shown can be typed back" (point: Point, shift: Shift) {
  expect read_point("{point}") == point and read_shift("{shift}") == shift
}
