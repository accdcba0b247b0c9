// Why a change that the user asked for wasn't made.
pub table Refusal    | message: Str {
  not_a_length       | "Type millimeters, with one decimal place at most, such as 12.5."
  not_two_lengths    | "Type two lengths with a space between them, such as 12.5 -3."
  off_the_board      | "That's off the board, which reaches 2000 mm each way."
  blank_name         | "It needs a name."
  too_few_corners    | "A piece needs at least three corners."
  size_name_taken    | "Another size has that name, or one with the same letters and digits."
  removes_base       | "That's the base size. Make another size the base first."
  edge_has_no_length | "That edge has no length. Move its corners apart first."
  handle_too_far     | "A handle can't reach further than twice the distance between the corners."
}
