// Why a change that the user asked for wasn't made.
pub table Refusal     | message: Str {
  not_a_length        | "Type millimeters, with one decimal place at most, such as 12.5."
  not_two_lengths     | "Type two lengths with a space between them, such as 12.5 -3."
  off_the_board       | "That's off the board, which reaches 2000 mm each way."
  blank_name          | "It needs a name."
  too_few_corners     | "A piece needs at least three corners."
  size_name_taken     | "Another size has that name, or one with the same letters and digits."
  removes_base        | "That's the base size. Make another size the base first."
  edge_has_no_length  | "That edge has no length. Move its corners apart first."
  handle_too_far      | "A handle can't reach further than twice the distance between the corners."
  same_edge           | "An edge can't be sewn to itself."
  run_length          | "A run has from 1 to 20 edges."
  edge_is_paired      | "That edge is in a seam. Unpair it first."
  edge_is_not_paired  | "That edge isn't in a seam. Pair it first."
  fold_is_not_sewn    | "That edge is on a fold, so it isn't sewn."
  fold_has_no_margin  | "An edge on a fold never gets a margin."
  seam_needs_margin   | "A seam needs a margin of more than 0."
  notch_count         | "A seam has from 0 to 99 notches."
  fold_has_no_notch   | "An edge on a fold can't have notches."
  notch_needs_partner | "That edge is in a seam, whose notches have to match. Use + and - for those."
  not_notch_percents  | "Type whole numbers from 1 to 99 with spaces between them, or 0 alone."
  too_many_placed     | "You can place up to ten notches on an edge."
  not_a_percent       | "Type a whole number from 50 to 300."
  fold_is_straight    | "A fold has to be straight."
  corner_is_in_seam   | "An edge at that corner is in a seam. Unpair it first."
  corner_ends_fold    | "An edge at that corner is on a fold. Take it off the fold first."
  nothing_to_undo     | "There's nothing to undo."
  nothing_to_redo     | "There's nothing to redo."
  not_four_lengths    | "Type four lengths, two for each handle."
  only_one_size       | "There's only one size. Add another with ( or )."
  not_one_length      | "Type one length, of 0 or more."
  nothing_to_print    | "There's nothing to print yet."
}
