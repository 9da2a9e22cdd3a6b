// Why a command was refused. The client is sent the case's name.
pub type Refusal =
  | bad_command   // The line isn't a command.
  | out_of_range  // A number is outside its range, or something would leave the board.
  | too_small     // A new box or a selection would be under one unit across, or a box flat.
  | pen_is_up
  | pen_is_down
  | stroke_too_long
  | path_too_long
  | board_full
  | nothing_selected  // Nothing was selected, or all of it has been removed.
  | nothing_to_undo
  | nothing_to_redo
  | not_sent        // The client says that it saw a revision that it hasn't been sent.
  | too_far_behind  // The revision that it saw is no longer in the history.
