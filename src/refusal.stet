// Why a request was refused. The client gets the case's name and its explanation.
pub table Refusal      | explanation: Str {
  bad_request          | "That isn't a request."
  not_joined           | "Begin by joining with your token."
  try_later            | "There have been too many tries. Wait a little."
  too_many_connections | "You have as many connections as a neighbor may. Close one first."
  not_allowed          | "Your role doesn't allow that."
  no_such_revision     | "There has been no such revision."
  no_such_block        | "There is no block of that name."
  stale                | "That has changed since the revision that you saw."
  name_taken           | "There is already a block of that name."
  too_many_blocks      | "The building has as many blocks as it may."
  nothing_close        | "No wall is too close to your boundary."
  outside_plot         | "A block beside you is outside the plot, which no agreement can excuse."
  no_agreement         | "You have no agreement that stands."
  nothing_to_undo      | "There is no change left to undo."
  unavailable          | "The change couldn't be saved, and wasn't made."
}
