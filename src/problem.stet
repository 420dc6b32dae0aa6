import ./grid { Position }

// Something in the manual that its writer has to mend.
pub data Problem { at: Position, message: Text }

// Lines and columns count from 1, as an editor's do.
pub fn Problem.describe(self) -> Text { "{@at.row + 1}:{@at.column + 1}: {@message}" }
