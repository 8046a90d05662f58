import ./rules/puzzle { Puzzle }

// What the page shows of a plate or a new street.
pub data Scene { title: Text, note: Text, puzzle: Puzzle }
