// Why a run is refused: something is wrong in the budget file, or in a folder that it names.

// `line` is a line of the budget file, or none if no one line is to blame.
pub data Mistake { line: Int?, message: Text }
