// A mistake in a plan, in words for the planner. It has no line if it's about the whole file.
pub data Problem { line: Int?, message: Text }
