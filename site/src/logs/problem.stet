// Why a log was refused. `line` counts from 1, and is none if the problem is with the whole log.
pub data Problem { line: Size?, message: Text }

pub fn Problem.describe(self) -> Text {
  if @line is some(line) { "Line {line}: {@message}" } else { @message }
}
