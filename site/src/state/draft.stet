// The log that's being pasted, whether its dialog is open, and why a log was last refused there.
import extra/code_view { CodeField, Mark }
import ../logs/cutting { lines_of }
import ../logs/example { example_log }
import ../logs/log { MatchLog }
import ../logs/problem { Problem }
import ../logs/reader { read_log }
import ./opening

// The browser lays out all that's in the box at each key, so a longer draft is only counted.
const most_lines_to_edit = 5000
const most_bytes_to_edit = 250_000

pub var is_shown = false

// It outlasts the dialog, so that a stray click doesn't lose it.
var text = ""

// The last draft that was rebuilt. It's kept out of the box, or the next paste would be added to
// it.
var last_rebuilt: Text? = none

pub live has_last_log = @last_rebuilt is not none
pub live is_blank = @text.is_blank()
pub live is_too_long = is_too_long_to_edit(@text)
pub live line_count = lines_of(@text).size

type Refusal =
  | of_draft(text: Text, problem: Problem)
  | of_file(name: Text, problem: Problem)
  | of_several_files

var last_refusal: Refusal? = none

// A problem with the draft no longer applies once that has been edited.
live refusal: Refusal? = if @last_refusal is some(:of_draft(refused, _)) and refused != @text {
  none
} else {
  @last_refusal
}

pub live complaint: Text? = @refusal.map(reason => match reason {
  :of_draft(_, problem) => problem.describe()
  :of_file(name, problem) => "{name} wasn't opened. {problem.describe()}"
  :of_several_files =>
    "Open one file at a time. To see several machines together, join their logs into one."
})

// The line that's at fault, if there is one.
live marks: List<Mark> = match @refusal {
  some(:of_draft(_, problem)) if problem.line is some(line) => [
    Mark { line, start: 0, end: lines_of(@text)[line - 1].size },
  ]
  else => []
}

// This is here because only a var's own file can tie a field to it.
pub view Field(...CodeField) {
  // The dialog gives it all its other attributes.
  <CodeField value={edit @text} marks={@marks} .../>
}

pub fn show() {
  @last_refusal = none
  @is_shown = true
}

pub fn hide() { @is_shown = false }

fn is_too_long_to_edit(edited: Str) -> Bool {
  edited.size > most_bytes_to_edit or lines_of(edited).size > most_lines_to_edit
}

// Makes an edit that would leave the draft too long, so that the browser never lays it out. Returns
// false for any other, which is left to the box.
pub fn make_long_edit(start: Size, end: Size, inserted: Str) -> Bool {
  edited = "{@text[..start]}{inserted}{@text[end..]}"
  if not is_too_long_to_edit(edited) { return false }
  @text = edited
  true
}

pub fn append(pasted: Str) {
  if not @text.ends_with("\n") { @text.push('\n') }
  @text.add(pasted)
}

pub fn clear() { @text = "" }

pub fn fill_in_example() { @text = example_log }

pub fn bring_back() {
  if @last_rebuilt is some(rebuilt) { @text = rebuilt }
}

pub fn rebuild() {
  found = read_log(@text) catch problem {
    @last_refusal = :of_draft(@text, problem)
    return
  }

  opening.open(:given("Pasted log"), found)
  @last_rebuilt = @text
  clear()
  hide()
}

// A file leaves the draft as it was, whether it opens or not.
pub fn open_files(files: [File]) {
  if files.size > 1 {
    @last_refusal = :of_several_files
    return
  }

  file = files.first() else return
  name = Files.name(file)
  found = (await read_file(file)) catch problem {
    @last_refusal = :of_file(name, problem)
    return
  }

  opening.open(:given(name), found)
  hide()
}

fn read_file(file: File) -> MatchLog {
  content = (await Files.read_text(file))
    else fail Problem { line: none, message: "It isn't UTF-8 text." }
  read_log(content)
}
