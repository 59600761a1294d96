// The dialog in which someone pastes a log, or opens a file that holds one.
import uploads
import extra/code_view { CodeField, Mark }
import widgets/dialog
import ../logs/cutting { lines_of }
import ../logs/example { example_log }
import ../logs/log { MatchLog }
import ../logs/problem { Problem }
import ../logs/reader { read_log }
import ../state/opening

// The browser lays out all that's in the box at each key, so a longer draft is only counted.
const most_lines_to_edit = 5000
const most_bytes_to_edit = 250_000

pub var is_open = false

// The draft outlasts the dialog, so that a stray click doesn't lose it.
var draft = ""

// The last draft that was rebuilt. It's kept out of the box, or the next paste would be added to
// it.
var last_rebuilt: Text? = none

// Why a log was refused. A problem with the draft no longer applies once that has been edited.
type Refusal =
  | of_draft(text: Text, problem: Problem)
  | of_file(name: Text, problem: Problem)
  | of_several_files

var refusal: Refusal? = none

live complaint: Text? = match @refusal {
  some(:of_draft(text, problem)) if text == @draft => describe(problem)
  some(:of_file(name, problem)) => "{name} wasn't opened. {describe(problem)}"
  some(:of_several_files) =>
    "Open one file at a time. To see several machines together, join their logs into one."
  else => none
}

live marks: List<Mark> = match @refusal {
  some(:of_draft(text, problem)) if text == @draft and problem.line is some(line) => [
    Mark { line, start: 0, end: lines_of(text)[line - 1].size },
  ]
  else => []
}

fn describe(problem: Problem) -> Text {
  if problem.line is some(line) { "Line {line}: {problem.message}" } else { problem.message }
}

pub fn show() {
  @refusal = none
  @is_open = true
}

fn is_too_long_to_edit(text: Str) -> Bool {
  text.size > most_bytes_to_edit or lines_of(text).size > most_lines_to_edit
}

// An edit that makes the draft too long is made here, before the browser can lay it out.
fn intercept_long_edit(event: TextEvent) {
  (start, end) = event.selection else return
  edited = "{@draft[..start]}{event.text}{@draft[end..]}"
  if not is_too_long_to_edit(edited) { return }
  event.prevent_default()
  @draft = edited
}

fn open_draft() {
  found = read_log(@draft) catch problem {
    @refusal = :of_draft(@draft, problem)
    return
  }

  opening.open(:given("Pasted log"), found)
  @last_rebuilt = @draft
  @draft = ""
  @is_open = false
}

fn bring_back(text: Str) {
  @draft = text
  Window.focus("log")
}

fn read_file(file: File) -> MatchLog {
  text = (await Files.read_text(file))
    else fail Problem { line: none, message: "It isn't UTF-8 text." }
  read_log(text)
}

pub view LogDialog() {
  // This belongs to the view, so closing the dialog stops it.
  action open_file(files: List<File>) {
    restart if running

    if files.size > 1 {
      @refusal = :of_several_files
      return
    }

    file = files.first() else return
    name = Files.name(file)
    found = (await read_file(file)) catch problem {
      @refusal = :of_file(name, problem)
      return
    }

    opening.open(:given(name), found)
    @is_open = false
  }

  <dialog.Dialog class="log-dialog" aria-label="Your log" on.close={@is_open = false}>
    <uploads.DropZone class="stack" on.files={open_file(value)}>
      <h2>"Your log"</h2>
      <Format/>
      if is_too_long_to_edit(@draft) {
        <LongDraft/>
      } else {
        <CodeField
          id="log"
          aria-label="Log"
          autofocus
          placeholder="12  Ana  Bo  A+Right  253.4"
          value={edit @draft}
          marks={@marks}
          on.beforeinput={intercept_long_edit(event)}
        />
      }
      if @complaint is some(complaint) { <p class="alert danger" role="alert">{complaint}</p> }
      <div class="row">
        <uploads.FileButton multiple={false} on.files={open_file(value)}>
          "Open a file"
        </uploads.FileButton>
        <button disabled={not @draft.is_blank()} on.click={@draft = example_log}>
          "Fill in an example"
        </button>
        if @last_rebuilt is some(text) {
          <button disabled={not @draft.is_blank()} on.click={bring_back(text)}>
            "Bring back the last log"
          </button>
        }
        <button class="ghost end" on.click={@is_open = false}>"Cancel"</button>
        <button class="primary" disabled={@draft.is_blank()} on.click={open_draft()}>
          "Rebuild the match"
        </button>
      </div>
    </uploads.DropZone>
  </dialog.Dialog>
}

// It stands in for the box, and still takes pastes, so that long logs can be joined.
view LongDraft() {
  fn append(event: TextEvent) {
    // A copied file comes with its name as text, and is the drop zone's to open. A spreadsheet's
    // cells come with a picture of themselves, but with HTML too.
    if event.text.is_empty() or (not event.files.is_empty() and event.html.is_empty()) { return }
    event.stop_propagation()
    if not @draft.ends_with("\n") { @draft.push('\n') }
    @draft.add(event.text)
  }

  <div
    id="log"
    class="long-log"
    role="group"
    aria-label="Log"
    tabindex="0"
    autofocus
    on.paste={append(event)}
  >
    <b>{lines_of(@draft).size.with_noun("line", "lines")}</b>
    <p class="hint">"This log is too long to edit here. Another paste is added to its end."</p>
    <button on.click={@draft = ""}>"Clear the log"</button>
  </div>
}

view Format() {
  <p>
    "Write a line for each input that reaches a machine: "
    <code>"tick from to buttons arrival_ms"</code>
    ". Split it by spaces, commas or tabs."
  </p>
  <ul class="hint">
    <li>
      "Join buttons with "
      <code>"+"</code>
      ", or write "
      <code>"-"</code>
      " for none. A bit mask works too."
    </li>
    <li>
      "The arrival is in milliseconds since the receiver ran tick 0, or else "
      <code>"lost"</code> "."
    </li>
    <li>
      "There are 60 ticks a second, unless a line such as "
      <code>"rate 30"</code>
      " says otherwise."
    </li>
    <li>"You can also drop a file here."</li>
  </ul>
}
