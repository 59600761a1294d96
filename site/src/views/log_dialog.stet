// The dialog in which someone pastes a log, or opens a file that holds one.
import uploads
import widgets/dialog
import ../state/draft

pub view LogDialog() {
  // This belongs to the view, so closing the dialog stops it.
  action open_files(files: List<File>) {
    restart if running

    await draft.open_files(files)
  }

  fn intercept_long_edit(event: TextEvent) {
    (start, end) = event.selection else return
    if draft.make_long_edit(start, end, event.text) { event.prevent_default() }
  }

  fn bring_back() {
    draft.bring_back()
    Window.focus("log")
  }

  <dialog.Dialog class="log-dialog" aria-label="Your log" on.close={draft.hide()}>
    <uploads.DropZone class="stack" on.files={open_files(value)}>
      <h2>"Your log"</h2>
      <Format/>
      if draft.is_too_long {
        <LongDraft/>
      } else {
        <draft.Field
          id="log"
          aria-label="Log"
          autofocus
          placeholder="12  Ana  Bo  A+Right  253.4"
          on.beforeinput={intercept_long_edit(event)}
        />
      }
      if draft.complaint is some(complaint) { <p class="alert danger" role="alert">{complaint}</p> }
      <div class="row">
        <uploads.FileButton multiple={false} on.files={open_files(value)}>
          "Open a file"
        </uploads.FileButton>
        <button disabled={not draft.is_blank} on.click={draft.fill_in_example()}>
          "Fill in an example"
        </button>
        if draft.has_last_log {
          <button disabled={not draft.is_blank} on.click={bring_back()}>
            "Bring back the last log"
          </button>
        }
        <button class="ghost end" on.click={draft.hide()}>"Cancel"</button>
        <button class="primary" disabled={draft.is_blank} on.click={draft.rebuild()}>
          "Rebuild the match"
        </button>
      </div>
    </uploads.DropZone>
  </dialog.Dialog>
}

// It stands in for the box, and still takes pastes, so that long logs can be joined.
view LongDraft() {
  fn append(event: TextEvent) {
    // A copied file comes with its name as text, and is the drop zone's to open. A spreadsheet's
    // cells come with a picture of themselves, but with HTML too.
    if event.text.is_empty() or (not event.files.is_empty() and event.html.is_empty()) { return }
    event.stop_propagation()
    draft.append(event.text)
  }

  <div
    id="log"
    class="long-log"
    role="group"
    aria-label="Log"
    tabindex="0"
    autofocus
    on.paste={append(event)}
  >
    <b>{draft.line_count.with_noun("line", "lines")}</b>
    <p class="hint">"This log is too long to edit here. Another paste is added to its end."</p>
    <button on.click={draft.clear()}>"Clear the log"</button>
  </div>
}

view Format() {
  <p>
    "Write a line for each input that reaches a machine: "
    <code>"tick from to buttons arrival_ms"</code>
    ". Split it by spaces, commas or tabs."
  </p>
  <ul class="hint">
    <li>
      "Join buttons with "
      <code>"+"</code>
      ", or write "
      <code>"-"</code>
      " for none. A bit mask works too."
    </li>
    <li>
      "The arrival is in milliseconds since the receiver ran tick 0, or else "
      <code>"lost"</code> "."
    </li>
    <li>
      "There are 60 ticks a second, unless a line such as "
      <code>"rate 30"</code>
      " says otherwise."
    </li>
    <li>"You can also drop a file here."</li>
  </ul>
}
