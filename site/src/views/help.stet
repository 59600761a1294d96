import widgets/dialog
import widgets/shortcuts
import ../state/commands

pub view Help() {
  <dialog.Dialog aria-label="How rollback works" on.close={commands.close_help()}>
    <div class="stack">
      <h2 tabindex="-1" autofocus>"How rollback works"</h2>
      <p>
        "A machine doesn't wait for the other players. It " <b>"guesses"</b>
        " that they're still holding the same buttons, and runs the tick."
      </p>
      <p>
        "If a late input differs from its guess, the machine " <b>"rewinds"</b>
        " to the earliest wrong tick, and replays up to the present. Each arc is one rewind."
      </p>
      <p>
        "A tick is " <b>"confirmed"</b>
        " once every player's inputs up to it have arrived. No rewind can reach it after that."
      </p>
      <p>
        "A machine that's still waiting for an input as old as the " <b>"rollback window"</b>
        " is over it, and a real game would freeze. An unbroken run of such ticks is an "
        <b>"overrun"</b> "."
      </p>
      <shortcuts.Sheet commands={commands.all}/>
      <button on.click={commands.close_help()}>"Close"</button>
    </div>
  </dialog.Dialog>
}
