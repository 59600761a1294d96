import widgets/shortcuts
import widgets/tooltips
import ./state/commands
import ./state/draft
import ./views/help { Help }
import ./views/inspector { Inspector }
import ./views/link_table { LinkTable }
import ./views/log_dialog { LogDialog }
import ./views/masthead { Masthead }
import ./views/overview { Overview }
import ./views/timeline { Timeline }
import ./views/tradeoff { Tradeoff }

view Page() {
  var listener = shortcuts.Listener()

  <main
    class="dark"
    on.keydown={if @listener.press(event, commands.all) is some(command) { commands.run(command) }}
  >
    <Masthead/>
    <Overview/>
    <div class="workbench">
      <Timeline/>
      <aside><Tradeoff/><LinkTable/></aside>
      <Inspector/>
    </div>
    if draft.is_shown { <LogDialog/> }
    if commands.shows_help { <Help/> }
    <tooltips.Tooltips/>
  </main>
}
