import widgets/tooltips
import ./views/inspector { Inspector }
import ./views/log_dialog { LogDialog }
import ./views/masthead { Masthead }
import ./views/overview { Overview }
import ./views/timeline { Timeline }
import ./views/tradeoff { Tradeoff }

view Page() {
  <main class="dark">
    <Masthead/>
    <Overview/>
    <div class="workbench">
      <Timeline/>
      <aside><Tradeoff/></aside>
      <Inspector/>
    </div>
    if log_dialog.is_open { <LogDialog/> }
    <tooltips.Tooltips/>
  </main>
}
