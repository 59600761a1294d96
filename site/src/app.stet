import widgets/tooltips
import ./views/log_dialog { LogDialog }
import ./views/masthead { Masthead }
import ./views/overview { Overview }
import ./views/timeline { Timeline }

view Page() {
  <main class="dark">
    <Masthead/>
    <Overview/>
    <Timeline/>
    if log_dialog.is_open { <LogDialog/> }
    <tooltips.Tooltips/>
  </main>
}
