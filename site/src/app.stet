import ./views/log_dialog { LogDialog }
import ./views/masthead { Masthead }
import ./views/overview { Overview }

view Page() {
  <main class="dark">
    <Masthead/>
    <Overview/>
    if log_dialog.is_open { <LogDialog/> }
  </main>
}
