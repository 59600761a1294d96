import ./views/masthead { Masthead }
import ./views/overview { Overview }

view Page() {
  <main class="dark">
    <Masthead/>
    <Overview/>
  </main>
}
