// The frame of the page.
import ./views/rulebook { RulebookEditor }
import ./views/winners { Winners }

view Page() {
  <header class="cover">
    <hgroup>
      <h1>"Yearbook Award Rule Builder"</h1>
      <p>"Write the rules for the class vote, and see who ends up with each title."</p>
    </hgroup>
  </header>
  <main class="desk">
    <RulebookEditor/>
    <section class="sheet results"><Winners/></section>
  </main>
}
