import icons { Icon }
import site
import ./views/rounds_screen { RoundsScreen }

const config = site.Config { base: "./" }

view Page() {
  <div class="shell">
    <header>
      <a class="brand" href="#prep"><Icon name={icons.notebook_pen}/>"Debate Round Diary"</a>
    </header>
    <main class="flow"><RoundsScreen/></main>
  </div>
}
