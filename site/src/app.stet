import icons { Icon }
import ./views/practice_screen { PracticeScreen }

view Page() {
  <div class="shell">
    <header>
      <a class="brand" href="?"><Icon name={icons.land_plot}/>"Where My Golf Strokes Go"</a>
    </header>
    <main class="flow"><PracticeScreen/></main>
  </div>
}
