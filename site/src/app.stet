import widgets/tooltips
import ./views/board { Board }
import ./views/masthead { Masthead }
import ./views/notebook { Notebook }

view Page() {
  <main class="light">
    <Masthead/>
    <Notebook/>
    <Board/>
    <tooltips.Tooltips/>
  </main>
}
