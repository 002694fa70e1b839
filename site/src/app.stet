import widgets/toasts
import widgets/tooltips
import ./views/bench { Bench }
import ./views/board { Board }
import ./views/masthead { Masthead }
import ./views/notebook { Notebook }

view Page() {
  <main class="light">
    <Masthead/>
    <Notebook/>
    <Bench/>
    <Board/>
    <toasts.ToastList/>
    <tooltips.Tooltips/>
  </main>
}
