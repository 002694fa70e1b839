import ./rules/sketch { street_of }
import ./views/board { Board }

view Page() {
  <main class="light">
    <h1>"Too Many Zucchini"</h1>
    <Board street={street_of("z|G|U#F+P\n- + # - -\nt|.|K|c|p\n====+====\n*|S|B|.|~")}/>
  </main>
}
