// The controls along the bottom of the page.
import ./tray { Advice, Tray }

pub view Bench() {
  <div class="bench"><Tray/></div>
  <Advice/>
}
