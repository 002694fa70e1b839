// The latest news, such as what became of a piece, and a link to copy by hand. These are toasts,
// but there's only one of each at a time, and they keep clear of what the player needs next.
import page { Rect }
import widgets/toasts
import ../scene/gaps { Band, lowest_gap }

const needed: List<Text> = [".bench", "#spotlight", ".hint", ".goals", "dialog footer"]

// A toast has this many pixels of margin above it, and is given as many below.
const margin = 8.0

// The hint's buttons come to this many pixels at the foot of a phone that's scrolled down to them.
const foot = 110

// Where the list of toasts begins, in pixels down the window. With none, the style sheet places it.
pub var top: Int? = none

pub fn announce(text: Str) { replace_last(text, :success, 5s) }

// This is the only toast of its kind, which is how the page knows to draw the words before it.
pub fn offer_link(link: Str) { replace_last(link, :error, 30s) }

// The last summer's link is of no use now, and its messages mustn't be left over the new goals.
pub fn make_way_for_summer() {
  dismiss(:error, 0)
  if page.exists(".toast") { keep_clear() }
}

fn replace_last(text: Str, kind: toasts.Kind, duration: Duration) {
  toasts.show(text, kind: kind, duration: duration)
  dismiss(kind, 1)
  keep_clear()
}

// The widget has no call for this, so the toast's × is pressed, once the page is up to date. `age`
// is 0 for the newest of its kind.
fn dismiss(kind: toasts.Kind, age: Int) {
  Window.click_match(".toast[data-kind={kind.name}] .toast-dismiss", age)
}

// The bench rides up and down a narrow window as the page scrolls, so no one place is always clear.
// This finds one for the list of toasts whenever that changes, until it's empty.
action keep_clear() {
  restart if running

  await next_draw()
  await page.watch_rect(".toasts:has(.toast)", box => {
    list = box else {
      @top = none
      return keep_clear.stop()
    }

    gap = gap_for(list)
    @top = gap else 0

    // The oldest toast makes way, and the shorter list is tried. The newest always stays.
    if gap is none {
      Window.click_match(".toast ~ .toast:last-child .toast-dismiss", 0)
    }
  })
}

fn gap_for(message: Rect) -> Int? {
  taken = needed
    .filter_map(selector => page.rect(selector))
    .filter(it => it.x < message.x + message.width and message.x < it.x + it.width)
    .map(it => Band { top: pixels(it.y.floor()), bottom: pixels((it.y + it.height).ceil()) })
  lowest_gap(pixels(message.height.ceil() + 2.0 * margin), Window.size().1 - foot, taken)
}

fn pixels(length: F64) -> Int { length.to_int() else panic("a box has no size") }
