// The latest news, such as what became of a piece. It's one of the page's toasts, but there's only
// one at a time, and it keeps clear of what the player needs next.
import page { Rect }
import widgets/toasts
import ../scene/gaps { Band, lowest_gap }

const needed: List<Text> = [".bench", "#spotlight", ".hint", ".goals", "dialog footer"]

// A toast has this many pixels of margin above it, and is given as many below.
const margin = 8.0

// Where the list of toasts begins while it has news, in pixels down the window.
pub var top: Int? = none

pub fn announce(text: Str) {
  toasts.show(text, kind: :success)
  dismiss(:success, 1)
  keep_clear()
}

// The widget has no call for this, so the toast's × is pressed, once the page is up to date. `age`
// is 0 for the newest of its kind.
fn dismiss(kind: toasts.Kind, age: Int) {
  Window.click_match(".toast[data-kind={kind.name}] .toast-dismiss", age)
}

// The bench rides up and down a narrow window as the page scrolls, so no one place is always clear.
pub action keep_clear() {
  restart if running

  await next_draw()
  await page.watch_rect(".toasts", list => {
    @top = gap_for(list)

    // If the whole list won't fit, the older toasts hang below the newest.
    if @top is none { @top = gap_for(page.rect(".toast")) }
  })
}

fn gap_for(box: Rect?) -> Int? {
  message = try box
  taken = needed
    .filter_map(selector => page.rect(selector))
    .filter(it => it.x < message.x + message.width and message.x < it.x + it.width)
    .map(it => Band { top: pixels(it.y.floor()), bottom: pixels((it.y + it.height).ceil()) })
  lowest_gap(pixels(message.height.ceil() + 2.0 * margin), Window.size().1, taken)
}

fn pixels(length: F64) -> Int { length.to_int() else panic("a box has no size") }
