// Every message that the page shows comes through here. views/messages.stet draws them as toasts.
import page { Rect }
import widgets/toasts
import ../scene/gaps { Band, lowest_gap }

// - News is what became of a piece, or that a link was opened or copied.
// - A link is one to copy by hand, when the browser refuses the clipboard.
// - A notice confirms what the player asked for, as after Clear.
// - A warning says that something was refused or went wrong. Any error is one of these.
//
// Each sort borrows one of the widget's kinds, for its color and for how the widget stacks it. No
// other file knows which.
pub table Sort | kind: toasts.Kind | duration: Duration | caption: Str {
  news         | :success          | 5s                 | ""
  link         | :error            | 30s                | "Copy this link: "
  notice       | :info             | 5s                 | ""
  warning      | :warning          | 5s                 | ""
}

// Two sorts that shared a kind would get each other's captions, and dismiss each other.
claim every one: Sort {
  every other: Sort { one == other or one.kind != other.kind }
}

// What news and links mustn't cover. A view points one out by `data-keep-clear={Needed.hint.name}`.
// If the page has two with one name, only the first counts.
pub type Needed = bench | spotlight | hint | goals | dialog_buttons

// A toast has this many pixels of margin above it, and is given as many below.
const margin = 8.0

// The hint's buttons come to this many pixels at the foot of a phone that's scrolled down to them.
const foot = 110

// Where the list of toasts begins, in pixels down the window. With none, the style sheet places it.
pub var top: Int? = none

pub fn announce(news: Str) { replace_last(:news, news) }
pub fn offer_link(link: Str) { replace_last(:link, link) }
pub fn notify(notice: Str) { show(:notice, notice) }
pub fn warn(warning: Str) { show(:warning, warning) }

// The last summer's link is of no use now, and its messages mustn't be left over the new goals.
pub fn make_way_for_summer() {
  dismiss(:link, 0)
  if page.exists(".toast") { keep_clear() }
}

// Adds a message on top of the others.
fn show(sort: Sort, text: Str) { toasts.show(text, kind: sort.kind, duration: sort.duration) }

// Shows a message in place of the last of its sort, and clear of what the player needs next.
fn replace_last(sort: Sort, text: Str) {
  show(sort, text)
  dismiss(sort, 1)
  keep_clear()
}

// The widget has no call for this, so the toast's × is pressed, once the page is up to date. `age`
// is 0 for the newest of its sort.
fn dismiss(sort: Sort, age: Int) {
  Window.click_match(".toast[data-kind={sort.kind.name}] .toast-dismiss", age)
}

// The bench rides up and down a narrow window as the page scrolls, so no one place is always clear.
// This finds one for the list of toasts whenever that changes, until it's empty.
action keep_clear() {
  restart if running

  await next_draw()
  await page.watch_rect(".toasts:has(.toast)", box => {
    list = box else {
      @top = none
      return keep_clear.stop()
    }

    gap = gap_for(list)
    @top = gap else 0

    // The oldest toast makes way, and the shorter list is tried. The newest always stays.
    if gap is none {
      Window.click_match(".toast ~ .toast:last-child .toast-dismiss", 0)
    }
  })
}

fn gap_for(message: Rect) -> Int? {
  taken = Needed.all
    .filter_map(needed => page.rect("[data-keep-clear={needed.name}]"))
    .filter(it => it.x < message.x + message.width and message.x < it.x + it.width)
    .map(it => Band { top: pixels(it.y.floor()), bottom: pixels((it.y + it.height).ceil()) })
  lowest_gap(pixels(message.height.ceil() + 2.0 * margin), Window.size().1 - foot, taken)
}

fn pixels(length: F64) -> Int { length.to_int() else panic("a box has no size") }
