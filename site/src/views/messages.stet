// The list of messages. state/messages.stet has their sorts, and decides where the list goes.
import widgets/toasts
import ../state/messages { Sort }

pub view MessageList() {
  <toasts.ToastList
    class="messages"
    class.placed={messages.top is not none}
    style.--top="{messages.top else 0}px"
  >
    // A caption isn't part of its toast's text, so a link can be selected alone. An empty one is
    // still drawn, since it tells the style sheet the message's sort.
    view icon(kind) {
      sort = Sort.all.first_where(it => it.kind == kind) else return
      <b data-sort={sort.name} hidden={sort.caption.is_empty()}>{sort.caption}</b>
    }
  </toasts.ToastList>
}
