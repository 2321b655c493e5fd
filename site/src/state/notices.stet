// Short notices, of which no two that show are the same.
import browser
import widgets/toasts

// A notice takes the place of its twin, so that it's announced again and gets all of its time. The
// widget has no call that dismisses one, so this presses its button.
pub action show(text: Text, kind: toasts.Kind = :info, duration: Duration = 5s) {
  queue if running

  for toast in document.query_selector_all("div.toast") {
    button = toast.query_selector("button") else continue
    if toast.query_selector("span")?.text_content == text { await button.click() }
  }

  toasts.show(text, kind: kind, duration: duration)
  await next_draw()
}
