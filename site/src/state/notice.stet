// The page's one notice. A toast can be taken down only by stopping whatever waits for its button,
// so each has one, which the style sheet hides.
import widgets/toasts

var latest = ""

// It takes the last notice's place. With a duration of 0s, it has no time limit.
pub action show(text: Str, duration: Duration = 5s) {
  restart if running

  @latest = text
  _ = await toasts.show_with_button(text, "Dismiss", duration: duration)
}

pub fn clear() { show.stop() }

// Takes down a notice that's no longer true, if it's still showing.
pub fn take_back(text: Str) {
  if @latest == text { clear() }
}
