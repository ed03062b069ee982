// Keeps in sight whatever Tab reaches. The browser can't, since it scrolls as if the stage would
// move with the page, and the stage stays put until the settings have gone by.
import browser

// The focus also comes by a click, or when the window is returned to, and then nothing should move.
var is_tabbing = false

pub fn key_pressed(key: Str) { @is_tabbing = key == "Tab" }
pub fn pointer_pressed() { @is_tabbing = false }

pub fn focus_moved() {
  if not @is_tabbing { return }

  @is_tabbing = false
  control = document.active_element else return
  stage = document.query_selector(".stage") else panic("the stage is always on the page")
  control.scroll_into_view(block: :nearest)

  if stage.contains(control)
      and control.get_bounding_client_rect().bottom > F64(window.inner_height) {
    // From the foot of the page, the stage does move with it.
    window.scroll_to(top: document.body.scroll_height)
    control.scroll_into_view(block: :end)
  } else if control.matches(".settings *") and stage.get_bounding_client_rect().top < 0.0 {
    // Coming from the top, the page stops as soon as it can, which leaves the plate in sight.
    window.scroll_to(top: 0)
    control.scroll_into_view(block: :nearest)
  }
}
