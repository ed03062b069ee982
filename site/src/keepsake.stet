// The controls for making a dial your own, and taking it away.
import browser
import icons { Icon }
import router
import widgets/toasts
import ./anniversary { DayNumber }
import ./mottoes { longest_motto }
import ./playback
import ./workshop

pub view Keepsake() {
  <section>
    <h2>"The motto"</h2>
    <input
      aria-label="Motto"
      maxlength={longest_motto}
      placeholder={workshop.usual_motto.latin}
      value={workshop.own_motto}
      on.input={workshop.write_motto(value)}
    />
    <small class="translation faint">
      if workshop.own_motto.is_blank() {
        "“{workshop.usual_motto.english}.” Or write your own."
      } else {
        "Clear this to let the dial choose."
      }
    </small>
    // This takes the focus when the button that had it is removed.
    <div class="actions stacked" tabindex="-1">
      <button on.click={workshop.set_anniversary(DayNumber(playback.day + 1))}>
        <Icon name={icons.calendar_heart}/>"Engrave this day"
      </button>
      if workshop.engraved.anniversary is not none {
        <button on.click={workshop.set_anniversary(none)}>
          <Icon name={icons.eraser}/>"Remove the anniversary"
        </button>
      }
    </div>
    <div class="actions">
      <button on.click={save_plate()}><Icon name={icons.download}/>"Save as SVG"</button>
      <button on.click={await copy_link()}><Icon name={icons.link}/>"Copy link"</button>
    </div>
  </section>
}

fn save_plate() {
  drawn = document.query_selector(".plate") else panic("the plate is always on the page")
  picture = XMLSerializer().serialize_to_string(drawn)
  Files.download(File([picture], "sundial.svg", type: "image/svg+xml"))
}

fn copy_link() {
  if await Clipboard.write("{window.origin}{router.url}") {
    toasts.show("Copied a link to this dial.", kind: :success)
  } else {
    toasts.show("This browser wouldn't copy it. The address bar has the same link.", kind: :error)
  }
}
