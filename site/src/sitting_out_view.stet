// The objects that the deal left out, in a section that folds.
import browser
import locale
import ../../share/board { SittingOut }
import ./pictures { Named }

pub view SittingOutView(objects: SittingOut, edit is_open: Bool) {
  if objects.count > 0 {
    <details
      class="card sitting-out"
      open={@is_open}
      on.toggle={@is_open = browser.event_of(event.handle)?.as<ToggleEvent>()?.new_state == "open"}
    >
      <summary><h2>"Sitting this game out ({objects.count})"</h2></summary>
      if objects.names is some(names) {
        <ul class="heap">
          for name in alphabetical(names) { <li><Named name={name}/></li> }
        </ul>
      } else {
        <p class="muted">
          "They'll be named once the barrow's last object has arrived. Until then, that would give away what's to come."
        </p>
      }
    </details>
  }
}

fn alphabetical(take names: List<Text>) -> List<Text> {
  locale.sort_by(edit names, name => name)
  names
}
