// The row of buttons that chooses between all finds and one period.
import router
import ../../share/survey { Focus }

pub view FocusSwitch(label: Str, chosen: Focus, on.choose: Focus) {
  <div class="segmented focus-switch" role="group" aria-label={label}>
    for focus in Focus.all {
      <button type="button" aria-pressed={focus == chosen} on.click={on.choose(focus)}>
        {focus.label}
      </button>
    }
  </div>
}

// Changes this person's own view, which the screen and its layout both read from the address.
pub view ViewSwitch(chosen: Focus) {
  <FocusSwitch
    label="Finds to show"
    chosen={chosen}
    on.choose={router.replace(router.with_current_query("?show={value.name}"))}
  />
}
