// Chooses the reader's percentage, by a button, by a slider or by typing it.
import ../../share/split { Percent }
import ../../src/pairing { Home }
import ./layout { Field }

pub view PercentPresets(home: Home, chosen: Percent?, on.choose: Percent) {
  live presets: List<(Percent, Text)> = [
    (100, "All mine"),
    (50, "Half each"),
    (0, "All {home.partner_name}'s"),
  ]

  <div class="segmented" role="group" aria-label="Whose is it?">
    for preset in @presets key preset.0 {
      <button type="button" aria-pressed={chosen == preset.0} on.click={on.choose(preset.0)}>
        {preset.1}
      </button>
    }
  </div>
}

// `chosen` is none while what's typed isn't a percentage.
pub view PercentFields(chosen: Percent?, on.choose: Percent?) {
  var typed = ""

  // What was typed stays as it is, until a button or the slider chooses something else.
  live text = if chosen is some(percent) and percent != read_percent(@typed) {
    "{percent}"
  } else {
    @typed
  }

  <div class="percent-fields">
    <Field
      label="Your percentage"
      inputmode="numeric"
      autocomplete="off"
      data-never-store=""
      value={@text}
      on.input={
        @typed = value
        on.choose(read_percent(value))
      }
    />
    <input
      type="range"
      aria-label="Slide to a percentage"
      min="0"
      max="100"
      value={chosen else 50}
      on.input={on.choose(value)}
    />
  </div>
  if chosen is none {
    <p class="danger" role="alert">"Enter a whole percentage from 0 to 100."</p>
  }
}

fn read_percent(typed: Str) -> Percent? {
  number = typed.trim().strip_suffix("%") else typed
  Percent.of(try number.trim().to_int())
}
