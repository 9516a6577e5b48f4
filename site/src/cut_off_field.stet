// The field for a pay run's cut-off. Its date is none both when it's empty and when what's typed
// doesn't read, so only the browser can tell those apart.
import browser
import calls
import time { Date }

const field_id = "cut-off"

const unreadable =
  "That cut-off is unfinished, or isn't a real date. Correct it or empty the field to record a run."

fn ask_browser() -> Text? {
  field = document.get_element_by_id(field_id)?.as<HTMLInputElement>()
  if field?.validity.valid == true { none } else { unreadable }
}

// Whether what's in the field reads. A screen asks this, and never the field itself.
pub helper cut_off_reading() {
  pub var problem: Text? = none

  pub fn refresh() { @problem = ask_browser() }

  // The field doesn't report a key until it's let go, so `problem` may be behind at a press.
  pub fn check() {
    if ask_browser() is some(message) { fail calls.invalid(message) }
  }

  // No event comes if the browser's picker empties the field, or Back gives it another date.
  task watch {
    run while @problem is not none

    loop {
      await sleep(250ms)
      refresh()
    }
  }
}

pub view CutOffField(edit through: Date?, reading: cut_off_reading) {
  // Outside a form, the field would be emptied as the clerk left it.
  <form on.submit={reading.refresh()}>
    <label>
      "Cut off earlier"
      <input
        id={field_id}
        type="date"
        value={edit @through}
        on.input={reading.refresh()}
        on.keyup={reading.refresh()}
      />
    </label>
  </form>
}
