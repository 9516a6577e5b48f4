// The field for a pay run's cut-off. `through` is none both when it's empty and when its date
// doesn't read, so only the browser can tell those apart.
import browser
import time { Date }

pub const unreadable_cut_off =
  "That cut-off is unfinished, or isn't a real date. Correct it or empty the field to record a run."

pub fn is_cut_off_readable() -> Bool {
  document.get_element_by_id("cut-off")?.as<HTMLInputElement>()?.validity.valid == true
}

pub view CutOffField(edit through: Date?, edit is_readable: Bool) {
  fn check() { @is_readable = is_cut_off_readable() }

  // No event comes if the browser's picker empties the field, or Back gives it another date.
  task watch {
    run while not @is_readable

    loop {
      await sleep(250ms)
      check()
    }
  }

  // Outside a form, the field would be emptied as the clerk left it.
  <form on.submit={check()}>
    <label>
      "Cut off earlier"
      <input id="cut-off" type="date" value={edit @through} on.input={check()} on.keyup={check()}/>
    </label>
  </form>
}
