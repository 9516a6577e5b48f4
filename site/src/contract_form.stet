// The form in which a clerk enters a contract.
import editing { Draft }
import form_state
import icons { Icon }
import locale
import router
import ../../share/contract { Contract, Week, max_later_weeks, monday_to_friday }
import ./layout { Field }
import ./visits { this_visit }

// The usual week is written out twice, since a constant for it here usually crashes the compiler
// when its cache is empty (slow/first_build.sh).
pub view ContractForm(current: Contract?, is_hidden: Bool, on.propose: Contract) {
  // allow(unchecked-edit): This only proposes. The preview can't be saved over a newer version.
  var draft = Draft.of(current)
    .preset((edit new) => if current is none { new.week.set(:weekdays(monday_to_friday)) })
  live visit = this_visit()  // Another clerk may have added or removed a later week meanwhile.

  task guard_edits {
    run while form_state.is_dirty("contract")

    await router.ask_before_leaving(
      "Leave without saving this contract? Your changes won't be kept."
    )
  }

  // A contract is private, so what's typed isn't kept on a device that may be shared.
  <form
    id="contract"
    class="card contract"
    hidden={is_hidden}
    edits={edit @draft}
    key={@visit.key}
    data-never-store=""
    on.submit={await on.propose(form)}
  >
    <fieldset class="first-week">
      <legend>"From the start"</legend>
      <Field label="Start date" type="date" value={edit @draft.starts} required/>
      <WeekFields week={edit @draft.week}/>
    </fieldset>
    for i, _ in @draft.later key i {
      <fieldset class="later-week">
        <legend>"Later week {i + 1}"</legend>
        <Field label="From" type="date" value={edit @draft.later[i].starts} required/>
        <WeekFields week={edit @draft.later[i].week}/>
        <div>
          <button type="button" class="ghost small" on.click={_ = @draft.later.remove(i)}>
            "Remove later week {i + 1}"
          </button>
        </div>
      </fieldset>
    }
    <div class="row">
      <button class="primary">"Preview"</button>
      if @draft.later.size < max_later_weeks {
        <button type="button" on.click={@draft.later.add().week.set(:weekdays(monday_to_friday))}>
          <Icon name={icons.plus}/>"Add a later working week"
        </button>
      }
    </div>
  </form>
}

view WeekFields(edit week: Draft<Week>) {
  <label>
    "Working week"
    <select value={edit @week}>
      <option value="weekdays">"Chosen weekdays"</option>
      <option value="shifts">"Varied shifts"</option>
    </select>
  </label>
  if @week.shifts.is_on() {
    <Field label="Days a week" value={edit @week.shifts} inputmode="numeric" required/>
  } else {
    <div class="row weekdays" role="group" aria-label="Weekdays">
      for weekday in 1..=7 {
        <label>
          <input type="checkbox" value={weekday} checked={edit @week.weekdays}/>
          {locale.weekday_name(weekday, short: true)}
        </label>
      }
    </div>
  }
}
