// An admin's forms for the allowance.
import editing { Draft }
import icons { Icon }
import router
import widgets/dialog { Dialog }
import ../../share/policy { Allowance, max_steps }
import ../../src/allowance
import ./layout { Field }

pub view FirstAllowanceForm() {
  var draft = Draft<Allowance>.blank()

  action save(first: Allowance) {
    skip if running

    await Server.allowance.set_first(first)
    router.push("/allowance")
  }

  <form class="card short-form" edits={edit @draft} key={"first"} on.submit={save(form)}>
    <h2>"Start by setting the allowance"</h2>
    <p class="muted">
      "How many sick days do you pay for in any rolling year? This covers past absences too, and you have 30 days to correct it."
    </p>
    <AllowanceFields draft={edit @draft}/>
    <button class="primary">"Set the allowance"</button>
  </form>
}

pub view ScheduleDialog(on.close) {
  var draft = Draft<Allowance>.blank()

  <Dialog aria-label="A change of allowance" on.close={on.close()}>
    <h2>"Change the allowance"</h2>
    <form
      edits={edit @draft}
      key={"change"}
      on.submit={
        await Server.allowance.schedule(form)
        await on.close()
      }
    >
      <p class="muted">
        "Earlier days keep their pay, and count toward the new allowance until they come back."
      </p>
      <Field label="Starts on" name="starts" type="date" required/>
      <AllowanceFields draft={edit @draft}/>
      <footer>
        <button type="button" on.click={on.close()}>"Close"</button>
        <button class="primary">"Schedule"</button>
      </footer>
    </form>
  </Dialog>
}

view AllowanceFields(edit draft: Draft<Allowance>) {
  <p class="muted">"These are for a five-day week, from the first day of service."</p>
  <Field label="Days at full pay" value={edit @draft.full} inputmode="numeric" required/>
  <Field label="Days at half pay" value={edit @draft.half} inputmode="numeric" required/>
  for i, _ in @draft.steps key i {
    <fieldset class="service-step">
      <legend>"Step {i + 1}"</legend>
      <div class="figures">
        <Field
          label="From months"
          value={edit @draft.steps[i].months}
          inputmode="numeric"
          required
        />
        <Field label="Full pay" value={edit @draft.steps[i].full} inputmode="numeric" required/>
        <Field label="Half pay" value={edit @draft.steps[i].half} inputmode="numeric" required/>
      </div>
      <div>
        <button type="button" class="ghost small" on.click={_ = @draft.steps.remove(i)}>
          "Remove step {i + 1}"
        </button>
      </div>
    </fieldset>
  }
  if @draft.steps.size < max_steps {
    <div>
      <button type="button" class="small" on.click={_ = @draft.steps.add()}>
        <Icon name={icons.plus}/>"Add a service step"
      </button>
    </div>
  }
}

pub view CorrectionDialog(first: Allowance, on.close) {
  var draft = Draft.of(first)

  <Dialog aria-label="A correction" on.close={on.close()}>
    <h2>"Correct the first allowance"</h2>
    <form
      edits={edit @draft}
      key={"first"}
      on.submit={
        await Server.allowance.correct_first(form)
        await on.close()
      }
    >
      <p class="alert warning">"This regrades any days that have already been accepted."</p>
      <AllowanceFields draft={edit @draft}/>
      <footer>
        <button type="button" on.click={on.close()}>"Close"</button>
        <button class="primary">"Save"</button>
      </footer>
    </form>
  </Dialog>
}
