// An admin's forms for the allowance.
import editing { Draft }
import router
import widgets/dialog { Dialog }
import ../../share/policy { Allowance }
import ../../src/allowance
import ./layout { Field }

pub view FirstAllowanceForm() {
  action save(first: Allowance) {
    skip if running

    await Server.allowance.set_first(first)
    router.push("/allowance")
  }

  <form class="card short-form" on.submit={save(form)}>
    <h2>"Start by setting the allowance"</h2>
    <p class="muted">
      "How many sick days do you pay for in any rolling year? This covers past absences too, and you have 30 days to correct it."
    </p>
    <AllowanceFields/>
    <button class="primary">"Set the allowance"</button>
  </form>
}

pub view ScheduleDialog(on.close) {
  <Dialog aria-label="A change of allowance" on.close={on.close()}>
    <h2>"Change the allowance"</h2>
    <form
      on.submit={
        await Server.allowance.schedule(form)
        await on.close()
      }
    >
      <p class="muted">
        "Earlier days keep their pay, and count toward the new allowance until they come back."
      </p>
      <Field label="Starts on" name="starts" type="date" required/>
      <AllowanceFields/>
      <footer>
        <button type="button" on.click={on.close()}>"Close"</button>
        <button class="primary">"Schedule"</button>
      </footer>
    </form>
  </Dialog>
}

view AllowanceFields() {
  <Field label="Days at full pay" name="full" inputmode="numeric" required/>
  <Field label="Days at half pay" name="half" inputmode="numeric" required/>
}

pub view CorrectionDialog(first: Allowance, on.close) {
  var draft = Draft.of(first)

  <Dialog aria-label="A correction" on.close={on.close()}>
    <h2>"Correct the first allowance"</h2>
    <form
      edits={edit @draft}
      key={"first"}
      on.submit={
        await Server.allowance.correct_first(form)
        await on.close()
      }
    >
      <p class="alert warning">"This regrades any days that have already been accepted."</p>
      <Field label="Days at full pay" value={edit @draft.full} inputmode="numeric" required/>
      <Field label="Days at half pay" value={edit @draft.half} inputmode="numeric" required/>
      <footer>
        <button type="button" on.click={on.close()}>"Close"</button>
        <button class="primary">"Save"</button>
      </footer>
    </form>
  </Dialog>
}
