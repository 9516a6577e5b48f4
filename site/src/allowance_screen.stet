// The allowance and how it works. An admin also sets it here.
import calls
import icons { Icon }
import locale
import ../../share/policy { Allowance, Amendment, Policy }
import ../../src/account
import ../../src/allowance { Terms }
import ./allowance_forms { CorrectionDialog, FirstAllowanceForm, ScheduleDialog }
import ./shell { Shell }
import ./wording { allowance_text, day_count, step_text }

view AllowanceScreen() at "/allowance" in Shell {
  live terms = await Server.allowance.terms()
  live me = await Server.account.me()
  live may_set = @me.duties.has(:set_policy)
  var is_scheduling = false

  <title>"Allowance"</title>
  <header>
    <hgroup>
      <h1>"Allowance"</h1>
      <p>"What's paid for in any rolling year, on a five-day week from the first day of service"</p>
    </hgroup>
    if @may_set and @terms.policy is not none {
      <button class="primary" on.click={@is_scheduling = true}>
        <Icon name={icons.calendar_clock}/>"Schedule a change"
      </button>
    }
  </header>
  if @terms.policy is some(policy) {
    current = policy.allowance_on(@terms.today)
    <dl class="stats">
      <div class="pay-full"><dt>"Full pay"</dt><dd>{day_count(current.full)}</dd></div>
      <div class="pay-half"><dt>"Then half pay"</dt><dd>{day_count(current.half)}</dd></div>
      <div class="pay-unpaid"><dt>"After that"</dt><dd>"No pay"</dd></div>
    </dl>
    <ServiceSteps allowance={current}/>
    <History policy={policy} terms={@terms} may_set={@may_set}/>
  } else {
    <NoAllowanceYet may_set={@may_set}/>
  }
  <HowItWorks/>
  <TimeZone name={@terms.time_zone} may_set={@may_set}/>
  if @is_scheduling { <ScheduleDialog on.close={@is_scheduling = false}/> }
}

pub view NoAllowanceYet(may_set: Bool) {
  if may_set {
    <FirstAllowanceForm/>
  } else {
    <p class="empty">
      "An admin hasn't set the allowance yet. You can report sick days once they have."
    </p>
  }
}

view ServiceSteps(allowance: Allowance) {
  if not allowance.steps.is_empty() {
    <ul class="service-steps">
      for step in allowance.steps.sorted_by(it => it.months) key step.months {
        <li>{step_text(step)}</li>
      }
    </ul>
  }
}

view History(policy: Policy, terms: Terms, may_set: Bool) {
  var is_correcting = false

  <section>
    <h2>"Over time"</h2>
    <ul class="list">
      <li>
        <div>
          {allowance_text(policy.first.full, policy.first.half)}
          <small>"From the beginning"</small>
          <ServiceSteps allowance={policy.first}/>
        </div>
        if may_set and terms.is_first_correctable {
          <button class="small" on.click={@is_correcting = true}>"Correct"</button>
        }
      </li>
      for amendment in policy.amendments {
        <AmendmentRow
          amendment={amendment}
          is_ahead={amendment.starts > terms.latest_begun}
          may_set={may_set}
        />
      }
    </ul>
    if @is_correcting {
      <CorrectionDialog first={policy.first} on.close={@is_correcting = false}/>
    }
  </section>
}

view AmendmentRow(amendment: Amendment, is_ahead: Bool, may_set: Bool) {
  live decision = calls.deciding_on(amendment)
  live starts = locale.date(amendment.starts)

  <li>
    <div>
      {allowance_text(amendment.allowance.full, amendment.allowance.half)}
      <small>"From {@starts}"</small>
      <ServiceSteps allowance={amendment.allowance}/>
    </div>
    if is_ahead { <span class="badge">"Scheduled"</span> }
    if is_ahead and may_set {
      <button
        class="small"
        aria-label="Cancel the change on {@starts}"
        on.click={await Server.allowance.cancel(@decision.seen)}
      >
        "Cancel"
      </button>
    }
  </li>
}

view HowItWorks() {
  <section>
    <h2>"How a day is graded"</h2>
    <div class="columns">
      <div>
        <h3>"Service and working week"</h3>
        <p class="muted">
          "Each employee gets the latest step that they've reached, in proportion to their days a week, rounded up. With no contract, there are no steps and no scaling."
        </p>
      </div>
      <div>
        <h3>"Look back a year"</h3>
        <p class="muted">
          "If the year before a sick day has a full-pay day to spare, it gets full pay. Failing that it gets half pay, and failing that, none."
        </p>
      </div>
      <div>
        <h3>"Days come back"</h3>
        <p class="muted">
          "There's no yearly reset. Each paid day comes back on its anniversary, as the same kind of day, unless the allowance has been cut. Unpaid days use nothing up."
        </p>
      </div>
      <div>
        <h3>"Dates decide"</h3>
        <p class="muted">
          "Days are graded in date order. So a late report can change the pay of later days that were accepted before it."
        </p>
      </div>
    </div>
  </section>
}

view TimeZone(name: Str, may_set: Bool) {
  <section>
    <h2>"Time zone"</h2>
    <div class="row">
      <p>"A new day starts at midnight in {name}."</p>
      if may_set and locale.zone_name() is some(here) and here != name {
        <button class="small" on.click={await Server.allowance.set_time_zone(here)}>
          "Use {here}"
        </button>
      }
    </div>
  </section>
}
