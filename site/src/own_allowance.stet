// How an employee's allowance is worked out today, and its next change.
import locale
import time { Date }
import ../../share/contract { Contract }
import ../../share/entitlement { Entitlement }
import ../../share/policy { Allowance }
import ./wording { allowance_text, day_count, service_text, step_text, week_text }

pub view OwnAllowance(entitlement: Entitlement, today: Date) {
  live now = entitlement.quota_on(today)

  <section class="own-allowance">
    <h2>"Allowance"</h2>
    <div class="columns">
      <div class="wide today">
        <h3>"Today: {allowance_text(@now.full, @now.half)}"</h3>
        if entitlement.contract is some(contract) {
          <Working
            allowance={entitlement.policy.allowance_on(today)}
            contract={contract}
            today={today}
          />
        } else {
          <p class="muted">
            "No contract is recorded, so this is the allowance for a five-day week, without any steps for service."
          </p>
        }
      </div>
      <div class="next-change">
        if entitlement.next_change(today) is some(date) {
          next = entitlement.quota_on(date)
          <h3>"Next change: {locale.date(date)}"</h3>
          <p class="muted">
            "It becomes {allowance_text(next.full, next.half)}. That's {difference(@now.full, next.full)} at full pay, and {difference(@now.half, next.half)} at half pay."
          </p>
        } else {
          <h3>"No change is due"</h3>
        }
      </div>
    </div>
  </section>
}

view Working(allowance: Allowance, contract: Contract, today: Date) {
  live months = contract.service_on(today)
  live week = contract.week_on(today)

  <ol class="muted">
    <li>
      if today < contract.starts {
        "Service starts on {locale.date(contract.starts)}, so there's none yet."
      } else {
        "Started on {locale.date(contract.starts)}, which is {service_text(@months)}."
      }
    </li>
    <li>
      if allowance.step_after(@months) is some(step) {
        "{step_text(step)}, for a five-day week."
      } else {
        "From the first day of service: {allowance_text(allowance.full, allowance.half)}, for a five-day week."
      }
    </li>
    <li>
      "{week_text(@week)}, so each is multiplied by {@week.days()}, divided by 5 and rounded up, to 366 at most."
    </li>
  </ol>
}

fn difference(before: Int, after: Int) -> Text {
  if after == before { return "the same" }
  "{day_count((after - before).abs())} {if after > before { "more" } else { "fewer" }}"
}
