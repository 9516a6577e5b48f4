// Shows what a report would do to someone's pay.
import icons { Icon }
import ../../share/changes { Change }
import ../../share/grading { Pay }
import ./badges { PayBadge }
import ./wording { day_count, pay_words, with_weekday }

// The days that would be added or taken back, grouped by their pay.
pub view OwnDays(changes: [Change]) {
  live own = changes.filter(change => not change.is_regrade())

  <div class="own-days">
    for pay in Pay.all {
      <PayGroup pay={pay} changes={@own.filter(change => change.from == pay or change.to == pay)}/>
    }
  </div>
}

view PayGroup(pay: Pay, changes: [Change]) {
  if not changes.is_empty() {
    <div class="group pay-{pay.name}">
      <strong>"{day_count(changes.size)} at {pay_words(pay)}"</strong>
      <ul>
        for change in changes {
          <li>{with_weekday(change.date)}</li>
        }
      </ul>
    </div>
  }
}

// The other days whose pay would change.
pub view Regrades(changes: [Change]) {
  live regrades = changes.filter(change => change.is_regrade())

  if @regrades.is_empty() {
    <p class="muted">"No other day's pay would change."</p>
  } else {
    <div class="regrades">
      <h3>"This would regrade {day_count(@regrades.size)} already accepted"</h3>
      <ChangeList changes={@regrades}/>
    </div>
  }
}

pub view ChangeList(changes: [Change]) {
  <ul class="changes">
    for change in changes {
      <li>
        <span class="date">{with_weekday(change.date)}</span>
        if change.from is some(pay) {
          <PayBadge pay={pay}/>
        } else {
          <span class="muted">"New"</span>
        }
        <i role="img" aria-label="becomes"><Icon name={icons.arrow_right}/></i>
        if change.to is some(pay) {
          <PayBadge pay={pay}/>
        } else {
          <span class="badge">"Taken back"</span>
        }
      </li>
    }
  </ul>
}
