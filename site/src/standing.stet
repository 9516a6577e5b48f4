// The top of a sheet: what the next sick day would get, and how many paid days are left.
import ../../share/balance { Pot }
import ../../share/grading { Pay }
import ../../share/sheet { Sheet }
import ./wording { day_count, left_text, pay_title }

pub view Standing(sheet: Sheet) {
  live balance = sheet.balance_after(sheet.days())
  live waiting = sheet.dates_with(:waiting)
  live if_accepted = sheet.balance_after(sheet.days_with(@waiting))

  <div class="standing">
    <div class="card next pay-{@balance.pay().name}">
      <span>
        if @balance.date == sheet.today {
          "A sick day today would get"
        } else {
          "Another sick day would get"
        }
      </span>
      <strong>{pay_title(@balance.pay())}</strong>
      if @if_accepted.pay() != @balance.pay() {
        <em>"{pay_title(@if_accepted.pay())} next, if the waiting days are accepted"</em>
      }
    </div>
    <PotCard pay={:full} pot={@balance.full}/>
    <PotCard pay={:half} pot={@balance.half}/>
    if not @waiting.is_empty() {
      <p class="muted if-accepted">
        "This leaves out {day_count(@waiting.size)} waiting for payroll. If accepted, that would leave {left_text(@if_accepted)}."
      </p>
    }
  </div>
}

view PotCard(pay: Pay, pot: Pot) {
  <div class="card pot pay-{pay.name}">
    <span>"{pay_title(pay)} left"</span>
    <strong>{day_count(pot.left())}</strong>
    <div class="gauge"><div style.width="{100 * pot.left() / max(1, pot.allowed)}%"></div></div>
    <small>"{pot.used} of {pot.allowed} used"</small>
  </div>
}
