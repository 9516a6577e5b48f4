// Small labels that look the same on every screen.
import ../../share/absence { Status }
import ../../share/grading { Pay }
import ./wording { pay_title }

pub view PayBadge(pay: Pay) {
  <span class="badge pay pay-{pay.name}">{pay_title(pay)}</span>
}

pub view StatusBadge(status: Status) {
  match status {
    :waiting => <span class="badge primary">"Waiting"</span>
    :accepted => <span class="badge">"Accepted"</span>
    :returned(_) => <span class="badge danger">"Returned"</span>
  }
}
