// Small labels that look the same on every screen.
import ../../share/grading { Pay }
import ./wording { pay_title }

pub view PayBadge(pay: Pay) {
  <span class="badge pay pay-{pay.name}">{pay_title(pay)}</span>
}
