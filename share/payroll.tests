import ./absence { dates_of, on }
import ./changes { summary }
import ./grading { Few, NearMarch, allowing, grade, pay_of }

test "a cut-off holds back later days that are new, but not a correction" {
  entitlement = allowing(1, 5)
  sent = outstanding([], grade(dates_of("2027-02-10"), entitlement), on("2027-02-10"))
  graded = grade(dates_of("2027-01-31 2027-02-01 2027-02-10"), entitlement)
  due = outstanding(sent, graded, on("2027-01-31"))
  expect summary(due) == ["2027-01-31 new full", "2027-02-10 full half"]
  expect due.sum(amount) == 0.5
}

type Step =
  | accept(NearMarch)
  | take_back_earliest
  | correct_allowance(Few, Few)
  | pay_run(NearMarch)

test "whatever happens between pay runs, they add up to just what's owed" (steps: List<Step>) {
  var accepted = List<Date>(), sent = List<Change>(), entitlement = allowing(2, 2)
  for step in steps {
    match step {
      :accept(near) => accepted.push(near.date())
      :take_back_earliest => {
        earliest = accepted.min()
        accepted.retain(date => earliest != date)
      }
      :correct_allowance(full, half) => entitlement = allowing(full, half)
      :pay_run(through) => {
        graded = grade(accepted, entitlement)
        sent.append(outstanding(sent, graded, through.date()))
        expect as_paid(sent).all(day => pay_of(graded, day.date) == day.pay)
        expect outstanding(sent, graded, through.date()).is_empty()
      }
    }
  }

  owed = grade(accepted, entitlement)
  sent.append(outstanding(sent, owed, on("2030-01-01")))
  tenths = 10 * owed.count(day => day.pay is :full) + 5 * owed.count(day => day.pay is :half)
  expect sent.sum(amount).units == tenths
}
