// The allowance in the ticket's cases.
pub const stepped = Allowance {
  full: 2,
  half: 2,
  steps: [Step { months: 6, full: 5, half: 5 }, Step { months: 24, full: 10, half: 10 }],
}

fn steps_from(months: [Int]) -> Steps? {
  Steps.of(months.map(count => Step { months: count, full: 1, half: 1 }))
}

test "there are up to ten steps, each from a different month, from 1 to 600" {
  expect steps_from([600, 1, 2, 3, 4, 5, 6, 7, 8, 9]) is not none
  expect steps_from([600, 1, 2, 3, 4, 5, 6, 7, 8, 9, 10]) is none
  expect steps_from([6, 24, 6]) is none
  expect ServiceMonths.of(each(0, 601)) is none
}
