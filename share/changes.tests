import ./absence { dates_of }
import ./grading { allowing, grade }

pub fn summary(changes: [Change]) -> List<Text> {
  changes.map(
    change => "{change.date} {change.from?.name else "new"} {change.to?.name else "gone"}"
  )
}

test "an earlier day regrades just the days at the end of each allowance, and is undone alike" {
  week = dates_of("2026-03-02 2026-03-03 2026-03-04 2026-03-05")
  (without, with_it) =
    (grade(week, allowing(2, 2)), grade(week + dates_of("2026-01-05"), allowing(2, 2)))
  expect summary(between(without, with_it))
    == ["2026-01-05 new full", "2026-03-03 full half", "2026-03-05 half unpaid"]
  expect summary(between(with_it, without))
    == ["2026-01-05 full gone", "2026-03-03 half full", "2026-03-05 unpaid half"]
  expect between(without, without).is_empty()
}

test "a late day can raise the pay of one that's over a year later" {
  known = dates_of("2025-06-02 2026-03-02")
  changes =
    between(grade(known, allowing(1, 0)), grade(known + dates_of("2025-01-06"), allowing(1, 0)))
  expect summary(changes)
    == ["2025-01-06 new full", "2025-06-02 full unpaid", "2026-03-02 unpaid full"]
}
