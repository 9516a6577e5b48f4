// Phrases that several screens use.
import ../../share/policy { Allowance }

pub fn day_count(count: Int) -> Text { count.with_noun("day", "days") }

pub fn allowance_text(allowance: Allowance) -> Text {
  "{day_count(allowance.full)} at full pay, then {allowance.half} at half pay"
}
