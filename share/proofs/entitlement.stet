// The lemmas behind entitlement.stet's claims.
part of entitlement

spec fn Entitlement.turns_only_at(self, points: [Date]) -> Bool {
  (every amendment in @policy.amendments { points.has(amendment.starts) })
    and if @contract is some(terms) {
      (every change in terms.later { points.has(change.starts) })
        and has_steps(points, @policy.first, terms)
        and every amendment in @policy.amendments { has_steps(points, amendment.allowance, terms) }
    }
}

spec fn has_steps(points: [Date], allowance: Allowance, contract: Contract) -> Bool {
  every step in allowance.steps { points.has(contract.reaches(step.months)) }
}

// Each date has the allowance of the last turning point up to it.
proof fn Entitlement.changes_at_a_turn(self, points: [Date], today: Date) {
  require @turns_only_at(points)
  claim every date: Date {
    if date > today and @quota_on(date) != @quota_on(today) {
      any point in points {
        today < point <= date and @quota_on(point) != @quota_on(today)
      }
    }
  } by {
    if date > today {
      @is_steady(points, points.filter(point => today < point <= date).max() else today, date)
    }
  }
}

proof fn Entitlement.is_steady(self, points: [Date], first: Date, last: Date) {
  require @turns_only_at(points)
  require first <= last and every point in points { point <= first or point > last }
  claim @quota_on(first) == @quota_on(last)

  prove every amendment in @policy.amendments {
    amendment.starts <= first or amendment.starts > last
  }

  prove @policy.allowance_on(first) == @policy.allowance_on(last)

  terms = @contract else return
  allowance = @policy.allowance_on(last)
  prove terms.week_on(first) == terms.week_on(last)
  prove has_steps(points, allowance, terms)
  prove every step in allowance.steps {
    (step.months <= terms.service_on(first)) == (step.months <= terms.service_on(last))
  }

  prove allowance.step_after(terms.service_on(first))
    == allowance.step_after(terms.service_on(last))
}
