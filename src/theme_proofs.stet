// What links a brief to the puzzle that the solver is given.
part of theme

spec fn offers_all(wish: Wish, options: [Option]) -> Bool {
  every color: Rgb {
    if grants(wish, color) {
      any option in options { option.color == color }
    }
  }
}

// Says that a rule allows any two options that meet the demand.
spec fn stands_for(rule: Rule, demand: Demand, formula: Formula, options: [List<Option>]) -> Bool {
  match demand {
    :pairing(pairing) => stands_for_pairing(rule, pairing, formula, options)
    :gap(gap) => stands_for_gap(rule, gap, options)
  }
}

spec fn stands_for_pairing(
  rule: Rule,
  pairing: Pairing,
  formula: Formula,
  options: [List<Option>],
) -> Bool {
  rule.first == pairing.foreground < options.size
    and rule.second == pairing.background < options.size
    and every i, above in options[rule.first] {
      every j, below in options[rule.second] {
        if formula.reaches(above.color, below.color, pairing.needed) { rule.allows(i, j) }
      }
    }
}

spec fn stands_for_gap(rule: Rule, gap: Gap, options: [List<Option>]) -> Bool {
  rule.first == gap.role < options.size
    and rule.second == gap.other < options.size
    and every i, own in options[rule.first] {
      every j, other in options[rule.second] {
        if is_wide_enough(gap, own.color, other.color) { rule.allows(i, j) }
      }
    }
}

// Any colors that met a conflict's demands would be options that met its rules.
proof fn conflict_is_at_fault(
  brief: Brief,
  demands: [Demand],
  options: [List<Option>],
  costs: [Costs],
  rules: [Rule],
  conflict: [Int],
) {
  require options.size == costs.size == brief.roles.size, rules.size == demands.size
  require every demand in demands { asks_for(brief, demand) }
  require every at, row in options {
    row.size == costs[at].size and offers_all(brief.roles[at].wish, row)
  }

  require every at, rule in rules { stands_for(rule, demands[at], brief.formula, options) }
  require conflicts.is_conflict(costs, rules, conflict)
  claim are_at_fault(brief, conflict.map(at => demands[at]))

  prove every colors: List<Rgb> {
    if grants_all(brief, colors) {
      any at in conflict { not meets(brief, demands[at], colors) }
    }
  } by {
    picks = range_list(0, colors.size)
      .map(role => options[role].find_where(option => option.color == colors[role]) else 0)
    prove every role, pick in picks {
      0 <= pick < options[role].size and options[role][pick].color == colors[role]
    }

    prove is_choice(picks, costs)
  }
}
