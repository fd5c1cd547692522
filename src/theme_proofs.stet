// What links a brief to the puzzle that the solver is given.
part of theme

// Says that the puzzle has a rule on the roles of each of the brief's demands, and that rules only
// conflict if their demands do.
spec fn Puzzle.is_faithful_to(self, brief: Brief) -> Bool {
  (every demand in @demands { asks_for(brief, demand) })
    and (every pairing in brief.pairings { lists(@demands, Demand.pairing(pairing)) })
    and (every gap in brief.gaps { lists(@demands, Demand.gap(gap)) })
    and @rules.size == @demands.size
    and (every at, rule in @rules { is_on_roles_of(rule, @demands[at]) })
    and every chosen: List<Int> {
      if conflicts.is_conflict(@costs, @rules, chosen) {
        are_at_fault(brief, chosen.map(at => @demands[at]))
      }
    }
}

spec fn lists(demands: [Demand], wanted: Demand) -> Bool {
  any demand in demands { identical(demand, wanted) }
}

spec fn is_on_roles_of(rule: Rule, demand: Demand) -> Bool {
  match demand {
    :pairing(pairing) => rule.first == pairing.foreground and rule.second == pairing.background
    :gap(gap) => rule.first == gap.role and rule.second == gap.other
  }
}

spec fn Puzzle.is_answered_by_favorites(self) -> Bool {
  any picks: List<Int> { is_answer(picks, @costs, @rules) and are_cheapest(picks) }
}

spec fn can_be_met(brief: Brief, demands: [Demand]) -> Bool {
  any colors: List<Rgb> {
    grants_all(brief, colors) and every demand in demands { meets(brief, demand, colors) }
  }
}

spec fn offers_all(wish: Wish, options: [Option]) -> Bool {
  every color: Rgb {
    if grants(wish, color) {
      any option in options { option.color == color }
    }
  }
}

// Says that a rule allows any two options that meet the demand.
spec fn stands_for(rule: Rule, demand: Demand, formula: Formula, options: [List<Option>]) -> Bool {
  match demand {
    :pairing(pairing) => stands_for_pairing(rule, pairing, formula, options)
    :gap(gap) => stands_for_gap(rule, gap, options)
  }
}

spec fn stands_for_pairing(
  rule: Rule,
  pairing: Pairing,
  formula: Formula,
  options: [List<Option>],
) -> Bool {
  rule.first == pairing.foreground < options.size
    and rule.second == pairing.background < options.size
    and every i, above in options[rule.first] {
      every j, below in options[rule.second] {
        if formula.reaches(above.color, below.color, pairing.needed) { rule.allows(i, j) }
      }
    }
}

spec fn stands_for_gap(rule: Rule, gap: Gap, options: [List<Option>]) -> Bool {
  rule.first == gap.role < options.size
    and rule.second == gap.other < options.size
    and every i, own in options[rule.first] {
      every j, other in options[rule.second] {
        if is_wide_enough(gap, own.color, other.color) { rule.allows(i, j) }
      }
    }
}

// Any colors that met a conflict's demands would be options that met its rules.
proof fn conflict_is_at_fault(
  brief: Brief,
  demands: [Demand],
  options: [List<Option>],
  costs: [Costs],
  rules: [Rule],
  conflict: [Int],
) {
  require options.size == costs.size == brief.roles.size, rules.size == demands.size
  require every demand in demands { asks_for(brief, demand) }
  require every at, row in options {
    row.size == costs[at].size and offers_all(brief.roles[at].wish, row)
  }

  require every at, rule in rules { stands_for(rule, demands[at], brief.formula, options) }
  require conflicts.is_conflict(costs, rules, conflict)
  claim are_at_fault(brief, conflict.map(at => demands[at]))

  prove every colors: List<Rgb> {
    if grants_all(brief, colors) {
      any at in conflict { not meets(brief, demands[at], colors) }
    }
  } by {
    picks = range_list(0, colors.size)
      .map(role => options[role].find_where(option => option.color == colors[role]) else 0)
    prove every role, pick in picks {
      0 <= pick < options[role].size and options[role][pick].color == colors[role]
    }

    prove is_choice(picks, costs)
  }
}

// Any colors that meet the rest would meet all that the troubles leave unnamed.
proof fn rest_covers_the_fault(brief: Brief, troubles: [Trouble], rest: [Demand]) {
  require can_be_met(brief, rest)
  require every demand: Demand {
    if asks_for(brief, demand) {
      lists(rest, demand) or any found in troubles { names(found, demand) }
    }
  }

  claim cover_the_fault(brief, troubles)
}
