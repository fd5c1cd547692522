// Finds an answer to as much of a puzzle as it can, and what stands in the way of the rest.
import ./puzzle { Costs, Rule, are_cheapest, is_answer, is_choice }
import ./solver

// Says that no choice of options meets all the rules at these positions.
pub spec fn is_conflict(costs: [Costs], rules: [Rule], chosen: [Int]) -> Bool {
  (every at in chosen { 0 <= at < rules.size }) and every picks: List<Int> {
    if is_choice(picks, costs) {
      any at in chosen { not rules[at].is_met_by(picks) }
    }
  }
}

// Rules that can't be met together. Here and below, rules are given by their positions.
pub data Conflict {
  rules: List<Int>,
  is_minimal: Bool,  // false if the effort ran out before each was shown to be needed
}

pub data Findings {
  conflicts: List<Conflict>,  // no two of these share a rule
  undecided: List<Int>,       // the roles that the effort didn't last for
  rest: List<Int>,            // the rules that are in no conflict, and on none of those roles
}

// The picks meet the rest of the rules, which is all of them if nothing else was found.
pub data Attempt { picks: List<Int>, found: Findings }

pub fn Findings.are_all_clear(self) -> Bool { @conflicts.is_empty() and @undecided.is_empty() }

pub spec fn Findings.accounts_for(self, at: Int, rule: Rule) -> Bool {
  @rest.has(at)
    or (any conflict in @conflicts { conflict.rules.has(at) })
    or @undecided.has(rule.first)
    or @undecided.has(rule.second)
}

// Answers the whole puzzle if it can. Otherwise it sets rules aside until it can answer the rest.
pub fn solve_or_explain(costs: [Costs], rules: [Rule], effort: Size) -> Attempt {
  claim every conflict in result.found.conflicts { is_conflict(costs, rules, conflict.rules) }
  claim every at, rule in rules { result.found.accounts_for(at, rule) }
  claim result.found.undecided.is_empty() or solver.Search.spend_effort.calls.size > effort
  claim every picks: List<Int> {
    if is_answer(picks, costs, rules) and are_cheapest(picks) { result.found.are_all_clear() }
  }

  // A rule that nothing can meet is a conflict by itself, which takes no search to see.
  var found = Findings { conflicts: [], undecided: [], rest: [] }
  for at, rule in rules {
    invariant every conflict in found.conflicts { is_conflict(costs, rules, conflict.rules) }

    is_hopeless = rule.forward.all(fitting => fitting.is_empty())
    if is_hopeless {
      found.conflicts.push(Conflict { rules: [at], is_minimal: true })
    } else {
      found.rest.push(at)
    }
  }

  loop {
    invariant every at, rule in rules { found.accounts_for(at, rule) }

    match answer_to(costs, rules, found.rest, effort) {
      :found(picks) => {
        conflicts = found.conflicts.sorted_by(conflict => conflict.rules[0])
        undecided = found.undecided.sorted()
        return Attempt { picks, found: Findings { conflicts, undecided, rest: found.rest } }
      }
      :impossible => {
        conflict = shrink(costs, rules, found.rest, effort)
        found.rest.retain(at => not conflict.rules.has(at))
        found.conflicts.push(conflict)
      }
      :undecided(roles) => {
        found.rest.retain(at => not roles.has(rules[at].first) and not roles.has(rules[at].second))
        found.undecided.extend(roles)
      }
    }
  }
}

fn answer_to(costs: [Costs], rules: [Rule], chosen: [Int], effort: Size) -> solver.Outcome {
  claim if result is :impossible { is_conflict(costs, rules, chosen) }

  solver.any_answer(costs, chosen.map(at => rules[at]), effort)
}

// Drops the rules that a conflict doesn't need. It tries long runs of them first, since a conflict
// is usually a few rules among many.
fn shrink(costs: [Costs], rules: [Rule], conflict: [Int], effort: Size) -> Conflict {
  proved require is_conflict(costs, rules, conflict)
  claim is_conflict(costs, rules, result.rules)

  var kept = copy conflict, run = conflict.size, is_minimal = true
  while run > 1 {
    run = run.ceil_div(2)
    var start = 0
    while start < kept.size {
      fewer = kept[..start] + kept[min(start + run, kept.size)..]
      match answer_to(costs, rules, fewer, effort) {
        :impossible => kept = fewer
        :found(_) => start += run
        :undecided(_) => {
          if run == 1 { is_minimal = false }  // A longer run's rules are all tried again.
          start += run
        }
      }
    }
  }

  Conflict { rules: kept, is_minimal }
}
